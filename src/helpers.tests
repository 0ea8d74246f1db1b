// What the tests share.
import json
import server/scenarios { Reply, TestClient, as_user }
import ./main
import ./times

pub const tokens = "TOKENS=" + ["ann", "bob", "cat"].map(name => "{name}:{token(name)}").join(",")

pub fn token(name: Str) -> Text { "{name}-0123456789abcdef" }

// Runs a scene against the real server, on a simulated network, disk and clock.
pub fn with_server(scene: fn()) { scenarios.run(main.main, settings: [tokens], scene) }

pub fn client(name: Str) -> TestClient {
  as_user(name).with_header("authorization", "Bearer {token(name)}")
}

// A reply's status, and then its word if it's an error, as in "409 over_order".
pub fn outcome(reply: Reply) -> Text {
  if reply.status() < 400 { return "{reply.status()}" }
  "{reply.status()} {reply.text_at("error")}"
}

// Expects one JSON object to have each member of another.
pub fn expect_members(object: Str, members: Str) {
  (got, wanted) = (json.parse(object), json.parse(members))
  for member in wanted.root().entries() { expect got.at(member.name).json() == member.value.json() }
}

// Expects the status, and each of these members in the body.
pub fn expect_reply(reply: Reply, status: Int, members: Str) {
  expect reply.status() == status
  expect_members(reply.body, "\{{members}}")
}

// Adds members to the end of a JSON object, where they override any of the same name.
pub fn changed(object: Str, members: Str) -> Text { "{object.trim_suffix("}")},{members}}" }

pub const slab = `{"name":"Slab A","ordered_l":20000,"max_age_min":90,"slump_min_mm":75,`
  + `"slump_max_mm":125,"crew":["bob"]}`

// Under this plan, a truck of 8,000 litres may take 80 of water.
pub const slab_with_allowance = changed(slab, `"max_water_l_per_m3":10`)

// When the tests' trucks are batched, in seconds.
pub const batched = times.parse("2025-05-01T08:00:00Z") else panic("that is a real time")

// A load that passes the gate of `slab`, and may be placed until 09:30:00.
pub fn truck(ticket: Str, volume_l: Int) -> Text {
  json.object()
    .put("ticket", ticket)
    .put("volume_l", volume_l)
    .put("batched_at", "2025-05-01T08:00:00Z")
    .put("tested_at", "2025-05-01T08:40:00Z")
    .put("slump_mm", 125)
    .finish()
}

// `clock` is a time of day, such as "09:30:00".
pub fn placing(placed_l: Int, clock: Str) -> Text {
  json.object().put("placed_l", placed_l).put("finished_at", "2025-05-01T{clock}Z").finish()
}

pub fn retesting(clock: Str, slump_mm: Int, water_l: Int) -> Text {
  json.object()
    .put("tested_at", "2025-05-01T{clock}Z")
    .put("slump_mm", slump_mm)
    .put("water_l", water_l)
    .finish()
}

pub fn correcting(volume_l: Int) -> Text { json.object().put("volume_l", volume_l).finish() }
