// Reads what callers send. The library's typed inputs aren't used, because here a repeated key is
// allowed, and a missing field outranks an invalid one wherever they stand.
import json
import url
import ./loads { Delivery, Note, Placement, Sample, Ticket, Volume, Water }
import ./plans { Allowance, Minutes, Plan, Slump }
import ./pours { Crew, Pour, PourName }
import ./refusals { Refusal }
import ./times { Time }
import ./totals { OrderLitres }

pub fn pour_id(segment: Str) -> Int {
  if segment.starts_with("0") or not is_digits(segment) { fail Refusal.not_found }
  segment.to_int() else fail Refusal.not_found
}

// Reads the parameter `after` from a request's path and query.
pub fn after(target: Str) -> Int {
  query = target.cut('?').1 else return 0
  params = url.parse_query(query)
  sent = params.last_where(param => param.name == "after") else return 0
  if sent.value.size > 9 or not is_digits(sent.value) { fail Refusal.invalid_field }
  valid(sent.value.to_int())
}

fn is_digits(sent: Str) -> Bool {
  not sent.is_empty() and sent.bytes.all(byte => byte.is_digit())
}

// `callers` is the names in TOKENS.
pub fn new_pour(body: [u8], owner: Str, callers: [Text]) -> Pour {
  sent = object(body, ["name", "ordered_l", "max_age_min", "slump_min_mm", "slump_max_mm"])
  max_age_min = valid(Minutes.of(integer(sent.at("max_age_min"))))
  slump_min_mm = valid(Slump.of(integer(sent.at("slump_min_mm"))))
  slump_max_mm = valid(Slump.of(integer(sent.at("slump_max_mm"))))
  if slump_min_mm > slump_max_mm { fail Refusal.invalid_field }
  allowance = if sent.root().get("max_water_l_per_m3") is some(given) { integer(given) } else { 0 }
  max_water_l_per_m3 = valid(Allowance.of(allowance))

  Pour {
    name: valid(PourName.of(text(sent.at("name")))),
    owner,
    crew: if sent.root().get("crew") is some(names) { crew(names, owner, callers) } else { [] },
    plan: Plan { max_age_min, slump_min_mm, slump_max_mm, max_water_l_per_m3 },
    ordered_l: valid(OrderLitres.of(integer(sent.at("ordered_l")))),
  }
}

pub fn new_crew(body: [u8], owner: Str, callers: [Text]) -> Crew {
  sent = object(body, ["crew"])
  crew(sent.at("crew"), owner, callers)
}

pub fn new_order(body: [u8]) -> OrderLitres {
  sent = object(body, ["ordered_l"])
  valid(OrderLitres.of(integer(sent.at("ordered_l"))))
}

pub fn new_load(body: [u8]) -> (Ticket, Delivery) {
  sent = object(body, ["ticket", "volume_l", "batched_at", "tested_at", "slump_mm"])
  ticket = valid(Ticket.of(text(sent.at("ticket"))))
  volume_l = valid(Volume.of(integer(sent.at("volume_l"))))
  slump_mm = valid(Slump.of(integer(sent.at("slump_mm"))))
  batched_at = time(sent.at("batched_at"))
  tested_at = time(sent.at("tested_at"))
  if tested_at < batched_at { fail Refusal.invalid_field }
  (ticket, Delivery { volume_l, batched_at, tested_at, slump_mm })
}

pub fn sample(body: [u8]) -> Sample {
  sent = object(body, ["tested_at", "slump_mm", "water_l"])
  Sample {
    tested_at: time(sent.at("tested_at")),
    slump_mm: valid(Slump.of(integer(sent.at("slump_mm")))),
    water_l: valid(Water.of(integer(sent.at("water_l")))),
  }
}

pub fn volume(body: [u8]) -> Volume {
  sent = object(body, ["volume_l"])
  valid(Volume.of(integer(sent.at("volume_l"))))
}

pub fn placement(body: [u8]) -> Placement {
  sent = object(body, ["placed_l", "finished_at"])
  Placement {
    placed_l: valid(Volume.of(integer(sent.at("placed_l")))),
    finished_at: time(sent.at("finished_at")),
  }
}

pub fn note(body: [u8]) -> Note {
  sent = object(body, ["note"])
  valid(Note.of(text(sent.at("note"))))
}

fn crew(sent: json.Node, owner: Str, callers: [Text]) -> Crew {
  items = sent.as_list() else fail Refusal.invalid_field
  var names = List<Text>()
  for item in items {
    name = text(item)
    if name == owner or names.has(name) or not callers.has(name) { fail Refusal.invalid_field }
    names.push(name)
  }

  valid(Crew.of(names))
}

// Parses a body, which has to be an object with all of the `required` fields.
fn object(body: [u8], required: [Str]) -> json.Doc {
  // An unknown field is ignored however deeply it nests.
  options = json.Options { allow_duplicates: true, keep_deeper_raw: true, from_request: true }
  sent = json.parse_with(body, options) catch _ { fail Refusal.bad_json }
  if sent.root().value() is not :object(_) { fail Refusal.bad_json }
  if required.any(name => sent.at(name).value() is :missing) { fail Refusal.missing_field }
  sent
}

fn integer(sent: json.Node) -> Int {
  :number(written) = sent.value() else fail Refusal.invalid_field
  valid(written.to_int())
}

fn text(sent: json.Node) -> Text {
  :text(decoded) = sent.value() else fail Refusal.invalid_field

  // The parser has put U+FFFD in the place of half a surrogate pair, which isn't what was sent.
  if json.has_lone_surrogate(sent.json()) { fail Refusal.invalid_field }
  decoded
}

fn time(sent: json.Node) -> Time { valid(times.parse(text(sent))) }

fn valid<T>(take value: T?) -> T { value else fail Refusal.invalid_field }
