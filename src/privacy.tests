// Each scene is played in two worlds that differ only in a pour that Cat can't see. She then tries
// every route, and has to be sent the same bytes in both.
import server/scenarios { anonymous }
import server/two_worlds
import ./helpers { changed, client, correcting, placing, retesting, slab, truck, with_server }

with scenarios

// Cat's own pour is 1, so she knows a request that works on each route. Ann's will be 2.
fn start_cats_pour() {
  cat = client("cat")
  _ = cat.post("/pours", changed(slab, `"crew":[]`))
  _ = cat.post("/pours/1/loads", truck("T1", 100))
}

// Cat calls each route of a pour, with a sound body and with none.
fn pry(id: Int) {
  for (method, route, body) in [
    ("GET", "", ""),
    ("GET", "/loads", ""),
    ("HEAD", "", ""),
    ("HEAD", "/loads", ""),
    ("POST", "/loads", truck("T1", 8000)),
    ("POST", "/loads", truck("T2", 20_000)),
    ("POST", "/loads/T1/retest", retesting("08:50:00", 100, 0)),
    ("PUT", "/loads/T1/volume", correcting(20_000)),
    ("POST", "/loads/T1/place", placing(8000, "09:00:00")),
    ("POST", "/loads/T2/reject", `{"note":"Segregated"}`),
    ("PUT", "/order", `{"ordered_l":1}`),
    ("PUT", "/crew", `{"crew":["bob"]}`),
    ("POST", "/close", ""),
  ] {
    for sent in ["", body] { _ = client("cat").call(method, "/pours/{id}{route}", sent) }
  }

  _ = client("cat").get("/pours")
}

// Ids count every pour in the service, so by SPEC.md a new pour's id does tell how many there are.
test "a stranger can't tell that a pour exists, except by the id of her next one" {
  two_worlds.run(with_server, except: ["POST /pours"], worlds => {
    start_cats_pour()
    _ = worlds.secretly(owner: client("ann"), outsiders: [client("cat"), anonymous()], () => {
      created = client("ann").post("/pours", slab)
      _ = client("bob").post("/pours/2/loads", truck("T1", 8000))
      created
    })

    pry(2)
    pry(1)
    worlds.also_get(["/pours?after=1", "/pours/2", "/pours/2/loads"])
  })
}

test "someone who has left a crew can't tell what happens to its pour" {
  set_time_limit(120s)
  (method, route, body) = each(
    ("POST", "/loads", truck("T2", 12_000)),
    ("POST", "/loads/T1/retest", retesting("08:50:00", 100, 0)),
    ("PUT", "/loads/T1/volume", correcting(800)),
    ("POST", "/loads/T1/place", placing(7500, "09:00:00")),
    ("POST", "/loads/T1/reject", `{"note":"Segregated"}`),
    ("PUT", "/order", `{"ordered_l":8000}`),
    ("PUT", "/crew", `{"crew":["bob"]}`),
    ("POST", "/close", ""),
  )
  two_worlds.run(with_server, worlds => {
    start_cats_pour()
    (ann, cat) = (client("ann"), client("cat"))
    _ = ann.post("/pours", changed(slab, `"crew":["cat"]`))
    _ = cat.post("/pours/2/loads", truck("T1", 8000))
    if route == "/close" {
      _ = cat.post("/pours/2/loads/T1/place", placing(1, "09:00:00"))
    }

    _ = ann.put("/pours/2/crew", `{"crew":[]}`)
    _ = worlds.secretly(
      owner: ann,
      outsiders: [cat],
      () => ann.call(method, "/pours/2{route}", body),
    )

    pry(2)
    pry(1)
    worlds.also_get(["/pours/2", "/pours/2/loads"])
  })
}
