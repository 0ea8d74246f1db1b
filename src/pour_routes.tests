// Scenes in which pours are created, read, listed, changed and closed.
import server/scenarios { kill, start }
import ./helpers { changed, client, correcting, outcome, placing, slab, truck, with_server }

with scenarios

test "pours are numbered in order, across owners, refusals and restarts" {
  with_server(() => {
    first = client("ann").post("/pours", slab)
    expect first.status() == 201 and first.header("content-type") == "application/json"
    expect first.int_at("id") == 1 and first.text_at("owner") == "ann"
    expect first.int_at("outstanding_l") == 20_000 and first.int_at("cancelled_l") == 0
    expect outcome(client("bob").post("/pours", slab)) == "400 invalid_field"
    kill()
    start([])
    expect client("cat").post("/pours", slab).int_at("id") == 2
  })
}

test "access follows the crew list, and a stranger can't tell that a pour exists" {
  with_server(() => {
    (ann, bob, cat) = (client("ann"), client("bob"), client("cat"))
    created = ann.post("/pours", slab)
    expect bob.get("/pours/1").body == created.body
    expect bob.get("/pours").body == `{"pours":[` + created.body + `],"next":null}`
    expect outcome(cat.get("/pours/1")) == "404 not_found"
    expect cat.get("/pours/1").body == cat.get("/pours/2").body

    // Who is asking outranks what they sent.
    expect outcome(cat.put("/pours/1/crew", "")) == "404 not_found"
    expect outcome(bob.put("/pours/1/crew", "")) == "403 forbidden"
    expect outcome(ann.put("/pours/1/crew", "")) == "400 bad_json"
    expect outcome(ann.put("/pours/1/crew", `{}`)) == "400 missing_field"
    expect outcome(ann.put("/pours/1/crew", `{"crew":["ann"]}`)) == "400 invalid_field"

    expect ann.put("/pours/1/crew", `{"crew":["cat"]}`).json_at("crew") == `["cat"]`
    expect outcome(bob.get("/pours/1")) == "404 not_found"
    expect bob.get("/pours").int_at("pours.size") == 0
    expect outcome(cat.get("/pours/1")) == "200"
    expect cat.get("/pours").int_at("pours.size") == 1
    expect cat.get("/pours?after=1").int_at("pours.size") == 0
    expect outcome(cat.get("/pours?after=x")) == "400 invalid_field"
  })
}

test "`next` leads through the caller's pours, and no further" {
  with_server(() => {
    (ann, cat) = (client("ann"), client("cat"))
    for _ in 0..101 { _ = ann.post("/pours", slab) }
    _ = cat.post("/pours", slab)

    first = ann.get("/pours")
    expect first.int_at("pours.size") == 100 and first.int_at("next") == 100
    expect ann.get("/pours?after=100").int_at("pours.size") == 1

    // Only a pour that she can't see remains after this full page.
    last = ann.get("/pours?after=1")
    expect last.int_at("pours.0.id") == 2 and last.int_at("pours.size") == 100
    expect last.json_at("next") == "null"
  })
}

test "the owner moves the order up or down, as far as what was delivered" {
  with_server(() => {
    (ann, path) = (client("ann"), "/pours/1/order")
    _ = ann.post("/pours", slab)
    _ = ann.post("/pours/1/loads", changed(truck("T1", 8000), `"slump_mm":0`))
    expect outcome(client("cat").put(path, "")) == "404 not_found"
    expect outcome(client("bob").put(path, "")) == "403 forbidden"
    expect outcome(ann.put(path, `{}`)) == "400 missing_field"
    expect outcome(ann.put(path, `{"ordered_l":0}`)) == "400 invalid_field"
    expect outcome(ann.put(path, `{"ordered_l":7999}`)) == "409 below_delivered"
    expect ann.put(path, `{"ordered_l":8000}`).int_at("outstanding_l") == 0
    expect ann.put(path, `{"ordered_l":20000000}`).int_at("outstanding_l") == 19_992_000
  })
}

test "a closed pour changes only its crew" {
  with_server(() => {
    ann = client("ann")
    _ = ann.post("/pours", slab)
    _ = ann.post("/pours/1/loads", truck("T1", 8000))
    _ = ann.post("/pours/1/loads/T1/reject", `{"note":"x"}`)
    expect ann.post("/pours/1/close", "not JSON").int_at("cancelled_l") == 12_000
    for reply in [
      ann.post("/pours/1/close", ""),
      ann.put("/pours/1/order", `{"ordered_l":1}`),
      ann.post("/pours/1/loads", truck("T2", 20_000)),
      ann.put("/pours/1/loads/T1/volume", correcting(8000)),
      ann.post("/pours/1/loads/T1/place", placing(1, "09:00:00")),
      ann.post("/pours/1/loads/T1/reject", `{"note":"x"}`),
    ] {
      expect outcome(reply) == "409 pour_closed"
    }

    expect outcome(ann.put("/pours/1/order", `{"ordered_l":0}`)) == "400 invalid_field"
    expect outcome(ann.post("/pours/1/loads", truck("T1", 1))) == "409 ticket_conflict"
    expect ann.put("/pours/1/crew", `{"crew":["cat"]}`).text_at("status") == "closed"
    expect client("cat").get("/pours/1/loads").int_at("loads.size") == 1

    _ = ann.post("/pours", slab)
    expect ann.post("/pours/2/close", "").int_at("cancelled_l") == 20_000
  })
}
