// Scenes in which loads are logged, placed and rejected by hand.
import server/scenarios
import ./helpers { changed, client, outcome, placing, slab, truck, with_server }

with scenarios

test "loads go through the gate, use up the order, and are listed as logged" {
  with_server(() => {
    (ann, bob, cat) = (client("ann"), client("bob"), client("cat"))
    _ = ann.post("/pours", slab)
    accepted = bob.post("/pours/1/loads", truck("t9", 8000))
    expect accepted.status() == 201
    expect accepted.body == changed(
      truck("t9", 8000),
      `"logged_by":"bob","state":"accepted","reasons":[],"placed_l":0,"returned_l":0,`
        + `"finished_at":null,"note":null,"settled_by":null,"retests":[],`
        + `"logged_volume_l":8000,"corrected_by":null`,
    )

    too_stiff = changed(truck("T9", 12_001), `"slump_mm":74`)
    expect outcome(ann.post("/pours/1/loads", too_stiff)) == "409 over_order"
    rejected = ann.post("/pours/1/loads", changed(too_stiff, `"volume_l":12000`))
    expect rejected.status() == 201 and rejected.json_at("reasons") == `["slump_low"]`
    expect rejected.text_at("state") == "rejected" and rejected.text_at("settled_by") == "ann"
    expect outcome(ann.post("/pours/1/loads", truck("T3", 1))) == "409 over_order"

    pour = bob.get("/pours/1")
    expect pour.int_at("on_site_l") == 8000 and pour.int_at("rejected_l") == 12_000
    expect bob.get("/pours/1/loads").body == `{"loads":[` + "{accepted.body},{rejected.body}]}"
    expect outcome(cat.get("/pours/1/loads")) == "404 not_found"
    expect outcome(cat.post("/pours/1/loads", "")) == "404 not_found"
  })
}

test "a ticket may be repeated on a full pour, but only with the same fields" {
  with_server(() => {
    ann = client("ann")
    _ = ann.post("/pours", slab)
    sent = truck("T1", 20_000)
    first = client("bob").post("/pours/1/loads", sent)
    again = ann.post("/pours/1/loads", sent)
    expect again.status() == 200 and again.body == first.body

    for (was, now) in [("20000", "1"), ("08:00", "08:01"), ("08:40", "08:41"), ("125", "124")] {
      expect outcome(ann.post("/pours/1/loads", sent.replace(was, now))) == "409 ticket_conflict"
    }

    expect ann.get("/pours/1/loads").int_at("loads.size") == 1
  })
}

test "a refused placing leaves the load accepted, and a load is placed only once" {
  with_server(() => {
    (ann, path) = (client("ann"), "/pours/1/loads/T1/place")
    _ = ann.post("/pours", slab)
    _ = client("bob").post("/pours/1/loads", truck("T1", 8000))
    expect outcome(client("cat").post(path, placing(1, "09:00:00"))) == "404 not_found"
    for ticket in ["t1", "T2", "%ff", "T".repeat(4000)] {
      expect outcome(ann.post("/pours/1/loads/{ticket}/place", "")) == "404 not_found"
    }

    expect outcome(ann.post(path, "")) == "400 bad_json"
    expect outcome(ann.post(path, placing(8001, "08:39:59"))) == "409 before_test"
    expect outcome(ann.post(path, placing(8001, "09:30:01"))) == "409 too_old"
    expect outcome(ann.post(path, placing(8001, "09:30:00"))) == "409 over_volume"

    placed = ann.post(path, placing(7500, "09:30:00"))
    expect placed.body == changed(
      truck("T1", 8000),
      `"logged_by":"bob","state":"placed","reasons":[],"placed_l":7500,"returned_l":500,`
        + `"finished_at":"2025-05-01T09:30:00Z","note":null,"settled_by":"ann","retests":[],`
        + `"logged_volume_l":8000,"corrected_by":null`,
    )
    expect outcome(ann.post(path, placing(7500, "09:30:00"))) == "409 already_settled"
    expect outcome(ann.post("/pours/1/loads/T1/reject", `{"note":"x"}`)) == "409 already_settled"

    pour = ann.get("/pours/1")
    expect pour.int_at("on_site_l") == 0 and pour.int_at("outstanding_l") == 12_000
    expect pour.int_at("placed_l") == 7500 and pour.int_at("returned_l") == 500
  })
}

test "a load rejected by hand keeps its note, and the names of a crew that has left" {
  with_server(() => {
    (ann, bob) = (client("ann"), client("bob"))
    _ = ann.post("/pours", slab)
    _ = bob.post("/pours/1/loads", truck("T1", 8000))
    rejected = bob.post("/pours/1/loads/T1/reject", `{"note":"Segregated"}`)
    expect rejected.body == changed(
      truck("T1", 8000),
      `"logged_by":"bob","state":"rejected","reasons":["manual"],"placed_l":0,"returned_l":0,`
        + `"finished_at":null,"note":"Segregated","settled_by":"bob","retests":[],`
        + `"logged_volume_l":8000,"corrected_by":null`,
    )

    pour = ann.put("/pours/1/crew", `{"crew":[]}`)
    expect pour.int_at("rejected_l") == 8000 and pour.int_at("outstanding_l") == 12_000
    expect ann.post("/pours/1/loads", truck("T1", 8000)).body == rejected.body
    expect outcome(bob.post("/pours/1/loads", truck("T1", 8000))) == "404 not_found"
  })
}
