// These scenes run the real server on a simulated network, disk and clock.
import server/scenarios { anonymous, kill, send_sigterm, start, start_command, wait }
import ./helpers {
  changed, client, correcting, expect_reply, outcome, placing, retesting, slab, slab_with_allowance,
  token, tokens, truck, with_server,
}

with scenarios

test "pours are numbered in order, across owners, refusals and restarts" {
  with_server(() => {
    first = client("ann").post("/pours", slab)
    expect first.status() == 201 and first.header("content-type") == "application/json"
    expect first.int_at("id") == 1 and first.text_at("owner") == "ann"
    expect first.int_at("outstanding_l") == 20_000 and first.int_at("cancelled_l") == 0
    expect outcome(client("bob").post("/pours", slab)) == "400 invalid_field"
    kill()
    start([])
    expect client("cat").post("/pours", slab).int_at("id") == 2
  })
}

test "the token is checked first, then the path, the method and the body's size" {
  with_server(() => {
    full = slab.pad_end(65_536)
    for stranger in [
      anonymous(),
      client("dan"),
      anonymous().with_header("authorization", token("ann")),
      anonymous().with_header("authorization", "Basic {token("ann")}"),
      anonymous().with_header("origin", "https://example.com"),
    ] {
      for path in ["/pours", "/nowhere", "/pours/../pours"] {
        expect outcome(stranger.post(path, "{full} ")) == "401 unauthorized"
      }
    }

    ann = client("ann")
    for path in ["/", "/nowhere", "/pours/", "//pours", "/pours/../pours", "/%ff"] {
      expect outcome(ann.post(path, "{full} ")) == "404 not_found"
      expect outcome(ann.get(path)) == "404 not_found"
    }

    expect outcome(ann.call("OPTIONS", "*", "")) == "404 not_found"
    expect outcome(ann.put("/pours", "{full} ")) == "405 method_not_allowed"
    expect outcome(ann.post("/pours", "{full} ")) == "413 too_large"
    expect outcome(ann.post("/pours", full, :text)) == "201"
  })
}

test "a write from another site's page needs a token, and JSON's content type if it has a cookie" {
  with_server(() => {
    origin = "http://localhost:3000"
    ann = client("ann").with_header("origin", origin).with_header("cookie", "theme=dark")
    expect outcome(ann.post("/pours", slab)) == "201"

    // SPEC.md would allow this too, but the owner has decided against it (NOTES.md).
    expect outcome(ann.post("/pours", slab, :text)) == "401 unauthorized"

    stranger = anonymous().with_header("origin", origin)
    expect outcome(stranger.post("/pours", slab, :text)) == "401 unauthorized"
  })
}

test "a wrong token is unauthorized, whatever name the service is called by" {
  with_server(() => {
    stranger = client("dan").with_header("host", "site-office.example:8090")
    expect outcome(stranger.get("/pours")) == "401 unauthorized"
  })
}

test "an idempotency key is ignored" {
  with_server(() => {
    ann = client("ann").with_header("idempotency-key", each("same", "", "a b ".repeat(500)))
    expect ann.post("/pours", slab).int_at("id") == 1
    expect ann.post("/pours", slab).int_at("id") == 2
  })
}

test "access follows the crew list, and a stranger can't tell that a pour exists" {
  with_server(() => {
    (ann, bob, cat) = (client("ann"), client("bob"), client("cat"))
    created = ann.post("/pours", slab)
    expect bob.get("/pours/1").body == created.body
    expect bob.get("/pours").body == `{"pours":[` + created.body + `],"next":null}`
    expect outcome(cat.get("/pours/1")) == "404 not_found"
    expect cat.get("/pours/1").body == cat.get("/pours/2").body

    // Who is asking outranks what they sent.
    expect outcome(cat.put("/pours/1/crew", "")) == "404 not_found"
    expect outcome(bob.put("/pours/1/crew", "")) == "403 forbidden"
    expect outcome(ann.put("/pours/1/crew", "")) == "400 bad_json"
    expect outcome(ann.put("/pours/1/crew", `{}`)) == "400 missing_field"
    expect outcome(ann.put("/pours/1/crew", `{"crew":["ann"]}`)) == "400 invalid_field"

    expect ann.put("/pours/1/crew", `{"crew":["cat"]}`).json_at("crew") == `["cat"]`
    expect outcome(bob.get("/pours/1")) == "404 not_found"
    expect bob.get("/pours").int_at("pours.size") == 0
    expect outcome(cat.get("/pours/1")) == "200"
    expect cat.get("/pours").int_at("pours.size") == 1
    expect cat.get("/pours?after=1").int_at("pours.size") == 0
    expect outcome(cat.get("/pours?after=x")) == "400 invalid_field"
  })
}

test "an id that names no pour still fits its route" {
  with_server(() => {
    ann = client("ann")
    _ = ann.post("/pours", slab)
    for id in ["01", "x", "2", "%ff", "1%2F1", "1;a"] {
      expect outcome(ann.get("/pours/{id}")) == "404 not_found"
      expect outcome(ann.delete("/pours/{id}")) == "405 method_not_allowed"
      expect outcome(ann.put("/pours/{id}/crew", " ".repeat(65_537))) == "413 too_large"
    }

    expect outcome(ann.call("GET", "/pours/1", "not JSON")) == "200"
    expect outcome(ann.call("GET", "/pours/1", " ".repeat(65_537))) == "413 too_large"
  })
}

test "loads go through the gate, use up the order, and are listed as logged" {
  with_server(() => {
    (ann, bob, cat) = (client("ann"), client("bob"), client("cat"))
    _ = ann.post("/pours", slab)
    accepted = bob.post("/pours/1/loads", truck("t9", 8000))
    expect accepted.status() == 201
    expect accepted.body == changed(
      truck("t9", 8000),
      `"logged_by":"bob","state":"accepted","reasons":[],"placed_l":0,"returned_l":0,`
        + `"finished_at":null,"note":null,"settled_by":null,"retests":[],`
        + `"logged_volume_l":8000,"corrected_by":null`,
    )

    too_stiff = changed(truck("T9", 12_001), `"slump_mm":74`)
    expect outcome(ann.post("/pours/1/loads", too_stiff)) == "409 over_order"
    rejected = ann.post("/pours/1/loads", changed(too_stiff, `"volume_l":12000`))
    expect rejected.status() == 201 and rejected.json_at("reasons") == `["slump_low"]`
    expect rejected.text_at("state") == "rejected" and rejected.text_at("settled_by") == "ann"
    expect outcome(ann.post("/pours/1/loads", truck("T3", 1))) == "409 over_order"

    pour = bob.get("/pours/1")
    expect pour.int_at("on_site_l") == 8000 and pour.int_at("rejected_l") == 12_000
    expect bob.get("/pours/1/loads").body == `{"loads":[` + "{accepted.body},{rejected.body}]}"
    expect outcome(cat.get("/pours/1/loads")) == "404 not_found"
    expect outcome(cat.post("/pours/1/loads", "")) == "404 not_found"
  })
}

test "a ticket may be repeated on a full pour, but only with the same fields" {
  with_server(() => {
    ann = client("ann")
    _ = ann.post("/pours", slab)
    sent = truck("T1", 20_000)
    first = client("bob").post("/pours/1/loads", sent)
    again = ann.post("/pours/1/loads", sent)
    expect again.status() == 200 and again.body == first.body

    for (was, now) in [("20000", "1"), ("08:00", "08:01"), ("08:40", "08:41"), ("125", "124")] {
      expect outcome(ann.post("/pours/1/loads", sent.replace(was, now))) == "409 ticket_conflict"
    }

    expect ann.get("/pours/1/loads").int_at("loads.size") == 1
  })
}

test "a refused placing leaves the load accepted, and a load is placed only once" {
  with_server(() => {
    (ann, path) = (client("ann"), "/pours/1/loads/T1/place")
    _ = ann.post("/pours", slab)
    _ = client("bob").post("/pours/1/loads", truck("T1", 8000))
    expect outcome(client("cat").post(path, placing(1, "09:00:00"))) == "404 not_found"
    for ticket in ["t1", "T2", "%ff", "T".repeat(4000)] {
      expect outcome(ann.post("/pours/1/loads/{ticket}/place", "")) == "404 not_found"
    }

    expect outcome(ann.post(path, "")) == "400 bad_json"
    expect outcome(ann.post(path, placing(8001, "08:39:59"))) == "409 before_test"
    expect outcome(ann.post(path, placing(8001, "09:30:01"))) == "409 too_old"
    expect outcome(ann.post(path, placing(8001, "09:30:00"))) == "409 over_volume"

    placed = ann.post(path, placing(7500, "09:30:00"))
    expect placed.body == changed(
      truck("T1", 8000),
      `"logged_by":"bob","state":"placed","reasons":[],"placed_l":7500,"returned_l":500,`
        + `"finished_at":"2025-05-01T09:30:00Z","note":null,"settled_by":"ann","retests":[],`
        + `"logged_volume_l":8000,"corrected_by":null`,
    )
    expect outcome(ann.post(path, placing(7500, "09:30:00"))) == "409 already_settled"
    expect outcome(ann.post("/pours/1/loads/T1/reject", `{"note":"x"}`)) == "409 already_settled"

    pour = ann.get("/pours/1")
    expect pour.int_at("on_site_l") == 0 and pour.int_at("outstanding_l") == 12_000
    expect pour.int_at("placed_l") == 7500 and pour.int_at("returned_l") == 500
  })
}

test "a load rejected by hand keeps its note, and the names of a crew that has left" {
  with_server(() => {
    (ann, bob) = (client("ann"), client("bob"))
    _ = ann.post("/pours", slab)
    _ = bob.post("/pours/1/loads", truck("T1", 8000))
    rejected = bob.post("/pours/1/loads/T1/reject", `{"note":"Segregated"}`)
    expect rejected.body == changed(
      truck("T1", 8000),
      `"logged_by":"bob","state":"rejected","reasons":["manual"],"placed_l":0,"returned_l":0,`
        + `"finished_at":null,"note":"Segregated","settled_by":"bob","retests":[],`
        + `"logged_volume_l":8000,"corrected_by":null`,
    )

    pour = ann.put("/pours/1/crew", `{"crew":[]}`)
    expect pour.int_at("rejected_l") == 8000 and pour.int_at("outstanding_l") == 12_000
    expect ann.post("/pours/1/loads", truck("T1", 8000)).body == rejected.body
    expect outcome(bob.post("/pours/1/loads", truck("T1", 8000))) == "404 not_found"
  })
}

test "a retested ticket is still compared with its first test" {
  with_server(() => {
    ann = client("ann")
    _ = ann.post("/pours", slab)
    stiff = changed(truck("T1", 8000), `"slump_mm":60`)
    _ = ann.post("/pours/1/loads", stiff)
    retested = ann.post("/pours/1/loads/T1/retest", retesting("08:50:00", 100, 0))
    again = ann.post("/pours/1/loads", stiff)
    expect again.status() == 200 and again.body == retested.body

    as_retested = changed(stiff, `"tested_at":"2025-05-01T08:50:00Z","slump_mm":100`)
    expect outcome(ann.post("/pours/1/loads", as_retested)) == "409 ticket_conflict"
  })
}

test "a retest from before the load was batched is too early, and not invalid" {
  with_server(() => {
    ann = client("ann")
    _ = ann.post("/pours", slab)
    _ = ann.post("/pours/1/loads", truck("T1", 8000))
    expect outcome(ann.post("/pours/1/loads/T1/retest", retesting("07:59:59", 100, 0)))
      == "409 before_test"
  })
}

test "the water of a retest that arrives late counts, and can reject a load that had passed" {
  with_server(() => {
    (ann, bob, path) = (client("ann"), client("bob"), "/pours/1/loads/T1/retest")
    _ = ann.post("/pours", slab_with_allowance)
    _ = bob.post("/pours/1/loads", changed(truck("T1", 8000), `"slump_mm":60`))
    (earlier, later) = (retesting("08:50:00", 70, 60), retesting("08:55:00", 100, 50))
    expect_reply(bob.post(path, later), 201, `"state":"accepted"`)

    failed = changed(earlier, `"tested_by":"ann","reasons":["slump_low","water"]`)
    passed = changed(later, `"tested_by":"bob","reasons":[]`)
    expect_reply(
      ann.post(path, earlier),
      201,
      `"state":"rejected","reasons":["water"],"settled_by":"ann",`
        + "\"retests\":[{failed},{passed}]",
    )
    expect_reply(ann.get("/pours/1"), 200, `"on_site_l":0,"rejected_l":8000`)
    expect outcome(bob.post("/pours/1/loads/T1/place", placing(8000, "09:00:00")))
      == "409 already_settled"
  })
}

test "the owner moves the order up or down, as far as what was delivered" {
  with_server(() => {
    (ann, path) = (client("ann"), "/pours/1/order")
    _ = ann.post("/pours", slab)
    _ = ann.post("/pours/1/loads", changed(truck("T1", 8000), `"slump_mm":0`))
    expect outcome(client("cat").put(path, "")) == "404 not_found"
    expect outcome(client("bob").put(path, "")) == "403 forbidden"
    expect outcome(ann.put(path, `{}`)) == "400 missing_field"
    expect outcome(ann.put(path, `{"ordered_l":0}`)) == "400 invalid_field"
    expect outcome(ann.put(path, `{"ordered_l":7999}`)) == "409 below_delivered"
    expect ann.put(path, `{"ordered_l":8000}`).int_at("outstanding_l") == 0
    expect ann.put(path, `{"ordered_l":20000000}`).int_at("outstanding_l") == 19_992_000
  })
}

test "a closed pour changes only its crew" {
  with_server(() => {
    ann = client("ann")
    _ = ann.post("/pours", slab)
    _ = ann.post("/pours/1/loads", truck("T1", 8000))
    _ = ann.post("/pours/1/loads/T1/reject", `{"note":"x"}`)
    expect ann.post("/pours/1/close", "not JSON").int_at("cancelled_l") == 12_000
    for reply in [
      ann.post("/pours/1/close", ""),
      ann.put("/pours/1/order", `{"ordered_l":1}`),
      ann.post("/pours/1/loads", truck("T2", 20_000)),
      ann.put("/pours/1/loads/T1/volume", correcting(8000)),
      ann.post("/pours/1/loads/T1/place", placing(1, "09:00:00")),
      ann.post("/pours/1/loads/T1/reject", `{"note":"x"}`),
    ] {
      expect outcome(reply) == "409 pour_closed"
    }

    expect outcome(ann.put("/pours/1/order", `{"ordered_l":0}`)) == "400 invalid_field"
    expect outcome(ann.post("/pours/1/loads", truck("T1", 1))) == "409 ticket_conflict"
    expect ann.put("/pours/1/crew", `{"crew":["cat"]}`).text_at("status") == "closed"
    expect client("cat").get("/pours/1/loads").int_at("loads.size") == 1

    _ = ann.post("/pours", slab)
    expect ann.post("/pours/2/close", "").int_at("cancelled_l") == 20_000
  })
}

test "a name taken out of TOKENS stays on its records, but can't sign in or join a crew" {
  with_server(() => {
    ann = client("ann")
    _ = ann.post("/pours", slab)
    _ = client("bob").post("/pours/1/loads", truck("T1", 8000))
    start([tokens.replace("bob:{token("bob")},", "")])

    expect outcome(client("bob").get("/pours/1")) == "401 unauthorized"
    expect ann.get("/pours/1").json_at("crew") == `["bob"]`
    expect ann.get("/pours/1/loads").text_at("loads.0.logged_by") == "bob"
    expect outcome(ann.put("/pours/1/crew", `{"crew":["bob"]}`)) == "400 invalid_field"
    expect outcome(ann.post("/pours", slab)) == "400 invalid_field"
  })
}

test "the service won't start with a token that anyone could guess" {
  scenarios.run(main, autostart: false, () => {
    process = start_command("PORT=8090 DATA=data TOKENS=ann:a")
    wait(1s)
    expect anonymous().with_header("authorization", "Bearer a").get("/pours").end is not :status(_)
    expect process.exit_code() == 2
  })
}

test "`next` leads through the caller's pours, and no further" {
  with_server(() => {
    (ann, cat) = (client("ann"), client("cat"))
    for _ in 0..101 { _ = ann.post("/pours", slab) }
    _ = cat.post("/pours", slab)

    first = ann.get("/pours")
    expect first.int_at("pours.size") == 100 and first.int_at("next") == 100
    expect ann.get("/pours?after=100").int_at("pours.size") == 1

    // Only a pour that she can't see remains after this full page.
    last = ann.get("/pours?after=1")
    expect last.int_at("pours.0.id") == 2 and last.int_at("pours.size") == 100
    expect last.json_at("next") == "null"
  })
}

test "the owner's examples" {
  with_server(() => {
    (ann, bob, cat) = (client("ann"), client("bob"), client("cat"))
    expect_reply(
      ann.post("/pours", slab),
      201,
      `"id":1,"owner":"ann","crew":["bob"],"status":"open","ordered_l":20000,`
        + `"outstanding_l":20000,"placed_l":0,"cancelled_l":0`,
    )
    expect_reply(
      bob.post("/pours/1/loads", truck("T1", 8000)),
      201,
      `"ticket":"T1","state":"accepted","reasons":[],"logged_by":"bob","placed_l":0,`
        + `"settled_by":null`,
    )

    late = truck("T2", 6000).replace("08:40", "09:31").replace("125", "130")
    expect_reply(
      bob.post("/pours/1/loads", late),
      201,
      `"ticket":"T2","state":"rejected","reasons":["age","slump_high"],"settled_by":"bob",`
        + `"returned_l":0`,
    )

    extra =
      truck("T3", 6001).replace("08:00", "09:00").replace("08:40", "09:35").replace("125", "100")
    expect outcome(ann.post("/pours/1/loads", extra)) == "409 over_order"
    expect outcome(bob.post("/pours/1/loads/T1/place", placing(7500, "09:30:01"))) == "409 too_old"
    expect outcome(ann.post("/pours/1/close", "")) == "409 loads_on_site"
    expect_reply(
      ann.post("/pours/1/loads/T1/place", placing(7500, "09:30:00")),
      200,
      `"state":"placed","placed_l":7500,"returned_l":500,"finished_at":"2025-05-01T09:30:00Z",`
        + `"logged_by":"bob","settled_by":"ann"`,
    )
    expect outcome(bob.post("/pours/1/close", "")) == "403 forbidden"

    send_sigterm()
    start([])
    expect_reply(
      ann.post("/pours/1/close", ""),
      200,
      `"id":1,"status":"closed","ordered_l":20000,"outstanding_l":0,"on_site_l":0,`
        + `"placed_l":7500,"rejected_l":6000,"returned_l":500,"cancelled_l":6000`,
    )
    expect_reply(
      bob.post("/pours/1/loads", truck("T1", 8000)),
      200,
      `"ticket":"T1","state":"placed","placed_l":7500,"returned_l":500`,
    )
    expect outcome(cat.get("/pours/1")) == "404 not_found"
  })
}

test "the owner's example of a retest" {
  with_server(() => {
    (ann, bob, path) = (client("ann"), client("bob"), "/pours/2/loads/A1/retest")
    _ = ann.post("/pours", slab)
    expect_reply(
      ann.post("/pours", changed(slab_with_allowance, `"name":"Deck B","ordered_l":8000`)),
      201,
      `"id":2,"max_water_l_per_m3":10,"outstanding_l":8000`,
    )

    logged = `"tested_at":"2025-05-02T08:30:00Z","slump_mm":60`
    stiff = changed(truck("A1", 8000), `"batched_at":"2025-05-02T08:00:00Z",` + logged)
    expect_reply(
      bob.post("/pours/2/loads", stiff),
      201,
      `"state":"rejected","reasons":["slump_low"],"settled_by":"bob","retests":[]`,
    )

    first = `{"tested_at":"2025-05-02T08:45:00Z","slump_mm":90,"water_l":80}`
    passed = changed(first, `"tested_by":"bob","reasons":[]`)
    expect_reply(
      bob.post(path, first),
      201,
      `"ticket":"A1","state":"accepted","reasons":[],"settled_by":null,`
        + "{logged},\"retests\":[{passed}]",
    )
    expect_reply(
      ann.get("/pours/2"),
      200,
      `"ordered_l":8000,"outstanding_l":0,"on_site_l":8000,"placed_l":0,"rejected_l":0,`
        + `"returned_l":0,"cancelled_l":0`,
    )

    early = `{"placed_l":8000,"finished_at":"2025-05-02T08:40:00Z"}`
    expect outcome(bob.post("/pours/2/loads/A1/place", early)) == "409 before_test"

    second = `{"tested_at":"2025-05-02T09:00:00Z","slump_mm":130,"water_l":1}`
    failed = changed(second, `"tested_by":"ann","reasons":["slump_high","water"]`)
    rejected = `"state":"rejected","reasons":["slump_high","water"],"settled_by":"ann",`
      + "\"logged_by\":\"bob\",\"retests\":[{passed},{failed}]"
    expect_reply(ann.post(path, second), 201, rejected)

    third = `{"tested_at":"2025-05-02T09:10:00Z","slump_mm":100,"water_l":0}`
    expect outcome(bob.post(path, third)) == "409 already_settled"
    expect_reply(ann.post(path, first), 200, rejected)
  })
}

test "the owner's example of corrections, and of retests that arrive late" {
  with_server(() => {
    (ann, bob, path) = (client("ann"), client("bob"), "/pours/2/loads/B1/volume")
    _ = ann.post("/pours", slab)
    _ = ann.post("/pours", changed(slab_with_allowance, `"ordered_l":8000`))
    _ = bob.post("/pours/2/loads", changed(truck("A1", 8000), `"slump_mm":130`))
    expect_reply(
      ann.put("/pours/2/order", `{"ordered_l":20000}`),
      200,
      `"ordered_l":20000,"outstanding_l":12000,"rejected_l":8000`,
    )

    mistyped = `{"ticket":"B1","volume_l":800,"batched_at":"2025-05-02T09:00:00Z",`
      + `"tested_at":"2025-05-02T09:30:00Z","slump_mm":100}`
    expect_reply(
      ann.post("/pours/2/loads", mistyped),
      201,
      `"state":"accepted","volume_l":800,"logged_volume_l":800,"corrected_by":null`,
    )
    expect outcome(bob.put(path, correcting(12_001))) == "409 over_order"

    volumes = `"volume_l":8000,"logged_volume_l":800,"corrected_by":"bob"`
    expect_reply(
      bob.put(path, correcting(8000)),
      200,
      `"ticket":"B1","state":"accepted","logged_by":"ann","settled_by":null,"slump_mm":100,`
        + `"retests":[],`
        + volumes,
    )
    expect_reply(
      ann.get("/pours/2"),
      200,
      `"ordered_l":20000,"outstanding_l":4000,"on_site_l":8000,"placed_l":0,"rejected_l":8000,`
        + `"returned_l":0,"cancelled_l":0`,
    )
    expect_reply(ann.post("/pours/2/loads", mistyped), 200, volumes)
    expect_reply(
      ann.post("/pours/2/loads/B1/place", `{"placed_l":7500,"finished_at":"2025-05-02T10:00:00Z"}`),
      200,
      `"state":"placed","placed_l":7500,"returned_l":500,"settled_by":"ann",` + volumes,
    )
    placed = `"state":"placed","placed_l":7500,"settled_by":"ann",`
    expect_reply(bob.put(path, correcting(8000)), 200, placed + `"returned_l":500,` + volumes)
    expect outcome(bob.put(path, correcting(7499))) == "409 over_volume"
    expect_reply(
      bob.put(path, correcting(7500)),
      200,
      placed
        + `"volume_l":7500,"returned_l":0,"finished_at":"2025-05-02T10:00:00Z",`
        + `"logged_volume_l":800,"corrected_by":"bob"`,
    )

    stiff = `{"ticket":"C1","volume_l":400,"batched_at":"2025-05-02T10:00:00Z",`
      + `"tested_at":"2025-05-02T10:40:00Z","slump_mm":60}`
    rejected = `"state":"rejected","reasons":["slump_low"],"settled_by":"ann"`
    expect_reply(ann.post("/pours/2/loads", stiff), 201, rejected)
    expect_reply(
      bob.put("/pours/2/loads/C1/volume", correcting(4000)),
      200,
      rejected + `,"volume_l":4000,"logged_volume_l":400,"corrected_by":"bob"`,
    )

    // Its three retests arrive in the reverse of their order.
    retest_path = "/pours/2/loads/C1/retest"
    accepted = `"state":"accepted","reasons":[],"settled_by":null`
    third = `{"tested_at":"2025-05-02T10:55:00Z","slump_mm":100,"water_l":25}`
    var retests = changed(third, `"tested_by":"bob","reasons":[]`)
    expect_reply(bob.post(retest_path, third), 201, "{accepted},\"retests\":[{retests}]")

    second = `{"tested_at":"2025-05-02T10:50:00Z","slump_mm":70,"water_l":15}`
    retests = changed(second, `"tested_by":"ann","reasons":["slump_low"]`) + ",{retests}"
    expect_reply(ann.post(retest_path, second), 201, "{accepted},\"retests\":[{retests}]")

    first = `{"tested_at":"2025-05-02T10:45:00Z","slump_mm":65,"water_l":1}`
    retests = changed(first, `"tested_by":"ann","reasons":["slump_low","water"]`) + ",{retests}"
    expect_reply(
      ann.post(retest_path, first),
      201,
      `"state":"rejected","reasons":["water"],"settled_by":"ann",` + "\"retests\":[{retests}]",
    )
    expect_reply(
      ann.get("/pours/2"),
      200,
      `"ordered_l":20000,"outstanding_l":500,"on_site_l":0,"placed_l":7500,"rejected_l":12000,`
        + `"returned_l":0,"cancelled_l":0`,
    )
  })
}

test "`corrected_by` names whoever last changed the volume, even back to what was logged" {
  with_server(() => {
    (ann, bob, path) = (client("ann"), client("bob"), "/pours/1/loads/T1/volume")
    _ = ann.post("/pours", slab)
    logged = bob.post("/pours/1/loads", truck("T1", 800))
    expect ann.put(path, correcting(800)).body == logged.body

    corrected = bob.put(path, correcting(8000))
    expect ann.put(path, correcting(8000)).body == corrected.body
    expect outcome(ann.post("/pours/1/loads", truck("T1", 8000))) == "409 ticket_conflict"
    expect_reply(
      ann.put(path, correcting(800)),
      200,
      `"volume_l":800,"logged_volume_l":800,"corrected_by":"ann"`,
    )
  })
}

test "a correction that would leave a load with too much water is refused" {
  with_server(() => {
    (ann, path) = (client("ann"), "/pours/1/loads/T1/volume")
    _ = ann.post("/pours", slab_with_allowance)
    _ = ann.post("/pours/1/loads", truck("T1", 8000))
    watered = ann.post("/pours/1/loads/T1/retest", retesting("08:50:00", 100, 60))
    expect outcome(ann.put(path, correcting(5999))) == "409 over_allowance"
    expect ann.get("/pours/1/loads").json_at("loads.0") == watered.body

    corrected = ann.put(path, correcting(6000))
    expect_reply(corrected, 200, `"state":"accepted","volume_l":6000`)
    expect corrected.json_at("retests") == watered.json_at("retests")
  })
}

test "a load that failed on slump is corrected, and then has the allowance of its true volume" {
  with_server(() => {
    (ann, bob) = (client("ann"), client("bob"))
    _ = ann.post("/pours", slab_with_allowance)
    _ = ann.post("/pours/1/loads", changed(truck("T1", 800), `"slump_mm":60`))
    expect_reply(
      bob.put("/pours/1/loads/T1/volume", correcting(8000)),
      200,
      `"state":"rejected","reasons":["slump_low"],"settled_by":"ann","volume_l":8000`,
    )
    expect_reply(ann.get("/pours/1"), 200, `"outstanding_l":12000,"rejected_l":8000`)

    retested = bob.post("/pours/1/loads/T1/retest", retesting("08:50:00", 90, 40))
    expect_reply(retested, 201, `"state":"accepted"`)
  })
}

test "a placed load is corrected, and no longer shows returned concrete that never came" {
  with_server(() => {
    (ann, bob) = (client("ann"), client("bob"))
    _ = ann.post("/pours", slab)
    _ = ann.post("/pours/1/loads", truck("T1", 18_000))
    _ = ann.post("/pours/1/loads/T1/place", placing(8000, "09:00:00"))
    expect_reply(
      bob.put("/pours/1/loads/T1/volume", correcting(8000)),
      200,
      `"state":"placed","settled_by":"ann","volume_l":8000,"placed_l":8000,"returned_l":0`,
    )
    expect_reply(ann.get("/pours/1"), 200, `"outstanding_l":12000,"placed_l":8000,"returned_l":0`)
  })
}
