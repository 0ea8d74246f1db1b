// Scenes in which loads are retested.
import server/scenarios
import ./helpers {
  changed, client, expect_reply, outcome, placing, retesting, slab, slab_with_allowance, truck,
  with_server,
}

with scenarios

test "a retested ticket is still compared with its first test" {
  with_server(() => {
    ann = client("ann")
    _ = ann.post("/pours", slab)
    stiff = changed(truck("T1", 8000), `"slump_mm":60`)
    _ = ann.post("/pours/1/loads", stiff)
    retested = ann.post("/pours/1/loads/T1/retest", retesting("08:50:00", 100, 0))
    again = ann.post("/pours/1/loads", stiff)
    expect again.status() == 200 and again.body == retested.body

    as_retested = changed(stiff, `"tested_at":"2025-05-01T08:50:00Z","slump_mm":100`)
    expect outcome(ann.post("/pours/1/loads", as_retested)) == "409 ticket_conflict"
  })
}

test "a retest from before the load was batched is too early, and not invalid" {
  with_server(() => {
    ann = client("ann")
    _ = ann.post("/pours", slab)
    _ = ann.post("/pours/1/loads", truck("T1", 8000))
    expect outcome(ann.post("/pours/1/loads/T1/retest", retesting("07:59:59", 100, 0)))
      == "409 before_test"
  })
}

test "the water of a retest that arrives late counts, and can reject a load that had passed" {
  with_server(() => {
    (ann, bob, path) = (client("ann"), client("bob"), "/pours/1/loads/T1/retest")
    _ = ann.post("/pours", slab_with_allowance)
    _ = bob.post("/pours/1/loads", changed(truck("T1", 8000), `"slump_mm":60`))
    (earlier, later) = (retesting("08:50:00", 70, 60), retesting("08:55:00", 100, 50))
    expect_reply(bob.post(path, later), 201, `"state":"accepted"`)

    failed = changed(earlier, `"tested_by":"ann","reasons":["slump_low","water"]`)
    passed = changed(later, `"tested_by":"bob","reasons":[]`)
    expect_reply(
      ann.post(path, earlier),
      201,
      `"state":"rejected","reasons":["water"],"settled_by":"ann",`
        + "\"retests\":[{failed},{passed}]",
    )
    expect_reply(ann.get("/pours/1"), 200, `"on_site_l":0,"rejected_l":8000`)
    expect outcome(bob.post("/pours/1/loads/T1/place", placing(8000, "09:00:00")))
      == "409 already_settled"
  })
}
