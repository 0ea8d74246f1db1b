// Scenes in which loads' volumes are corrected.
import server/scenarios
import ./helpers {
  changed, client, correcting, expect_reply, outcome, placing, retesting, slab, slab_with_allowance,
  truck, with_server,
}

with scenarios

test "`corrected_by` names whoever last changed the volume, even back to what was logged" {
  with_server(() => {
    (ann, bob, path) = (client("ann"), client("bob"), "/pours/1/loads/T1/volume")
    _ = ann.post("/pours", slab)
    logged = bob.post("/pours/1/loads", truck("T1", 800))
    expect ann.put(path, correcting(800)).body == logged.body

    corrected = bob.put(path, correcting(8000))
    expect ann.put(path, correcting(8000)).body == corrected.body
    expect outcome(ann.post("/pours/1/loads", truck("T1", 8000))) == "409 ticket_conflict"
    expect_reply(
      ann.put(path, correcting(800)),
      200,
      `"volume_l":800,"logged_volume_l":800,"corrected_by":"ann"`,
    )
  })
}

test "a correction that would leave a load with too much water is refused" {
  with_server(() => {
    (ann, path) = (client("ann"), "/pours/1/loads/T1/volume")
    _ = ann.post("/pours", slab_with_allowance)
    _ = ann.post("/pours/1/loads", truck("T1", 8000))
    watered = ann.post("/pours/1/loads/T1/retest", retesting("08:50:00", 100, 60))
    expect outcome(ann.put(path, correcting(5999))) == "409 over_allowance"
    expect ann.get("/pours/1/loads").json_at("loads.0") == watered.body

    corrected = ann.put(path, correcting(6000))
    expect_reply(corrected, 200, `"state":"accepted","volume_l":6000`)
    expect corrected.json_at("retests") == watered.json_at("retests")
  })
}

test "a load that failed on slump is corrected, and then has the allowance of its true volume" {
  with_server(() => {
    (ann, bob) = (client("ann"), client("bob"))
    _ = ann.post("/pours", slab_with_allowance)
    _ = ann.post("/pours/1/loads", changed(truck("T1", 800), `"slump_mm":60`))
    expect_reply(
      bob.put("/pours/1/loads/T1/volume", correcting(8000)),
      200,
      `"state":"rejected","reasons":["slump_low"],"settled_by":"ann","volume_l":8000`,
    )
    expect_reply(ann.get("/pours/1"), 200, `"outstanding_l":12000,"rejected_l":8000`)

    retested = bob.post("/pours/1/loads/T1/retest", retesting("08:50:00", 90, 40))
    expect_reply(retested, 201, `"state":"accepted"`)
  })
}

test "a placed load is corrected, and no longer shows returned concrete that never came" {
  with_server(() => {
    (ann, bob) = (client("ann"), client("bob"))
    _ = ann.post("/pours", slab)
    _ = ann.post("/pours/1/loads", truck("T1", 18_000))
    _ = ann.post("/pours/1/loads/T1/place", placing(8000, "09:00:00"))
    expect_reply(
      bob.put("/pours/1/loads/T1/volume", correcting(8000)),
      200,
      `"state":"placed","settled_by":"ann","volume_l":8000,"placed_l":8000,"returned_l":0`,
    )
    expect_reply(ann.get("/pours/1"), 200, `"outstanding_l":12000,"placed_l":8000,"returned_l":0`)
  })
}
