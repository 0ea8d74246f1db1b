// The owner's examples. They are one story on one server, so each part starts where the last ended.
import server/scenarios { send_sigterm, start }
import ./helpers {
  changed, client, correcting, expect_reply, outcome, placing, slab, slab_with_allowance, truck,
  with_server,
}

with scenarios

test "the owner's examples" {
  with_server(() => {
    pour_and_close_the_slab()
    retest_a_stiff_truck_for_the_deck()
    correct_a_mistyped_truck()
    retest_a_truck_out_of_order()
    reject_a_short_truck_by_hand()
    change_the_closed_slabs_crew()
  })
}

fn pour_and_close_the_slab() {
  (ann, bob, cat) = (client("ann"), client("bob"), client("cat"))
  expect_reply(
    ann.post("/pours", slab),
    201,
    `"id":1,"owner":"ann","crew":["bob"],"status":"open","ordered_l":20000,`
      + `"outstanding_l":20000,"placed_l":0,"cancelled_l":0`,
  )
  expect_reply(
    bob.post("/pours/1/loads", truck("T1", 8000)),
    201,
    `"ticket":"T1","state":"accepted","reasons":[],"logged_by":"bob","placed_l":0,`
      + `"settled_by":null`,
  )

  late = truck("T2", 6000).replace("08:40", "09:31").replace("125", "130")
  expect_reply(
    bob.post("/pours/1/loads", late),
    201,
    `"ticket":"T2","state":"rejected","reasons":["age","slump_high"],"settled_by":"bob",`
      + `"returned_l":0`,
  )

  extra =
    truck("T3", 6001).replace("08:00", "09:00").replace("08:40", "09:35").replace("125", "100")
  expect outcome(ann.post("/pours/1/loads", extra)) == "409 over_order"
  expect outcome(bob.post("/pours/1/loads/T1/place", placing(7500, "09:30:01"))) == "409 too_old"
  expect outcome(ann.post("/pours/1/close", "")) == "409 loads_on_site"
  expect_reply(
    ann.post("/pours/1/loads/T1/place", placing(7500, "09:30:00")),
    200,
    `"state":"placed","placed_l":7500,"returned_l":500,"finished_at":"2025-05-01T09:30:00Z",`
      + `"logged_by":"bob","settled_by":"ann"`,
  )
  expect outcome(bob.post("/pours/1/close", "")) == "403 forbidden"

  send_sigterm()
  start([])
  expect_reply(
    ann.post("/pours/1/close", ""),
    200,
    `"id":1,"status":"closed","ordered_l":20000,"outstanding_l":0,"on_site_l":0,`
      + `"placed_l":7500,"rejected_l":6000,"returned_l":500,"cancelled_l":6000`,
  )
  expect_reply(
    bob.post("/pours/1/loads", truck("T1", 8000)),
    200,
    `"ticket":"T1","state":"placed","placed_l":7500,"returned_l":500`,
  )
  expect outcome(cat.get("/pours/1")) == "404 not_found"
}

fn retest_a_stiff_truck_for_the_deck() {
  (ann, bob, path) = (client("ann"), client("bob"), "/pours/2/loads/A1/retest")
  expect_reply(
    ann.post("/pours", changed(slab_with_allowance, `"name":"Deck B","ordered_l":8000`)),
    201,
    `"id":2,"max_water_l_per_m3":10,"outstanding_l":8000`,
  )

  logged = `"tested_at":"2025-05-02T08:30:00Z","slump_mm":60`
  stiff = changed(truck("A1", 8000), `"batched_at":"2025-05-02T08:00:00Z",` + logged)
  expect_reply(
    bob.post("/pours/2/loads", stiff),
    201,
    `"state":"rejected","reasons":["slump_low"],"settled_by":"bob","retests":[]`,
  )

  first = `{"tested_at":"2025-05-02T08:45:00Z","slump_mm":90,"water_l":80}`
  passed = changed(first, `"tested_by":"bob","reasons":[]`)
  expect_reply(
    bob.post(path, first),
    201,
    `"ticket":"A1","state":"accepted","reasons":[],"settled_by":null,`
      + "{logged},\"retests\":[{passed}]",
  )
  expect_reply(
    ann.get("/pours/2"),
    200,
    `"ordered_l":8000,"outstanding_l":0,"on_site_l":8000,"placed_l":0,"rejected_l":0,`
      + `"returned_l":0,"cancelled_l":0`,
  )

  early = `{"placed_l":8000,"finished_at":"2025-05-02T08:40:00Z"}`
  expect outcome(bob.post("/pours/2/loads/A1/place", early)) == "409 before_test"

  second = `{"tested_at":"2025-05-02T09:00:00Z","slump_mm":130,"water_l":1}`
  failed = changed(second, `"tested_by":"ann","reasons":["slump_high","water"]`)
  rejected = `"state":"rejected","reasons":["slump_high","water"],"settled_by":"ann",`
    + "\"logged_by\":\"bob\",\"retests\":[{passed},{failed}]"
  expect_reply(ann.post(path, second), 201, rejected)

  third = `{"tested_at":"2025-05-02T09:10:00Z","slump_mm":100,"water_l":0}`
  expect outcome(bob.post(path, third)) == "409 already_settled"
  expect_reply(ann.post(path, first), 200, rejected)
}

fn correct_a_mistyped_truck() {
  (ann, bob, path) = (client("ann"), client("bob"), "/pours/2/loads/B1/volume")
  expect_reply(
    ann.put("/pours/2/order", `{"ordered_l":20000}`),
    200,
    `"ordered_l":20000,"outstanding_l":12000,"rejected_l":8000`,
  )

  mistyped = `{"ticket":"B1","volume_l":800,"batched_at":"2025-05-02T09:00:00Z",`
    + `"tested_at":"2025-05-02T09:30:00Z","slump_mm":100}`
  expect_reply(
    ann.post("/pours/2/loads", mistyped),
    201,
    `"state":"accepted","volume_l":800,"logged_volume_l":800,"corrected_by":null`,
  )
  expect outcome(bob.put(path, correcting(12_001))) == "409 over_order"

  volumes = `"volume_l":8000,"logged_volume_l":800,"corrected_by":"bob"`
  expect_reply(
    bob.put(path, correcting(8000)),
    200,
    `"ticket":"B1","state":"accepted","logged_by":"ann","settled_by":null,"slump_mm":100,`
      + `"retests":[],`
      + volumes,
  )
  expect_reply(
    ann.get("/pours/2"),
    200,
    `"ordered_l":20000,"outstanding_l":4000,"on_site_l":8000,"placed_l":0,"rejected_l":8000,`
      + `"returned_l":0,"cancelled_l":0`,
  )
  expect_reply(ann.post("/pours/2/loads", mistyped), 200, volumes)
  expect_reply(
    ann.post("/pours/2/loads/B1/place", `{"placed_l":7500,"finished_at":"2025-05-02T10:00:00Z"}`),
    200,
    `"state":"placed","placed_l":7500,"returned_l":500,"settled_by":"ann",` + volumes,
  )
  placed = `"state":"placed","placed_l":7500,"settled_by":"ann",`
  expect_reply(bob.put(path, correcting(8000)), 200, placed + `"returned_l":500,` + volumes)
  expect outcome(bob.put(path, correcting(7499))) == "409 over_volume"
  expect_reply(
    bob.put(path, correcting(7500)),
    200,
    placed
      + `"volume_l":7500,"returned_l":0,"finished_at":"2025-05-02T10:00:00Z",`
      + `"logged_volume_l":800,"corrected_by":"bob"`,
  )
}

fn retest_a_truck_out_of_order() {
  (ann, bob) = (client("ann"), client("bob"))
  stiff = `{"ticket":"C1","volume_l":400,"batched_at":"2025-05-02T10:00:00Z",`
    + `"tested_at":"2025-05-02T10:40:00Z","slump_mm":60}`
  rejected = `"state":"rejected","reasons":["slump_low"],"settled_by":"ann"`
  expect_reply(ann.post("/pours/2/loads", stiff), 201, rejected)
  expect_reply(
    bob.put("/pours/2/loads/C1/volume", correcting(4000)),
    200,
    rejected + `,"volume_l":4000,"logged_volume_l":400,"corrected_by":"bob"`,
  )

  // Its three retests arrive in the reverse of their order.
  retest_path = "/pours/2/loads/C1/retest"
  accepted = `"state":"accepted","reasons":[],"settled_by":null`
  third = `{"tested_at":"2025-05-02T10:55:00Z","slump_mm":100,"water_l":25}`
  var retests = changed(third, `"tested_by":"bob","reasons":[]`)
  expect_reply(bob.post(retest_path, third), 201, "{accepted},\"retests\":[{retests}]")

  second = `{"tested_at":"2025-05-02T10:50:00Z","slump_mm":70,"water_l":15}`
  retests = changed(second, `"tested_by":"ann","reasons":["slump_low"]`) + ",{retests}"
  expect_reply(ann.post(retest_path, second), 201, "{accepted},\"retests\":[{retests}]")

  first = `{"tested_at":"2025-05-02T10:45:00Z","slump_mm":65,"water_l":1}`
  retests = changed(first, `"tested_by":"ann","reasons":["slump_low","water"]`) + ",{retests}"
  expect_reply(
    ann.post(retest_path, first),
    201,
    `"state":"rejected","reasons":["water"],"settled_by":"ann",` + "\"retests\":[{retests}]",
  )
  expect_reply(
    ann.get("/pours/2"),
    200,
    `"ordered_l":20000,"outstanding_l":500,"on_site_l":0,"placed_l":7500,"rejected_l":12000,`
      + `"returned_l":0,"cancelled_l":0`,
  )
}

fn reject_a_short_truck_by_hand() {
  (ann, bob) = (client("ann"), client("bob"))
  expect outcome(bob.put("/pours/2/loads/C1/volume", correcting(4500))) == "409 already_settled"

  last = `{"ticket":"D1","volume_l":500,"batched_at":"2025-05-02T11:00:00Z",`
    + `"tested_at":"2025-05-02T11:30:00Z","slump_mm":75}`
  expect_reply(
    bob.post("/pours/2/loads", last),
    201,
    `"state":"accepted","reasons":[],"volume_l":500,"logged_by":"bob"`,
  )

  // This is at the age limit, and uses the whole allowance.
  at_limits = `{"tested_at":"2025-05-02T12:30:00Z","slump_mm":110,"water_l":5}`
  expect_reply(
    bob.post("/pours/2/loads/D1/retest", at_limits),
    201,
    `"state":"accepted","reasons":[],"settled_by":null`,
  )
  expect outcome(ann.put("/pours/2/loads/D1/volume", correcting(499))) == "409 over_allowance"
  expect_reply(
    ann.post("/pours/2/loads/D1/reject", `{"note":"Short load, too much water"}`),
    200,
    `"state":"rejected","reasons":["manual"],"note":"Short load, too much water",`
      + `"settled_by":"ann","volume_l":500,"corrected_by":null,"placed_l":0,"returned_l":0`,
  )
  expect outcome(ann.put("/pours/2/order", `{"ordered_l":19999}`)) == "409 below_delivered"
}

fn change_the_closed_slabs_crew() {
  expect_reply(
    client("ann").put("/pours/1/crew", `{"crew":["cat"]}`),
    200,
    `"id":1,"status":"closed","crew":["cat"]`,
  )

  shown = `{"id":1,"name":"Slab A","owner":"ann","crew":["cat"],"status":"closed",`
    + `"max_age_min":90,"slump_min_mm":75,"slump_max_mm":125,"max_water_l_per_m3":0,`
    + `"ordered_l":20000,"outstanding_l":0,"on_site_l":0,"placed_l":7500,"rejected_l":6000,`
    + `"returned_l":500,"cancelled_l":6000}`
  expect_reply(client("cat").get("/pours"), 200, "\"pours\":[{shown}],\"next\":null")
}
