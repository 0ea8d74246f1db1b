// P5 and P6: callers who act at the same time, and a server or a disk that fails.
import tasks
import server/scenarios { kill, power_loss, start }
import ./helpers {
  client, correcting, outcome, placing, retesting, slab, slab_with_allowance, truck, with_server,
}
import ./model { Answer, Caller, Model, Step, answer_of, every_read, send, with_model }

with scenarios

// Runs a scene in which Ann's pour 1 of 20,000 litres has Bob's load T1 of 8,000 on site.
fn with_site(scene: fn()) {
  with_server(() => {
    _ = client("ann").post("/pours", slab)
    _ = client("bob").post("/pours/1/loads", truck("T1", 8000))
    scene()
  })
}

// Makes the calls together, in many orders and with no faults, and returns their outcomes.
fn race(calls: [(Str, Str, Str, Str)]) -> List<Text> {
  simulate(only: [], () => tasks.map_index(calls.size, i => {
    (name, method, path, body) = calls[i]
    outcome(client(name).call(method, path, body))
  }))
}

fn total(name: Str) -> Int { client("ann").get("/pours/1").int_at(name) }
fn load_count() -> Int { client("ann").get("/pours/1/loads").int_at("loads.size") }

test "trucks that arrive together don't overdraw the order" {
  with_site(() => {
    outcomes = race([
      ("ann", "POST", "/pours/1/loads", truck("A", 5000)),
      ("bob", "POST", "/pours/1/loads", truck("B", 5000)),
      ("bob", "POST", "/pours/1/loads", truck("C", 5000)),
    ])
    expect outcomes.sorted() == ["201", "201", "409 over_order"]
    expect total("outstanding_l") == 2000 and load_count() == 3
  })
}

test "a ticket that two callers log together is stored once" {
  with_site(() => {
    outcomes = race([
      ("ann", "POST", "/pours/1/loads", truck("A", 5000)),
      ("bob", "POST", "/pours/1/loads", truck("A", 5000)),
    ])
    expect outcomes.sorted() == ["200", "201"]
    expect total("outstanding_l") == 7000 and load_count() == 2
  })
}

test "a load that is placed and rejected together is settled once" {
  with_site(() => {
    outcomes = race([
      ("ann", "POST", "/pours/1/loads/T1/reject", `{"note":"Segregated"}`),
      ("ann", "POST", "/pours/1/loads/T1/place", placing(8000, "09:00:00")),
      ("bob", "POST", "/pours/1/loads/T1/place", placing(8000, "09:00:00")),
    ])
    expect outcomes.sorted() == ["200", "409 already_settled", "409 already_settled"]
    expect (total("rejected_l"), total("placed_l"))
      == if outcomes[0] == "200" { (8000, 0) } else { (0, 8000) }
  })
}

test "a truck races a cut in the order, and only one wins" {
  with_site(() => {
    outcomes = race([
      ("bob", "POST", "/pours/1/loads", truck("A", 1)),
      ("ann", "PUT", "/pours/1/order", `{"ordered_l":8000}`),
    ])
    expect outcomes == ["201", "409 below_delivered"] or outcomes == ["409 over_order", "200"]
  })
}

test "a truck races the close, and only one wins" {
  with_site(() => {
    _ = client("bob").post("/pours/1/loads/T1/place", placing(8000, "09:00:00"))
    outcomes = race([
      ("bob", "POST", "/pours/1/loads", truck("A", 1)),
      ("ann", "POST", "/pours/1/close", ""),
    ])
    expect outcomes == ["201", "409 loads_on_site"] or outcomes == ["409 pour_closed", "200"]
  })
}

test "whatever fails, an answered load is kept, and any other is whole or absent" {
  with_site(() => {
    bob = client("bob")
    reply = simulate(() => bob.post("/pours/1/loads", truck("A", 5000)))
    power_loss()
    start([])

    was_kept = load_count() == 2
    if reply.end is :status(201) { expect was_kept }
    expect total("on_site_l") == if was_kept { 13_000 } else { 8000 }
    expect bob.post("/pours/1/loads", truck("A", 5000)).status() == if was_kept { 200 } else { 201 }
    expect total("on_site_l") == 13_000 and load_count() == 2
  })
}

// A repeat writes nothing itself, so its 200 has to wait for the first caller's load to be saved.
test "whatever fails, a load that a repeat or a read has shown is kept" {
  with_site(() => {
    calls = [("bob", "POST"), ("ann", "POST"), ("ann", "GET")]
    replies = simulate(() => tasks.map_index(calls.size, i => {
      (name, method) = calls[i]
      client(name).call(method, "/pours/1/loads", truck("A", 5000))
    }))

    power_loss()
    start([])

    was_shown = replies.any(reply => reply.end is :status(200 | 201) and reply.contains(`"A"`))
    was_kept = load_count() == 2
    if was_shown { expect was_kept }
    expect total("on_site_l") == if was_kept { 13_000 } else { 8000 }
  })
}

test "whatever fails, an answered placing is kept, and any other is whole or absent" {
  with_site(() => {
    bob = client("bob")
    reply = simulate(() => bob.post("/pours/1/loads/T1/place", placing(7500, "09:00:00")))
    kill()
    start([])

    was_kept = bob.get("/pours/1/loads").text_at("loads.0.state") == "placed"
    if reply.end is :status(200) { expect was_kept }
    expect (total("on_site_l"), total("placed_l"), total("returned_l"))
      == if was_kept { (0, 7500, 500) } else { (8000, 0, 0) }
  })
}

test "whatever fails, no id is given to two pours" {
  with_site(() => {
    owners = ["ann", "cat"]
    replies = simulate(() => tasks.map_index(2, i => client(owners[i]).post("/pours", slab)))
    power_loss()
    start([])

    var ids = Set.of([1, client("ann").post("/pours", slab).int_at("id")])
    expect ids.size == 2
    for i, reply in replies {
      if reply.end is not :status(201) { continue }
      id = reply.int_at("id")
      expect not ids.has(id) and client(owners[i]).get("/pours/{id}").body == reply.body
      ids.add(id)
    }
  })
}

// ## Retests

const retest_path = "/pours/1/loads/T1/retest"

// Runs a scene in which Bob's load T1 of 8,000 litres is too stiff, and may take 80 of water.
fn with_stiff_truck(scene: fn()) {
  with_server(() => {
    _ = client("ann").post("/pours", slab_with_allowance)
    _ = client("bob").post("/pours/1/loads", truck("T1", 8000).replace("125", "60"))
    scene()
  })
}

fn retest_count() -> Int {
  client("ann").get("/pours/1/loads").int_at("loads.0.retests.size")
}

test "two retests that arrive together can't both use the allowance" {
  with_stiff_truck(() => {
    outcomes = race([
      ("ann", "POST", retest_path, retesting("08:50:00", 100, 50)),
      ("bob", "POST", retest_path, retesting("08:55:00", 100, 50)),
    ])
    expect outcomes == ["201", "201"]
    expect (retest_count(), total("on_site_l"), total("rejected_l")) == (2, 0, 8000)
  })
}

test "whatever fails, a retest that two callers send and then retry counts once" {
  set_time_limit(120s)
  with_stiff_truck(() => {
    (names, sent) = (["ann", "bob"], retesting("08:50:00", 100, 80))
    replies = simulate(() => tasks.map_index(2, i => client(names[i]).post(retest_path, sent)))
    power_loss()
    start([])

    was_kept = retest_count() == 1
    if replies.any(reply => reply.end is :status(200 | 201)) { expect was_kept }
    expect replies.count(reply => reply.end is :status(201)) <= 1
    expect (total("on_site_l"), total("rejected_l")) == if was_kept { (8000, 0) } else { (0, 8000) }

    expect client("bob").post(retest_path, sent).status() == if was_kept { 200 } else { 201 }
    expect (retest_count(), total("on_site_l"), total("rejected_l")) == (1, 8000, 0)
  })
}

test "a late retest that races the placing never leaves a load placed with too much on record" {
  with_stiff_truck(() => {
    _ = client("bob").post(retest_path, retesting("08:55:00", 100, 50))
    outcomes = race([
      ("ann", "POST", retest_path, retesting("08:50:00", 70, 60)),
      ("bob", "POST", "/pours/1/loads/T1/place", placing(8000, "09:00:00")),
    ])
    expect (outcomes, retest_count(), total("placed_l"), total("rejected_l"))
      == if outcomes[0] == "201" {
        (["201", "409 already_settled"], 2, 0, 8000)
      } else {
        (["409 already_settled", "200"], 1, 8000, 0)
      }
  })
}

// ## Corrections

const volume_path = "/pours/1/loads/T1/volume"

test "two corrections and a truck that arrive together don't overdraw the order" {
  with_site(() => {
    _ = client("bob").post("/pours/1/loads", truck("T2", 1000))
    outcomes = race([
      ("ann", "PUT", volume_path, correcting(14_000)),
      ("bob", "PUT", "/pours/1/loads/T2/volume", correcting(7000)),
      ("bob", "POST", "/pours/1/loads", truck("A", 6000)),
    ])
    expect outcomes.count(it => it == "409 over_order") == 2
    expect (total("on_site_l"), total("outstanding_l")) == (15_000, 5000)
  })
}

test "a lower volume that races added water never leaves a load accepted with too much" {
  with_stiff_truck(() => {
    _ = client("bob").post(retest_path, retesting("08:45:00", 100, 0))
    outcomes = race([
      ("ann", "PUT", volume_path, correcting(6000)),
      ("bob", "POST", retest_path, retesting("08:50:00", 100, 80)),
    ])
    expect (outcomes, total("on_site_l"), total("rejected_l"))
      == if outcomes[0] == "200" {
        (["200", "201"], 0, 6000)
      } else {
        (["409 over_allowance", "201"], 8000, 0)
      }
  })
}

// The second caller's 200 writes nothing, so it has to wait for the first's to be saved.
test "whatever fails, a correction that two callers send is kept once it's answered" {
  set_time_limit(120s)
  with_site(() => {
    (names, sent) = (["ann", "bob"], correcting(9000))
    replies = simulate(() => tasks.map_index(2, i => client(names[i]).put(volume_path, sent)))
    power_loss()
    start([])

    log = client("ann").get("/pours/1/loads")
    for reply in replies {
      if reply.end is :status(200) { expect log.json_at("loads.0") == reply.body }
    }

    expect log.int_at("loads.0.logged_volume_l") == 8000
    expect (log.int_at("loads.0.volume_l"), total("on_site_l"), total("outstanding_l"))
      == if log.json_at("loads.0.corrected_by") == "null" {
        (8000, 8000, 12_000)
      } else {
        (9000, 9000, 11_000)
      }
  })
}

// ## Every kind of change, against the model

// After the model's opening, this leaves pour 1 with a load on site, and pour 2 ready to close,
// with a load that has failed on slump.
const set_up: List<(Caller, Step)> = [
  (:cat, :on(2, :place(:first, 1, :early))),
  (:cat, :on(2, :log(:third, 1, :early, :stiff))),
]

// Each of these then succeeds, if it's alone.
const changes: List<(Caller, Step)> = [
  (:cat, :create(:wall, 5, [:ann])),
  (:cat, :on(2, :log(:second, 4, :early, :middling))),
  (:bob, :on(1, :log(:second, 4, :early, :stiffest))),
  (:cat, :on(2, :retest(:third, :last_for_wall, :middling, 0))),
  (:ann, :on(1, :retest(:first, :last_for_slab, :middling, 1))),
  (:bob, :on(1, :retest(:first, :late_for_wall, :stiffest, 0))),
  (:ann, :on(1, :correct(:first, 4))),
  (:bob, :on(1, :correct(:first, 1))),
  (:ann, :on(2, :correct(:first, 1))),
  (:bob, :on(2, :correct(:third, 4))),
  (:bob, :on(1, :place(:first, 2, :last_for_slab))),
  (:ann, :on(1, :reject(:first))),
  (:ann, :on(1, :order(3))),
  (:ann, :on(1, :crew([:cat]))),
  (:bob, :on(2, :close)),
]

fn records() -> List<Answer> {
  every_read().map(((caller, step)) => answer_of(send(caller, step)))
}

fn records_in(take model: Model) -> List<Answer> {
  every_read().map(((caller, step)) => model.answer(caller, step))
}

test "whatever fails, any answered change is kept, and any other is whole or absent" {
  set_time_limit(120s)
  (caller, step) = each(changes)
  with_model(model => {
    model.play(set_up)
    var changed = copy model
    success = changed.answer(caller, step)
    expect success.status < 300

    reply = simulate(() => send(caller, step))
    power_loss()
    start([])

    was_kept = records() == records_in(changed)
    if reply.end is :status(status) and status < 500 {
      expect was_kept and answer_of(reply) == success
    }

    if was_kept { model = changed }
    expect records() == records_in(model)

    // The caller tries again, and what that leaves is kept too.
    model.play([(caller, step)])
    power_loss()
    start([])
    expect records() == records_in(model)
  })
}

test "any two changes that are made at once act as if made one at a time" {
  set_time_limit(120s)
  first = each(0..changes.size)
  pair = [changes[first], changes[each(first..changes.size)]]
  with_model(model => {
    model.play(set_up)
    answers =
      simulate(only: [], () => tasks.map_index(2, i => answer_of(send(pair[i].0, pair[i].1))))
    stored = records()
    expect [[0, 1], [1, 0]].any(order => {
      var trial = copy model
      order.all(i => trial.answer(pair[i].0, pair[i].1) == answers[i])
        and records_in(trial) == stored
    })
  })
}
