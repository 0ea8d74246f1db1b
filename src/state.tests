import ./helpers { batched }
import ./loads { Retest }
import ./plans { Slump }

fn pour_of(owner: Str) -> Pour {
  plan = Plan { max_age_min: 90, slump_min_mm: 75, slump_max_mm: 125 }
  Pour { name: "Slab", owner, crew: ["bob"], plan, ordered_l: 20_000 }
}

test "a page has the caller's first 100 pours, and a `next` only if more remain" {
  var state = State {}
  for _ in 0..101 {
    _ = state.create(pour_of("ann"))
    _ = state.create(Pour { ..pour_of("cat"), crew: [] })
  }

  caller = each("ann", "bob")
  first = state.page_for(caller, 0)
  expect first.pours.map(row => row.0) == List.filled_by(100, i => 2 * i + 1) and first.next == 199
  expect state.page_for(caller, 199).pours.map(row => row.0) == [201]

  rest = state.page_for(caller, 1)
  expect rest.pours.size == 100 and rest.next is none
  expect state.page_for("dan", 0) == Page { pours: [], next: none }
}

test "pours are limited for each owner and in all" {
  quotas = Quotas { pours_per_owner: 2, pours: 3 }
  var state = State {}
  expect state.create(pour_of("ann"), quotas) == 1
  expect state.create(pour_of("ann"), quotas) == 2
  expect state.create(pour_of("ann"), quotas) fails :limit_reached
  expect state.create(pour_of("cat"), quotas) == 3
  expect state.create(pour_of("cat"), quotas) fails :limit_reached
}

// The tests here pass small limits, and replies.stet proves that the routes use these.
expect Quotas {}
  == Quotas { pours_per_owner: 10_000, pours: 100_000, loads_per_pour: 5000, loads: 2_000_000 }

fn delivery_of(volume_l: Volume) -> Delivery {
  Delivery { volume_l, batched_at: batched, tested_at: batched + 2400, slump_mm: 100 }
}

test "loads are limited for each pour and in all, and that is the last check" {
  quotas = Quotas { loads_per_pour: 2, loads: 3 }
  var state = State {}
  (slab, wall) = (state.create(pour_of("ann")), state.create(pour_of("ann")))
  for ticket in ["A", "B"] { _ = state.log("ann", slab, ticket, delivery_of(1), quotas) }
  expect state.log("ann", slab, "C", delivery_of(1), quotas) fails :limit_reached
  expect state.log("ann", slab, "C", delivery_of(20_000), quotas) fails :over_order
  expect state.log("ann", slab, "B", delivery_of(1), quotas).is_repeat

  expect not state.log("ann", wall, "A", delivery_of(1), quotas).is_repeat
  expect state.log("ann", wall, "B", delivery_of(1), quotas) fails :limit_reached
}

// A retest some minutes after the test of `delivery_of`, with no water.
fn sample_of(minutes: Int, slump_mm: Slump) -> Sample {
  Sample { tested_at: batched + 2400 + minutes * 60, slump_mm, water_l: 0 }
}

test "a retest moves its load's litres, and needs no room in the order or the limits" {
  var state = State {}
  id = state.create(pour_of("ann"))
  _ = state.log("bob", id, "A", Delivery { ..delivery_of(20_000), slump_mm: 60 })

  expect state.retest("ann", 1, sample_of(1, 70)).entry.settled_by == "ann"
  expect state.pour(id).tally == Tally { rejected_l: 20_000 }
  expect state.retest("bob", 1, sample_of(2, 100)).entry.settled_by is none
  expect state.pour(id).tally == Tally { on_site_l: 20_000 }
  expect state.retest("bob", 1, sample_of(3, 130)).entry.settled_by == "bob"
  expect state.pour(id).tally == Tally { rejected_l: 20_000 }
  expect state.entries.size() == 1 and state.close(id).totals().rejected_l == 20_000
}

test "a late retest makes its caller `settled_by` only if its water rejects the load" {
  var state = State {}
  id = state.create(pour_of("ann"))
  _ = state.log("bob", id, "A", delivery_of(100))
  was = state.retest("bob", 1, sample_of(3, each(74, 100))).entry
  expect state.retest("ann", 1, sample_of(2, 130)).entry.settled_by == was.settled_by
  expect state.retest("ann", 1, Sample { ..sample_of(1, 100), water_l: 1 }).entry.settled_by
    == "ann"
  expect state.pour(id).tally == Tally { rejected_l: 100 }
}

test "a repeat of any stored retest changes nothing, and outranks a closed pour" {
  var state = State {}
  id = state.create(pour_of("ann"))
  _ = state.log("bob", id, "A", delivery_of(100))
  for minutes in 1..=3 { _ = state.retest("bob", 1, sample_of(minutes, 100)) }
  expect state.retest("bob", 1, sample_of(4, 100)) fails :limit_reached
  entry = state.reject("bob", 1, "Segregated")
  pour = state.close(id)

  sample = sample_of(each(1..=3), 100)
  expect state.retest("ann", 1, sample) == Recorded { entry, is_repeat: true }
  expect state.entry(1) == entry and state.pour(id) == pour
  for other in [
    sample_of(0, 100),
    Sample { ..sample, slump_mm: 99 },
    Sample { ..sample, water_l: 1 },
  ] {
    expect state.retest("bob", 1, other) fails :pour_closed
  }
}

test "a correction moves the difference between outstanding and on site, and the close counts it" {
  var state = State {}
  id = state.create(pour_of("ann"))
  for ticket in ["A", "B"] { _ = state.log("bob", id, ticket, delivery_of(800)) }
  expect state.correct("bob", 1, 19_201) fails :over_order
  for volume_l in [19_200, 1, 8000] {
    _ = state.correct("bob", 1, volume_l)
    expect state.pour(id).tally == Tally { on_site_l: 800 + volume_l }
    expect state.pour(id).totals().outstanding_l == 19_200 - volume_l
  }

  expect state.correct("ann", 1, 8000).load.correction?.corrected_by == "bob"
  for serial in 1..=2 { _ = state.reject("bob", serial, "Segregated") }
  expect state.close(id).totals().cancelled_l == 11_200
  expect state.correct("bob", 1, each(8000, 20_000)) fails :pour_closed
}

// ## The rules
//
// A rule that allows too much is still proved, so each of these breaks one on purpose.

fn broken_rule(before: State, after: State, user: Str) -> Text {
  var tx = saved_state.fake_tx(user, Moment.epoch())
  saved_state.run_rules(before, after, edit tx)
  if tx.broken_rule is some(name) { "{name}" } else { "" }
}

// Ann's pour 1 has load 1, which is accepted, and load 2, which is rejected. Her pour 2 is closed.
fn site() -> State {
  var state = State {}
  for _ in 0..2 { _ = state.create(pour_of("ann")) }
  for ticket in ["A", "B"] { _ = state.log("bob", 1, ticket, delivery_of(100)) }
  _ = state.reject("bob", 2, "Segregated")
  _ = state.close(2)
  state
}

// Returns the rule that is broken if this user makes this change to `site()`, or "".
fn refusal_of(user: Str, change: fn(edit State)) -> Text {
  before = site()
  var after = copy before
  change(edit after)
  broken_rule(before, after, user)
}

fn State.forge_pour(edit self, id: Int, change: fn(edit Pour)) { _ = @pours.update(id, change) }

fn State.forge_entry(edit self, serial: Int, change: fn(edit Entry)) {
  _ = @entries.update(serial, change)
}

test "the rules refuse to rewrite or remove a pour" {
  expect refusal_of("ann", state => match each(0..5) {
    0 => state.pours.remove(1)
    1 => state.forge_pour(1, pour => { pour.name = "Wall" })
    2 => state.forge_pour(1, pour => { pour.owner = "cat" })
    3 => state.forge_pour(1, pour => { pour.plan.max_water_l_per_m3 = 50 })
    else => state.forge_pour(1, pour => { pour.plan.max_age_min = 91 })
  }).contains("a pour keeps")
}

test "the rules let a closed pour change only its crew" {
  expect refusal_of("ann", state => { _ = state.set_crew(2, []) }) == ""
  expect refusal_of("ann", state => state.forge_pour(2, pour => {
    if each(true, false) { pour.status = :open } else { pour.ordered_l = 1 }
  })).contains("a closed pour")
}

test "the rules let only its owner create a pour, or set its crew, order or status" {
  user = each("ann", "bob")
  broken = refusal_of(user, state => match each(0..4) {
    0 => _ = state.create(pour_of("ann"))
    1 => _ = state.set_crew(1, ["bob", "cat"])
    2 => _ = state.set_order(1, 200)
    else => {
      _ = state.reject(user, 1, "Segregated")
      _ = state.close(1)
    }
  })

  expect if user == "ann" { broken == "" } else { broken.contains("only its owner") }
}

test "the rules refuse to rewrite or remove a load" {
  expect refusal_of("bob", state => match each(0..5) {
    0 => state.entries.remove(1)
    1 => state.forge_entry(1, entry => { entry.ticket = "C" })
    2 => state.forge_entry(1, entry => { entry.pour_id = 2 })
    3 => state.forge_entry(1, entry => { entry.logged_by = "ann" })
    else => state.forge_entry(1, entry => { entry.load.delivery.slump_mm = 101 })
  }).contains("all that it was logged with")

  expect refusal_of("bob", state => {
    state.forge_entry(2, entry => { entry.load.fate = :rejected_by_hand("Late") })
  }).contains("a settled load")
}

test "the rules let only an open pour's members touch its loads, in their own names" {
  for (user, signed) in [("bob", "bob"), ("cat", "cat"), ("bob", "ann")] {
    broken = refusal_of(user, state => {
      if each(true, false) {
        _ = state.log(signed, 1, "C", delivery_of(1))
      } else {
        _ = state.reject(signed, 1, "Late")
      }
    })

    expect if signed == "bob" {
      broken == ""
    } else {
      broken.contains(if user == "cat" { "members" } else { "names who" })
    }
  }

  expect refusal_of("bob", state => {
    state.entries.insert(3, Entry { ..state.entry(1), pour_id: 2 })
  }).contains("members")
}

test "the rules refuse concrete that is outside the plan" {
  good = delivery_of(100)
  bad = each(
    Delivery { ..good, slump_mm: 74 },
    Delivery { ..good, slump_mm: 126 },
    Delivery { ..good, tested_at: batched + 5401 },
  )
  expect refusal_of("bob", state => {
    state.entries.insert(3, Entry {
      ..state.entry(1),
      ticket: "C",
      load: Load { delivery: bad, fate: :accepted },
    })
  }).contains("within the plan")

  placement = Placement { placed_l: 100, finished_at: batched + each(2399, 5401) }
  expect refusal_of("bob", state => {
    _ = state.update_load("bob", 1, Load { delivery: good, fate: :placed(placement) })
  }).contains("to its age limit")
}

test "the rules refuse to reject a load for a false reason, or to leave out a true one" {
  good = delivery_of(100)
  late_and_wet = Delivery { ..good, tested_at: batched + 5401, slump_mm: 126 }
  load = each(
    Load { delivery: good, fate: :failed_gate([]) },
    Load { delivery: good, fate: :failed_gate([:age]) },
    Load { delivery: good, fate: :failed_gate([:slump_low]) },
    Load { delivery: late_and_wet, fate: :failed_gate([:age]) },
    Load { delivery: late_and_wet, fate: :rejected_by_hand("Late") },
  )
  expect refusal_of("bob", state => {
    state.entries.insert(3, Entry { ..state.entry(2), ticket: "C", load })
  }).contains("true reasons")
}

test "the rules refuse a tally that has moved without its loads" {
  expect refusal_of("bob", state => state.forge_pour(1, pour => match each(0..4) {
    0 => pour.tally.on_site_l += 1
    1 => pour.tally.placed_l += 1
    2 => pour.tally.rejected_l += 1
    else => pour.tally.returned_l += 1
  })).contains("tally")
}

// Ann's pour allows no water. Its loads are all retested once: load 1 is accepted, load 2 has
// failed on slump alone, and load 3 on slump and water.
fn retested_site() -> State {
  var state = State {}
  _ = state.create(pour_of("ann"))
  for ticket in ["A", "B", "C"] { _ = state.log("bob", 1, ticket, delivery_of(100)) }
  _ = state.retest("bob", 1, sample_of(1, 100))
  _ = state.retest("bob", 2, sample_of(1, 74))
  _ = state.retest("bob", 3, Sample { ..sample_of(1, 74), water_l: 1 })
  state
}

// Returns the rule that is broken if Bob makes this change to a load, or "".
fn refusal_of_load(serial: Int, change: fn(edit Load), before: State = retested_site()) -> Text {
  var after = copy before, load = copy before.entry(serial).load
  change(edit load)
  _ = after.update_load("bob", serial, load)
  broken_rule(before, after, "bob")
}

// Adds a retest with this verdict, whatever the gate would say.
fn Load.forge_retest(edit self, sample: Sample, reasons: List<Reason>, tested_by: Str = "bob") {
  @retests.push(Retest { sample, tested_by, reasons })
  @fate = if reasons.is_empty() { :accepted } else { :failed_gate(reasons) }
}

test "the rules let a load come back only by a retest, and only from a failed slump test" {
  expect refusal_of_load(each(1, 2), load => load.forge_retest(sample_of(2, 100), [])) == ""
  expect refusal_of_load(2, load => { load.fate = :accepted }).contains("a settled load")
  expect refusal_of_load(3, load => load.forge_retest(sample_of(2, 100), [:water]))
    .contains("never changes")
}

test "the rules refuse to change or lose a retest, or to misreport its verdict" {
  expect refusal_of_load(1, load => match each(0..5) {
    0 => load.retests.clear()
    1 => load.retests[0].sample.slump_mm = 101
    2 => {
      load.retests[0].tested_by = "ann"
      load.forge_retest(sample_of(2, 100), [])
    }
    3 => {
      load.forge_retest(sample_of(2, 100), [:age])
      load.fate = :accepted
    }
    else => {
      load.forge_retest(sample_of(2, 74), [])
      load.fate = :failed_gate([:slump_low])
    }
  }).contains("retests are only added")
}

// Half a minute before the retests of `retested_site`.
const late = Sample { tested_at: batched + 2430, slump_mm: 100, water_l: 0 }

// Adds a retest before the others, and leaves the verdict alone.
fn Load.forge_late(edit self, sample: Sample, reasons: List<Reason>, tested_by: Str = "bob") {
  @retests.insert(0, Retest { sample, tested_by, reasons })
}

test "the rules refuse a retest that is repeated, or out of its place in time" {
  expect refusal_of_load(each(1, 2), load => load.forge_late(late, [])) == ""
  expect refusal_of_load(1, load => match each(0..4) {
    0 => load.forge_retest(sample_of(1, 100), [])
    1 => load.forge_retest(late, [])
    2 => load.forge_late(sample_of(0, 100), [])
    else => load.forge_late(sample_of(2, 100), [])
  }).contains("order of their times")
}

test "the rules hold a late retest to its own reasons, its name, and all the load's water" {
  watered = Sample { ..late, water_l: 1 }
  expect refusal_of_load(1, load => load.forge_late(late, [:age])).contains("true outcomes")
  expect refusal_of_load(1, load => load.forge_late(late, [], "ann")).contains("senders' names")
  expect refusal_of_load(1, load => load.forge_late(watered, [:water])).contains("allowance")
  expect refusal_of_load(2, load => load.forge_late(watered, [:water])).contains("allowance")
  expect refusal_of_load(2, load => {
    load.forge_late(late, [])
    load.fate = :accepted
  }).contains("within the plan")

  expect refusal_of_load(1, load => {
    load.forge_late(late, [])
    load.fate = :rejected_by_hand("Late")
  }).contains("retests are only added")
}

test "the rules keep `settled_by` for as long as the verdict stands" {
  before = retested_site()
  var after = copy before
  _ = after.retest("ann", 2, late)
  expect broken_rule(before, after, "ann") == ""
  after.forge_entry(2, entry => { entry.settled_by = "ann" })
  expect broken_rule(before, after, "ann").contains("settled_by")
}

test "the rules judge a load by its latest test and all its water, and refuse another's name" {
  good = sample_of(2, 100)
  watered = Sample { ..good, water_l: 1 }
  for bad in [sample_of(2, 74), sample_of(2, 126), sample_of(51, 100)] {
    expect refusal_of_load(1, load => load.forge_retest(bad, [])).contains("within the plan")
  }

  expect refusal_of_load(1, load => load.forge_retest(watered, [])).contains("allowance")

  early = Placement { placed_l: 100, finished_at: sample_of(1, 100).tested_at - 1 }
  expect refusal_of_load(1, load => { load.fate = :placed(early) }).contains("from its latest test")

  expect refusal_of_load(2, load => load.forge_retest(good, [:slump_low])).contains("true reasons")
  expect refusal_of_load(2, load => load.forge_retest(good, [:water])).contains("allowance")
  expect refusal_of_load(2, load => load.forge_retest(Sample { ..watered, slump_mm: 74 }, [
    :slump_low,
  ])).contains("allowance")
  expect refusal_of_load(2, load => load.forge_retest(good, [], "ann")).contains("senders' names")
}

// Ann's pour allows 10 litres of water a cubic metre. Load 1 was logged at 800 litres, corrected by
// her to 8,000, and then given 60 of water. Load 2 has failed on slump alone.
fn corrected_site() -> State {
  var state = State {}, pour = pour_of("ann")
  pour.plan.max_water_l_per_m3 = 10
  _ = state.create(pour)
  _ = state.log("bob", 1, "A", delivery_of(800))
  _ = state.correct("ann", 1, 8000)
  _ = state.retest("bob", 1, Sample { ..sample_of(1, 100), water_l: 60 })
  _ = state.log("bob", 1, "B", Delivery { ..delivery_of(800), slump_mm: 74 })
  state
}

fn Load.forge_volume(edit self, volume_l: Volume, corrected_by: Str = "bob") {
  @correction = Correction { volume_l, corrected_by }
}

test "the rules refuse a correction that is lost, empty, in another's name or part of more" {
  expect refusal_of_load(1, load => load.forge_volume(6000), corrected_site()) == ""
  expect refusal_of_load(
    1,
    load => match each(0..5) {
      0 => load.correction = none
      1 => load.forge_volume(8000)
      2 => load.forge_volume(6000, "ann")
      3 => {
        load.forge_volume(6000)
        load.fate = :rejected_by_hand("Late")
      }
      else => {
        load.forge_volume(6000)
        load.forge_retest(sample_of(2, 100), [])
      }
    },
    corrected_site(),
  ).contains("a correction only")

  expect refusal_of("bob", state => {
    var entry = Entry { ..state.entry(1), ticket: "C" }
    entry.load.forge_volume(1)
    state.entries.insert(3, entry)
  }).contains("a correction only")
}

test "the rules let only its volume change in a settled load, unless it was rejected for water" {
  expect refusal_of_load(2, load => load.forge_volume(8000), corrected_site()) == ""
  expect refusal_of_load(3, load => load.forge_volume(8000)).contains("never changes")
  expect refusal_of_load(2, load => {
    load.forge_volume(8000)
    load.fate = each(loads.Fate.accepted, :rejected_by_hand("Late"))
  }).contains("a settled load")

  var placed = corrected_site()
  placement = Placement { placed_l: 5000, finished_at: batched + 3000 }
  _ = placed.place("ann", 1, placement)
  expect refusal_of_load(1, load => load.forge_volume(6000), placed) == ""
  expect refusal_of_load(1, load => {
    load.forge_volume(6000)
    load.fate = :placed(Placement { ..placement, placed_l: 6000 })
  }, placed).contains("a settled load")
}

test "the rules keep the logged volume, and the allowance in every state" {
  expect refusal_of_load(1, load => { load.delivery.volume_l = 8000 }, corrected_site())
    .contains("all that it was logged with")
  expect refusal_of_load(1, load => load.forge_volume(5999), corrected_site()).contains("allowance")

  var placed = corrected_site(), rejected = corrected_site()
  _ = placed.place("ann", 1, Placement { placed_l: 5000, finished_at: batched + 3000 })
  _ = rejected.retest("ann", 1, sample_of(2, 74))
  expect refusal_of_load(1, load => load.forge_volume(5999), placed).contains("allowance")
  expect refusal_of_load(1, load => load.forge_volume(5999), rejected).contains("allowance")
}
