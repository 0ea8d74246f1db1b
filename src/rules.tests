// A rule that allows too much is still proved, so these break each one on purpose. There is a test
// for each rule, in the order of rules.stet, and all of them start from `site()`.
// state.tests has `pour_of`, `delivery_of` and `sample_of`.
import ./helpers { batched }
import ./loads { Fate, Retest }

// ## The site

// The loads of pour 1. Each has 8,000 litres, and so may take 80 of water.
table Truck    | serial: Int {
  plain        | 1  // accepted as it arrived
  stiff        | 2  // rejected for slump as it arrived
  by_hand      | 3  // rejected by hand

  // These were logged at 800 litres, corrected by Ann, and retested once, at minute 1.
  passed       | 4  // accepted, with 60 litres of water
  failed       | 5  // rejected for slump alone, with 60
  over_watered | 6  // rejected for slump and water, with 81
  placed       | 7  // placed, with 60
}

const placement = Placement { placed_l: 5000, finished_at: batched + 3000 }

// Ann has two pours, with Bob in the crew. Pour 1 has each Truck, and pour 2 is closed.
fn site() -> State {
  var state = State {}, pour = Pour { ..pour_of("ann"), ordered_l: 100_000 }
  pour.plan.max_water_l_per_m3 = 10
  for _ in 0..2 { _ = state.create(pour) }
  _ = state.close(2)

  for (truck, slump_mm) in [(Truck.plain, 100), (:stiff, 74), (:by_hand, 100)] {
    _ = state.log("bob", 1, "T{truck.serial}", Delivery { ..delivery_of(8000), slump_mm })
  }

  for (truck, slump_mm, water_l) in [
    (Truck.passed, 100, 60),
    (:failed, 74, 60),
    (:over_watered, 74, 81),
    (:placed, 100, 60),
  ] {
    _ = state.log("bob", 1, "T{truck.serial}", delivery_of(800))
    _ = state.correct("ann", truck.serial, 8000)
    _ = state.retest("bob", truck.serial, Sample { ..sample_of(1, slump_mm), water_l })
  }

  _ = state.reject("bob", Truck.by_hand.serial, "Segregated")
  _ = state.place("bob", Truck.placed.serial, placement)
  state
}

// Two sound retests with no water. One is after those on the site, and one is just before them.
const next = sample_of(2, 100)
const late = Sample { ..next, tested_at: sample_of(1, 100).tested_at - 30 }

// On top of 60 litres, this is one too many.
const excess_l = 21

// ## Breaking a rule

// Returns the first rule that is broken if this user makes this change to the site.
fn rule_broken_by(user: Str, change: fn(edit State)) -> Text? {
  before = site()
  var after = copy before, tx = saved_state.fake_tx(user, Moment.epoch())
  change(edit after)
  saved_state.run_rules(before, after, edit tx)
  tx.broken_rule.map(name => "{name}")
}

// The same if Bob changes one load, and its tally and `settled_by` follow as they do in a route.
fn rule_broken_in(truck: Truck, change: fn(edit Load)) -> Text? {
  rule_broken_by("bob", state => {
    var load = copy state.entry(truck.serial).load
    change(edit load)
    _ = state.update_load("bob", truck.serial, load)
  })
}

fn State.forge_pour(edit self, id: Int, change: fn(edit Pour)) { _ = @pours.update(id, change) }

fn State.forge_entry(edit self, truck: Truck, change: fn(edit Entry)) {
  _ = @entries.update(truck.serial, change)
}

// Adds a load in Bob's name, whatever the gate would say.
fn State.forge_arrival(edit self, load: Load, pour_id: Int = 1) {
  settled_by: Text? = if load.fate is :accepted { none } else { "bob" }
  entry = Entry { pour_id, ticket: "NEW", load, logged_by: "bob", settled_by }
  @entries.insert(@entries.size() + 1, entry)
}

// Adds a retest after the others, and gives the load its reasons, whatever the gate would say.
fn Load.forge_retest(edit self, sample: Sample, reasons: List<Reason>, tested_by: Str = "bob") {
  @retests.push(Retest { sample, tested_by, reasons })
  @fate = if reasons.is_empty() { :accepted } else { :failed_gate(reasons) }
}

// Adds a retest before the others, and leaves the load's fate alone.
fn Load.forge_late(edit self, sample: Sample, reasons: List<Reason>, tested_by: Str = "bob") {
  @retests.insert(0, Retest { sample, tested_by, reasons })
}

fn Load.forge_volume(edit self, volume_l: Volume, corrected_by: Str = "bob") {
  @correction = Correction { volume_l, corrected_by }
}

// ## Pours

test "a pour can't be rewritten or removed" {
  expect rule_broken_by("ann", state => match each(0..5) {
    0 => state.pours.remove(1)
    1 => state.forge_pour(1, pour => { pour.name = "Wall" })
    2 => state.forge_pour(1, pour => { pour.owner = "cat" })
    3 => state.forge_pour(1, pour => { pour.plan.max_water_l_per_m3 = 50 })
    else => state.forge_pour(1, pour => { pour.plan.max_age_min = 91 })
  }) == "a pour keeps its id, name, owner and plan"
}

test "a closed pour can change only its crew" {
  expect rule_broken_by("ann", state => { _ = state.set_crew(2, []) }) is none
  expect rule_broken_by("ann", state => state.forge_pour(2, pour => {
    if each(true, false) { pour.status = :open } else { pour.ordered_l = 1 }
  })) == "a closed pour changes only its crew"
}

test "only its owner can create a pour, or set its crew, order or status" {
  rule = "only its owner sets a pour's crew, order or status"
  user = each("ann", "bob")
  broken = rule_broken_by(user, state => match each(0..4) {
    0 => _ = state.create(pour_of("ann"))
    1 => _ = state.set_crew(1, ["bob", "cat"])
    2 => _ = state.set_order(1, 56_000)
    else => {
      for truck in [Truck.plain, :passed] { _ = state.reject(user, truck.serial, "Segregated") }
      _ = state.close(1)
    }
  })

  expect if user == "ann" { broken is none } else { broken == rule }
}

// ## What may change in a load

test "a load can't be removed, or lose what it was logged with" {
  rule = "a load is never removed, and keeps all that it was logged with"
  expect rule_broken_by("bob", state => match each(0..5) {
    0 => state.entries.remove(Truck.plain.serial)
    1 => state.forge_entry(:plain, entry => { entry.ticket = "NEW" })
    2 => state.forge_entry(:plain, entry => { entry.pour_id = 2 })
    3 => state.forge_entry(:plain, entry => { entry.logged_by = "ann" })
    else => state.forge_entry(:plain, entry => { entry.load.delivery.slump_mm = 101 })
  }) == rule

  expect rule_broken_in(:passed, load => { load.delivery.volume_l = 8000 }) == rule
}

test "a load that is rejected for water can't be retested or corrected" {
  rule = "a load that is rejected for water never changes"
  expect rule_broken_in(:over_watered, load => load.forge_retest(next, [:water])) == rule
  expect rule_broken_in(:over_watered, load => load.forge_volume(9000)) == rule
}

test "a settled load can only be corrected, or retested after failing on slump alone" {
  rule = "a settled load changes only by a correction, or by a retest if it failed on slump alone"
  expect rule_broken_in(:by_hand, load => { load.fate = :rejected_by_hand("Late") }) == rule

  for truck in [Truck.passed, :failed] {
    expect rule_broken_in(truck, load => load.forge_retest(next, [])) is none
  }

  expect rule_broken_in(:failed, load => { load.fate = :accepted }) == rule

  expect rule_broken_in(:stiff, load => load.forge_volume(9000)) is none
  for fate in [Fate.accepted, :rejected_by_hand("Late")] {
    expect rule_broken_in(:failed, load => {
      load.forge_volume(9000)
      load.fate = fate
    }) == rule
  }

  expect rule_broken_in(:placed, load => load.forge_volume(6000)) is none
  expect rule_broken_in(:placed, load => {
    load.forge_volume(6000)
    load.fate = :placed(Placement { ..placement, placed_l: 6000 })
  }) == rule
}

test "a correction can't be lost, empty, in another's name or part of more" {
  rule = "a correction only changes a load's volume, and names who made it"
  expect rule_broken_in(:passed, load => load.forge_volume(6000)) is none
  expect rule_broken_in(:passed, load => match each(0..5) {
    0 => load.correction = none
    1 => load.forge_volume(8000)
    2 => load.forge_volume(6000, "ann")
    3 => {
      load.forge_volume(6000)
      load.fate = :rejected_by_hand("Late")
    }
    else => {
      load.forge_volume(6000)
      load.forge_retest(next, [])
    }
  }) == rule

  var corrected = Load { delivery: delivery_of(100), fate: :accepted }
  corrected.forge_volume(1)
  expect rule_broken_by("bob", state => state.forge_arrival(corrected)) == rule
}

// ## Who may change it, and whose name it shows

test "only an open pour's members can touch its loads" {
  rule = "only an open pour's members touch its loads"
  user = each("bob", "cat")
  broken = rule_broken_by(user, state => {
    if each(true, false) {
      _ = state.log(user, 1, "NEW", delivery_of(1))
    } else {
      _ = state.reject(user, Truck.plain.serial, "Late")
    }
  })

  expect if user == "bob" { broken is none } else { broken == rule }

  load = Load { delivery: delivery_of(100), fate: :accepted }
  expect rule_broken_by("bob", state => state.forge_arrival(load, pour_id: 2)) == rule
}

test "a load can't be logged in another's name" {
  expect rule_broken_by("bob", state => { _ = state.log("ann", 1, "NEW", delivery_of(1)) })
    == "logged_by names who logged a load"
}

test "a load can't be settled in another's name, and a late retest doesn't take the name over" {
  rule = "settled_by names who last placed or rejected a load"
  expect rule_broken_by("bob", state => { _ = state.reject("ann", Truck.plain.serial, "Late") })
    == rule

  takes_over = each(false, true)
  broken = rule_broken_by("ann", state => {
    _ = state.retest("ann", Truck.failed.serial, late)
    if takes_over {
      state.forge_entry(:failed, entry => { entry.settled_by = "ann" })
    }
  })

  expect if takes_over { broken == rule } else { broken is none }
}

// ## Its tests and its water

test "a retest can't be repeated, or be out of its place in time" {
  expect rule_broken_in(each(:passed, :failed), load => load.forge_late(late, [])) is none
  expect rule_broken_in(:passed, load => match each(0..4) {
    0 => load.forge_retest(load.retests[0].sample, [])
    1 => load.forge_retest(late, [])
    2 => load.forge_late(sample_of(0, 100), [])
    else => load.forge_late(next, [])
  }) == "a load's tests are in the order of their times"
}

test "a load can't be accepted if its latest test is outside the plan" {
  rule = "an accepted load's latest test is within the plan"
  good = delivery_of(100)
  for delivery in [
    Delivery { ..good, slump_mm: 74 },
    Delivery { ..good, slump_mm: 126 },
    Delivery { ..good, tested_at: batched + 5401 },
  ] {
    load = Load { delivery, fate: :accepted }
    expect rule_broken_by("bob", state => state.forge_arrival(load)) == rule
  }

  for bad in [sample_of(2, 74), sample_of(2, 126), sample_of(51, 100)] {
    expect rule_broken_in(:passed, load => load.forge_retest(bad, [])) == rule
  }

  expect rule_broken_in(:failed, load => {
    load.forge_late(late, [])
    load.fate = :accepted
  }) == rule
}

test "a load can't be over its allowance unless it's rejected for water, nor the reverse" {
  rule = "a load is over its allowance exactly when it's rejected for water"
  watered = Sample { ..next, water_l: excess_l }
  expect rule_broken_in(:passed, load => load.forge_retest(watered, [])) == rule
  expect rule_broken_in(:failed, load => {
    load.forge_retest(Sample { ..watered, slump_mm: 74 }, [:slump_low])
  }) == rule

  expect rule_broken_in(:failed, load => load.forge_retest(next, [:water])) == rule

  for truck in [Truck.passed, :failed] {
    expect rule_broken_in(truck, load => {
      load.forge_late(Sample { ..late, water_l: excess_l }, [:water])
    }) == rule
  }

  for truck in [Truck.passed, :failed, :placed] {
    expect rule_broken_in(truck, load => load.forge_volume(5999)) == rule
  }
}

// ## Whether its fate is the right one

test "a load can't be placed before its latest test, when it's too old, or as it arrives" {
  rule = "only an accepted load is placed, from its latest test to its age limit"
  for (truck, age) in [(Truck.plain, 2399), (:passed, 2459), (:plain, 5401)] {
    fate = Fate.placed(Placement { ..placement, finished_at: batched + age })
    expect rule_broken_in(truck, load => { load.fate = fate }) == rule
  }

  poured = Load { delivery: delivery_of(8000), fate: :placed(placement) }
  expect rule_broken_by("bob", state => state.forge_arrival(poured)) == rule
}

test "a load can't be rejected for a false reason, or without a true one" {
  rule = "a load is rejected for just its true reasons, or by hand if accepted"
  good = delivery_of(100)
  old_and_wet = Delivery { ..good, tested_at: batched + 5401, slump_mm: 126 }
  for load in [
    Load { delivery: good, fate: :failed_gate([]) },
    Load { delivery: good, fate: :failed_gate([:age]) },
    Load { delivery: good, fate: :failed_gate([:slump_low]) },
    Load { delivery: old_and_wet, fate: :failed_gate([:age]) },
    Load { delivery: old_and_wet, fate: :rejected_by_hand("Late") },
  ] {
    expect rule_broken_by("bob", state => state.forge_arrival(load)) == rule
  }

  expect rule_broken_in(:failed, load => load.forge_retest(next, [:slump_low])) == rule
}

test "a retest can't be changed or lost, be in another's name, or have a false outcome" {
  rule = "retests are only added, with their senders' names and true outcomes"
  expect rule_broken_in(:passed, load => load.retests.clear()) == rule
  expect rule_broken_in(:passed, load => { load.retests[0].sample.slump_mm = 101 }) == rule
  expect rule_broken_in(:passed, load => {
    load.retests[0].tested_by = "ann"
    load.forge_retest(next, [])
  }) == rule

  expect rule_broken_in(:failed, load => load.forge_retest(next, [], "ann")) == rule
  expect rule_broken_in(:passed, load => load.forge_late(late, [], "ann")) == rule

  for reason in [Reason.age, :water] {
    expect rule_broken_in(:passed, load => load.forge_late(late, [reason])) == rule
  }

  expect rule_broken_in(:passed, load => {
    load.forge_retest(next, [:age])
    load.fate = :accepted
  }) == rule

  expect rule_broken_in(:passed, load => {
    load.forge_retest(sample_of(2, 74), [])
    load.fate = :failed_gate([:slump_low])
  }) == rule

  expect rule_broken_in(:passed, load => {
    load.forge_late(late, [])
    load.fate = :rejected_by_hand("Late")
  }) == rule
}

// ## Totals

test "a tally can't move without its loads" {
  expect rule_broken_by("bob", state => state.forge_pour(1, pour => match each(0..4) {
    0 => pour.tally.on_site_l += 1
    1 => pour.tally.placed_l += 1
    2 => pour.tally.rejected_l += 1
    else => pour.tally.returned_l += 1
  })) == "a pour's tally changes by as much as its loads do"
}
