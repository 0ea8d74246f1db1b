import ./helpers { batched }
import ./plans { Slump }

fn pour_of(owner: Str) -> Pour {
  plan = Plan { max_age_min: 90, slump_min_mm: 75, slump_max_mm: 125 }
  Pour { name: "Slab", owner, crew: ["bob"], plan, ordered_l: 20_000 }
}

test "a page has the caller's first 100 pours, and a `next` only if more remain" {
  var state = State {}
  for _ in 0..101 {
    _ = state.create(pour_of("ann"))
    _ = state.create(Pour { ..pour_of("cat"), crew: [] })
  }

  caller = each("ann", "bob")
  first = state.page_for(caller, 0)
  expect first.pours.map(row => row.0) == List.filled_by(100, i => 2 * i + 1) and first.next == 199
  expect state.page_for(caller, 199).pours.map(row => row.0) == [201]

  rest = state.page_for(caller, 1)
  expect rest.pours.size == 100 and rest.next is none
  expect state.page_for("dan", 0) == Page { pours: [], next: none }
}

test "pours are limited for each owner and in all" {
  quotas = Quotas { pours_per_owner: 2, pours: 3 }
  var state = State {}
  expect state.create(pour_of("ann"), quotas) == 1
  expect state.create(pour_of("ann"), quotas) == 2
  expect state.create(pour_of("ann"), quotas) fails :limit_reached
  expect state.create(pour_of("cat"), quotas) == 3
  expect state.create(pour_of("cat"), quotas) fails :limit_reached
}

// The tests here pass small limits, and replies.stet proves that the routes use these.
expect Quotas {}
  == Quotas { pours_per_owner: 10_000, pours: 100_000, loads_per_pour: 5000, loads: 2_000_000 }

fn delivery_of(volume_l: Volume) -> Delivery {
  Delivery { volume_l, batched_at: batched, tested_at: batched + 2400, slump_mm: 100 }
}

test "loads are limited for each pour and in all, and that is the last check" {
  quotas = Quotas { loads_per_pour: 2, loads: 3 }
  var state = State {}
  (slab, wall) = (state.create(pour_of("ann")), state.create(pour_of("ann")))
  for ticket in ["A", "B"] { _ = state.log("ann", slab, ticket, delivery_of(1), quotas) }
  expect state.log("ann", slab, "C", delivery_of(1), quotas) fails :limit_reached
  expect state.log("ann", slab, "C", delivery_of(20_000), quotas) fails :over_order
  expect state.log("ann", slab, "B", delivery_of(1), quotas).is_repeat

  expect not state.log("ann", wall, "A", delivery_of(1), quotas).is_repeat
  expect state.log("ann", wall, "B", delivery_of(1), quotas) fails :limit_reached
}

// A retest some minutes after the test of `delivery_of`, with no water.
fn sample_of(minutes: Int, slump_mm: Slump) -> Sample {
  Sample { tested_at: batched + 2400 + minutes * 60, slump_mm, water_l: 0 }
}

test "a retest moves its load's litres, and needs no room in the order or the limits" {
  var state = State {}
  id = state.create(pour_of("ann"))
  _ = state.log("bob", id, "A", Delivery { ..delivery_of(20_000), slump_mm: 60 })

  expect state.retest("ann", 1, sample_of(1, 70)).entry.settled_by == "ann"
  expect state.pour(id).tally == Tally { rejected_l: 20_000 }
  expect state.retest("bob", 1, sample_of(2, 100)).entry.settled_by is none
  expect state.pour(id).tally == Tally { on_site_l: 20_000 }
  expect state.retest("bob", 1, sample_of(3, 130)).entry.settled_by == "bob"
  expect state.pour(id).tally == Tally { rejected_l: 20_000 }
  expect state.entries.size() == 1 and state.close(id).totals().rejected_l == 20_000
}

test "a late retest makes its caller `settled_by` only if its water rejects the load" {
  var state = State {}
  id = state.create(pour_of("ann"))
  _ = state.log("bob", id, "A", delivery_of(100))
  was = state.retest("bob", 1, sample_of(3, each(74, 100))).entry
  expect state.retest("ann", 1, sample_of(2, 130)).entry.settled_by == was.settled_by
  expect state.retest("ann", 1, Sample { ..sample_of(1, 100), water_l: 1 }).entry.settled_by
    == "ann"
  expect state.pour(id).tally == Tally { rejected_l: 100 }
}

test "a repeat of any stored retest changes nothing, and outranks a closed pour" {
  var state = State {}
  id = state.create(pour_of("ann"))
  _ = state.log("bob", id, "A", delivery_of(100))
  for minutes in 1..=3 { _ = state.retest("bob", 1, sample_of(minutes, 100)) }
  expect state.retest("bob", 1, sample_of(4, 100)) fails :limit_reached
  entry = state.reject("bob", 1, "Segregated")
  pour = state.close(id)

  sample = sample_of(each(1..=3), 100)
  expect state.retest("ann", 1, sample) == Recorded { entry, is_repeat: true }
  expect state.entry(1) == entry and state.pour(id) == pour
  for other in [
    sample_of(0, 100),
    Sample { ..sample, slump_mm: 99 },
    Sample { ..sample, water_l: 1 },
  ] {
    expect state.retest("bob", 1, other) fails :pour_closed
  }
}

test "a correction moves the difference between outstanding and on site, and the close counts it" {
  var state = State {}
  id = state.create(pour_of("ann"))
  for ticket in ["A", "B"] { _ = state.log("bob", id, ticket, delivery_of(800)) }
  expect state.correct("bob", 1, 19_201) fails :over_order
  for volume_l in [19_200, 1, 8000] {
    _ = state.correct("bob", 1, volume_l)
    expect state.pour(id).tally == Tally { on_site_l: 800 + volume_l }
    expect state.pour(id).totals().outstanding_l == 19_200 - volume_l
  }

  expect state.correct("ann", 1, 8000).load.correction?.corrected_by == "bob"
  for serial in 1..=2 { _ = state.reject("bob", serial, "Segregated") }
  expect state.close(id).totals().cancelled_l == 11_200
  expect state.correct("bob", 1, each(8000, 20_000)) fails :pour_closed
}
