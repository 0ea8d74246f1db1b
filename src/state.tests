import ./loads { Volume }
import ./plans { Plan }

fn pour_of(owner: Str) -> Pour {
  plan = Plan { max_age_min: 90, slump_min_mm: 75, slump_max_mm: 125 }
  Pour { name: "Slab", owner, crew: ["bob"], plan, ordered_l: 20_000 }
}

test "a page has the caller's first 100 pours, and a `next` only if more remain" {
  var state = State {}
  for _ in 0..101 {
    _ = state.create(pour_of("ann"))
    _ = state.create(Pour { ..pour_of("cat"), crew: [] })
  }

  caller = each("ann", "bob")
  first = state.page_for(caller, 0)
  expect first.pours.map(row => row.0) == List.filled_by(100, i => 2 * i + 1) and first.next == 199
  expect state.page_for(caller, 199).pours.map(row => row.0) == [201]

  rest = state.page_for(caller, 1)
  expect rest.pours.size == 100 and rest.next is none
  expect state.page_for("dan", 0) == Page { pours: [], next: none }
}

test "pours are limited for each owner and in all" {
  quotas = Quotas { pours_per_owner: 2, pours: 3 }
  var state = State {}
  expect state.create(pour_of("ann"), quotas) == 1
  expect state.create(pour_of("ann"), quotas) == 2
  expect state.create(pour_of("ann"), quotas) fails :limit_reached
  expect state.create(pour_of("cat"), quotas) == 3
  expect state.create(pour_of("cat"), quotas) fails :limit_reached
}

const batched = 1_746_086_400

fn delivery_of(volume_l: Volume) -> Delivery {
  Delivery { volume_l, batched_at: batched, tested_at: batched + 2400, slump_mm: 100 }
}

test "loads are limited for each pour and in all, and that is the last check" {
  quotas = Quotas { loads_per_pour: 2, loads: 3 }
  var state = State {}
  (slab, wall) = (state.create(pour_of("ann")), state.create(pour_of("ann")))
  for ticket in ["A", "B"] { _ = state.log("ann", slab, ticket, delivery_of(1), quotas) }
  expect state.log("ann", slab, "C", delivery_of(1), quotas) fails :limit_reached
  expect state.log("ann", slab, "C", delivery_of(20_000), quotas) fails :over_order
  expect state.log("ann", slab, "B", delivery_of(1), quotas).is_repeat

  expect not state.log("ann", wall, "A", delivery_of(1), quotas).is_repeat
  expect state.log("ann", wall, "B", delivery_of(1), quotas) fails :limit_reached
}

fn obeys_rules(before: State, after: State, user: Str) -> Bool {
  var tx = saved_state.fake_tx(user, Moment.epoch())
  saved_state.run_rules(before, after, edit tx)
  tx.broken_rule is none
}

test "the rules refuse to rewrite or remove a pour" {
  var before = State {}
  id = before.create(pour_of("ann"))
  var after = copy before
  expect obeys_rules(before, after, "ann")
  match each(0..4) {
    0 => after.pours.remove(id)
    1 => _ = after.pours.update(id, pour => { pour.name = "Wall" })
    2 => _ = after.pours.update(id, pour => { pour.owner = "cat" })
    else => _ = after.pours.update(id, pour => { pour.plan.max_age_min = 91 })
  }

  expect not obeys_rules(before, after, "ann")
}

test "the rules let only its owner create a pour or change its crew" {
  empty = State {}
  var created = copy empty
  id = created.create(pour_of("ann"))
  expect obeys_rules(empty, created, "ann") and not obeys_rules(empty, created, "bob")

  var after = copy created
  _ = after.set_crew(id, ["bob", "cat"])
  expect obeys_rules(created, after, "ann") and not obeys_rules(created, after, "bob")
}
