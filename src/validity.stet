// What is true of all the stored rows together. A new service starts out this way, and the end of
// `State.rules` proves that every route keeps it so. It is written from SPEC.md, and calls none of
// the code that keeps the tallies.
part of state

pub spec fn State.is_valid(self) -> Bool {
  @has_unique_tickets()
    and @is_within_orders()
    and @has_true_tallies()
    and @has_sound_loads()
    and @has_ordered_tests()
}

pub proof fn new_state_is_valid() { claim State {}.is_valid() }

// R8: no ticket is in a pour twice.
spec fn State.has_unique_tickets(self) -> Bool {
  every first: Int, second: Int {
    if first != second and @entries.row(first) is some(a) and @entries.row(second) is some(b) {
      a.pour_id != b.pour_id or a.ticket != b.ticket
    }
  }
}

// R7 and R13: a pour's loads never come to more than its order.
spec fn State.is_within_orders(self) -> Bool {
  every id: Int {
    volume_l = @entries.sum(entry => if entry.pour_id == id { volume_of(entry.load) } else { 0 })
    if @pours.row(id) is some(pour) {
      volume_l == pour.tally.delivered_l() and volume_l <= pour.ordered_l
    } else {
      volume_l == 0
    }
  }
}

// R12: each sum in a pour's tally is that sum over its loads.
spec fn State.has_true_tallies(self) -> Bool {
  every id: Int {
    tally = @pours.row(id)?.tally else Tally {}
    tally.on_site_l == @entries.sum(entry => share_of(entry, id).on_site_l)
      and tally.placed_l == @entries.sum(entry => share_of(entry, id).placed_l)
      and tally.rejected_l == @entries.sum(entry => share_of(entry, id).rejected_l)
      and tally.returned_l == @entries.sum(entry => share_of(entry, id).returned_l)
  }
}

// R6 and R16: no load on site or in the pour has failed its latest test, or has too much water.
spec fn State.has_sound_loads(self) -> Bool {
  every serial: Int {
    if @entries.row(serial) is some(entry) and entry.load.fate is :accepted | :placed(_) {
      @pours.row(entry.pour_id) is some(pour) and is_fit_to_pour(pour.plan, entry.load)
    }
  }
}

spec fn is_fit_to_pour(plan: Plan, load: Load) -> Bool {
  tested_at = load.retests.last()?.sample.tested_at else load.delivery.tested_at
  slump_mm = load.retests.last()?.sample.slump_mm else load.delivery.slump_mm
  water_l = load.retests.sum(it => it.sample.water_l)
  tested_at - load.delivery.batched_at <= plan.max_age_min * 60
    and plan.slump_min_mm <= slump_mm <= plan.slump_max_mm
    and water_l * 1000 <= plan.max_water_l_per_m3 * volume_of(load)
}

// R15: so a load's last retest is its latest, and no retest's water is there twice.
spec fn State.has_ordered_tests(self) -> Bool {
  every serial: Int {
    if @entries.row(serial) is some(entry) { entry.load.has_ordered_tests() }
  }
}

// What one load adds to the totals of the pour `id`.
spec data Share { on_site_l: Int = 0, placed_l: Int = 0, rejected_l: Int = 0, returned_l: Int = 0 }

spec fn share_of(entry: Entry, id: Int) -> Share {
  if entry.pour_id != id { return Share {} }
  volume_l = volume_of(entry.load)
  match entry.load.fate {
    :accepted => Share { on_site_l: volume_l }
    :placed(placement) => Share {
      placed_l: placement.placed_l,
      returned_l: volume_l - placement.placed_l,
    }
    :failed_gate(_) | :rejected_by_hand(_) => Share { rejected_l: volume_l }
  }
}
