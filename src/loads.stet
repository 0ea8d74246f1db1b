// One truckload, from the gate and any retests until it's placed or rejected.
import ./plans { Plan, Reason, Slump, gate }
import ./times { Time }

pub type Ticket = Text
  where 1 <= it.size <= 32
    and it.bytes.all(byte => byte.is_letter() or byte.is_digit() or byte == '-')

pub type Volume = Int where 1 <= it <= 20_000
pub type Note = Text where 1 <= it.char_count() <= 500
pub type Water = Int where 0 <= it <= 1000

// What a caller logs under a ticket.
pub data Delivery { volume_l: Volume, batched_at: Time, tested_at: Time, slump_mm: Slump }
  where batched_at <= tested_at

// What a caller reports of a retest. The water is what was added since the test before it.
pub data Sample { tested_at: Time, slump_mm: Slump, water_l: Water }

pub data Retest { sample: Sample, tested_by: Text, reasons: List<Reason> }

const max_retests = 3

// They are in the order of their times, which needn't be the order in which they arrived.
pub type Retests = List<Retest> where it.size <= max_retests

pub data Placement { placed_l: Volume, finished_at: Time }

pub type Fate = accepted | placed(Placement) | failed_gate(List<Reason>) | rejected_by_hand(Note)

// The latest change to a load's volume. Its Delivery keeps the volume that it was logged with.
pub data Correction { volume_l: Volume, corrected_by: Text }

pub data Load {
  delivery: Delivery,
  fate: Fate,
  retests: Retests = [],
  correction: Correction? = none,
}
  where if fate is :placed(placement) {
    placement.placed_l <= (correction?.volume_l else delivery.volume_l)
  } else {
    true
  }

// A load as it stands in a pour's log.
pub data Entry { pour_id: Int, ticket: Ticket, load: Load, logged_by: Text, settled_by: Text? }
  where (settled_by is none) == (load.fate is :accepted)

// ## Where a load's litres are

pub fn Load.volume_l(self) -> Volume {
  claim result == (@correction?.volume_l else @delivery.volume_l)

  if @correction is some(latest) { latest.volume_l } else { @delivery.volume_l }
}

pub fn Load.on_site_l(self) -> Int {
  if @fate is :accepted { @volume_l() } else { 0 }
}

pub fn Load.placed_l(self) -> Int {
  if @fate is :placed(placement) { placement.placed_l } else { 0 }
}

pub fn Load.returned_l(self) -> Int {
  if @fate is :placed(placement) { @volume_l() - placement.placed_l } else { 0 }
}

pub fn Load.rejected_l(self) -> Int {
  if @fate is :failed_gate(_) | :rejected_by_hand(_) { @volume_l() } else { 0 }
}

// ## Its tests

fn Load.last_tested_at(self) -> Time {
  claim result == (@retests.last()?.sample.tested_at else @delivery.tested_at)

  if @retests.last() is some(latest) { latest.sample.tested_at } else { @delivery.tested_at }
}

pub fn Load.has_retest(self, sample: Sample) -> Bool {
  @retests.any(earlier => earlier.sample == sample)
}

// Each test is later than the one before it, so none is there twice. Only claims and rules ask.
pub fn Load.has_ordered_tests(self) -> Bool {
  every i in 0..@retests.size {
    @retests[i].sample.tested_at
      > if i == 0 { @delivery.tested_at } else { @retests[i - 1].sample.tested_at }
  }
}

fn Load.water_l(self) -> Int { @retests.sum(earlier => earlier.sample.water_l) }

// Returns whether its fate has been decided since it was `earlier`. A new latest test always
// decides it, even if that rejects the load for the same reasons as before.
pub fn Load.is_decided_since(self, earlier: Load) -> Bool {
  @fate != earlier.fate or @last_tested_at() != earlier.last_tested_at()
}

fn Load.may_be_retested(self) -> Bool {
  match @fate {
    :accepted => true
    :failed_gate(reasons) => reasons == [:slump_low] or reasons == [:slump_high]
    :placed(_) | :rejected_by_hand(_) => false
  }
}

// ## What can happen to it

pub fn arrive(plan: Plan, delivery: Delivery) -> Load {
  claim result.delivery == delivery
  claim (result.fate is :accepted)
    == (delivery.tested_at - delivery.batched_at <= plan.max_age_min * 60
      and plan.slump_min_mm <= delivery.slump_mm <= plan.slump_max_mm)

  reasons = gate(plan, delivery.batched_at, delivery.tested_at, delivery.slump_mm)
  Load { delivery, fate: fate_for(reasons) }
}

fn fate_for(take reasons: List<Reason>) -> Fate {
  if reasons.is_empty() { :accepted } else { :failed_gate(reasons) }
}

fn is_over_allowance(plan: Plan, volume_l: Volume, water_l: Int) -> Bool {
  require 0 <= water_l <= 1000 * max_retests

  water_l * 1000 > plan.max_water_l_per_m3 * volume_l
}

pub type RetestRefusal = already_settled | before_test | limit_reached

// Returns the load with this retest on its record, whether it has passed or failed.
pub fn retest(plan: Plan, load: Load, sample: Sample, tested_by: Str) -> Load {
  // R15: when it's refused, and why.
  spec is_retestable =
    load.fate is :accepted | :failed_gate([:slump_low]) | :failed_gate([:slump_high])
  spec has_own_time = sample.tested_at > load.delivery.tested_at
    and load.retests.all(it => it.sample.tested_at != sample.tested_at)
  claim succeeds == (is_retestable and has_own_time and load.retests.size < 3)
  claim (fails RetestRefusal.already_settled) == not is_retestable
  claim (fails RetestRefusal.before_test) == (is_retestable and not has_own_time)

  // R15: the record gains what the crew reported, in its place in time, and loses nothing.
  spec at =
    load.retests.find_where(it => it.sample.tested_at > sample.tested_at) else load.retests.size
  spec water_l = load.retests.sum(it => it.sample.water_l) + sample.water_l
  spec holds_its_water = water_l * 1000 <= plan.max_water_l_per_m3 * load.volume_l()
  claim if succeeds {
    result.delivery == load.delivery
      and result.correction == load.correction
      and result.retests.size == load.retests.size + 1
      and result.retests[..at] == load.retests[..at]
      and result.retests[at + 1..] == load.retests[at..]
      and result.retests[at].sample == sample
      and result.retests[at].tested_by == tested_by
      and are_reasons_of(result.retests[at].reasons, plan, load, sample, holds_its_water)
  }

  // R16: its latest test and all its water decide its fate. A late retest counts only by its water.
  spec is_late = at < load.retests.size
  claim if succeeds and is_late and holds_its_water {
    result.fate == load.fate
  } else if succeeds {
    result.retests.last() is some(latest)
      and is_fate_of(result.fate, plan, load, latest.sample, holds_its_water)
  }

  if not load.may_be_retested() { fail RetestRefusal.already_settled }
  if sample.tested_at <= load.delivery.tested_at
      or load.retests.any(it => it.sample.tested_at == sample.tested_at) {
    fail RetestRefusal.before_test
  }

  if load.retests.size >= max_retests { fail RetestRefusal.limit_reached }

  is_over_watered = is_over_allowance(plan, load.volume_l(), load.water_l() + sample.water_l)
  reasons = reasons_for(plan, load, sample, is_over_watered)
  first_later = load.retests.find_where(it => it.sample.tested_at > sample.tested_at)
  var retests: List<Retest> = copy load.retests
  retests.insert(first_later else retests.size, Retest { sample, tested_by, reasons })

  // A later test has overtaken this one's slump, but its water is still in the truck.
  if first_later is not none and not is_over_watered { return Load { ..load, retests } }

  latest = retests[retests.size - 1].sample
  Load { ..load, fate: fate_for(reasons_for(plan, load, latest, is_over_watered)), retests }
}

fn reasons_for(plan: Plan, load: Load, sample: Sample, is_over_watered: Bool) -> List<Reason> {
  var reasons = gate(plan, load.delivery.batched_at, sample.tested_at, sample.slump_mm)
  if is_over_watered { reasons.push(:water) }
  reasons
}

// Returns whether the load is accepted if this test gives no reason, and rejected if it gives any.
spec fn is_fate_of(
  fate: Fate,
  plan: Plan,
  load: Load,
  sample: Sample,
  holds_its_water: Bool,
) -> Bool {
  match fate {
    :accepted => are_reasons_of([], plan, load, sample, holds_its_water)
    :failed_gate(reasons) =>
      not reasons.is_empty() and are_reasons_of(reasons, plan, load, sample, holds_its_water)
    :placed(_) | :rejected_by_hand(_) => false
  }
}

// Returns whether these are just the reasons that are true of this test, with any `water` last.
spec fn are_reasons_of(
  reasons: [Reason],
  plan: Plan,
  load: Load,
  sample: Sample,
  holds_its_water: Bool,
) -> Bool {
  reasons.has(:age) == (sample.tested_at - load.delivery.batched_at > plan.max_age_min * 60)
    and reasons.has(:slump_low) == (sample.slump_mm < plan.slump_min_mm)
    and reasons.has(:slump_high) == (sample.slump_mm > plan.slump_max_mm)
    and if holds_its_water { not reasons.has(:water) } else { reasons.last() == some(Reason.water) }
}

pub type CorrectionRefusal = already_settled | over_order | over_volume | over_allowance

// Returns the load at this volume, or none if that is the volume it already has. `outstanding_l`
// is its pour's.
pub fn correct(plan: Plan, load: Load, correction: Correction, outstanding_l: Int) -> Load? {
  // R20
  spec is_correctable = not (load.fate is :failed_gate(reasons) and reasons.has(:water))
  spec increase_l = correction.volume_l - load.volume_l()
  spec has_room = increase_l == 0 or increase_l <= outstanding_l
  spec holds_its_water = load.retests.sum(it => it.sample.water_l) * 1000
    <= plan.max_water_l_per_m3 * correction.volume_l
  spec covers_placed = if load.fate is :placed(placement) {
    placement.placed_l <= correction.volume_l
  } else {
    true
  }

  claim succeeds
    == (is_correctable and has_room and covers_placed and (increase_l == 0 or holds_its_water))
  claim (fails CorrectionRefusal.already_settled) == not is_correctable
  claim (fails CorrectionRefusal.over_order) == (is_correctable and not has_room)
  claim (fails CorrectionRefusal.over_volume) == (is_correctable and has_room and not covers_placed)

  // R19: the volume is the one that was sent, and the rest of the record stands.
  claim if succeeds { (result is none) == (increase_l == 0) }
  claim if succeeds and result is some(corrected) {
    corrected.correction == some(correction)
      and corrected.volume_l() == correction.volume_l
      and corrected.fate == load.fate
      and corrected.delivery == load.delivery
      and corrected.retests == load.retests
  }

  volume_l = correction.volume_l

  // A higher volume would have a higher allowance, and could make that reason false.
  if load.fate is :failed_gate(reasons) and reasons.has(:water) {
    fail CorrectionRefusal.already_settled
  }

  if volume_l == load.volume_l() { return none }
  if volume_l - load.volume_l() > outstanding_l { fail CorrectionRefusal.over_order }
  if volume_l < load.placed_l() { fail CorrectionRefusal.over_volume }

  // The allowance shrinks with the volume, and only a load rejected for water may be over it.
  if is_over_allowance(plan, volume_l, load.water_l()) { fail CorrectionRefusal.over_allowance }
  Load { ..load, correction }
}

// The answer to a placing, as P3 calls it. What has become of a load is its Fate.
pub type Verdict = allowed | already_settled | before_test | too_old | over_volume | no_volume

pub fn place(plan: Plan, load: Load, finished_at: Time, placed_l: Int) -> (Verdict, Load) {
  // P3
  claim (result.0 is :allowed)
    == (load.fate is :accepted
      and finished_at >= (load.retests.last()?.sample.tested_at else load.delivery.tested_at)
      and finished_at - load.delivery.batched_at <= plan.max_age_min * 60
      and 1 <= placed_l <= load.volume_l())
  claim if result.0 is :allowed {
    result.1.placed_l() + result.1.returned_l() == load.volume_l()
  } else {
    result.1 == load
  }

  // The record shows what the crew reported, and the supplier's ticket isn't altered.
  claim if result.0 is :allowed {
    result.1.fate is :placed(kept) and kept.placed_l == placed_l and kept.finished_at == finished_at
  }

  claim result.1.delivery == load.delivery and result.1.retests == load.retests
  claim result.1.correction == load.correction

  if load.fate is not :accepted { return (:already_settled, load) }
  if finished_at < load.last_tested_at() { return (:before_test, load) }
  if plan.is_too_old(load.delivery.batched_at, finished_at) { return (:too_old, load) }
  if placed_l > load.volume_l() { return (:over_volume, load) }
  if placed_l < 1 { return (:no_volume, load) }
  (:allowed, Load { ..load, fate: :placed(Placement { placed_l, finished_at }) })
}

// Returns none if the load is already settled.
pub fn reject(load: Load, note: Note) -> Load? {
  claim (result is not none) == (load.fate is :accepted)
  claim if result is some(rejected) { rejected.rejected_l() == load.volume_l() }

  if load.fate is not :accepted { return none }
  Load { ..load, fate: :rejected_by_hand(note) }
}
