// What a pour asks of its concrete, and the gate that holds each load to that.
import ./times { Time }

pub type Minutes = Int where 1 <= it <= 600
pub type Slump = Int where 0 <= it <= 300
pub type Allowance = Int where 0 <= it <= 50

pub data Plan {
  max_age_min: Minutes,
  slump_min_mm: Slump,
  slump_max_mm: Slump,
  max_water_l_per_m3: Allowance = 0,
} where slump_min_mm <= slump_max_mm

pub fn Plan.is_too_old(self, batched_at: Time, at: Time) -> Bool {
  at - batched_at > @max_age_min * 60
}

// Only a retest adds water, so `gate` never gives that reason.
pub type Reason = age | slump_low | slump_high | water

// Returns every reason to reject a load, in the order of R6.
pub fn gate(plan: Plan, batched_at: Time, tested_at: Time, slump_mm: Slump) -> List<Reason> {
  // P1
  claim result.is_empty()
    == (tested_at - batched_at <= plan.max_age_min * 60
      and plan.slump_min_mm <= slump_mm <= plan.slump_max_mm)

  // The supplier is given each true reason, and never a false one.
  claim result.has(:age) == (tested_at - batched_at > plan.max_age_min * 60)
  claim result.has(:slump_low) == (slump_mm < plan.slump_min_mm)
  claim result.has(:slump_high) == (slump_mm > plan.slump_max_mm)
  claim not result.has(:water)

  var reasons = List<Reason>()
  if plan.is_too_old(batched_at, tested_at) { reasons.push(:age) }
  if slump_mm < plan.slump_min_mm { reasons.push(:slump_low) }
  if slump_mm > plan.slump_max_mm { reasons.push(:slump_high) }
  reasons
}

// Keeping a truck waiting never gets a bad load through.
pub proof fn waiting_never_helps(
  plan: Plan,
  batched_at: Time,
  at: Time,
  later: Time,
  slump: Slump,
) {
  require at <= later
  claim if gate(plan, batched_at, later, slump).is_empty() {
    gate(plan, batched_at, at, slump).is_empty()
  }
}
