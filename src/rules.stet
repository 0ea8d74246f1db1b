// What every change to the stored data has to obey. These are tested before each change is saved,
// and are proved of every route, including any that's added later. They restate SPEC.md rather than
// call `may`, `gate`, `retest`, `correct` or `place`, so that a slip in one can't change them too.
part of state

pub State is saved_state.Stored {
  fn rules(before: State, after: State, edit tx: saved_state.Tx) {
    State { pours, entries } = after
    user = tx.user_id

    pours_stand = pours.all_changes(before.pours, (_, old_pour, new_pour) => {
      was = old_pour else return true
      now = new_pour else return false
      now.name == was.name and now.owner == was.owner and now.plan == was.plan
    })

    kept_pours_stand = tx.keeps_rule("a pour keeps its id, name, owner and plan", pours_stand)
    proved require kept_pours_stand

    closed_is_final = pours.all_changes(before.pours, (_, old_pour, new_pour) => {
      was = old_pour else return true
      was.status is :open or (new_pour is some(now) and now == Pour { ..was, crew: now.crew })
    })

    kept_closed_is_final = tx.keeps_rule("a closed pour changes only its crew", closed_is_final)
    proved require kept_closed_is_final

    by_owner = pours.all_changes(before.pours, (_, old_pour, new_pour) => {
      now = new_pour else return true
      now.owner == user
        or (old_pour is some(was)
          and now.crew == was.crew
          and now.ordered_l == was.ordered_l
          and now.status == was.status)
    })

    kept_by_owner = tx.keeps_rule("only its owner sets a pour's crew, order or status", by_owner)
    proved require kept_by_owner

    loads_stand = entries.all_changes(before.entries, (_, old_entry, new_entry) => {
      was = old_entry else return true
      now = new_entry else return false
      is_retested = now.load.retests.size > was.load.retests.size
      (was.load.fate is :accepted
          or (is_retested and failed_on_slump_alone(was.load))
          or only_corrects(user, was.load, now.load))
        and now.load.delivery == was.load.delivery
        and now.pour_id == was.pour_id
        and now.ticket == was.ticket
        and now.logged_by == was.logged_by
    })

    kept_loads_stand = tx.keeps_rule(
      "a load stays as logged, and comes back only from a failed slump test",
      loads_stand,
    )
    proved require kept_loads_stand

    in_time_order = entries.all_changes(before.entries, (_, old_entry, new_entry) => {
      now = new_entry else return true
      (old_entry is some(was) and now.load.retests == was.load.retests)
        or now.load.has_ordered_tests()
    })

    // This is proved below, from the load's tests having been in order.
    tx.guard_rule("a load's tests are in the order of their times", in_time_order)

    volumes_stand = entries.all_changes(before.entries, (_, old_entry, new_entry) => {
      now = new_entry else return true
      was = old_entry else return now.load.correction is none
      now.load.correction == was.load.correction or only_corrects(user, was.load, now.load)
    })

    kept_volumes_stand = tx.keeps_rule(
      "a correction only changes a load's volume, and names who made it",
      volumes_stand,
    )
    proved require kept_volumes_stand

    by_members = entries.all_changes(before.entries, (_, old_entry, new_entry) => {
      now = new_entry else return true
      pour = before.pours.get(now.pour_id) else return false
      pour.status is :open
        and (pour.owner == user or pour.crew.has(user))
        and (old_entry is not none or now.logged_by == user)
        and if old_entry is some(was) and keeps_verdict(was.load, now.load) {
          now.settled_by == was.settled_by
        } else {
          now.settled_by is none or now.settled_by == user
        }
    })

    kept_by_members =
      tx.keeps_rule("only an open pour's members touch its loads, in their own names", by_members)
    proved require kept_by_members

    is_sound = entries.all_changes(before.entries, (_, old_entry, new_entry) => {
      now = new_entry else return true
      pour = before.pours.get(now.pour_id) else return false
      (plan, latest) = (pour.plan, latest_test(now.load))
      deadline = now.load.delivery.batched_at + plan.max_age_min * 60
      match now.load.fate {
        :accepted => latest.tested_at <= deadline
          and plan.slump_min_mm <= latest.slump_mm <= plan.slump_max_mm
          and not is_over_allowance(plan, now.load)
        :placed(placement) => old_entry is some(was)
          and (keeps_verdict(was.load, now.load)
            or (was.load.fate is :accepted
              and latest.tested_at <= placement.finished_at <= deadline))
          and not is_over_allowance(plan, now.load)
        :failed_gate(_) | :rejected_by_hand(_) => true
      }
    })

    // A correction doesn't run the gate, so this is proved below, from the load having passed it.
    tx.guard_rule("only concrete within the plan is accepted or placed", is_sound)

    is_fair = entries.all_changes(before.entries, (_, old_entry, new_entry) => {
      now = new_entry else return true
      pour = before.pours.get(now.pour_id) else return false

      // The water or the volume may have changed under a verdict that stands.
      if old_entry is some(was) and keeps_verdict(was.load, now.load) {
        return failed_on_water(now.load) == is_over_allowance(pour.plan, now.load)
      }

      match now.load.fate {
        :failed_gate(reasons) =>
          not reasons.is_empty() and are_true(reasons, pour.plan, now.load, latest_test(now.load))
        :rejected_by_hand(_) => old_entry is some(was) and was.load.fate is :accepted
        :accepted | :placed(_) => true
      }
    })

    kept_is_fair = tx.keeps_rule("a load is rejected only for its true reasons", is_fair)
    proved require kept_is_fair

    tests_stand = entries.all_changes(before.entries, (_, old_entry, new_entry) => {
      now = new_entry else return true
      was = old_entry else return now.load.retests.is_empty()
      pour = before.pours.get(now.pour_id) else return false
      now.load.retests == was.load.retests or adds_one_retest(user, pour.plan, was.load, now.load)
    })

    kept_tests_stand = tx.keeps_rule(
      "retests are only added, with their senders' names and true verdicts",
      tests_stand,
    )
    proved require kept_tests_stand

    adds_up = moves_in_step(before, after, load => load.on_site_l(), tally => tally.on_site_l)
      and moves_in_step(before, after, load => load.placed_l(), tally => tally.placed_l)
      and moves_in_step(before, after, load => load.rejected_l(), tally => tally.rejected_l)
      and moves_in_step(before, after, load => load.returned_l(), tally => tally.returned_l)
    kept_adds_up = tx.keeps_rule("a pour's tally is the sum of its loads", adds_up)
    proved require kept_adds_up

    if not tx.skips_proof {
      proved require if before.is_valid() { after.has_unique_tickets() }
      proved require if before.is_valid() { after.is_within_orders() }
      proved require if before.is_valid() { after.has_true_tallies() }
      proved require if before.is_valid() { after.has_sound_loads() }
      proved require if before.is_valid() { after.has_ordered_tests() }
      proved require if before.is_valid() { is_sound }
      proved require if before.is_valid() { in_time_order }
    }
  }
}

fn volume_of(load: Load) -> Int { load.correction?.volume_l else load.delivery.volume_l }

fn latest_test(load: Load) -> Sample {
  if load.retests.last() is some(latest) { return latest.sample }
  Sample { tested_at: load.delivery.tested_at, slump_mm: load.delivery.slump_mm, water_l: 0 }
}

fn is_over_allowance(plan: Plan, load: Load) -> Bool {
  water_l = load.retests.sum(it => it.sample.water_l)
  water_l * 1000 > plan.max_water_l_per_m3 * volume_of(load)
}

fn failed_on_slump_alone(load: Load) -> Bool {
  load.fate is :failed_gate([:slump_low | :slump_high])
}

fn failed_on_water(load: Load) -> Bool {
  load.fate is :failed_gate(reasons) and reasons.has(:water)
}

// Returns whether these are just the reasons that hold of this test, and of all the load's water.
fn are_true(reasons: [Reason], plan: Plan, load: Load, sample: Sample) -> Bool {
  reasons.has(:age) == (sample.tested_at > load.delivery.batched_at + plan.max_age_min * 60)
    and reasons.has(:slump_low) == (sample.slump_mm < plan.slump_min_mm)
    and reasons.has(:slump_high) == (sample.slump_mm > plan.slump_max_mm)
    and reasons.has(:water) == is_over_allowance(plan, load)
}

fn keeps_verdict(was: Load, now: Load) -> Bool {
  now.fate == was.fate and latest_test(now).tested_at == latest_test(was).tested_at
}

fn adds_one_retest(user: Str, plan: Plan, was: Load, now: Load) -> Bool {
  if now.retests.size != was.retests.size + 1 { return false }
  any at, added in now.retests {
    now.retests[..at] == was.retests[..at]
      and now.retests[at + 1..] == was.retests[at..]
      and added.tested_by == user
      and are_true(added.reasons, plan, now, added.sample)
      and if at < was.retests.size {
        // One that is late can change the verdict only by its water.
        now.fate == was.fate or failed_on_water(now)
      } else {
        match now.fate {
          :accepted => added.reasons.is_empty()
          :failed_gate(reasons) => added.reasons == reasons
          :placed(_) | :rejected_by_hand(_) => false
        }
      }
  }
}

fn only_corrects(user: Str, was: Load, now: Load) -> Bool {
  correction = now.correction else return false
  not failed_on_water(was)
    and now.fate == was.fate
    and now.retests == was.retests
    and correction.volume_l != volume_of(was)
    and correction.corrected_by == user
}

// Returns whether one sum in each pour's tally has changed by as much as its loads have.
inline fn moves_in_step(
  before: State,
  after: State,
  of_load: fn(Load) -> Int,
  of_tally: fn(Tally) -> Int,
) -> Bool {
  after.entries.totals_match(
    before.entries,
    key: entry => entry.pour_id,
    amount: entry => of_load(entry.load),
    totals: after.pours,
    totals_before: before.pours,
    total: pour => of_tally(pour.tally),
  )
}
