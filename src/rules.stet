// What every change to the stored data has to obey. These are tested before each change is saved,
// and are proved of every route, including any that's added later. They restate SPEC.md rather than
// call `may`, `gate`, `retest`, `correct` or `place`, so that a slip in one can't change them too.
part of state

pub State is saved_state.Stored {
  // The log names the first rule that is broken. Finding the changed rows costs more than testing
  // them, so rules that are proved in the same way share a pass.
  fn rules(before: State, after: State, edit tx: Tx) {
    pours_obey = after.pours.all_changes(before.pours, (_, old_pour, new_pour) => {
      pour_stays_as_planned(old_pour, new_pour, edit tx)
        and closed_pour_changes_only_its_crew(old_pour, new_pour, edit tx)
        and only_owner_manages_pour(old_pour, new_pour, edit tx)
    })

    edits_obey = after.entries.all_changes(before.entries, (_, old_entry, new_entry) => {
      load_stays_as_logged(old_entry, new_entry, edit tx)
        and new_entry is some(now)
        and rejection_for_water_is_final(old_entry, edit tx)
        and settled_load_is_only_corrected_or_retested(old_entry, now, edit tx)
        and correction_changes_only_volume(old_entry, now, edit tx)
        and only_members_touch_loads(before, now, edit tx)
        and logged_by_names_who_logged(old_entry, now, edit tx)
        and settled_by_names_who_settled(old_entry, now, edit tx)
    })

    tests_obey = all_saved_loads(before, after, (plan, old_entry, now) => {
      tests_are_in_time_order(old_entry, now, edit tx)
        and accepted_load_is_within_plan(plan, now, edit tx)
    })

    water_obeys = all_saved_loads(before, after, (plan, old_entry, now) => {
      excess_water_rejects_load(plan, old_entry, now, edit tx)
    })

    fates_obey = all_saved_loads(before, after, (plan, old_entry, now) => {
      load_is_placed_in_time(plan, old_entry, now, edit tx)
        and rejection_has_true_reasons(plan, old_entry, now, edit tx)
        and retests_are_only_added(plan, old_entry, now, edit tx)
    })

    tallies_obey = tally_follows_loads(before, after, edit tx)

    if not tx.skips_proof {
      // These are proved whatever rows are stored.
      proved require pours_obey
      proved require edits_obey
      proved require fates_obey
      proved require tallies_obey

      // The rest are proved of rows that this program could have saved (validity.stet). First,
      // every route keeps them so.
      proved require if before.is_valid() { after.has_unique_tickets() }
      proved require if before.is_valid() { after.is_within_orders() }
      proved require if before.is_valid() { after.has_true_tallies() }
      proved require if before.is_valid() { after.has_sound_loads() }
      proved require if before.is_valid() { after.has_ordered_tests() }

      // A retest doesn't sort the others, and a correction doesn't run the gate again.
      proved require if before.is_valid() { tests_obey }

      // Placing doesn't add up the water again. No other change relies on valid rows for this.
      proved require if before.is_valid() or not places_a_load(before, after) { water_obeys }
    }
  }
}

// ## Pours
//
// Here and for loads, an old row is none if it's being added, and a new one if it's being removed.

// R1
inline fn pour_stays_as_planned(old_pour: Pour?, new_pour: Pour?, edit tx: Tx) -> Bool {
  was = old_pour else return true
  holds = new_pour is some(now)
    and now.name == was.name
    and now.owner == was.owner
    and now.plan == was.plan
  enforce(edit tx, "a pour keeps its id, name, owner and plan", holds)
}

// R14
inline fn closed_pour_changes_only_its_crew(old_pour: Pour?, new_pour: Pour?, edit tx: Tx) -> Bool {
  was = old_pour else return true
  holds = was.status is :open or (new_pour is some(now) and now == Pour { ..was, crew: now.crew })
  enforce(edit tx, "a closed pour changes only its crew", holds)
}

// R2
inline fn only_owner_manages_pour(old_pour: Pour?, new_pour: Pour?, edit tx: Tx) -> Bool {
  now = new_pour else return true
  holds = now.owner == tx.user_id
    or (old_pour is some(was)
      and now.crew == was.crew
      and now.ordered_l == was.ordered_l
      and now.status == was.status)
  enforce(edit tx, "only its owner sets a pour's crew, order or status", holds)
}

// ## What may change in a load

// R1 and R19
inline fn load_stays_as_logged(old_entry: Entry?, new_entry: Entry?, edit tx: Tx) -> Bool {
  was = old_entry else return true
  holds = new_entry is some(now)
    and now.load.delivery == was.load.delivery
    and now.pour_id == was.pour_id
    and now.ticket == was.ticket
    and now.logged_by == was.logged_by
  enforce(edit tx, "a load is never removed, and keeps all that it was logged with", holds)
}

// R15 and R20
inline fn rejection_for_water_is_final(old_entry: Entry?, edit tx: Tx) -> Bool {
  was = old_entry else return true
  holds = not failed_on_water(was.load)
  enforce(edit tx, "a load that is rejected for water never changes", holds)
}

// R9
inline fn settled_load_is_only_corrected_or_retested(
  old_entry: Entry?,
  now: Entry,
  edit tx: Tx,
) -> Bool {
  was = old_entry else return true
  is_retested = now.load.retests.size > was.load.retests.size
  holds = was.load.fate is :accepted
    or (is_retested and failed_on_slump_alone(was.load))
    or only_corrects(tx.user_id, was.load, now.load)
  enforce(
    edit tx,
    "a settled load changes only by a correction, or by a retest if it failed on slump alone",
    holds,
  )
}

// R19
inline fn correction_changes_only_volume(old_entry: Entry?, now: Entry, edit tx: Tx) -> Bool {
  holds = if old_entry is some(was) {
    now.load.correction == was.load.correction or only_corrects(tx.user_id, was.load, now.load)
  } else {
    now.load.correction is none
  }

  enforce(edit tx, "a correction only changes a load's volume, and names who made it", holds)
}

// ## Who may change it, and whose name it shows

// R2 and R14
inline fn only_members_touch_loads(before: State, now: Entry, edit tx: Tx) -> Bool {
  holds = before.pours.get(now.pour_id) is some(pour)
    and pour.status is :open
    and (pour.owner == tx.user_id or pour.crew.has(tx.user_id))
  enforce(edit tx, "only an open pour's members touch its loads", holds)
}

inline fn logged_by_names_who_logged(old_entry: Entry?, now: Entry, edit tx: Tx) -> Bool {
  holds = old_entry is not none or now.logged_by == tx.user_id
  enforce(edit tx, "logged_by names who logged a load", holds)
}

// R16 and R19. An Entry's type already says that it's none just while the load is accepted.
inline fn settled_by_names_who_settled(old_entry: Entry?, now: Entry, edit tx: Tx) -> Bool {
  holds = if old_entry is some(was) and not is_decided_anew(was.load, now.load) {
    now.settled_by == was.settled_by
  } else {
    now.settled_by is none or now.settled_by == tx.user_id
  }

  enforce(edit tx, "settled_by names who last placed or rejected a load", holds)
}

// ## Its tests and its water

// R15
inline fn tests_are_in_time_order(old_entry: Entry?, now: Entry, edit tx: Tx) -> Bool {
  holds = (old_entry is some(was) and now.load.retests == was.load.retests)
    or now.load.has_ordered_tests()
  enforce(edit tx, "a load's tests are in the order of their times", holds)
}

// R6 and R16
inline fn accepted_load_is_within_plan(plan: Plan, now: Entry, edit tx: Tx) -> Bool {
  if now.load.fate is not :accepted { return true }

  latest = latest_test(now.load)
  holds = latest.tested_at <= deadline_of(plan, now.load)
    and plan.slump_min_mm <= latest.slump_mm <= plan.slump_max_mm
  enforce(edit tx, "an accepted load's latest test is within the plan", holds)
}

// R16 and R20
inline fn excess_water_rejects_load(
  plan: Plan,
  old_entry: Entry?,
  now: Entry,
  edit tx: Tx,
) -> Bool {
  // The crew may reject any accepted load, and `manual` is then its only reason.
  if was_accepted(old_entry) and now.load.fate is :rejected_by_hand(_) { return true }

  holds = is_over_allowance(plan, now.load) == failed_on_water(now.load)
  enforce(edit tx, "a load is over its allowance exactly when it's rejected for water", holds)
}

// ## Whether its fate is the right one

// R9 and R10
inline fn load_is_placed_in_time(plan: Plan, old_entry: Entry?, now: Entry, edit tx: Tx) -> Bool {
  :placed(placement) = now.load.fate else return true
  if old_entry is some(was) and not is_decided_anew(was.load, now.load) { return true }

  holds = was_accepted(old_entry)
    and latest_test(now.load).tested_at <= placement.finished_at <= deadline_of(plan, now.load)
  enforce(edit tx, "only an accepted load is placed, from its latest test to its age limit", holds)
}

// R6, R11 and R16
inline fn rejection_has_true_reasons(
  plan: Plan,
  old_entry: Entry?,
  now: Entry,
  edit tx: Tx,
) -> Bool {
  if old_entry is some(was) and not is_decided_anew(was.load, now.load) { return true }

  holds = match now.load.fate {
    :failed_gate(reasons) =>
      not reasons.is_empty() and are_true_reasons(reasons, plan, now.load, latest_test(now.load))
    :rejected_by_hand(_) => was_accepted(old_entry)
    :accepted | :placed(_) => true
  }

  enforce(edit tx, "a load is rejected for just its true reasons, or by hand if accepted", holds)
}

// R15 and R16
inline fn retests_are_only_added(plan: Plan, old_entry: Entry?, now: Entry, edit tx: Tx) -> Bool {
  holds = if old_entry is some(was) {
    now.load.retests == was.load.retests or adds_one_retest(tx.user_id, plan, was.load, now.load)
  } else {
    now.load.retests.is_empty()
  }

  enforce(edit tx, "retests are only added, with their senders' names and true outcomes", holds)
}

// ## Totals

// R12
inline fn tally_follows_loads(before: State, after: State, edit tx: Tx) -> Bool {
  holds = moves_in_step(before, after, load => load.on_site_l(), tally => tally.on_site_l)
    and moves_in_step(before, after, load => load.placed_l(), tally => tally.placed_l)
    and moves_in_step(before, after, load => load.rejected_l(), tally => tally.rejected_l)
    and moves_in_step(before, after, load => load.returned_l(), tally => tally.returned_l)
  enforce(edit tx, "a pour's tally changes by as much as its loads do", holds)
}

// ## The terms that the rules use

// Refuses the change unless the rule holds, and returns whether it does. `all_changes` asks again
// about a row that breaks a rule, which only reports the same one again.
inline fn enforce(edit tx: Tx, name: Literal, holds: Bool) -> Bool {
  tx.guard_rule(name, holds)
  holds
}

// Tests each load that was added or edited, with its pour's plan. One that has no pour is refused
// by `only_members_touch_loads`.
inline fn all_saved_loads(
  before: State,
  after: State,
  rule: fn(Plan, Entry?, Entry) -> Bool,
) -> Bool {
  after.entries.all_changes(before.entries, (_, old_entry, new_entry) => {
    now = new_entry else return true
    plan = before.pours.read(now.pour_id, pour => pour.plan) else return false
    rule(plan, old_entry, now)
  })
}

fn deadline_of(plan: Plan, load: Load) -> Int { load.delivery.batched_at + plan.max_age_min * 60 }

fn volume_of(load: Load) -> Int { load.correction?.volume_l else load.delivery.volume_l }

fn latest_test(load: Load) -> Sample {
  if load.retests.last() is some(latest) { return latest.sample }
  Sample { tested_at: load.delivery.tested_at, slump_mm: load.delivery.slump_mm, water_l: 0 }
}

fn is_over_allowance(plan: Plan, load: Load) -> Bool {
  water_l = load.retests.sum(it => it.sample.water_l)
  water_l * 1000 > plan.max_water_l_per_m3 * volume_of(load)
}

fn was_accepted(old_entry: Entry?) -> Bool { old_entry?.load.fate is some(:accepted) }

fn failed_on_slump_alone(load: Load) -> Bool {
  load.fate is :failed_gate([:slump_low | :slump_high])
}

fn failed_on_water(load: Load) -> Bool {
  load.fate is :failed_gate(reasons) and reasons.has(:water)
}

// Returns whether these are just the reasons that hold of this test, and of all the load's water.
fn are_true_reasons(reasons: [Reason], plan: Plan, load: Load, sample: Sample) -> Bool {
  reasons.has(:age) == (sample.tested_at > deadline_of(plan, load))
    and reasons.has(:slump_low) == (sample.slump_mm < plan.slump_min_mm)
    and reasons.has(:slump_high) == (sample.slump_mm > plan.slump_max_mm)
    and reasons.has(:water) == is_over_allowance(plan, load)
}

// Returns whether the load has another fate, or a new latest test has given it the same one again.
fn is_decided_anew(was: Load, now: Load) -> Bool {
  now.fate != was.fate or latest_test(now).tested_at != latest_test(was).tested_at
}

fn adds_one_retest(user: Str, plan: Plan, was: Load, now: Load) -> Bool {
  if now.retests.size != was.retests.size + 1 { return false }
  any at, added in now.retests {
    now.retests[..at] == was.retests[..at]
      and now.retests[at + 1..] == was.retests[at..]
      and added.tested_by == user
      and are_true_reasons(added.reasons, plan, now, added.sample)
      and if at < was.retests.size {
        // One that is late can change the load's fate only by its water.
        now.fate == was.fate or failed_on_water(now)
      } else {
        match now.fate {
          :accepted => added.reasons.is_empty()
          :failed_gate(reasons) => added.reasons == reasons
          :placed(_) | :rejected_by_hand(_) => false
        }
      }
  }
}

fn only_corrects(user: Str, was: Load, now: Load) -> Bool {
  correction = now.correction else return false
  now.fate == was.fate
    and now.retests == was.retests
    and correction.volume_l != volume_of(was)
    and correction.corrected_by == user
}

spec fn places_a_load(before: State, after: State) -> Bool {
  any serial: Int {
    before.entries.row(serial)?.load.fate is some(:accepted)
      and after.entries.row(serial)?.load.fate is some(:placed(_))
  }
}

// Returns whether one sum in each pour's tally has changed by as much as its loads have.
inline fn moves_in_step(
  before: State,
  after: State,
  of_load: fn(Load) -> Int,
  of_tally: fn(Tally) -> Int,
) -> Bool {
  after.entries.totals_match(
    before.entries,
    key: entry => entry.pour_id,
    amount: entry => of_load(entry.load),
    totals: after.pours,
    totals_before: before.pours,
    total: pour => of_tally(pour.tally),
  )
}
