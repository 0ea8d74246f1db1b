// What every change to the stored data has to obey. These are tested before each change is saved,
// and are proved of every route, including any that's added later. They restate SPEC.md rather than
// call `may`, `gate`, `retest`, `correct` or `place`, so that a slip in one can't change them too.
//
// Most are proved whatever rows are stored. Three are proved only of rows that this program could
// have saved (validity.stet), so they return whether they hold, for the end of `rules` to prove.
part of state

pub State is saved_state.Stored {
  // If a change breaks several rules, the log names the first.
  fn rules(before: State, after: State, edit tx: Tx) {
    pour_stays_as_planned(before, after, edit tx)
    closed_pour_changes_only_its_crew(before, after, edit tx)
    only_owner_manages_pour(before, after, edit tx)

    load_stays_as_logged(before, after, edit tx)
    rejection_for_water_is_final(before, after, edit tx)
    settled_load_is_only_corrected_or_retested(before, after, edit tx)
    is_in_order = tests_are_in_time_order(before, after, edit tx)
    correction_changes_only_volume(before, after, edit tx)

    only_members_touch_loads(before, after, edit tx)
    logged_by_names_who_logged(before, after, edit tx)
    settled_by_names_who_settled(before, after, edit tx)

    is_within_plan = accepted_load_is_within_plan(before, after, edit tx)
    load_is_placed_in_time(before, after, edit tx)
    matches_water = excess_water_rejects_load(before, after, edit tx)
    rejection_has_true_reasons(before, after, edit tx)
    retests_are_only_added(before, after, edit tx)

    tally_follows_loads(before, after, edit tx)

    if not tx.skips_proof {
      // Every route keeps the rows valid.
      proved require if before.is_valid() { after.has_unique_tickets() }
      proved require if before.is_valid() { after.is_within_orders() }
      proved require if before.is_valid() { after.has_true_tallies() }
      proved require if before.is_valid() { after.has_sound_loads() }
      proved require if before.is_valid() { after.has_ordered_tests() }

      // A correction doesn't run the gate, so it relies on the load's having passed it.
      proved require if before.is_valid() { is_within_plan }

      // A retest doesn't sort the others, so it relies on their having been in order.
      proved require if before.is_valid() { is_in_order }

      // Placing doesn't add up the water again. No other change relies on valid rows for this.
      proved require if before.is_valid() or not places_a_load(before, after) { matches_water }
    }
  }
}

// ## Pours

// R1
inline fn pour_stays_as_planned(before: State, after: State, edit tx: Tx) {
  holds = after.pours.all_changes(before.pours, (_, old_pour, new_pour) => {
    was = old_pour else return true
    now = new_pour else return false
    now.name == was.name and now.owner == was.owner and now.plan == was.plan
  })

  kept = tx.keeps_rule("a pour keeps its id, name, owner and plan", holds)
  proved require kept
}

// R14
inline fn closed_pour_changes_only_its_crew(before: State, after: State, edit tx: Tx) {
  holds = after.pours.all_changes(before.pours, (_, old_pour, new_pour) => {
    was = old_pour else return true
    was.status is :open or (new_pour is some(now) and now == Pour { ..was, crew: now.crew })
  })

  kept = tx.keeps_rule("a closed pour changes only its crew", holds)
  proved require kept
}

// R2
inline fn only_owner_manages_pour(before: State, after: State, edit tx: Tx) {
  holds = after.pours.all_changes(before.pours, (_, old_pour, new_pour) => {
    now = new_pour else return true
    now.owner == tx.user_id
      or (old_pour is some(was)
        and now.crew == was.crew
        and now.ordered_l == was.ordered_l
        and now.status == was.status)
  })

  kept = tx.keeps_rule("only its owner sets a pour's crew, order or status", holds)
  proved require kept
}

// ## What may change in a load

// R1 and R19
inline fn load_stays_as_logged(before: State, after: State, edit tx: Tx) {
  holds = after.entries.all_changes(before.entries, (_, old_entry, new_entry) => {
    was = old_entry else return true
    now = new_entry else return false
    now.load.delivery == was.load.delivery
      and now.pour_id == was.pour_id
      and now.ticket == was.ticket
      and now.logged_by == was.logged_by
  })

  kept = tx.keeps_rule("a load is never removed, and keeps all that it was logged with", holds)
  proved require kept
}

// R15 and R20
inline fn rejection_for_water_is_final(before: State, after: State, edit tx: Tx) {
  holds = after.entries.all_changes(before.entries, (_, old_entry, _) => {
    was = old_entry else return true
    not failed_on_water(was.load)
  })

  kept = tx.keeps_rule("a load that is rejected for water never changes", holds)
  proved require kept
}

// R9
inline fn settled_load_is_only_corrected_or_retested(before: State, after: State, edit tx: Tx) {
  holds = after.entries.all_changes(before.entries, (_, old_entry, new_entry) => {
    was = old_entry else return true
    now = new_entry else return true
    is_retested = now.load.retests.size > was.load.retests.size
    was.load.fate is :accepted
      or (is_retested and failed_on_slump_alone(was.load))
      or only_corrects(tx.user_id, was.load, now.load)
  })

  kept = tx.keeps_rule(
    "a settled load changes only by a correction, or by a retest if it failed on slump alone",
    holds,
  )
  proved require kept
}

// R15
inline fn tests_are_in_time_order(before: State, after: State, edit tx: Tx) -> Bool {
  holds = after.entries.all_changes(before.entries, (_, old_entry, new_entry) => {
    now = new_entry else return true
    (old_entry is some(was) and now.load.retests == was.load.retests)
      or now.load.has_ordered_tests()
  })

  tx.guard_rule("a load's tests are in the order of their times", holds)
  holds
}

// R19
inline fn correction_changes_only_volume(before: State, after: State, edit tx: Tx) {
  holds = after.entries.all_changes(before.entries, (_, old_entry, new_entry) => {
    now = new_entry else return true
    was = old_entry else return now.load.correction is none
    now.load.correction == was.load.correction or only_corrects(tx.user_id, was.load, now.load)
  })

  kept = tx.keeps_rule("a correction only changes a load's volume, and names who made it", holds)
  proved require kept
}

// ## Who may change it, and whose name it shows

// R2 and R14
inline fn only_members_touch_loads(before: State, after: State, edit tx: Tx) {
  holds = after.entries.all_changes(before.entries, (_, _, new_entry) => {
    now = new_entry else return true
    pour = before.pours.get(now.pour_id) else return false
    pour.status is :open and (pour.owner == tx.user_id or pour.crew.has(tx.user_id))
  })

  kept = tx.keeps_rule("only an open pour's members touch its loads", holds)
  proved require kept
}

inline fn logged_by_names_who_logged(before: State, after: State, edit tx: Tx) {
  holds = after.entries.all_changes(before.entries, (_, old_entry, new_entry) => {
    now = new_entry else return true
    old_entry is not none or now.logged_by == tx.user_id
  })

  kept = tx.keeps_rule("logged_by names who logged a load", holds)
  proved require kept
}

// R16 and R19. An Entry's type already says that it's none just while the load is accepted.
inline fn settled_by_names_who_settled(before: State, after: State, edit tx: Tx) {
  holds = after.entries.all_changes(before.entries, (_, old_entry, new_entry) => {
    now = new_entry else return true
    if old_entry is some(was) and not is_decided_anew(was.load, now.load) {
      now.settled_by == was.settled_by
    } else {
      now.settled_by is none or now.settled_by == tx.user_id
    }
  })

  kept = tx.keeps_rule("settled_by names who last placed or rejected a load", holds)
  proved require kept
}

// ## Whether its fate is the right one

// R6 and R16
inline fn accepted_load_is_within_plan(before: State, after: State, edit tx: Tx) -> Bool {
  holds = after.entries.all_changes(before.entries, (_, _, new_entry) => {
    now = new_entry else return true
    if now.load.fate is not :accepted { return true }

    plan = plan_of(before, now) else return false
    latest = latest_test(now.load)
    latest.tested_at <= deadline_of(plan, now.load)
      and plan.slump_min_mm <= latest.slump_mm <= plan.slump_max_mm
  })

  tx.guard_rule("an accepted load's latest test is within the plan", holds)
  holds
}

// R9 and R10
inline fn load_is_placed_in_time(before: State, after: State, edit tx: Tx) {
  holds = after.entries.all_changes(before.entries, (_, old_entry, new_entry) => {
    now = new_entry else return true
    :placed(placement) = now.load.fate else return true
    was = old_entry else return false
    if not is_decided_anew(was.load, now.load) { return true }

    plan = plan_of(before, now) else return false
    was.load.fate is :accepted
      and latest_test(now.load).tested_at <= placement.finished_at <= deadline_of(plan, now.load)
  })

  kept =
    tx.keeps_rule("only an accepted load is placed, from its latest test to its age limit", holds)
  proved require kept
}

// R16 and R20
inline fn excess_water_rejects_load(before: State, after: State, edit tx: Tx) -> Bool {
  holds = after.entries.all_changes(before.entries, (_, old_entry, new_entry) => {
    now = new_entry else return true

    // The crew may reject any accepted load, and `manual` is then its only reason.
    if old_entry?.load.fate is some(:accepted) and now.load.fate is :rejected_by_hand(_) {
      return true
    }

    plan = plan_of(before, now) else return false
    is_over_allowance(plan, now.load) == failed_on_water(now.load)
  })

  tx.guard_rule("a load is over its allowance exactly when it's rejected for water", holds)
  holds
}

// R6, R11 and R16
inline fn rejection_has_true_reasons(before: State, after: State, edit tx: Tx) {
  holds = after.entries.all_changes(before.entries, (_, old_entry, new_entry) => {
    now = new_entry else return true
    if old_entry is some(was) and not is_decided_anew(was.load, now.load) { return true }

    match now.load.fate {
      :failed_gate(reasons) => not reasons.is_empty()
        and plan_of(before, now) is some(plan)
        and are_true_reasons(reasons, plan, now.load, latest_test(now.load))
      :rejected_by_hand(_) => old_entry is some(was) and was.load.fate is :accepted
      :accepted | :placed(_) => true
    }
  })

  kept =
    tx.keeps_rule("a load is rejected for just its true reasons, or by hand if accepted", holds)
  proved require kept
}

// R15 and R16
inline fn retests_are_only_added(before: State, after: State, edit tx: Tx) {
  holds = after.entries.all_changes(before.entries, (_, old_entry, new_entry) => {
    now = new_entry else return true
    was = old_entry else return now.load.retests.is_empty()
    now.load.retests == was.load.retests
      or (plan_of(before, now) is some(plan)
        and adds_one_retest(tx.user_id, plan, was.load, now.load))
  })

  kept = tx.keeps_rule("retests are only added, with their senders' names and true outcomes", holds)
  proved require kept
}

// ## Totals

// R12
inline fn tally_follows_loads(before: State, after: State, edit tx: Tx) {
  holds = moves_in_step(before, after, load => load.on_site_l(), tally => tally.on_site_l)
    and moves_in_step(before, after, load => load.placed_l(), tally => tally.placed_l)
    and moves_in_step(before, after, load => load.rejected_l(), tally => tally.rejected_l)
    and moves_in_step(before, after, load => load.returned_l(), tally => tally.returned_l)
  kept = tx.keeps_rule("a pour's tally changes by as much as its loads do", holds)
  proved require kept
}

// ## The terms that the rules use

inline fn plan_of(state: State, entry: Entry) -> Plan? {
  state.pours.read(entry.pour_id, pour => pour.plan)
}

fn deadline_of(plan: Plan, load: Load) -> Int { load.delivery.batched_at + plan.max_age_min * 60 }

fn volume_of(load: Load) -> Int { load.correction?.volume_l else load.delivery.volume_l }

fn latest_test(load: Load) -> Sample {
  if load.retests.last() is some(latest) { return latest.sample }
  Sample { tested_at: load.delivery.tested_at, slump_mm: load.delivery.slump_mm, water_l: 0 }
}

fn is_over_allowance(plan: Plan, load: Load) -> Bool {
  water_l = load.retests.sum(it => it.sample.water_l)
  water_l * 1000 > plan.max_water_l_per_m3 * volume_of(load)
}

fn failed_on_slump_alone(load: Load) -> Bool {
  load.fate is :failed_gate([:slump_low | :slump_high])
}

fn failed_on_water(load: Load) -> Bool {
  load.fate is :failed_gate(reasons) and reasons.has(:water)
}

// Returns whether these are just the reasons that hold of this test, and of all the load's water.
fn are_true_reasons(reasons: [Reason], plan: Plan, load: Load, sample: Sample) -> Bool {
  reasons.has(:age) == (sample.tested_at > deadline_of(plan, load))
    and reasons.has(:slump_low) == (sample.slump_mm < plan.slump_min_mm)
    and reasons.has(:slump_high) == (sample.slump_mm > plan.slump_max_mm)
    and reasons.has(:water) == is_over_allowance(plan, load)
}

// Returns whether the load has another fate, or a new latest test has given it the same one again.
fn is_decided_anew(was: Load, now: Load) -> Bool {
  now.fate != was.fate or latest_test(now).tested_at != latest_test(was).tested_at
}

fn adds_one_retest(user: Str, plan: Plan, was: Load, now: Load) -> Bool {
  if now.retests.size != was.retests.size + 1 { return false }
  any at, added in now.retests {
    now.retests[..at] == was.retests[..at]
      and now.retests[at + 1..] == was.retests[at..]
      and added.tested_by == user
      and are_true_reasons(added.reasons, plan, now, added.sample)
      and if at < was.retests.size {
        // One that is late can change the load's fate only by its water.
        now.fate == was.fate or failed_on_water(now)
      } else {
        match now.fate {
          :accepted => added.reasons.is_empty()
          :failed_gate(reasons) => added.reasons == reasons
          :placed(_) | :rejected_by_hand(_) => false
        }
      }
  }
}

fn only_corrects(user: Str, was: Load, now: Load) -> Bool {
  correction = now.correction else return false
  now.fate == was.fate
    and now.retests == was.retests
    and correction.volume_l != volume_of(was)
    and correction.corrected_by == user
}

spec fn places_a_load(before: State, after: State) -> Bool {
  any serial: Int {
    before.entries.row(serial)?.load.fate is some(:accepted)
      and after.entries.row(serial)?.load.fate is some(:placed(_))
  }
}

// Returns whether one sum in each pour's tally has changed by as much as its loads have.
inline fn moves_in_step(
  before: State,
  after: State,
  of_load: fn(Load) -> Int,
  of_tally: fn(Tally) -> Int,
) -> Bool {
  after.entries.totals_match(
    before.entries,
    key: entry => entry.pour_id,
    amount: entry => of_load(entry.load),
    totals: after.pours,
    totals_before: before.pours,
    total: pour => of_tally(pour.tally),
  )
}
