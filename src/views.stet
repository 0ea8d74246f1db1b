// The records as callers see them.
import format
import json { Json }
import ./loads { Entry, Retest }
import ./plans { Reason }
import ./pours { Pour }
import ./state { Page }
import ./times
import ./totals { Status, Totals }

pub data PourView is Json {
  id: Int,
  name: Text,
  owner: Text,
  crew: List<Text>,
  status: Status,
  max_age_min: Int,
  slump_min_mm: Int,
  slump_max_mm: Int,
  max_water_l_per_m3: Int,
  ordered_l: Int,
  totals: format.Flat<Totals>,
}

pub fn of_pour(id: Int, pour: Pour) -> PourView {
  PourView {
    id,
    name: pour.name,
    owner: pour.owner,
    crew: pour.crew,
    status: pour.status,
    max_age_min: pour.plan.max_age_min,
    slump_min_mm: pour.plan.slump_min_mm,
    slump_max_mm: pour.plan.slump_max_mm,
    max_water_l_per_m3: pour.plan.max_water_l_per_m3,
    ordered_l: pour.ordered_l,
    totals: format.Flat(pour.totals()),
  }
}

pub data PageView { pours: List<PourView>, next: Int? }
pub PageView is Json { writes_null = true }

pub fn of_page(page: Page) -> PageView {
  PageView { pours: page.pours.map(((id, pour)) => of_pour(id, pour)), next: page.next }
}

pub data RetestView is Json {
  tested_at: Text,
  slump_mm: Int,
  water_l: Int,
  tested_by: Text,
  reasons: List<Text>,
}

fn of_retest(retest: Retest) -> RetestView {
  RetestView {
    tested_at: times.format(retest.sample.tested_at),
    slump_mm: retest.sample.slump_mm,
    water_l: retest.sample.water_l,
    tested_by: retest.tested_by,
    reasons: words(retest.reasons),
  }
}

fn words(reasons: [Reason]) -> List<Text> { reasons.map(reason => "{reason.name}") }

pub type LoadState = accepted | placed | rejected

pub data LoadView {
  ticket: Text,
  volume_l: Int,
  batched_at: Text,
  tested_at: Text,
  slump_mm: Int,
  logged_by: Text,
  state: LoadState,
  reasons: List<Text>,
  placed_l: Int,
  returned_l: Int,
  finished_at: Text?,
  note: Text?,
  settled_by: Text?,
  retests: List<RetestView>,
  logged_volume_l: Int,
  corrected_by: Text?,
}

pub LoadView is Json { writes_null = true }

pub fn of_entry(entry: Entry) -> LoadView {
  load = entry.load
  LoadView {
    ticket: entry.ticket,
    volume_l: load.volume_l(),
    batched_at: times.format(load.delivery.batched_at),
    tested_at: times.format(load.delivery.tested_at),
    slump_mm: load.delivery.slump_mm,
    logged_by: entry.logged_by,
    state: match load.fate {
      :accepted => :accepted
      :placed(_) => :placed
      :failed_gate(_) | :rejected_by_hand(_) => :rejected
    },
    reasons: match load.fate {
      :accepted | :placed(_) => []
      :failed_gate(reasons) => words(reasons)
      :rejected_by_hand(_) => ["manual"]
    },
    placed_l: load.placed_l(),
    returned_l: load.returned_l(),
    finished_at: if load.fate is :placed(placement) {
      times.format(placement.finished_at)
    } else {
      none
    },
    note: if load.fate is :rejected_by_hand(note) { note } else { none },
    settled_by: entry.settled_by,
    retests: load.retests.map(of_retest),
    logged_volume_l: load.delivery.volume_l,
    corrected_by: load.correction?.corrected_by,
  }
}

pub data LogView is Json { loads: List<LoadView> }

pub fn of_entries(entries: [Entry]) -> LogView { LogView { loads: entries.map(of_entry) } }
