// The records as callers see them.
import format
import json { Json }
import ./pours { Pour }
import ./state { Page }
import ./totals { Status, Totals }

pub data PourView is Json {
  id: Int,
  name: Text,
  owner: Text,
  crew: List<Text>,
  status: Status,
  max_age_min: Int,
  slump_min_mm: Int,
  slump_max_mm: Int,
  ordered_l: Int,
  totals: format.Flat<Totals>,
}

pub fn of_pour(id: Int, pour: Pour) -> PourView {
  PourView {
    id,
    name: pour.name,
    owner: pour.owner,
    crew: pour.crew,
    status: pour.status,
    max_age_min: pour.plan.max_age_min,
    slump_min_mm: pour.plan.slump_min_mm,
    slump_max_mm: pour.plan.slump_max_mm,
    ordered_l: pour.ordered_l,
    totals: format.Flat(pour.totals()),
  }
}

pub data PageView { pours: List<PourView>, next: Int? }
pub PageView is Json { writes_null = true }

pub fn of_page(page: Page) -> PageView {
  PageView { pours: page.pours.map(((id, pour)) => of_pour(id, pour)), next: page.next }
}
