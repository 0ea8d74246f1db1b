// The records as callers see them.
import json { Json }
import ./pours { Pour, Status }

pub data PourView is Json {
  id: Int,
  name: Text,
  owner: Text,
  crew: List<Text>,
  status: Status,
  max_age_min: Int,
  slump_min_mm: Int,
  slump_max_mm: Int,
  ordered_l: Int,
}

pub fn of_pour(id: Int, pour: Pour) -> PourView {
  PourView {
    id,
    name: pour.name,
    owner: pour.owner,
    crew: pour.crew,
    status: pour.status,
    max_age_min: pour.plan.max_age_min,
    slump_min_mm: pour.plan.slump_min_mm,
    slump_max_mm: pour.plan.slump_max_mm,
    ordered_l: pour.ordered_l,
  }
}
