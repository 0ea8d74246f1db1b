// What a pour asks of its concrete.

pub type Minutes = Int where 1 <= it <= 600
pub type Slump = Int where 0 <= it <= 300

pub data Plan { max_age_min: Minutes, slump_min_mm: Slump, slump_max_mm: Slump }
  where slump_min_mm <= slump_max_mm
