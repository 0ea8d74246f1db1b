// A pour, and the decisions that need nothing but the pour.
import ./plans { Plan }

pub type PourName = Text where 1 <= it.char_count() <= 100
pub type OrderLitres = Int where 1 <= it <= 20_000_000
pub type Crew = List<Text> where it.size <= 50
pub type Status = open | closed

pub data Pour {
  name: PourName,
  owner: Text,
  crew: Crew,
  plan: Plan,
  ordered_l: OrderLitres,
  status: Status = :open,
}
