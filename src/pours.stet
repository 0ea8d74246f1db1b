// A pour, and the decisions that need nothing but the pour.
import ./plans { Plan }
import ./totals { OrderLitres, Status, Tally, Totals }

pub type PourName = Text where 1 <= it.char_count() <= 100
pub type Crew = List<Text> where it.size <= 50

pub data Pour {
  name: PourName,
  owner: Text,
  crew: Crew,
  plan: Plan,
  ordered_l: OrderLitres,
  status: Status = :open,
  tally: Tally = Tally {},
} where tally.delivered_l() <= ordered_l, status is :open or tally.on_site_l == 0

pub fn Pour.totals(self) -> Totals {
  claim result.account_for(@ordered_l)

  @tally.totals(@ordered_l, @status)
}

pub type Action =
  | read
  | log
  | retest
  | correct
  | place
  | reject
  | change_order
  | change_crew
  | close

// P4
pub fn may(caller: Str, pour: Pour, action: Action) -> Bool {
  claim result
    == (caller == pour.owner
      or (pour.crew.has(caller) and action is :read | :log | :retest | :correct | :place | :reject))

  // Nobody can change a pour that they can't see, and only its owner can hand out access to it.
  claim if result { caller == pour.owner or pour.crew.has(caller) }
  claim if result and action is :change_crew { caller == pour.owner }

  match action {
    :read | :log | :retest | :correct | :place | :reject =>
      caller == pour.owner or pour.crew.has(caller)
    :change_order | :change_crew | :close => caller == pour.owner
  }
}
