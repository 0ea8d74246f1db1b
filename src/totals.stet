// Where each litre of an order has gone.
import ./loads { Load }

pub type OrderLitres = Int where 1 <= it <= 20_000_000
pub type Litres = Int where 0 <= it <= 20_000_000
pub type Status = open | closed

// The running sums over some loads. A pour keeps one, so that showing it needn't read its loads.
pub data Tally {
  on_site_l: Litres = 0,
  placed_l: Litres = 0,
  rejected_l: Litres = 0,
  returned_l: Litres = 0,
}

pub fn Tally.delivered_l(self) -> Int { @on_site_l + @placed_l + @rejected_l + @returned_l }

pub fn Tally.plus(self, load: Load) -> Tally {
  require @delivered_l() + load.volume_l() <= 20_000_000
  claim result.delivered_l() == @delivered_l() + load.volume_l()

  Tally {
    on_site_l: @on_site_l + load.on_site_l(),
    placed_l: @placed_l + load.placed_l(),
    rejected_l: @rejected_l + load.rejected_l(),
    returned_l: @returned_l + load.returned_l(),
  }
}

// Returns none if the load's litres aren't in the tally.
pub fn Tally.minus(self, load: Load) -> Tally? {
  claim if result is some(rest) { rest.delivered_l() == @delivered_l() - load.volume_l() }

  Tally {
    on_site_l: try Litres.of(@on_site_l - load.on_site_l()),
    placed_l: try Litres.of(@placed_l - load.placed_l()),
    rejected_l: try Litres.of(@rejected_l - load.rejected_l()),
    returned_l: try Litres.of(@returned_l - load.returned_l()),
  }
}

pub data Totals {
  outstanding_l: Int,
  on_site_l: Int,
  placed_l: Int,
  rejected_l: Int,
  returned_l: Int,
  cancelled_l: Int,
}

// None of the six is negative, and together they are the order.
pub spec fn Totals.account_for(self, ordered_l: Int) -> Bool {
  six = [@outstanding_l, @on_site_l, @placed_l, @rejected_l, @returned_l, @cancelled_l]
  six.all(litres => litres >= 0) and six.sum() == ordered_l
}

pub fn Tally.totals(self, ordered_l: OrderLitres, status: Status) -> Totals {
  require @delivered_l() <= ordered_l
  claim result.account_for(ordered_l)
  claim if status is :open { result.cancelled_l == 0 } else { result.outstanding_l == 0 }

  remainder = ordered_l - @delivered_l()
  Totals {
    outstanding_l: if status is :open { remainder } else { 0 },
    on_site_l: @on_site_l,
    placed_l: @placed_l,
    rejected_l: @rejected_l,
    returned_l: @returned_l,
    cancelled_l: if status is :closed { remainder } else { 0 },
  }
}

// Works out the totals from the loads themselves.
pub fn of_loads(ordered_l: OrderLitres, status: Status, loads: [Load]) -> Totals {
  // P2
  require loads.sum(load => load.volume_l()) <= ordered_l
  claim result.account_for(ordered_l)
  claim never panics

  // No litre is billed under the wrong heading.
  claim result.on_site_l == loads.sum(load => load.on_site_l())
  claim result.placed_l == loads.sum(load => load.placed_l())
  claim result.rejected_l == loads.sum(load => load.rejected_l())
  claim result.returned_l == loads.sum(load => load.returned_l())

  var tally = Tally {}
  for done, next in loads {
    invariant tally.delivered_l() == loads[..done].sum(load => load.volume_l())

    tally = tally.plus(next)
  }

  tally.totals(ordered_l, status)
}
