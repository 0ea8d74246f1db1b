import ./helpers { batched }
import ./loads { Delivery, Fate, Placement, Volume }

fn load_of(volume_l: Volume, fate: Fate) -> Load {
  Load {
    delivery: Delivery { volume_l, batched_at: batched, tested_at: batched, slump_mm: 100 },
    fate,
  }
}

test "each litre is under its own heading, and closing cancels the remainder" {
  loads = [
    load_of(8000, :placed(Placement { placed_l: 7500, finished_at: batched })),
    load_of(6000, :failed_gate([:age])),
    load_of(300, :rejected_by_hand("Segregated")),
    load_of(40, :accepted),
  ]

  open = of_loads(20_000, :open, loads)
  expect open == Totals {
    outstanding_l: 5660,
    on_site_l: 40,
    placed_l: 7500,
    rejected_l: 6300,
    returned_l: 500,
    cancelled_l: 0,
  }

  expect of_loads(20_000, :closed, loads) == Totals { ..open, outstanding_l: 0, cancelled_l: 5660 }
}

test "an order may be untouched, or used to its last litre" {
  expect of_loads(1, :open, []).outstanding_l == 1
  largest = of_loads(20_000_000, :open, List.filled(1000, load_of(20_000, :accepted)))
  expect largest.on_site_l == 20_000_000 and largest.outstanding_l == 0
}
