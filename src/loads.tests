const plan = Plan { max_age_min: 90, slump_min_mm: 75, slump_max_mm: 125 }
const batched = 1_746_086_400
const tested = batched + 2400
const limit = batched + 5400

fn truck(slump_mm: Slump) -> Load {
  arrive(plan, Delivery { volume_l: 8000, batched_at: batched, tested_at: tested, slump_mm })
}

test "a load is placed from its test up to the age limit, and the rest is returned" {
  (verdict, load) = place(plan, truck(125), each(tested, limit), 7500)
  expect verdict == :allowed and load.placed_l() == 7500 and load.returned_l() == 500
  expect load.on_site_l() == 0 and load.rejected_l() == 0
  expect place(plan, truck(125), limit, 8000).1.returned_l() == 0
}

test "the first reason to refuse a placing is the one that's given" {
  expect place(plan, truck(126), tested - 1, 8001).0 == :already_settled
  expect place(plan, truck(125), tested - 1, 8001).0 == :before_test
  expect place(plan, truck(125), limit + 1, 8001).0 == :too_old
  expect place(plan, truck(125), limit, 8001).0 == :over_volume
  expect place(plan, truck(125), limit, 0).0 == :no_volume
}

test "a settled load is final" {
  by_hand = reject(truck(100), "Segregated") else panic("it was accepted")
  expect by_hand.fate == :rejected_by_hand("Segregated")
  expect truck(126).fate == :failed_gate([:slump_high])
  for load in [by_hand, truck(126), place(plan, truck(100), limit, 1).1] {
    expect place(plan, load, limit, 1) == (:already_settled, load)
    expect reject(load, "Segregated") is none
  }
}
