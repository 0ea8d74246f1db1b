import ./helpers { batched }

// A truck of 8,000 litres may take 80 of water.
const plan = Plan { max_age_min: 90, slump_min_mm: 75, slump_max_mm: 125, max_water_l_per_m3: 10 }
const tested = batched + 2400
const limit = batched + 5400

fn truck(slump_mm: Slump) -> Load {
  arrive(plan, Delivery { volume_l: 8000, batched_at: batched, tested_at: tested, slump_mm })
}

test "a load is placed from its test up to the age limit, and the rest is returned" {
  (verdict, load) = place(plan, truck(125), each(tested, limit), 7500)
  expect verdict == :allowed and load.placed_l() == 7500 and load.returned_l() == 500
  expect load.on_site_l() == 0 and load.rejected_l() == 0
  expect place(plan, truck(125), limit, 8000).1.returned_l() == 0
}

test "the first reason to refuse a placing is the one that's given" {
  expect place(plan, truck(126), tested - 1, 8001).0 == :already_settled
  expect place(plan, truck(125), tested - 1, 8001).0 == :before_test
  expect place(plan, truck(125), limit + 1, 8001).0 == :too_old
  expect place(plan, truck(125), limit, 8001).0 == :over_volume
  expect place(plan, truck(125), limit, 0).0 == :no_volume
}

test "a settled load can't be placed or rejected by hand" {
  by_hand = reject(truck(100), "Segregated") else panic("it was accepted")
  expect by_hand.fate == :rejected_by_hand("Segregated")
  expect truck(126).fate == :failed_gate([:slump_high])
  for load in [by_hand, truck(126), place(plan, truck(100), limit, 1).1] {
    expect place(plan, load, limit, 1) == (:already_settled, load)
    expect reject(load, "Segregated") is none
  }
}

fn retested(load: Load, tested_at: Time, slump_mm: Slump, water_l: Water) -> Load {
  retest(plan, load, Sample { tested_at, slump_mm, water_l }, "bob")
}

test "a retest brings back a load that failed on slump, and leaves its first test alone" {
  first = truck(each(74, 126))
  sample = Sample { tested_at: each(tested + 1, limit), slump_mm: each(75, 125), water_l: 80 }
  expect retest(plan, first, sample, "ann") == Load {
    delivery: first.delivery,
    fate: :accepted,
    retests: [Retest { sample, tested_by: "ann", reasons: [] }],
  }
}

test "a load that fails a retest has just that retest's reasons, with water last" {
  load = truck(each(74, 100, 126))
  expect retested(load, limit + 1, 100, 0).fate == :failed_gate([:age])
  expect retested(load, limit, 74, 80).fate == :failed_gate([:slump_low])
  expect retested(load, limit, 100, 81).fate == :failed_gate([:water])
  expect retested(load, 4_102_444_799, 126, 1000).fate == :failed_gate([:age, :slump_high, :water])
}

test "the water of every retest counts, even of one that failed" {
  twice = retested(retested(truck(60), tested + 1, 70, 30), tested + 2, 80, 30)
  expect retested(twice, limit, 100, 20).fate == :accepted
  expect retested(twice, limit, 100, 21).retests.map(it => it.reasons)
    == [[:slump_low], [], [:water]]
}

// These are near enough to the plan's limits that a load often passes, and often fails.
type NearSlump = Int where 65 <= it <= 135
type MinutesLater = Int where 1 <= it <= 55
type SomeWater = Int where 0 <= it <= 55
data Reading { minutes: MinutesLater, slump_mm: NearSlump, water_l: SomeWater }

// This judges by what the crew sent, and not by what was stored.
test "in whatever order retests arrive, a load passes by the latest and by all their water" (
  first_mm: NearSlump,
  arrivals: [Reading; 3],
) {
  var load = truck(first_mm), sent = List<Reading>()
  for reading in arrivals {
    if sent.any(it => it.minutes == reading.minutes) { continue }
    sent.push(reading)
    load = retested(
      load,
      tested + reading.minutes * 60,
      reading.slump_mm,
      reading.water_l,
    ) catch _ {
      load
    }

    latest = sent.max_by(it => it.minutes) else panic("one was just sent")
    expect (load.fate is :accepted)
      == (latest.minutes <= 50
        and 75 <= latest.slump_mm <= 125
        and sent.sum(it => it.water_l) <= 80)
  }
}

test "the allowance isn't rounded up, and is nothing by default" {
  small = arrive(plan, Delivery { ..truck(100).delivery, volume_l: 199 })
  expect retested(small, limit, 100, 1).fate == :accepted
  expect retested(small, limit, 100, 2).fate == :failed_gate([:water])

  dry = Plan { max_age_min: 90, slump_min_mm: 75, slump_max_mm: 125 }
  sample = Sample { tested_at: limit, slump_mm: 100, water_l: 0 }
  expect retest(dry, truck(74), sample, "bob").fate == :accepted
  expect retest(dry, truck(74), Sample { ..sample, water_l: 1 }, "bob").fate
    == :failed_gate([:water])
}

test "a load that is placed, or rejected for anything but slump alone, can't be retested" {
  late = Delivery { ..truck(100).delivery, tested_at: limit + 1 }
  for load in [
    place(plan, truck(100), limit, 1).1,
    reject(truck(100), "Segregated") else panic("it was accepted"),
    arrive(plan, late),
    arrive(plan, Delivery { ..late, slump_mm: 74 }),
    retested(truck(74), tested + 1, 100, 81),
    retested(truck(74), tested + 1, 74, 81),
  ] {
    expect retested(load, each(tested, limit + 2), 100, 0) fails :already_settled
  }
}

test "a retest needs its own time, after the first test, and that outranks the limit of three" {
  var load = truck(each(74, 100))
  for minutes in 0..=3 {
    latest = tested + minutes * 60
    if minutes > 0 { load = retested(load, latest, load.delivery.slump_mm, 0) }
    for at in [batched - 1, tested - 1] + List.filled_by(minutes + 1, i => tested + i * 60) {
      expect retested(load, at, 100, 0) fails :before_test
    }
  }

  expect retested(load, each(tested + 1, limit), 100, 0) fails :limit_reached
}

test "a late retest is stored by its time, and its own slump leaves the load's fate alone" {
  (slump_mm, reasons): (Slump, List<Reason>) = each((74, [:slump_low]), (100, []))
  was = retested(retested(truck(60), tested + 1, 70, 30), limit, each(74, 100, 126), 30)
  sample = Sample { tested_at: each(tested + 2, limit - 1), slump_mm, water_l: 20 }
  late = Retest { sample, tested_by: "ann", reasons }
  expect retest(plan, was, sample, "ann")
    == Load { ..was, retests: [was.retests[0], late, was.retests[1]] }
}

test "too much water in a late retest rejects the load with its latest test's reasons" {
  (slump_mm, reasons): (Slump, List<Reason>) = each((126, [:slump_high]), (100, []))
  load = retested(retested(truck(60), limit, slump_mm, 50), tested + 1, 70, 31)
  expect load.fate == :failed_gate(reasons + [:water])
  expect load.retests.map(it => it.reasons) == [[:slump_low, :water], reasons]
}

test "a retested load is placed from its latest test on, and settling it keeps its retests" {
  load = retested(retested(truck(74), tested + 60, 74, 40), tested + 120, 100, 40)
  expect place(plan, load, tested + 119, 8000).0 == :before_test
  (verdict, placed) = place(plan, load, tested + 120, 8000)
  expect verdict == :allowed and placed.retests == load.retests
  expect reject(load, "Segregated")?.retests == load.retests
}

test "a corrected load counts at its new volume on site, in placing, rejecting and its allowance" {
  (volume_l, allowance_l) = each((800, 8), (12_000, 120))
  load = Load { ..truck(100), correction: Correction { volume_l, corrected_by: "ann" } }
  expect load.on_site_l() == volume_l
  expect place(plan, load, limit, volume_l + 1).0 == :over_volume
  expect place(plan, load, limit, volume_l - 1).1.returned_l() == 1
  expect reject(load, "Segregated")?.rejected_l() == volume_l
  expect retested(load, limit, 100, allowance_l).on_site_l() == volume_l
  expect retested(load, limit, 100, allowance_l + 1).rejected_l() == volume_l
}

fn corrected(load: Load, volume_l: Volume, outstanding_l: Int) -> Load? {
  correct(plan, load, Correction { volume_l, corrected_by: "ann" }, outstanding_l)
}

test "a volume goes down, or up by as much as is outstanding, and nothing else changes" {
  load = retested(truck(74), limit, 100, 0)
  (volume_l, outstanding_l) = each((1, 0), (7999, 0), (8001, 1), (20_000, 12_000))
  expect corrected(load, volume_l, outstanding_l)
    == Load { ..load, correction: Correction { volume_l, corrected_by: "ann" } }
  expect corrected(load, 8001, 0) fails :over_order
}

test "a second correction is measured from the first, and the same volume is no change" {
  expect corrected(truck(100), 8000, 0) is none
  load = corrected(truck(100), 800, 0) else panic("it was 8,000")
  expect corrected(load, 800, 0) is none
  expect corrected(load, 8000, 7199) fails :over_order
  expect corrected(load, 8000, 7200)?.correction
    == Correction { volume_l: 8000, corrected_by: "ann" }
}

test "a load that is rejected for water can't be corrected, even to the volume that it has" {
  load = retested(truck(100), each(limit, limit + 1), each(74, 100), 81)
  expect corrected(load, each(1, 8000, 20_000), 0) fails :already_settled
}

test "any other settled load can be, as far as the order and its water allow" {
  watered = retested(truck(100), tested + 1, 100, 60)
  for load in [
    place(plan, watered, limit, 1).1,
    reject(watered, "Segregated") else panic("it was accepted"),
    retested(watered, limit, 74, 0),
    retested(watered, limit + 1, 100, 0),
  ] {
    volume_l = each(6000, 8001)
    expect corrected(load, volume_l, 1)
      == Load { ..load, correction: Correction { volume_l, corrected_by: "ann" } }
    expect corrected(load, 8000, 0) is none
    expect corrected(load, 8002, 1) fails :over_order
    expect corrected(load, 5999, 1) fails :over_allowance
  }
}

test "a volume can't be below what was placed, and that outranks the allowance" {
  load = place(plan, retested(truck(100), limit, 100, 60), limit, 7500).1
  expect corrected(load, 7500, 0)?.returned_l() == 0
  expect corrected(load, each(1, 7499), 0) fails :over_volume
}

// What may become of a truck before anyone sees that its volume was mistyped.
type Event = retest(Reading) | place(Volume) | reject

fn Load.after(self, event: Event) -> Load {
  match event {
    :retest(it) => retested(self, tested + it.minutes * 60, it.slump_mm, it.water_l) catch _ {
      self
    }
    :place(placed_l) => place(plan, self, limit, placed_l).1
    :reject => reject(self, "Segregated") else self
  }
}

fn Load.litres(self) -> [Int; 4] { [@on_site_l(), @placed_l(), @rejected_l(), @returned_l()] }

test "whatever has become of a mistyped load, correcting it makes it count as if typed rightly" (
  typed_l: Volume,
  true_l: Volume,
  first_mm: NearSlump,
  events: [Event; 3],
) {
  delivery = truck(first_mm).delivery
  var mistyped = arrive(plan, Delivery { ..delivery, volume_l: typed_l })
  var right = arrive(plan, Delivery { ..delivery, volume_l: true_l })
  for event in events {
    (mistyped, right) = (mistyped.after(event), right.after(event))

    // A correction changes no load's fate, so it's too late once the slip has changed that.
    if mistyped.fate != right.fate { return }
    if right.fate is :failed_gate(reasons) and reasons.has(:water) { return }

    mended = corrected(mistyped, true_l, 20_000) else mistyped
    expect (mended.fate, mended.retests, mended.litres())
      == (right.fate, right.retests, right.litres())
  }
}

test "a volume can't be lowered so far that all its water is over the allowance" {
  load = retested(retested(truck(60), tested + 1, 70, 30), tested + 2, 80, 30)
  expect corrected(load, 6000, 0)?.on_site_l() == 6000
  expect corrected(load, each(1, 5999), 0) fails :over_allowance
}
