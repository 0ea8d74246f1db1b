// Whatever a caller may send is shown as it was sent, over the whole of each range.
import json
import ./helpers { batched, expect_members }
import ./loads { Note, Placement, Sample, Volume, arrive }
import ./plans { Plan, Slump }
import ./pours { PourName }
import ./requests
import ./times { Time }
import ./totals { OrderLitres }

test "a pour is shown as it was sent" (name: PourName, ordered_l: OrderLitres, plan: Plan) {
  sent = json.object()
    .put("name", name)
    .put("ordered_l", ordered_l)
    .put("max_age_min", plan.max_age_min)
    .put("slump_min_mm", plan.slump_min_mm)
    .put("slump_max_mm", plan.slump_max_mm)
    .put("max_water_l_per_m3", plan.max_water_l_per_m3)
    .finish()
  expect_members(json.encode(of_pour(1, requests.new_pour(sent, "ann", []))), sent)
}

test "a load is shown as it was sent" (
  plan: Plan,
  volume_l: Volume,
  a: Time,
  b: Time,
  slump: Slump,
) {
  sent = json.object()
    .put("ticket", "T1")
    .put("volume_l", volume_l)
    .put("batched_at", times.format(min(a, b)))
    .put("tested_at", times.format(max(a, b)))
    .put("slump_mm", slump)
    .finish()
  (ticket, delivery) = requests.new_load(sent)
  load = arrive(plan, delivery)
  settled_by: Text? = if load.fate is :accepted { none } else { "ann" }
  entry = Entry { pour_id: 1, ticket, load, logged_by: "ann", settled_by }
  expect_members(json.encode(of_entry(entry)), sent)
}

fn settled_as(fate: loads.Fate) -> Text {
  delivery = loads.Delivery {
    volume_l: 20_000,
    batched_at: batched,
    tested_at: batched,
    slump_mm: 100,
  }

  load = loads.Load { delivery, fate }
  json.encode(of_entry(Entry {
    pour_id: 1,
    ticket: "T1",
    load,
    logged_by: "ann",
    settled_by: "ann",
  }))
}

test "a placing and a note are shown as they were sent" (placement: Placement, note: Note) {
  placing = json.object()
    .put("placed_l", placement.placed_l)
    .put("finished_at", times.format(placement.finished_at))
    .finish()
  expect_members(settled_as(:placed(requests.placement(placing))), placing)

  rejecting = json.object().put("note", note).finish()
  expect_members(settled_as(:rejected_by_hand(requests.note(rejecting))), rejecting)
}

test "a retest is shown as it was sent" (sample: Sample) {
  sent = json.object()
    .put("tested_at", times.format(sample.tested_at))
    .put("slump_mm", sample.slump_mm)
    .put("water_l", sample.water_l)
    .finish()
  retest = Retest { sample: requests.sample(sent), tested_by: "ann", reasons: [] }
  expect_members(json.encode(of_retest(retest)), sent)
}

test "a corrected load shows both of its volumes" (delivery: loads.Delivery, volume_l: Volume) {
  correction = loads.Correction { volume_l, corrected_by: "bob" }
  load = loads.Load { delivery, fate: :accepted, correction }
  shown = of_entry(Entry { pour_id: 1, ticket: "T1", load, logged_by: "ann", settled_by: none })
  expect shown.volume_l == volume_l and shown.logged_volume_l == delivery.volume_l
  expect shown.corrected_by == "bob" and shown.logged_by == "ann"
}
