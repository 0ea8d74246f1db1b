import ./helpers { batched }

const plan = Plan { max_age_min: 90, slump_min_mm: 75, slump_max_mm: 125 }

test "the gate includes the ends of its ranges" {
  expect gate(plan, batched, batched + each(0, 5400), each(75, 125)).is_empty()
  expect gate(plan, batched, batched + 5401, 100) == [:age]
  expect gate(plan, batched, batched, 74) == [:slump_low]
  expect gate(plan, batched, batched, 126) == [:slump_high]
}

test "age is listed before slump, however far apart the times are" {
  expect gate(plan, batched, batched + 5401, 0) == [:age, :slump_low]
  expect gate(plan, 946_684_800, 4_102_444_799, 300) == [:age, :slump_high]
}
