import ./helpers { batched, changed, correcting, placing, retesting, slab, truck }

fn read_pour(body: [u8]) -> Pour { new_pour(body, "ann", ["ann", "bob", "cat"]) }

test "a body has to be one JSON object in UTF-8" {
  body = each("", " ", "[]", "null", "1", `{"name":`, "{slab} 1", "\u{feff}{slab}")
  expect read_pour(body) fails :bad_json
  expect read_pour(concat([`{"other":"`, [0xff], `"}`])) fails :bad_json
}

test "a missing field outranks an invalid one" {
  field = each("name", "ordered_l", "max_age_min", "slump_min_mm", "slump_max_mm")
  expect read_pour(changed(slab.replace(field, "other"), `"crew":7`)) fails :missing_field
}

test "a pour's fields are refused for their type, form or range" {
  member = each(
    `"name":""`,
    `"name":null`,
    `"name":1`,
    `"name":"\ud83d"`,
    `"name":"` + "é".repeat(101) + `"`,
    `"ordered_l":0`,
    `"ordered_l":20000001`,
    `"ordered_l":"5"`,
    `"ordered_l":5.0`,
    `"ordered_l":5e0`,
    `"ordered_l":99999999999999999999`,
    `"ordered_l":true`,
    `"max_age_min":0`,
    `"max_age_min":601`,
    `"slump_min_mm":-1`,
    `"slump_min_mm":126`,
    `"slump_max_mm":301`,
    `"max_water_l_per_m3":-1`,
    `"max_water_l_per_m3":51`,
    `"max_water_l_per_m3":1.5`,
    `"max_water_l_per_m3":"5"`,
    `"max_water_l_per_m3":null`,
    `"crew":null`,
    `"crew":"bob"`,
    `"crew":[1]`,
    `"crew":["ann"]`,
    `"crew":["dan"]`,
    `"crew":["bob","cat","bob"]`,
  )
  expect read_pour(changed(slab, member)) fails :invalid_field
}

test "the ends of each range are allowed" {
  low = `"name":" ","ordered_l":1,"max_age_min":1,"slump_min_mm":0,"slump_max_mm":-0`
  expect read_pour(changed(slab, low)).plan
    == Plan { max_age_min: 1, slump_min_mm: 0, slump_max_mm: 0 }

  high = `"ordered_l":20000000,"max_age_min":600,"slump_min_mm":300,"slump_max_mm":300`
  expect read_pour(changed(slab, high)).ordered_l == 20_000_000

  long_name = `"name":"` + `\ud83d\ude9a`.repeat(100) + `"`
  expect read_pour(changed(slab, long_name)).name == "🚚".repeat(100)
}

test "the water allowance is optional, and is from 0 to 50" {
  expect read_pour(slab).plan.max_water_l_per_m3 == 0
  for litres in [0, 50] {
    sent = changed(slab, "\"max_water_l_per_m3\":{litres}")
    expect read_pour(sent).plan.max_water_l_per_m3 == litres
  }
}

test "a crew is optional, keeps its order, and has at most 50 names" {
  expect read_pour(slab.replace("crew", "other")).crew.is_empty()
  expect read_pour(changed(slab, `"crew":["cat","bob"]`)).crew == ["cat", "bob"]

  names = List.filled_by(51, i => "hand{i}")
  fifty = changed(slab, `"crew":` + json.encode(names[..50]))
  expect new_pour(fifty, "ann", names).crew.size == 50
  too_many = changed(slab, `"crew":` + json.encode(names))
  expect new_pour(too_many, "ann", names) fails :invalid_field
}

test "an unknown field is ignored, so long as it's JSON" {
  deep = `"other":` + "[".repeat(30_000) + `"\ud83d"` + "]".repeat(30_000)
  expect read_pour(changed(slab, deep)) == read_pour(slab)
  expect read_pour(changed(slab, deep.replace(`"\ud83d"`, "1 2"))) fails :bad_json
  expect read_pour(changed(slab, `"other":1e999`)) == read_pour(slab)
}

test "an id is decimal, with no leading zero" {
  expect pour_id("10") == 10
  expect pour_id(each("", "0", "01", "+1", "-1", "1.0", "1 ", "x", "9".repeat(30))) fails :not_found
}

test "`after` is 1 to 9 digits, and the last one counts" {
  expect after("/pours") == 0 and after("/pours?") == 0 and after("/pours?other=%ff") == 0
  expect after("/pours?after=000000007") == 7 and after("/pours?after=999999999") == 999_999_999
  expect after("/pours?after=x&other&after=%32") == 2
  query = each("after", "after=", "after=-1", "after=+1", "after=1000000000", "after=1&after=x")
  expect after("/pours?{query}") fails :invalid_field
}

test "a load's fields are all required, and are checked" {
  for field in ["ticket", "volume_l", "batched_at", "tested_at", "slump_mm"] {
    expect new_load(truck("", 0).replace(field, "other")) fails :missing_field
    expect new_load(changed(truck("T1", 1), "\"{field}\":null")) fails :invalid_field
  }

  for ticket in ["", "a b", "a_b", "é", "a".repeat(33)] {
    expect new_load(truck(ticket, 1)) fails :invalid_field
  }

  expect new_load(truck("T1", each(0, 20_001))) fails :invalid_field
  expect new_load(truck("aZ9-".repeat(8), 20_000)).1.volume_l == 20_000
  expect new_load(changed(truck("T1", 1), `"slump_mm":301`)) fails :invalid_field
}

test "a load may be tested as it's batched, but no earlier" {
  sent = truck("T1", 1)
  delivery = new_load(sent.replace("08:40:00", "08:00:00")).1
  expect delivery.tested_at == delivery.batched_at
  expect new_load(sent.replace("08:40:00", "07:59:59")) fails :invalid_field
}

test "a retest's fields are all required, and are checked" {
  sent = retesting("09:00:00", 300, 1000)
  for field in ["tested_at", "slump_mm", "water_l"] {
    expect sample(retesting("09:00", -1, -1).replace(field, "other")) fails :missing_field
    expect sample(changed(sent, "\"{field}\":null")) fails :invalid_field
  }

  expect sample(sent) == Sample { tested_at: batched + 3600, slump_mm: 300, water_l: 1000 }
  expect sample(retesting("09:00", 0, 0)) fails :invalid_field
  expect sample(retesting("09:00:00", each(-1, 301), 0)) fails :invalid_field
  expect sample(retesting("09:00:00", 0, each(-1, 1001))) fails :invalid_field
  expect sample(changed(sent, `"water_l":1.0`)) fails :invalid_field
}

test "a corrected volume is an integer from 1 to 20,000" {
  expect volume(`{"logged_volume_l":1}`) fails :missing_field
  expect volume(correcting(each(-1, 0, 20_001))) fails :invalid_field
  expect volume(`{"volume_l":` + each("null", "1.0", "1e3", `"1"`) + "}") fails :invalid_field
  expect volume(correcting(1)) == 1 and volume(correcting(20_000)) == 20_000
}

test "a placing and a note are checked" {
  expect placement(`{"placed_l":0}`) fails :missing_field
  expect placement(placing(each(0, 20_001), "09:00:00")) fails :invalid_field
  expect placement(placing(1, "09:00")) fails :invalid_field
  expect placement(placing(20_000, "09:00:00")).placed_l == 20_000

  expect note(`{}`) fails :missing_field
  expect note(`{"note":""}`) fails :invalid_field
  expect note(`{"note":"` + "é".repeat(501) + `"}`) fails :invalid_field
  expect note(`{"note":"` + "é".repeat(500) + `"}`) == "é".repeat(500)
  expect note(`{"note":" a\u0000\n"}`) == " a\u{0}\n"
}
