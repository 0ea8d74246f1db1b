expect parse("2000-01-01T00:00:00Z") == 946_684_800
expect parse("2000-02-29T12:00:00Z") == 951_825_600
expect parse("2025-05-01T08:00:00Z") == 1_746_086_400
expect parse("2099-12-31T23:59:59Z") == 4_102_444_799

test "a time has to be real, in range, and spelled in the one way" {
  out_of_range = ["1999-12-31T23:59:59Z", "2100-01-01T00:00:00Z", "0000-01-01T00:00:00Z"]
  no_such_day = ["2025-02-29T08:00:00Z", "2025-04-31T08:00:00Z", "2025-13-01T08:00:00Z"]
  no_such_time = ["2025-05-01T24:00:00Z", "2025-05-01T08:60:00Z", "2016-12-31T23:59:60Z"]
  other_letters = ["2025-05-01t08:00:00Z", "2025-05-01T08:00:00z", "2025-05-01 08:00:00Z"]
  longer = ["2025-05-01T08:00:00.0Z", "2025-05-01T08:00:00+00:00", "2025-05-01T08:00:00Z "]
  shorter = ["2025-05-01T08:00:00", "2025-5-01T08:00:00Z", "2025-05-01", ""]
  for group in [out_of_range, no_such_day, no_such_time, other_letters, longer] {
    for sent in group { expect parse(sent) is none }
  }

  for sent in shorter { expect parse(sent) is none }
}

test "every time reads back" (at: Time) { expect parse(format(at)) == at }
