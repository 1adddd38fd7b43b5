fn read_back(written: Str) -> Text? { text((try parse(written)).at) }

test "a time is Korean unless it has an offset" {
  expect read_back("2025-03-04 21:30") == "2025-03-04 21:30:00"
  expect read_back("2025-03-04T21:30:05+09:00") == "2025-03-04 21:30:05"
  expect read_back("2025-03-04T21:30:05Z") == "2025-03-05 06:30:05"
  expect read_back("2025-03-04 24:00") == "2025-03-05 00:00:00"
  expect of_moment(Moment.epoch()) == 9 * hour
}

test "a fraction of a second is dropped, and never rounded up" {
  expect read_back("2025-03-04 21:29:59.999") == "2025-03-04 21:29:59"
  expect read_back("1969-03-04 21:29:59.999") == "1969-03-04 21:29:59"
  expect parse("2025-03-04 21:29:59.000001")?.has_fraction == true
  expect parse("2025-03-04 21:29:59.000")?.has_fraction == false
}

test "a leap second stays in its own minute" {
  leap = each("2017-01-01 08:59:60", "2016-12-31t23:59:60.5Z", "20170101T085960+0900")
  expect read_back(leap) == "2017-01-01 08:59:59" and parse(leap)?.has_fraction == true
  expect read_back(each("1960-01-01T06+0600", "19600101T0600+0600", "1960-001 09:00:00.000060"))
    == "1960-01-01 09:00:00"
}

test "a date alone is told apart from midnight" {
  expect parse("2025-03-04")?.has_time_of_day == false
  expect parse("2025-03-04 00:00")?.has_time_of_day == true
}

test "anything else is refused" {
  expect parse(each("", "soon", "2025-02-30 10:00", "3/4/2025", "9999-12-31T23:00Z")) is none
}

test "a day ends on its own date" (at: Time) {
  expect at <= end_of_day(at) < at + day
  expect text(end_of_day(at)) == "{date_text(at)} 23:59:59"
}
