fn read_back(written: Str) -> Text? { text((try parse(written)).at) }

test "a time is Korean unless it has an offset" {
  expect read_back("2025-03-04 21:30") == "2025-03-04 21:30:00"
  expect read_back("2025-03-04T21:30:05+09:00") == "2025-03-04 21:30:05"
  expect read_back("2025-03-04T21:30:05Z") == "2025-03-05 06:30:05"
  expect read_back("2025-03-04 24:00") == "2025-03-05 00:00:00"
  expect of_moment(Moment.epoch()) == 9 * hour
}

test "a fraction of a second is dropped, and never rounded up" {
  expect read_back("2025-03-04 21:29:59.999") == "2025-03-04 21:29:59"
  expect read_back("1969-03-04 21:29:59.999") == "1969-03-04 21:29:59"
  expect parse("2025-03-04 21:29:59.000001")?.has_fraction == true
  expect parse("2025-03-04 21:29:59.000")?.has_fraction == false
}

test "a leap second stays in its own minute" {
  leap = each("2017-01-01 08:59:60", "2016-12-31t23:59:60.5Z", "20170101T085960+0900")
  expect read_back(leap) == "2017-01-01 08:59:59" and parse(leap)?.has_fraction == true
  expect read_back(each("1960-01-01T06+0600", "19600101T0600+0600", "1960-001 09:00:00.000060"))
    == "1960-01-01 09:00:00"
}

type Digit = Int where 0 <= it <= 9
type UpToSixty = Int where 0 <= it <= 60

test "a one-digit hour is read exactly as it is with a 0 before it" (
  hours: Digit,
  minutes: UpToSixty,
  seconds: UpToSixty?,
  drawn: Text,
) {
  date = each("2025-03-04", "2025-063", "2025-W10-2", "2025-02-30", "20250304")
  clock = minutes.zero_pad(2) + if seconds is some(count) { ":{count.zero_pad(2)}" } else { "" }
  rest = each(clock, "{clock}.5", "{clock}Z", "{clock} -05:00", "{clock}{drawn}", drawn)
  expect parse("{date} {hours}:{rest}") == parse("{date} 0{hours}:{rest}")
}

test "no other part of a time may lack a digit, and the hour only before a colon and after a space" {
  expect parse("2025-03-04{each(" 9:5", " 09:5", " 9:05:7", " 9:", " 9", " 905", " 009:05")}")
    is none
  expect parse("2025-03-04{each("T9:05", "  9:05", "\t9:05", " 9:05 PM")}") is none
  expect parse("2025-03-04{each(" 9:05+9:00", " 09:05 9:00", "T09:05 9:00")}") is none
  expect parse(each("2025-3-4", "2025-3-4 9:05", "2025-03-4 9:05", "9:05", " 9:05")) is none
}

test "a date alone is told apart from midnight" {
  expect parse("2025-03-04")?.has_time_of_day == false
  expect parse("2025-03-04 00:00")?.has_time_of_day == true
}

test "anything else is refused" {
  expect parse(each("", "soon", "2025-02-30 10:00", "3/4/2025", "9999-12-31T23:00Z")) is none
}

test "a day ends on its own date" (at: Time) {
  expect at <= end_of_day(at) < at + day
  expect text(end_of_day(at)) == "{date_text(at)} 23:59:59"
}
