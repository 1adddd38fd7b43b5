// Times as a clock in Korea shows them. Korea has had no clock changes since 1988, so every day has
// 24 hours.
import time
import zone

pub const minute = 60
pub const hour = 60 * minute
pub const day = 24 * hour
const utc_offset = 9 * hour

// Seconds since 1970-01-01 00:00 on a Korean clock, in the years 0 to 9999.
pub type Time = Int where -62_167_219_200 <= it <= 253_402_300_799

// A time from a file. Its fraction of a second is dropped, and a leap second counts as a fraction
// of the second before.
pub data Stamp { at: Time, has_time_of_day: Bool, has_fraction: Bool }

// True if the seconds of a valid ISO 8601 time are 60.
fn is_leap_second(text: Str) -> Bool {
  date_end = text.find_in(ends_date) else return false
  clock = text.bytes[date_end + 1..].filter(byte => byte != ':')
  clock[..] is [_, _, _, _, '6', '0', ..] and clock[..4].all(byte => byte.is_digit())
}

const ends_date = ascii_set("Tt ")

// True if nothing follows the date in a text that `parse` reads, not even a bare hour.
pub fn is_date_alone(text: Str) -> Bool { text.find_in(ends_date) is none }

// Reads an ISO 8601 date or time, such as 2025-03-04 21:30. It's Korean time unless it has an
// offset. After a space the hour may have one digit, as a spreadsheet saves it.
pub fn parse(text: Str) -> Stamp? {
  if text.cut(' ') is (date, some(clock)) and clock.bytes is ['0'..='9', ':', ..] {
    return parse_iso("{date} 0{clock}")
  }

  parse_iso(text)
}

fn parse_iso(text: Str) -> Stamp? {
  parsed = try zone.parse_iso8601(text)
  written = parsed.local_time()
  var seconds = written.date.at(written.time).seconds()

  // The parser puts a leap second in the next minute, where a later segment could earn its orders.
  is_leap = seconds % minute == 0 and is_leap_second(text)
  if is_leap { seconds -= 1 }
  Stamp {
    at: try Time.of(seconds + utc_offset - (parsed.offset else utc_offset)),
    has_time_of_day: text.has(':') or text.has('T'),
    has_fraction: is_leap or written.time.ms != 0 or parsed.extra_nanos != 0,
  }
}

pub fn of_moment(moment: Moment) -> Time? { Time.of(moment.seconds() + utc_offset) }

// For claims, which then don't rely on the constants or the functions here.
pub spec fn day_of(at: Int) -> Int { at.floor_div(86_400) }

pub fn day_number(at: Time) -> Int { at.floor_div(day) }

pub fn end_of_day(at: Time) -> Time {
  claim day_of(result) == day_of(at) and day_of(result + 1) == day_of(at) + 1

  (day_number(at) + 1) * day - 1
}

pub fn end_of_date(date: time.Date) -> Time { end_of_day(date.day_number() * day) }

pub fn date_text(at: Time) -> Text { zone.format("%Y-%m-%d", Moment.from_seconds(at)) }

pub fn weekday_text(at: Time) -> Text { zone.format("%a", Moment.from_seconds(at)) }

pub fn text(at: Time) -> Text { zone.format("%Y-%m-%d %H:%M:%S", Moment.from_seconds(at)) }
