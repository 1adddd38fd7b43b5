// Times as a clock in Korea shows them. Korea has had no clock changes since 1988, so every day has
// 24 hours.
import time
import zone

pub const minute = 60
pub const hour = 60 * minute
pub const day = 24 * hour
const utc_offset = 9 * hour

// Seconds since 1970-01-01 00:00 on a Korean clock, in the years 0 to 9999.
pub type Time = Int where -62_167_219_200 <= it <= 253_402_300_799

// A time from a file. Its fraction of a second is dropped.
pub data Stamp { at: Time, has_time_of_day: Bool, has_fraction: Bool }

// Reads an ISO 8601 date or time, such as 2025-03-04 21:30. It's Korean time unless it has an
// offset.
pub fn parse(text: Str) -> Stamp? {
  parsed = try zone.parse_iso8601(text)
  written = parsed.local_time()
  seconds = written.date.at(written.time).seconds()
  Stamp {
    at: try Time.of(seconds + utc_offset - (parsed.offset else utc_offset)),
    has_time_of_day: text.has(':') or text.has('T'),
    has_fraction: written.time.ms != 0 or parsed.extra_nanos != 0,
  }
}

pub fn of_moment(moment: Moment) -> Time? { Time.of(moment.seconds() + utc_offset) }

pub fn day_number(at: Time) -> Int { at.floor_div(day) }

pub fn end_of_day(at: Time) -> Time { (day_number(at) + 1) * day - 1 }

pub fn end_of_date(date: time.Date) -> Time { end_of_day(date.day_number() * day) }

pub fn date_text(at: Time) -> Text { zone.format("%Y-%m-%d", Moment.from_seconds(at)) }

pub fn weekday_text(at: Time) -> Text { zone.format("%a", Moment.from_seconds(at)) }

pub fn text(at: Time) -> Text { zone.format("%Y-%m-%d %H:%M:%S", Moment.from_seconds(at)) }
