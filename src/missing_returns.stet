// Looks for signs that returns are missing from their file, since those would pass for kept units.
import ./forecast { Forecast, one_unit }
import ./input { Books }
import ./korean_time { Time }

// Fewer units than this could well stay out by chance.
const min_overdue_units = 10

// Up to this many of the last returns may have mistyped dates.
const max_strays = 5

// A weekend or a short holiday isn't a gap.
const min_gap = 7 * korean_time.day

data Arrival { day: Time, units: Int }

// In order of their days. A return that took longer than `return_days` is left out.
fn timely_arrivals(books: Books, return_days: Size) -> List<Arrival> {
  var arrivals = List<Arrival>()
  for order in books.orders {
    for back in order.returns {
      if back.days_after > return_days { continue }
      arrivals.push(Arrival { day: order.end_of_day(back.days_after), units: back.quantity })
    }
  }

  arrivals.sort_by_int(arrival => arrival.day)
  arrivals
}

fn units_due(books: Books, learned: Forecast, first: Time, last: Time) -> i128 {
  books.orders.sum(order => i128(learned.due_on(order, first, last))) / one_unit
}

// The units that were due back after a day, and those that came.
pub data Stop { day: Time, due: i128, arrived: Int }

// This is negative unless the returns seem to stop on that day.
fn Stop.evidence(self) -> i128 { @due - min_overdue_units * (@arrived + 1) }

// This learns again as of that day, since the report's forecast takes a missing return for a kept
// unit.
fn units_due_after(day: Time, books: Books, as_of: Time, return_days: Size) -> i128 {
  if day == as_of { return 0 }
  earlier = forecast.learn(books.orders, books.codes.size, day, return_days)
  units_due(books, earlier, day + korean_time.day, as_of)
}

// Finds a day before `as_of` on which the returns stop, apart from a few strays.
fn early_stop(arrivals: [Arrival], books: Books, as_of: Time, return_days: Size) -> Stop? {
  last_few = arrivals.last_items(max_strays + 1)
  stops = Set.of(last_few.map(arrival => arrival.day)).map(day => Stop {
    day,
    due: units_due_after(day, books, as_of, return_days),
    arrived: last_few.filter(arrival => arrival.day > day).sum(arrival => arrival.units),
  })

  stops.filter(stop => stop.evidence() >= 0).max_by(stop => stop.evidence())
}

// Days with no returns. `first` and `last` are the ends of those days.
pub data Gap { first: Time, last: Time, due: i128 }

// Finds the gap in which the most units were due back, from the first order up to `until`.
fn worst_gap(arrivals: [Arrival], books: Books, learned: Forecast, until: Time) -> Gap? {
  var first: Int =
    books.orders.map(order => order.end_of_day(0)).min() else panic("there are orders")
  var gaps = List<Gap>()
  days = arrivals.map(arrival => Int(arrival.day)).filter(day => day <= until)
  for next in days + [until + korean_time.day] {
    if next - first >= min_gap {
      last = next - korean_time.day
      gaps.push(Gap { first, last, due: units_due(books, learned, first, last) })
    }

    first = next + korean_time.day
  }

  gaps.filter(gap => gap.due >= min_overdue_units).max_by(gap => gap.due)
}

pub data Signs { has_no_returns: Bool = false, gap: Gap? = none, stop: Stop? = none }

// The days after a stop aren't a gap as well.
pub fn find(books: Books, learned: Forecast, return_days: Size) -> Signs {
  if books.orders.all(order => order.returns.is_empty()) { return Signs { has_no_returns: true } }
  arrivals = timely_arrivals(books, return_days)
  stop = early_stop(arrivals, books, learned.as_of, return_days)
  Signs { gap: worst_gap(arrivals, books, learned, stop?.day else learned.as_of), stop }
}
