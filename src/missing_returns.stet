// Looks for signs that returns are missing from their file, since those would pass for kept units.
import ./forecast { one_unit }
import ./input { Books }
import ./korean_time { Time }

// Fewer units than this could well stay out by chance.
const min_overdue_units = 10

// Up to this many of the last returns may have mistyped dates.
const max_strays = 5

data Arrival { day: Time, units: Int }

// In order of their days. A return that took longer than `return_days` is left out.
fn timely_arrivals(books: Books, return_days: Size) -> List<Arrival> {
  var arrivals = List<Arrival>()
  for order in books.orders {
    for back in order.returns {
      if back.days_after > return_days { continue }
      arrivals.push(Arrival { day: order.end_of_day(back.days_after), units: back.quantity })
    }
  }

  arrivals.sort_by_int(arrival => arrival.day)
  arrivals
}

// The units that were due back after a day, and those that came.
pub data Stop { day: Time, due: i128, arrived: Int }

// This is negative unless the returns seem to stop on that day.
fn Stop.evidence(self) -> i128 { @due - min_overdue_units * (@arrived + 1) }

// This learns again as of that day, since the report's forecast takes a missing return for a kept
// unit.
fn units_due_after(day: Time, books: Books, as_of: Time, return_days: Size) -> i128 {
  if day == as_of { return 0 }
  earlier = forecast.learn(books.orders, books.products.size, day, return_days)
  books.orders.sum(order => i128(earlier.due_by(order, as_of))) / one_unit
}

// Finds a day before `as_of` on which the returns stop, apart from a few strays.
pub fn early_stop(books: Books, as_of: Time, return_days: Size) -> Stop? {
  arrivals = timely_arrivals(books, return_days)
  last_few = arrivals.last_items(max_strays + 1)
  stops = Set.of(last_few.map(arrival => arrival.day)).map(day => Stop {
    day,
    due: units_due_after(day, books, as_of, return_days),
    arrived: last_few.filter(arrival => arrival.day > day).sum(arrival => arrival.units),
  })

  stops.filter(stop => stop.evidence() >= 0).max_by(stop => stop.evidence())
}
