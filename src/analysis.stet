// Takes the books from the files to a ranking, and says what it couldn't allow for.
import ./forecast { Forecast }
import ./input { Books, orders_file, returns_file }
import ./korean_time { Time }
import ./ledger { Ledger }
import ./ranking { Aired, Ranking }
import ./sales { Order }
import ./schedule { Segment, Tail }
import ./sheet { Mistake }

// `as_of` is the end of a day.
pub data Settings { as_of: Time? = none, tail: Tail, return_days: Size }

pub data Analysis {
  books: Books,  // without anything from after `as_of`
  as_of: Time,
  forecast: Forecast,
  ledger: Ledger,
  ranking: Ranking,
}

// The time for which the file is taken to have every order. A schedule usually runs on past that,
// and a segment whose orders are missing would look like a failure and drag its slot down.
data Coverage { first_order: Time, until: Time }

fn Coverage.new(orders: [Order], as_of: Time?) -> Coverage? {
  first_order = (try orders.min_by(order => order.placed)).placed
  last_order = (try orders.max_by(order => order.placed)).placed
  until = if as_of is some(end) { min(end, korean_time.end_of_day(last_order)) } else { last_order }
  if until < first_order { return none }
  Coverage { first_order, until }
}

fn Coverage.has(self, segment: Segment, tail: Tail) -> Bool {
  korean_time.day_number(segment.start) >= korean_time.day_number(@first_order)
    and segment.end > @first_order
    and segment.end + tail - 1 <= @until
}

pub fn analyze(take books: Books, settings: Settings) -> Analysis {
  coverage = Coverage(books.orders, settings.as_of) else {
    by_then = if settings.as_of is some(end) { " by {korean_time.date_text(end)}" } else { "" }
    fail Mistake { file: orders_file, message: "there are no orders{by_then}" }
  }

  as_of = settings.as_of
    else books.orders.map(order => order.last_active()).max()
    else panic("there are orders")
  books.orders.retain(order => order.placed <= as_of)
  for edit order in books.orders { order.drop_returns_after(as_of) }

  learned = forecast.learn(books.orders, books.products.size, as_of, settings.return_days)
  posted = ledger.post(books.orders, books.products, books.schedule, settings.tail, learned)
  var aired = List<Aired>()
  for position, segment in books.schedule.segments {
    if coverage.has(segment, settings.tail) {
      aired.push(Aired { position, segment, tally: posted.by_segment[position] })
    }
  }

  Analysis { books, as_of, forecast: learned, ledger: posted, ranking: ranking.rank(aired) }
}

// What a scheduler should know before trusting the figures.
pub fn Analysis.notes(self, settings: Settings) -> List<Text> {
  var notes = List<Text>()
  unranked = @books.schedule.segments.size - @ranking.segments.size
  if unranked > 0 {
    segments = unranked.with_noun("segment isn't", "segments aren't")
    notes.push("{segments} ranked, as {orders_file} doesn't cover the whole airtime and tail")
  }

  if @ranking.products.size == 1 {
    notes.push("only one product has aired, so there's no slot average to rank it against")
  }

  if @forecast.days < settings.return_days {
    age = (@forecast.days + 1).with_noun("day", "days")
    notes.push(
      "expected returns are too low: fewer than {forecast.min_orders} orders are {age} "
        + "old, so returns that take that long can't be forecast"
    )
  }

  late =
    @books.orders.sum(order => order.returns.count(back => back.days_after > settings.return_days))
  if late > 0 {
    returns = late.with_noun("return", "returns")
    notes.push(
      "{returns} took longer than --return-days {settings.return_days}. "
        + "Those count as actual returns, but no more like them are expected"
    )
  }

  if @books.unmatched_returns > 0 {
    rows = @books.unmatched_returns.with_noun("row", "rows")
    notes.push("left out {rows} of {returns_file}, with no matching order in {orders_file}")
  }

  notes
}
