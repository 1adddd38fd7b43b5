// Takes the books from the files to a ranking, and says what it couldn't allow for.
import ./coverage { Coverage, is_covered }
import ./forecast { Forecast }
import ./input { Books, OptionalColumn, margins_file, orders_file, returns_file, schedule_file }
import ./korean_time { Time, day_of }
import ./ledger { Figure, Journal, Ledger }
import ./missing_returns
import ./ranking { Aired, Ranking }
import ./sales { Order, main_code }
import ./schedule { Tail }
import ./sheet { Mistake }

// `now` is when the command is run, and `cutoff` is the end of the day that --as-of names.
pub data Settings { now: Time, cutoff: Time? = none, tail: Tail, return_days: Size }

pub type Analysis {
  pub readonly books: Books,  // without anything from after `as_of`
  pub readonly as_of: Time,   // the cutoff, or else the end of the last order's or return's day
  pub readonly tail: Tail,
  pub readonly forecast: Forecast,
  pub readonly ledger: Ledger,
  pub readonly aired: ProofOnly<List<Aired>>,  // the segments that are ranked
  pub readonly ranking: Ranking,
}
  // The ledger is that of these books and this forecast.
  claim @ledger.agrees_with(journal_of(@books, @tail, @forecast))
  // Each segment is ranked by its own tally.
  claim every each in @aired {
    @books.schedule.segments.get(each.position) == each.segment
      and @ledger.by_segment.get(each.position) == each.tally
  }
  // Its row and its rivals go by its main code.
  claim every each in @aired { each.product == main_code(@books.codes, each.segment.code) }
  claim ranking.are_product_standings(@ranking.products, @aired)
  claim ranking.are_segment_standings(@ranking.segments, @aired)
  claim ranking.is_best_first(@ranking.products) and ranking.is_best_first(@ranking.segments)

pub spec fn journal_of(books: Books, tail: Int, forecast: Forecast) -> Journal {
  Journal { orders: books.orders, codes: books.codes, schedule: books.schedule, tail, forecast }
}

// The end of the last day on which anything was sold or came back.
fn last_active(orders: [Order]) -> Time {
  claim every order in orders {
    order.placed <= result and not order.is_active_after(day_of(result))
  }

  claim any order in orders { order.is_active_after(day_of(result) - 1) }

  orders.map(order => order.last_active()).max() else panic("there are orders")
}

// Every order that was placed by then is kept, in its place, with the returns that had arrived.
spec fn are_as_of(kept: [Order], orders: [Order], as_of: Int) -> Bool {
  placed = orders.filter(order => order.placed <= as_of)
  kept.size == placed.size and every at, order in kept { order.is_as_of(placed[at], as_of) }
}

fn drop_after(edit orders: List<Order>, as_of: Time) {
  claim are_as_of(orders, old orders, as_of)
  claim if (old orders).all(
    order => order.placed <= as_of and not order.is_active_after(day_of(as_of))
  ) {
    orders == old orders
  }

  orders.retain(order => order.placed <= as_of)
  for edit order in orders { order.drop_returns_after(as_of) }
}

pub fn analyze(take books: Books, settings: Settings) -> Analysis {
  spec given = old books

  // It only refuses books that have no orders by then.
  claim succeeds == given.orders.any(order => order.placed <= (settings.cutoff else order.placed))
  claim if succeeds {
    result.books.codes == given.codes
      and result.books.schedule == given.schedule
      and result.tail == settings.tail
  }

  // Only what's after --as-of is dropped. Without that, it's as of the last order or return.
  claim if succeeds and settings.cutoff is some(end) {
    result.as_of == end and are_as_of(result.books.orders, given.orders, end)
  }

  claim if succeeds and settings.cutoff is none {
    result.books.orders == given.orders
      and given.orders.all(order => not order.is_active_after(day_of(result.as_of)))
      and given.orders.any(order => order.is_active_after(day_of(result.as_of) - 1))
  }

  // The forecast learns only from what's kept.
  claim if succeeds {
    result.forecast
      == forecast.learn(result.books.orders, given.codes.size, result.as_of, settings.return_days)
  }

  // Just the segments that the orders cover are ranked, and each of them once.
  spec segments = given.schedule.segments
  claim if succeeds {
    result.aired.map(each => Int(each.position)) == range_list(0, segments.size).filter(
      at => is_covered(segments[at], given.orders, settings.tail, settings.cutoff, settings.now)
    )
  }

  // Nothing is judged while it can still earn orders, or today on orders that stop short of it.
  claim if succeeds {
    every each in result.aired {
      last_second = each.segment.end + settings.tail - 1
      last_second <= settings.now
        and if day_of(last_second) == day_of(settings.now) {
          given.orders.any(order => order.placed >= last_second)
        }
    }
  }

  covered = Coverage(books.orders, settings.cutoff, settings.now) else {
    by_then = if settings.cutoff is some(end) { " by {korean_time.date_text(end)}" } else { "" }
    fail Mistake { file: orders_file, message: "there are no orders{by_then}" }
  }

  as_of = settings.cutoff else last_active(books.orders)
  drop_after(edit books.orders, as_of)
  learned = forecast.learn(books.orders, books.codes.size, as_of, settings.return_days)
  posted = ledger.post(books.orders, books.codes, books.schedule, settings.tail, learned)
  aired = covered.select(books.schedule.segments, books.codes, posted.by_segment, settings.tail)
  Analysis {
    books,
    as_of,
    tail: settings.tail,
    forecast: learned,
    ledger: posted,
    aired: proof_only(aired),
    ranking: ranking.rank(aired),
  }
}

// Whatever `same_as` says, each order has the same credit and earns the same.
pub proof fn same_as_is_ignored(a: Books, b: Books, settings: Settings) {
  require a.orders == b.orders, a.schedule == b.schedule, a.codes.size == b.codes.size
  require every at in 0..a.codes.size { a.codes[at].terms == b.codes[at].terms }

  claim if analyze(a, settings) returns first and analyze(b, settings) returns second {
    first.books.orders == second.books.orders
      and first.ledger.credits == second.ledger.credits
      and every order in first.books.orders {
        every figure: Figure {
          journal_of(first.books, first.tail, first.forecast).share(figure, order)
            == journal_of(second.books, second.tail, second.forecast).share(figure, order)
        }
      }
  }
}

fn Analysis.notes_on_unranked(self, cutoff: Time?) -> List<Text> {
  segments = @books.schedule.segments
  left_out = segments.count(segment => cutoff is some(end) and segment.end + @tail - 1 > end)
  uncovered = segments.size - @ranking.segments.size - left_out
  var notes = List<Text>()
  if uncovered > 0 {
    notes.push(not_ranked(uncovered, "{orders_file} doesn't cover the whole airtime and tail"))
  }

  if left_out > 0 {
    notes.push(not_ranked(left_out, "--as-of leaves out some of the airtime or tail"))
  }

  notes
}

fn not_ranked(segments: Int, reason: Str) -> Text {
  "{segments.with_noun("segment isn't", "segments aren't")} ranked, as {reason}"
}

// When each ranked segment began, of those that aired only on days with no orders at all.
fn Analysis.starts_in_gaps(self) -> List<Time> {
  var selling_days = Set<Int>()
  for order in @books.orders { selling_days.add(korean_time.day_number(order.placed)) }
  @ranking.segments.filter_map(standing => {
    segment = @books.schedule.segments[standing.id]
    for day in korean_time.day_number(segment.start)..=korean_time.day_number(segment.end - 1) {
      if selling_days.has(day) { return none }
    }

    some(segment.start)
  })
}

fn Analysis.notes_on_missing_returns(self, return_days: Size) -> List<Text> {
  if @books.orders.all(order => order.returns.is_empty()) {
    return [
      "none of the orders has come back, so no returns are expected. "
        + "If {returns_file} is incomplete, the ranking is wrong",
    ]
  }

  var notes = List<Text>()
  signs = missing_returns.find(@books, @forecast, return_days)
  if signs.gap is some(gap) {
    notes.push(
      "nothing came back from {korean_time.date_text(gap.first)} to "
        + "{korean_time.date_text(gap.last)}, though returns were due. "
        + "If {returns_file} starts late or has a gap, returns are too low"
    )
  }

  if signs.stop is some(stop) {
    date = korean_time.date_text(stop.day)
    arrived = if stop.arrived == 0 { "none" } else { "only {stop.arrived.with_commas()}" }
    notes.push(
      "about {"{stop.due}".with_commas()} units were due back after {date}, but {arrived} came "
        + "back within --return-days. If {returns_file} stops there, or a later date is mistyped, "
        + "returns are too low: use --as-of {date}"
    )
  }

  notes
}

// True if the order is background demand, on a day when nothing is on air at any moment.
spec fn Analysis.is_off_air(self, order: Order) -> Bool {
  @books.schedule.earner(order.code, order.placed, @tail) is none
    and not @books.schedule.segments.any(
      segment => day_of(segment.start) <= day_of(order.placed) <= day_of(segment.end - 1)
    )
}

// The end of each day that has background orders and nothing on air.
fn Analysis.days_off_air(self) -> Set<Time> {
  claim every order in @books.orders {
    if @is_off_air(order) { result.has(korean_time.end_of_day(order.placed)) }
  }

  claim every day in result {
    @books.orders.any(order => @is_off_air(order) and day == korean_time.end_of_day(order.placed))
  }

  var days = Set<Time>()
  for at, order in @books.orders {
    if @ledger.credits[at] is none and not @books.schedule.airs_on_day_of(order.placed) {
      days.add(korean_time.end_of_day(order.placed))
    }
  }

  days
}

// What a scheduler should know before trusting the figures.
pub fn Analysis.notes(self, settings: Settings) -> List<Text> {
  // A day with background orders and nothing on air is never passed over.
  claim if @books.orders.any(order => @is_off_air(order)) {
    result.any(note => note.ends_with("has a gap or stops early, the ranking is wrong"))
  }

  var notes = @notes_on_unranked(settings.cutoff)
  in_gaps = @starts_in_gaps()
  if in_gaps.min() is some(first) {
    segments = in_gaps.size.with_noun("ranked segment", "ranked segments")
    notes.push(
      "{segments} aired on days with no orders at all, first on {korean_time.date_text(first)}. "
        + "If {orders_file} has a gap or a mistyped date, the ranking is wrong"
    )
  }

  off_air = @days_off_air()
  if off_air.keys().min() is some(first) {
    days = off_air.size.with_noun("day has", "days have")
    notes.push(
      "{days} orders but no segment on air, first on {korean_time.date_text(first)}. "
        + "If {schedule_file} has a gap or stops early, the ranking is wrong"
    )

    // This is the note that the claim asks for.
    prove notes[notes.size - 1].ends_with("has a gap or stops early, the ranking is wrong")
  }

  if @ranking.products.size == 1 {
    notes.push("only one product is ranked, so there's no slot average to rank it against")
  }

  if not @books.headings.has(:return_cost) {
    notes.push(
      "{margins_file} has no return_cost column, so returns are taken to cost nothing to handle"
    )
  }

  for column in OptionalColumn.all {
    heading = @books.headings.near_misses.get(column) else continue
    notes.push(
      "{column.file} has a column \"{heading}\" that's ignored. "
        + "If it's meant as {column.name}, rename it"
    )
  }

  if @forecast.days < settings.return_days {
    age = (@forecast.days + 1).with_noun("day", "days")
    notes.push(
      "expected returns are too low: fewer than {forecast.min_orders} orders are {age} "
        + "old, so returns that take that long can't be forecast"
    )
  }

  if korean_time.day_number(@as_of) == korean_time.day_number(settings.now) {
    yesterday = korean_time.date_text(settings.now - korean_time.day)
    notes.push("today isn't over, so expected returns may be too low: use --as-of {yesterday}")
  }

  notes.append(@notes_on_missing_returns(settings.return_days))
  late =
    @books.orders.sum(order => order.returns.count(back => back.days_after > settings.return_days))
  if late > 0 {
    returns = late.with_noun("return", "returns")
    notes.push(
      "{returns} took longer than --return-days {settings.return_days}. "
        + "Those count as actual returns, but no more like them are expected"
    )
  }

  if @books.unmatched_returns > 0 {
    rows = @books.unmatched_returns.with_noun("row", "rows")
    notes.push("left out {rows} of {returns_file}, with no matching order in {orders_file}")
  }

  notes
}
