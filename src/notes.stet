// The notes that follow a report, on what a scheduler should know before trusting its figures.
import ./analysis { Analysis }
import ./forecast { min_orders }
import ./input { Headings, OptionalColumn, margins_file, orders_file, returns_file, schedule_file }
import ./korean_time { Time, date_text, day_of }
import ./missing_returns { Signs }
import ./report { View }
import ./sales { Order }

// This lists every note, in the order in which they're printed.
pub fn for_report(found: Analysis, view: View) -> List<Text> {
  // A day with background orders and nothing on air is never passed over.
  claim if found.books.orders.any(order => is_off_air(order, found)) {
    on_days_off_air(found) is some(note) and result.has(note)
  }

  headings = found.books.headings
  signs = missing_returns.find(found.books, found.forecast, found.settings.return_days)
  var notes = List<Text>()
  add(edit notes, on_uncovered_segments(found))
  add(edit notes, on_segments_past_cutoff(found))
  add(edit notes, on_days_without_orders(found))
  add(edit notes, on_days_off_air(found))
  add(edit notes, on_lone_product(found))
  add(edit notes, on_missing_return_cost(headings))
  notes.append(on_near_misses(headings))
  add(edit notes, on_short_history(found))
  add(edit notes, on_unfinished_day(found))
  add(edit notes, on_no_returns(signs))
  add(edit notes, on_gap_in_returns(signs))
  add(edit notes, on_returns_that_stop(signs))
  add(edit notes, on_late_returns(found))
  add(edit notes, on_unmatched_returns(found))
  if view is :fees { add(edit notes, on_missing_fee(headings)) }
  notes
}

fn add(edit notes: List<Text>, take note: Text?) {
  if take note is some(text) { notes.push(text) }
}

// Every report has all of the products report's notes.
pub proof fn no_report_drops_a_note(found: Analysis, view: View) {
  claim if for_report(found, :products) returns usual and for_report(found, view) returns shown {
    every note in usual { shown.has(note) }
  }
}

fn segments_past_cutoff(found: Analysis) -> Int {
  cutoff = found.settings.cutoff else return 0
  found.books.schedule.segments.count(segment => segment.end + found.settings.tail - 1 > cutoff)
}

fn not_ranked(segments: Int, reason: Str) -> Text? {
  if segments == 0 { return none }
  "{segments.with_noun("segment isn't", "segments aren't")} ranked, as {reason}"
}

fn on_uncovered_segments(found: Analysis) -> Text? {
  unranked = found.books.schedule.segments.size - found.ranking.segments.size
  uncovered = unranked - segments_past_cutoff(found)
  not_ranked(uncovered, "{orders_file} doesn't cover the whole airtime and tail")
}

fn on_segments_past_cutoff(found: Analysis) -> Text? {
  not_ranked(segments_past_cutoff(found), "--as-of leaves out some of the airtime or tail")
}

// When each ranked segment began, of those that aired only on days with no orders at all.
fn starts_in_gaps(found: Analysis) -> List<Time> {
  var selling_days = Set<Int>()
  for order in found.books.orders { selling_days.add(korean_time.day_number(order.placed)) }
  found.ranking.segments.filter_map(standing => {
    segment = found.books.schedule.segments[standing.id]
    for day in korean_time.day_number(segment.start)..=korean_time.day_number(segment.end - 1) {
      if selling_days.has(day) { return none }
    }

    some(segment.start)
  })
}

fn on_days_without_orders(found: Analysis) -> Text? {
  starts = starts_in_gaps(found)
  first = try starts.min()
  segments = starts.size.with_noun("ranked segment", "ranked segments")
  "{segments} aired on days with no orders at all, first on {date_text(first)}. "
    + "If {orders_file} has a gap or a mistyped date, the ranking is wrong"
}

// True if the order is background demand, on a day when nothing is on air at any moment.
spec fn is_off_air(order: Order, found: Analysis) -> Bool {
  found.books.schedule.earner(order.code, order.placed, found.settings.tail) is none
    and not found.books.schedule.segments.any(
      segment => day_of(segment.start) <= day_of(order.placed) <= day_of(segment.end - 1)
    )
}

// The end of each day that has background orders and nothing on air.
fn days_off_air(found: Analysis) -> Set<Time> {
  claim every order in found.books.orders {
    if is_off_air(order, found) { result.has(korean_time.end_of_day(order.placed)) }
  }

  claim every day in result {
    found.books.orders.any(
      order => is_off_air(order, found) and day == korean_time.end_of_day(order.placed)
    )
  }

  var days = Set<Time>()
  for at, order in found.books.orders {
    if found.ledger.credits[at] is none and not found.books.schedule.airs_on_day_of(order.placed) {
      days.add(korean_time.end_of_day(order.placed))
    }
  }

  days
}

const check_the_schedule = "has a gap or stops early, the ranking is wrong"

fn on_days_off_air(found: Analysis) -> Text? {
  claim (result is not none) == found.books.orders.any(order => is_off_air(order, found))
  claim if result is some(note) { note.ends_with(check_the_schedule) }

  off_air = days_off_air(found)
  first = try off_air.keys().min()
  days = off_air.size.with_noun("day has", "days have")
  "{days} orders but no segment on air, first on {date_text(first)}. "
    + "If {schedule_file} {check_the_schedule}"
}

fn on_lone_product(found: Analysis) -> Text? {
  if found.ranking.products.size != 1 { return none }
  "only one product is ranked, so there's no slot average to rank it against"
}

fn on_missing_return_cost(headings: Headings) -> Text? {
  if headings.has(:return_cost) { return none }
  "{margins_file} has no return_cost column, so returns are taken to cost nothing to handle"
}

fn on_near_misses(headings: Headings) -> List<Text> {
  OptionalColumn.all.filter_map(column => {
    heading = try headings.near_misses.get(column)
    some(
      "{column.file} has a column \"{heading}\" that's ignored. "
        + "If it's meant as {column.name}, rename it"
    )
  })
}

fn on_short_history(found: Analysis) -> Text? {
  if found.forecast.days >= found.settings.return_days { return none }
  age = (found.forecast.days + 1).with_noun("day", "days")
  "expected returns are too low: fewer than {min_orders} orders are {age} old, "
    + "so returns that take that long can't be forecast"
}

fn on_unfinished_day(found: Analysis) -> Text? {
  now = found.settings.now
  if korean_time.day_number(found.as_of) != korean_time.day_number(now) { return none }
  yesterday = date_text(now - korean_time.day)
  "today isn't over, so expected returns may be too low: use --as-of {yesterday}"
}

fn on_no_returns(signs: Signs) -> Text? {
  if not signs.has_no_returns { return none }
  "none of the orders has come back, so no returns are expected. "
    + "If {returns_file} is incomplete, the ranking is wrong"
}

fn on_gap_in_returns(signs: Signs) -> Text? {
  gap = try signs.gap
  "nothing came back from {date_text(gap.first)} to {date_text(gap.last)}, though returns were due. "
    + "If {returns_file} starts late or has a gap, returns are too low"
}

fn on_returns_that_stop(signs: Signs) -> Text? {
  stop = try signs.stop
  date = date_text(stop.day)
  arrived = if stop.arrived == 0 { "none" } else { "only {stop.arrived.with_commas()}" }
  "about {"{stop.due}".with_commas()} units were due back after {date}, but {arrived} came "
    + "back within --return-days. If {returns_file} stops there, or a later date is mistyped, "
    + "returns are too low: use --as-of {date}"
}

fn on_late_returns(found: Analysis) -> Text? {
  return_days = found.settings.return_days
  late = found.books.orders.sum(order => order.returns.count(back => back.days_after > return_days))
  if late == 0 { return none }
  "{late.with_noun("return", "returns")} took longer than --return-days {return_days}. "
    + "Those count as actual returns, but no more like them are expected"
}

fn on_unmatched_returns(found: Analysis) -> Text? {
  if found.books.unmatched_returns == 0 { return none }
  rows = found.books.unmatched_returns.with_noun("row", "rows")
  "left out {rows} of {returns_file}, with no matching order in {orders_file}"
}

fn on_missing_fee(headings: Headings) -> Text? {
  if headings.has(:fee) { return none }
  "{schedule_file} has no fee column, so no fees are counted"
}
