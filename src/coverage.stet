// Decides which segments the orders cover, and so which can be ranked.
import ./korean_time { Time, day_of }
import ./ledger { Tally }
import ./ranking { Aired }
import ./sales { Code, Order, main_code }
import ./schedule { Segment, Tail }

// NOTES.md's rule for which segments are ranked.
pub spec fn is_covered(
  segment: Segment,
  orders: [Order],
  tail: Int,
  cutoff: Time?,
  now: Time,
) -> Bool {
  last_second = segment.end + tail - 1
  orders.any(order => day_of(order.placed) <= day_of(segment.start))
    and orders.any(order => order.placed < segment.end)
    and last_second <= min(cutoff else now, now)
    and if cutoff is not none and day_of(last_second) < day_of(now) {
      orders.any(order => day_of(last_second) <= day_of(order.placed))
    } else {
      orders.any(order => last_second <= order.placed)
    }
}

// The time for which the file is taken to have every order. A schedule usually runs on past that,
// and a segment whose orders are missing would look like a failure and drag its slot down.
pub type Coverage { first_order: Time, until: Time }

// Returns none if there are no orders by the cutoff.
pub fn Coverage.new(orders: [Order], cutoff: Time?, now: Time) -> Coverage? {
  claim (result is not none) == orders.any(order => order.placed <= (cutoff else order.placed))
  claim if result is some(coverage) {
    every segment: Segment, tail: Tail {
      coverage.has(segment, tail) == is_covered(segment, orders, tail, cutoff, now)
    }
  }

  first_order = (try orders.min_by(order => order.placed)).placed
  last_order = (try orders.max_by(order => order.placed)).placed
  end = cutoff else return Coverage { first_order, until: min(last_order, now) }
  if end < first_order { return none }

  // A date vouches for the rest of the last order's day, but only once that day is over.
  is_day_over = korean_time.end_of_day(last_order) < now
  until = if is_day_over { korean_time.end_of_day(last_order) } else { min(last_order, now) }
  Coverage { first_order, until: min(until, end) }
}

fn Coverage.has(self, segment: Segment, tail: Tail) -> Bool {
  korean_time.day_number(segment.start) >= korean_time.day_number(@first_order)
    and segment.end > @first_order
    and segment.end + tail - 1 <= @until
}

pub fn Coverage.select(
  self,
  segments: [Segment],
  codes: [Code],
  tallies: [Tally],
  tail: Tail,
) -> List<Aired> {
  claim result.map(each => Int(each.position))
    == range_list(0, segments.size).filter(at => @has(segments[at], tail))
  claim every each in result {
    segments.get(each.position) == each.segment and tallies.get(each.position) == each.tally
  }

  claim every each in result { each.product == main_code(codes, each.segment.code) }

  var aired = List<Aired>()
  for position, segment in segments {
    if @has(segment, tail) {
      product = codes[segment.code].same_as else segment.code
      aired.push(Aired { position, segment, product, tally: tallies[position] })
    }
  }

  aired
}
