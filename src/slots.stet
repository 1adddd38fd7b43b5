// What an hour and weekday usually earn, leaving out the product that's being judged.
import ./korean_time
import ./rounding { divide, nearest }
import ./sales { ProductId }
import ./schedule { Segment }

// The part of a segment that falls in one hour of the clock. `hour` counts from the start of 1970,
// and `rate` is the whole segment's profit in won per minute.
pub data Airing { product: ProductId, hour: Int, seconds: Seconds, rate: i128 }
type Seconds = Int where 1 <= it <= korean_time.hour

// The hours of the clock in which a segment is on air.
pub spec fn hours_of(segment: Segment) -> List<Int> {
  range_list(segment.start.floor_div(3600), (segment.end - 1).floor_div(3600) + 1)
}

pub spec fn seconds_in(segment: Segment, hour: Int) -> Int {
  min(segment.end, (hour + 1) * 3600) - max(segment.start, hour * 3600)
}

// There's an airing for each of the segment's hours, with the seconds that fall in that hour.
pub spec fn is_cut_from(airings: [Airing], segment: Segment, product: Int, rate: Int) -> Bool {
  airings.size == hours_of(segment).size and every at, airing in airings {
    airing.product == product
      and airing.rate == rate
      and airing.hour == hours_of(segment)[at]
      and airing.seconds == seconds_in(segment, airing.hour)
  }
}

pub fn airings_of(segment: Segment, product: ProductId, rate: i128) -> List<Airing> {
  // They cover the segment's airtime, and carry its product, by which an average leaves them out.
  claim result.sum(airing => Int(airing.seconds)) == segment.end - segment.start
  claim every airing in result { airing.product == product and airing.rate == rate }

  claim is_cut_from(result, segment, product, rate)

  var airings = List<Airing>(), from: Int = segment.start
  while from < segment.end {
    spec first_hour = segment.start.floor_div(3600)

    invariant from
      == if airings.is_empty() {
        segment.start
      } else {
        min((first_hour + airings.size) * 3600, segment.end)
      }

    hour = from.floor_div(korean_time.hour)
    until = min((hour + 1) * korean_time.hour, segment.end)
    airings.push(Airing { product, hour, seconds: until - from, rate })
    from = until
  }

  airings
}

// Which hours make up a slot: those that are a multiple of `period` hours apart. Each one stands in
// for the one above, where the other products have less than that one's `min_seconds` in it.
pub table Basis | period: Int | min_seconds: Int | label: Str {
  weekday_hour  | 168         | 600              | "weekday and hour"
  hour          | 24          | 600              | "hour only"
  channel       | 1           | 1                | "whole channel"
}

pub fn Basis.slot(self, hour: Int) -> Int { hour.floor_mod(@period) }

// Says by the clock and the calendar when two hours are in one slot, as a check on the periods.
pub spec fn Basis.joins(self, a: Int, b: Int) -> Bool {
  is_same_hour = a.floor_mod(24) == b.floor_mod(24)
  is_same_weekday = a.floor_div(24).floor_mod(7) == b.floor_div(24).floor_mod(7)
  match self {
    :weekday_hour => is_same_weekday and is_same_hour
    :hour => is_same_hour
    :channel => true
  }
}

pub proof fn slots_follow_the_calendar(basis: Basis, a: Int, b: Int) {
  claim (basis.slot(a) == basis.slot(b)) == basis.joins(a, b)
}

// How long a segment is on air in the slot that has this hour.
pub spec fn seconds_in_slot(segment: Segment, basis: Basis, hour: Int) -> Int {
  claim result >= 0 and if basis is :channel { result > 0 }

  hours_of(segment).sum(own => if basis.joins(own, hour) { seconds_in(segment, own) } else { 0 })
}

// Airtime, and the sum of its rates for each second.
data Total { seconds: Int = 0, weighted: i128 = 0 }

// The totals of every slot of one basis. Taking a product's own from everyone's leaves its rivals'.
type Pool {
  basis: Basis,
  airings: ProofOnly<List<Airing>> = proof_only([]),
  everyone: Map<Int, Total> = Map(),
  own: Map<(Int, Int), Total> = Map(),
}
  claim every product: Int, slot: Int {
    (@everyone.get(slot) else Total {}).seconds - (@own.get((product, slot)) else Total {}).seconds
      == rival_seconds(@airings, product, @basis, slot)
  }
  claim every product: Int, slot: Int {
    (@everyone.get(slot) else Total {}).weighted
        - (@own.get((product, slot)) else Total {}).weighted
      == rival_weighted(@airings, product, @basis, slot)
  }

spec fn is_rival(airing: Airing, product: Int, basis: Basis, slot: Int) -> Bool {
  airing.product != product and basis.slot(airing.hour) == slot
}

pub spec fn rival_seconds(airings: [Airing], product: Int, basis: Basis, slot: Int) -> Int {
  airings.sum(each => if is_rival(each, product, basis, slot) { Int(each.seconds) } else { 0 })
}

pub spec fn rival_weighted(airings: [Airing], product: Int, basis: Basis, slot: Int) -> Int {
  airings.sum(each => if is_rival(each, product, basis, slot) {
    each.rate * each.seconds
  } else {
    0
  })
}

// A segment adds its airtime to the slots of every product but its own.
pub proof fn rivals_in_segment(
  airings: [Airing],
  segment: Segment,
  product: Int,
  rate: Int,
  judged: Airing,
  basis: Basis,
) {
  require is_cut_from(airings, segment, product, rate)

  spec slot = basis.slot(judged.hour)
  spec seconds = if product == judged.product {
    0
  } else {
    seconds_in_slot(segment, basis, judged.hour)
  }

  claim rival_seconds(airings, judged.product, basis, slot) == seconds
  claim rival_weighted(airings, judged.product, basis, slot) == rate * seconds

  prove every airing in airings {
    (basis.slot(airing.hour) == slot) == basis.joins(airing.hour, judged.hour)
  }

  sum_scaled(
    airings,
    rate,
    each => if is_rival(each, judged.product, basis, slot) { Int(each.seconds) } else { 0 },
    each => if is_rival(each, judged.product, basis, slot) { each.rate * each.seconds } else { 0 },
  )
}

fn Total.add(edit self, airing: Airing) {
  @seconds += airing.seconds
  @weighted += airing.rate * airing.seconds
}

fn Pool.add(edit self, airing: Airing) {
  claim @airings == old @airings + [airing] and @basis == old @basis

  slot = @basis.slot(airing.hour)
  @everyone.get_or_insert(slot, Total {}).add(airing)
  @own.get_or_insert((airing.product, slot), Total {}).add(airing)
  @airings = proof_only(@airings + [airing])
}

fn Pool.new(basis: Basis, airings: [Airing]) -> Pool {
  claim result.basis == basis and result.airings == airings

  var pool = Pool { basis }
  for airing in airings { pool.add(airing) }
  pool
}

// What a slot usually earns, in won per minute.
pub data Usual { basis: Basis, rate: i128 }

// True if `rate` is the average of the other products' airtime in the slot, to the nearest won.
pub spec fn is_rival_average(usual: Usual, airings: [Airing], judged: Airing) -> Bool {
  slot = usual.basis.slot(judged.hour)
  seconds = rival_seconds(airings, judged.product, usual.basis, slot)
  weighted = rival_weighted(airings, judged.product, usual.basis, slot)
  seconds > 0 and usual.rate == nearest(weighted, seconds)
}

pub spec fn has_enough_rivals(airings: [Airing], judged: Airing, basis: Basis) -> Bool {
  rival_seconds(airings, judged.product, basis, basis.slot(judged.hour)) >= basis.min_seconds
}

fn Pool.usual(self, judged: Airing) -> Usual? {
  claim (result is not none) == has_enough_rivals(@airings, judged, @basis)
  claim if result is some(usual) {
    usual.basis == @basis and is_rival_average(usual, @airings, judged)
  }

  slot = @basis.slot(judged.hour)
  everyone = @everyone.get(slot) else Total {}
  own = @own.get((judged.product, slot)) else Total {}
  seconds = everyone.seconds - own.seconds
  if seconds < @basis.min_seconds { return none }
  rate = divide(everyone.weighted - own.weighted, seconds)
  Usual { basis: @basis, rate }
}

// The totals of every slot of every basis.
pub type Averages {
  pub readonly airings: ProofOnly<List<Airing>>,
  week: Pool,
  day: Pool,
  channel: Pool,
}
  claim @week.basis == :weekday_hour and @day.basis == :hour and @channel.basis == :channel
  claim @week.airings == @airings and @day.airings == @airings and @channel.airings == @airings

pub fn Averages.new(airings: [Airing]) -> Averages {
  claim result.airings == airings

  Averages {
    airings: proof_only(airings),
    week: Pool(:weekday_hour, airings),
    day: Pool(:hour, airings),
    channel: Pool(:channel, airings),
  }
}

// Returns what an airing's slot usually earns, or none if no other product has aired at all.
pub fn Averages.usual(self, judged: Airing) -> Usual? {
  // It's the average of the other products alone, and they have enough airtime in the slot.
  claim if result is some(usual) {
    is_rival_average(usual, @airings, judged) and has_enough_rivals(@airings, judged, usual.basis)
  }

  // It's for that hour and weekday if it can be, and otherwise for the narrowest basis that can.
  claim every basis: Basis {
    if has_enough_rivals(@airings, judged, basis) {
      result is some(usual) and usual.basis.period >= basis.period
    }
  }

  @week.usual(judged) else @day.usual(judged) else @channel.usual(judged)
}
