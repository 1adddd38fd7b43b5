// What an hour and weekday usually earn, leaving out the product that's being judged.
import ./korean_time
import ./rounding { divide }
import ./schedule { ProductId, Segment }

// The part of a segment that falls in one hour of the clock. `hour` counts from the start of 1970,
// and `rate` is the whole segment's profit in won per minute.
pub data Airing { product: ProductId, hour: Int, seconds: Seconds, rate: i128 }
type Seconds = Int where 1 <= it <= korean_time.hour

pub fn airings_of(segment: Segment, rate: i128) -> List<Airing> {
  // They cover the segment's airtime, and carry its product, by which an average leaves them out.
  claim result.sum(airing => Int(airing.seconds)) == segment.end - segment.start
  claim every airing in result { airing.product == segment.product and airing.rate == rate }

  var airings = List<Airing>(), from: Int = segment.start
  while from < segment.end {
    hour = from.floor_div(korean_time.hour)
    until = min((hour + 1) * korean_time.hour, segment.end)
    airings.push(Airing { product: segment.product, hour, seconds: until - from, rate })
    from = until
  }

  airings
}

// Which hours make up a slot: those that are a multiple of `period` hours apart. Each one stands in
// for the one above, where no other product has aired in that.
pub table Basis | period: Int | label: Str {
  weekday_hour  | 168         | "weekday and hour"
  hour          | 24          | "hour only"
  channel       | 1           | "whole channel"
}

fn Basis.slot(self, hour: Int) -> Int { hour.floor_mod(@period) }

// Airtime, and the sum of its rates for each second.
data Total { seconds: Int = 0, weighted: i128 = 0 }

// The totals of every slot of one basis. Taking a product's own from everyone's leaves its rivals'.
type Pool {
  basis: Basis,
  airings: ProofOnly<List<Airing>> = proof_only([]),
  everyone: Map<Int, Total> = Map(),
  own: Map<(Int, Int), Total> = Map(),
}
  claim every product: Int, slot: Int {
    (@everyone.get(slot) else Total {}).seconds - (@own.get((product, slot)) else Total {}).seconds
      == rival_seconds(@airings, product, @basis, slot)
  }
  claim every product: Int, slot: Int {
    (@everyone.get(slot) else Total {}).weighted
        - (@own.get((product, slot)) else Total {}).weighted
      == rival_weighted(@airings, product, @basis, slot)
  }

spec fn is_rival(airing: Airing, product: Int, basis: Basis, slot: Int) -> Bool {
  airing.product != product and basis.slot(airing.hour) == slot
}

spec fn rival_seconds(airings: [Airing], product: Int, basis: Basis, slot: Int) -> Int {
  airings.sum(each => if is_rival(each, product, basis, slot) { Int(each.seconds) } else { 0 })
}

spec fn rival_weighted(airings: [Airing], product: Int, basis: Basis, slot: Int) -> Int {
  airings.sum(each => if is_rival(each, product, basis, slot) {
    each.rate * each.seconds
  } else {
    0
  })
}

fn Total.add(edit self, airing: Airing) {
  @seconds += airing.seconds
  @weighted += airing.rate * airing.seconds
}

fn Pool.add(edit self, airing: Airing) {
  claim @airings == old @airings + [airing] and @basis == old @basis

  slot = @basis.slot(airing.hour)
  @everyone.get_or_insert(slot, Total {}).add(airing)
  @own.get_or_insert((airing.product, slot), Total {}).add(airing)
  @airings = proof_only(@airings + [airing])
}

fn Pool.new(basis: Basis, airings: [Airing]) -> Pool {
  claim result.basis == basis and result.airings == airings

  var pool = Pool { basis }
  for airing in airings { pool.add(airing) }
  pool
}

// What a slot usually earns, in won per minute.
pub data Usual { basis: Basis, rate: i128 }

// True if `rate` is the average of the other products' airtime in the slot, to the nearest won.
spec fn is_rival_average(usual: Usual, airings: [Airing], judged: Airing) -> Bool {
  slot = usual.basis.slot(judged.hour)
  seconds = rival_seconds(airings, judged.product, usual.basis, slot)
  weighted = rival_weighted(airings, judged.product, usual.basis, slot)
  seconds > 0 and -seconds <= 2 * (usual.rate * seconds - weighted) <= seconds
}

spec fn has_rivals(airings: [Airing], judged: Airing, basis: Basis) -> Bool {
  rival_seconds(airings, judged.product, basis, basis.slot(judged.hour)) > 0
}

fn Pool.usual(self, judged: Airing) -> Usual? {
  claim (result is not none) == has_rivals(@airings, judged, @basis)
  claim if result is some(usual) {
    usual.basis == @basis and is_rival_average(usual, @airings, judged)
  }

  slot = @basis.slot(judged.hour)
  everyone = @everyone.get(slot) else Total {}
  own = @own.get((judged.product, slot)) else Total {}
  seconds = everyone.seconds - own.seconds
  if seconds <= 0 { return none }
  rate = divide(everyone.weighted - own.weighted, seconds)
  Usual { basis: @basis, rate }
}

// The totals of every slot of every basis.
pub type Averages {
  pub readonly airings: ProofOnly<List<Airing>>,
  week: Pool,
  day: Pool,
  channel: Pool,
}
  claim @week.basis == :weekday_hour and @day.basis == :hour and @channel.basis == :channel
  claim @week.airings == @airings and @day.airings == @airings and @channel.airings == @airings

pub fn Averages.new(airings: [Airing]) -> Averages {
  claim result.airings == airings

  Averages {
    airings: proof_only(airings),
    week: Pool(:weekday_hour, airings),
    day: Pool(:hour, airings),
    channel: Pool(:channel, airings),
  }
}

// Returns what an airing's slot usually earns, or none if no other product has aired at all.
pub fn Averages.usual(self, judged: Airing) -> Usual? {
  // It's the average of the other products alone.
  claim if result is some(usual) { is_rival_average(usual, @airings, judged) }

  // It's for that hour and weekday if it can be, and otherwise for the narrowest basis that can.
  claim every basis: Basis {
    if has_rivals(@airings, judged, basis) {
      result is some(usual) and usual.basis.period >= basis.period
    }
  }

  @week.usual(judged) else @day.usual(judged) else @channel.usual(judged)
}
