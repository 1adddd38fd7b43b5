// Ranks segments and products by expected profit per minute, against what their slots usually earn.
part ranking_rules

import ./korean_time { minute }
import ./ledger { Figure, Tally }
import ./rounding { divide, nearest }
import ./sales { ProductId }
import ./schedule { Segment }
import ./slots { Airing, Averages, Basis, Usual, hours_of, seconds_in, seconds_in_slot }

// A segment, or all of one product's segments. `id` is the segment's position or a ProductId.
pub data Standing {
  id: Size,
  tally: Tally,
  fees: i128,
  seconds: Int,
  rate: i128,     // expected profit in won per minute
  usual: Usual?,  // with the widest basis that any of its airtime needed
}

// Expected profit, with fees.
pub fn Standing.profit(self) -> i128 { @tally.profit() + @fees }

// How many won a minute it earns above its slots.
pub fn Standing.lift(self) -> i128? { @rate - (try @usual).rate }

pub fn Standing.paid_per_hour(self) -> i128 { divide(@fees * korean_time.hour, @seconds) }

// The fee for each hour at which it would match its slots, rounded up to a won.
pub fn Standing.needed_per_hour(self) -> i128? {
  require @seconds >= 1
  claim (result is none) == (@usual is none)

  // With that fee it earns as much as its slots do, and with a won less for each hour it doesn't.
  claim if result is some(fee) and @usual is some(usual) {
    sales = @tally.margin - @tally.actual_loss - @tally.expected_loss
    slots_earn = 60 * usual.rate * @seconds
    3600 * sales + (fee - 1) * @seconds < slots_earn <= 3600 * sales + fee * @seconds
  }

  slots_per_hour = 60 * (try @usual).rate
  shortfall = slots_per_hour * @seconds - @tally.profit() * korean_time.hour
  shortfall.div_round(@seconds, :ceiling)
}

pub data Ranking { products: List<Standing>, segments: List<Standing> }

// A segment that's ranked, with the product that its code belongs to, and what its orders earned.
pub data Aired { position: Size, segment: Segment, product: ProductId, tally: Tally }

fn per_minute(won: i128, seconds: Int) -> i128 { divide(won * minute, seconds) }

fn Aired.airings(self) -> List<Airing> {
  claim slots.is_cut_from(result, @segment, @product, @rate())

  profit = @tally.profit() + @segment.fee
  slots.airings_of(@segment, @product, per_minute(profit, @segment.end - @segment.start))
}

// For each product and slot, the airings have the same airtime and earnings as the segments.
spec fn are_airings_of(airings: [Airing], aired: [Aired]) -> Bool {
  every judged: Airing, basis: Basis {
    rivals = rivals_of(aired, judged.product)
    slot = basis.slot(judged.hour)
    slots.rival_seconds(airings, judged.product, basis, slot) == airtime(rivals, basis, judged.hour)
      and slots.rival_weighted(airings, judged.product, basis, slot)
        == earnings(rivals, basis, judged.hour)
  }
}

proof fn one_more_segment(airings: [Airing], aired: [Aired], cut: [Airing], next: Aired) {
  require are_airings_of(airings, aired),
    slots.is_cut_from(cut, next.segment, next.product, next.rate())
  claim are_airings_of(airings + cut, aired + [next])

  prove every judged: Airing, basis: Basis {
    rivals = rivals_of(aired + [next], judged.product)
    slot = basis.slot(judged.hour)
    slots.rival_seconds(airings + cut, judged.product, basis, slot)
        == airtime(rivals, basis, judged.hour)
      and slots.rival_weighted(airings + cut, judged.product, basis, slot)
        == earnings(rivals, basis, judged.hour)
  } by {
    slots.rivals_in_segment(cut, next.segment, next.product, next.rate(), judged, basis)
  }
}

// The slot averages of all the segments that are ranked.
type Channel { aired: ProofOnly<List<Aired>>, averages: Averages }
  claim are_airings_of(@averages.airings, @aired)

fn Channel.new(aired: [Aired]) -> Channel {
  claim result.aired == aired

  var airings = List<Airing>()
  for done, each in aired {
    invariant are_airings_of(airings, aired[..done])

    cut = each.airings()
    proof one_more_segment(airings, aired[..done], cut, each)
    airings.append(cut)
  }

  Channel { aired: proof_only(aired), averages: Averages(airings) }
}

fn Channel.usual(self, judged: Airing) -> Usual? {
  spec rivals = rivals_of(@aired, judged.product)
  claim (result is none) == rivals.is_empty()
  claim if result is some(usual) {
    usual.basis == basis_for(rivals, judged.hour)
      and usual.rate == slot_average(rivals, judged.hour)
  }

  // Under 10 minutes of rivals never set it, unless that's all the channel has.
  claim if result is some(usual) {
    seconds = airtime(rivals, usual.basis, judged.hour)
    usual.rate == nearest(earnings(rivals, usual.basis, judged.hour), seconds)
      and (seconds >= 600 or seconds == airtime(rivals, :channel, judged.hour))
  }

  @averages.usual(judged)
}

// The running totals for one standing. `usual` adds up the slots' rates for each second.
data Score {
  tally: Tally = Tally {},
  fees: i128 = 0,
  seconds: Int = 0,
  usual: i128 = 0,
  basis: Basis? = none,
}

fn Score.add_airtime(edit self, seconds: Int, usual: Usual?) {
  @seconds += seconds
  slot = usual else return
  @usual += slot.rate * seconds
  if @basis is some(widest) and widest.period <= slot.basis.period { return }
  @basis = slot.basis
}

fn Score.add(edit self, aired: Aired, channel: Channel) {
  claim every figure: Figure {
    @tally.figure(figure) == (old @tally).figure(figure) + aired.tally.figure(figure)
  }

  claim @fees == old @fees + aired.segment.fee
  claim @seconds == old @seconds + aired.seconds()
  claim @usual == old @usual + usual_total(aired, channel.aired)
  claim (@basis is not none) == (old @basis is not none or has_rival(aired, channel.aired))
  claim if old @basis is some(was) { @basis is some(widest) and widest.period <= was.period }
  claim every basis: Basis {
    if needs_basis(aired, channel.aired, basis) {
      @basis is some(widest) and widest.period <= basis.period
    }
  }

  claim if @basis is some(widest) {
    @basis == old @basis or needs_basis(aired, channel.aired, widest)
  }

  @tally = @tally.plus(aired.tally)
  @fees += aired.segment.fee
  spec rivals = rivals_of(channel.aired, aired.product)
  spec hours = hours_of(aired.segment)
  airings = aired.airings()
  for done, airing in airings {
    invariant @seconds == old @seconds + airings[..done].sum(each => Int(each.seconds))
    invariant @usual
      == old @usual
        + hours[..done].sum(hour => slot_average(rivals, hour) * seconds_in(aired.segment, hour))

    // If there are rivals, the first hour already gives it a basis.
    invariant (@basis is not none)
      == (old @basis is not none or (done > 0 and not rivals.is_empty()))
    invariant if not rivals.is_empty() {
      every hour in hours[..done] {
        @basis is some(widest) and widest.period <= basis_for(rivals, hour).period
      }
    }

    @add_airtime(airing.seconds, channel.usual(airing))
  }
}

// Either all airtime has a slot average or none does, since the whole channel is the last resort.
fn Standing.new(id: Size, own: [Aired], channel: Channel) -> Standing {
  claim result.id == id and result.is_of(own, channel.aired)
  claim result.fees == own.sum(each => each.segment.fee)
  claim result.seconds == own.sum(each => each.seconds())

  var score = Score {}
  for done, aired in own {
    invariant score.tally.margin - score.tally.actual_loss - score.tally.expected_loss + score.fees
      == own[..done].sum(each => each.profit())
    invariant score.seconds == own[..done].sum(each => each.seconds())
    invariant score.usual == own[..done].sum(each => usual_total(each, channel.aired))

    score.add(aired, channel)
  }

  usual_rate = divide(score.usual, score.seconds)
  Standing {
    id,
    tally: score.tally,
    fees: score.fees,
    seconds: score.seconds,
    rate: per_minute(score.tally.profit() + score.fees, score.seconds),
    usual: score.basis.map(basis => Usual { basis, rate: usual_rate }),
  }
}

// With only one product on air there are no slot averages, and the plain rate gives the order.
fn merit(standing: Standing) -> i128 { standing.lift() else standing.rate }

fn best_first(standings: [Standing]) -> List<Standing> {
  claim is_permutation(result, standings)
  claim result.sum(row => row.fees) == standings.sum(row => row.fees)
  claim result.sum(row => row.seconds) == standings.sum(row => row.seconds)
  claim every later in 0..result.size {
    every earlier in 0..later { merit(result[earlier]) >= merit(result[later]) }
  }

  standings.sorted_by(standing => -merit(standing))
}

// Ties stay in the order in which they first aired.
pub fn rank(aired: [Aired]) -> Ranking {
  claim are_product_standings(result.products, aired)
  claim are_segment_standings(result.segments, aired)
  claim is_best_first(result.products) and is_best_first(result.segments)

  // No fee is lost or counted twice.
  claim result.products.sum(row => row.fees) == aired.sum(each => each.segment.fee)
  claim result.segments.sum(row => row.fees) == aired.sum(each => each.segment.fee)

  // Nor is any airtime, in the products report.
  claim result.products.sum(row => row.seconds) == aired.sum(each => each.seconds())

  channel = Channel(aired)
  by_product = aired.group_by(each => each.product)
  proof sum_by_groups(aired, each => each.product, by_product, each => each.segment.fee)
  products = by_product.map((id, own) => Standing(id, own, channel))
  prove products.sum(row => row.fees)
    == by_product.entry_list().sum(entry => entry.value.sum(each => each.segment.fee))
  proof sum_by_groups(aired, each => each.product, by_product, each => each.seconds())
  prove products.sum(row => row.seconds)
    == by_product.entry_list().sum(entry => entry.value.sum(each => each.seconds()))
  segments = aired.map(each => Standing(each.position, [each], channel))
  prove every at, each in aired { segments[at].fees == each.segment.fee }
  prove segments.sum(row => row.fees) == aired.sum(each => each.segment.fee)
  Ranking { products: best_first(products), segments: best_first(segments) }
}

// Nothing is ranked below something that beats its slots by less.
pub spec fn is_best_first(standings: [Standing]) -> Bool {
  every later in 0..standings.size {
    every earlier in 0..later {
      if standings[earlier].usual is some(above) and standings[later].usual is some(below) {
        standings[earlier].rate - above.rate >= standings[later].rate - below.rate
      }
    }
  }
}

// Each standing's place, from 1. Ties share a place, and one with no slot average has none.
pub fn places(standings: [Standing]) -> List<Int?> {
  claim result.size == standings.size
  claim every at, standing in standings { (result[at] is none) == (standing.usual is none) }
  claim if is_best_first(standings) and standings.all(each => each.usual is not none) {
    every at, standing in standings { result[at] == place_of(standing, standings) }
  }

  var all = List<Int?>(), place = 1
  for at, standing in standings {
    spec is_ranked = is_best_first(standings) and standings.all(each => each.usual is not none)

    invariant if is_ranked {
      every done in 0..at { all[done] == place_of(standings[done], standings) }
    }

    invariant if is_ranked {
      place == if at == 0 { 1 } else { place_of(standings[at - 1], standings) }
    }

    // Where a tie ends, all the rows above beat this one.
    prove if is_ranked and (at == 0 or standing.above_slots() != standings[at - 1].above_slots()) {
      place_of(standing, standings) == at + 1
    } by {
      prove every other in standings[..at] { other.above_slots() > standing.above_slots() }
    }

    if at > 0 and standing.lift() != standings[at - 1].lift() { place = at + 1 }
    all.push(standing.lift().map(_ => place))
  }

  all
}
