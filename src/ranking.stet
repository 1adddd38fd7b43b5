// Ranks segments and products by expected profit per minute, against what their slots usually earn.
import ./korean_time { minute }
import ./ledger { Tally }
import ./rounding { divide }
import ./schedule { Segment }
import ./slots { Airing, Averages, Basis, Usual }

// A segment, or all of one product's segments. `id` is the segment's position or the product's.
pub data Standing {
  id: Size,
  tally: Tally,
  seconds: Int,
  rate: i128,     // expected profit in won per minute
  usual: Usual?,  // with the widest basis that any of its airtime needed
}

// How many won a minute it earns above its slots.
pub fn Standing.lift(self) -> i128? { @rate - (try @usual).rate }

pub data Ranking { products: List<Standing>, segments: List<Standing> }

pub data Aired { position: Size, segment: Segment, tally: Tally }

fn per_minute(won: i128, seconds: Int) -> i128 { divide(won * minute, seconds) }

fn Aired.airings(self) -> List<Airing> {
  slots.airings_of(@segment, per_minute(@tally.profit(), @segment.end - @segment.start))
}

// The running totals for one standing. `usual` adds up the slots' rates for each second.
data Score { tally: Tally = Tally {}, seconds: Int = 0, usual: i128 = 0, basis: Basis? = none }

fn Score.add_airtime(edit self, seconds: Int, usual: Usual?) {
  @seconds += seconds
  slot = usual else return
  @usual += slot.rate * seconds
  if @basis is some(widest) and widest.period <= slot.basis.period { return }
  @basis = slot.basis
}

fn Score.add(edit self, aired: Aired, averages: Averages) {
  @tally = @tally.plus(aired.tally)
  for airing in aired.airings() { @add_airtime(airing.seconds, averages.usual(airing)) }
}

// Either all airtime has a slot average or none does, since the whole channel is the last resort.
fn Standing.new(id: Size, own: [Aired], averages: Averages) -> Standing {
  var score = Score {}
  for aired in own { score.add(aired, averages) }
  usual_rate = divide(score.usual, score.seconds)
  Standing {
    id,
    tally: score.tally,
    seconds: score.seconds,
    rate: per_minute(score.tally.profit(), score.seconds),
    usual: score.basis.map(basis => Usual { basis, rate: usual_rate }),
  }
}

// With only one product on air there are no slot averages, and the plain rate gives the order.
fn merit(standing: Standing) -> i128 { standing.lift() else standing.rate }

fn best_first(standings: [Standing]) -> List<Standing> {
  claim is_permutation(result, standings)
  claim every later in 0..result.size {
    every earlier in 0..later { merit(result[earlier]) >= merit(result[later]) }
  }

  standings.sorted_by(standing => -merit(standing))
}

// Ties stay in the order in which they first aired.
pub fn rank(aired: [Aired]) -> Ranking {
  claim is_best_first(result.products) and is_best_first(result.segments)

  averages = Averages(aired.flat_map(each => each.airings()))
  by_product = aired.group_by(each => each.segment.product)
  Ranking {
    products: best_first(by_product.map((id, own) => Standing(id, own, averages))),
    segments: best_first(aired.map(each => Standing(each.position, [each], averages))),
  }
}

// Nothing is ranked below something that beats its slots by less.
spec fn is_best_first(standings: [Standing]) -> Bool {
  every later in 0..standings.size {
    every earlier in 0..later {
      if standings[earlier].usual is some(above) and standings[later].usual is some(below) {
        standings[earlier].rate - above.rate >= standings[later].rate - below.rate
      }
    }
  }
}

// Each standing's place, from 1. Ties share a place, and one with no slot average has none.
pub fn places(standings: [Standing]) -> List<Int?> {
  var all = List<Int?>(), place = 1
  for at, standing in standings {
    if at > 0 and standing.lift() != standings[at - 1].lift() { place = at + 1 }
    all.push(standing.lift().map(_ => place))
  }

  all
}
