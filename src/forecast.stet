// Learns from older orders how many recent ones will come back.
//
// Days are counted from each order's own, which is day 0. An order teaches only about the days that
// it has lived through, so a recent one isn't mistaken for one that was kept. There are three
// steps:
// 1. `Timing` is how the whole channel's units come back. The early days, 0 to 2, each have a plain
//    rate. The late days are learned apart, as if what came back early had never been sold.
// 2. `guessed_rates` scales that timing by a code's level, which is how much more or less often it
//    has come back than the channel. Only late days count toward a level.
// 3. `chances_by_age` moves each day's rate from that guess to the code's own record, as it grows.
import ./korean_time { Time, day_of }
import ./sales { Order }

// Expected returns are counted in millionths of a unit.
pub const one_unit = 1_000_000
type Chance = Int where 0 <= it <= one_unit

// A day isn't forecast until this many orders have lived through it. Otherwise one stray old order
// would set the rate for all the others.
pub const min_orders = 30

// How much evidence a code needs before its own record counts as much as the channel's.
const returns_to_trust_level = 5.0
const units_to_trust_day = 100.0

// What comes back on days 0 to 2 is mostly canceled, and depends on the hour of the show. It says
// little about the late days, which are all the rest.
const early_days = 3

// One day after an order. Of the units sold at least that long ago, customers still `held` some as
// the day began, and `returned` some of those during it. `settled` counts all that didn't come back
// on an early day.
data Day { settled: Int = 0, held: Int = 0, returned: Int = 0 }

fn Day.rate(self) -> F64 {
  if @held == 0 { 0.0 } else { F64(@returned) / F64(@held) }
}

// For a late day, the units of its orders that came back on the late days before it. They're the
// ones that outlasted the early days, but are no longer held.
fn Day.earlier_late_returns(self) -> Int { @settled - @held }

pub type Forecast {
  pub readonly as_of: Time,
  // Returns are forecast up to this many days after an order.
  pub readonly days: Size,
  // By code and then by an order's age, the chance that a unit that's still held will come back.
  chances: List<List<Chance>>,
}

spec fn at_least_as_old(orders: [Order], as_of: Int, days: Int) -> Int {
  orders.count(order => day_of(as_of) - day_of(order.placed) >= days)
}

fn days_of_history(orders: [Order], as_of: Time) -> Size {
  claim every days in 1..=result { at_least_as_old(orders, as_of, days) >= min_orders }
  claim at_least_as_old(orders, as_of, result + 1) < min_orders

  var ages = orders.map(order => max(order.age(as_of), 0))
  if ages.size < min_orders { return 0 }
  spec unsorted = ages
  ages.sort()

  // The oldest orders are those from `first` on, and sorting doesn't change a count.
  spec first = ages.size - min_orders
  prove every days in 1..=ages[first] { ages.count(age => age >= days) >= min_orders } by {
    prove ages[first..].count(age => age >= days) == min_orders
  }

  prove every days in 1..=ages[first] + 1 {
    ages.count(age => age >= days) == at_least_as_old(orders, as_of, days)
  } by {
    prove every at, order in orders { unsorted[at] == max(day_of(as_of) - day_of(order.placed), 0) }
  }

  ages[ages.size - min_orders]
}

// Returns each code's record for the days from 0 to `last_day`.
fn histories(orders: [Order], codes: Size, as_of: Time, last_day: Size) -> List<List<Day>> {
  var by_code = List.filled(codes, List.filled(last_day + 1, Day {}))

  // Each unit is first counted on the last day that it belongs to, and then on all the days before.
  for order in orders {
    oldest = min(order.age(as_of), last_day)
    if oldest < 0 { continue }
    edit days = by_code[order.code]
    var settled: Int = order.quantity, held: Int = order.quantity
    for back in order.returns {
      if back.days_after > oldest { continue }
      days[back.days_after].held += back.quantity
      days[back.days_after].returned += back.quantity
      held -= back.quantity
      if back.days_after < early_days { settled -= back.quantity }
    }

    edit latest = days[oldest]
    latest.settled += settled
    latest.held += held
  }

  for edit days in by_code {
    for day in reverse 0..last_day {
      days[day].settled += days[day + 1].settled
      days[day].held += days[day + 1].held
    }
  }

  by_code
}

// How many times the `usual` returns some units have had, less what chance could explain.
fn credible_ratio(returned: F64, usual: F64) -> F64 {
  // A count of chance events has a variance that's about equal to its mean. Either of these counts
  // could be the one that's off, so the mean is taken to be halfway between them.
  variance = (returned + usual) / 2.0

  // This is the square of two standard deviations. A gap within those is put down to chance.
  noise = 4.0 * variance
  gap = returned - usual
  if gap * gap <= noise { return 1.0 }

  // At two standard deviations `noise / gap` is the whole gap, and at four it's a quarter of it.
  // So taking it off lets the ratio leave 1 without a jump, and a wide gap is believed almost
  // whole.
  (returned - noise / gap) / usual
}

// For each late day, the share of the settled units that comes back on it.
//
// Only the older orders have reached the later days, and they may come back more or less often than
// a launch that fills the first ones. So each day's share is divided by the `bias` of the orders
// that have reached it: how they did on the late days before it, against those days' shares.
fn late_shares(late: [Day]) -> List<F64> {
  var shares = List<F64>(), so_far = 0.0
  for day in late {
    bias = credible_ratio(F64(day.earlier_late_returns()), F64(day.settled) * so_far)
    own_share = if day.returned == 0 { 0.0 } else { F64(day.returned) / F64(day.settled) }
    share = min(own_share / bias, 1.0)  // However low the bias, a day can't take more than all.
    shares.push(share)
    so_far += share
  }

  // That gives their timing. Their size is whatever accounts for the returns that have come.
  returned = late.sum(day => day.returned)
  if returned == 0 { return shares }
  scale = F64(returned) / usual_returns(late, shares)
  shares.map(share => scale * share)
}

fn usual_returns(late: [Day], shares: [F64]) -> F64 {
  var usual = 0.0
  for at, day in late { usual += F64(day.settled) * shares[at] }
  usual
}

// How the whole channel's units come back.
data Timing { early_rates: List<F64>, late_shares: List<F64> }

fn Timing.new(by_code: [List<Day>], last_day: Size) -> Timing {
  days = List.filled_by(last_day + 1, at => Day {
    settled: by_code.sum(own => own[at].settled),
    held: by_code.sum(own => own[at].held),
    returned: by_code.sum(own => own[at].returned),
  })

  early_rates = days.first_items(early_days).map(day => day.rate())
  Timing { early_rates, late_shares: late_shares(days[early_rates.size..]) }
}

// Guesses a code's rate for each day from the channel's timing, scaled by the code's level. So a
// new code's first week tells on its later ones.
fn guessed_rates(days: [Day], channel: Timing) -> List<F64> {
  late = days[channel.early_rates.size..]
  returned = F64(late.sum(day => day.returned))
  usual = usual_returns(late, channel.late_shares)

  // Adding the same few returns to both sides draws a code with little history toward 1.
  level = (returned + returns_to_trust_level) / (usual + returns_to_trust_level)

  // A high level can use up all the units.
  var rates = channel.early_rates.map(rate => min(level * rate, 1.0)), kept = 1.0
  for channel_share in channel.late_shares {
    share = min(level * channel_share, kept)
    rates.push(if share == 0.0 { 0.0 } else { share / kept })
    kept -= share
  }

  rates
}

// Each day's rate is the guess at first, and the code's own as its history grows.
fn chances_by_age(days: [Day], channel: Timing) -> List<Chance> {
  guesses = guessed_rates(days, channel)
  var chances = List<Chance>(), kept = 1.0
  for at, day in reverse days {
    chance = ((1.0 - kept) * F64(one_unit)).round().to_int(0, one_unit)
      else panic("a chance is from 0 to 1")
    chances.push(chance)
    returned = F64(day.returned) + units_to_trust_day * guesses[at]
    rate = returned / (F64(day.held) + units_to_trust_day)
    kept *= 1.0 - rate
  }

  chances.reversed()
}

// An order or a return from after `as_of` teaches it nothing.
pub fn learn(orders: [Order], codes: Size, as_of: Time, return_days: Size) -> Forecast {
  claim result.as_of == as_of and result.days <= return_days

  // It reaches as many days as 30 orders have lived through, and no further.
  claim result.days == 0 or at_least_as_old(orders, as_of, result.days) >= 30
  claim result.days == return_days or at_least_as_old(orders, as_of, result.days + 1) < 30

  days = min(return_days, days_of_history(orders, as_of))
  by_code = histories(orders, codes, as_of, days)
  channel = Timing(by_code, days)
  Forecast { as_of, days, chances: by_code.map(own => chances_by_age(own, channel)) }
}

// The chance that a unit of this order will come back, if its customer still has it.
pub spec fn Forecast.chance(self, order: Order) -> Int {
  age = order.age(@as_of)
  by_age = @chances.get(order.code) else return 0
  if age >= @days { 0 } else { by_age.get(age) else 0 }
}

// The returns that have yet to arrive for an order, in millionths of a unit.
pub fn Forecast.expected_returns(self, order: Order) -> Int {
  claim result == (order.quantity - order.returns.sum(back => Int(back.quantity))) * @chance(order)

  // With those that have arrived, they never exceed what was sold.
  claim 0 <= result <= (order.quantity - order.returns.sum(back => Int(back.quantity))) * one_unit
  claim if order.age(@as_of) >= @days { result == 0 }

  age = order.age(@as_of)
  if age >= @days { return 0 }
  (order.quantity - order.returned()) * @chances[order.code][age]
}

// How far an order's expected returns fall on the days from `first` to `last`, in millionths of a
// unit.
pub fn Forecast.due_on(self, order: Order, first: Time, last: Time) -> Int {
  by_age = @chances[order.code]
  fall = by_age[(order.age(first) - 1).clamp(0, @days)] - by_age[order.age(last).clamp(0, @days)]
  (order.quantity - order.returned()) * fall
}
