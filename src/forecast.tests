import random
import ./sales { Quantity, Return }

const today: Time = 100 * korean_time.day

// `returns` has pairs of the days after the order and a quantity.
fn order(code: Size, age: Int, quantity: Quantity, returns: [(Int, Int)] = []) -> Order {
  var made = Order("", code, today - age * korean_time.day, quantity)
  for (days_after, back) in returns {
    expect made.add_return(Return { days_after, quantity: back })
  }

  made
}

// Of every 100 units, 10 come back on day 3 and 10 more on day 10.
fn history() -> List<Order> { List.filled(30, order(0, 40, 100, [(3, 10), (10, 10)])) }

fn expected_units(orders: [Order], recent: Order, return_days: Size = 30) -> Text {
  forecast = learn(orders + [recent], 2, today, return_days)
  (F64(forecast.expected_returns(recent)) / F64(one_unit)).to_fixed(1)
}

test "the older an order is, the less of it is still to come back" {
  expect expected_units(history(), order(0, each(0, 2), 100)) == "20.0"
  expect expected_units(history(), order(0, each(3, 9), 100, [(3, 10)])) == "10.0"
  expect expected_units(history(), order(0, each(10, 30, 31), 100, [(3, 10)])) == "0.0"
}

test "what has come back isn't expected again" {
  expect expected_units(history(), order(0, 1, 100, [(0, 100)])) == "0.0"
}

test "a flood of new orders doesn't dilute the rate" {
  flood = List.filled(1000, order(0, 1, 100))
  expect expected_units(history() + flood, order(0, 0, 100)) == "20.0"
}

test "a product with no history follows the channel" {
  expect expected_units(history(), order(1, 0, 100)) == "20.0"
}

test "returns on days 1 and 2 are forecast too, whatever a new product's day 0 was like" {
  channel = List.filled(30, order(0, 40, 100, [(0, 20), (1, 4), (2, 4), (10, 8)]))
  expect expected_units(channel, order(1, 0, 1000)) == "200.0"
  expect expected_units(channel, order(1, 0, 1000, [(0, 500)])) == "100.0"
}

test "a product with a long history follows its own" {
  never_returned = List.filled(30, order(1, 40, 100))
  expect expected_units(history() + never_returned, order(1, 0, 100)) == "0.0"
  expect expected_units(history() + never_returned, order(0, 0, 100)) == "20.0"
}

test "a new product that comes back early is expected to come back later too" {
  // The channel's shares are now 10.6% on day 3 and 10% on day 10, and the level is 35 / 15.6.
  // So the guess for day 10 is 22.4% out of the 76.2% left, applied to the 70 units still held.
  expect expected_units(history(), order(1, 5, 100, [(3, 30)])) == "20.6"
}

test "a product that comes back far more than the channel's is expected back in full, at most" {
  expect expected_units(history(), order(1, 5, 1000, [(3, 990)])) == "10.0"
}

test "returns after the last day for returns aren't forecast" {
  expect expected_units(history(), order(0, 0, 100), 10) == "20.0"
  expect expected_units(history(), order(0, 0, 100), 9) == "10.0"
  expect expected_units(history(), order(0, 0, 100), 0) == "0.0"
}

test "a few old orders are too little to learn from" {
  few = List.filled(min_orders - 1, order(0, 40, 1, [(20, 1)]))
  expect learn(few + [order(0, 6, 1)], 1, today, 30).days == 6
  expect expected_units(few, order(0, 6, 100)) == "0.0"
  expect learn([], 0, today, 30).days == 0
}

type Few = Int where 0 <= it <= 6
data Sale { is_first_code: Bool, age: Few, kept: Few, returned: Few, wait: Few }

test "the histories match a count of each day" (sales: List<Sale>, last_day: Few) {
  orders = sales.map(
    sale => order(if sale.is_first_code { 0 } else { 1 }, sale.age, sale.kept + sale.returned + 1, [
      (min(sale.wait, sale.age), sale.returned + 1),
    ])
  )

  for code, days in histories(orders, 2, today, last_day) {
    for at, day in days {
      seen = orders.filter(each => each.code == code and each.age(today) >= at)
      backs = seen.flat_map(each => each.returns)
      gone = backs.sum(back => if back.days_after < at { Int(back.quantity) } else { 0 })
      early = backs.sum(back => if back.days_after <= 2 { Int(back.quantity) } else { 0 })
      sold = seen.sum(each => Int(each.quantity))
      expect day.held == sold - gone
      if at >= 2 { expect day.settled == sold - early }
      expect day.returned
        == backs.sum(back => if back.days_after == at { Int(back.quantity) } else { 0 })
    }
  }
}

test "later orders and returns teach the forecast nothing" (sales: List<Sale>, days_ago: Few) {
  then = today - days_ago * korean_time.day
  orders = List.filled(min_orders, order(0, 4, 2, [(3, 1)]))
    + sales.map(sale => order(1, sale.age, sale.kept + 1, [(min(sale.wait, sale.age), 1)]))
  var known = orders.filter(each => each.placed <= then)
  for edit each in known { each.drop_returns_after(then) }
  expect learn(orders, 2, then, 30) == learn(known, 2, then, 30)
}

type EarlyDay = Int where 0 <= it <= 2

// An order with `kept` units, of which a quarter come back on `late_day` if it's that old.
// It has `canceled` units more, which come back on `early_day`.
data Purchase {
  code: EarlyDay,
  age: Few,
  kept: Few,
  late_day: Few,
  canceled: u8,
  early_day: EarlyDay,
}

fn Purchase.order(self, with_canceled: Bool) -> Order {
  canceled = if with_canceled { Int(@canceled) } else { 0 }
  returns: List<(Int, Int)> = [(min(@early_day, @age), canceled), (3 + @late_day, 10 * @kept)]
  arrived = returns.filter(((day, units)) => day <= @age and units > 0)
  order(@code, @age, 40 * @kept + 1 + canceled, arrived)
}

// So any two channels that differ only in such returns have one forecast from day 3 on.
test "units that came back on days 0 to 2 might never have been sold, for all later days" (
  purchases: List<Purchase>,
) {
  with_canceled = learn(history() + purchases.map(each => each.order(true)), 3, today, 30)
  without = learn(history() + purchases.map(each => each.order(false)), 3, today, 30)
  for code in 0..3 {
    for age in 2..=10 {
      unit = order(code, age, 1)
      expect with_canceled.expected_returns(unit) == without.expected_returns(unit)
    }
  }
}

test "any history gives chances that fall as an order ages" (sales: List<Sale>) {
  var orders = List.filled(min_orders, order(0, 6, 1, [(sales.size % 7, 1)]))
  for sale in sales {
    back = 100 * sale.returned + 1
    code = if sale.is_first_code { 0 } else { 1 }
    orders.push(order(code, sale.age, sale.kept + back, [(min(sale.wait, sale.age), back)]))
  }

  for chances in learn(orders, 2, today, 30).chances {
    expect chances.reversed().is_sorted() and chances.last() == 0
  }
}

type Spread = even | falling | peaked

// The 400ths of a code's returns that come on one of days 1 to 20.
fn Spread.weight(self, day: Int) -> Int {
  match self {
    :even => 20
    :falling => 41 - 2 * day
    :peaked => 4 * min(day, 21 - day) - 2
  }
}

table Volume | units: Int {
  small      | 8000
  large      | 80_000
  huge       | 960_000
}

table Habit | percent: Int {
  rarely    | 5
  often     | 20
  very      | 40
}

type LaunchAge = Int where 6 <= it <= 19
data Seller { volume: Volume, habit: Habit }
data Launch { seller: Seller, age: LaunchAge }
type Launches = List<Launch> where it.size <= 10

fn Seller.due_on(self, day: Int, spread: Spread) -> Int {
  @volume.units * @habit.percent * spread.weight(day) / 40_000
}

fn Seller.order(self, code: Size, age: Int, spread: Spread) -> Order {
  var returns = List<(Int, Int)>()
  for day in 1..=min(age, 20) { returns.push((day, @due_on(day, spread))) }
  order(code, age, @volume.units, returns)
}

// The oldest orders are three weeks old, and nothing here is left to chance. The forecast can't
// know that, so with few returns to go by it may be further out than a fifth: by what chance could
// do to the oldest orders' returns on a launch's late days, and by the channel's pull on the
// launch's own.
fn expect_fair_forecast(oldest: Seller, launches: [Launch], spread: Spread) {
  var orders = List.filled(min_orders, order(0, 21, 1)) + [oldest.order(0, 21, spread)]
  for at, launch in launches { orders.push(launch.seller.order(at + 1, launch.age, spread)) }
  forecast = learn(orders, launches.size + 1, today, 30)
  for at, launch in launches {
    var to_come = 0, older = 0.0, own = 0.0
    for day in launch.age + 1..=20 { to_come += launch.seller.due_on(day, spread) * one_unit }
    for day in 3..=launch.age {
      older += F64(oldest.due_on(day, spread))
      own += F64(launch.seller.due_on(day, spread))
    }

    expected = forecast.expected_returns(launch.seller.order(at + 1, launch.age, spread))
    error = F64((expected - to_come).abs()) / F64(to_come)
    expect error <= max(0.2, 2.5 / older.sqrt() + 5.0 / own)
  }
}

test "any mix of launches with the channel's timing is forecast within a fifth, or chance" (
  oldest: Seller,
  launches: Launches,
  spread: Spread,
) {
  expect_fair_forecast(oldest, launches, spread)
}

// The oldest orders have 64 returns where 81 are usual.
test "a gap that chance could explain leaves a launch's forecast no further out than that" {
  launches = [
    Launch { seller: Seller { volume: :small, habit: :often }, age: 6 },
    Launch { seller: Seller { volume: :large, habit: :rarely }, age: 6 },
  ]

  expect_fair_forecast(Seller { volume: :small, habit: :rarely }, launches, :peaked)
}

// They have 256 where 224 are usual, and two launches have only 64 of their own.
test "the channel's pull on a launch can add to such a gap" {
  launches = [Habit.rarely, :rarely, :very].map(habit => Launch {
    seller: Seller { volume: :small, habit },
    age: 6,
  })

  expect_fair_forecast(Seller { volume: :small, habit: :often }, launches, :peaked)
}

// Each day one of 12 codes sells 200 units, each of which may come back on one of days 1 to 20.
// Returns how far the codes' forecasts are from what's likely to come, in thousandths of that.
fn error_on_short_channels(days: Int, lowest_percent: Int, highest_percent: Int) -> Int {
  var rng = random.new(1), error = 0, to_come = 0
  for _ in 0..200 {
    percents =
      List.filled_by(12, _ => lowest_percent + rng.below(highest_percent - lowest_percent + 1))
    var orders = List<Order>(), likely = List.filled(12, 0)
    for age in 0..days {
      code = rng.below(12)
      var returns = List<(Int, Int)>()
      for _ in 0..200 {
        day = 1 + rng.below(20)
        if rng.below(100) < percents[code] and day <= age { returns.push((day, 1)) }
      }

      orders.push(order(code, age, 200, returns))
      likely[code] += 200 * percents[code] * max(20 - age, 0) * one_unit / 2000
    }

    orders += List.filled(min_orders, order(0, days - 1, 1))
    forecast = learn(orders, 12, today, 30)
    for code, truth in likely {
      own = orders.filter(each => each.code == code)
      error += (own.sum(each => forecast.expected_returns(each)) - truth).abs()
      to_come += truth
    }
  }

  1000 * error / to_come
}

// Each limit is within 2 of the error of a forecast that pools all orders for each day's rate.
test "three or four weeks of orders are enough for a fair forecast" {
  expect error_on_short_channels(21, 15, 15) <= 164
  expect error_on_short_channels(28, 15, 15) <= 139
  expect error_on_short_channels(21, 3, 35) <= 216
  expect error_on_short_channels(28, 3, 35) <= 150
}

// A tenth of every order came back today, so none had a return before the day that it teaches
// about.
test "a year's returns that all have one date still give a fair forecast" {
  orders = List.filled_by(400, age => order(0, age, 10_000, [(age, 1000)]))
  forecast = learn(orders, 2, today, 365)
  expect 10 * one_unit <= forecast.expected_returns(order(1, 2, 100)) <= 30 * one_unit
}
