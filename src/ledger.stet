// Credits every order, and adds up what each segment and each product's background demand earned.
import ./forecast { Forecast, one_unit }
import ./sales { Order, Product }
import ./schedule { Schedule, Tail }

// Actual and expected returns have their own fields, and only meet in `profit`.
pub data Tally {
  orders: Int = 0,
  units: Int = 0,
  margin: i128 = 0,            // won, before any returns
  actual_returns: Int = 0,     // units
  actual_loss: i128 = 0,       // won
  expected_returns: i128 = 0,  // millionths of a unit
  expected_loss: i128 = 0,     // won
}

pub fn Tally.plus(self, other: Tally) -> Tally {
  Tally {
    orders: @orders + other.orders,
    units: @units + other.units,
    margin: @margin + other.margin,
    actual_returns: @actual_returns + other.actual_returns,
    actual_loss: @actual_loss + other.actual_loss,
    expected_returns: @expected_returns + other.expected_returns,
    expected_loss: @expected_loss + other.expected_loss,
  }
}

pub fn Tally.profit(self) -> i128 { @margin - @actual_loss - @expected_loss }

// The expected loss is rounded to a won here, for each order, so that all reports add up alike.
pub fn tally_of(order: Order, product: Product, forecast: Forecast) -> Tally {
  claim result.orders == 1 and result.units == order.quantity
  claim result.actual_returns == order.returns.sum(back => Int(back.quantity))
  claim result.expected_returns >= 0
  claim result.actual_returns * one_unit + result.expected_returns <= order.quantity * one_unit

  loss_per_unit = i128(product.margin) + product.return_cost
  actual_returns = order.returned()
  expected_returns = forecast.expected_returns(order)
  Tally {
    orders: 1,
    units: order.quantity,
    margin: i128(product.margin) * order.quantity,
    actual_returns,
    actual_loss: loss_per_unit * actual_returns,
    expected_returns,
    expected_loss: (loss_per_unit * expected_returns).div_round(one_unit, :half_even) else never,
  }
}

pub data Ledger {
  credits: List<Size?>,  // For each order, its segment's position, or none for background demand.
  by_segment: List<Tally>,
  background: List<Tally>,  // by product
}

pub fn post(
  orders: [Order],
  products: [Product],
  schedule: Schedule,
  tail: Tail,
  forecast: Forecast,
) -> Ledger {
  // Each order has one credit, which is the one that the schedule gives it.
  claim result.credits.size == orders.size
  claim every at, order in orders {
    result.credits[at] == schedule.credit(order.product, order.placed, tail)
  }

  // A segment counts just the orders that are credited to it.
  claim result.by_segment.size == schedule.segments.size
  claim every at, tally in result.by_segment {
    tally.orders == result.credits.count(credit => credit == at)
  }

  // No order, unit or actual return is lost or counted twice.
  claim result.by_segment.sum(each => each.orders) + result.background.sum(each => each.orders)
    == orders.size
  claim result.by_segment.sum(each => each.units) + result.background.sum(each => each.units)
    == orders.sum(order => Int(order.quantity))
  claim result.by_segment.sum(each => each.actual_returns)
      + result.background.sum(each => each.actual_returns)
    == orders.sum(order => order.returns.sum(back => Int(back.quantity)))

  var credits = List<Size?>()
  var by_segment = List.filled(schedule.segments.size, Tally {})
  var background = List.filled(products.size, Tally {})
  for order in orders {
    credit = schedule.credit(order.product, order.placed, tail)
    tally = tally_of(order, products[order.product], forecast)
    match credit {
      some(segment) => by_segment[segment] = by_segment[segment].plus(tally)
      none => background[order.product] = background[order.product].plus(tally)
    }

    credits.push(credit)
  }

  Ledger { credits, by_segment, background }
}
