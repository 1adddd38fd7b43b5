// Credits every order, and adds up what each segment and each code's background demand earned.
import ./forecast { Forecast, one_unit }
import ./rounding { divide, nearest }
import ./sales { Order, Code }
import ./schedule { Schedule, Tail }

// Actual and expected returns have their own fields, and only meet in `profit`.
pub data Tally {
  orders: Int = 0,
  units: Int = 0,
  margin: i128 = 0,            // won, before any returns
  actual_returns: Int = 0,     // units
  actual_loss: i128 = 0,       // won
  expected_returns: i128 = 0,  // millionths of a unit
  expected_loss: i128 = 0,     // won
}

// Names a field of a Tally, so that one claim can cover them all.
pub type Figure =
  | orders
  | units
  | margin
  | actual_returns
  | actual_loss
  | expected_returns
  | expected_loss

pub spec fn Tally.figure(self, figure: Figure) -> Int {
  match figure {
    :orders => @orders
    :units => @units
    :margin => @margin
    :actual_returns => @actual_returns
    :actual_loss => @actual_loss
    :expected_returns => @expected_returns
    :expected_loss => @expected_loss
  }
}

pub fn Tally.plus(self, other: Tally) -> Tally {
  claim every figure: Figure {
    result.figure(figure) == @figure(figure) + other.figure(figure)
  }

  Tally {
    orders: @orders + other.orders,
    units: @units + other.units,
    margin: @margin + other.margin,
    actual_returns: @actual_returns + other.actual_returns,
    actual_loss: @actual_loss + other.actual_loss,
    expected_returns: @expected_returns + other.expected_returns,
    expected_loss: @expected_loss + other.expected_loss,
  }
}

pub fn Tally.profit(self) -> i128 { @margin - @actual_loss - @expected_loss }

// What one order adds to a figure. The forecast has no part in the actual ones.
pub spec fn share(figure: Figure, order: Order, code: Code, forecast: Forecast) -> Int {
  terms = code.in_force(order.placed) else return 0
  returned = order.returns.sum(back => Int(back.quantity))
  expected = (order.quantity - returned) * forecast.chance(order)
  match figure {
    :orders => 1
    :units => order.quantity
    :margin => order.quantity * terms.margin
    :actual_returns => returned
    :actual_loss => returned * (terms.margin + terms.return_cost)
    :expected_returns => expected
    :expected_loss => nearest(expected * (terms.margin + terms.return_cost), one_unit)
  }
}

// The expected loss is rounded to a won here, for each order, so that all reports add up alike.
pub fn tally_of(order: Order, code: Code, forecast: Forecast) -> Tally {
  claim every figure: Figure {
    result.figure(figure) == share(figure, order, code, forecast)
  }

  // `share` is 0 for an order with no terms, so the claim above needs this to count every order.
  claim code.in_force(order.placed) is not none

  // Expected returns are never negative, and with the actual ones never exceed what was sold.
  claim result.expected_returns >= 0
  claim result.actual_returns * one_unit + result.expected_returns <= order.quantity * one_unit

  terms = code.terms_at(order.placed) else panic("an order with no margin is refused")
  loss_per_unit = i128(terms.margin) + terms.return_cost
  actual_returns = order.returned()
  expected_returns = forecast.expected_returns(order)
  Tally {
    orders: 1,
    units: order.quantity,
    margin: i128(terms.margin) * order.quantity,
    actual_returns,
    actual_loss: loss_per_unit * actual_returns,
    expected_returns,
    expected_loss: divide(loss_per_unit * expected_returns, one_unit),
  }
}

// Adding, changing or removing terms from after an order never changes what it earned.
pub proof fn later_terms_are_ignored(order: Order, a: Code, b: Code, forecast: Forecast) {
  require a.is_same_until(b, order.placed)
  claim every figure: Figure {
    share(figure, order, a, forecast) == share(figure, order, b, forecast)
  }
}

pub data Ledger {
  credits: List<Size?>,  // For each order, its segment's position, or none for background demand.
  by_segment: List<Tally>,
  background: List<Tally>,  // by code
}

// What a ledger is posted from.
pub spec data Journal {
  orders: List<Order>,
  codes: List<Code>,
  schedule: Schedule,
  tail: Int,
  forecast: Forecast,
}

pub spec fn Journal.earner(self, order: Order) -> Int? {
  @schedule.earner(order.code, order.placed, @tail)
}

pub spec fn Journal.share(self, figure: Figure, order: Order) -> Int {
  code = @codes.get(order.code) else return 0
  share(figure, order, code, @forecast)
}

pub spec fn Journal.of_segment(self, figure: Figure, position: Int) -> Int {
  @orders.sum(order => if @earner(order) == position { @share(figure, order) } else { 0 })
}

pub spec fn Journal.of_background(self, figure: Figure, code: Int) -> Int {
  @orders.sum(order => {
    if @earner(order) is none and order.code == code { @share(figure, order) } else { 0 }
  })
}

// Each order has its one credit, and each tally has every figure of just its own orders.
pub spec fn Ledger.agrees_with(self, journal: Journal) -> Bool {
  @credits.size == journal.orders.size
    and @by_segment.size == journal.schedule.segments.size
    and @background.size == journal.codes.size
    and (every at, order in journal.orders { @credits[at] == journal.earner(order) })
    and every figure: Figure {
      (every at, tally in @by_segment { tally.figure(figure) == journal.of_segment(figure, at) })
        and every at, tally in @background {
          tally.figure(figure) == journal.of_background(figure, at)
        }
    }
}

pub spec fn Ledger.total(self, figure: Figure) -> Int {
  @by_segment.sum(tally => tally.figure(figure)) + @background.sum(tally => tally.figure(figure))
}

pub fn post(
  orders: [Order],
  codes: [Code],
  schedule: Schedule,
  tail: Tail,
  forecast: Forecast,
) -> Ledger {
  spec journal = Journal { orders, codes, schedule, tail, forecast }
  claim result.agrees_with(journal)

  // No order, unit, won or return is lost or counted twice.
  claim every figure: Figure {
    result.total(figure) == orders.sum(order => journal.share(figure, order))
  }

  // As in `tally_of`, those two only speak for orders that have terms, which is all of them.
  claim every order in orders { codes.get(order.code)?.in_force(order.placed) is not none }

  var credits = List<Size?>()
  var by_segment = List.filled(schedule.segments.size, Tally {})
  var background = List.filled(codes.size, Tally {})
  for done, order in orders {
    spec so_far = Journal { ..journal, orders: orders[..done] }

    invariant every figure: Figure {
      every at, tally in by_segment { tally.figure(figure) == so_far.of_segment(figure, at) }
    }

    invariant every figure: Figure {
      every at, tally in background { tally.figure(figure) == so_far.of_background(figure, at) }
    }

    invariant every figure: Figure {
      by_segment.sum(each => each.figure(figure)) + background.sum(each => each.figure(figure))
        == orders[..done].sum(order => journal.share(figure, order))
    }

    credit = schedule.credit(order.code, order.placed, tail)
    tally = tally_of(order, codes[order.code], forecast)
    match credit {
      some(segment) => by_segment[segment] = by_segment[segment].plus(tally)
      none => background[order.code] = background[order.code].plus(tally)
    }

    credits.push(credit)
  }

  Ledger { credits, by_segment, background }
}
