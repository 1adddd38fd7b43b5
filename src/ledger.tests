import ./korean_time { day }
import ./sales { Return, Terms, max_quantity, max_won }
import ./schedule { Segment }

const pan = Code { text: "pan", name: "", terms: [Terms { margin: 1000, return_cost: 300 }] }

fn with_returns(take order: Order, days_after: Size, quantity: Int) -> Order {
  expect order.add_return(Return { days_after, quantity })
  order
}

// As of day 40, a quarter of all units come back on day 5.
fn quarter_come_back() -> Forecast {
  forecast.learn(List.filled(30, with_returns(Order("", 0, 0, 4), 5, 1)), 1, 40 * day, 30)
}

test "a return loses its margin and costs its handling, whether actual or expected" {
  tally = tally_of(with_returns(Order("", 0, 38 * day, 3), 1, 1), pan, quarter_come_back())
  expect tally == Tally {
    orders: 1,
    units: 3,
    margin: 3000,
    actual_returns: 1,
    actual_loss: 1300,
    expected_returns: one_unit / 2,
    expected_loss: 650,
  }

  expect tally.profit() == 1050
}

test "the largest order of the dearest product fits" {
  gold = Code { ..pan, terms: [Terms { margin: max_won, return_cost: max_won }] }
  tally = tally_of(Order("", 0, 40 * day, max_quantity), gold, quarter_come_back())
  expect tally.profit() == i128(max_won) * max_quantity / 2
}

test "each order lands in one tally" {
  shows = Schedule([
    Segment { id: "a", code: 0, kind: :live, start: 100, end: 200 },
    Segment { id: "b", code: 0, kind: :rerun, start: 200, end: 300 },
  ])

  orders = [Order("", 0, 200, 1), Order("", 0, 99, 2), Order("", 0, 199, 4), Order("", 0, 309, 8)]
  ledger = post(orders, [pan], shows, 10, quarter_come_back())
  expect ledger.credits == [some(1), none, some(0), some(1)]
  expect ledger.by_segment.map(tally => tally.margin) == [4000, 9000]
  expect ledger.background == [Tally { orders: 1, units: 2, margin: 2000 }]
}
