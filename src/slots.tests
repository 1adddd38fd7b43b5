fn airing(product: ProductId, hour: Int, minutes: Int, rate: Int) -> Airing {
  Airing { product, hour, seconds: minutes * 60, rate }
}

fn usual(basis: Basis, rate: Int) -> Usual? { Usual { basis, rate } }

fn usual_earnings(airings: [Airing]) -> List<Usual?> {
  averages = Averages(airings)
  airings.map(judged => averages.usual(judged))
}

test "a segment is split at each hour of the clock" {
  segment = Segment { id: "", code: 3, kind: :live, start: -600, end: 3600 + 1200 }
  expect airings_of(segment, 7, 5)
    == [airing(7, -1, 10, 5), airing(7, 0, 60, 5), airing(7, 1, 20, 5)]
}

test "a slot's average weighs the other products by their airtime" {
  airings = [airing(0, 9, 60, 1000), airing(1, 9 + 168, 60, 100), airing(2, 9 + 336, 20, 500)]
  expect usual_earnings(airings)
    == [usual(:weekday_hour, 200), usual(:weekday_hour, 875), usual(:weekday_hour, 550)]
}

test "a product's other segments in the slot are left out too" {
  airings = [airing(0, 9, 60, 1000), airing(0, 9 + 168, 60, 9000), airing(1, 9 + 336, 60, -40)]
  expect usual_earnings(airings)[0] == usual(:weekday_hour, -40)
}

test "a product with a slot to itself is judged by that hour on other days, or the channel" {
  airings = [airing(0, 9, 60, 10), airing(1, 9 + 24, 60, 30), airing(2, 21, 60, 900)]
  expect usual_earnings(airings) == [usual(:hour, 30), usual(:hour, 10), usual(:channel, 20)]
}

test "an hour needs 10 minutes of rivals over all its weekdays, and the channel needs none" {
  judged = airing(0, 9, 60, 0)
  thin = [judged, airing(1, 9 + 168, 9, 10), airing(2, 21, 1, 110)]
  expect usual_earnings(thin)[0] == usual(:channel, 20)
  expect usual_earnings(thin + [airing(2, 9 + 24, 1, 60)])[0] == usual(:hour, 15)
  expect usual_earnings([judged, Airing { ..judged, product: 1, seconds: 1, rate: 7 }])[0]
    == usual(:channel, 7)
}

test "the only product on air has nothing to be judged against" {
  expect usual_earnings([airing(0, 9, 60, 10), airing(0, 10, 60, 20)]).all(each => each is none)
  expect usual_earnings([]).is_empty()
}
