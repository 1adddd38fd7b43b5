const week = 168

// Each row has a product, its starting hour, its minutes and its margin.
fn rank_rows(rows: [(Int, Int, Int, Int)]) -> Ranking {
  var aired = List<Aired>()
  for position, (product, hour, minutes, margin) in rows {
    start = hour * korean_time.hour
    segment = Segment { id: "", code: product, kind: :live, start, end: start + minutes * minute }
    aired.push(Aired { position, segment, product, tally: Tally { margin } })
  }

  rank(aired)
}

fn lifts(standings: [Standing]) -> Text {
  standings.map(each => "{each.id}:{each.lift() else panic("it has rivals")}").join(" ")
}

test "a small earner at night can beat a large one in prime time" {
  ranking = rank_rows([
    (0, 3, 60, 18_000),
    (1, 21, 60, 540_000),
    (2, 3 + week, 60, 6000),
    (3, 21 + week, 60, 546_000),
  ])

  expect lifts(ranking.products) == "0:200 3:100 1:-100 2:-200"
}

test "a segment that crosses an hour is judged by its minutes in each" {
  ranking = rank_rows([(0, 9, 90, 90_000), (1, 9 + week, 60, 6000), (1, 10 + week, 30, 12_000)])
  expect lifts(ranking.segments) == "0:800 2:-600 1:-900"
  expect lifts(ranking.products) == "0:800 1:-800"
}

test "a product shows the widest basis that it needed" {
  ranking = rank_rows([(0, 8, 60, 0), (0, 9, 60, 0), (1, 9 + week, 60, 0)])
  expect ranking.products.map(each => each.usual?.basis) == [some(:channel), some(:weekday_hour)]
}

test "ties share a place" {
  ranking = rank_rows([(0, 9, 60, 0), (2, 9 + week, 60, 6000), (1, 9 + 2 * week, 60, 6000)])
  expect lifts(ranking.products) == "2:50 1:50 0:-100"
  expect places(ranking.products) == [some(1), some(1), some(3)]
}

test "the only product on air has no place" {
  ranking = rank_rows([(0, 9, 60, 60), (0, 10, 60, 120)])
  expect ranking.segments.map(each => each.id) == [1, 0]
  expect places(ranking.segments).all(place => place is none)
}

// The rival earns 10 won a minute, and product 0 has two hours.
test "the fee that's needed is rounded up, and the one that's paid to the even won" {
  (margin, needed) = each((1203, -1), (1202, -1), (1201, 0), (1200, 0), (1199, 1), (-1, 601))
  standings = rank_rows([(0, 9, 120, margin), (1, 9 + week, 120, 1200)]).products
  own = standings.first_where(each => each.id == 0) else panic("it aired")
  expect own.needed_per_hour() == needed

  (fees, paid) = each((1, 0), (3, 2), (-3, -2), (-5, -2))
  expect Standing { ..own, fees }.paid_per_hour() == paid
}
