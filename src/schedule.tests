fn live(id: Str, code: CodeId, start: Time, end: Time) -> Segment {
  Segment { id, code, kind: :live, start, end }
}

test "a segment earns orders from its first second until its tail runs out" {
  schedule = Schedule([live("a", 0, 100, 200)])
  expect schedule.credit(0, 99, 30) is none
  expect schedule.credit(0, each(100, 199, 200, 229), 30) == 0
  expect schedule.credit(0, 230, 30) is none
  expect schedule.credit(0, 200, 0) is none
  expect schedule.credit(1, 150, 30) is none
}

test "a tail runs on under another product, but gives way to the same one" {
  schedule = Schedule([live("c", 0, 210, 300), live("a", 0, 100, 200), live("b", 1, 200, 210)])
  expect schedule.segments.map(segment => segment.id) == ["a", "b", "c"]
  expect schedule.credit(0, 209, 30) == 0
  expect schedule.credit(0, 210, 30) == 2
  expect schedule.credit(1, 215, 30) == 1
}

test "with no segments, everything is background demand" {
  expect Schedule([]).credit(0, 0, 30) is none
}

test "two segments can't be on air at once" {
  expect Schedule([live("b", 1, each(100, 199), 300), live("a", 0, 99, 200)]) fails Overlap {
    first: "a",
    second: "b",
  }
}

test "a segment airs on each day that it runs through, but not on one that begins as it ends" {
  day = korean_time.day
  schedule = Schedule([live("a", 0, -day - 1, day), live("b", 0, 3 * day, 3 * day + 1)])
  second = each(0, day - 1)
  days: List<Int> = [-3, -2, -1, 0, 1, 2, 3, 4]
  expect days.filter(number => schedule.airs_on_day_of(number * day + second)) == [-2, -1, 0, 3]
}
