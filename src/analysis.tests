import ./input { Files }

pub const shows = """
  segment,product,kind,start,end
  eve,pan,live,2025-03-03 23:30,2025-03-04 07:00
  dawn,coat,live,2025-03-04 07:00,2025-03-04 08:00
  pan,pan,live,2025-03-04 10:00,2025-03-04 11:00
  coat,coat,live,2025-03-04 11:00,2025-03-04 12:00
  next,pan,live,2025-03-05 10:00,2025-03-05 11:00
  """

pub const plain = Settings { now: 1_800_000_000, tail: 1800, return_days: 0 }

pub fn at(text: Str) -> Time { (korean_time.parse(text) else panic("that's a time")).at }

fn as_of(date: Str) -> Settings {
  Settings { ..plain, cutoff: korean_time.end_of_day(at(date)) }
}

// Sells one pan at each of these times in March 2025, as orders 0, 1 and so on.
pub fn sell(times: [Str], settings: Settings, returns: Str = "") -> Analysis {
  var orders = "order,product,placed,quantity\n"
  for id, time in times { orders.add("{id},pan,2025-03-{time},1\n") }
  files = Files {
    margins: "product,margin\npan,100\ncoat,200",
    schedule: shows,
    orders,
    returns: "order,returned,quantity\n{returns}",
  }

  analyze(input.read(files, settings.now), settings)
}

fn Analysis.ranked(self) -> Text {
  @ranking.segments.map(each => @books.schedule.segments[each.id].id).sorted().join(" ")
}

test "a segment is ranked once the orders reach the end of its tail" {
  expect sell(["04 10:05", "04 12:29:58"], plain).ranked() == "pan"
  expect sell(["04 10:05", "04 12:29:59"], plain).ranked() == "coat pan"
}

test "a segment from before the orders begin isn't ranked, but keeps its orders" {
  analysis = sell(["04 06:00", "04 13:00"], plain)
  expect analysis.ranked() == "coat dawn pan"
  expect analysis.ledger.by_segment[0].orders == 1
}

test "an order in a leap second isn't credited to the segment that begins after it" {
  expect sell(["04 09:59:60", "04 10:00:00"], plain).ledger.credits == [none, some(2)]
}

test "a date vouches for the rest of the last order's day, and for no later one" {
  expect sell(["04 10:05"], as_of(each("2025-03-04", "2025-04-01"))).ranked() == "coat pan"
}

test "later returns move the date on, but don't bring in later segments" {
  analysis = sell(["04 10:05", "04 13:00"], plain, "0,2025-03-20,1")
  expect analysis.as_of == at("2025-03-20 23:59:59") and analysis.ranked() == "coat pan"
}

test "orders and returns from after the date are ignored" {
  times = ["04 10:05", "04 23:59:59", "05 00:00"]
  analysis = sell(times, as_of("2025-03-04"), "0,2025-03-05,1\n1,2025-03-04,1\n2,2025-03-05,1")
  expect analysis.books.orders.map(order => order.returned()) == [0, 1]
  expect analysis.books.unmatched_returns == 0
}

test "there have to be some orders" {
  expect sell([], plain) fails Mistake { message: "there are no orders", .. }
  expect sell(["04 10:05"], as_of("2025-03-03")) fails Mistake {
    message: "there are no orders by 2025-03-03",
    ..,
  }
}
