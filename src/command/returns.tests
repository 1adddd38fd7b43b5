// The returns that a report counts, and those that it expects.
import time
import server/scenarios
import ../input { Files }
import ../main { notes_in, rows_in, run_on }
import ./folders { no_segments, numbered, three_shows, two_saturdays }

test "nothing is expected back after --return-days" with scenarios {
  options = "--as-of 2025-03-03 --show sources"
  expect rows_in(run_on(three_shows, "{options} --return-days 5")).last()
    == "total 34 94 42 5.00 600,000 162,000 180,000 258,000"
  expect rows_in(run_on(three_shows, "{options} --return-days 4")).last()
    == "total 34 94 42 0.00 600,000 162,000 0 438,000"
}

test "two identical rows are two returns, and one with no order is left out" with scenarios {
  orders = "order,product,placed,quantity\na,pan,2025-03-01 21:05,10\nb,coat,2025-03-08 21:05,10"
  returns = """
    order,returned,quantity
    a,2025-03-04,1
    a,2025-03-04,1
    a,2025-03-06,2
    z,2025-03-05,3
    """
  result = run_on(Files { ..two_saturdays, orders, returns }, "--show sources --csv")
  expect result.stdout
    == "\u{feff}product,product_name,source,orders,units,actual_returns,expected_returns,"
      + "gross_margin,actual_loss,expected_loss,expected_profit\r\n"
      + "pan,,live,1,10,4,0.00,60000,36000,0,24000\r\n"
      + "coat,,live,1,10,0,0.00,120000,0,0,120000\r\n"
      + ",,total,2,20,4,0.00,180000,36000,0,144000\r\n"
  expect notes_in(result).has("left out 1 row of returns.csv, with no matching order in orders.csv")
}

// Of each 10 pans, 2 came back on day 5 and 1 on day 6. No coat has come back.
const slow_returns = Files {
  ..two_saturdays,
  orders: """
    order,product,placed,quantity
    {numbered("a", 30, _ => "pan,2025-03-01 21:10,10")}
    b,coat,2025-03-08 21:10,100
    """,
  returns: """
    order,returned,quantity
    {numbered("a", 30, _ => "2025-03-06,2")}
    {numbered("a", 30, _ => "2025-03-07,1")}
    """,
}

test "a return that took longer than --return-days counts, but teaches nothing" with scenarios {
  result = run_on(slow_returns, "--show sources --as-of 2025-03-08 --return-days 5")
  expect rows_in(result) == [
    "pan live 30 300 90 0.00 1,800,000 810,000 0 990,000",
    "coat live 1 100 0 20.00 1,200,000 0 360,000 840,000",
    "total 31 400 90 20.00 3,000,000 810,000 360,000 1,830,000",
  ]

  expect notes_in(result)
    .any(note => note.starts_with("30 returns took longer than --return-days 5."))
}

test "returns that are overdue count as kept, with a note" with scenarios {
  returns = "order,returned,quantity\n{numbered("a", 30, _ => "2025-03-06,2")}"
  result = run_on(Files { ..slow_returns, returns }, "--as-of 2025-03-20")
  expect rows_in(result) == [
    "1 pan 60 300 60 0.00 1,260,000 21,000 20,000 1,000 weekday and hour",
    "2 coat 60 100 0 0.00 1,200,000 20,000 21,000 -1,000 weekday and hour",
  ]

  expect notes_in(result).any(
    note => note.starts_with("about 20 units were due back after 2025-03-06, but none came back")
  )
}

fn days_after(date: Str, days: Int) -> time.Date {
  time.Date.parse(date)?.plus_days(days) else panic("that's a date")
}

const launch_margins = "product,margin,return_cost\ncoat,10000,3000\npan,10000,3000"

const launch_schedule = """
  segment,product,kind,start,end
  s1,pan,live,2025-03-01 09:00,2025-03-01 10:00
  s2,coat,live,2025-04-05 22:00,2025-04-05 23:00
  """

// A fifth of the pans came back, evenly over days 3 to 22. Each of the new coat's ten orders has 4
// of its 100 units canceled, on one of its first `days` days.
fn canceled_launch(days: Int) -> Files {
  Files {
    margins: launch_margins,
    schedule: launch_schedule,
    orders: """
      order,product,placed,quantity
      {numbered("a", 40, _ => "pan,2025-03-01 09:10,500")}
      {numbered("b", 10, _ => "coat,2025-04-05 22:50,100")}
      """,
    returns: """
      order,returned,quantity
      {numbered("a", 40, number => "{days_after("2025-03-01", 3 + number % 20)},100")}
      {numbered("b", 10, number => "{days_after("2025-04-05", number % days)},4")}
      """,
  }
}

test "a new product that's canceled on its first night isn't all expected back" with scenarios {
  expect rows_in(run_on(canceled_launch(days: 1), "--as-of 2025-04-05")) == [
    "1 pan 60 20,000 4,000 0.00 148,000,000 2,466,667 116,400 2,350,267 whole channel",
    "2 coat 60 1,000 40 192.00 6,984,000 116,400 2,466,667 -2,350,267 whole channel",
  ]
}

test "nor is one that's canceled over its first three days" with scenarios {
  expect rows_in(run_on(canceled_launch(days: 3), "--show sources --as-of 2025-04-07")) == [
    "coat live 10 1,000 40 192.00 10,000,000 520,000 2,496,000 6,984,000",
    "pan live 40 20,000 4,000 0.00 200,000,000 52,000,000 0 148,000,000",
    "total 50 21,000 4,040 192.00 210,000,000 52,520,000 2,496,000 154,984,000",
  ]
}

// Of each 100 pans, 5 were canceled that day, and 19 came back on one of days 3 to 22.
test "a new product that airs too late to be canceled is still expected back" with scenarios {
  folder = Files {
    margins: launch_margins,
    schedule: launch_schedule,
    orders: """
      order,product,placed,quantity
      {numbered("a", 40, _ => "pan,2025-03-01 09:10,100")}
      {numbered("b", 7, _ => "coat,2025-04-05 22:50,500")}
      """,
    returns: """
      order,returned,quantity
      {numbered("a", 40, number => "{days_after("2025-03-01", 3 + number % 20)},19")}
      {numbered("a", 40, _ => "2025-03-01,5")}
      """,
  }

  expect rows_in(run_on(folder, "--as-of 2025-04-05")) == [
    "1 pan 60 4,000 960 0.00 27,520,000 458,667 431,667 27,000 whole channel",
    "2 coat 60 3,500 0 700.00 25,900,000 431,667 458,667 -27,000 whole channel",
  ]
}

// 5% of the pans came back and 40% of the new codes' units will, evenly over days 1 to 20. The
// report is as of their day 10.
test "a large launch's high rate of returns is believed" with scenarios {
  (sold, codes) = each((3000, 1), (20_000, 1), (3000, 10), (20_000, 10))
  folder = Files {
    margins: "product,margin\npan,1\n{numbered("new", codes, _ => "1")}",
    schedule: no_segments,
    orders: """
      order,product,placed,quantity
      {numbered("a", 100, _ => "pan,2025-03-01 09:10,20")}
      {numbered("b", 200, number => "new{number / 20 % codes},2025-03-22 21:10,{sold / 200}")}
      """,
    returns: """
      order,returned,quantity
      {numbered("a", 100, number => "{days_after("2025-03-01", 1 + number % 20)},1")}
      {numbered("b", 200, number => "{days_after("2025-03-22", 1 + number % 20)},{sold / 500}")}
      """,
  }

  total = rows_in(run_on(folder, "--show sources --as-of 2025-04-01")).last() else ""
  expected = total.replace(",", "").words().get(4)?.to_float() else panic("it has a total")
  to_come = F64(sold / 5)
  expect 0.8 * to_come <= expected <= 1.2 * to_come
}
