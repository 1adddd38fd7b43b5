const margins = "product,margin\npan,100\ncoat,200\n"

fn margins_mistake(text: Str) -> Text {
  _ = read_margins(text) catch mistake { return mistake.describe() }
  "no mistake"
}

fn schedule_mistake(rows: Str) -> Text {
  _ = read_schedule("segment,product,kind,start,end\n{rows}", read_margins(margins)) catch mistake {
    return mistake.describe()
  }

  "no mistake"
}

test "margins are read as a spreadsheet saves them" {
  text = "\u{feff}Name, Product ,MARGIN,return_cost,buyer\r\n"
    + "프라이팬, pan ,\"12,000\",3000,Kim\r\n,,,,\r\n,gift,-500,,Lee\r\n"
  expect read_margins(text).products == [
    Product { code: "pan", name: "프라이팬", margin: 12_000, return_cost: 3000 },
    Product { code: "gift", name: "", margin: -500, return_cost: 0 },
  ]
}

test "a mistake in the margins is refused, with its place" {
  expect margins_mistake("") == "margins.csv: there's no column named product"
  expect margins_mistake("product,price\n") == "margins.csv: there's no column named margin"
  expect margins_mistake("{margins}pan,5") == "margins.csv, line 4: product pan is listed twice"
  expect margins_mistake("{margins},5") == "margins.csv, line 4: product is empty"
  expect margins_mistake("{margins}\"hat,5") == "margins.csv, line 4: a quote isn't closed"
  expect margins_mistake("product,margin,return_cost\npan,5,-1")
    == "margins.csv, line 2: return_cost must be a whole number from 0 to 1,000,000,000,000, "
      + "but is \"-1\""

  margin = each("", "1.5", "12,00", "35%", "1000000000001", "99999999999999999999")
  expect margins_mistake("{margins}hat,\"{margin}\"")
    .starts_with("margins.csv, line 4: margin must")
}

test "the schedule may be in any order" {
  text = """
    segment,product,kind,start,end
    b,coat,Rerun,1970-01-01 01:00,1970-01-01 02:00
    a,pan,live,1970-01-01 00:00,1970-01-01 01:00
    """
  expect read_schedule(text, read_margins(margins)).segments == [
    Segment { id: "a", product: 0, kind: :live, start: 0, end: 3600 },
    Segment { id: "b", product: 1, kind: :rerun, start: 3600, end: 7200 },
  ]
}

test "a mistake in the schedule is refused, with its place" {
  hour = "2025-03-04 10:00,2025-03-04 11:00"
  expect schedule_mistake("a,hat,live,{hour}")
    == "schedule.csv, line 2: product hat isn't in margins.csv"
  expect schedule_mistake("a,pan,taped,{hour}")
    == `schedule.csv, line 2: kind must be live or rerun, but is "taped"`
  expect schedule_mistake("a,pan,live,{hour}\na,pan,live,{hour}")
    == "schedule.csv, line 3: segment a is listed twice"
  expect schedule_mistake("a,pan,live,{hour}\nb,coat,live,{hour}")
    == "schedule.csv: segments a and b are on air at the same time"
  expect schedule_mistake("a,pan,live,2025-03-04 10:00,2025-03-04 10:00")
    == "schedule.csv, line 2: segment a must end after it starts"
  expect schedule_mistake("a,pan,live,2025-03-04,2025-03-05")
    == `schedule.csv, line 2: start must be a time such as 2025-03-04 21:30, but is "2025-03-04"`
  expect schedule_mistake("a,pan,live,2025-03-04 10:00:00.5,2025-03-04 11:00")
    == `schedule.csv, line 2: start must be in whole seconds, but is "2025-03-04 10:00:00.5"`
}
