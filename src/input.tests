const margins = "product,margin\npan,100\ncoat,200\n"

fn catalog_in(text: Str) -> Catalog {
  var headings = Headings {}
  read_margins(text, edit headings)
}

// Books with this schedule and no sales.
fn books_with(schedule: Str) -> Books {
  orders = "order,product,placed,quantity"
  read(Files { margins, schedule, orders, returns: "order,returned,quantity" }, 0)
}

fn margins_mistake(text: Str) -> Text {
  _ = catalog_in(text) catch mistake { return mistake.describe() }
  "no mistake"
}

fn schedule_mistake(rows: Str) -> Text {
  _ = books_with("segment,product,kind,start,end\n{rows}") catch mistake {
    return mistake.describe()
  }

  "no mistake"
}

test "margins are read as a spreadsheet saves them" {
  text = "\u{feff}Name, Product ,MARGIN,return_cost,buyer\r\n"
    + "프라이팬, pan ,\"12,000\",3000,Kim\r\n,,,,\r\n,gift,-500,,Lee\r\n"
  expect catalog_in(text).codes == [
    Code { text: "pan", name: "프라이팬", terms: [Terms { margin: 12_000, return_cost: 3000 }] },
    Code { text: "gift", name: "", terms: [Terms { margin: -500, return_cost: 0 }] },
  ]
}

test "a heading may have a space for its underscore" {
  expect catalog_in("Product,Margin,Return cost\npan,5,3").codes[0].terms[0].return_cost == 3
}

test "no column is lost by how its heading's words are joined or capitalized" {
  headings =
    "product,name,margin,return_cost".replace("_", each("_", " ", "-", "", "\u{3000}", " _"))
  written = each(headings, headings.upper_ascii(), headings.replace(",", " , "))
  expect catalog_in("{written}\npan,Pan,5,3").codes
    == [Code { text: "pan", name: "Pan", terms: [Terms { margin: 5, return_cost: 3 }] }]
}

test "two columns that aren't read may have the same heading" {
  expect margins_mistake("product,비고,margin,비고\npan,a,5,b") == "no mistake"
}

test "a margin may be as large as a trillion won, either way" {
  margin = each(max_won, -max_won)
  expect catalog_in("product,margin\npan,{margin}").codes[0].terms[0].margin == margin
}

test "the wide spaces that a Korean keyboard types are trimmed too" {
  expect catalog_in("product,margin\n\u{3000}pan\u{a0},5").codes[0].text == "pan"
}

test "a mistake in the margins is refused, with its place" {
  expect margins_mistake("") == "margins.csv: there's no column named product"
  expect margins_mistake("product,price\n") == "margins.csv: there's no column named margin"
  expect margins_mistake("{margins}pan,5") == "margins.csv, line 4: product pan is listed twice"
  expect margins_mistake("{margins},5") == "margins.csv, line 4: product is empty"
  expect margins_mistake("{margins}\"hat,5") == "margins.csv, line 4: a quote isn't closed"
  expect margins_mistake("product,margin,return_cost\npan,5,-1")
    == "margins.csv, line 2: return_cost must be a whole number from 0 to 1,000,000,000,000, "
      + "but is \"-1\""

  margin = each("", "1.5", "12,00", "35%", "1000000000001", "99999999999999999999")
  expect margins_mistake("{margins}hat,\"{margin}\"")
    .starts_with("margins.csv, line 4: margin must")
}

const dated = "product,margin,from"

test "a product's rows may be in any order, and the earliest gives its name" {
  text = """
    product,name,margin,return_cost,from
    pan,Sale,3,,1970-01-02
    coat,Later,9,9,1970-01-01 0:00:01
    pan,Pan,5,2,
    coat,,7,1,1970-01-01
    pan,Old,4,1,1969-12-31T15:01Z
    """
  codes = catalog_in(text).codes
  expect codes.map(code => "{code.text} {code.name}") == ["pan Pan", "coat "]
  expect codes[0].terms == [
    Terms { from: beginning, margin: 5, return_cost: 2 },
    Terms { from: 60, margin: 4, return_cost: 1 },
    Terms { from: 86_400, margin: 3, return_cost: 0 },
  ]

  expect codes[1].terms.map(terms => terms.from) == [0, 1]
}

test "two rows for a product can't have the same moment, however it's written" {
  same = each("2025-03-04", "2025-03-04 0:00", "2025-03-03 24:00", "2025-03-03T15:00:00.0Z")
  expect margins_mistake("{dated}\npan,1,2025-03-04\npan,2,2025-03-05\ncoat,3,{same}\npan,1,{same}")
    == "margins.csv, line 5: product pan is listed twice"
  expect margins_mistake("{dated}\npan,1,\npan,2,2025-03-05\npan,3, ")
    == "margins.csv, line 4: product pan is listed twice"
  expect margins_mistake("{dated}\npan,1,\npan,2,0000-01-01\npan,3,9999-12-31") == "no mistake"
}

test "a from that's neither a date nor a segment's start is refused" {
  (from, expected) = each(
    ("soon", "a date or a time such as 2025-03-04 21:30"),
    ("2025-02-30", "a date or a time such as 2025-03-04 21:30"),
    ("2025-03-04 9:5", "a date or a time such as 2025-03-04 21:30"),
    ("2025-03-04 21", "a time such as 2025-03-04 21:30"),
    ("2025-03-04 00", "a time such as 2025-03-04 21:30"),
    ("2025-03-04 21:30:00.5", "in whole seconds"),
    ("2025-03-04 8:59:60", "in whole seconds"),
  )

  expect margins_mistake("{dated}\npan,1,{from}")
    == "margins.csv, line 2: from must be {expected}, but is \"{from}\""
}

const linked = "product,margin,from,same_as"

test "one filled same_as is enough, and an empty one or the row's own code says nothing" {
  text = """
    product,margin,from,Same as
    old,1,,old
    old,1,2099-01-01, new
    old,1,2025-03-04,
    new,1,,new
    older,1,,new
    older,1,2025-03-04,new
    pot,1,,
    """
  expect catalog_in(text).codes.map(code => code.same_as) == [some(1), none, some(1), none]
}

test "a main code has to be in the margins, as it's written" {
  main = each("hat", "POT")
  expect margins_mistake(
    "{linked}\npan,1,,\npan,1,2025-03-04,{main}\npan,1,2025-03-05,{main}\npot,1,,"
  ) == "margins.csv, line 3: same_as for pan is {main}, which isn't in margins.csv"
}

test "a main code can't itself be the same as another" {
  expect margins_mistake("{linked}\na,1,,b\nb,1,,\nb,1,2025-03-04,c\nc,1,,")
    == "margins.csv, line 2: same_as for a is b, which is itself the same as c"
  expect margins_mistake("{linked}\nc,1,,\nb,1,,c\na,1,,b")
    == "margins.csv, line 4: same_as for a is b, which is itself the same as c"
  expect margins_mistake("{linked}\na,1,,b\nb,1,,a")
    == "margins.csv, line 2: same_as for a is b, which is itself the same as a"
}

test "a code can't have two main codes" {
  expect margins_mistake("{linked}\na,1,,b\na,1,2025-03-04,\na,1,2025-03-05,c\nb,1,,\nc,1,,")
    == "margins.csv, line 4: same_as for a is c, but an earlier row has b"
}

test "the schedule may be in any order" {
  text = """
    segment,product,kind,start,end
    b,coat,Rerun,1970-01-01 01:00,1970-01-01 02:00
    a,pan,live,1970-01-01 00:00,1970-01-01 01:00
    """
  expect books_with(text).schedule.segments == [
    Segment { id: "a", code: 0, kind: :live, start: 0, end: 3600 },
    Segment { id: "b", code: 1, kind: :rerun, start: 3600, end: 7200 },
  ]
}

test "a mistake in the schedule is refused, with its place" {
  hour = "2025-03-04 10:00,2025-03-04 11:00"
  expect schedule_mistake("a,hat,live,{hour}")
    == "schedule.csv, line 2: product hat isn't in margins.csv"
  expect schedule_mistake("a,pan,taped,{hour}")
    == `schedule.csv, line 2: kind must be live or rerun, but is "taped"`
  expect schedule_mistake("a,pan,live,{hour}\na,pan,live,{hour}")
    == "schedule.csv, line 3: segment a is listed twice"
  expect schedule_mistake("a,pan,live,{hour}\nb,coat,live,{hour}")
    == "schedule.csv: segments a and b are on air at the same time"
  expect schedule_mistake("a,pan,live,2025-03-04 10:00,2025-03-04 10:00")
    == "schedule.csv, line 2: segment a must end after it starts"
  expect schedule_mistake("a,pan,live,2025-03-04,2025-03-05")
    == `schedule.csv, line 2: start must be a time such as 2025-03-04 21:30, but is "2025-03-04"`
  expect schedule_mistake("a,pan,live,2025-03-04 10:00:00.5,2025-03-04 11:00")
    == `schedule.csv, line 2: start must be in whole seconds, but is "2025-03-04 10:00:00.5"`
  expect schedule_mistake("a,pan,live,2025-03-04 10:00,2025-03-04 10:59:60")
    == `schedule.csv, line 2: end must be in whole seconds, but is "2025-03-04 10:59:60"`
}

fn books_with_fee(cell: Str) -> Books {
  text =
    "Fee,segment,product,kind,start,end\n\"{cell}\",a,pan,rerun,2025-03-04 9:00,2025-03-04 10:00"
  books_with(text)
}

test "a fee is an amount like a margin, and an empty one is 0" {
  (cell, fee) = each(("90,000", 90_000), (" ", 0), ("{max_won}", max_won), ("-{max_won}", -max_won))
  books = books_with_fee(cell)
  expect books.headings.has(:fee) and books.schedule.segments[0].fee == fee
}

test "a mistake in a fee is refused, with its place" {
  cell = each("1.5", "12,00", "free", "1000000000001", "-1000000000001")
  expect books_with_fee(cell) fails Mistake { file: "schedule.csv", line: some(2), .. }
}

// Small files, of which one has columns added on its left and its right.
fn with_columns(file: Int, left: Str, right: Str) -> Files {
  var tables: List<List<Text>> = [
    ["product,margin,name,return_cost", "pan,5,Pan,3"],
    ["segment,product,kind,start,end", "s,pan,live,1970-01-01 10:00,1970-01-01 11:00"],
    ["order,product,placed,quantity", "o,pan,1970-01-01 10:30,2"],
    ["order,returned,quantity", "o,1970-01-01,1"],
  ]
  tables[file] = ["{left},{tables[file][0]},{right}", "7,{tables[file][1]},8"]
  texts = tables.map(rows => rows.join("\n"))
  Files { margins: texts[0], schedule: texts[1], orders: texts[2], returns: texts[3] }
}

const other_headings = ["", " ", "memo", "Memo", "me_mo", "-", "margin %"]

test "other columns never change what's read from any file" {
  files = with_columns(each(0..4), each(other_headings), each(other_headings))
  expect read(files, 0) == read(with_columns(0, "a", "b"), 0)
}

test "a column that's read can't appear twice" {
  (file, heading) =
    each((0, "margin"), (0, "Return cost"), (1, "END"), (2, "quantity"), (3, " order"))
  expect read(with_columns(file, heading, "memo"), 0) fails Mistake { line: some(1), .. }
}

const order = "o1,coat,1970-01-02 23:00,3"

// It's now the start of 1970-01-11.
fn read_sales(orders: Str, returns: Str) -> Books {
  files = Files {
    margins,
    schedule: "segment,product,kind,start,end",
    orders: "order,product,placed,quantity\n{orders}",
    returns: "order,returned,quantity\n{returns}",
  }

  read(files, 10 * korean_time.day)
}

fn sales_mistake(orders: Str, returns: Str) -> Text {
  _ = read_sales(orders, returns) catch mistake { return mistake.describe() }
  "no mistake"
}

test "an order may come back in parts, from the same day until today" {
  books = read_sales(order, "o1,1970-01-02,1\no1,1970-01-11 23:59,2")
  var expected = Order("o1", 1, 47 * korean_time.hour, 3)
  expect expected.add_return(Return { days_after: 0, quantity: 1 })
  expect expected.add_return(Return { days_after: 9, quantity: 2 })
  expect books.orders == [expected]
  expect books.unmatched_returns == 0
}

test "a return for an order that isn't in the file is counted apart" {
  books = read_sales(order, "o0,1970-01-03,1")
  expect books.unmatched_returns == 1 and books.orders[0].returned() == 0
  expect read_sales(order, "o0,1970-01-03,1\no0,1970-01-04,1\nO1,1970-01-03,1").unmatched_returns
    == 3
}

test "an order may be from the last second of today" {
  expect sales_mistake("o1,pan,1970-01-11 23:59:59,1", "") == "no mistake"
}

test "a broken row far down a file is refused, and isn't taken for its end" {
  var rows = ""
  for number in 0..100 { rows.add("o{number},pan,1970-01-02 23:00,1\n") }
  expect read_sales(rows, "").orders.size == 100
  broken = each("x,pan", "x,pan,1970-01-02 23:00,1,1", "\"x,pan,1970-01-02 23:00,1")
  expect sales_mistake("{rows}{broken}", "").starts_with("orders.csv, line 102: ")
}

test "a mistake in the orders is refused, with its place" {
  expect sales_mistake("{order}\n{order}", "") == "orders.csv, line 3: order o1 is listed twice"
  expect sales_mistake("o1,hat,1970-01-02 23:00,1", "")
    == "orders.csv, line 2: product hat isn't in margins.csv"
  expect sales_mistake("o1,pan,1970-01-02 23:00,0", "")
    == `orders.csv, line 2: quantity must be a whole number from 1 to 1,000,000, but is "0"`
  expect sales_mistake("o1,pan,1970-01-02,1", "")
    == `orders.csv, line 2: placed must be a time such as 2025-03-04 21:30, but is "1970-01-02"`
  expect sales_mistake("o1,pan,1970-01-12 00:00,1", "")
    == `orders.csv, line 2: placed must be today or earlier, but is "1970-01-12 00:00"`
}

test "a mistake in the returns is refused, with its place" {
  expect sales_mistake(order, "o1,1970-01-03,2\no1,1970-01-04,2")
    == "returns.csv, line 3: order o1 has more units returned than the 3 sold"
  expect sales_mistake(order, "o1,1970-01-01,1")
    == "returns.csv, line 2: order o1 is returned before it was placed"
  expect sales_mistake(order, "o1,2070-01-03,1")
    == `returns.csv, line 2: returned must be today or earlier, but is "2070-01-03"`
  expect sales_mistake(order, "o1,1970-01-03,0")
    == `returns.csv, line 2: quantity must be a whole number from 1 to 1,000,000, but is "0"`
  expect sales_mistake(order, "o1,,1")
    == `returns.csv, line 2: returned must be a date such as 2025-03-04, but is ""`
}
