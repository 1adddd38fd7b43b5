// Turns the input files into checked values.
import ./korean_time { Time }
import ./sales { Code, Order, Return, Terms, beginning, max_quantity, max_won }
import ./schedule { CodeId, Kind, Schedule, Segment }
import ./sheet { Mistake, Sheet }

pub const margins_file = "margins.csv"
pub const schedule_file = "schedule.csv"
pub const orders_file = "orders.csv"
pub const returns_file = "returns.csv"

// The text of each file.
pub data Files { margins: Text, schedule: Text, orders: Text, returns: Text }

// The columns that a file needn't have. A near miss is a heading that isn't read, though it begins
// with the name of a column that its file lacks.
pub table OptionalColumn | file: Str     | notices_near_miss: Bool {
  fee                    | schedule_file | true
  name                   | margins_file  | false
  return_cost            | margins_file  | false
  from                   | margins_file  | true
  same_as                | margins_file  | true
}

// What the files' headings say about their optional columns.
pub type Headings {
  present: List<OptionalColumn> = [],
  pub readonly near_misses: Map<OptionalColumn, Text> = Map(),
}

pub fn Headings.has(self, column: OptionalColumn) -> Bool { @present.has(column) }

// Opens a file with its optional columns, and records what its headings say about them.
fn Headings.open(edit self, file: Str, text: Str, required: [Str]) -> Sheet {
  optional = OptionalColumn.all.filter(column => column.file == file)
  sheet = Sheet(file, text, required, optional.map(column => column.name))
  for column in optional {
    if sheet.has_column(column.name) {
      @present.push(column)
    } else if column.notices_near_miss
        and sheet.heading_that_begins_with(column.name) is some(near) {
      @near_misses[column] = near
    }
  }

  sheet
}

pub data Books {
  headings: Headings,
  codes: List<Code>,
  schedule: Schedule,
  orders: List<Order>,
  // Rows of returns for orders that aren't in the file. An export by date always has some, for
  // orders from before it begins.
  unmatched_returns: Int,
}

type Catalog { codes: List<Code> = [], ids: Map<Text, CodeId> = Map() }

fn Catalog.code_in(self, row: Sheet) -> CodeId {
  code = row.id("product")
  @ids.get(code) else fail row.mistake("product {code} isn't in {margins_file}")
}

// Dropping a fraction from a start could give a segment or a margin an order from just before it.
fn whole_time(row: Sheet, column: Str) -> Time {
  stamp = row.time(column)
  if stamp.has_fraction { fail row.misfit(column, "in whole seconds") }
  stamp.at
}

// When a row of the margins comes into force.
fn margin_start(row: Sheet) -> Int {
  written = row.cell("from")
  if written.is_empty() { return beginning }
  stamp = korean_time.parse(written)
    else fail row.misfit("from", "a date or a time such as 2025-03-04 21:30")
  if korean_time.is_date_alone(written) { stamp.at } else { whole_time(row, "from") }
}

data MarginRow { name: Text, terms: Terms }

// Each code's rows so far. `starts` has each row's code and `from`, to find one that's repeated.
type MarginRows { by_code: Map<Text, List<MarginRow>> = Map(), starts: Set<(Text, Int)> = Set() }

fn MarginRows.add(edit self, code: Str, row: Sheet) {
  from = margin_start(row)
  if not @starts.add((code, from)) { fail row.mistake("product {code} is listed twice") }
  terms = Terms {
    from,
    margin: row.number("margin", -max_won, max_won),
    return_cost: row.number_or_zero("return_cost", 0, max_won),
  }

  @by_code.get_or_insert(code, []).push(MarginRow { name: row.cell("name"), terms })
}

fn code_of(text: Str, take rows: List<MarginRow>) -> Code {
  rows.sort_by_int(row => row.terms.from)
  Code { text, name: rows[0].name, terms: rows.map(row => row.terms) }
}

// The main code that a code is the same as, and the first line that says so.
data Link { main: Text, line: Int }

type Links { by_code: Map<Text, Link> = Map() }

fn Links.add(edit self, code: Str, row: Sheet) {
  main = row.cell("same_as")
  if main.is_empty() or main == code { return }
  first = @by_code.get_or_insert(code, Link { main, line: row.line() })
  if first.main != main {
    fail row.mistake("same_as for {code} is {main}, but an earlier row has {first.main}")
  }
}

fn Link.mistake(self, code: Str, fault: Str) -> Mistake {
  Mistake {
    file: margins_file,
    line: @line,
    message: "same_as for {code} is {@main}, which {fault}",
  }
}

// This comes after all the rows, since a main code may be further down the file.
fn Catalog.join_codes(edit self, links: Links) {
  for code, link in links.by_code {
    main = @ids.get(link.main) else fail link.mistake(code, "isn't in {margins_file}")
    if links.by_code.get(link.main) is some(onward) {
      fail link.mistake(code, "is itself the same as {onward.main}")
    }

    @codes[@ids[code]].same_as = main
  }
}

fn Catalog.new(take rows_by_code: Map<Text, List<MarginRow>>, links: Links) -> Catalog {
  var catalog = Catalog {}
  for code, rows in take rows_by_code {
    catalog.ids[code] = catalog.codes.size
    catalog.codes.push(code_of(code, rows))
  }

  catalog.join_codes(links)
  catalog
}

fn read_margins(text: Str, edit headings: Headings) -> Catalog {
  var row = headings.open(margins_file, text, ["product", "margin"])
  var rows = MarginRows {}, links = Links {}
  while row.next() {
    code = row.id("product")
    rows.add(code, row)
    links.add(code, row)
  }

  Catalog(take rows.by_code, links)
}

fn read_schedule(text: Str, catalog: Catalog, edit headings: Headings) -> Schedule {
  var row = headings.open(schedule_file, text, ["segment", "product", "kind", "start", "end"])
  var segments = List<Segment>(), ids = Set<Text>()
  while row.next() {
    id = row.id("segment")
    if not ids.add(id) { fail row.mistake("segment {id} is listed twice") }
    kind =
      Kind.from_name(row.cell("kind").lower_ascii()) else fail row.misfit("kind", "live or rerun")
    start = whole_time(row, "start")
    end = whole_time(row, "end")
    if end <= start { fail row.mistake("segment {id} must end after it starts") }
    fee = row.number_or_zero("fee", -max_won, max_won)
    segments.push(Segment { id, code: catalog.code_in(row), kind, start, end, fee })
  }

  Schedule(segments) catch overlap {
    fail Mistake {
      file: schedule_file,
      message: "segments {overlap.first} and {overlap.second} are on air at the same time",
    }
  }
}

// One mistyped year would make every order look too old to come back.
fn refuse_future(row: Sheet, column: Str, at: Time, now: Time) {
  if at > korean_time.end_of_day(now) { fail row.misfit(column, "today or earlier") }
}

type OrderBook { orders: List<Order> = [], positions: Map<Text, Size> = Map() }

fn read_orders(text: Str, catalog: Catalog, now: Time) -> OrderBook {
  var row = Sheet(orders_file, text, ["order", "product", "placed", "quantity"])
  var book = OrderBook {}
  while row.next() {
    id = row.id("order")
    if book.positions.has(id) { fail row.mistake("order {id} is listed twice") }
    placed = row.time("placed").at
    refuse_future(row, "placed", placed, now)
    book.positions[id] = book.orders.size
    quantity = row.number("quantity", 1, max_quantity)
    code = catalog.code_in(row)
    if catalog.codes[code].terms_at(placed) is none {
      fail row.mistake("order {id} was placed before any margin for {row.cell("product")}")
    }

    book.orders.push(Order(id, code, placed, quantity))
  }

  book
}

// Adds each return to its order, and counts the rows that have none.
fn OrderBook.read_returns(edit self, text: Str, now: Time) -> Int {
  var row = Sheet(returns_file, text, ["order", "returned", "quantity"]), unmatched = 0
  while row.next() {
    id = row.id("order")
    quantity = row.number("quantity", 1, max_quantity)
    returned = korean_time.parse(row.cell("returned"))
      else fail row.misfit("returned", "a date such as 2025-03-04")
    refuse_future(row, "returned", returned.at, now)
    position = @positions.get(id) else {
      unmatched += 1
      continue
    }

    edit order = @orders[position]
    days_after = Size.of(order.age(returned.at))
      else fail row.mistake("order {id} is returned before it was placed")
    if not order.add_return(Return { days_after, quantity }) {
      fail row.mistake("order {id} has more units returned than the {order.quantity} sold")
    }
  }

  unmatched
}

pub fn read(files: Files, now: Time) -> Books {
  var headings = Headings {}
  catalog = read_margins(files.margins, edit headings)
  schedule = read_schedule(files.schedule, catalog, edit headings)
  var book = read_orders(files.orders, catalog, now)
  unmatched_returns = book.read_returns(files.returns, now)
  Books { headings, codes: catalog.codes, schedule, orders: book.orders, unmatched_returns }
}
