import ./analysis { Settings }
import ./input { Files }
import ./model { Model, Row }
import ./notes { for_report }
import ./sheet { Mistake }
import ./worlds { Change, Few, Item, Recipe, World }

// Reads a report back from its CSV, so that each cell is found by the name that's above it.
fn rows_of(found: Analysis, view: View) -> List<Row> {
  var written = List<u8>()
  for_spreadsheet(found, view, bytes => written.extend(bytes))
  lines = csv.rows(written.utf8() else panic("it's UTF-8"), ',')
  lines[1..].map(cells => {
    var row = Row()
    expect cells.size == lines[0].size
    for at, name in lines[0] { expect row.put(name, cells[at]) is none }
    row
  })
}

test "every cell of every report is the model's" (recipe: Recipe) {
  world = World(recipe)
  expected = Model(world) else {
    expect world.analyze() fails Mistake { file: "orders.csv", line: none, .. }
    return
  }

  found = world.analyze()
  expect rows_of(found, :orders) == expected.orders()
  expect rows_of(found, :sources) == expected.sources()
  expect rows_of(found, :segments) == expected.segments()
  expect rows_of(found, :products) == expected.products()
  expect rows_of(found, :fees) == expected.fees()
  expect for_terminal(found, :products).contains("As of {expected.date()}.")
}

test "the notes are the model's" (recipe: Recipe) {
  world = World(recipe)
  expected = (Model(world) else return).notes(world)
  notes = for_report(world.analyze(), :products)
  expect notes.size == expected.size
  for at, note in notes { expect note.starts_with(expected[at]) }
}

fn squeezed(line: Str) -> Text { line.replace(",", "").words().list().join(" ") }

test "the terminal has the same rows as the CSV" (recipe: Recipe, view: View) {
  world = World(recipe)
  if Model(world) is none { return }
  found = world.analyze()
  expect for_terminal(found, view).lines()[5..].map(line => squeezed(line))
    == rows_of(found, view).map(row => squeezed(row.values().join(" ")))
}

// True for any code of the product that has the code "coat".
fn is_coat(world: World, code: Str) -> Bool {
  Item.from_name(code) is some(item) and world.main_of(item) == world.main_of(:coat)
}

fn slot_averages_of_coats(world: World, view: View) -> List<Text> {
  rows_of(world.analyze(), view)
    .filter(row => is_coat(world, row["product"]))
    .map(row => "{row.get("segment") else ""} {row["slot_per_minute"]}")
    .sorted()
}

// With a forecast, its orders could move the others' expected returns, as NOTES.md says.
test "with the forecast off, selling more of a product doesn't move its slot average" (
  recipe: Recipe,
) {
  world = World { ..World(recipe), return_days: 0 }
  if Model(world) is none { return }
  var boom = copy world
  for edit sale in boom.sales {
    if sale.item == :coat { sale.quantity += 1000 }
  }

  for view in [View.products, :segments] {
    expect slot_averages_of_coats(world, view) == slot_averages_of_coats(boom, view)
  }
}

test "a new margin changes nothing for earlier orders or other products, and no one's returns" (
  recipe: Recipe,
  chosen: u8,
  seconds_later: Few,
) {
  world = World(recipe)
  if Model(world) is none { return }
  sale = world.sales[Int(chosen) % world.sales.size]
  from = sale.placed + seconds_later
  var changed = copy world
  changed.change_margin(Change { item: sale.item, from, margin: 999_983, return_cost: 77 })

  found = world.analyze()
  (before, after) = (rows_of(found, :orders), rows_of(changed.analyze(), :orders))
  expect before.size == after.size
  for at, row in before {
    expect after[at]["expected_returns"] == row["expected_returns"]
    if row["product"] != sale.item.name or found.books.orders[at].placed < from {
      expect after[at] == row
    }
  }
}

fn total_of(column: Str, rows: [Row]) -> Int {
  rows.sum(row => row[column].to_int() else panic("it's a whole number"))
}

test "same_as changes no order or source, and no total of the products report" (recipe: Recipe) {
  world = World { ..World(recipe), has_fee_column: true }
  if Model(world) is none { return }
  (joined, apart) = (world.analyze(), World { ..world, same_as: Map() }.analyze())
  for view in [View.orders, :sources] { expect rows_of(joined, view) == rows_of(apart, view) }
  for column in ["units", "actual_returns", "fees", "expected_profit"] {
    expect total_of(column, rows_of(joined, :products))
      == total_of(column, rows_of(apart, :segments))
  }
}

fn coat_in_fees(world: World) -> Row? {
  rows_of(world.analyze(), :fees).first_where(row => is_coat(world, row["product"]))
}

// Each segment gets its share of the fee, rounded up.
test "a product that pays the fee it needs matches its slots, and needs the same" (recipe: Recipe) {
  var world = World { ..World(recipe), has_fee_column: true }
  if Model(world) is none { return }
  needed = coat_in_fees(world)?.get("needed_per_hour")?.to_int() else return
  orders_before = [View.sources, :orders].map(view => rows_of(world.analyze(), view))
  coats = Item.all.filter(item => is_coat(world, item.name))
  for edit show in world.shows {
    if coats.has(show.item) { show.fee = (needed * (show.end - show.start)).ceil_div(3600) }
  }

  found = world.analyze()
  coat = found.ranking.products.first_where(row => is_coat(world, found.books.codes[row.id].text))
  expect coat?.lift() is some(lift) and lift >= 0
  expect coat_in_fees(world)?.get("needed_per_hour") == "{needed}"
  expect [View.sources, :orders].map(view => rows_of(found, view)) == orders_before
}

test "a damaged file is refused or reported on, and never panics" (
  file: Few,
  position: u16,
  new_byte: u8?,
) {
  var texts: List<Text> = [
    "segment,product,kind,start,end\na,p,live,2025-03-04 10:00,2025-03-04 11:00\n"
      + "b,q,rerun,2025-03-04 11:00,2025-03-04T03:00Z\n",
    "order,product,placed,quantity\n1,p,2025-03-04 10:30,2\n2,q,2025-03-05 10:30,1\n",
    "order,returned,quantity\n1,2025-03-06,1\n",
  ]
  var damaged = copy texts[file].bytes
  index = Int(position) % damaged.size
  if new_byte is some(byte) { damaged[index] = byte } else { damaged.truncate(index) }
  texts[file] = damaged.into_text() else return
  margins = "product,margin\np,5\nq,7"
  files = Files { margins, schedule: texts[0], orders: texts[1], returns: texts[2] }
  settings = Settings { now: 1_800_000_000, tail: 1800, return_days: 30 }
  found = analysis.analyze(input.read(files, settings.now), settings) catch _ { return }
  for view in View.all { expect for_terminal(found, view).starts_with(view.heading) }
}
