// Turns the input files into checked values.
import ./korean_time { Time }
import ./sales { Product, max_won }
import ./schedule { Kind, ProductId, Schedule, Segment }
import ./sheet { Mistake, Sheet }

pub const margins_file = "margins.csv"
pub const schedule_file = "schedule.csv"

type Catalog { products: List<Product> = [], ids: Map<Text, ProductId> = Map() }

fn Catalog.product_in(self, row: Sheet) -> ProductId {
  code = row.id("product")
  @ids.get(code) else fail row.mistake("product {code} isn't in {margins_file}")
}

fn read_margins(text: Str) -> Catalog {
  var row = Sheet(margins_file, text, ["product", "margin"]), catalog = Catalog {}
  while row.next() {
    code = row.id("product")
    if catalog.ids.has(code) { fail row.mistake("product {code} is listed twice") }
    has_return_cost = not row.cell("return_cost").is_empty()
    catalog.ids[code] = catalog.products.size
    catalog.products.push(Product {
      code,
      name: row.cell("name"),
      margin: row.number("margin", -max_won, max_won),
      return_cost: if has_return_cost { row.number("return_cost", 0, max_won) } else { 0 },
    })
  }

  catalog
}

// Dropping a fraction from a start could credit a segment with an order from just before it.
fn broadcast_time(row: Sheet, column: Str) -> Time {
  stamp = row.time(column)
  if stamp.has_fraction { fail row.misfit(column, "in whole seconds") }
  stamp.at
}

fn read_schedule(text: Str, catalog: Catalog) -> Schedule {
  var row = Sheet(schedule_file, text, ["segment", "product", "kind", "start", "end"])
  var segments = List<Segment>(), ids = Set<Text>()
  while row.next() {
    id = row.id("segment")
    if not ids.add(id) { fail row.mistake("segment {id} is listed twice") }
    kind =
      Kind.from_name(row.cell("kind").lower_ascii()) else fail row.misfit("kind", "live or rerun")
    start = broadcast_time(row, "start")
    end = broadcast_time(row, "end")
    if end <= start { fail row.mistake("segment {id} must end after it starts") }
    segments.push(Segment { id, product: catalog.product_in(row), kind, start, end })
  }

  Schedule(segments) catch overlap {
    fail Mistake {
      file: schedule_file,
      message: "segments {overlap.first} and {overlap.second} are on air at the same time",
    }
  }
}
