// The reports that the command prints.
import ./analysis { Analysis }
import ./columns { Column, two_places }
import ./forecast { one_unit }
import ./korean_time { minute }
import ./ledger { Tally }
import ./ranking { Standing }

// Every report shows its returns through these columns, so it always has both kinds, apart.
const unit_columns: List<Column> = [:units, :actual_returns, :expected_returns]

fn unit_cells(tally: Tally) -> List<Text> {
  ["{tally.units}", "{tally.actual_returns}", two_places(tally.expected_returns, one_unit)]
}

const standing_columns: List<Column> =
  [Column.minutes] + unit_columns + [:profit, :rate, :usual, :lift, :basis]

fn standing_cells(standing: Standing) -> List<Text> {
  var cells: List<Text> = [two_places(standing.seconds, minute).without_trailing_zeros()]
  cells.append(unit_cells(standing.tally))
  cells.append(["{standing.tally.profit()}", "{standing.rate}"])
  if standing.usual is some(usual) and standing.lift() is some(lift) {
    cells.append(["{usual.rate}", "{lift}", usual.basis.label])
  } else {
    cells.append(["", "", "no other product"])
  }

  cells
}

fn place_cell(place: Int?) -> Text {
  if place is some(number) { "{number}" } else { "" }
}

fn product_rows<E>(analysis: Analysis, add: fn(List<Text>) fails E) {
  places = ranking.places(analysis.ranking.products)
  for at, standing in analysis.ranking.products {
    product = analysis.books.products[standing.id]
    add([place_cell(places[at]), product.code, product.name] + standing_cells(standing))
  }
}

pub fn for_terminal(analysis: Analysis) -> Text {
  var rows = List<List<Text>>()
  product_rows(analysis, row => rows.push(row))
  heading = "Products by expected profit per minute, against their slots"
  date = korean_time.date_text(analysis.as_of)
  body = columns.layout([Column.rank, :product, :product_name] + standing_columns, rows)
  "{heading}\nAs of {date}. Money is in won, and returns are in units.\n\n{body}"
}
