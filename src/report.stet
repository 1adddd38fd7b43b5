// The reports that the command prints.
import csv
import ./analysis { Analysis, journal_of }
import ./columns { Column, in_hundredths, two_places }
import ./forecast { one_unit }
import ./input { Books }
import ./korean_time { minute }
import ./ledger { Figure, Journal, Tally }
import ./ranking { Standing }
import ./rounding { nearest }
import ./sales { Order }
import ./schedule { Kind }

pub table View | heading: Str {
  products     | "Products by expected profit per minute, against their slots"
  segments     | "Segments by expected profit per minute, against their slots"
  sources      | "Each product's orders, from live segments, reruns and background demand"
  orders       | "Each order, and what it's credited to"
  fees         | "The fee that each product pays, and the fee that it needs to match its slots"
}

type Source = live | rerun | background

fn source_of(kind: Kind) -> Source {
  match kind {
    :live => :live
    :rerun => :rerun
  }
}

// What has to be under each column of a row that's about this tally.
spec fn fits_tally(column: Column, cell: [u8], tally: Tally) -> Bool {
  match column {
    :orders => cell == signed_decimal(tally.orders)
    :units => cell == signed_decimal(tally.units)
    :actual_returns => cell == signed_decimal(tally.actual_returns)
    :expected_returns => cell == in_hundredths(tally.expected_returns, 1_000_000)
    :gross_margin => cell == signed_decimal(tally.margin)
    :actual_loss => cell == signed_decimal(tally.actual_loss)
    :expected_loss => cell == signed_decimal(tally.expected_loss)
    :expected_profit =>
      cell == signed_decimal(tally.margin - tally.actual_loss - tally.expected_loss)
    else => true
  }
}

spec fn fits_standing(column: Column, cell: [u8], standing: Standing) -> Bool {
  tally = standing.tally
  sales_profit = tally.margin - tally.actual_loss - tally.expected_loss
  match column {
    :sales_profit => cell == signed_decimal(sales_profit)
    :fees => cell == signed_decimal(standing.fees)
    :expected_profit => cell == signed_decimal(sales_profit + standing.fees)
    :profit_per_minute => cell == signed_decimal(standing.rate)
    :slot_per_minute => if standing.usual is some(usual) {
      cell == signed_decimal(usual.rate)
    } else {
      cell.is_empty()
    }
    :above_slot => if standing.usual is some(usual) {
      cell == signed_decimal(standing.rate - usual.rate)
    } else {
      cell.is_empty()
    }
    :paid_per_hour => cell == signed_decimal(nearest(3600 * standing.fees, standing.seconds))
    :needed_per_hour => if standing.usual is some(usual) and standing.seconds > 0 {
      cell == signed_decimal(60 * usual.rate - (3600 * sales_profit).floor_div(standing.seconds))
    } else {
      cell.is_empty()
    }
    else => fits_tally(column, cell, tally)
  }
}

spec fn shows_tally(shown: [Column], cells: [Text], tally: Tally) -> Bool {
  cells.size == shown.size
    and every at, column in shown { fits_tally(column, cells[at].bytes, tally) }
}

spec fn shows_standing(shown: [Column], cells: [Text], standing: Standing) -> Bool {
  cells.size == shown.size
    and every at, column in shown { fits_standing(column, cells[at].bytes, standing) }
}

// Every report shows its returns through these columns, so it always has both kinds, apart.
const unit_columns: List<Column> = [:units, :actual_returns, :expected_returns]

fn unit_cells(tally: Tally) -> List<Text> {
  claim shows_tally(unit_columns, result, tally)

  ["{tally.units}", "{tally.actual_returns}", two_places(tally.expected_returns, one_unit)]
}

const account_columns: List<Column> =
  unit_columns + [:gross_margin, :actual_loss, :expected_loss, :expected_profit]

fn account_cells(tally: Tally) -> List<Text> {
  claim shows_tally(account_columns, result, tally)

  unit_cells(tally)
    + ["{tally.margin}", "{tally.actual_loss}", "{tally.expected_loss}", "{tally.profit()}"]
}

const airtime_columns: List<Column> = [Column.minutes] + unit_columns

fn airtime_cells(standing: Standing) -> List<Text> {
  claim shows_standing(airtime_columns, result, standing)

  [two_places(standing.seconds, minute).without_trailing_zeros()] + unit_cells(standing.tally)
}

const no_basis = "no other product"

fn standing_columns(has_fees: Bool) -> List<Column> {
  var shown = copy airtime_columns
  if has_fees { shown.push(:fees) }
  shown + [:expected_profit, :profit_per_minute, :slot_per_minute, :above_slot, :slot_basis]
}

fn standing_cells(standing: Standing, has_fees: Bool) -> List<Text> {
  claim shows_standing(standing_columns(has_fees), result, standing)

  var cells = airtime_cells(standing)
  if has_fees { cells.push("{standing.fees}") }
  cells.append(["{standing.profit()}", "{standing.rate}"])
  if standing.usual is some(usual) and standing.lift() is some(lift) {
    cells.append(["{usual.rate}", "{lift}", usual.basis.label])
  } else {
    cells.append(["", "", no_basis])
  }

  cells
}

const fee_columns: List<Column> = airtime_columns
  + [:sales_profit, :fees, :slot_per_minute, :paid_per_hour, :needed_per_hour, :slot_basis]

fn fee_cells(standing: Standing) -> List<Text> {
  claim shows_standing(fee_columns, result, standing)

  var cells = airtime_cells(standing)
  cells.append(["{standing.tally.profit()}", "{standing.fees}"])
  paid = "{standing.paid_per_hour()}"
  if standing.usual is some(usual) and standing.needed_per_hour() is some(needed) {
    cells.append(["{usual.rate}", paid, "{needed}", usual.basis.label])
  } else {
    cells.append(["", paid, "", no_basis])
  }

  cells
}

fn place_cell(place: Int?) -> Text {
  if place is some(number) { "{number}" } else { "" }
}

fn product_row(standing: Standing, place: Int?, books: Books) -> List<Text> {
  claim shows_standing(View.products.columns(books.headings.has(:fee)), result, standing)
  claim result[0] == place_cell(place) and result[1] == books.codes[standing.id].text

  main = books.codes[standing.id]
  [place_cell(place), main.text, main.name] + standing_cells(standing, books.headings.has(:fee))
}

fn fee_row(standing: Standing, place: Int?, books: Books) -> List<Text> {
  claim shows_standing(View.fees.columns(books.headings.has(:fee)), result, standing)
  claim result[0] == place_cell(place) and result[1] == books.codes[standing.id].text

  main = books.codes[standing.id]
  [place_cell(place), main.text, main.name] + fee_cells(standing)
}

fn segment_row(standing: Standing, place: Int?, books: Books) -> List<Text> {
  claim shows_standing(View.segments.columns(books.headings.has(:fee)), result, standing)
  claim result[0] == place_cell(place) and result[1] == books.schedule.segments[standing.id].id

  segment = books.schedule.segments[standing.id]
  cells: List<Text> = [
    place_cell(place),
    segment.id,
    korean_time.weekday_text(segment.start),
    korean_time.text(segment.start),
    segment.kind.name,
    books.codes[segment.code].text,
  ]

  cells + standing_cells(standing, books.headings.has(:fee))
}

fn ranked_rows<E>(
  standings: [Standing],
  books: Books,
  row_of: fn(Standing, Int?, Books) -> List<Text>,
  add: fn(List<Text>) fails E,
) {
  places = ranking.places(standings)
  for at, standing in standings { add(row_of(standing, places[at], books)) }
}

fn source_row(code: Text, name: Text, source: Text, tally: Tally) -> List<Text> {
  claim every has_fees: Bool { shows_tally(View.sources.columns(has_fees), result, tally) }

  [code, name, source, "{tally.orders}"] + account_cells(tally)
}

// True if the order is credited to a segment of this kind, among the first `segments`.
spec fn is_from(journal: Journal, order: Order, source: Source, segments: Int) -> Bool {
  position = journal.earner(order) else return source is :background
  position < segments and match journal.schedule.segments[position].kind {
    :live => source is :live
    :rerun => source is :rerun
  }
}

spec fn of_source(
  journal: Journal,
  figure: Figure,
  code: Int,
  source: Source,
  segments: Int,
) -> Int {
  journal.orders.sum(order => {
    if order.code == code and is_from(journal, order, source, segments) {
      journal.share(figure, order)
    } else {
      0
    }
  })
}

proof fn one_more_segment(journal: Journal, figure: Figure, code: Int, source: Source, at: Int) {
  require 0 <= at < journal.schedule.segments.size

  spec segment = journal.schedule.segments[at]
  spec is_own = segment.code == code and source_of(segment.kind) == source
  claim of_source(journal, figure, code, source, at + 1)
    == of_source(journal, figure, code, source, at)
      + (if is_own { journal.of_segment(figure, at) } else { 0 })
}

// Returns each code's tallies, in the order of `Source.all`.
fn by_source(analysis: Analysis) -> List<[Tally; 3]> {
  spec journal = journal_of(analysis.books, analysis.settings.tail, analysis.forecast)
  spec all = journal.schedule.segments.size
  claim result.size == journal.codes.size
  claim every code, own in result {
    every source: Source, figure: Figure {
      own[Int(source)].figure(figure) == of_source(journal, figure, code, source, all)
    }
  }

  var tallies = analysis.ledger.background.map(background => [Tally {}, Tally {}, background])
  for at, segment in analysis.books.schedule.segments {
    invariant every code, own in tallies {
      every source: Source, figure: Figure {
        own[Int(source)].figure(figure) == of_source(journal, figure, code, source, at)
      }
    }

    edit tally = tallies[segment.code][Int(source_of(segment.kind))]
    tally = tally.plus(analysis.ledger.by_segment[at])
    prove every code, own in tallies {
      every source: Source, figure: Figure {
        own[Int(source)].figure(figure) == of_source(journal, figure, code, source, at + 1)
      }
    } by {
      one_more_segment(journal, figure, code, source, at)
    }
  }

  tallies
}

// This has every order, even those of segments that aren't ranked. The totals have no code.
fn source_rows<E>(analysis: Analysis, add: fn(List<Text>) fails E) {
  tallies = by_source(analysis)
  var total = Tally {}
  for at, code in analysis.books.codes {
    for source in Source.all {
      tally = tallies[at][Int(source)]
      if tally.orders == 0 { continue }
      add(source_row(code.text, code.name, source.name, tally))
      total = total.plus(tally)
    }
  }

  add(source_row("", "", "total", total))
}

fn order_row(analysis: Analysis, at: Size) -> List<Text> {
  spec own = analysis.books.orders[at]
  claim shows_tally(
    View.orders.columns(analysis.books.headings.has(:fee)),
    result,
    ledger.tally_of(own, analysis.books.codes[own.code], analysis.forecast),
  )

  // It names the order, and the segment that earned it.
  claim result[0] == own.id
  claim if analysis.books.schedule.earner(own.code, own.placed, analysis.settings.tail)
      is some(earner) {
    result[4] == analysis.books.schedule.segments[earner].id
  } else {
    result[4] == ""
  }

  order = analysis.books.orders[at]
  code = analysis.books.codes[order.code]
  var cells: List<Text> = [order.id, korean_time.text(order.placed), code.text]
  if analysis.ledger.credits[at] is some(position) {
    segment = analysis.books.schedule.segments[position]
    cells.append([source_of(segment.kind).name, segment.id])
  } else {
    cells.append([Source.background.name, ""])
  }

  cells + account_cells(ledger.tally_of(order, code, analysis.forecast))
}

fn View.columns(self, has_fees: Bool) -> List<Column> {
  claim result.has(:actual_returns) and result.has(:expected_returns)
  claim result.has(:fees) == (self is :fees or (has_fees and self is :products | :segments))

  match self {
    :products => [Column.rank, :product, :product_name] + standing_columns(has_fees)
    :segments =>
      [Column.rank, :segment, :weekday, :start, :source, :product] + standing_columns(has_fees)
    :sources => [Column.product, :product_name, :source, :orders] + account_columns
    :orders => [Column.order, :placed, :product, :source, :segment] + account_columns
    :fees => [Column.rank, :product, :product_name] + fee_columns
  }
}

fn View.each_row<E>(self, analysis: Analysis, add: fn(List<Text>) fails E) {
  match self {
    :products => ranked_rows(analysis.ranking.products, analysis.books, product_row, add)
    :segments => ranked_rows(analysis.ranking.segments, analysis.books, segment_row, add)
    :sources => source_rows(analysis, add)
    :orders => for at in 0..analysis.books.orders.size { add(order_row(analysis, at)) }
    :fees => ranked_rows(analysis.ranking.products, analysis.books, fee_row, add)
  }
}

pub fn for_terminal(analysis: Analysis, view: View) -> Text {
  var rows = List<List<Text>>()
  view.each_row(analysis, row => rows.push(row))
  date = korean_time.date_text(analysis.as_of)
  body = columns.layout(view.columns(analysis.books.headings.has(:fee)), rows)
  "{view.heading}\nAs of {date}. Money is in won, and returns are in units.\n\n{body}"
}

// Writes a row at a time. Without the byte-order mark, Excel would garble Korean names.
pub fn for_spreadsheet<E>(analysis: Analysis, view: View, write: fn([u8]) fails E) {
  shown = view.columns(analysis.books.headings.has(:fee))
  var sheet = csv.Writer.for_people(',', shown.map(column => column.csv_format()))
  sheet.write_row(shown.map(column => column.name))
  write("\u{feff}{sheet.take_text()}")
  view.each_row(analysis, row => {
    sheet.write_row(row)
    write(sheet.take_text())
  })
}
