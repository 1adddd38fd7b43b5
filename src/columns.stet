// The columns that reports are made of, and their layout for a terminal.
import csv
import unicode { Align }
import ./rounding { divide, nearest }

pub table Column    | title: Str         | is_number: Bool {
  rank              | "Rank"             | true
  order             | "Order"            | false
  placed            | "Placed"           | false
  segment           | "Segment"          | false
  start             | "Start"            | false
  weekday           | "Day"              | false
  source            | "Source"           | false
  product           | "Product"          | false
  product_name      | "Name"             | false
  minutes           | "Minutes"          | true
  orders            | "Orders"           | true
  units             | "Units sold"       | true
  actual_returns    | "Actual returns"   | true
  expected_returns  | "Expected returns" | true
  gross_margin      | "Gross margin"     | true
  actual_loss       | "Actual loss"      | true
  expected_loss     | "Expected loss"    | true
  sales_profit      | "Sales profit"     | true
  fees              | "Fees"             | true
  expected_profit   | "Expected profit"  | true
  profit_per_minute | "Profit /minute"   | true
  slot_per_minute   | "Slot /minute"     | true
  above_slot        | "Above slot"       | true
  paid_per_hour     | "Paid /hour"       | true
  needed_per_hour   | "Needed /hour"     | true
  slot_basis        | "Slot basis"       | false
}

// A spreadsheet should read numbers and times as such, and leave names and codes as they are.
pub fn Column.csv_format(self) -> csv.ColumnFormat {
  if @is_number or self is :placed | :start { :general } else { :words }
}

pub spec fn in_hundredths(amount: Int, unit: Int) -> List<u8> {
  hundredths = nearest(100 * amount, unit)
  signed_decimal(hundredths / 100) + ['.'] + zero_padded(hundredths % 100, 2)
}

// Writes `amount / unit` to two decimal places.
pub fn two_places(amount: i128, unit: Int) -> Text {
  require amount >= 0 and unit >= 1
  claim result == in_hundredths(amount, unit)

  hundredths = divide(amount * 100, unit)
  "{hundredths / 100}.{Int(hundredths % 100).zero_pad(2)}"
}

// A title of two words takes two lines, to keep the table narrow.
pub fn layout(columns: [Column], take rows: List<List<Text>>) -> Text {
  for edit row in rows {
    for at, column in columns {
      if column.is_number { row[at] = row[at].with_commas() }
    }
  }

  var upper = List<Text>(), lower = List<Text>()
  for column in columns {
    (first, second) = column.title.cut(' ')
    upper.push(if second is none { "" } else { first })
    lower.push(second else first)
  }

  rows.insert(0, lower)
  rows.insert(0, upper)
  alignments = columns.map(column => if column.is_number { Align.right } else { Align.left })
  unicode.format_table(rows, alignments)
}

expect two_places(2, 3) == "0.67" and two_places(1999, 1000) == "2.00"

expect layout([:product_name, :expected_profit], [["팬", "-1234567"], ["1000\n", ""]])
  == "         Expected\nName       profit\n팬     -1,234,567\n1000\u{fffd}\n"
