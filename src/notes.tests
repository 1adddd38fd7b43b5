// The notes on drawn headings and channels. command/notes.tests has them as the command prints
// them.
import unicode
import ./analysis { Settings, analyze, at, plain, sell, shows }
import ./input { Files }
import ./sheet { Mistake }

test "the notes say what wasn't allowed for" {
  settings = Settings { ..plain, return_days: 7 }
  analysis =
    sell(["04 10:05", "04 12:00"], settings, "0,2025-03-12,1\n1,2025-03-11,1\nx,2025-03-05,1")
  expect for_report(analysis, :products) == [
    "4 segments aren't ranked, as orders.csv doesn't cover the whole airtime and tail",
    "only one product is ranked, so there's no slot average to rank it against",
    "margins.csv has no return_cost column, so returns are taken to cost nothing to handle",
    "expected returns are too low: fewer than 30 orders are 1 day old, so returns that take that "
      + "long can't be forecast",
    "1 return took longer than --return-days 7. Those count as actual returns, but no more like "
      + "them are expected",
    "left out 1 row of returns.csv, with no matching order in orders.csv",
  ]
}

fn with_margins(margins: Str) -> Analysis {
  files = Files {
    margins,
    schedule: shows,
    orders: "order,product,placed,quantity\n0,pan,2025-03-04 10:05,1",
    returns: "order,returned,quantity",
  }

  analyze(input.read(files, plain.now), plain)
}

fn has_note_on_return_cost(found: Analysis) -> Bool {
  for_report(found, :products)
    .any(note => note.starts_with("margins.csv has no return_cost column"))
}

fn key_of(heading: Str) -> Text {
  var key = ""
  for char in unicode.name_key(heading).chars {
    if not char.is_space() and char is not '_' | '-' { key.push_char(char) }
  }

  key
}

// How a column with a 3 in it is refused, if its heading is that of another column that's read.
fn refusal_under(heading: Str) -> Text? {
  key = key_of(heading)
  match key {
    "product" | "margin" => "two columns are named {key}"
    "from" => "from must be a date or a time such as 2025-03-04 21:30, but is \"3\""
    "sameas" => "same_as for pan is 3, which isn't in margins.csv"
    else => none
  }
}

test "a return cost is either read or noted as missing, whatever its heading" (drawn: Text) {
  stem = each(
    "",
    "cost",
    "returncost",
    "Return Cost",
    "return_costs",
    "반품비",
    "Margin",
    "from",
    "Same as",
  )
  heading = each(stem, "{stem}{drawn}", "{drawn}{stem}").replace("\"", "\"\"")
  found = with_margins("product,margin,\"{heading}\"\npan,100,3\ncoat,200,") catch mistake {
    expect mistake.message == refusal_under(heading)
    return
  }

  expect refusal_under(heading) is none
  expect has_note_on_return_cost(found) == (found.books.codes[0].terms[0].return_cost != 3)
}

test "it's the column that counts for that note, and not what's in it" {
  cell = each("", " ", "0")
  with_column = with_margins("product,margin,return_cost\npan,1,{cell}\ncoat,2,{cell}")
  expect not has_note_on_return_cost(with_column)
  expect has_note_on_return_cost(with_margins("product,margin\npan,1\ncoat,2"))
}

table Stem   | text: Str {
  fee        | "fee"
  wide_fee   | " Ｆ-E e"
  from       | "From"
  same_as    | "same_as"
  same_space | "Same As"
  short      | "fe"
  inner      | "Host fee"
  nothing    | ""
}

table Ending  | text: Str {
  none_at_all | ""
  plural      | "s"
  unit        | " (원) "
  blank       | " _"
}

data Heading { stem: Stem, ending: Ending }
type FewHeadings = List<Heading> where it.size <= 4

// Both files get the same further columns, whose cells are empty.
test "a column that's all but named fee, from or same_as is never dropped unsaid" (
  drawn: FewHeadings,
) {
  headings = drawn.map(each => "{each.stem.text}{each.ending.text}")
  (more, cells) = (headings.map(each => ",{each}").join(""), ",".repeat(headings.size))
  files = Files {
    margins: "product,margin{more}\npan,100{cells}",
    schedule: "segment,product,kind,start,end{more}",
    orders: "order,product,placed,quantity\n0,pan,2025-03-04 10:05,1",
    returns: "order,returned,quantity",
  }

  var expected = List<Text>(), is_repeated = false
  for (file, name) in [("schedule", "fee"), ("margins", "from"), ("margins", "same_as")] {
    exact = headings.count(each => key_of(each) == key_of(name))
    if exact > 1 { is_repeated = true }
    first = headings.first_where(each => key_of(each).starts_with(key_of(name))) else continue
    if exact > 0 { continue }
    expected.push(
      "{file}.csv has a column \"{first.trim()}\" that's ignored. If it's meant as {name}, rename it"
    )
  }

  if is_repeated {
    expect input.read(files, plain.now) fails Mistake { line: some(1), .. }
    return
  }

  notes = for_report(analyze(input.read(files, plain.now), plain), :products)
  expect notes.filter(note => note.contains("that's ignored")) == expected
}

const days_of_sales = 20

// Each day 100 pans are sold, of which 20 come back on the next day and 20 after `wait` days.
// The returns of the last `days_missing` days are left out.
fn steady_channel(wait: Int, days_missing: Int = 0) -> Files {
  var files = Files {
    margins: "product,margin\npan,100\ncoat,200",
    schedule: shows,
    orders: "order,product,placed,quantity\n",
    returns: "order,returned,quantity\n",
  }

  for day in 0..days_of_sales {
    for number in 0..10 {
      files.orders.add("{day}-{number},pan,{date(day)} 12:00,10\n")
      for back in [day + 1, day + wait] {
        if back < days_of_sales - days_missing {
          files.returns.add("{day}-{number},{date(back)},2\n")
        }
      }
    }
  }

  files
}

fn date(day: Int) -> Text {
  korean_time.date_text(at("2025-03-01") + day * korean_time.day)
}

fn notes_on_returns(files: Files) -> List<Text> {
  settings = Settings { ..plain, return_days: 7 }
  notes = for_report(analyze(input.read(files, settings.now), settings), :products)
  notes.filter(note => note.contains(returns_file))
}

// The --as-of that a note advises.
fn advice(files: Files) -> Text? {
  for note in notes_on_returns(files) {
    if note.cut_text("use --as-of ") is (_, some(advised)) { return advised }
  }

  none
}

type Wait = Int where 1 <= it <= 7

test "a note names the last day of the returns, whatever makes the report run past it" (
  wait: Wait,
  days: Wait,
) {
  last_day = days_of_sales - 1
  whole = steady_channel(wait)
  expect advice(whole) is none
  expect advice(steady_channel(wait, days_missing: days)) == date(last_day - days)
  for stray in [date(last_day + days), date(last_day + 60 * days)] {
    expect advice(Files { ..whole, orders: "{whole.orders}x,pan,{stray} 00:00,1" })
      == date(last_day)
    expect advice(Files { ..whole, returns: "{whole.returns}0-0,{stray},1" }) == date(last_day)
  }
}

type Few = Int where 0 <= it <= 9

// A return that's dated `days_late` after the real ones stop, for an order from `wait` days before.
data Stray { days_late: Wait, wait: Few }
type Strays = List<Stray> where 1 <= it.size <= 2

test "stray returns never hide the day on which the others stop" (
  wait: Wait,
  days_missing: Few,
  strays: Strays,
) {
  last_return = days_of_sales - 1 - days_missing
  var files = steady_channel(wait, days_missing)
  for number, stray in strays {
    back = last_return + stray.days_late
    files.returns.add("{min(back - stray.wait, days_of_sales - 1)}-{number},{date(back)},1\n")
  }

  expect advice(files) == date(last_return)
}

test "a week or more of lost returns gets one note, wherever it falls" {
  whole = steady_channel(wait: each(1, 7))
  expect notes_on_returns(whole).is_empty()

  first = each(0..=days_of_sales - 7)
  last = each(first + 6..days_of_sales)
  rows = whole.returns.lines().filter(row => {
    day = row.split(',').get(1) else panic("it has a date")
    not (date(first) <= day <= date(last))
  })

  notes = notes_on_returns(Files { ..whole, returns: rows.join("\n") })
  expect notes.size == 1

  // Nothing comes back on the first day of sales, so a gap from the second takes that in too.
  if last < days_of_sales - 1 {
    expect notes[0].contains("from {date(if first == 1 { 0 } else { first })} to {date(last)},")
  }
}
