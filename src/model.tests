// A slow model of the reports, from README.md and NOTES.md. It shares no code with the program.
import ./model_forecast { History }
import ./worlds { Back, Item, Sale, Show, World, day }

// One row of a report, by the names of its CSV columns.
pub type Row = Map<Text, Text>

// An order, the segment that earned it, and the millionths of a unit that have yet to come back.
// The margin and the return cost are those that were in force when it was placed.
data Entry { sale: Sale, earner: Show?, expected: Int, margin: Int, return_cost: Int }

// `ranked` has the segments that the orders cover, and `mains` has each code's main code.
pub data Model {
  last_day: Int,
  entries: List<Entry>,
  ranked: List<Show>,
  mains: Map<Item, Item>,
  has_fee_column: Bool,
}

// There's no report if there are no orders by the last day.
pub fn Model.new(world: World) -> Model? {
  times = world.sales.map(sale => sale.placed)
  (first_order, last_order) = (try times.min(), try times.max())
  return_days = world.sales.flat_map(sale => sale.backs.map(back => back.day))
  last_day = world.last_day else max(last_order / day, return_days.max() else 0)
  if first_order / day > last_day { return none }

  sales = world.sales
    .filter(sale => sale.placed / day <= last_day)
    .map(sale => Sale { ..sale, backs: sale.backs.filter(back => back.day <= last_day) })
  history = History(sales, last_day, world.return_days)
  entries = sales.map(sale => {
    earner = world.shows
      .filter(show => show.item == sale.item and show.start <= sale.placed < show.end + world.tail)
      .last()
    change = world.changes
      .filter(each => each.item == sale.item and each.from <= sale.placed)
      .max_by(each => each.from)
    Entry {
      sale,
      earner,
      expected: history.expected_after(last_day, sale),
      margin: change?.margin else sale.item.margin,
      return_cost: change?.return_cost else sale.item.return_cost,
    }
  })

  ranked = world.shows.filter(show => {
    last_second = show.end + world.tail - 1
    is_vouched_for = world.last_day is not none
      and last_second / day <= last_order / day
      and last_second / day < world.now / day
    is_over = last_second <= world.now
      and last_second / day <= last_day
      and (last_second <= last_order or is_vouched_for)

    show.start / day >= first_order / day and show.end > first_order and is_over
  })

  mains = Map.of(Item.all, item => (item, world.main_of(item)))
  Model { last_day, entries, ranked, mains, has_fee_column: world.has_fee_column }
}

// The nearest whole number, or the even one of two that are as near.
fn mean(total: Int, count: Int) -> Int {
  below = total.floor_div(count)
  twice_the_rest = 2 * (total - below * count)
  if twice_the_rest > count or (twice_the_rest == count and below % 2 != 0) { return below + 1 }
  below
}

fn two_places(total: Int, count: Int) -> Text {
  (F64(mean(total * 100, count)) / 100.0).to_fixed(2)
}

fn clock(time: Int) -> Text {
  "{Moment.from_seconds(time)}".replace("T", " ").trim_suffix(".000Z")
}

fn date_of(number: Int) -> Text { clock(number * day).trim_suffix(" 00:00:00") }

pub fn Model.date(self) -> Text { date_of(@last_day) }

fn Entry.returned(self) -> Int { @sale.backs.sum(back => back.quantity) }
fn Entry.loss_per_unit(self) -> Int { @margin + @return_cost }
fn Entry.expected_loss(self) -> Int { mean(@expected * @loss_per_unit(), 1_000_000) }
fn Entry.source(self) -> Text { @earner?.kind else "background" }

fn Entry.profit(self) -> Int {
  kept = @sale.quantity - @returned()
  kept * @margin - @returned() * @return_cost - @expected_loss()
}

fn unit_row(entries: [Entry]) -> Row {
  var row = Row()
  row["units"] = "{entries.sum(each => each.sale.quantity)}"
  row["actual_returns"] = "{entries.sum(each => each.returned())}"
  row["expected_returns"] = two_places(entries.sum(each => each.expected), 1_000_000)
  row["expected_profit"] = "{entries.sum(each => each.profit())}"
  row
}

fn account_row(entries: [Entry], product: Str, source: Str) -> Row {
  var row = unit_row(entries)
  row["product"] = product
  row["source"] = source
  row["gross_margin"] = "{entries.sum(each => each.sale.quantity * each.margin)}"
  row["actual_loss"] = "{entries.sum(each => each.returned() * each.loss_per_unit())}"
  row["expected_loss"] = "{entries.sum(each => each.expected_loss())}"
  row
}

pub fn Model.orders(self) -> List<Row> {
  @entries.map(entry => {
    var row = account_row([entry], entry.sale.item.name, entry.source())
    row["order"] = entry.sale.id
    row["placed"] = clock(entry.sale.placed)
    row["segment"] = entry.earner?.id else ""
    row
  })
}

fn source_row(entries: [Entry], product: Str, name: Str, source: Str) -> Row {
  var row = account_row(entries, product, source)
  row["product_name"] = name
  row["orders"] = "{entries.size}"
  row
}

pub fn Model.sources(self) -> List<Row> {
  var rows = List<Row>()
  for item in Item.all {
    for source in ["live", "rerun", "background"] {
      own = @entries.filter(each => each.sale.item == item and each.source() == source)
      if not own.is_empty() {
        rows.push(source_row(own, item.name, "A {item.name}", source))
      }
    }
  }

  rows + [source_row(@entries, "", "", "total")]
}

fn Model.earned_by(self, shows: [Show]) -> List<Entry> {
  @entries.filter(each => each.earner is some(show) and shows.has(show))
}

fn Model.profit(self, shows: [Show]) -> Int {
  @earned_by(shows).sum(each => each.profit()) + shows.sum(show => show.fee)
}

fn Model.rate(self, shows: [Show]) -> Int {
  mean(@profit(shows) * 60, shows.sum(show => show.end - show.start))
}

// How long a segment was on air in one hour of the clock.
data Spell { show: Show, rate: Int, hour: Int, seconds: Int }

fn Model.spells(self) -> List<Spell> {
  @ranked.flat_map(show => {
    var counts = Map<Int, Int>()
    for second in show.start..show.end { counts.increment(second / 3600) }
    counts.map((hour, seconds) => Spell { show, rate: @rate([show]), hour, seconds })
  })
}

const bases = ["weekday and hour", "hour only", "whole channel"]

// Returns the basis's position and the rate.
fn Model.slot_average(self, all: [Spell], judged: Spell) -> (Int, Int)? {
  channel = all.filter(other => @mains[other.show.item] != @mains[judged.show.item])
  same_hour = channel.filter(other => other.hour % 24 == judged.hour % 24)
  same_weekday = same_hour.filter(other => other.hour / 24 % 7 == judged.hour / 24 % 7)
  for basis, rivals in [same_weekday, same_hour, channel] {
    seconds = rivals.sum(each => each.seconds)
    if rivals.is_empty() or (seconds < 10 * 60 and bases[basis] != "whole channel") { continue }
    return (basis, mean(rivals.sum(each => each.rate * each.seconds), seconds))
  }

  none
}

// With no `lift`, the rate gives the order.
data Standing { row: Row, rate: Int, lift: Int? }

fn Model.standing(self, shows: [Show], all: [Spell]) -> Standing {
  var row = unit_row(@earned_by(shows))
  seconds = shows.sum(show => show.end - show.start)
  rate = @rate(shows)
  row["minutes"] = two_places(seconds, 60).without_trailing_zeros()
  if @has_fee_column { row["fees"] = "{shows.sum(show => show.fee)}" }
  row["expected_profit"] = "{@profit(shows)}"
  row["profit_per_minute"] = "{rate}"

  var weighted = 0, widest = 0
  for spell in all.filter(each => shows.has(each.show)) {
    (basis, average) = @slot_average(all, spell) else {
      for column in ["slot_per_minute", "above_slot"] { row[column] = "" }
      row["slot_basis"] = "no other product"
      return Standing { row, rate, lift: none }
    }

    weighted += average * spell.seconds
    widest = max(widest, basis)
  }

  usual = mean(weighted, seconds)
  row["slot_per_minute"] = "{usual}"
  row["above_slot"] = "{rate - usual}"
  row["slot_basis"] = bases[widest]
  Standing { row, rate, lift: rate - usual }
}

// The standings are in the order in which they first aired.
fn in_order(standings: [Standing]) -> List<Row> {
  standings.sorted_by(each => -(each.lift else each.rate)).map(standing => {
    var row = copy standing.row
    row["rank"] = if standing.lift is some(own) {
      "{1 + standings.count(other => other.lift is some(lift) and lift > own)}"
    } else {
      ""
    }

    row
  })
}

pub fn Model.segments(self) -> List<Row> {
  all = @spells()
  in_order(@ranked.map(show => {
    var standing = @standing([show], all)
    standing.row["segment"] = show.id
    standing.row["product"] = show.item.name
    standing.row["weekday"] =
      ["Thu", "Fri", "Sat", "Sun", "Mon", "Tue", "Wed"][show.start / day % 7]
    standing.row["start"] = clock(show.start)
    standing.row["source"] = show.kind
    standing
  }))
}

pub fn Model.products(self) -> List<Row> {
  all = @spells()
  in_order(@ranked.group_by(show => @mains[show.item]).map((item, shows) => {
    var standing = @standing(shows, all)
    standing.row["product"] = item.name
    standing.row["product_name"] = "A {item.name}"
    standing
  }))
}

// The products report's rows, with other columns.
pub fn Model.fees(self) -> List<Row> {
  @products().map(product => {
    shows = @ranked.filter(show => @mains[show.item].name == product["product"])
    seconds = shows.sum(show => show.end - show.start)
    sales = @earned_by(shows).sum(each => each.profit())
    fees = shows.sum(show => show.fee)

    var row = copy product
    row.retain((name, _) => name is not "expected_profit" | "profit_per_minute" | "above_slot")
    row["sales_profit"] = "{sales}"
    row["fees"] = "{fees}"
    row["paid_per_hour"] = "{mean(fees * 3600, seconds)}"
    row["needed_per_hour"] = if product["slot_per_minute"].to_int() is some(usual) {
      "{(60 * usual * seconds - 3600 * sales).ceil_div(seconds)}"
    } else {
      ""
    }

    row
  })
}

// The whole units that a history expects back on the days from `first` to `last`.
fn Model.due(self, history: History, first: Int, last: Int) -> Int {
  @entries.sum(each => {
    placed = each.sale.placed / day
    history.expected_after(max(first - 1, placed), each.sale)
      - history.expected_after(max(last, placed), each.sale)
  }) / 1_000_000
}

// The day on which the returns seem to stop, and the units that were due after it.
fn Model.stop(self, timely: [Back], return_days: Int) -> (Int, Int)? {
  var stop: (Int, Int)? = none, widest = -1
  for last in timely.map(back => back.day).sorted() {
    strays = timely.filter(back => back.day > last)
    if strays.size > 5 { continue }
    history = History(@entries.map(each => each.sale), last, return_days)
    due = @due(history, last + 1, @last_day)
    margin = due - 10 - 10 * strays.sum(back => back.quantity)
    if margin > widest {
      widest = margin
      stop = (last, due)
    }
  }

  stop
}

// The first day of the week or more without returns in which the most were due, up to `until`.
fn Model.gap(self, timely: [Back], until: Int, return_days: Int) -> Int? {
  history = History(@entries.map(each => each.sale), @last_day, return_days)
  var first = @entries.map(each => each.sale.placed / day).min() else panic("there are orders")
  var gap: Int? = none, most = 9
  for today in first..=until + 1 {
    if today <= until and not timely.any(back => back.day == today) { continue }
    due = @due(history, first, today - 1)
    if today - first >= 7 and due > most {
      most = due
      gap = first
    }

    first = today + 1
  }

  gap
}

// The days that have a background order and no moment of any segment, in order.
fn Model.days_off_air(self, shows: [Show]) -> List<Int> {
  days = @entries.filter(each => each.earner is none).map(each => each.sale.placed / day)
  Set.of(days).keys().sorted().filter(today => {
    shows.all(show => show.end <= today * day or show.start >= (today + 1) * day)
  })
}

// How each note has to begin.
pub fn Model.notes(self, world: World) -> List<Text> {
  var notes = List<Text>()
  unranked = world.shows.filter(show => not @ranked.has(show))
  left_out = unranked.count(
    show => world.last_day is some(last) and show.end + world.tail > (last + 1) * day
  )

  for (count, reason) in [
    (unranked.size - left_out, "orders.csv doesn't cover the whole airtime and tail"),
    (left_out, "--as-of leaves out some of the airtime or tail"),
  ] {
    if count == 1 { notes.push("1 segment isn't ranked, as {reason}") }
    if count > 1 { notes.push("{count} segments aren't ranked, as {reason}") }
  }

  in_gaps = @ranked.count(show => {
    (first, last) = (show.start / day, (show.end - 1) / day)
    not world.sales.any(sale => first <= sale.placed / day <= last)
  })

  if in_gaps > 0 { notes.push("{in_gaps} ranked segment") }
  off_air = @days_off_air(world.shows)
  if off_air.first() is some(first) {
    days = if off_air.size == 1 { "1 day has" } else { "{off_air.size} days have" }
    notes.push("{days} orders but no segment on air, first on {date_of(first)}.")
  }

  if Set.of(@ranked.map(show => @mains[show.item])).size == 1 {
    notes.push("only one product is ranked")
  }

  for age in 1..=world.return_days {
    if @entries.count(each => @last_day - each.sale.placed / day >= age) >= 30 { continue }
    notes.push("expected returns are too low: fewer than 30 orders are {age} day")
    break
  }

  if @last_day == world.now / day {
    notes.push(
      "today isn't over, so expected returns may be too low: use --as-of {date_of(@last_day - 1)}"
    )
  }

  timely = @entries.flat_map(each => {
    each.sale.backs.filter(back => back.day <= each.sale.placed / day + world.return_days)
  })

  if @entries.all(each => each.returned() == 0) { notes.push("none of the orders has come back") }
  stop = @stop(timely, world.return_days)
  if @gap(timely, stop?.0 else @last_day, world.return_days) is some(first) {
    notes.push("nothing came back from {date_of(first)}")
  }

  if stop is some((_, units)) { notes.push("about {units} units were due back") }

  late = @entries.sum(each => {
    each.sale.backs.count(back => back.day > each.sale.placed / day + world.return_days)
  })

  if late > 0 { notes.push("{late} return") }
  notes
}
