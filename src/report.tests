// Compares the reports with a slow model, which works minute by minute and shares no code with
// them.
import ./analysis { Settings }
import ./input { Files }

table Item | margin: Int | return_cost: Int {
  pan      | 7001        | 0
  coat     | 30_011      | 2500
  gift     | -900        | 100
}

// In minutes. These make segments touch, cross hours, and meet again a day or a week later.
table Gap   | minutes: Int {
  at_once   | 0
  soon      | 10
  next_day  | 1380
  next_week | 10_020
}

table Length | minutes: Int {
  short      | 20
  one_hour   | 60
  long       | 70
}

table Offset | minutes: Int {
  early      | -1
  prompt     | 0
  late       | 19
  ended      | 20
  last       | 49
  missed     | 50
}

type Few = Int where 0 <= it <= 2
data Purchase { item: Item, after_start: Offset, kept: Few, returned: Few }
data Plan { item: Item, is_live: Bool, gap: Gap, length: Length, purchases: Purchases }
type Purchases = List<Purchase> where it.size <= 4
type Plans = List<Plan> where it.size <= 7

data Show { id: Text, item: Item, kind: Text, start: Int, end: Int }
data Sale { item: Item, placed: Int, quantity: Int, returned: Int }
data World { shows: List<Show>, sales: List<Sale> }

// A first and a last order put the whole schedule inside the time that the orders cover.
fn World.new(plans: [Plan]) -> World {
  var shows = List<Show>(), now = 600
  var sales: List<Sale> = [Sale { item: :pan, placed: 0, quantity: 1, returned: 0 }]
  for at, plan in plans {
    start = now + plan.gap.minutes
    now = start + plan.length.minutes
    kind = if plan.is_live { "live" } else { "rerun" }
    shows.push(Show { id: "s{at}", item: plan.item, kind, start, end: now })
    for Purchase { item, after_start, kept, returned } in plan.purchases {
      quantity = max(kept + returned, 1)
      sales.push(Sale { item, placed: start + after_start.minutes, quantity, returned })
    }
  }

  sales.push(Sale { item: :pan, placed: now + 100, quantity: 1, returned: 0 })
  World { shows, sales }
}

fn clock(minutes: Int) -> Text { "{Moment.from_seconds(minutes * 60)}" }

// The schedule is written backward, and all times are in UTC.
fn World.analyze(self) -> Analysis {
  var files = Files {
    margins: "product,margin,return_cost\n",
    schedule: "segment,product,kind,start,end\n",
    orders: "order,product,placed,quantity\n",
    returns: "order,returned,quantity\n",
  }

  for item in Item.all {
    files.margins.add("{item.name},{item.margin},{item.return_cost}\n")
  }

  for Show { id, item, kind, start, end } in @shows.reversed() {
    files.schedule.add("{id},{item.name},{kind},{clock(start)},{clock(end)}\n")
  }

  for id, sale in @sales {
    files.orders.add("{id},{sale.item.name},{clock(sale.placed)},{sale.quantity}\n")
    if sale.returned > 0 {
      files.returns.add("{id},{clock(sale.placed + 3000)},{sale.returned}\n")
    }
  }

  analysis.analyze(input.read(files, 1_000_000_000), Settings { tail: 1800, return_days: 0 })
}

fn World.earner(self, sale: Sale) -> Show? {
  @shows.filter(show => show.item == sale.item and show.start <= sale.placed < show.end + 30).last()
}

fn World.profit(self, show: Show) -> Int {
  @sales.filter(sale => @earner(sale) == show).sum(sale => {
    (sale.quantity - sale.returned) * sale.item.margin - sale.returned * sale.item.return_cost
  })
}

fn mean(total: Int, count: Int) -> Int {
  total.mul_div(1, count, :half_even) else panic("no items")
}

data Minute { show: Text, item: Item, weekday: Int, hour: Int, rate: Int }

fn World.minutes(self) -> List<Minute> {
  var all = List<Minute>()
  for show in @shows {
    rate = mean(@profit(show), show.end - show.start)
    for utc in show.start..show.end {
      at = utc + 9 * 60
      all.push(Minute {
        show: show.id,
        item: show.item,
        weekday: at / 1440 % 7,
        hour: at / 60 % 24,
        rate,
      })
    }
  }

  all
}

fn usual_rate(all: [Minute], judged: Minute) -> Int? {
  for (needs_weekday, needs_hour) in [(true, true), (false, true), (false, false)] {
    rates = all.filter_map(other => {
      if other.item == judged.item { return none }
      if needs_weekday and other.weekday != judged.weekday { return none }
      if needs_hour and other.hour != judged.hour { none } else { some(other.rate) }
    })

    if not rates.is_empty() { return mean(rates.sum(), rates.size) }
  }

  none
}

// The profit, the rate, the slots' rate and the difference, for these shows together.
fn World.figures(self, shows: [Show]) -> Text {
  all = @minutes()
  own = all.filter(each => shows.any(show => show.id == each.show))
  profit = shows.sum(show => @profit(show))
  rate = mean(profit, own.size)
  usuals = own.filter_map(each => usual_rate(all, each))
  if usuals.is_empty() { return "{profit} {rate}  " }
  usual = mean(usuals.sum(), own.size)
  "{profit} {rate} {usual} {rate - usual}"
}

// Picks these columns from each row of a report.
fn cells_of(found: Analysis, view: View, wanted: [Column]) -> List<Text> {
  shown = view.columns()
  var rows = List<Text>()
  view.each_row(found, row => {
    expect row.size == shown.size
    rows.push(wanted.map(column => row[shown.find(column) else panic("no such column")]).join(" "))
  })

  rows
}

const figures: List<Column> = [:expected_profit, :profit_per_minute, :slot_per_minute, :above_slot]

test "every order is credited as in the model" (plans: Plans) {
  world = World(plans)
  expect cells_of(world.analyze(), :orders, [:source, :segment]) == world.sales.map(sale => {
    if world.earner(sale) is some(show) { "{show.kind} {show.id}" } else { "background " }
  })

  totals = cells_of(world.analyze(), :sources, [:orders, :actual_returns])
  expect totals.last() == "{world.sales.size} {world.sales.sum(sale => sale.returned)}"
}

test "segments and products have the model's figures" (plans: Plans) {
  world = World(plans)
  found = world.analyze()
  expect cells_of(found, :segments, [Column.segment] + figures).sorted()
    == world.shows.map(show => "{show.id} {world.figures([show])}").sorted()

  var expected = List<Text>()
  for item in Item.all {
    shows = world.shows.filter(show => show.item == item)
    if not shows.is_empty() { expected.push("{item.name} {world.figures(shows)}") }
  }

  expect cells_of(found, :products, [Column.product] + figures).sorted() == expected.sorted()
}

test "selling more of a product never moves the slot average that it's judged by" (plans: Plans) {
  world = World(plans)
  var boom = copy world
  for edit sale in boom.sales {
    if sale.item == :coat { sale.quantity += 1000 }
  }

  usual = cells_of(world.analyze(), :products, [:product, :slot_per_minute])
  usual_in_boom = cells_of(boom.analyze(), :products, [:product, :slot_per_minute])
  expect usual.filter(row => row.starts_with("coat"))
    == usual_in_boom.filter(row => row.starts_with("coat"))
}

test "a damaged file is refused or reported on, and never panics" (
  file: Few,
  position: u16,
  new_byte: u8?,
) {
  var texts: List<Text> = [
    "segment,product,kind,start,end\na,p,live,2025-03-04 10:00,2025-03-04 11:00\n"
      + "b,q,rerun,2025-03-04 11:00,2025-03-04T03:00Z\n",
    "order,product,placed,quantity\n1,p,2025-03-04 10:30,2\n2,q,2025-03-05 10:30,1\n",
    "order,returned,quantity\n1,2025-03-06,1\n",
  ]
  var damaged = copy texts[file].bytes
  index = Int(position) % damaged.size
  if new_byte is some(byte) { damaged[index] = byte } else { damaged.truncate(index) }
  texts[file] = damaged.into_text() else return
  margins = "product,margin\np,5\nq,7"
  files = Files { margins, schedule: texts[0], orders: texts[1], returns: texts[2] }
  settings = Settings { tail: 1800, return_days: 30 }
  found = analysis.analyze(input.read(files, 1_800_000_000), settings) catch _ { return }
  for view in View.all { expect for_terminal(found, view).starts_with(view.heading) }
}
