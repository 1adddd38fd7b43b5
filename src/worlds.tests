// Small made-up channels for tests to draw. Their times are picked to fall on the rules' edges.
import ./analysis { Analysis, Settings }
import ./input { Files }

pub table Item | margin: Int | return_cost: Int {
  pan          | 7001        | 0
  coat         | 30_011      | 2500
  gift         | -900        | 100
}

// Times are in seconds and days since the start of 1970, on a Korean clock.
pub data Show { id: Text, item: Item, kind: Text, start: Int, end: Int, fee: Int }
pub data Back { day: Int, quantity: Int }
pub data Sale { id: Text, item: Item, placed: Int, quantity: Int, backs: List<Back> = [] }

// A further row of the margins. An item's own margin and return cost hold until its first change.
pub data Change { item: Item, from: Int, margin: Int, return_cost: Int }

pub data World {
  changes: List<Change>,
  same_as: Map<Item, Item>,
  shows: List<Show>,
  has_fee_column: Bool,
  sales: List<Sale>,
  tail: Int,
  last_day: Int?,  // --as-of
  return_days: Int,
  now: Int,
}

pub const day = 86_400
const first_day = 20_150  // 2025-03-03

// These make segments touch, cross hours and midnight, and meet again a day or a week later.
table Opening | seconds: Int {
  evening     | 19 * 3600
  last_hour   | 23 * 3600
  half_past   | 23 * 3600 + 1800
}

table Gap   | seconds: Int {
  at_once   | 0
  a_second  | 1
  soon      | 600
  next_day  | 23 * 3600
  next_week | 167 * 3600
}

table Length | seconds: Int {
  one_hour   | 3600
  short      | 1200
  long       | 4200
  uneven     | 1807
  blink      | 1
  spot       | 600
  short_spot | 599
}

table Tail | seconds: Int {
  usual    | 1800
  nothing  | 0
  brief    | 60
  a_day    | day
}

// When an order is placed or a margin changes, beside a segment.
type Timing = prompt | early | midway | closing | ended | last_chance | missed | just_short

fn Timing.beside(self, show: Show, tail: Int) -> Int {
  match self {
    :early => show.start - 1
    :prompt => show.start
    :midway => (show.start + show.end) / 2
    :closing => show.end - 1
    :ended => show.end
    :just_short => show.end + tail - 2
    :last_chance => show.end + tail - 1
    :missed => show.end + tail
  }
}

table Days | count: Int {
  two      | 2
  zero     | 0
  one      | 1
  seven    | 7
  eight    | 8
}

pub type Few = Int where 0 <= it <= 2
data Parcel { wait: Days, extra_units: Few }
type Parcels = List<Parcel> where it.size <= 2

// With no `item`, it's for the segment's own product.
data Purchase { item: Item?, timing: Timing, kept: Few, parcels: Parcels }
type Purchases = List<Purchase> where it.size <= 4

table Deal  | margin: Int | return_cost: Int {
  discount  | 4003        | 0
  markup    | 52_007      | 900
  clearance | -1501       | 3001
}

// A new margin for the segment's product.
data Promotion { timing: Timing, deal: Deal }
type Promotions = List<Promotion> where it.size <= 2

table Fee | won: Int {
  free    | 0
  modest  | 45_001
  large   | 3_000_007
  host    | -20_011
}

data Plan {
  item: Item,
  is_live: Bool,
  gap: Gap,
  length: Length,
  fee: Fee,
  purchases: Purchases,
  promotions: Promotions,
}

type Plans = List<Plan> where it.size <= 7

// The report is as of a day that's counted from the start of one of the segments.
data Cutoff { segments_from_last: Few, later: Days }

// Orders to learn from. Nothing is forecast for an age that fewer than 30 orders have reached.
data Crowd { size: CrowdSize, days_before: Days, one_return_in: Few, delay: Few }

table CrowdSize | orders: Int {
  plenty        | 40
  enough        | 30
  nearly        | 28
  nobody        | 0
}

table Window | days: Int {
  month      | 30
  week       | 7
  two_days   | 2
  same_day   | 0
}

// When the command is run: long afterward, or on the day of the last order.
type Run = next_year | at_last_order | at_dawn

// The codes that are the same product as `main`, which may be among them.
data Family { main: Item, codes: Codes }
type Codes = List<Item> where it.size <= 2

pub data Recipe {
  crowd: Crowd,
  window: Window,
  plans: Plans,
  has_fee_column: Bool,
  opening: Opening,
  tail: Tail,
  cutoff: Cutoff?,
  // Otherwise an order comes before the whole schedule, and another after it.
  starts_late: Bool,
  stops_early: Bool,
  run: Run,
  family: Family?,
}

fn World.sell(edit self, item: Item, placed: Int, kept: Int, parcels: [Parcel] = []) {
  backs = parcels.map(parcel => Back {
    day: placed / day + parcel.wait.count,
    quantity: parcel.extra_units + 1,
  })

  quantity = max(kept + backs.sum(back => back.quantity), 1)
  @sales.push(Sale { id: "o{@sales.size}", item, placed, quantity, backs })
}

fn World.sell_to(edit self, crowd: Crowd, opening: Int) {
  for at in 0..crowd.size.orders {
    placed = opening - crowd.days_before.count * day + 60 * at
    wait = Days.all[(at + crowd.delay) % Days.all.size]
    is_returned = at % (crowd.one_return_in + 2) == 0
    parcels: List<Parcel> = if is_returned { [Parcel { wait, extra_units: at % 3 }] } else { [] }
    @sell(Item.all[at / 2 % 3], placed, at % 4, parcels)
  }
}

// The program refuses a second row for the same product and moment.
pub fn World.change_margin(edit self, change: Change) {
  if @changes.any(other => other.item == change.item and other.from == change.from) { return }
  @changes.push(change)
}

// The program refuses a return or an --as-of from after today.
fn World.run_at(edit self, now: Int) {
  @now = now
  @last_day = @last_day.map(last => min(last, now / day))
  for edit sale in @sales { sale.backs.retain(back => back.day <= now / day) }
}

pub fn World.new(recipe: Recipe) -> World {
  tail = recipe.tail.seconds
  var world = World {
    changes: [],
    same_as: Map(),
    shows: [],
    has_fee_column: recipe.has_fee_column,
    sales: [],
    tail,
    last_day: none,
    return_days: recipe.window.days,
    now: (first_day + 365) * day,
  }

  if recipe.family is some(family) {
    for code in family.codes { world.same_as[code] = family.main }
  }

  var now = first_day * day + recipe.opening.seconds
  world.sell_to(recipe.crowd, now)
  for at, plan in recipe.plans {
    start = now + plan.gap.seconds
    now = start + plan.length.seconds
    kind = if plan.is_live { "live" } else { "rerun" }
    fee = if recipe.has_fee_column { plan.fee.won } else { 0 }
    show = Show { id: "s{at}", item: plan.item, kind, start, end: now, fee }
    world.shows.push(show)
    for Purchase { item, timing, kept, parcels } in plan.purchases {
      world.sell(item else show.item, timing.beside(show, tail), kept, parcels)
    }

    for Promotion { timing, deal } in plan.promotions {
      from = timing.beside(show, tail)
      world.change_margin(Change {
        item: show.item,
        from,
        margin: deal.margin,
        return_cost: deal.return_cost,
      })
    }
  }

  if not recipe.starts_late { world.sell(:pan, first_day * day, 1) }
  if not recipe.stops_early { world.sell(:pan, now + tail + 600, 1) }
  if recipe.cutoff is some(cutoff) {
    start = world.shows.reversed().get(cutoff.segments_from_last)?.start else first_day * day
    world.last_day = start / day + cutoff.later.count
  }

  last_order = world.sales.map(sale => sale.placed).max() else now
  match recipe.run {
    :next_year => {}
    :at_last_order => world.run_at(last_order)
    :at_dawn => world.run_at(last_order / day * day)
  }

  world
}

pub fn World.main_of(self, item: Item) -> Item { @same_as.get(item) else item }

fn in_utc(korean: Int) -> Text { "{Moment.from_seconds(korean - 9 * 3600)}" }

// Each item's changes come before its earliest row. With no changes there's no `from` column.
// Only an item's last row has its `same_as`, and that column too is left out if it would be empty.
fn World.margins_text(self) -> Text {
  (from_heading, no_from) = if @changes.is_empty() { ("", "") } else { (",from", ",") }
  (same_as_heading, comma) = if @same_as.is_empty() { ("", "") } else { (",same_as", ",") }
  var text = "product,name,margin,return_cost{from_heading}{same_as_heading}\n"
  for item in Item.all {
    for Change { from, margin, return_cost, .. } in @changes.filter(each => each.item == item) {
      text.add("{item.name},Changed,{margin},{return_cost},{in_utc(from)}{comma}\n")
    }

    main = @same_as.get(item)?.name else ""
    text.add("{item.name},A {item.name},{item.margin},{item.return_cost}{no_from}{comma}{main}\n")
  }

  text
}

// Runs the real code, on files whose schedule is backward and whose times are in UTC.
pub fn World.analyze(self) -> Analysis {
  var files = Files {
    margins: @margins_text(),
    schedule: "segment,product,kind,start,end{if @has_fee_column { ",fee" } else { "" }}\n",
    orders: "order,product,placed,quantity\n",
    returns: "order,returned,quantity\n",
  }

  for Show { id, item, kind, start, end, fee } in @shows.reversed() {
    fee_cell = if not @has_fee_column { "" } else if fee == 0 { "," } else { ",{fee}" }
    files.schedule.add("{id},{item.name},{kind},{in_utc(start)},{in_utc(end)}{fee_cell}\n")
  }

  for Sale { id, item, placed, quantity, backs } in @sales {
    files.orders.add("{id},{item.name},{in_utc(placed)},{quantity}\n")
    for back in backs {
      files.returns.add("{id},{in_utc(back.day * day)},{back.quantity}\n")
    }
  }

  analysis.analyze(input.read(files, @now), @settings())
}

fn World.settings(self) -> Settings {
  cutoff = @last_day.map(last => (last + 1) * day - 1)
  Settings { now: @now, cutoff, tail: @tail, return_days: @return_days }
}
