// A slow model of the forecast, which counts the orders again for each day and product. It has the
// program's formulas, so it can't show that they forecast well. test/year.py tries that.
import ./worlds { Item, Sale, day }

// `rates` has, for each day after an order, the share of the units still out that comes back.
pub type History { rates: Map<Item, List<F64>> }

fn age(sale: Sale, today: Int) -> Int { today - sale.placed / day }

// Of the orders that are at least `wait` days old: the units that were still out as day 3 began,
// those that were as that day began, and those that came back on it.
data Counts { wait: Int, on_day_3: F64, held: F64, returned: F64 }

fn Counts.new(sales: [Sale], today: Int, wait: Int) -> Counts {
  var sold = 0, canceled = 0, gone = 0, returned = 0
  for sale in sales {
    if age(sale, today) < wait { continue }
    sold += sale.quantity
    for back in sale.backs {
      if back.day < sale.placed / day + 3 { canceled += back.quantity }
      if back.day < sale.placed / day + wait { gone += back.quantity }
      if back.day == sale.placed / day + wait { returned += back.quantity }
    }
  }

  Counts { wait, on_day_3: F64(sold - canceled), held: F64(sold - gone), returned: F64(returned) }
}

// How these orders' returns since day 3 compare with `usual_share`, less what chance could explain.
fn Counts.bias(self, usual_share: F64) -> F64 {
  (gone, usual) = (@on_day_3 - @held, @on_day_3 * usual_share)
  if (gone - usual) * (gone - usual) <= 2.0 * (gone + usual) { return 1.0 }
  (gone - 2.0 * (gone + usual) / (gone - usual)) / usual
}

// For days 0 to 2, the share of the units still out that comes back. For each later day, the share
// of those that were out as day 3 began.
fn shares_of(channel: [Counts]) -> List<F64> {
  var shares = List<F64>(), so_far = 0.0, returned = 0.0, accounted_for = 0.0
  for counts in channel {
    if counts.returned == 0.0 {
      shares.push(0.0)
    } else if counts.wait < 3 {
      shares.push(counts.returned / counts.held)
    } else {
      share = min(counts.returned / counts.on_day_3 / counts.bias(so_far), 1.0)
      shares.push(share)
      so_far += share
      returned += counts.returned
      accounted_for += counts.on_day_3 * share
    }
  }

  for wait, edit share in shares {
    if wait >= 3 and share > 0.0 { share *= returned / accounted_for }
  }

  shares
}

// A product's own record counts as much as the channel's at 5 returns from day 3 on, or 100 units a
// day.
fn rates_of(own: [Counts], channel_shares: [F64]) -> List<F64> {
  var returned = 0.0, usual = 0.0
  for counts in own.filter(each => each.wait >= 3) {
    returned += counts.returned
    usual += counts.on_day_3 * channel_shares[counts.wait]
  }

  var rates = List<F64>(), left = 1.0
  for wait, counts in own {
    share = min((returned + 5.0) / (usual + 5.0) * channel_shares[wait], left)
    guess = if share > 0.0 { share / left } else { 0.0 }
    rates.push((counts.returned + 100.0 * guess) / (counts.held + 100.0))
    if wait >= 3 { left -= share }
  }

  rates
}

pub fn History.new(sales: [Sale], today: Int, return_days: Int) -> History {
  var waits: List<Int> = [0]
  for wait in 1..=return_days {
    if sales.count(sale => age(sale, today) >= wait) >= 30 { waits.push(wait) }
  }

  shares = shares_of(waits.map(wait => Counts(sales, today, wait)))
  rates = Map.of(Item.all, item => {
    own = sales.filter(sale => sale.item == item)
    (item, rates_of(waits.map(wait => Counts(own, today, wait)), shares))
  })

  History { rates }
}

// In millionths of a unit.
pub fn History.expected_after(self, today: Int, sale: Sale) -> Int {
  var kept = 1.0
  for wait, rate in reverse @rates[sale.item] {
    if wait > age(sale, today) { kept *= 1.0 - rate }
  }

  chance = ((1.0 - kept) * 1_000_000.0).round().to_int() else panic("it's a number")
  (sale.quantity - sale.backs.sum(back => back.quantity)) * chance
}
