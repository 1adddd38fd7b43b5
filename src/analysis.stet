// Takes the books from the files to a ranking.
import ./coverage { Coverage, is_covered }
import ./forecast { Forecast }
import ./input { Books, orders_file }
import ./korean_time { Time, day_of }
import ./ledger { Figure, Journal, Ledger }
import ./ranking { Aired, Ranking }
import ./sales { Order, main_code }
import ./schedule { Tail }
import ./sheet { Mistake }

// `now` is when the command is run, and `cutoff` is the end of the day that --as-of names.
pub data Settings { now: Time, cutoff: Time? = none, tail: Tail, return_days: Size }

pub type Analysis {
  pub readonly books: Books,  // without anything from after `as_of`
  pub readonly as_of: Time,   // the cutoff, or else the end of the last order's or return's day
  pub readonly settings: Settings,
  pub readonly forecast: Forecast,
  pub readonly ledger: Ledger,
  pub readonly aired: ProofOnly<List<Aired>>,  // the segments that are ranked
  pub readonly ranking: Ranking,
}
  // The ledger is that of these books and this forecast.
  claim @ledger.agrees_with(journal_of(@books, @settings.tail, @forecast))
  // Each segment is ranked by its own tally.
  claim every each in @aired {
    @books.schedule.segments.get(each.position) == each.segment
      and @ledger.by_segment.get(each.position) == each.tally
  }
  // Its row and its rivals go by its main code.
  claim every each in @aired { each.product == main_code(@books.codes, each.segment.code) }
  claim ranking.are_product_standings(@ranking.products, @aired)
  claim ranking.are_segment_standings(@ranking.segments, @aired)
  claim ranking.is_best_first(@ranking.products) and ranking.is_best_first(@ranking.segments)

pub spec fn journal_of(books: Books, tail: Int, forecast: Forecast) -> Journal {
  Journal { orders: books.orders, codes: books.codes, schedule: books.schedule, tail, forecast }
}

// The end of the last day on which anything was sold or came back.
fn last_active(orders: [Order]) -> Time {
  claim every order in orders {
    order.placed <= result and not order.is_active_after(day_of(result))
  }

  claim any order in orders { order.is_active_after(day_of(result) - 1) }

  orders.map(order => order.last_active()).max() else panic("there are orders")
}

// Every order that was placed by then is kept, in its place, with the returns that had arrived.
spec fn are_as_of(kept: [Order], orders: [Order], as_of: Int) -> Bool {
  placed = orders.filter(order => order.placed <= as_of)
  kept.size == placed.size and every at, order in kept { order.is_as_of(placed[at], as_of) }
}

fn drop_after(edit orders: List<Order>, as_of: Time) {
  claim are_as_of(orders, old orders, as_of)
  claim if (old orders).all(
    order => order.placed <= as_of and not order.is_active_after(day_of(as_of))
  ) {
    orders == old orders
  }

  orders.retain(order => order.placed <= as_of)
  for edit order in orders { order.drop_returns_after(as_of) }
}

pub fn analyze(take books: Books, settings: Settings) -> Analysis {
  spec given = old books

  // It only refuses books that have no orders by then.
  claim succeeds == given.orders.any(order => order.placed <= (settings.cutoff else order.placed))
  claim if succeeds {
    result.books.codes == given.codes
      and result.books.schedule == given.schedule
      and result.settings == settings
  }

  // Only what's after --as-of is dropped. Without that, it's as of the last order or return.
  claim if succeeds and settings.cutoff is some(end) {
    result.as_of == end and are_as_of(result.books.orders, given.orders, end)
  }

  claim if succeeds and settings.cutoff is none {
    result.books.orders == given.orders
      and given.orders.all(order => not order.is_active_after(day_of(result.as_of)))
      and given.orders.any(order => order.is_active_after(day_of(result.as_of) - 1))
  }

  // The forecast learns only from what's kept.
  claim if succeeds {
    result.forecast
      == forecast.learn(result.books.orders, given.codes.size, result.as_of, settings.return_days)
  }

  // Just the segments that the orders cover are ranked, and each of them once.
  spec segments = given.schedule.segments
  claim if succeeds {
    result.aired.map(each => Int(each.position)) == range_list(0, segments.size).filter(
      at => is_covered(segments[at], given.orders, settings.tail, settings.cutoff, settings.now)
    )
  }

  // Nothing is judged while it can still earn orders, or today on orders that stop short of it.
  claim if succeeds {
    every each in result.aired {
      last_second = each.segment.end + settings.tail - 1
      last_second <= settings.now
        and if day_of(last_second) == day_of(settings.now) {
          given.orders.any(order => order.placed >= last_second)
        }
    }
  }

  covered = Coverage(books.orders, settings.cutoff, settings.now) else {
    by_then = if settings.cutoff is some(end) { " by {korean_time.date_text(end)}" } else { "" }
    fail Mistake { file: orders_file, message: "there are no orders{by_then}" }
  }

  as_of = settings.cutoff else last_active(books.orders)
  drop_after(edit books.orders, as_of)
  learned = forecast.learn(books.orders, books.codes.size, as_of, settings.return_days)
  posted = ledger.post(books.orders, books.codes, books.schedule, settings.tail, learned)
  aired = covered.select(books.schedule.segments, books.codes, posted.by_segment, settings.tail)
  Analysis {
    books,
    as_of,
    settings,
    forecast: learned,
    ledger: posted,
    aired: proof_only(aired),
    ranking: ranking.rank(aired),
  }
}

// Whatever `same_as` says, each order has the same credit and earns the same.
pub proof fn same_as_is_ignored(a: Books, b: Books, settings: Settings) {
  require a.orders == b.orders, a.schedule == b.schedule, a.codes.size == b.codes.size
  require every at in 0..a.codes.size { a.codes[at].terms == b.codes[at].terms }

  claim if analyze(a, settings) returns first and analyze(b, settings) returns second {
    first.books.orders == second.books.orders
      and first.ledger.credits == second.ledger.credits
      and every order in first.books.orders {
        every figure: Figure {
          journal_of(first.books, first.settings.tail, first.forecast).share(figure, order)
            == journal_of(second.books, second.settings.tail, second.forecast).share(figure, order)
        }
      }
  }
}
