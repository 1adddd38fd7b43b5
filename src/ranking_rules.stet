// What a ranking has to say, in terms of whole segments and the hours of the clock.
part of ranking

spec fn Aired.seconds(self) -> Int { @segment.end - @segment.start }

spec fn Aired.profit(self) -> Int {
  @tally.margin - @tally.actual_loss - @tally.expected_loss + @segment.fee
}

spec fn Aired.rate(self) -> Int { nearest(60 * @profit(), @seconds()) }

spec fn segments_of(aired: [Aired], product: Int) -> List<Aired> {
  aired.filter(each => each.product == product)
}

// A slot average is worked out from these alone, so it has none of the product's own segments,
// under any of its codes.
spec fn rivals_of(aired: [Aired], product: Int) -> List<Aired> {
  aired.filter(each => each.product != product)
}

spec fn airtime(rivals: [Aired], basis: Basis, hour: Int) -> Int {
  claim result >= 0 and if basis is :channel { (result == 0) == rivals.is_empty() }

  rivals.sum(each => seconds_in_slot(each.segment, basis, hour))
}

spec fn earnings(rivals: [Aired], basis: Basis, hour: Int) -> Int {
  rivals.sum(each => each.rate() * seconds_in_slot(each.segment, basis, hour))
}

spec fn basis_for(rivals: [Aired], hour: Int) -> Basis {
  if airtime(rivals, :weekday_hour, hour) >= 600 { return :weekday_hour }
  if airtime(rivals, :hour, hour) >= 600 { :hour } else { :channel }
}

spec fn slot_average(rivals: [Aired], hour: Int) -> Int {
  basis = basis_for(rivals, hour)
  nearest(earnings(rivals, basis, hour), airtime(rivals, basis, hour))
}

// Adds up the slot average for each second of a segment.
spec fn usual_total(judged: Aired, aired: [Aired]) -> Int {
  rivals = rivals_of(aired, judged.product)
  hours_of(judged.segment)
    .sum(hour => slot_average(rivals, hour) * seconds_in(judged.segment, hour))
}

spec fn has_rival(judged: Aired, aired: [Aired]) -> Bool {
  not rivals_of(aired, judged.product).is_empty()
}

spec fn needs_basis(judged: Aired, aired: [Aired], basis: Basis) -> Bool {
  rivals = rivals_of(aired, judged.product)
  not rivals.is_empty()
    and any hour in hours_of(judged.segment) { basis_for(rivals, hour) == basis }
}

// `shown` is the widest basis that these segments need, or none if they have no rivals.
spec fn is_widest(shown: Basis?, own: [Aired], aired: [Aired]) -> Bool {
  (shown is not none) == own.any(each => has_rival(each, aired)) and every basis: Basis {
    if own.any(each => needs_basis(each, aired, basis)) {
      shown is some(widest) and widest.period <= basis.period
    } else {
      shown != basis
    }
  }
}

// The standing has the totals of the segments `own`, and their slots' average by the second.
spec fn Standing.is_of(self, own: [Aired], aired: [Aired]) -> Bool {
  opaque

  (every figure: Figure {
    @tally.figure(figure) == own.sum(each => each.tally.figure(figure))
  })
    and @fees == own.sum(each => each.segment.fee)
    and @seconds == own.sum(each => each.seconds())
    and @rate == nearest(60 * own.sum(each => each.profit()), @seconds)
    and is_widest(@usual?.basis, own, aired)
    and if @usual is some(usual) {
      usual.rate == nearest(own.sum(each => usual_total(each, aired)), @seconds)
    }
}

// Each segment has a row, and there are no others.
pub spec fn are_segment_standings(standings: [Standing], aired: [Aired]) -> Bool {
  standings.size == aired.size
    and (every each in aired {
      any standing in standings { standing.id == each.position }
    })
    and every standing in standings {
      any each in aired {
        standing.id == each.position and standing.is_of([each], aired)
      }
    }
}

// Each product that aired has one row, and there are no others.
pub spec fn are_product_standings(standings: [Standing], aired: [Aired]) -> Bool {
  (every each in aired {
    any standing in standings { standing.id == each.product }
  })
    and (every later in 0..standings.size {
      every earlier in 0..later { standings[earlier].id != standings[later].id }
    })
    and every standing in standings {
      own = segments_of(aired, standing.id)
      not own.is_empty() and standing.is_of(own, aired)
    }
}

// Each segment counts in exactly one row of the products report.
pub proof fn counts_in_one_row(standings: [Standing], aired: [Aired], segment: Aired) {
  require are_product_standings(standings, aired), aired.has(segment)
  claim standings.count(row => segments_of(aired, row.id).has(segment)) == 1
}

pub spec fn Standing.above_slots(self) -> Int { @rate - (@usual?.rate else 0) }

// One more than the number that beat their slots by more.
pub spec fn place_of(standing: Standing, standings: [Standing]) -> Int {
  1 + standings.count(other => other.above_slots() > standing.above_slots())
}

// Every row has a slot average, and so a place, unless only one product has aired.
pub proof fn all_are_judged(standings: [Standing], aired: [Aired]) {
  require are_product_standings(standings, aired) or are_segment_standings(standings, aired)

  spec has_two_products = any each in aired { each.product != aired[0].product }
  claim every standing in standings { (standing.usual is not none) == has_two_products }

  prove every each in aired { has_rival(each, aired) == has_two_products }
}

// Which product is on air and when, leaving out all that it earns or is paid.
spec data Booking { product: ProductId, unpaid: Segment }

spec fn Aired.booking(self) -> Booking {
  Booking { product: @product, unpaid: Segment { ..@segment, fee: 0 } }
}

// Whatever a product's own segments earn or are paid, the slot average that it's judged by stays
// the same.
pub proof fn own_earnings_are_ignored(a: [Aired], b: [Aired], product: Size) {
  require a.size == b.size
  require every at in 0..a.size {
    a[at].booking() == b[at].booking() and (a[at].product == product or a[at] == b[at])
  }

  claim if rank(a) returns with_a and rank(b) returns with_b {
    every first in with_a.products {
      every second in with_b.products {
        if first.id == product and second.id == product { first.usual?.rate == second.usual?.rate }
      }
    }
  }

  same_but_for_earnings(a, b, product, a.size)
  prove a[..a.size] == a and b[..a.size] == b
  spec (own_a, own_b) = (segments_of(a, product), segments_of(b, product))
  prove own_a.size == own_b.size
  prove every at in 0..own_a.size { usual_total(own_a[at], a) == usual_total(own_b[at], b) }
  prove own_a.sum(each => usual_total(each, a)) == own_b.sum(each => usual_total(each, b))
  prove own_a.sum(each => each.seconds()) == own_b.sum(each => each.seconds())
  prove own_a.any(each => has_rival(each, a)) == own_b.any(each => has_rival(each, b))
}

// Whatever fees a product pays, the fee that it needs stays the same.
pub proof fn own_fees_are_ignored(a: [Aired], b: [Aired], product: Size) {
  require a.size == b.size
  require every at in 0..a.size {
    a[at].booking() == b[at].booking()
      and a[at].tally == b[at].tally
      and (a[at].product == product or a[at] == b[at])
  }

  claim if rank(a) returns with_a and rank(b) returns with_b {
    every first in with_a.products {
      every second in with_b.products {
        if first.id == product and second.id == product {
          if first.needed_per_hour() returns fee_a and second.needed_per_hour() returns fee_b {
            fee_a == fee_b
          }
        }
      }
    }
  }

  own_earnings_are_ignored(a, b, product)
  spec (own_a, own_b) = (segments_of(a, product), segments_of(b, product))
  prove every figure: Figure {
    own_a.sum(each => each.tally.figure(figure)) == own_b.sum(each => each.tally.figure(figure))
  }

  prove own_a.sum(each => each.seconds()) == own_b.sum(each => each.seconds())

  // The row has some airtime, which `needed_per_hour` requires. Saying so saves a long search.
  prove if not own_a.is_empty() { own_a.sum(each => each.seconds()) >= 1 }
  prove if rank(a) returns with_a and rank(b) returns with_b {
    every first in with_a.products {
      every second in with_b.products {
        if first.id == product and second.id == product {
          first.seconds == second.seconds >= 1
            and first.tally.figure(:margin) == second.tally.figure(:margin)
            and first.tally.figure(:actual_loss) == second.tally.figure(:actual_loss)
            and first.tally.figure(:expected_loss) == second.tally.figure(:expected_loss)
        }
      }
    }
  }
}

proof fn same_but_for_earnings(a: [Aired], b: [Aired], product: Int, size: Int) {
  require 0 <= size <= a.size == b.size
  require every at in 0..a.size {
    a[at].booking() == b[at].booking() and (a[at].product == product or a[at] == b[at])
  }

  claim rivals_of(a[..size], product) == rivals_of(b[..size], product)
  claim segments_of(a[..size], product).map(each => each.booking())
    == segments_of(b[..size], product).map(each => each.booking())

  if size > 0 { same_but_for_earnings(a, b, product, size - 1) }
}
