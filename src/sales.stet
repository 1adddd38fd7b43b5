// What was sold, and what has come back.
import ./korean_time { Time, day_of }
import ./schedule { CodeId }

// These two limits are far above any real sale. They let every total fit in an i128.
pub const max_won = 1_000_000_000_000
pub const max_quantity = 1_000_000

pub type Quantity = Int where 1 <= it <= max_quantity
pub type Margin = Int where -max_won <= it <= max_won
pub type Cost = Int where 0 <= it <= max_won

// The `from` of terms that have always been in force. It's earlier than any Time.
pub const beginning = Int.min_value()

// Both amounts are in won for each unit. A returned unit loses its margin and costs `return_cost`.
pub data Terms { from: Int = beginning, margin: Margin, return_cost: Cost }

// What a file's `product` column names. A product may have several codes, and `same_as` is its main
// code, if that's another one. Each of the terms is in force from its `from` until the next one's.
pub data Code { text: Text, name: Text, terms: List<Terms>, same_as: CodeId? = none }
  where every at in 1..terms.size { terms[at - 1].from < terms[at].from }

// A product is all the codes that have one main code, and goes by that code's position. Orders,
// margins and forecasts belong to codes, while rankings and slot averages are about products.
pub type ProductId = CodeId

pub spec fn main_code(codes: [Code], code: Int) -> Int { codes.get(code)?.same_as else code }

// The latest terms that had begun by then.
pub spec fn Code.in_force(self, placed: Int) -> Terms? {
  @terms.last_where(terms => terms.from <= placed)
}

// Returns none for a time before the earliest terms.
pub fn Code.terms_at(self, placed: Time) -> Terms? {
  claim result == @in_force(placed)
  claim if result is some(found) { @terms.has(found) and found.from <= placed }
  claim every other in @terms {
    if other.from <= placed { result is some(found) and other.from <= found.from }
  }

  begun = @terms.partition_point(terms => terms.from <= placed)
  if begun == 0 { none } else { @terms[begun - 1] }
}

// True if the two have the same terms up to that time, whatever either has afterward.
pub spec fn Code.is_same_until(self, other: Code, until: Int) -> Bool {
  (every terms in @terms { terms.from > until or other.terms.has(terms) })
    and every terms in other.terms { terms.from > until or @terms.has(terms) }
}

// `days_after` counts calendar days from the order, so it's 0 on the same day.
pub data Return { days_after: Size, quantity: Quantity }

pub type Order {
  pub readonly id: Text,
  pub readonly code: CodeId,
  pub readonly placed: Time,
  pub readonly quantity: Quantity,
  pub readonly returns: List<Return>,
}
  // No more comes back than was sold.
  claim @returns.sum(each => Int(each.quantity)) <= @quantity

pub fn Order.new(id: Str, code: CodeId, placed: Time, quantity: Quantity) -> Order {
  Order { id, code, placed, quantity, returns: [] }
}

pub fn Order.returned(self) -> Int { @returns.sum(each => Int(each.quantity)) }

pub spec fn Order.is_same_sale(self, other: Order) -> Bool {
  @id == other.id
    and @code == other.code
    and @placed == other.placed
    and @quantity == other.quantity
}

// Returns false if more would come back than was sold.
pub fn Order.add_return(edit self, arrived: Return) -> Bool {
  claim result == ((old @returns).sum(each => Int(each.quantity)) + arrived.quantity <= @quantity)
  claim @returns == if result { old @returns + [arrived] } else { old @returns }
  claim @is_same_sale(old self)

  if @returned() + arrived.quantity > @quantity { return false }
  @returns.push(arrived)
  true
}

// Calendar days from the order until `at`, which is negative if that's an earlier day.
pub fn Order.age(self, at: Time) -> Int {
  claim result == day_of(at) - day_of(@placed)

  korean_time.day_number(at) - korean_time.day_number(@placed)
}

// It's the order `whole`, with just the returns that had arrived by the day of `as_of`.
pub spec fn Order.is_as_of(self, whole: Order, as_of: Int) -> Bool {
  @is_same_sale(whole)
    and @returns
      == whole.returns.filter(back => day_of(whole.placed) + back.days_after <= day_of(as_of))
}

pub fn Order.drop_returns_after(edit self, as_of: Time) {
  claim @is_as_of(old self, as_of)

  age = @age(as_of)
  @returns.retain(back => back.days_after <= age)
}

pub spec fn Order.is_active_after(self, day: Int) -> Bool {
  day_of(@placed) > day or @returns.any(back => day_of(@placed) + back.days_after > day)
}

pub fn Order.end_of_day(self, days_after: Size) -> Time {
  korean_time.end_of_day(@placed) + days_after * korean_time.day
}

// The end of the last day on which the order was placed or any of it came back.
pub fn Order.last_active(self) -> Time {
  claim result >= @placed and not @is_active_after(day_of(result))
  claim @is_active_after(day_of(result) - 1)

  @end_of_day(@returns.map(back => back.days_after).max() else 0)
}
