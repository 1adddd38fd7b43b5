// What was sold, and what has come back.

// These two limits are far above any real sale. They let every total fit in an i128.
pub const max_won = 1_000_000_000_000
pub const max_quantity = 1_000_000

pub type Margin = Int where -max_won <= it <= max_won
pub type Cost = Int where 0 <= it <= max_won

// Both amounts are in won for each unit. A returned unit loses its margin and costs `return_cost`.
pub data Product { code: Text, name: Text, margin: Margin, return_cost: Cost }
