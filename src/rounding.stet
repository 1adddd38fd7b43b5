// Division to the nearest whole number, with halves going to the even one.

// Claims round by this, which doesn't rely on the library.
pub spec fn nearest(total: Int, count: Int) -> Int {
  claim if count > 0 { -count <= 2 * (result * count - total) <= count }

  if count <= 0 { return 0 }
  below = total.floor_div(count)
  twice_the_rest = 2 * total.floor_mod(count)
  is_up = twice_the_rest > count or (twice_the_rest == count and below.floor_mod(2) == 1)
  if is_up { below + 1 } else { below }
}

pub fn divide(total: i128, count: Int) -> i128 {
  require count >= 1
  claim result == nearest(total, count)

  total.div_round(count, :half_even) else never
}

test divide {
  5, 2  => 2
  7, 2  => 4
  -5, 2 => -2
  -5, 3 => -2
}
