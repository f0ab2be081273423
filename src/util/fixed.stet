// Arrays, whose sizes are fixed when the program is built.

pub inline fn filled_by<T: Copy, n>(item_at: fn(Int) -> T) -> [T; n] {
  var items = [item_at(0); n]
  for k in 1..n { items[k] = item_at(k) }
  items
}

expect filled_by<Int, 3>(k => k * k) == [0, 1, 4]
