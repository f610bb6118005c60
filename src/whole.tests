const edges: [i128; 7] = [
  i128.min_value(),
  Int.min_value(),
  -1,
  0,
  2,
  Int.max_value(),
  i128.max_value(),
]

test "small numbers give the same answers as large ones, even where an i128 overflows" {
  (x, y) = (Whole.small(each(edges)), Whole.small(each(edges)))
  expect x.distance_to(y).integer() == x.integer().sub(y.integer()).abs()
  expect x.times(y).integer() == x.integer().mul(y.integer())
  expect x.is_at_most(y) == x.is_at_most(:large(y.integer()))
}

test "a power of ten may be of any size" {
  exponent = each(0..45)
  expect Whole.power_of_ten(exponent).integer().decimal() == "1{"0".repeat(exponent)}"
}
