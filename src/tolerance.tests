fn within(tolerance: Str, first: Str, second: Str) -> Bool {
  (Tolerance.read(tolerance) else panic("it's a tolerance")).covers(first, second)
}

expect within("0.1", "1.0", "1.1") and not within("0.1", "1.0", "1.1000000000000000000001")
expect within("0.1", "-0.05", "+5e-2") and not within("0.1", "-0.06", "0.06")
expect within("0", "1.0", "1.00") and within("0", "-0", "0.0")
expect not within("0", "9007199254740992", "9007199254740993")
expect not within("0", "1e-400", "2e-400") and within("1e-400", "1e-400", "2e-400")
expect not within("1e308", "1.7e308", "-1.7e308") and within("0", "1e400", "10e399")
expect Tolerance.read("-0.1") is none and Tolerance.read("inf") is none
expect Tolerance.read("") is none

test "what isn't a number is close to nothing" {
  word = each("nan", "inf", "-inf", "", "0x1", "1_0", "1e999999999", "1e-999999999", "1.0.0")
  expect not within("1e9", word, "1") and not within("1e9", "1", word)
}

test "a tolerance may be of any size, and have any number of digits" {
  amount = each("1e-5000", "1e5000", "0.000", "0.00500000000000000000000", "9".repeat(5000))
  expect within(amount, "0", amount) and within(amount, "-{amount}", "0")
}

test "a number has at most 5,000 digits" {
  expect within("1", "0", "0.{"1".repeat(4999)}") and not within("1", "0", "0.{"1".repeat(5000)}")
}

type Small = Int where -3 <= it <= 3
type Exponent = Int where -330 <= it <= 280

// The distance is within a few units of the tolerance, which is where rounding would show.
test "it agrees with whole numbers" (start: Int, width: u32, off: Small, exponent: Exponent) {
  distance = Int(width) + off
  (first, second) = ("{start}e{exponent}", "{i128(start) + distance}e{exponent}")
  expect within("{width}e{exponent}", first, second) == (distance.abs() <= width)
  expect within("{width}e{exponent}", second, first) == (distance.abs() <= width)
}

test "it agrees with thousandths" (first: i16, second: i16, width: u16) {
  expect within(decimal.text(width, 3), decimal.text(first, 3), decimal.text(second, 3))
    == ((Int(first) - second).abs() <= width)
}
