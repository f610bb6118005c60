import decimal

fn read(rule: Str) -> Criterion? { Criterion.read(rule.words().list()) }

fn agree(rule: Str, first: Str, second: Str) -> Bool {
  criterion = read(rule) else panic("it's a rule")
  expect criterion.accepts(first, second) == criterion.accepts(second, first)
  criterion.accepts(first, second)
}

expect agree("ignore", "1", "off") and agree("exact", "1.0", "1.0")
expect not agree("exact", "1.0", "1.00") and agree("within 0", "1.0", "1.00")

test "a percentage is of the larger magnitude, and includes its limit" {
  expect agree("within 2%", "100", "98") and agree("within 2%", "-98", "-1e2")
  expect not agree("within 2%", "100", "97.{"9".repeat(each(1..60))}")
  expect agree("within 100%", "0", "1e-400") and not agree("within 99.9%", "0", "1e-400")
  expect agree("within 2e2%", "-7", "7") and agree("within 0%", "-0", "0.0")
  expect agree("within 100%", "1e5000", "1e-5000")
    and not agree("within 100%", "1e5000", "-1e-5000")
}

test "either bound suffices" {
  rule = "within 0.5 or 0.01%"
  expect agree(rule, "0", "0.5") and agree(rule, "400000", "399960")
  expect not agree(rule, "0", "5") and not agree(rule, "400000", "399959.99")
}

test "a wrapped gap is the shortest way round, however many turns apart the values are" {
  rule = "within 0.05 wrap 360"
  expect agree(rule, "359.99", "0.04") and not agree(rule, "359.99", "0.0400000000000000000001")
  expect agree(rule, "-180", "900.05") and not agree(rule, "0", "180")
  expect agree(rule, "36e4999", "1e-5000") and not agree(rule, "1e5000", "0")
  expect agree("within 0 wrap 0.3", "0.1", "1")
}

test "what isn't a number matches only the same text" {
  rule = each("within 1e9", "within 200%", "within 1e9 or 200%", "within 1 wrap 1")
  word = each("nan", "inf", "", "1%", "1e999999999")
  expect agree(rule, word, word) and not agree(rule, word, "1")
}

test "any other form is refused" {
  rule = each(
    "",
    "Exact",
    "exact 1",
    "ignore ignore",
    "within",
    "within x",
    "within -1",
    "within -1%",
    "within %",
    "within 1%%",
    "within 1 %",
    "within 1 or 2",
    "within 1% or 2",
    "within 1% or 2%",
    "within -1 or 2%",
    "within 1 or -2%",
    "within 1 wrap",
    "within 1% wrap 360",
    "within 1 wrap 360%",
    "within 1 wrap 0",
    "within 1 wrap -0.0e5",
    "within 1 wrap -360",
    "within -1 wrap 360",
    "within 1 or 2% wrap 360",
    "within inf",
  )
  expect read(rule) is none
}

type Small = Int where -3 <= it <= 3
type Zeros = Int where 0 <= it <= 45

// The same count of hundredths, written with more digits.
fn hundredths(count: Int, zeros: Zeros) -> Text { decimal.text(count, 2) + "0".repeat(zeros) }

// In these two, the gap is within a few units of the limit.
test "a percentage agrees with whole numbers" (x: i32, rate: u16, off: Small, zeros: [Zeros; 3]) {
  y = x - Int(x) * rate / 10_000 + off
  rule = "within {hundredths(rate, zeros[0])}%"
  expect agree(rule, hundredths(x, zeros[1]), hundredths(y, zeros[2]))
    == ((x - y).abs() * 10_000 <= rate * max(Int(x).abs(), y.abs()))
}

test "wrapping agrees with whole numbers" (
  x: i32,
  limit: u8,
  off: Small,
  turns: i16,
  zeros: [Zeros; 3],
) {
  (turn, distance) = (each(1, 7, 360, 36_000), Int(limit) + off)
  y = x + distance + turns * turn
  rule = "within {limit}e-2 wrap {hundredths(turn, zeros[0])}"
  expect agree(rule, hundredths(x, zeros[1]), hundredths(y, zeros[2]))
    == any laps in -300..=300 { (distance + laps * turn).abs() <= limit }
}
