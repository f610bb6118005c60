// Whether two measured values are close enough. The answer is exact for the decimals as they're
// written, so 1.1 is within 0.1 of 1.0, though it wouldn't be in floating point.
part proofs/tolerance

import big
import decimal
import ./number { Number, Scale, digit_at, max_digits, unit, value_of }

// How many of a tolerance's digits the quick comparison keeps. That leaves an Int room for values
// some 1e13 times as large.
const rough_digits = 5

pub type Tolerance {
  pub readonly text: Text,
  pub readonly exact: Number,
  grid: Scale,  // The quick comparison drops the digits below this place.
  rough: Rough,
}
  claim value_of(@text) == @exact.value() and is_within_a_unit(@exact.value(), @rough, @grid)

const max_rough = 1_000_000_000_000_000_000
type Rough = Int where -max_rough < it < max_rough

pub spec fn is_within(tolerance: Str, first: Str, second: Str) -> Bool {
  value_of(tolerance) is some(limit)
    and value_of(first) is some(x)
    and value_of(second) is some(y)
    and -limit <= x - y <= limit
}

// Returns none unless `text` is a number that isn't negative.
pub fn Tolerance.read(text: Str) -> Tolerance? {
  claim if result is some(tolerance) { tolerance.text == text }

  exact = try Number.read(text)
  if exact.is_negative() { return none }
  grid = (exact.scale + exact.digit_count() - rough_digits).clamp(-max_digits, max_digits)
  Tolerance { text, exact, grid, rough: try read_roughly(text, grid) }
}

// Returns true if both are numbers, and they differ by no more than this tolerance.
pub fn Tolerance.covers(self, first: Str, second: Str) -> Bool {
  claim result == is_within(@text, first, second)

  @covers_clearly(first, second) else @covers_exactly(first, second)
}

// Ints are much faster. This returns none if the digits that were dropped could change the answer.
fn Tolerance.covers_clearly(self, first: Str, second: Str) -> Bool? {
  claim if result is some(answer) { answer == is_within(@text, first, second) }

  x = try read_roughly(first, @grid)
  y = try read_roughly(second, @grid)
  distance = (x - y).abs()
  doubt = 3  // Each of the three numbers is off by less than 1.
  if distance + doubt <= @rough { return true }
  if distance - doubt >= @rough { return false }
  none
}

// Drops a number's digits below the grid's place. Returns none if what's left is too large.
fn read_roughly(text: Str, grid: Scale) -> Rough? {
  claim if result is some(units) {
    value_of(text) is some(value) and is_within_a_unit(value, units, grid)
  }

  written = try decimal.split(text)
  size = written.whole.size + written.fraction.size
  scale = try Scale.of(written.scale())
  if size > max_digits { return none }

  spec digits = written.whole.bytes + written.fraction.bytes
  kept = (size + scale - grid).clamp(0, size)
  var units: Rough = 0
  for at in 0..kept {
    invariant units == value_of_digits(digits[..at], 10)

    units = try append_digit(units, digit_at(written, at))
  }

  for zeros in 0..scale - grid {
    invariant units == value_of_digits(digits[..kept], 10) * big.power(10, zeros)

    units = try append_digit(units, 0)
  }

  proof dropped_digits_are_small(digits, scale, grid, kept, units)
  if written.is_negative { -units } else { units }
}

fn append_digit(units: Rough, digit: Int) -> Rough? {
  if units >= max_rough / 10 { none } else { units * 10 + digit }
}

fn Tolerance.covers_exactly(self, first: Str, second: Str) -> Bool {
  claim result == is_within(@text, first, second)

  x = Number.read(first) else return false
  y = Number.read(second) else return false
  x.gap_to(y).is_at_most(@exact)
}
