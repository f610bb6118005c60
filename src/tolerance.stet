// Whether two measured values are close enough. The answer is exact for the decimals as they're
// written, so 1.1 is within 0.1 of 1.0, though it wouldn't be in floating point.
import big { Integer, Nat }
import decimal

// This is beyond any float, even one of 128 bits, and keeps a corrupt value such as 1e999999999
// from filling memory. Anything larger or finer isn't a number.
const max_digits = 5000

pub type Tolerance { pub readonly text: Text, exact: Number, rough: F64 }

// The value is `units` times ten to the power of `scale`.
type Number { units: Integer, scale: Scale }
type Scale = Int where -max_digits <= it <= max_digits

// Returns none unless `text` is a number that isn't negative.
pub fn Tolerance.read(text: Str) -> Tolerance? {
  exact = try Number.read(text)
  if exact.units.negative { return none }
  Tolerance { text, exact, rough: try text.to_float() }
}

// Returns true if both are numbers, and they differ by no more than this tolerance.
pub fn Tolerance.covers(self, first: Str, second: Str) -> Bool {
  @covers_clearly(first, second) else @covers_exactly(first, second)
}

// Floats are much faster. This returns none if their rounding could have changed the answer.
fn Tolerance.covers_clearly(self, first: Str, second: Str) -> Bool? {
  x = try ordinary_float(first)
  y = try ordinary_float(second)
  distance = (x - y).abs()
  doubt = (x.abs() + y.abs() + @rough) * 1e-14
  if distance + doubt < @rough { return true }
  if distance - doubt > @rough { return false }
  none
}

// Returns none near the ends of a float's range, where it can overflow or lose digits.
fn ordinary_float(text: Str) -> F64? {
  if text.size > max_digits / 2 { return none }
  value = try text.to_float()
  if 1e-100 < value.abs() < 1e100 { value } else { none }
}

fn Tolerance.covers_exactly(self, first: Str, second: Str) -> Bool {
  x = Number.read(first) else return false
  y = Number.read(second) else return false
  scale = min(min(x.scale, y.scale), @exact.scale)
  x.units_at(scale).sub(y.units_at(scale)).abs().compare(@exact.units_at(scale)) <= 0
}

fn Number.read(text: Str) -> Number? {
  written = try decimal.split(text)
  magnitude = try Nat.parse_decimal(written.digits(), max_digits)
  Number {
    units: Integer.from_sign_and_magnitude(written.is_negative, magnitude),
    scale: try Scale.of(written.scale()),
  }
}

fn Number.units_at(self, scale: Scale) -> Integer {
  require scale <= @scale

  @units.mul(Integer.from_int(10).pow(@scale - scale))
}
