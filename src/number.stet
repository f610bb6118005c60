// Exact arithmetic on decimals, as they're written in a log.
import big { Integer, Nat }
import decimal

// This is beyond any float, even one of 128 bits, and keeps a corrupt value such as 1e999999999
// from filling memory. Anything larger or finer isn't a number.
pub const max_digits = 5000

// The value is `units` times ten to the power of `scale`.
pub type Number { units: Integer, pub readonly scale: Scale }
pub type Scale = Int where -max_digits <= it <= max_digits

pub spec fn Number.value(self) -> Int { @units.value() * unit(@scale) }

// The number that a text spells, as a count of the finest unit that there is, 1e-5000.
pub spec fn value_of(text: Str) -> Int? {
  written = try decimal.split(text)
  digits = written.whole.bytes + written.fraction.bytes
  scale = written.exponent - written.fraction.size
  if digits.size > max_digits or not -max_digits <= scale <= max_digits { return none }
  magnitude = value_of_digits(digits, 10) * unit(scale)
  if written.is_negative { -magnitude } else { magnitude }
}

// Ten to the power of `scale`, as such a count.
pub spec fn unit(scale: Int) -> Int {
  claim result > 0

  big.power(10, scale + max_digits)
}

pub fn Number.read(text: Str) -> Number? {
  claim result?.value() == value_of(text)

  written = try decimal.split(text)
  magnitude = try Nat.parse_decimal(written.digits(), max_digits)
  Number {
    units: Integer.from_sign_and_magnitude(written.is_negative, magnitude),
    scale: try Scale.of(written.scale()),
  }
}

fn Number.units_at(self, scale: Scale) -> Integer {
  require scale <= @scale
  claim result.value() * unit(scale) == @value()

  proof big.exponents_add(10, @scale - scale, scale + max_digits)
  @units.mul(Integer.from_int(10).pow(@scale - scale))
}

pub fn Number.is_negative(self) -> Bool { @units.negative }

pub fn Number.digit_count(self) -> Size { @units.magnitude.decimal().size }

pub fn Number.is_at_most(self, other: Number) -> Bool {
  claim result == (@value() <= other.value())

  scale = min(@scale, other.scale)
  @units_at(scale).compare(other.units_at(scale)) <= 0
}

pub fn Number.gap_to(self, other: Number) -> Number {
  claim result.value() == (@value() - other.value()).abs()

  scale = min(@scale, other.scale)
  Number { units: @units_at(scale).sub(other.units_at(scale)).abs(), scale }
}
