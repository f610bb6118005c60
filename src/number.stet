// Exact arithmetic on decimals, as they're written in a log.
part proofs/number

import big { Integer, Nat }
import decimal { Written }
import ./whole { Whole }

// This is beyond any float, even one of 128 bits, and keeps a corrupt value such as 1e999999999
// from filling memory. Anything larger or finer isn't a number.
pub const max_digits = 5000

// The value is `units` times ten to the power of `scale`.
pub type Number { units: Whole, pub readonly scale: Scale }
pub type Scale = Int where -max_digits <= it <= max_digits

pub spec fn Number.value(self) -> Int { @units.value() * unit(@scale) }

// The number that a text spells, as a count of the finest unit that there is, 1e-5000.
pub spec fn value_of(text: Str) -> Int? {
  written = try decimal.split(text)
  digits = written.whole.bytes + written.fraction.bytes
  scale = written.exponent - written.fraction.size
  if digits.size > max_digits or not -max_digits <= scale <= max_digits { return none }
  magnitude = value_of_digits(digits, 10) * unit(scale)
  if written.is_negative { -magnitude } else { magnitude }
}

// Ten to the power of `scale`, as such a count.
pub spec fn unit(scale: Int) -> Int {
  claim result > 0

  big.power(10, scale + max_digits)
}

pub fn Number.read(text: Str) -> Number? {
  claim result?.value() == value_of(text)

  written = try decimal.split(text)
  Number { units: try read_units(written), scale: try Scale.of(written.scale()) }
}

// An i128 has room for any number with this many digits.
const small_digits = 38

fn read_units(written: Written) -> Whole? {
  spec digits = written.whole.bytes + written.fraction.bytes
  proved require digits.size > 0 and every digit in digits { '0' <= digit <= '9' }
  claim (result is none) == (digits.size > max_digits)
  claim if result is some(units) {
    units.value() == value_of_digits(digits, 10) * if written.is_negative { -1 } else { 1 }
  }

  size = written.whole.size + written.fraction.size
  if size > small_digits {
    magnitude = try Nat.parse_decimal(written.digits(), max_digits)
    return :large(Integer.from_sign_and_magnitude(written.is_negative, magnitude))
  }

  var units: i128 = 0
  for at in 0..size { units = units * 10 + digit_at(written, at) }

  :small(if written.is_negative { -units } else { units })
}

pub fn digit_at(written: Written, at: Size) -> Int {
  before_point = written.whole.size
  Int(if at < before_point { written.whole[at] } else { written.fraction[at - before_point] }) - '0'
}

fn Number.units_at(self, scale: Scale) -> Whole {
  require scale <= @scale
  claim result.value() * unit(scale) == @value()

  proof big.exponents_add(10, @scale - scale, scale + max_digits)
  if scale == @scale { @units } else { @units.times(Whole.power_of_ten(@scale - scale)) }
}

pub fn Number.is_negative(self) -> Bool { not Whole.small(0).is_at_most(@units) }

pub fn Number.is_positive(self) -> Bool { not @units.is_at_most(:small(0)) }

pub fn Number.digit_count(self) -> Size { @units.integer().magnitude.decimal().size }

pub fn Number.is_at_most(self, other: Number) -> Bool {
  claim result == (@value() <= other.value())

  (x, y) = in_same_units(self, other)
  x.is_at_most(y)
}

pub spec fn gap_between(x: Int, y: Int) -> Int { (x - y).abs() }

pub fn Number.gap_to(self, other: Number) -> Number {
  claim result.value() == gap_between(@value(), other.value())

  scale = min(@scale, other.scale)
  Number { units: @units_at(scale).distance_to(other.units_at(scale)), scale }
}

pub spec fn gap_round(turn: Int, x: Int, y: Int) -> Int {
  require turn > 0

  one_way = gap_between(x, y) % turn
  min(one_way, turn - one_way)
}

// The shortest way round a circle on which `turn` is the same place as 0.
pub fn Number.gap_round_to(self, other: Number, turn: Number) -> Number {
  proved require turn.value() > 0
  claim result.value() == gap_round(turn.value(), @value(), other.value())

  // Wrapping never makes a gap wider, and never makes it negative, which any limit would accept.
  claim 0 <= result.value() <= gap_between(@value(), other.value())

  gap = @gap_to(other)
  scale = min(gap.scale, turn.scale)
  circle = turn.units_at(scale)
  one_way = gap.units_at(scale).remainder(circle)
  proof remainder_scales(gap.units_at(scale).value(), circle.value(), unit(scale))
  other_way = circle.distance_to(one_way)
  Number { units: if one_way.is_at_most(other_way) { one_way } else { other_way }, scale }
}

pub spec fn is_within_percent(percent: Int, x: Int, y: Int) -> Bool {
  gap_between(x, y) * (100 * unit(0)) <= max(x.abs(), y.abs()) * percent
}

// Returns true if the gap is at most this percentage of the larger magnitude.
pub fn Number.is_within_percent_of(self, other: Number, percent: Number) -> Bool {
  claim result == is_within_percent(percent.value(), @value(), other.value())

  (x, y) = in_same_units(self, other)
  (share, all) = in_same_units(percent, Number { units: :small(100), scale: 0 })
  larger = if x.abs().is_at_most(y.abs()) { y.abs() } else { x.abs() }
  proof percent_scales(
    x.value(),
    y.value(),
    unit(min(@scale, other.scale)),
    share.value(),
    all.value(),
    unit(min(percent.scale, 0)),
  )
  x.distance_to(y).times(all).is_at_most(larger.times(share))
}

fn in_same_units(first: Number, second: Number) -> (Whole, Whole) {
  scale = min(first.scale, second.scale)
  (first.units_at(scale), second.units_at(scale))
}

const shown_digits = 6

// Rounds away from 0, and returns the units that are left with their scale.
fn Number.round_up(self) -> (Integer, Int) {
  claim if @value() >= 0 {
    (result.0.value() - 1) * unit(result.1) < @value() <= result.0.value() * unit(result.1)
  }

  dropped = max(@digit_count() - shown_digits, 0)
  proof big.exponents_add(10, dropped, @scale + max_digits)
  step = Integer.from_int(10).pow(dropped)
  units = @units.integer().div_rounded(step, :up) else panic("a power isn't 0")
  (units, @scale + dropped)
}

// Writes a gap, rounded up so that it's never understated, as in `0.011`, `1234570` or `3.4e38`.
pub fn Number.rounded_text(self) -> Text {
  require not @is_negative()

  (units, scale) = @round_up()
  if units.is_zero() { return "0" }
  digits = units.decimal()
  exponent = scale + digits.size - 1
  if not -6 <= exponent < 9 { return "{with_point(digits, digits.size - 1)}e{exponent}" }
  if scale >= 0 { digits + "0".repeat(scale) } else { with_point(digits, -scale) }
}

fn with_point(digits: Str, places: Size) -> Text {
  if places == 0 { return digits }
  padded = digits.pad_start(places + 1, '0')
  "{padded[..padded.size - places]}.{padded[padded.size - places..]}".without_trailing_zeros()
}
