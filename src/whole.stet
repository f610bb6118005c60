// A whole number of any size. Nearly all that a log holds fit an i128, and then nothing is
// allocated.
import big { Integer }

pub type Whole = small(i128) | large(Integer)

pub spec fn Whole.value(self) -> Int {
  match self {
    :small(n) => n
    :large(n) => n.value()
  }
}

pub fn Whole.integer(self) -> Integer {
  claim result.value() == @value()

  match self {
    :small(n) => Integer.from_i128(n)
    :large(n) => n
  }
}

pub fn Whole.power_of_ten(exponent: Size) -> Whole {
  claim result.value() == big.power(10, exponent)

  if exponent > 18 { return :large(Integer.from_int(10).pow(exponent)) }
  var power = 1
  for done in 0..exponent {
    invariant power == big.power(10, done)

    power *= 10
  }

  :small(power)
}

pub fn Whole.is_at_most(self, other: Whole) -> Bool {
  claim result == (@value() <= other.value())

  if self is :small(x) and other is :small(y) { return x <= y }
  @integer().compare(other.integer()) <= 0
}

pub fn Whole.distance_to(self, other: Whole) -> Whole {
  claim result.value() == (@value() - other.value()).abs()

  if self is :small(x)
      and other is :small(y)
      and max(x, y).checked_sub(min(x, y)) is some(distance) {
    return :small(distance)
  }

  :large(@integer().sub(other.integer()).abs())
}

pub fn Whole.abs(self) -> Whole { @distance_to(:small(0)) }

pub fn Whole.times(self, other: Whole) -> Whole {
  claim result.value() == @value() * other.value()

  if self is :small(x) and other is :small(y) and x.checked_mul(y) is some(product) {
    return :small(product)
  }

  :large(@integer().mul(other.integer()))
}

pub fn Whole.remainder(self, divisor: Whole) -> Whole {
  proved require @value() >= 0 and divisor.value() > 0
  claim result.value() == @value() % divisor.value()

  if self is :small(x) and divisor is :small(y) { return :small(x % y) }
  division = @integer().div_rem_floor(divisor.integer()) else panic("the divisor isn't 0")
  :large(division.remainder)
}
