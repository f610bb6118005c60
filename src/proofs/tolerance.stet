// Why the quick and the exact comparison both give the true answer.
part of tolerance

// The value is less than one of the grid's units away from this many of them.
spec fn is_within_a_unit(value: Int, units: Int, grid: Int) -> Bool {
  (units - 1) * unit(grid) < value < (units + 1) * unit(grid)
}

// The digits after the first few add less than 1 to the last of those.
proof fn first_digits_bound(digits: [u8], kept: Int) {
  require 0 <= kept <= digits.size, every digit in digits { '0' <= digit <= '9' }
  decreases digits.size
  claim value_of_digits(digits[..kept], 10) * big.power(10, digits.size - kept)
    <= value_of_digits(digits, 10)
  claim value_of_digits(digits, 10)
    < (value_of_digits(digits[..kept], 10) + 1) * big.power(10, digits.size - kept)

  if kept < digits.size { first_digits_bound(digits[..digits.size - 1], kept) }
}

proof fn dropped_digits_are_small(digits: [u8], scale: Scale, grid: Scale, kept: Int, units: Int) {
  require every digit in digits { '0' <= digit <= '9' }
  require kept == max(0, min(digits.size + scale - grid, digits.size))
  require units == value_of_digits(digits[..kept], 10) * big.power(10, scale - grid)
  claim units * unit(grid) <= value_of_digits(digits, 10) * unit(scale) < (units + 1) * unit(grid)

  if scale >= grid {
    big.exponents_add(10, scale - grid, grid + max_digits)
  } else {
    dropped = digits.size - kept
    first_digits_bound(digits, kept)
    big.exponents_add(10, grid - scale, scale + max_digits)
    big.exponents_add(10, grid - scale - dropped, dropped)
  }
}
