fn number(text: Str) -> Number { Number.read(text) else panic("it's a number") }

fn rounded(text: Str) -> Text { number(text).rounded_text() }

test rounded {
  "0e20"         => "0"
  "0.000000000"  => "0"
  "0.0110"       => "0.011"
  "100.00"       => "100"
  "12e3"         => "12000"
  "1234560"      => "1234560"
  "1234560.0000000000000000000000000000000000000001" => "1234570"
  "0.9999991"    => "1"
  "999999000"    => "999999000"
  "999999001"    => "1e9"
  "340e36"       => "3.4e38"
  "1e-6"         => "0.000001"
  "9.999991e-7"  => "0.000001"
  "9.99999e-7"   => "9.99999e-7"
  "1e-5000"      => "1e-5000"
  "9999999e5000" => "1e5007"
}

test "a gap is rounded up to six digits, whatever its size" (units: u32, exponent: i8) {
  var step = 1
  while units >= 1_000_000 * step { step *= 10 }
  text = rounded("{units}e{exponent}")
  expected = "{Int(units).round_up(step)}e{exponent}".to_float() else panic("it's a number")
  expect text.to_float() == expected
  expect text.has('e') == (expected >= 1e9 or 0.0 < expected < 1e-6)
  (digits, _) = text.cut('e')
  expect not digits.ends_with(".") and not (digits.has('.') and digits.ends_with("0"))
}
