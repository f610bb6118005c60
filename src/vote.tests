import ./helpers { bench_standard, row_of }

fn vote(a: Str, b: Str, c: Str) -> Verdict { judge(row_of(1, [a, b, c]), bench_standard()) }

expect vote("x=1 y=2", "y=2 x=1", "x=1 y=2") == :agreed
expect vote("x=9", "x=1", "x=1") == :odd_one_out(:a)
expect vote("x=1", "x=9", "x=1") == :odd_one_out(:b)
expect vote("x=1", "x=1", "x=9") == :odd_one_out(:c)
expect vote("x=1", "x=2", "x=3") == :disputed

test "two computers can disagree, but neither can be blamed" {
  expect vote("x=1", "x=1", "-") == :agreed and vote("x=1", "-", "x=2") == :disputed
  expect vote("-", "x=1", "-") == :unchecked
}

test "only a measured value has a tolerance" {
  expect vote("pitch=1.0", "pitch=1.1", "pitch=1.05") == :agreed
  expect vote("pitch=1.0", "pitch=1.1", "pitch=1.21") == :odd_one_out(:c)
  expect vote("pitch=1.0", "pitch=nan", "pitch=1.0") == :odd_one_out(:b)
  expect vote("roll=1.0", "roll=1.0", "roll=1.05") == :odd_one_out(:c)
}

test "nobody is odd if one value is close to both of the others" {
  expect vote("pitch=1.0", "pitch=1.1", "pitch=1.2") == :disputed
}

test "nobody is odd if two computers are each alone on a field" {
  expect vote("x=9 y=1", "x=1 y=9", "x=1 y=1") == :disputed
}

test "a field that's missing or extra is a difference, unless it's ignored" {
  expect vote("x=1", "x=1 y=1", "x=1 y=1") == :odd_one_out(:a)
  expect vote("x=1", "x=1", "x=1 y=1") == :odd_one_out(:c)
  expect vote("x=1 time=5 boot=1", "x=1 time=6 boot=2", "x=1") == :agreed
}

test "a tolerance doesn't excuse a measured value that's missing" {
  expect vote("", "pitch=0", "pitch=0") == :odd_one_out(:a)
  expect vote("pitch=0", "pitch=0", "") == :odd_one_out(:c)
}

test "the differing fields are listed by name" {
  row = row_of(1, ["z=1 pitch=1 x=1 time=1", "z=2 pitch=1.1 x=1", "z=1 pitch=1 x=1 extra=0"])
  expect differing_fields(row, bench_standard()) == ["extra", "z"]
}
