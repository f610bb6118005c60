import ./helpers { record_of }

// The cycles that count as the bench's, in a log that has these.
fn believed(cycles: [Int]) -> List<Int> {
  var counter = Counter.new(), kept = List<Int>()
  for cycle in cycles {
    for finding in counter.add(record_of("@{cycle}")) {
      if finding is :in_step(entry) { kept.push(entry.cycle) }
    }
  }

  if counter.release() is some(entry) { kept.push(entry.cycle) }
  kept
}

test "a gap is believed" { expect believed([5, 6, 9, 10, 20]) == [5, 6, 9, 10, 20] }

test "of two records of one cycle, the first counts" {
  expect believed([1, 2, 2, 3, 7, 7, 8]) == [1, 2, 3, 7, 8]
}

test "a restarted count is left out until it jumps back to the bench's" {
  expect believed([100, 101, 0, 1, 2, 150, 151]) == [100, 101, 150, 151]
  expect believed([100, 101, 0, 1, 0, 1, 1, 50, 150]) == [100, 101, 150]
}

test "a restarted count isn't believed when it passes its old mark, or loses a line after that" {
  expect believed([3, 4, 0, 1, 2, 3, 4, 5, 6, 8, 9]) == [3, 4]
  expect believed([3, 4, 0, 1, 2, 3, 4, 5, 6, 12, 13]) == [3, 4, 12, 13]
}

test "one corrupt cycle number costs only that record" {
  expect believed([100, each(4197, 37, Int.max_value()), 102, 103]) == [100, 102, 103]
  expect believed([100, 0, 1, 4197, 3, 110]) == [100, 110]
}

test "the ends of the range" {
  top = Int.max_value()
  expect believed([0, top, 0, top, 0, 1]) == [0, top]
}
