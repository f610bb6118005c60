import ./helpers { record_of }

// The cycles that count as the bench's, in a log that has these.
fn believed(cycles: [Int]) -> List<Int> { believed_lines(cycles.map(cycle => "@{cycle}")) }

fn believed_lines(lines: [Text]) -> List<Int> {
  var counter = Counter.new(), kept = List<Int>()
  for line in lines {
    for finding in counter.add(record_of(line)) {
      if finding is :in_step(entry) { kept.push(entry.cycle) }
    }
  }

  if counter.release() is some(entry) { kept.push(entry.cycle) }
  kept
}

test "a gap is believed" { expect believed([5, 6, 9, 10, 20]) == [5, 6, 9, 10, 20] }

test "of two records of one cycle, the first counts" {
  expect believed([1, 2, 2, 3, 7, 7, 8]) == [1, 2, 3, 7, 8]
}

test "a restarted count is left out until it jumps back to the bench's" {
  expect believed([100, 101, 0, 1, 2, 150, 151]) == [100, 101, 150, 151]
  expect believed([100, 101, 0, 1, 0, 1, 1, 50, 150]) == [100, 101, 150]
}

test "a restarted count isn't believed when it passes its old mark, or loses a line after that" {
  expect believed([3, 4, 0, 1, 2, 3, 4, 5, 6, 8, 9]) == [3, 4]
  expect believed([3, 4, 0, 1, 2, 3, 4, 5, 6, 12, 13]) == [3, 4, 12, 13]
}

test "a restarted count isn't believed for losing a line just as it passes its old mark" {
  expect believed([3, 4, 0, 1, 2, 3, 4, 6, 7]) == [3, 4]
  expect believed([3, 4, 0, 1, 2, 3, 5, 6, 7, 20]) == [3, 4, 20]
}

test "a count rejoins a cycle beyond where it stopped for each record that it has logged since" {
  expect believed([100, 0, 1, 2, 103, 104]) == [100, 103, 104]
  expect believed([100, 0, 1, 2, 102, 103]) == [100]
  expect believed([100, 37, 101, 102]) == [100, 101, 102]
}

test "past its old mark, a count has to jump by all that it fell, and no more" {
  expect believed([3, 4, 0, 1, 2, 3, 4, 5, 6, 11, 12]) == [3, 4, 11, 12]
  expect believed([3, 4, 0, 1, 2, 3, 4, 5, 6, 10, 11]) == [3, 4]
  expect believed([3, 4, 0, 3, 4, 5, 6, 10, 11]) == [3, 4]
}

test "a count that restarts after a gap doesn't make the gap look like a corrupt number" {
  expect believed_lines(["@1 boot=1", "@50 boot=1", "@2 boot=2", "@3 boot=2"]) == [1, 50]
  expect believed_lines(["@1 boot=1", "@50 boot=1", "@2 boot=1", "@3 boot=1"]) == [1, 2, 3]
}

test "one corrupt cycle number costs only that record" {
  expect believed([100, each(4197, 37, Int.max_value()), 102, 103]) == [100, 102, 103]
  expect believed([100, 0, 1, 4197, 3, 110]) == [100, 110]
}

test "the ends of the range" {
  top = Int.max_value()
  expect believed([0, top, 0, top, 0, 1]) == [0, top]
}

// A computer stops, counts from 0 while the bench goes on, and then picks up the bench's cycle.
// Any of its own count's lines may be lost, but for the first, which shows that it restarted.
test "whichever lines are lost, only the bench's cycles are believed, and it rejoins" {
  (stopped_at, lost) = (each(1..=7), each(0..128))
  own_count = List.filled_by(8, count => count).filter(count => (((lost << 1) >> count) & 1) == 0)
  rejoins_at = stopped_at + 9
  kept = believed([stopped_at] + own_count + [rejoins_at, rejoins_at + 1])

  // A count that has lost as many lines as it fell can't be told from the bench's. That's among
  // README.md's limits.
  if 8 - own_count.size < stopped_at { expect kept == [stopped_at, rejoins_at, rejoins_at + 1] }
  expect kept.last_items(2) == [rejoins_at, rejoins_at + 1]
}
