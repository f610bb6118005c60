import ./helpers { record_of }

fn Aligner.add_cycles(edit self, computer: Computer, cycles: [Int]) {
  for cycle in cycles {
    expect @add(computer, record_of("@{cycle} from={computer.label}"))
  }
}

// Each row that's ready, as its cycle and the computers that have it.
fn Aligner.ready(edit self, excused: [Computer] = []) -> List<Text> {
  var rows = List<Text>()
  while @next_row(excused) is some(row) {
    labels = Computer.all.filter_map(computer => row.record(computer)?.fields.get("from"))
    rows.push("{row.cycle} {labels.join("")}")
  }

  rows
}

test "a cycle waits for the slowest log" {
  var aligner = Aligner.new()
  aligner.add_cycles(:a, [1, 2, 3])
  aligner.add_cycles(:b, [1, 2, 3])
  expect aligner.ready().is_empty()
  aligner.add_cycles(:c, [1, 2])
  expect aligner.ready() == ["1 ABC", "2 ABC"]
}

test "a log that has gone past a cycle isn't waited for" {
  var aligner = Aligner.new()
  aligner.add_cycles(:a, [1, 2, 9])
  aligner.add_cycles(:b, [2, 9])
  aligner.add_cycles(:c, [9])
  expect aligner.ready() == ["1 A", "2 AB", "9 ABC"]
}

test "a record that comes after its row doesn't get another" {
  var aligner = Aligner.new()
  aligner.add_cycles(:a, [1, 2])
  aligner.add_cycles(:b, [1, 2])
  expect aligner.ready([:c]) == ["1 AB", "2 AB"]
  expect not aligner.add(:c, record_of("@2"))
  aligner.add_cycles(:c, [3])
  expect not aligner.add(:c, record_of("@3"))
  expect aligner.ready(Computer.all) == ["3 C"]
}
