import ./helpers { bench_standard }

fn Bench.add_lines(edit self, computer: Computer, lines: Str) {
  for line in lines.split(';') { @add_line(computer, line) }
}

fn Bench.story(edit self) -> List<Text> {
  @advance().map(event => match event {
    :judged(row, :odd_one_out(odd)) => "{row.cycle} odd {odd.label}"
    :judged(row, verdict) => "{row.cycle} {verdict}"
    :noticed(computer, notice) => notice.sentence(computer.label)
  })
}

// The story of three finished logs, whose lines are separated by semicolons.
fn replay(logs: [Str]) -> List<Text> {
  var bench = Bench.new(bench_standard())
  for computer in Computer.all {
    bench.add_lines(computer, logs[Int(computer)])
    bench.end_log(computer)
  }

  bench.story()
}

test "a computer is followed as it joins, drops out and rejoins" {
  whole = "@1;@2;@3;@4;@5;@6"
  expect replay([whole, whole, "@2;@5"]) == [
    "C has no record of the first cycle, 1",
    "1 agreed",
    "C joined at cycle 2",
    "2 agreed",
    "C dropped out at cycle 3",
    "3 agreed",
    "4 agreed",
    "C rejoined at cycle 5, having missed 2",
    "5 agreed",
    "C's log ends before cycle 6",
    "6 agreed",
  ]
}

test "a damaged line is reported in its place, and nobody is blamed for it" {
  whole = "@1 x=10;@2 x=20;@3 x=30"
  expect replay([whole, "@1 x=10;@2 x=2@2 x=20;@3 x=31", whole]) == [
    "1 agreed",
    "B has a line that's left out, since it has an @ or a # in the middle",
    "B dropped out at cycle 2",
    "2 agreed",
    "B rejoined at cycle 3, having missed 1",
    "3 odd B",
  ]
}

test "a log is only read so far ahead of the others" {
  var bench = Bench.new(bench_standard(), read_ahead: 100)
  bench.add_lines(:a, "@1;@2")
  expect not bench.wants_lines(:a) and bench.wants_lines(:b)
  bench.add_lines(:b, "@1")
  bench.add_lines(:c, "@1")
  expect bench.story() == ["1 agreed"] and bench.wants_lines(:a)
}

test "a computer is followed through a reboot, and its own count isn't compared" {
  whole = "@1 x=1;@2 x=2;@3 x=3;@4 x=4;@5 x=5;@6 x=6"
  rebooting = "@1 boot=1 x=1;@0 boot=2 x=0;@1 boot=2 x=0;@2 boot=2 x=0;@5 boot=2 x=5;@6 boot=2 x=0"
  expect replay([rebooting, whole, whole]).filter(line => not line.contains("left out")) == [
    "1 agreed",
    "A rebooted (boot 2)",
    "A restarted its count at 0",
    "A dropped out at cycle 2",
    "2 agreed",
    "3 agreed",
    "4 agreed",
    "A rejoined at cycle 5, having missed 3",
    "5 agreed",
    "6 odd A",
  ]
}
