import io
import system { FakeDisk, FakeStdout }
import tasks

with Fs, Disk, FileInfo, FileControl = FakeDisk.new(), Stdout = FakeStdout.new()

fn append(log: Str, text: Str) { io.open_to_write("./{log}").add(text) }

fn new_watcher(read_ahead: Size = bench.default_read_ahead, from: Cycle? = none) -> Watcher {
  standard = Standard {}
  timing = Timing { lag: 1h, patience: 5s }
  plan = Plan {
    logs: ["a", "b", "c"],
    folders: [".", ".", "."],
    standard,
    context: 0,
    timing,
    once: true,
  }

  Watcher {
    logs: open_logs(plan),
    bench: Bench.new(standard, timing, Clock.monotonic(), read_ahead, from),
    report: Report.new(plan.context),
    results: Results.create("out"),
  }
}

test "a log that's too far ahead to be read isn't taken to have gone quiet" {
  // Cycle 4 is misnumbered as 6, and only A's next record can show it.
  append("a", "@1 x=1\n@2 x=2\n@3 x=3\n@6 x=4\n")
  for log in ["b", "c"] { append(log, "") }
  var watcher = new_watcher(read_ahead: 150)  // That's room for two short records.
  watcher.take_turn(is_finishing: false)
  append("a", "@5 x=5\n@6 x=6\n")
  _ = tasks.sleep(10s)
  watcher.take_turn(is_finishing: false)

  for log in ["b", "c"] {
    append(log, "@1 x=1\n@2 x=2\n@3 x=3\n@4 x=4\n@5 x=5\n@6 x=6\n")
  }

  while not watcher.bench.have_all_logs_ended() { watcher.take_turn(is_finishing: true) }
  expect io.read_text("out/verdicts.txt").lines()
    == ["1 agreed", "2 agreed", "3 agreed", "4 agreed absent=A", "5 agreed", "6 agreed"]
}

// A turn reads the logs in order, and a read of a short one makes three calls to the disk.
fn fail_next_read_of(computer: Computer) { Fs.failing_calls = [3 * Int(computer)] }

// All three log the cycle, and the watcher takes a turn, in which one log's read may fail.
fn Watcher.play(edit self, cycle: Int, failing: Computer?) {
  for log in ["a", "b", "c"] { append(log, "@{cycle} x={cycle}\n") }
  if failing is some(computer) { fail_next_read_of(computer) }
  @take_turn(is_finishing: false)
}

test "whichever reads fail for a while, no line is lost, and each spell is reported once" (
  failures: List<Computer?>,
) {
  for log in ["a", "b", "c"] { append(log, "") }
  var watcher = new_watcher(), spells = List<Text>()
  turns = failures + [none]
  for cycle, failing in turns {
    watcher.play(cycle, failing)
    if failing is some(computer) and (cycle == 0 or turns[cycle - 1] != failing) {
      spells.push("{computer.label}'s log can't be read: the system reported an error")
    }
  }

  expect io.read_text("out/events.txt").lines().map(line => copy line).sorted() == spells.sorted()
  expect io.read_text("out/verdicts.txt")
    == List.filled_by(turns.size, cycle => "{cycle} agreed\n").join("")
}

test "the other two go on without a log that can't be read, and it rejoins" {
  failing = each(Computer.all)
  for log in ["a", "b", "c"] { append(log, "") }
  var watcher = new_watcher()
  watcher.play(1, failing)
  _ = tasks.sleep(6s)
  watcher.play(2, failing)
  watcher.play(3, none)
  expect io.read_text("out/verdicts.txt") == "1 agreed absent={failing.label}\n2 agreed\n3 agreed\n"
}

test "a record that jumped isn't believed if the rest of its log can't be read" {
  for log in ["a", "b"] { append(log, "@1 x=1\n@2 x=2\n@3 x=3\n") }
  append("c", "@1 x=1\n@3 x=2\n")
  var watcher = new_watcher()
  watcher.take_turn(is_finishing: false)
  append("c", "@3 x=3\n")
  fail_next_read_of(:c)
  watcher.take_turn(is_finishing: true)
  expect io.read_text("out/verdicts.txt") == "1 agreed\n2 agreed absent=C\n3 agreed absent=C\n"
}

test "a read that fails during start-up is reported" {
  for log in ["a", "b", "c"] { append(log, "") }
  var watcher = new_watcher(from: 2)
  watcher.play(1, :c)
  watcher.play(2, none)
  expect io.read_text("out/events.txt") == "C's log can't be read: the system reported an error\n"
  expect io.read_text("out/verdicts.txt") == "2 agreed\n"
}

test "a log whose new file never opened is read as far as it can be, like one whose read failed" {
  for log in ["a", "b"] { append(log, "@1 x=1\n@2 x=2\n@3 x=3\n") }
  append("c", "#{"-".repeat(100_000)}\n@1 x=1\n@3 x=2\n")
  var watcher = new_watcher()
  io.rename("c", "c.1")
  io.make_folders("c")
  watcher.look(:c)
  while not watcher.bench.have_all_logs_ended() { watcher.take_turn(is_finishing: true) }
  expect io.read_text("out/verdicts.txt") == "1 agreed\n2 agreed absent=C\n3 agreed absent=C\n"
  expect io.read_text("out/events.txt").count("C's log can't be read: it's a folder\n") == 1
}
