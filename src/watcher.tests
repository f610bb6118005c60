import io
import system { FakeDisk, FakeStdout }
import tasks

with Fs, Disk, FileInfo, FileControl = FakeDisk.new(), Stdout = FakeStdout.new()

fn append(log: Str, text: Str) { io.open_to_write("./{log}").add(text) }

// The read-ahead has room for two short records.
fn cramped_watcher() -> Watcher {
  standard = Standard {}
  timing = Timing { lag: 1h, patience: 5s }
  plan = Plan {
    logs: ["a", "b", "c"],
    folders: [".", ".", "."],
    standard,
    context: 0,
    timing,
    once: true,
  }

  Watcher {
    followers: open_logs(plan),
    bench: Bench.new(standard, timing, Clock.monotonic(), read_ahead: 150),
    report: Report.new(standard, plan.context),
    results: Results.create("out"),
  }
}

test "a log that's too far ahead to be read isn't taken to have gone quiet" {
  // Cycle 4 is misnumbered as 6, and only A's next record can show it.
  append("a", "@1 x=1\n@2 x=2\n@3 x=3\n@6 x=4\n")
  for log in ["b", "c"] { append(log, "") }
  var watcher = cramped_watcher()
  watcher.take_turn(is_finishing: false)
  append("a", "@5 x=5\n@6 x=6\n")
  _ = tasks.sleep(10s)
  watcher.take_turn(is_finishing: false)

  for log in ["b", "c"] {
    append(log, "@1 x=1\n@2 x=2\n@3 x=3\n@4 x=4\n@5 x=5\n@6 x=6\n")
  }

  while not watcher.bench.have_all_logs_ended() { watcher.take_turn(is_finishing: true) }
  expect io.read_text("out/verdicts.txt").lines()
    == ["1 agreed", "2 agreed", "3 agreed", "4 agreed absent=A", "5 agreed", "6 agreed"]
}
