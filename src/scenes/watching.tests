// A live watch: waiting for slow or missing logs, and stopping at a signal.
import sim
import server/scenarios { read_file, remove_file, set_disk_fault, start_command, wait, write_file }
import ../main { steady, thirty_long_records, verdicts, with_logs }

test "growing logs are judged as they grow, and a signal settles the rest" with scenarios {
  sim.set_max_delay(0ms)  // The wait of 10 ms shows that a write wakes the watcher.
  with_logs(steady, steady, "@1 x=10\n@2 x=2", () => {
    process = start_command("a b c --out out")
    wait(3s)
    expect verdicts() == ["1 agreed"] and process.stdout().starts_with("C lags: cycle 2")
    write_file("c", "@1 x=10\n@2 x=20\n")
    wait(10ms)
    expect verdicts() == ["1 agreed", "2 agreed"]
    process.signal(each(:int, :term, :hup))
    expect process.wait_for_exit(1s) == 3
    expect verdicts() == ["1 agreed", "2 agreed", "3 agreed absent=C"]
  })
}

test "a log isn't said to lag before --lag has passed" with scenarios {
  sim.set_max_delay(0ms)  // The message has a time in it.
  with_logs(steady, steady, "", () => {
    process = start_command("a b c --out out --lag 3s")
    wait(4s)
    expect process.stdout() == "C lags: cycle 1 has waited 3.0s for it\n"
  })
}

test "the summary has a log's lags, and the run still passes" with scenarios {
  with_logs(steady, steady, "", () => {
    process = start_command("a b c --out out")
    wait(2s)
    write_file("c", steady)
    wait(1s)
    process.signal(:int)
    expect process.wait_for_exit(1s) == 0
    expect process.stdout().ends_with("B: nothing to report\nC: lags 1\n")
  })
}

test "a log that's missing is waited for, and then joins" with scenarios {
  sim.set_max_delay(0ms)  // The messages have times in them.
  with_logs(steady, steady, "", () => {
    remove_file("c")
    process = start_command("a b c --out out --patience 2s")
    wait(3s)
    expect verdicts().size == 3
    for log in ["a", "b"] { write_file(log, "{steady}@4 x=40\n") }
    write_file("c", "@4 x=41\n")
    wait(1s)
    expect process.stdout().lines() == [
      "C's log can't be opened yet: no such file or folder",
      "C lags: cycle 1 has waited 1.0s for it",
      "C is silent: cycle 1 has waited 2.0s for it",
      "C has no record of the first cycle, 1",
      "C joined at cycle 4",
      "cycle 4: C is the odd one out (x), see incident-00000004.txt",
    ]
  })
}

test "a run that's stopped before the end of its logs doesn't pass" with scenarios {
  // The first signal only ends a watch, so that takes two.
  (options, signals) = each(("--once", 1), ("", 2))
  log = thirty_long_records()
  with_logs(log, log, log, () => {
    set_disk_fault(:stalled("c"), checks_next_run: false)
    process = start_command("a b c --out out {options}")
    wait(1s)
    process.signal(:int)
    if signals == 2 { process.signal(:term) }
    set_disk_fault(:ok)
    expect process.wait_for_exit(1s) == 2
    expect process.stderr() == "onevote: stopped before the end of the logs\n"
    expect read_file("out/fields.txt") == ""
  })
}
