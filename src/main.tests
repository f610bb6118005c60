// These tests run the real main on a simulated machine. The scripts in test/ use a real one.
import sim
import tasks
import server/scenarios {
  CommandResult, read_file, remove_file, run_command, set_disk_fault, start_command, wait,
  write_file,
}

fn with_logs(a: Str, b: Str, c: Str, scene: fn()) {
  scenarios.run(main, autostart: false, files: [("a", a), ("b", b), ("c", c)], scene)
}

fn replay(options: Str = "") -> CommandResult { run_command("a b c --once --out out {options}") }

fn verdicts() -> List<Text> {
  (read_file("out/verdicts.txt") else "").lines().map(line => "{line}")
}

const steady = "@1 x=10\n@2 x=20\n@3 x=30\n"

test "three logs that agree pass" with scenarios {
  with_logs(steady, steady, "# version 4.2\r\n{steady.replace("\n", "\r\n")}", () => {
    summary = """
      cycles: 3 (agreed 3, odd one out 0, disputed 0, unchecked 0)
      A: nothing to report
      B: nothing to report
      C: nothing to report

      """
    expect replay() == CommandResult { stdout: summary }
    expect read_file("out/events.txt") == summary
    expect verdicts() == ["1 agreed", "2 agreed", "3 agreed"]
  })
}

test "the odd one out is named" with scenarios {
  with_logs(steady, steady.replace("20", "21"), steady, () => {
    expect replay().exit_code == 1
    expect verdicts() == ["1 agreed", "2 odd=B fields=x", "3 agreed"]
    evidence = read_file("out/incident-00000002.txt") else ""
    expect evidence.contains("cycle 2: B is the odd one out\n") and evidence.count("@") == 9
  })
}

test "a tolerance or an ignored field lets it pass" with scenarios {
  with_logs(steady, steady.replace("20", "21"), steady, () => {
    expect replay(each("--tolerance x=1", "--ignore x")).exit_code == 0
  })
}

test "a last line that's unfinished isn't a wrong value" with scenarios {
  with_logs(steady, steady, steady.trim_suffix("0\n"), () => {
    result = replay()
    expect result.exit_code == 3 and result.stdout.contains("it was never finished")
    expect verdicts() == ["1 agreed", "2 agreed", "3 agreed absent=C"]
  })
}

test "empty logs don't pass" with scenarios {
  with_logs("", "", "", () => { expect replay().exit_code == 3 })
}

fn expect_refusal(arguments: Str, message: Str) {
  expect run_command(arguments) == CommandResult { exit_code: 2, stderr: "onevote: {message}\n" }
}

test "mistakes in the command are refused before anything is written" with scenarios {
  with_logs(steady, steady, steady, () => {
    expect_refusal("a b ./a -o out", "A and C have the same log")
    expect_refusal("a b d -o out --once", "\"./d\": no such file or folder")
    expect_refusal("a b c -o out -t x=-1", "x's tolerance has to be a number, 0 or more")
    expect_refusal("a b c -o out -t x=1 -i x", "x has more than one --tolerance or --ignore")
    expect read_file("out/verdicts.txt") is none
  })
}

test "an earlier run's results are left alone" with scenarios {
  with_logs(steady, steady, steady, () => {
    _ = replay()
    write_file("a", "@1 x=0\n")
    expect replay().exit_code == 2
    expect verdicts() == ["1 agreed", "2 agreed", "3 agreed"]
  })
}

test "a run whose results can't be saved doesn't pass" with scenarios {
  with_logs(steady, steady, steady, () => {
    set_disk_fault(each(:full, :error), checks_next_run: false)
    expect replay().exit_code == 2
  })
}

test "a run doesn't pass if the whole bench restarted, and the rest wasn't compared"
    with scenarios {
  with_logs(steady + steady, steady + steady, steady + steady, () => {
    result = replay()
    expect result.exit_code == 3
    expect result.stdout.contains("C: count restarts 1, records off the bench's count 3\n")
    expect verdicts() == ["1 agreed", "2 agreed", "3 agreed"]
  })
}

test "whatever fails, a saved verdict of disagreement has its evidence" with scenarios {
  with_logs(steady, steady.replace("20", "21"), steady, () => {
    result = simulate(() => replay())
    expect result.exit_code != 0
    if result.exit_code == 1 { expect verdicts().size == 3 }
    if verdicts().has("2 odd=B fields=x") {
      expect (read_file("out/incident-00000002.txt") else "").count("@") == 9
    }
  })
}

test "growing logs are judged as they grow, and a signal settles the rest" with scenarios {
  sim.set_max_delay(0ms)  // The wait of 10 ms shows that a write wakes the watcher.
  with_logs(steady, steady, "@1 x=10\n@2 x=2", () => {
    process = start_command("a b c --out out")
    wait(3s)
    expect verdicts() == ["1 agreed"] and process.stdout().starts_with("C lags: cycle 2")
    write_file("c", "@1 x=10\n@2 x=20\n")
    wait(10ms)
    expect verdicts() == ["1 agreed", "2 agreed"]
    process.signal(each(:int, :term, :hup))
    expect process.wait_for_exit(1s) == 3
    expect verdicts() == ["1 agreed", "2 agreed", "3 agreed absent=C"]
  })
}

test "a log that's missing is waited for, and then joins" with scenarios {
  sim.set_max_delay(0ms)  // The messages have times in them.
  with_logs(steady, steady, "", () => {
    remove_file("c")
    process = start_command("a b c --out out --patience 2s")
    wait(3s)
    expect verdicts().size == 3
    for log in ["a", "b"] { write_file(log, "{steady}@4 x=40\n") }
    write_file("c", "@4 x=41\n")
    wait(1s)
    expect process.stdout().lines() == [
      "C's log can't be opened yet: no such file or folder",
      "C lags: cycle 1 has waited 1.0s for it",
      "C is silent: cycle 1 has waited 2.0s for it",
      "C has no record of the first cycle, 1",
      "C joined at cycle 4",
      "cycle 4: C is the odd one out (x), see incident-00000004.txt",
    ]
  })
}

test "the results are finished even if the reader of the output has gone" with scenarios {
  with_logs(steady, steady, "", () => {
    process = start_command("a b c --out out")
    process.close_output()
    expect process.wait_for_exit(2s) == 3 and verdicts().size == 3
  })
}

test "of two runs that start at once, only one gets the folder" with scenarios {
  with_logs(steady, steady, steady, () => {
    codes = simulate(only: [], () => tasks.map_index(2, _ => replay().exit_code))
    expect codes.sorted() == [0, 2] and verdicts() == ["1 agreed", "2 agreed", "3 agreed"]
  })
}
