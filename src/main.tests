// These tests run the real main on a simulated machine. The scripts in test/ use a real one.
import server/scenarios { CommandResult, read_file, run_command, set_disk_fault, write_file }

fn with_logs(a: Str, b: Str, c: Str, scene: fn()) {
  scenarios.run(main, autostart: false, files: [("a", a), ("b", b), ("c", c)], scene)
}

fn replay(options: Str = "") -> CommandResult { run_command("a b c --out out {options}") }

fn verdicts() -> List<Text> {
  (read_file("out/verdicts.txt") else "").lines().map(line => "{line}")
}

const steady = "@1 x=10\n@2 x=20\n@3 x=30\n"

test "three logs that agree pass" with scenarios {
  with_logs(steady, steady, "# version 4.2\r\n{steady.replace("\n", "\r\n")}", () => {
    summary = """
      cycles: 3 (agreed 3, odd one out 0, disputed 0, unchecked 0)
      A: nothing to report
      B: nothing to report
      C: nothing to report

      """
    expect replay() == CommandResult { stdout: summary }
    expect read_file("out/events.txt") == summary
    expect verdicts() == ["1 agreed", "2 agreed", "3 agreed"]
  })
}

test "the odd one out is named" with scenarios {
  with_logs(steady, steady.replace("20", "21"), steady, () => {
    expect replay().exit_code == 1
    expect verdicts() == ["1 agreed", "2 odd=B fields=x", "3 agreed"]
    evidence = read_file("out/incident-00000002.txt") else ""
    expect evidence.contains("cycle 2: B is the odd one out\n") and evidence.count("@") == 9
  })
}

test "a tolerance or an ignored field lets it pass" with scenarios {
  with_logs(steady, steady.replace("20", "21"), steady, () => {
    expect replay(each("--tolerance x=1", "--ignore x")).exit_code == 0
  })
}

test "a last line that's unfinished isn't a wrong value" with scenarios {
  with_logs(steady, steady, steady.trim_suffix("0\n"), () => {
    result = replay()
    expect result.exit_code == 3 and result.stdout.contains("it was never finished")
    expect verdicts() == ["1 agreed", "2 agreed", "3 agreed absent=C"]
  })
}

test "empty logs don't pass" with scenarios {
  with_logs("", "", "", () => { expect replay().exit_code == 3 })
}

fn expect_refusal(arguments: Str, message: Str) {
  expect run_command(arguments) == CommandResult { exit_code: 2, stderr: "onevote: {message}\n" }
}

test "mistakes in the command are refused before anything is written" with scenarios {
  with_logs(steady, steady, steady, () => {
    expect_refusal("a b ./a -o out", "A and C have the same log")
    expect_refusal("a b d -o out", "\"./d\": no such file or folder")
    expect_refusal("a b c -o out -t x=-1", "x's tolerance has to be a number, 0 or more")
    expect_refusal("a b c -o out -t x=1 -i x", "x has more than one --tolerance or --ignore")
    expect read_file("out/verdicts.txt") is none
  })
}

test "an earlier run's results are left alone" with scenarios {
  with_logs(steady, steady, steady, () => {
    _ = replay()
    write_file("a", "@1 x=0\n")
    expect replay().exit_code == 2
    expect verdicts() == ["1 agreed", "2 agreed", "3 agreed"]
  })
}

test "a run whose results can't be saved doesn't pass" with scenarios {
  with_logs(steady, steady, steady, () => {
    set_disk_fault(each(:full, :error), checks_next_run: false)
    expect replay().exit_code == 2
  })
}

test "a run doesn't pass if the whole bench restarted, and the rest wasn't compared"
    with scenarios {
  with_logs(steady + steady, steady + steady, steady + steady, () => {
    result = replay()
    expect result.exit_code == 3
    expect result.stdout.contains("C: count restarts 1, records off the bench's count 3\n")
    expect verdicts() == ["1 agreed", "2 agreed", "3 agreed"]
  })
}

test "whatever fails, a saved verdict of disagreement has its evidence" with scenarios {
  with_logs(steady, steady.replace("20", "21"), steady, () => {
    result = simulate(() => replay())
    expect result.exit_code != 0
    if result.exit_code == 1 { expect verdicts().size == 3 }
    if verdicts().has("2 odd=B fields=x") {
      expect (read_file("out/incident-00000002.txt") else "").count("@") == 9
    }
  })
}
