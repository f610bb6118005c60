// Finished logs: their verdicts, their incidents and the exit code.
import server/scenarios { CommandResult, read_file }
import ../main {
  all_agreed, expect_replay, records, replay, steady, thirty_long_records, verdicts, with_logs,
}

test "three logs that agree pass" with scenarios {
  with_logs(steady, steady, "# version 4.2\r\n{steady.replace("\n", "\r\n")}", () => {
    summary = """
      cycles: 3 (agreed 3, odd one out 0, disputed 0, unchecked 0)
      A: nothing to report
      B: nothing to report
      C: nothing to report

      """
    expect replay() == CommandResult { stdout: summary }
    expect read_file("out/events.txt") == summary
    expect read_file("out/fields.txt") == ""
    expect verdicts() == ["1 agreed", "2 agreed", "3 agreed"]
  })
}

test "the odd one out is named" with scenarios {
  with_logs(steady, steady.replace("20", "21"), steady, () => {
    expect replay().exit_code == 1
    expect verdicts() == ["1 agreed", "2 odd=B fields=x", "3 agreed"]
    evidence = read_file("out/incident-00000002.txt") else ""
    expect evidence.contains("cycle 2: B is the odd one out\n") and evidence.count("@") == 9
  })
}

test "a tolerance or an ignored field lets it pass" with scenarios {
  with_logs(steady, steady.replace("20", "21"), steady, () => {
    expect replay(each("--tolerance x=1", "--ignore x")).exit_code == 0
  })
}

test "an incident has just as many cycles on each side as were asked for" with scenarios {
  (options, context) = each(("", 5), ("--context 0", 0), ("--context 6", 6), ("--context 150", 150))
  log = records(1, 400, boot: "")
  with_logs(log, log, log.replace("x=200", "x=0"), () => {
    expect replay(options).exit_code == 1
    evidence = read_file("out/incident-00000200.txt") else ""
    expect evidence.lines().filter(line => line.starts_with("  A")).map(line => copy line)
      == records(200 - context, 200 + context, boot: "").lines().map(line => "  A  {line}")
  })
}

test "logs that take several reads are compared to the end" with scenarios {
  log = thirty_long_records()
  with_logs(log, log.replace("x=30", "x=0"), log, () => {
    expect replay().exit_code == 1
    expect verdicts().size == 30 and verdicts().last() == "30 odd=B fields=x"
  })
}

test "empty logs don't pass" with scenarios {
  with_logs("", "", "", () => { expect replay().exit_code == 3 })
}

test "a last line that's unfinished isn't a wrong value" with scenarios {
  with_logs(steady, steady, steady.trim_suffix("0\n"), () => {
    result = replay()
    expect result.exit_code == 3 and result.stdout.contains("it was never finished")
    expect verdicts() == ["1 agreed", "2 agreed", "3 agreed absent=C"]
  })
}

test "a run doesn't pass if it left a line out, even though every cycle agreed" with scenarios {
  (line, total) = each(
    ("@2 x=99", "records out of sequence"),
    ("@4197 x=30", "records out of sequence"),
    ("@3 x", "unreadable lines"),
  )
  with_logs(steady, steady.replace("@3", "{line}\n@3"), steady, () => {
    result = replay()
    expect verdicts() == ["1 agreed", "2 agreed", "3 agreed"]
    expect result.exit_code == 3 and result.stdout.contains("B: {total} 1\n")
  })
}

test "a byte-order mark doesn't cost a log its first line" with scenarios {
  expect_replay("\u{feff}{records(100, 106)}", 0, [all_agreed(7), "C: nothing to report"])
}
