// Skipping each log's start-up with `--from`.
import server/scenarios {
  CommandResult, read_file, remove_file, run_command, start_command, wait, write_file,
}
import ../main {
  clean_summary, expect_no_results_folder, records, rename_away, replay, replay_by, verdicts,
  with_logs,
}

const banner = "FSW 4.2 starting\n"

fn reset_during_startup() -> Text { records(0, 3) + records(0, 12, "boot=2 ") }

test "a start-up's banners, wrong values and reboots are skipped" with scenarios {
  b = "{banner}@96 boot=1 x=0\n@97 boot=1 x=50\n{records(98, 102)}"
  c = banner + records(95, 96) + banner + records(99, 102, "boot=2 ")
  with_logs(banner + records(94, 102), b, c, () => {
    expect replay("--from 100") == CommandResult { stdout: clean_summary(3) }
    expect verdicts() == ["100 agreed", "101 agreed", "102 agreed"]
  })
}

test "the first cycle is judged, and its incident has nothing of the start-up" with scenarios {
  log = records(98, 102)
  stdout = """
    cycle 100: C is the odd one out (x), see incident-00000100.txt
    incident-00000100.txt has 1 disagreement, up to cycle 100
    field x: differed 1 (C odd 1), first at cycle 100, widest gap 3 at cycle 100
    cycles: 3 (agreed 2, odd one out 1, disputed 0, unchecked 0)
    A: nothing to report
    B: nothing to report
    C: odd one out 1

    """
  with_logs(log, log.replace("x=99", "x=0"), log.replace("x=100", "x=103"), () => {
    expect replay("--from 100") == CommandResult { exit_code: 1, stdout }
    evidence = read_file("out/incident-00000100.txt") else ""
    expect evidence.count("@") == 9 and not evidence.contains("@9")
  })
}

test "a computer that lacks the first cycle joins, though it logged during start-up"
    with scenarios {
  stdout = """
    C has no record of the first cycle, 100
    C joined at cycle 102
    cycles: 5 (agreed 5, odd one out 0, disputed 0, unchecked 0)
    A: nothing to report
    B: nothing to report
    C: absent 2

    """
  c = records(98, 99) + records(102, 104, "boot=2 ")
  with_logs(records(98, 104), records(98, 104), c, () => {
    expect replay("--from 100") == CommandResult { exit_code: 3, stdout }
  })
}

test "a run begins at a cycle that was logged, and a start-up's fields take no rule"
    with scenarios {
  log = records(96, 97).replace("\n", " selftest=1\n") + records(103, 105)
  stdout = "unused rule at line 1: selftest\n{clean_summary(3)}"
  with_logs(log, log, log, () => {
    expect replay_by("selftest ignore\nx within 1\n", "--from 100") == CommandResult { stdout }
    expect verdicts() == ["103 agreed", "104 agreed", "105 agreed"]
  })
}

test "--from 0 skips a banner, which is reported without it" with scenarios {
  log = banner + records(0, 2)
  with_logs(log, log, log, () => {
    expect replay("--from 0") == CommandResult { stdout: clean_summary(3) }
    whole = run_command("a b c --once --out whole")
    expect whole.exit_code == 3 and whole.stdout.ends_with("C: unreadable lines 1\n")
  })
}

test "logs that never reach --from are summed up as empty ones" with scenarios {
  log = records(97, 99)
  c = banner + records(97, 98) + each("", "@100 boot=1 x=1")
  with_logs(log, log.replace("x=98", "x=0"), c, () => {
    expect replay("--from 100") == CommandResult { exit_code: 3, stdout: clean_summary(0) }
  })
}

test "a --from that's no cycle is refused before the folder is made" with scenarios {
  with_logs(records(0, 2), records(0, 2), records(0, 2), () => {
    result = replay("--from {each("1.5", "-1", "1e3", "ten", "", "9223372036854775808")}")
    expect result.exit_code == 2 and result.stdout == "" and result.stderr.contains("--from")
    expect_no_results_folder()
  })
}

test "a watch reports what happens to a file during start-up, but not to its lines" with scenarios {
  with_logs("{banner}@1 x=", "{records(1, 2)}@3 x=", "", () => {
    remove_file("c")
    process = start_command("a b c --out out --from 100")
    wait(10s)
    rename_away("a")
    for log in ["a", "b", "c"] {
      write_file(log, records(98, 99))
      wait(1s)
    }

    for log in ["a", "b", "c"] { write_file(log, records(98, 102)) }
    wait(1s)
    expect verdicts() == ["100 agreed", "101 agreed", "102 agreed"]
    expect process.stdout().lines() == [
      "C's log can't be opened yet: no such file or folder",
      "A's log was rotated",
      "B's log was cut back, and is being read from the top",
    ]
    process.signal(:int)
    expect process.wait_for_exit(1s) == 0
  })
}

test "a count that restarts below --from after its start-up is reported" with scenarios {
  stdout = """
    C rebooted (boot 2)
    C restarted its count at 0
    C is off the bench's count, so its records are left out
    C dropped out at cycle 103
    C rejoined at cycle 106, having missed 3
    cycles: 9 (agreed 9, odd one out 0, disputed 0, unchecked 0)
    A: nothing to report
    B: nothing to report
    C: absent 3, reboots 1, count restarts 1, records off the bench's count 2

    """
  c = records(98, 102) + records(0, 1, "boot=2 ") + records(106, 108, "boot=2 ")
  with_logs(records(98, 108), records(98, 108), c, () => {
    expect replay("--from 100") == CommandResult { exit_code: 3, stdout }
  })
}

test "a reset of the whole bench during start-up is explained" with scenarios {
  stdout = """
    A restarted its count during start-up, and hasn't rejoined
    A is off the bench's count, so its records are left out
    B restarted its count during start-up, and hasn't rejoined
    B is off the bench's count, so its records are left out
    C restarted its count during start-up, and hasn't rejoined
    C is off the bench's count, so its records are left out
    cycles: 0 (agreed 0, odd one out 0, disputed 0, unchecked 0)
    A: records off the bench's count 3
    B: records off the bench's count 3
    C: records off the bench's count 3

    """
  log = reset_during_startup()
  with_logs(log, log, log, () => {
    expect replay("--from 10") == CommandResult { exit_code: 3, stdout }
  })
}

test "one computer's restart during start-up is explained" with scenarios {
  stdout = """
    C restarted its count during start-up, and hasn't rejoined
    C is off the bench's count, so its records are left out
    C has no record of the first cycle, 10
    cycles: 3 (agreed 3, odd one out 0, disputed 0, unchecked 0)
    A: nothing to report
    B: nothing to report
    C: absent 3, records off the bench's count 3

    """
  with_logs(records(0, 12), records(0, 12), reset_during_startup(), () => {
    expect replay("--from 10") == CommandResult { exit_code: 3, stdout }
  })
}

test "nothing is said of a restart during start-up that rejoins in time" with scenarios {
  c = records(0, 3) + records(0, 1, "boot=2 ") + records(10, 12, "boot=2 ")
  with_logs(records(0, 12), records(0, 12), c, () => {
    expect replay("--from 10") == CommandResult { stdout: clean_summary(3) }
  })
}
