// A computer's count: reboots, restarts, lines that are sent again and corrupt numbers.
import server/scenarios { CommandResult }
import ../main { all_agreed, expect_replay, records, replay, steady, verdicts, with_logs }

test "a reboot that loses no cycle is reported, and the run still passes" with scenarios {
  with_logs(steady, steady, "@1 boot=1 x=10\n@2 boot=2 x=20\n@3 boot=2 x=30\n", () => {
    result = replay()
    expect result.exit_code == 0 and result.stdout.contains("C: reboots 1\n")
  })
}

test "a run doesn't pass if the whole bench restarted, and the rest wasn't compared"
    with scenarios {
  with_logs(steady + steady, steady + steady, steady + steady, () => {
    result = replay()
    expect result.exit_code == 3
    expect result.stdout.contains("C: count restarts 1, records off the bench's count 3\n")
    expect verdicts() == ["1 agreed", "2 agreed", "3 agreed"]
  })
}

test "any other fall is a restart, and a log that ends off the count has dropped out"
    with scenarios {
  no_boot = records(100, 103, boot: "") + records(102, 106, boot: "")
  other_values = records(100, 103) + List.filled_by(5, at => "@{102 + at} boot=1 x=0\n").join("")
  expect_replay(each(no_boot, other_values), 3, [
    "C restarted its count at 102",
    "C is off the bench's count, so its records are left out",
    "C dropped out at cycle 104",
    all_agreed(7),
    "C: absent 3, count restarts 1, records off the bench's count 5",
  ])
}

test "a wrong value is found after lines are sent again" with scenarios {
  expect_replay(records(100, 103) + records(102, 106).replace("x=105", "x=0"), 1, [
    "C logged cycle 102 again, and the repeat is left out",
    "cycle 105: C is the odd one out (x), see incident-00000105.txt",
    "incident-00000105.txt has 1 disagreement, up to cycle 105",
    "field x: differed 1 (C odd 1), first at cycle 105, widest gap 105 at cycle 105",
    "cycles: 7 (agreed 6, odd one out 1, disputed 0, unchecked 0)",
    "C: odd one out 1, records out of sequence 2",
  ])
}

test "the lines that are sent again needn't be the latest" with scenarios {
  expect_replay(records(100, 104) + records(101, 102) + records(105, 106), 3, [
    "C logged cycle 101 again, and the repeat is left out",
    all_agreed(7),
    "C: records out of sequence 2",
  ])
}

test "a line that's sent again from before a reboot isn't another reboot" with scenarios {
  again = records(101, 101) + records(103, 106, "boot=2 ")
  expect_replay(records(100, 101) + records(103, 104, "boot=2 ") + again, 3, [
    "C rebooted (boot 2)",
    "C dropped out at cycle 102",
    "C rejoined at cycle 103, having missed 1",
    "C logged cycle 101 again, and the repeat is left out",
    all_agreed(7),
    "C: absent 1, reboots 1, records out of sequence 3",
  ])
}

test "a log that ends with repeats ends on the bench's count" with scenarios {
  expect_replay(records(100, 103) + records(102, 103), 3, [
    "C logged cycle 102 again, and the repeat is left out",
    "C's log ends before cycle 104",
    all_agreed(7),
    "C: absent 3, records out of sequence 2",
  ])
}

test "a corrupt number that has no boot is left out, and a later wrong value is found"
    with scenarios {
  c = "{records(0, 100)}@181 x=101\n{records(102, 200).replace("x=150", "x=157")}"
  stdout = """
    C's record of cycle 181 is out of sequence, and left out
    C dropped out at cycle 101
    C rejoined at cycle 102, having missed 1
    cycle 150: C is the odd one out (x), see incident-00000150.txt
    incident-00000150.txt has 1 disagreement, up to cycle 150
    field x: differed 1 (C odd 1), first at cycle 150, widest gap 7 at cycle 150
    cycles: 201 (agreed 200, odd one out 1, disputed 0, unchecked 0)
    A: nothing to report
    B: nothing to report
    C: odd one out 1, absent 1, records out of sequence 1

    """
  with_logs(records(0, 200), records(0, 200), c, () => {
    expect replay() == CommandResult { exit_code: 1, stdout }
  })
}

test "a corrupt number is left out if the next record has the first boot, or none" with scenarios {
  start = each(
    "@100 x=100\n@105 x=101\n@102 boot=1 x=102\n",
    "@100 boot=1 x=100\n@105 boot=1 x=101\n@102 x=102\n",
  )
  expect_replay(start + records(103, 106, boot: ""), 3, [
    "C's record of cycle 105 is out of sequence, and left out",
    "C dropped out at cycle 101",
    "C rejoined at cycle 102, having missed 1",
    all_agreed(7),
    "C: absent 1, records out of sequence 1",
  ])
}

test "a stray line with just a number costs no cycle" with scenarios {
  expect_replay("{records(100, 102)}@80001234\n{records(103, 106)}", 3, [
    "C's record of cycle 80001234 is out of sequence, and left out",
    all_agreed(7),
    "C: records out of sequence 1",
  ])
}

test "a jump that has no boot is believed if a real reboot follows it" with scenarios {
  c = "{records(0, 1)}@6 x=6\n@2 boot=2 x=9\n@3 boot=2 x=10\n{records(14, 16, "boot=2 ")}"
  stdout = """
    C dropped out at cycle 2
    C rejoined at cycle 6, having missed 4
    C rebooted (boot 2)
    C restarted its count at 2
    C is off the bench's count, so its records are left out
    C dropped out at cycle 7
    C rejoined at cycle 14, having missed 7
    cycles: 17 (agreed 17, odd one out 0, disputed 0, unchecked 0)
    A: nothing to report
    B: nothing to report
    C: absent 11, reboots 1, count restarts 1, records off the bench's count 2

    """
  with_logs(records(0, 16), records(0, 16), c, () => {
    expect replay() == CommandResult { exit_code: 3, stdout }
  })
}
