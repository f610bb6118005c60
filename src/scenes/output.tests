// All that a run prints and saves, byte for byte.
import io
import server/scenarios { CommandResult, read_file, run_command, write_file }
import ../main { expect_no_results_folder, expect_refusal, on_machine, records, replay, with_logs }

// The same records as in the other scenes, with a field that's called `v`.
fn log_of(first: Int, last: Int, boot: Str = "boot=1 ") -> Text {
  records(first, last, boot).replace("x=", "v=")
}

fn expect_files(names: [Str]) {
  on_machine(() => { expect io.list_names("out").join(" ") == names.join(" ") })
}

// `incidents` has the name and the text of each incident's file.
fn expect_run(
  options: Str,
  exit_code: Int,
  stdout: Str,
  verdicts: [Str],
  incidents: [(Str, Str)] = [],
) {
  expect replay(options) == CommandResult { exit_code, stdout }
  expect_files(["events.txt", "fields.txt"] + incidents.map(((name, _)) => name) + ["verdicts.txt"])
  expect read_file("out/events.txt") == stdout
  expect read_file("out/verdicts.txt") == verdicts.join("\n") + "\n"
  fields = stdout.lines().filter(line => line.starts_with("field "))
  expect read_file("out/fields.txt") == fields.map(line => "{line}\n").join("")
  for (name, text) in incidents { expect read_file("out/{name}") == text }
}

test "cycles that nobody logged share a line" with scenarios {
  stdout = """
    B dropped out at cycle 105
    C dropped out at cycle 105
    no computer has a record of 102-104
    B rejoined at cycle 106, having missed 4
    C rejoined at cycle 106, having missed 4
    cycles: 8 (agreed 4, odd one out 0, disputed 0, unchecked 4)
    A: absent 3
    B: absent 4
    C: absent 4

    """
  later = log_of(100, 101) + log_of(106, 107)
  with_logs(log_of(100, 101) + log_of(105, 107), later, later, () => {
    expect_run("", 3, stdout, [
      "100 agreed",
      "101 agreed",
      "102-104 unchecked absent=A,B,C",
      "105 unchecked absent=B,C",
      "106 agreed",
      "107 agreed",
    ])
  })
}

test "disagreements that are close together share an incident" with scenarios {
  stdout = """
    cycle 101: B is the odd one out (v), see incident-00000101.txt
    cycle 103: C is the odd one out (v), see incident-00000101.txt
    incident-00000101.txt has 3 disagreements, up to cycle 104
    cycle 107: A is the odd one out (v), see incident-00000107.txt
    incident-00000107.txt has 1 disagreement, up to cycle 107
    field v: differed 4 (A odd 1, B odd 2, C odd 1), first at cycle 101, widest gap 7 at cycle 104
    cycles: 11 (agreed 7, odd one out 4, disputed 0, unchecked 0)
    A: odd one out 1
    B: odd one out 2
    C: odd one out 1

    """
  verdicts: List<Str> = [
    "100 agreed", "101 odd=B fields=v", "102 agreed", "103 odd=C fields=v", "104 odd=B fields=v",
    "105 agreed", "106 agreed", "107 odd=A fields=v", "108 agreed", "109 agreed", "110 agreed",
  ]
  first = [
    agreed_evidence(100),
    odd_evidence(101, "B", 101, 102, 101),
    agreed_evidence(102),
    odd_evidence(103, "C", 103, 103, 105),
    odd_evidence(104, "B", 104, 111, 104),
    agreed_evidence(105),
    agreed_evidence(106),
  ].join("")
  second = [
    agreed_evidence(105),
    agreed_evidence(106),
    odd_evidence(107, "A", 114, 107, 107),
    agreed_evidence(108),
    agreed_evidence(109),
  ].join("")
  log = log_of(100, 110)
  b = log.replace("v=101", "v=102").replace("v=104", "v=111")
  with_logs(log.replace("v=107", "v=114"), b, log.replace("v=103", "v=105"), () => {
    expect_run("--context 2", 1, stdout, verdicts, [
      ("incident-00000101.txt", first),
      ("incident-00000107.txt", second),
    ])
  })
}

fn agreed_evidence(cycle: Int) -> Text {
  "cycle {cycle}: agreed\n{lines_of(cycle, cycle, cycle, cycle)}"
}

fn odd_evidence(cycle: Int, odd: Str, a: Int, b: Int, c: Int) -> Text {
  "cycle {cycle}: {odd} is the odd one out\n{lines_of(cycle, a, b, c)}  !  v: A={a} B={b} C={c}\n"
}

fn lines_of(cycle: Int, a: Int, b: Int, c: Int) -> Text {
  "  A  @{cycle} boot=1 v={a}\n  B  @{cycle} boot=1 v={b}\n  C  @{cycle} boot=1 v={c}\n"
}

test "a disputed cycle's incident shows each field that differs" with scenarios {
  a = "@100 pitch=1.0 x=1 y=1 t=1\n@101 pitch=1.0 x=1 y=1 t=4\n@102 pitch=1.0 x=9 y=1 t=7\n"
  b = "@100 pitch=1.1 x=1 y=1 t=2\n@101 pitch=1.1 x=1 y=1 t=5\n@102 pitch=1.0 x=1 y=4 t=8\n"
  c = "@100 y=1 x=1 pitch=1.05\n@101 y=1 x=1 pitch=1.2\n@102 y=1 x=1 pitch=1.0\n"
  stdout = """
    cycle 101: disputed, with no odd one out (pitch), see incident-00000101.txt
    incident-00000101.txt has 2 disagreements, up to cycle 102
    field pitch: differed 1 (disputed 1), first at cycle 101, widest gap 0.2 at cycle 101
    field x: differed 1 (disputed 1), first at cycle 102, widest gap 8 at cycle 102
    field y: differed 1 (disputed 1), first at cycle 102, widest gap 3 at cycle 102
    cycles: 3 (agreed 1, odd one out 0, disputed 2, unchecked 0)
    A: nothing to report
    B: nothing to report
    C: nothing to report

    """
  verdicts: List<Str> = ["100 agreed", "101 disputed fields=pitch", "102 disputed fields=x,y"]
  evidence = """
    cycle 100: agreed
      A  @100 pitch=1.0 x=1 y=1 t=1
      B  @100 pitch=1.1 x=1 y=1 t=2
      C  @100 y=1 x=1 pitch=1.05
    cycle 101: disputed, with no odd one out
      A  @101 pitch=1.0 x=1 y=1 t=4
      B  @101 pitch=1.1 x=1 y=1 t=5
      C  @101 y=1 x=1 pitch=1.2
      !  pitch: A=1.0 B=1.1 C=1.2 (tolerance 0.1)
    cycle 102: disputed, with no odd one out
      A  @102 pitch=1.0 x=9 y=1 t=7
      B  @102 pitch=1.0 x=1 y=4 t=8
      C  @102 y=1 x=1 pitch=1.0
      !  x: A=9 B=1 C=1
      !  y: A=1 B=4 C=1

    """
  with_logs(a, b, c, () => {
    expect_run("-t pitch=0.1 -i t", 1, stdout, verdicts, [("incident-00000101.txt", evidence)])
  })
}

test "the first damaged line is printed, and then the tenth" with scenarios {
  stdout = """
    C has a line that's left out, since it doesn't begin with @ and a cycle number
    C has a line that's left out, since it has a field twice (10 so far)
    C's log ends before cycle 104
    cycles: 5 (agreed 5, odd one out 0, disputed 0, unchecked 0)
    A: nothing to report
    B: nothing to report
    C: absent 1, unreadable lines 11

    """
  log = log_of(100, 104)
  damage = "PANIC watchdog\n{"@102 v\n".repeat(8)}@102 v=1 v=2\n"
  c = "{log_of(100, 101)}{damage}{log_of(102, 103)}@104 boot=1 v=1"
  with_logs(log, "# log opened\n\n{log}".replace("\n", "\r\n"), c, () => {
    expect_run("", 3, stdout, [
      "100 agreed",
      "101 agreed",
      "102 agreed",
      "103 agreed",
      "104 agreed absent=C",
    ])
  })
}

test "a cycle that's given twice is a repeat, unless the one before it was skipped" with scenarios {
  stdout = """
    C's record of cycle 102 is out of sequence, and left out
    C dropped out at cycle 101
    B logged cycle 101 again, and the repeat is left out
    C rejoined at cycle 102, having missed 1
    cycles: 5 (agreed 5, odd one out 0, disputed 0, unchecked 0)
    A: nothing to report
    B: records out of sequence 1
    C: absent 1, records out of sequence 1

    """
  log = log_of(100, 104, boot: "")
  with_logs(log, log.replace("@102", "@101 v=0\n@102"), log.replace("@101", "@102"), () => {
    expect_run("", 3, stdout, [
      "100 agreed",
      "101 agreed absent=C",
      "102 agreed",
      "103 agreed",
      "104 agreed",
    ])
  })
}

test "a start-up's banner is only reported while a corrupt number may have ended it"
    with scenarios {
  stdout = """
    B has a line that's left out, since it doesn't begin with @ and a cycle number
    C's log ends before cycle 100
    cycles: 3 (agreed 3, odd one out 0, disputed 0, unchecked 0)
    A: nothing to report
    B: unreadable lines 1
    C: absent 3

    """
  b = log_of(96, 102)
    .replace("@97", "@4197")
    .replace("@98", "FSW 4.2 starting\n@98")
    .replace("@99", "FSW 4.2 ready\n@99")
  with_logs(log_of(96, 102), b, log_of(96, 99), () => {
    expect_run("--from 100", 3, stdout, [
      "100 agreed absent=C",
      "101 agreed absent=C",
      "102 agreed absent=C",
    ])
  })
}

test "nothing is saved if a log is named twice" with scenarios {
  log = log_of(100, 101)
  with_logs(log, log, log, () => {
    expect_refusal("a b ./a --out out --once", "A and C have the same log")
    expect_no_results_folder()
  })
}

test "nothing is saved in a folder that isn't empty" with scenarios {
  log = log_of(100, 101)
  with_logs(log, log, log, () => {
    write_file("out/verdicts.txt", "1 agreed\n")
    expect_refusal("a b c --out out --once", "\"out\": the folder isn't empty")
    expect_files(["verdicts.txt"])
    expect read_file("out/verdicts.txt") == "1 agreed\n"
  })
}
