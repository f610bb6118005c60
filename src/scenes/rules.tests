// Comparing fields by a file of rules, and summing up each field.
import server/scenarios { CommandResult, read_file, start_command, wait, write_file }
import ../main {
  clean_summary, expect_no_results_folder, expect_refusal, replay, replay_by, steady, with_logs,
}
import ../rules

test "healthy computers pass by each form of rule" with scenarios {
  a = """
    @100 t_us=1 imu1_ok=1 imu1=1.000 thrust=100 alt=0 heading=359.99
    @101 t_=1 imu=2 thrust=-98 alt=400000 heading=-180

    """
  b = """
    @100 t_us=2 imu1_ok=1 imu1=1.005 thrust=98 alt=0.5 heading=0.04
    @101 t_=2 imu=2.005 thrust=-100 alt=399960 heading=180

    """
  c = """
    @100 imu1_ok=1 imu1=1.002 thrust=99 alt=0.2 heading=0.01
    @101 t_=3 imu=2 thrust=-1e2 alt=399980 heading=900.05

    """
  file = [
    "\u{feff}# the bench\r\nt_*\tignore\r\n\r\nimu*_ok exact\r\nimu*  within 0.005 # noise\r\n",
    "thrust within 2%\r\nalt within 0.5 or 0.01%\r\nheading within 0.05 wrap 360",
  ]
  with_logs(a, b, c, () => {
    expect replay_by(file.join("")) == CommandResult { stdout: clean_summary(2) }
  })
}

test "an incident shows the first rule that matches, unless an option outranks it" with scenarios {
  (rule, options, shown) = each(
    ("within\t0.50", "", " (within 0.50)"),
    ("within 2%", "-t x*=5 -i *", " (within 2%)"),
    ("within  0.5  or  0.01% # noise", "", " (within 0.5 or 0.01%)"),
    ("within 5e-2 wrap 360", "", " (within 5e-2 wrap 360)"),
    ("exact", "", ""),
    ("ignore", "-t x=0.1", " (tolerance 0.1)"),
  )
  with_logs(steady, steady.replace("20", "21"), steady, () => {
    expect replay_by("x* {rule}\nx within 9\n", options).exit_code == 1
    evidence = read_file("out/incident-00000002.txt") else ""
    expect evidence.contains("  !  x: A=20 B=21 C=20{shown}\n")
  })
}

test "rules that are bad or can't be read are refused before the folder is made" with scenarios {
  with_logs(steady, steady, steady, () => {
    command = "a b c --once -o out --rules rules.txt"
    expect_refusal(command, "\"rules.txt\": no such file or folder")
    write_file("rules.txt", "x* within 1\nx* within 2\n")
    expect_refusal(command, "bad rule at line 2: its pattern has a rule already")
    write_file("rules.txt", "# angles\n\nheading within 1% wrap 360\nx within -1\n")
    expect_refusal(command, "bad rule at line 3: {rules.Mistake.bad_form.reason}")
    expect_no_results_folder()
  })
}

test "the rules are read once, at the start" with scenarios {
  with_logs(steady, steady, "", () => {
    write_file("rules.txt", "x within 1")
    process = start_command("a b c --out out --rules rules.txt")
    wait(1s)
    write_file("rules.txt", "x exact")
    write_file("c", steady.replace("20", "21"))
    process.signal(:int)
    expect process.wait_for_exit(1s) == 0
  })
}

test "a rule that no field took is named, and the run still passes" with scenarios {
  with_logs("@100 x=1\n", "@100 x=1\n", "@100 x=1\n", () => {
    expect replay_by("x exact\ny* within 1\n")
      == CommandResult { stdout: "unused rule at line 2: y*\n{clean_summary(1)}" }
  })
}

test "any one record's field takes a rule, unless the record is left out" with scenarios {
  (log, is_unused) = each(
    (steady.replace("@2", "@2 y=1"), false),
    (steady + "@4 y=1\n", false),
    (steady + "@3 y=1\n", true),
    (steady + "@0 y=1\n@1 y=1\n", true),
    (steady + "@4 y=1", true),
    (steady.replace("@3", "@4197 y=1\n@3"), true),
  )
  with_logs(steady, steady, log, () => {
    expect replay_by("y ignore").stdout.contains("unused rule at line 1: y\n") == is_unused
  })
}

test "a rule is unused if it's outranked, misspelled or for boot" with scenarios {
  a = "@100 boot=1 imu1=1 imu2=1 pitch=1 t=1\n"
  b = "@100 boot=2 imu1=1.5 imu2=1 pitch=1 t=2\n"
  c = "@100 boot=3 imu1=1 imu2=1.5 pitch=1 t=3\n"
  file = """
    # order matters
    imu* within 1
    imu1 exact
    pich within 0.1
    boot exact
    t exact
    p?tch ignore

    """
  stdout = """
    cycle 100: C is the odd one out (imu2), see incident-00000100.txt
    incident-00000100.txt has 1 disagreement, up to cycle 100
    field imu2: differed 1 (C odd 1), first at cycle 100, widest gap 0.5 at cycle 100
    unused rule at line 3: imu1
    unused rule at line 4: pich
    unused rule at line 5: boot
    unused rule at line 6: t
    unused rule at line 7: p?tch
    cycles: 1 (agreed 0, odd one out 1, disputed 0, unchecked 0)
    A: nothing to report
    B: nothing to report
    C: odd one out 1

    """
  with_logs(a, b, c, () => {
    expect replay_by(file, "--tolerance imu2=0.1 --ignore t")
      == CommandResult { exit_code: 1, stdout }
  })
}

test "a small fault on the pad is found, and a heading's gap is the shortest way round"
    with scenarios {
  a = """
    @100 alt=0 heading=0
    @101 alt=400000 heading=0
    @102 alt=9 heading=359.99
    @103 alt=9 heading=0.51

    """
  b = """
    @100 alt=5 heading=0
    @101 alt=399959.99 heading=0
    @102 alt=9 heading=0.01
    @103 alt=9 heading=720

    """
  c = """
    @100 alt=0.1 heading=0
    @101 alt=399980 heading=0
    @102 alt=9 heading=0.5
    @103 alt=9 heading=0

    """
  file = "alt within 0.5 or 0.01%\nheading within 0.05 wrap 360\n"
  stdout = """
    cycle 100: B is the odd one out (alt), see incident-00000100.txt
    cycle 101: disputed, with no odd one out (alt), see incident-00000100.txt
    cycle 102: C is the odd one out (heading), see incident-00000100.txt
    cycle 103: A is the odd one out (heading), see incident-00000100.txt
    incident-00000100.txt has 4 disagreements, up to cycle 103
    field alt: differed 2 (B odd 1, disputed 1), first at cycle 100, widest gap 40.01 at cycle 101
    field heading: differed 2 (A odd 1, C odd 1), first at cycle 102, widest gap 0.51 at cycle 102
    cycles: 4 (agreed 0, odd one out 3, disputed 1, unchecked 0)
    A: odd one out 1
    B: odd one out 1
    C: odd one out 1

    """
  with_logs(a, b, c, () => {
    expect replay_by(file) == CommandResult { exit_code: 1, stdout }
  })
}

test "fields are summed up without rules too, and their gaps are rounded up" with scenarios {
  a = "@100 a=1.0 b=0 c=0 d=0 e=0 f=0 g=0 h=0 i=RUN j=0 k=0 z=0\n@101 z=0\n"
  b = "@100 a=1.0 b=0 c=0 d=0 e=0 f=0 g=0 h=0 i=RUN j=0 k=0 z=0\n@101 z=0\n"
  c = """
    @100 a=1.00 b=0.0110 c=1234561 d=999999001 e=3.4e38 f=0.0000002 g=1e-6 h=-0.1234561 i=SAFE j=1 k=1 z=1.0000001
    @101 z=1.0000002

    """
  stdout = """
    cycle 100: C is the odd one out (a, b, c, d, e, f, g, h, i, j, k, z), see incident-00000100.txt
    incident-00000100.txt has 2 disagreements, up to cycle 101
    field z: differed 2 (C odd 2), first at cycle 100, widest gap 1.00001 at cycle 101
    field a: differed 1 (C odd 1), first at cycle 100, widest gap 0 at cycle 100
    field b: differed 1 (C odd 1), first at cycle 100, widest gap 0.011 at cycle 100
    field c: differed 1 (C odd 1), first at cycle 100, widest gap 1234570 at cycle 100
    field d: differed 1 (C odd 1), first at cycle 100, widest gap 1e9 at cycle 100
    field e: differed 1 (C odd 1), first at cycle 100, widest gap 3.4e38 at cycle 100
    field f: differed 1 (C odd 1), first at cycle 100, widest gap 2e-7 at cycle 100
    field g: differed 1 (C odd 1), first at cycle 100, widest gap 0.000001 at cycle 100
    field h: differed 1 (C odd 1), first at cycle 100, widest gap 0.123457 at cycle 100
    field i: differed 1 (C odd 1), first at cycle 100
    and 2 more, see fields.txt
    cycles: 2 (agreed 0, odd one out 2, disputed 0, unchecked 0)
    A: nothing to report
    B: nothing to report
    C: odd one out 2

    """
  with_logs(a, b, c, () => { expect replay() == CommandResult { exit_code: 1, stdout } })
}

test "only two numbers that disagree have a gap" with scenarios {
  a = "@100 x=100 y=1\n@101 x=100 y=1\n@102 x=nan y=1\n@103 x=inf y=1\n@104 x=100 y=1\n"
  b = "@100 x=99 y=1\n@101 y=1\n@102 x=nan y=1\n@103 x=100 y=3\n@104 x=100 y=5\n"
  c = "@100 x=nan y=1\n@101 x=100 y=1\n@102 x=nan y=1\n@103 x=100 y=1\n"
  file = "* within 1%\n"
  stdout = """
    cycle 100: C is the odd one out (x), see incident-00000100.txt
    cycle 101: B is the odd one out (x), see incident-00000100.txt
    cycle 103: disputed, with no odd one out (x, y), see incident-00000100.txt
    C's log ends before cycle 104
    incident-00000100.txt has 4 disagreements, up to cycle 104
    field x: differed 3 (B odd 1, C odd 1, disputed 1), first at cycle 100
    field y: differed 2 (disputed 2), first at cycle 103, widest gap 4 at cycle 104
    cycles: 5 (agreed 1, odd one out 2, disputed 2, unchecked 0)
    A: nothing to report
    B: odd one out 1
    C: odd one out 1, absent 1

    """
  with_logs(a, b, c, () => {
    expect replay_by(file) == CommandResult { exit_code: 1, stdout }
  })
}
