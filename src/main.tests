// These tests run the real main on a simulated machine. The scripts in test/ use a real one.
import file_details
import io
import sim
import tasks
import server/scenarios {
  CommandResult, main_host, read_file, remove_file, run_command, set_disk_fault, start_command,
  wait, write_file,
}
import ./computer { Computer }

const steady = "@1 x=10\n@2 x=20\n@3 x=30\n"

// The cycles from `first` to `last`, each with its own number for a value.
fn records(first: Int, last: Int, boot: Str = "boot=1 ") -> Text {
  List.filled_by(last - first + 1, at => "@{first + at} {boot}x={first + at}\n").join("")
}

// A log that's too long for one read.
fn thirty_long_records() -> Text {
  records(1, 30, boot: "").replace("\n", " note={"-".repeat(5000)}\n")
}

fn with_logs(a: Str, b: Str, c: Str, scene: fn()) {
  scenarios.run(main, autostart: false, files: [("a", a), ("b", b), ("c", c)], scene)
}

// Lets a scene use the simulated machine's files.
fn on_machine(action: fn() fails io.Error) {
  main_host().run_function(() => {
    action() catch e { panic("{e}") }
  })
}

fn rename_away(name: Str) { on_machine(() => io.rename("./{name}", "./{name}.1")) }

fn replay(options: Str = "") -> CommandResult { run_command("a b c --once --out out {options}") }

fn replay_by(rules_file: Str, options: Str = "") -> CommandResult {
  write_file("rules.txt", rules_file)
  replay("--rules rules.txt {options}")
}

fn verdicts() -> List<Text> {
  (read_file("out/verdicts.txt") else "").lines().map(line => "{line}")
}

// The summary's line for a run in which every cycle agreed.
fn all_agreed(cycles: Int) -> Text {
  "cycles: {cycles} (agreed {cycles}, odd one out 0, disputed 0, unchecked 0)"
}

// The output of a run that has nothing to say of A or B. The last of `lines` is C's summary.
fn output_about_c(lines: [Str]) -> Text {
  last = lines.size - 1
  "{lines[..last].join("\n")}\nA: nothing to report\nB: nothing to report\n{lines[last]}\n"
}

// The summary of a run that has nothing to say of any computer.
fn clean_summary(cycles: Int) -> Text {
  output_about_c([all_agreed(cycles), "C: nothing to report"])
}

// Replays this log of C's beside two healthy ones of cycles 100 to 106.
fn expect_replay(c: Str, exit_code: Int, printed: [Str]) {
  with_logs(records(100, 106), records(100, 106), c, () => {
    expect replay() == CommandResult { exit_code, stdout: output_about_c(printed) }
  })
}

fn expect_refusal(arguments: Str, message: Str) {
  expect run_command(arguments) == CommandResult { exit_code: 2, stderr: "onevote: {message}\n" }
}

fn expect_no_results_folder() {
  on_machine(() => { expect not io.exists("out") })
}

test "three logs that agree pass" with scenarios {
  with_logs(steady, steady, "# version 4.2\r\n{steady.replace("\n", "\r\n")}", () => {
    summary = """
      cycles: 3 (agreed 3, odd one out 0, disputed 0, unchecked 0)
      A: nothing to report
      B: nothing to report
      C: nothing to report

      """
    expect replay() == CommandResult { stdout: summary }
    expect read_file("out/events.txt") == summary
    expect read_file("out/fields.txt") == ""
    expect verdicts() == ["1 agreed", "2 agreed", "3 agreed"]
  })
}

test "the odd one out is named" with scenarios {
  with_logs(steady, steady.replace("20", "21"), steady, () => {
    expect replay().exit_code == 1
    expect verdicts() == ["1 agreed", "2 odd=B fields=x", "3 agreed"]
    evidence = read_file("out/incident-00000002.txt") else ""
    expect evidence.contains("cycle 2: B is the odd one out\n") and evidence.count("@") == 9
  })
}

test "a tolerance or an ignored field lets it pass" with scenarios {
  with_logs(steady, steady.replace("20", "21"), steady, () => {
    expect replay(each("--tolerance x=1", "--ignore x")).exit_code == 0
  })
}

test "a last line that's unfinished isn't a wrong value" with scenarios {
  with_logs(steady, steady, steady.trim_suffix("0\n"), () => {
    result = replay()
    expect result.exit_code == 3 and result.stdout.contains("it was never finished")
    expect verdicts() == ["1 agreed", "2 agreed", "3 agreed absent=C"]
  })
}

test "a run doesn't pass if it left a line out, even though every cycle agreed" with scenarios {
  (line, total) = each(
    ("@2 x=99", "records out of sequence"),
    ("@4197 x=30", "records out of sequence"),
    ("@3 x", "unreadable lines"),
  )
  with_logs(steady, steady.replace("@3", "{line}\n@3"), steady, () => {
    result = replay()
    expect verdicts() == ["1 agreed", "2 agreed", "3 agreed"]
    expect result.exit_code == 3 and result.stdout.contains("B: {total} 1\n")
  })
}

test "a reboot that loses no cycle is reported, and the run still passes" with scenarios {
  with_logs(steady, steady, "@1 boot=1 x=10\n@2 boot=2 x=20\n@3 boot=2 x=30\n", () => {
    result = replay()
    expect result.exit_code == 0 and result.stdout.contains("C: reboots 1\n")
  })
}

test "an incident has just as many cycles on each side as were asked for" with scenarios {
  (options, context) = each(("", 5), ("--context 0", 0), ("--context 6", 6), ("--context 150", 150))
  log = records(1, 400, boot: "")
  with_logs(log, log, log.replace("x=200", "x=0"), () => {
    expect replay(options).exit_code == 1
    evidence = read_file("out/incident-00000200.txt") else ""
    expect evidence.lines().filter(line => line.starts_with("  A")).map(line => copy line)
      == records(200 - context, 200 + context, boot: "").lines().map(line => "  A  {line}")
  })
}

test "logs that take several reads are compared to the end" with scenarios {
  log = thirty_long_records()
  with_logs(log, log.replace("x=30", "x=0"), log, () => {
    expect replay().exit_code == 1
    expect verdicts().size == 30 and verdicts().last() == "30 odd=B fields=x"
  })
}

test "empty logs don't pass" with scenarios {
  with_logs("", "", "", () => { expect replay().exit_code == 3 })
}

test "mistakes in the command are refused before anything is written" with scenarios {
  with_logs(steady, steady, steady, () => {
    expect_refusal("a b ./a -o out", "A and C have the same log")
    expect_refusal("a b d -o out --once", "\"./d\": no such file or folder")
    expect_refusal("a b c -o out -t x=-1", "x's tolerance has to be a number, 0 or more")
    expect_refusal("a b c -o out -t x=1 -i x", "x has more than one --tolerance or --ignore")
    expect read_file("out/verdicts.txt") is none
  })
}

test "an earlier run's results are left alone" with scenarios {
  with_logs(steady, steady, steady, () => {
    _ = replay()
    write_file("a", "@1 x=0\n")
    expect replay().exit_code == 2
    expect verdicts() == ["1 agreed", "2 agreed", "3 agreed"]
  })
}

test "a run whose results can't be saved doesn't pass" with scenarios {
  with_logs(steady, steady, steady, () => {
    set_disk_fault(each(:full, :error), checks_next_run: false)
    expect replay().exit_code == 2
  })
}

test "a run doesn't pass if the whole bench restarted, and the rest wasn't compared"
    with scenarios {
  with_logs(steady + steady, steady + steady, steady + steady, () => {
    result = replay()
    expect result.exit_code == 3
    expect result.stdout.contains("C: count restarts 1, records off the bench's count 3\n")
    expect verdicts() == ["1 agreed", "2 agreed", "3 agreed"]
  })
}

test "whatever fails, a saved verdict of disagreement has its evidence" with scenarios {
  with_logs(steady, steady.replace("20", "21"), steady, () => {
    result = simulate(() => replay())
    expect result.exit_code != 0
    if result.exit_code == 1 { expect verdicts().size == 3 }
    if verdicts().has("2 odd=B fields=x") {
      expect (read_file("out/incident-00000002.txt") else "").count("@") == 9
    }
  })
}

test "growing logs are judged as they grow, and a signal settles the rest" with scenarios {
  sim.set_max_delay(0ms)  // The wait of 10 ms shows that a write wakes the watcher.
  with_logs(steady, steady, "@1 x=10\n@2 x=2", () => {
    process = start_command("a b c --out out")
    wait(3s)
    expect verdicts() == ["1 agreed"] and process.stdout().starts_with("C lags: cycle 2")
    write_file("c", "@1 x=10\n@2 x=20\n")
    wait(10ms)
    expect verdicts() == ["1 agreed", "2 agreed"]
    process.signal(each(:int, :term, :hup))
    expect process.wait_for_exit(1s) == 3
    expect verdicts() == ["1 agreed", "2 agreed", "3 agreed absent=C"]
  })
}

test "a log isn't said to lag before --lag has passed" with scenarios {
  sim.set_max_delay(0ms)  // The message has a time in it.
  with_logs(steady, steady, "", () => {
    process = start_command("a b c --out out --lag 3s")
    wait(4s)
    expect process.stdout() == "C lags: cycle 1 has waited 3.0s for it\n"
  })
}

test "a log that's missing is waited for, and then joins" with scenarios {
  sim.set_max_delay(0ms)  // The messages have times in them.
  with_logs(steady, steady, "", () => {
    remove_file("c")
    process = start_command("a b c --out out --patience 2s")
    wait(3s)
    expect verdicts().size == 3
    for log in ["a", "b"] { write_file(log, "{steady}@4 x=40\n") }
    write_file("c", "@4 x=41\n")
    wait(1s)
    expect process.stdout().lines() == [
      "C's log can't be opened yet: no such file or folder",
      "C lags: cycle 1 has waited 1.0s for it",
      "C is silent: cycle 1 has waited 2.0s for it",
      "C has no record of the first cycle, 1",
      "C joined at cycle 4",
      "cycle 4: C is the odd one out (x), see incident-00000004.txt",
    ]
  })
}

test "a watch stops if two logs become one file, before they can outvote the third" with scenarios {
  (kept, replaced) = each(("a", "b"), ("b", "a"))
  with_logs(steady, steady, steady, () => {
    process = start_command("a b c --out out")
    wait(1s)
    remove_file(replaced)
    on_machine(() => file_details.make_hard_link("./{kept}", "./{replaced}"))
    write_file(kept, "{steady}@4 x=99\n")
    write_file("c", "{steady}@4 x=40\n")
    expect process.wait_for_exit(1s) == 2
    expect process.stderr() == "onevote: A and B have the same log\n"
    expect verdicts() == ["1 agreed", "2 agreed", "3 agreed"]
  })
}

test "a run that's stopped before the end of its logs doesn't pass" with scenarios {
  // The first signal only ends a watch, so that takes two.
  (options, signals) = each(("--once", 1), ("", 2))
  log = thirty_long_records()
  with_logs(log, log, log, () => {
    set_disk_fault(:stalled("c"), checks_next_run: false)
    process = start_command("a b c --out out {options}")
    wait(1s)
    process.signal(:int)
    if signals == 2 { process.signal(:term) }
    set_disk_fault(:ok)
    expect process.wait_for_exit(1s) == 2
    expect process.stderr() == "onevote: stopped before the end of the logs\n"
    expect read_file("out/fields.txt") == ""
  })
}

test "a log is followed as it's replaced and emptied, and its torn line accuses nobody"
    with scenarios {
  with_logs(steady, "@1 x=10\n@2 x=2", steady, () => {
    process = start_command("a b c --out out --lag 1m")
    wait(1s)
    remove_file("b")
    wait(1s)
    write_file("b", "0\n@3 x=30\n")
    for log in ["a", "c"] { write_file(log, "@4 x=40\n") }
    wait(1s)
    write_file("b", "@4 x=40\n")
    wait(1s)
    expect verdicts() == ["1 agreed", "2 agreed absent=B", "3 agreed", "4 agreed"]
    expect not process.stdout().contains("can't be opened")
    expect process.stdout().contains("B's log was rotated\n")
    expect process.stdout().contains("B's log was cut back, and is being read from the top\n")
  })
}

test "a computer rejoins after its logger takes back the line that a crash tore" with scenarios {
  whole = "{steady}@4 x=40\n@5 x=50\n@6 x=60\n"
  with_logs(whole, whole, "{steady}@4 x=4", () => {
    process = start_command("a b c --out out")
    wait(1s)
    write_file("c", "{steady}@5 x=50\n@6 x=61\n")
    wait(1s)
    expect verdicts().last_items(3) == ["4 agreed absent=C", "5 agreed", "6 odd=C fields=x"]
    expect not process.stdout().contains("restarted")
  })
}

test "the results are finished even if the reader of the output has gone" with scenarios {
  with_logs(steady, steady, "", () => {
    process = start_command("a b c --out out")
    process.close_output()
    expect process.wait_for_exit(2s) == 3 and verdicts().size == 3
  })
}

test "of two runs that start at once, only one gets the folder" with scenarios {
  with_logs(steady, steady, steady, () => {
    codes = simulate(only: [], () => tasks.map_index(2, _ => replay().exit_code))
    expect codes.sorted() == [0, 2] and verdicts() == ["1 agreed", "2 agreed", "3 agreed"]
  })
}

test "a wrong value is found after lines are sent again" with scenarios {
  expect_replay(records(100, 103) + records(102, 106).replace("x=105", "x=0"), 1, [
    "C logged cycle 102 again, and the repeat is left out",
    "cycle 105: C is the odd one out (x), see incident-00000105.txt",
    "incident-00000105.txt has 1 disagreement, up to cycle 105",
    "field x: differed 1 (C odd 1), first at cycle 105, widest gap 105 at cycle 105",
    "cycles: 7 (agreed 6, odd one out 1, disputed 0, unchecked 0)",
    "C: odd one out 1, records out of sequence 2",
  ])
}

test "the lines that are sent again needn't be the latest" with scenarios {
  expect_replay(records(100, 104) + records(101, 102) + records(105, 106), 3, [
    "C logged cycle 101 again, and the repeat is left out",
    all_agreed(7),
    "C: records out of sequence 2",
  ])
}

test "a line that's sent again from before a reboot isn't another reboot" with scenarios {
  again = records(101, 101) + records(103, 106, "boot=2 ")
  expect_replay(records(100, 101) + records(103, 104, "boot=2 ") + again, 3, [
    "C rebooted (boot 2)",
    "C dropped out at cycle 102",
    "C rejoined at cycle 103, having missed 1",
    "C logged cycle 101 again, and the repeat is left out",
    all_agreed(7),
    "C: absent 1, reboots 1, records out of sequence 3",
  ])
}

test "a log that ends with repeats ends on the bench's count" with scenarios {
  expect_replay(records(100, 103) + records(102, 103), 3, [
    "C logged cycle 102 again, and the repeat is left out",
    "C's log ends before cycle 104",
    all_agreed(7),
    "C: absent 3, records out of sequence 2",
  ])
}

test "any other fall is a restart, and a log that ends off the count has dropped out"
    with scenarios {
  no_boot = records(100, 103, boot: "") + records(102, 106, boot: "")
  other_values = records(100, 103) + List.filled_by(5, at => "@{102 + at} boot=1 x=0\n").join("")
  expect_replay(each(no_boot, other_values), 3, [
    "C restarted its count at 102",
    "C is off the bench's count, so its records are left out",
    "C dropped out at cycle 104",
    all_agreed(7),
    "C: absent 3, count restarts 1, records off the bench's count 5",
  ])
}

test "the summary has a log's lags, and the run still passes" with scenarios {
  with_logs(steady, steady, "", () => {
    process = start_command("a b c --out out")
    wait(2s)
    write_file("c", steady)
    wait(1s)
    process.signal(:int)
    expect process.wait_for_exit(1s) == 0
    expect process.stdout().ends_with("B: nothing to report\nC: lags 1\n")
  })
}

test "a byte-order mark doesn't cost a log its first line" with scenarios {
  expect_replay("\u{feff}{records(100, 106)}", 0, [all_agreed(7), "C: nothing to report"])
}

test "a watch goes on after a read has failed" with scenarios {
  with_logs("", steady, steady, () => {
    process = start_command("a b c --out out --lag 1m")
    wait(1s)
    main_host().edit_disk(disk => { disk.failing_calls = [3] })  // Each log is looked up first.
    wait(1s)
    write_file("a", steady)
    wait(1s)
    expect verdicts() == ["1 agreed", "2 agreed", "3 agreed"]
    expect process.stdout() == "A's log can't be read: the system reported an error\n"
    process.signal(:int)
    expect process.wait_for_exit(1s) == 0
  })
}

test "whichever log's last read fails, the rest is judged and summed up, as an error"
    with scenarios {
  (is_watch, call) = (each(false, true), each(0..40))
  with_logs(steady, steady, steady, () => {
    process = start_command("a b c --out out {if is_watch { "" } else { "--once" }}")
    if is_watch { wait(1s) }
    main_host().edit_disk(disk => { disk.failing_calls = [call] })
    if is_watch { process.signal(:int) }
    exit_code = process.wait_for_exit(1s)
    main_host().edit_disk(disk => { disk.failing_calls = [] })

    // The call that failed may instead have opened a log, or written the results.
    for computer in Computer.all {
      is_unread = process.stderr().contains("\"./{computer.name}\"")
        and read_file("out/verdicts.txt") is not none
      expect process.stdout().count("{computer.label}'s log can't be read: ") == Int(is_unread)
      if not is_unread { continue }
      expect exit_code == 2 and process.stdout().contains("cycles: 3 (agreed 3,")
      expect read_file("out/fields.txt") == ""
      expect verdicts().last() == "3 agreed{" absent={computer.label}".repeat(Int(not is_watch))}"
    }
  })
}

test "a log that's copied over in place, in pieces, costs its computer nothing" with scenarios {
  boot = each("boot=1 ", "")
  whole = records(100, 3099, boot)
  with_logs(whole, whole, records(100, 2999, boot) + "@30", () => {
    process = start_command("a b c --out out --lag 1m")
    for size in [0, 1000, 20_000, whole.size] {
      wait(1s)
      write_file("c", whole[..size])
    }

    process.signal(:int)
    expect process.wait_for_exit(1s) == 0 and verdicts().size == 3000
    expect process.stdout().ends_with("C: nothing to report\n")
  })
}

test "a computer rejoins after its log loses its last lines" with scenarios {
  boot = each("boot=1 ", "")
  whole = records(100, 3099, boot)
  with_logs(whole, whole, records(100, 2999, boot), () => {
    process = start_command("a b c --out out --lag 1m")
    wait(1s)
    write_file("c", records(100, 2989, boot) + records(3010, 3099, boot).replace("x=3050", "x=0"))
    process.signal(:int)
    expect process.wait_for_exit(1s) == 1 and verdicts().has("3050 odd=C fields=x")
    expect process.stdout().ends_with("C: odd one out 1, absent 10\n")
  })
}

test "a copy is waited for however long it takes, unless it stalls" with scenarios {
  (pause, exit_code) = each((4s, 0), (6s, 3))
  with_logs(records(1, 5), records(1, 5), records(1, 4), () => {
    process = start_command("a b c --out out")
    wait(1s)
    for last in 1..=5 {
      write_file("c", records(1, last))
      wait(pause)
    }

    process.signal(:int)
    expect process.wait_for_exit(1s) == exit_code
  })
}

test "healthy computers pass by each form of rule" with scenarios {
  a = """
    @100 t_us=1 imu1_ok=1 imu1=1.000 thrust=100 alt=0 heading=359.99
    @101 t_=1 imu=2 thrust=-98 alt=400000 heading=-180

    """
  b = """
    @100 t_us=2 imu1_ok=1 imu1=1.005 thrust=98 alt=0.5 heading=0.04
    @101 t_=2 imu=2.005 thrust=-100 alt=399960 heading=180

    """
  c = """
    @100 imu1_ok=1 imu1=1.002 thrust=99 alt=0.2 heading=0.01
    @101 t_=3 imu=2 thrust=-1e2 alt=399980 heading=900.05

    """
  file = [
    "\u{feff}# the bench\r\nt_*\tignore\r\n\r\nimu*_ok exact\r\nimu*  within 0.005 # noise\r\n",
    "thrust within 2%\r\nalt within 0.5 or 0.01%\r\nheading within 0.05 wrap 360",
  ]
  with_logs(a, b, c, () => {
    expect replay_by(file.join("")) == CommandResult { stdout: clean_summary(2) }
  })
}

test "an incident shows the first rule that matches, unless an option outranks it" with scenarios {
  (rule, options, shown) = each(
    ("within\t0.50", "", " (within 0.50)"),
    ("within 2%", "-t x*=5 -i *", " (within 2%)"),
    ("within  0.5  or  0.01% # noise", "", " (within 0.5 or 0.01%)"),
    ("within 5e-2 wrap 360", "", " (within 5e-2 wrap 360)"),
    ("exact", "", ""),
    ("ignore", "-t x=0.1", " (tolerance 0.1)"),
  )
  with_logs(steady, steady.replace("20", "21"), steady, () => {
    expect replay_by("x* {rule}\nx within 9\n", options).exit_code == 1
    evidence = read_file("out/incident-00000002.txt") else ""
    expect evidence.contains("  !  x: A=20 B=21 C=20{shown}\n")
  })
}

test "rules that are bad or can't be read are refused before the folder is made" with scenarios {
  with_logs(steady, steady, steady, () => {
    command = "a b c --once -o out --rules rules.txt"
    expect_refusal(command, "\"rules.txt\": no such file or folder")
    write_file("rules.txt", "x* within 1\nx* within 2\n")
    expect_refusal(command, "bad rule at line 2: its pattern has a rule already")
    write_file("rules.txt", "# angles\n\nheading within 1% wrap 360\nx within -1\n")
    expect_refusal(command, "bad rule at line 3: {rules.Mistake.bad_form.reason}")
    expect_no_results_folder()
  })
}

test "the rules are read once, at the start" with scenarios {
  with_logs(steady, steady, "", () => {
    write_file("rules.txt", "x within 1")
    process = start_command("a b c --out out --rules rules.txt")
    wait(1s)
    write_file("rules.txt", "x exact")
    write_file("c", steady.replace("20", "21"))
    process.signal(:int)
    expect process.wait_for_exit(1s) == 0
  })
}

test "a rule that no field took is named, and the run still passes" with scenarios {
  with_logs("@100 x=1\n", "@100 x=1\n", "@100 x=1\n", () => {
    expect replay_by("x exact\ny* within 1\n")
      == CommandResult { stdout: "unused rule at line 2: y*\n{clean_summary(1)}" }
  })
}

test "any one record's field takes a rule, unless the record is left out" with scenarios {
  (log, is_unused) = each(
    (steady.replace("@2", "@2 y=1"), false),
    (steady + "@4 y=1\n", false),
    (steady + "@3 y=1\n", true),
    (steady + "@0 y=1\n@1 y=1\n", true),
    (steady + "@4 y=1", true),
    (steady.replace("@3", "@4197 y=1\n@3"), true),
  )
  with_logs(steady, steady, log, () => {
    expect replay_by("y ignore").stdout.contains("unused rule at line 1: y\n") == is_unused
  })
}

test "a small fault on the pad is found, and a heading's gap is the shortest way round"
    with scenarios {
  a = """
    @100 alt=0 heading=0
    @101 alt=400000 heading=0
    @102 alt=9 heading=359.99
    @103 alt=9 heading=0.51

    """
  b = """
    @100 alt=5 heading=0
    @101 alt=399959.99 heading=0
    @102 alt=9 heading=0.01
    @103 alt=9 heading=720

    """
  c = """
    @100 alt=0.1 heading=0
    @101 alt=399980 heading=0
    @102 alt=9 heading=0.5
    @103 alt=9 heading=0

    """
  file = "alt within 0.5 or 0.01%\nheading within 0.05 wrap 360\n"
  stdout = """
    cycle 100: B is the odd one out (alt), see incident-00000100.txt
    cycle 101: disputed, with no odd one out (alt), see incident-00000100.txt
    cycle 102: C is the odd one out (heading), see incident-00000100.txt
    cycle 103: A is the odd one out (heading), see incident-00000100.txt
    incident-00000100.txt has 4 disagreements, up to cycle 103
    field alt: differed 2 (B odd 1, disputed 1), first at cycle 100, widest gap 40.01 at cycle 101
    field heading: differed 2 (A odd 1, C odd 1), first at cycle 102, widest gap 0.51 at cycle 102
    cycles: 4 (agreed 0, odd one out 3, disputed 1, unchecked 0)
    A: odd one out 1
    B: odd one out 1
    C: odd one out 1

    """
  with_logs(a, b, c, () => {
    expect replay_by(file) == CommandResult { exit_code: 1, stdout }
  })
}

test "a rule is unused if it's outranked, misspelled or for boot" with scenarios {
  a = "@100 boot=1 imu1=1 imu2=1 pitch=1 t=1\n"
  b = "@100 boot=2 imu1=1.5 imu2=1 pitch=1 t=2\n"
  c = "@100 boot=3 imu1=1 imu2=1.5 pitch=1 t=3\n"
  file = """
    # order matters
    imu* within 1
    imu1 exact
    pich within 0.1
    boot exact
    t exact
    p?tch ignore

    """
  stdout = """
    cycle 100: C is the odd one out (imu2), see incident-00000100.txt
    incident-00000100.txt has 1 disagreement, up to cycle 100
    field imu2: differed 1 (C odd 1), first at cycle 100, widest gap 0.5 at cycle 100
    unused rule at line 3: imu1
    unused rule at line 4: pich
    unused rule at line 5: boot
    unused rule at line 6: t
    unused rule at line 7: p?tch
    cycles: 1 (agreed 0, odd one out 1, disputed 0, unchecked 0)
    A: nothing to report
    B: nothing to report
    C: odd one out 1

    """
  with_logs(a, b, c, () => {
    expect replay_by(file, "--tolerance imu2=0.1 --ignore t")
      == CommandResult { exit_code: 1, stdout }
  })
}

test "fields are summed up without rules too, and their gaps are rounded up" with scenarios {
  a = "@100 a=1.0 b=0 c=0 d=0 e=0 f=0 g=0 h=0 i=RUN j=0 k=0 z=0\n@101 z=0\n"
  b = "@100 a=1.0 b=0 c=0 d=0 e=0 f=0 g=0 h=0 i=RUN j=0 k=0 z=0\n@101 z=0\n"
  c = """
    @100 a=1.00 b=0.0110 c=1234561 d=999999001 e=3.4e38 f=0.0000002 g=1e-6 h=-0.1234561 i=SAFE j=1 k=1 z=1.0000001
    @101 z=1.0000002

    """
  stdout = """
    cycle 100: C is the odd one out (a, b, c, d, e, f, g, h, i, j, k, z), see incident-00000100.txt
    incident-00000100.txt has 2 disagreements, up to cycle 101
    field z: differed 2 (C odd 2), first at cycle 100, widest gap 1.00001 at cycle 101
    field a: differed 1 (C odd 1), first at cycle 100, widest gap 0 at cycle 100
    field b: differed 1 (C odd 1), first at cycle 100, widest gap 0.011 at cycle 100
    field c: differed 1 (C odd 1), first at cycle 100, widest gap 1234570 at cycle 100
    field d: differed 1 (C odd 1), first at cycle 100, widest gap 1e9 at cycle 100
    field e: differed 1 (C odd 1), first at cycle 100, widest gap 3.4e38 at cycle 100
    field f: differed 1 (C odd 1), first at cycle 100, widest gap 2e-7 at cycle 100
    field g: differed 1 (C odd 1), first at cycle 100, widest gap 0.000001 at cycle 100
    field h: differed 1 (C odd 1), first at cycle 100, widest gap 0.123457 at cycle 100
    field i: differed 1 (C odd 1), first at cycle 100
    and 2 more, see fields.txt
    cycles: 2 (agreed 0, odd one out 2, disputed 0, unchecked 0)
    A: nothing to report
    B: nothing to report
    C: odd one out 2

    """
  with_logs(a, b, c, () => { expect replay() == CommandResult { exit_code: 1, stdout } })
}

test "only two numbers that disagree have a gap" with scenarios {
  a = "@100 x=100 y=1\n@101 x=100 y=1\n@102 x=nan y=1\n@103 x=inf y=1\n@104 x=100 y=1\n"
  b = "@100 x=99 y=1\n@101 y=1\n@102 x=nan y=1\n@103 x=100 y=3\n@104 x=100 y=5\n"
  c = "@100 x=nan y=1\n@101 x=100 y=1\n@102 x=nan y=1\n@103 x=100 y=1\n"
  file = "* within 1%\n"
  stdout = """
    cycle 100: C is the odd one out (x), see incident-00000100.txt
    cycle 101: B is the odd one out (x), see incident-00000100.txt
    cycle 103: disputed, with no odd one out (x, y), see incident-00000100.txt
    C's log ends before cycle 104
    incident-00000100.txt has 4 disagreements, up to cycle 104
    field x: differed 3 (B odd 1, C odd 1, disputed 1), first at cycle 100
    field y: differed 2 (disputed 2), first at cycle 103, widest gap 4 at cycle 104
    cycles: 5 (agreed 1, odd one out 2, disputed 2, unchecked 0)
    A: nothing to report
    B: odd one out 1
    C: odd one out 1, absent 1

    """
  with_logs(a, b, c, () => {
    expect replay_by(file) == CommandResult { exit_code: 1, stdout }
  })
}

const banner = "FSW 4.2 starting\n"

test "a start-up's banners, wrong values and reboots are skipped" with scenarios {
  b = "{banner}@96 boot=1 x=0\n@97 boot=1 x=50\n{records(98, 102)}"
  c = banner + records(95, 96) + banner + records(99, 102, "boot=2 ")
  with_logs(banner + records(94, 102), b, c, () => {
    expect replay("--from 100") == CommandResult { stdout: clean_summary(3) }
    expect verdicts() == ["100 agreed", "101 agreed", "102 agreed"]
  })
}

test "the first cycle is judged, and its incident has nothing of the start-up" with scenarios {
  log = records(98, 102)
  stdout = """
    cycle 100: C is the odd one out (x), see incident-00000100.txt
    incident-00000100.txt has 1 disagreement, up to cycle 100
    field x: differed 1 (C odd 1), first at cycle 100, widest gap 3 at cycle 100
    cycles: 3 (agreed 2, odd one out 1, disputed 0, unchecked 0)
    A: nothing to report
    B: nothing to report
    C: odd one out 1

    """
  with_logs(log, log.replace("x=99", "x=0"), log.replace("x=100", "x=103"), () => {
    expect replay("--from 100") == CommandResult { exit_code: 1, stdout }
    evidence = read_file("out/incident-00000100.txt") else ""
    expect evidence.count("@") == 9 and not evidence.contains("@9")
  })
}

test "a computer that lacks the first cycle joins, though it logged during start-up"
    with scenarios {
  stdout = """
    C has no record of the first cycle, 100
    C joined at cycle 102
    cycles: 5 (agreed 5, odd one out 0, disputed 0, unchecked 0)
    A: nothing to report
    B: nothing to report
    C: absent 2

    """
  c = records(98, 99) + records(102, 104, "boot=2 ")
  with_logs(records(98, 104), records(98, 104), c, () => {
    expect replay("--from 100") == CommandResult { exit_code: 3, stdout }
  })
}

test "a run begins at a cycle that was logged, and a start-up's fields take no rule"
    with scenarios {
  log = records(96, 97).replace("\n", " selftest=1\n") + records(103, 105)
  stdout = "unused rule at line 1: selftest\n{clean_summary(3)}"
  with_logs(log, log, log, () => {
    expect replay_by("selftest ignore\nx within 1\n", "--from 100") == CommandResult { stdout }
    expect verdicts() == ["103 agreed", "104 agreed", "105 agreed"]
  })
}

test "a count that restarts below --from after its start-up is reported" with scenarios {
  stdout = """
    C rebooted (boot 2)
    C restarted its count at 0
    C is off the bench's count, so its records are left out
    C dropped out at cycle 103
    C rejoined at cycle 106, having missed 3
    cycles: 9 (agreed 9, odd one out 0, disputed 0, unchecked 0)
    A: nothing to report
    B: nothing to report
    C: absent 3, reboots 1, count restarts 1, records off the bench's count 2

    """
  c = records(98, 102) + records(0, 1, "boot=2 ") + records(106, 108, "boot=2 ")
  with_logs(records(98, 108), records(98, 108), c, () => {
    expect replay("--from 100") == CommandResult { exit_code: 3, stdout }
  })
}

test "--from 0 skips a banner, which is reported without it" with scenarios {
  log = banner + records(0, 2)
  with_logs(log, log, log, () => {
    expect replay("--from 0") == CommandResult { stdout: clean_summary(3) }
    whole = run_command("a b c --once --out whole")
    expect whole.exit_code == 3 and whole.stdout.ends_with("C: unreadable lines 1\n")
  })
}

test "logs that never reach --from are summed up as empty ones" with scenarios {
  log = records(97, 99)
  c = banner + records(97, 98) + each("", "@100 boot=1 x=1")
  with_logs(log, log.replace("x=98", "x=0"), c, () => {
    expect replay("--from 100") == CommandResult { exit_code: 3, stdout: clean_summary(0) }
  })
}

test "a --from that's no cycle is refused before the folder is made" with scenarios {
  with_logs(records(0, 2), records(0, 2), records(0, 2), () => {
    result = replay("--from {each("1.5", "-1", "1e3", "ten", "", "9223372036854775808")}")
    expect result.exit_code == 2 and result.stdout == "" and result.stderr.contains("--from")
    expect_no_results_folder()
  })
}

test "a watch reports what happens to a file during start-up, but not to its lines" with scenarios {
  with_logs("{banner}@1 x=", "{records(1, 2)}@3 x=", "", () => {
    remove_file("c")
    process = start_command("a b c --out out --from 100")
    wait(10s)
    rename_away("a")
    for log in ["a", "b", "c"] {
      write_file(log, records(98, 99))
      wait(1s)
    }

    for log in ["a", "b", "c"] { write_file(log, records(98, 102)) }
    wait(1s)
    expect verdicts() == ["100 agreed", "101 agreed", "102 agreed"]
    expect process.stdout().lines() == [
      "C's log can't be opened yet: no such file or folder",
      "A's log was rotated",
      "B's log was cut back, and is being read from the top",
    ]
    process.signal(:int)
    expect process.wait_for_exit(1s) == 0
  })
}

// These ten cycles, with 500 fields that never change or else padded with zeros to 8 KB.
fn ten_that_end_alike(first: Int, is_wide: Bool) -> Text {
  short = records(first, first + 9)
  if not is_wide { return short + "\0".repeat(8192 - short.size) }
  short.replace("\n", List.filled_by(500, at => " ch{at.zero_pad(3)}=OK").join("") + "\n")
}

test "a log's new file is read, though it ends as the old one did" with scenarios {
  (is_wide, is_renamed) = each((true, true), (false, true), (true, false))
  start = ten_that_end_alike(100, is_wide)
  with_logs(start, start, start, () => {
    process = start_command("a b c --out out")
    for first in 110..200 by 10 {
      wait(300ms)
      next = ten_that_end_alike(first, is_wide)
      for log in ["a", "b", "c"] {
        if is_renamed { rename_away(log) }
        write_file(log, if log == "c" { next.replace("x=150", "x=999") } else { next })
      }
    }

    process.signal(:term)
    expect process.wait_for_exit(1s) == 1
    expect verdicts().size == 100
    expect verdicts().filter(line => not line.ends_with("agreed")) == ["150 odd=C fields=x"]
  })
}

test "a watch whose logs' new files never opened is summed up, as an error" with scenarios {
  log = records(0, 100)
  with_logs(log, log, log, () => {
    process = start_command("a b c --out out")
    wait(1s)
    for name in ["a", "b", "c"] {
      rename_away(name)
      on_machine(() => io.make_folders("./{name}"))
    }

    wait(1s)
    process.signal(:term)
    expect process.wait_for_exit(1s) == 2 and process.stderr().starts_with("onevote: \"./a\": ")
    expect process.stdout().contains("cycles: 101 (agreed 101,")
    expect read_file("out/fields.txt") == ""
  })
}

// What a log's name leads to.
table Target   | is_shut: Bool {
  nothing      | false
  empty_file   | false
  broken_link  | false
  folder       | true
  private_file | true
  looping_link | true
}

fn Target.put_at(self, computer: Computer) {
  paths: [Path; 3] = ["a", "b", "c"]
  path = paths[Int(computer)]
  io.remove(path)
  match self {
    :nothing => {}
    :empty_file => io.save(path, "")
    :broken_link => file_details.make_symlink("nowhere", path)
    :folder => io.make_folders(path)
    :private_file => {
      io.save("private", "")
      file_details.chmod("private", 0)
      io.rename("private", path)
    }
    :looping_link => file_details.make_symlink(path, path)
  }
}

type Targets = List<(Computer, Target, Bool)> where it.size <= 6

test "a watch is an error just when it ends with a log that's there but can't be opened" (
  changes: Targets,
) with scenarios {
  with_logs(steady, steady, steady, () => {
    process = start_command("a b c --out out")
    wait(1s)
    var is_shut = [false; 3]
    for (computer, target, is_given_time) in changes {
      on_machine(() => target.put_at(computer))
      is_shut[Int(computer)] = target.is_shut
      if is_given_time { wait(300ms) }
    }

    process.signal(:term)
    shut = Computer.all.first_where(computer => is_shut[Int(computer)])
    expect process.wait_for_exit(1s) == if shut is none { 0 } else { 2 }
    expect process.stdout().contains("{all_agreed(3)}\n")
    if shut is some(computer) {
      expect process.stderr().replace("./", "").starts_with("onevote: \"{computer.name}\": ")
    }
  })
}

test "a corrupt number that has no boot is left out, and a later wrong value is found"
    with scenarios {
  c = "{records(0, 100)}@181 x=101\n{records(102, 200).replace("x=150", "x=157")}"
  stdout = """
    C's record of cycle 181 is out of sequence, and left out
    C dropped out at cycle 101
    C rejoined at cycle 102, having missed 1
    cycle 150: C is the odd one out (x), see incident-00000150.txt
    incident-00000150.txt has 1 disagreement, up to cycle 150
    field x: differed 1 (C odd 1), first at cycle 150, widest gap 7 at cycle 150
    cycles: 201 (agreed 200, odd one out 1, disputed 0, unchecked 0)
    A: nothing to report
    B: nothing to report
    C: odd one out 1, absent 1, records out of sequence 1

    """
  with_logs(records(0, 200), records(0, 200), c, () => {
    expect replay() == CommandResult { exit_code: 1, stdout }
  })
}

test "a corrupt number is left out if the next record has the first boot, or none" with scenarios {
  start = each(
    "@100 x=100\n@105 x=101\n@102 boot=1 x=102\n",
    "@100 boot=1 x=100\n@105 boot=1 x=101\n@102 x=102\n",
  )
  expect_replay(start + records(103, 106, boot: ""), 3, [
    "C's record of cycle 105 is out of sequence, and left out",
    "C dropped out at cycle 101",
    "C rejoined at cycle 102, having missed 1",
    all_agreed(7),
    "C: absent 1, records out of sequence 1",
  ])
}

test "a stray line with just a number costs no cycle" with scenarios {
  expect_replay("{records(100, 102)}@80001234\n{records(103, 106)}", 3, [
    "C's record of cycle 80001234 is out of sequence, and left out",
    all_agreed(7),
    "C: records out of sequence 1",
  ])
}

test "a jump that has no boot is believed if a real reboot follows it" with scenarios {
  c = "{records(0, 1)}@6 x=6\n@2 boot=2 x=9\n@3 boot=2 x=10\n{records(14, 16, "boot=2 ")}"
  stdout = """
    C dropped out at cycle 2
    C rejoined at cycle 6, having missed 4
    C rebooted (boot 2)
    C restarted its count at 2
    C is off the bench's count, so its records are left out
    C dropped out at cycle 7
    C rejoined at cycle 14, having missed 7
    cycles: 17 (agreed 17, odd one out 0, disputed 0, unchecked 0)
    A: nothing to report
    B: nothing to report
    C: absent 11, reboots 1, count restarts 1, records off the bench's count 2

    """
  with_logs(records(0, 16), records(0, 16), c, () => {
    expect replay() == CommandResult { exit_code: 3, stdout }
  })
}

fn reset_during_startup() -> Text { records(0, 3) + records(0, 12, "boot=2 ") }

test "a reset of the whole bench during start-up is explained" with scenarios {
  stdout = """
    A restarted its count during start-up, and hasn't rejoined
    A is off the bench's count, so its records are left out
    B restarted its count during start-up, and hasn't rejoined
    B is off the bench's count, so its records are left out
    C restarted its count during start-up, and hasn't rejoined
    C is off the bench's count, so its records are left out
    cycles: 0 (agreed 0, odd one out 0, disputed 0, unchecked 0)
    A: records off the bench's count 3
    B: records off the bench's count 3
    C: records off the bench's count 3

    """
  log = reset_during_startup()
  with_logs(log, log, log, () => {
    expect replay("--from 10") == CommandResult { exit_code: 3, stdout }
  })
}

test "one computer's restart during start-up is explained" with scenarios {
  stdout = """
    C restarted its count during start-up, and hasn't rejoined
    C is off the bench's count, so its records are left out
    C has no record of the first cycle, 10
    cycles: 3 (agreed 3, odd one out 0, disputed 0, unchecked 0)
    A: nothing to report
    B: nothing to report
    C: absent 3, records off the bench's count 3

    """
  with_logs(records(0, 12), records(0, 12), reset_during_startup(), () => {
    expect replay("--from 10") == CommandResult { exit_code: 3, stdout }
  })
}

test "nothing is said of a restart during start-up that rejoins in time" with scenarios {
  c = records(0, 3) + records(0, 1, "boot=2 ") + records(10, 12, "boot=2 ")
  with_logs(records(0, 12), records(0, 12), c, () => {
    expect replay("--from 10") == CommandResult { stdout: clean_summary(3) }
  })
}
