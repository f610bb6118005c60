import ./helpers { bench_standard }
import ./rulebook { Rulebook }
import ./rules
import ./verdicts { VerdictLine }
import ./vote { Verdict }

fn new_bench(read_ahead: Size = default_read_ahead, from: Cycle? = none) -> Bench {
  Bench.new(bench_standard(), Timing { lag: 1s, patience: 5s }, Clock.monotonic(), read_ahead, from)
}

fn Bench.add_lines(edit self, computer: Computer, lines: Str) {
  for line in lines.split(';') { @add_line(computer, line) }
}

fn Bench.story(edit self) -> List<Text> {
  @advance().map(event => match event {
    :judged(row, :odd_one_out(odd)) => "{row.cycle} odd {odd.label}"
    :judged(row, verdict) => "{row.cycle} {verdict}"
    :noticed(computer, notice) => notice.sentence(computer.label)
  })
}

// The story of three finished logs, whose lines are separated by semicolons.
fn replay(logs: [Str], from: Cycle? = none) -> List<Text> {
  var bench = new_bench(from: from)
  for computer in Computer.all {
    bench.add_lines(computer, logs[Int(computer)])
    bench.end_log(computer)
  }

  bench.story()
}

test "a computer is followed as it joins, drops out and rejoins" {
  whole = "@1;@2;@3;@4;@5;@6"
  expect replay([whole, whole, "@2;@5"]) == [
    "C has no record of the first cycle, 1",
    "1 agreed",
    "C joined at cycle 2",
    "2 agreed",
    "C dropped out at cycle 3",
    "3 agreed",
    "4 agreed",
    "C rejoined at cycle 5, having missed 2",
    "5 agreed",
    "C's log ends before cycle 6",
    "6 agreed",
  ]
}

test "a damaged line is reported in its place, and nobody is blamed for it" {
  whole = "@1 x=10;@2 x=20;@3 x=30"
  expect replay([whole, "@1 x=10;@2 x=2@2 x=20;@3 x=31", whole]) == [
    "1 agreed",
    "B has a line that's left out, since it has an @ or a # in the middle",
    "B dropped out at cycle 2",
    "2 agreed",
    "B rejoined at cycle 3, having missed 1",
    "3 odd B",
  ]
}

test "a record that's misnumbered as the next cycle isn't compared in place of the true one" {
  whole = "@1 x=1;@2 x=2;@3 x=3;@4 x=4"
  expect replay([whole, whole, "@1 x=1;@3 x=2;@3 x=3;@4 x=4"]) == [
    "1 agreed",
    "C's record of cycle 3 is out of sequence, and left out",
    "C dropped out at cycle 2",
    "2 agreed",
    "C rejoined at cycle 3, having missed 1",
    "3 agreed",
    "4 agreed",
  ]
}

test "a log is only read so far ahead of the others" {
  var bench = new_bench(read_ahead: 100)
  bench.add_lines(:a, "@1;@2")
  expect not bench.wants_lines(:a) and bench.wants_lines(:b)
  bench.add_lines(:b, "@1")
  bench.add_lines(:c, "@1")
  expect bench.story() == ["1 agreed"] and bench.wants_lines(:a)
}

test "a flood of damaged lines counts toward the read-ahead, until it's reported" {
  var bench = new_bench(read_ahead: 100)
  bench.add_lines(:a, "noise;noise")
  expect not bench.wants_lines(:a)
  expect bench.story().size == 2 and bench.wants_lines(:a)
}

test "a computer is followed through a reboot, and its own count isn't compared" {
  whole = "@1 x=1;@2 x=2;@3 x=3;@4 x=4;@5 x=5;@6 x=6"
  rebooting = "@1 boot=1 x=1;@0 boot=2 x=0;@1 boot=2 x=0;@2 boot=2 x=0;@5 boot=2 x=5;@6 boot=2 x=0"
  expect replay([rebooting, whole, whole]).filter(line => not line.contains("left out")) == [
    "1 agreed",
    "A rebooted (boot 2)",
    "A restarted its count at 0",
    "A dropped out at cycle 2",
    "2 agreed",
    "3 agreed",
    "4 agreed",
    "A rejoined at cycle 5, having missed 3",
    "5 agreed",
    "6 odd A",
  ]
}

// Lets time pass, and then finds these lines at the ends of the logs.
fn Bench.after(edit self, time: Duration, a: Str = "", b: Str = "", c: Str = "") -> List<Text> {
  @begin_turn(@now + time)
  for computer in Computer.all {
    @add_lines(computer, [a, b, c][Int(computer)])
    @reach_end(computer)
  }

  @story()
}

test "a slow log lags, and is compared when it flushes" {
  var bench = new_bench()
  expect bench.after(1h, "@1;@2", "@1;@2").is_empty()
  expect bench.after(1s) == ["C lags: cycle 1 has waited 1.0s for it"]
  expect bench.after(3s, c: "@1;@2") == ["1 agreed", "2 agreed"]
  expect bench.after(5s) == ["C has caught up"]
}

test "a cycle's wait begins with the first record of it" {
  var bench = new_bench()
  _ = bench.after(0s, "@1")
  _ = bench.after(500ms, b: "@1")
  expect bench.after(500ms) == ["C lags: cycle 1 has waited 1.0s for it"]
}

test "a computer that's on its own count isn't also called slow or silent" {
  var bench = new_bench()
  _ = bench.after(0s, "@8;@9", "@8;@9", "@8;@0")
  expect bench.after(5s) == ["C dropped out at cycle 9", "9 agreed"]
  _ = bench.after(0s, "@10;@11", "@10;@11")
  expect bench.after(2s, c: "@11").is_empty()
}

test "a log that lags after its computer has been on its own count is reported" {
  var bench = new_bench()
  _ = bench.after(0s, "@8;@9", "@8;@9", "@8;@0")
  _ = bench.after(2s, "@10;@11;@12", "@10;@11;@12", "@1")
  expect bench.after(0s, "@13", "@13", "@11;@12").last() == "12 agreed"
  expect bench.after(2s) == ["C lags: cycle 13 has waited 2.0s for it"]
}

test "a log that keeps coming is waited for, however far behind it is" {
  var bench = new_bench()
  _ = bench.after(0s, "@1;@2;@3;@4", "@1;@2;@3;@4")
  for cycle in 1..=4 {
    expect bench.after(4s, c: "@{cycle}").first() == "{cycle} agreed"
  }
}

test "the other two go on without a silent log, and its late records accuse nobody" {
  var bench = new_bench()
  _ = bench.after(0s, "@1;@2", "@1;@2", "@1")
  _ = bench.after(4s, "@3", "@3")
  expect bench.after(1s)
    == ["C is silent: cycle 2 has waited 5.0s for it", "C dropped out at cycle 2", "2 agreed"]
  expect bench.after(1s, c: "@2 x=9;@3") == [
    "C's record of cycle 2 came after the verdict",
    "C rejoined at cycle 3, having missed 1",
    "3 agreed",
  ]
}

test "a log that hasn't been read to its end isn't silent" {
  var bench = new_bench()
  _ = bench.after(0s, "@1", "@1")
  bench.begin_turn(bench.now + 1h)
  expect bench.story().is_empty()
}

test "one log can't run ahead of two that are silent" {
  var bench = new_bench()
  _ = bench.after(0s, "@1", "@1", "@1;@900;@901")
  expect bench.after(1h).map(line => line.first_bytes(11)) == ["A is silent", "B is silent"]
  expect bench.after(1s, "@2", "@2") == ["C dropped out at cycle 2", "2 agreed"]
}

test "a backlog doesn't wait again for a log that's known to be silent" {
  var bench = new_bench(read_ahead: 100)
  _ = bench.after(0s, "@1", "@1")
  _ = bench.after(5s)
  expect bench.after(0s, "@2;@3;@4", "@2;@3;@4") == ["2 agreed", "3 agreed"]
}

test "a record after a gap is compared even if no other follows it" {
  var bench = new_bench()
  _ = bench.after(0s, "@1;@2;@3", "@1;@2;@3", "@1;@3 x=9")
  expect bench.after(5s).last() == "3 odd C"
}

test "a computer isn't lost for good when its log pauses just after a corrupt number" {
  var bench = new_bench()
  _ = bench.after(0s, "@1;@2", "@1;@2", "@1;@4098")
  _ = bench.after(5s)
  expect bench.after(1s, "@3;@4", "@3;@4", "@3;@4 x=9") == [
    "C's record of cycle 4098 is out of sequence, and left out",
    "C rejoined at cycle 3, having missed 1",
    "3 agreed",
    "4 odd C",
  ]
}

test "a computer that's stuck, or on its own count, doesn't hold up the others" {
  var bench = new_bench()
  _ = bench.after(0s, "@8;@9", "@8;@9", "@8")
  (first, second) = each(("@0", "@1"), ("@8", "@8"))
  _ = bench.after(4s, c: first)
  expect bench.after(1s, c: second).last_items(2) == ["C dropped out at cycle 9", "9 agreed"]
}

test "a computer that starts from 0 long after the others doesn't hold them up" {
  var bench = new_bench()
  _ = bench.after(0s, "@900", "@900")
  _ = bench.after(5s, "@901", "@901")
  _ = bench.after(4s, c: "@0")
  expect bench.after(1s, c: "@1") == ["C's record of cycle 1 came after the verdict", "901 agreed"]
}

test "a log that's copied again and again, with no new record, doesn't hold up the others" {
  var bench = new_bench(), story = bench.after(0s, "@1;@2", "@1;@2", "@1")
  for copies in 1..=6 {
    for line_number in 1..=copies { bench.hear_copy(:c, line_number) }
    story.append(bench.after(1s))
  }

  expect story.last() == "2 agreed"
}

type Habit = flushes | buffers | counts_alone

test "whatever came before, the last word on a log says whether it lags" (
  history: List<(Habit, Few)>,
) {
  var bench = new_bench(), story = bench.after(0s, "@1000", "@1000", "@1000")
  var cycle = 1000, own_count = 0, buffer = ""
  for (habit, seconds) in history + [(:flushes, 0), (:flushes, 0), (:buffers, 0), (:buffers, 2)] {
    cycle += 1
    buffer.add("@{if habit is :counts_alone { own_count } else { cycle }};")
    own_count = if habit is :counts_alone { own_count + 1 } else { 0 }
    flushed: Text = if habit is :buffers { "" } else { replace(edit buffer, "") }
    story.append(bench.after(1s * seconds, "@{cycle}", "@{cycle}", flushed))
  }

  expect says_c_lags(story)
  story.append(bench.after(0s, c: buffer) + bench.after(5s))
  expect not says_c_lags(story)
}

fn says_c_lags(story: [Text]) -> Bool {
  var lags = false
  for line in story {
    if line == "C has caught up" { expect replace(edit lags, false) }
    if line.starts_with("C lags") or line.starts_with("C is silent") { lags = true }
  }

  lags
}

// This is a model of a whole bench. `play` feeds it in as logs that flush at any time, and
// `true_verdict` works out each verdict from what the computers really did in that cycle.

// The outputs are 0.1 apart, which is the tolerance.
type Act = low | middle | high | down | torn | counts_alone
type Tick { a: Act, b: Act, c: Act }
type Flush { computer: Computer, lines: Few, pause_seconds: Few }
type Few = Int where 0 <= it <= 6

const first_cycle = 1000

fn Tick.act(self, computer: Computer) -> Act { [@a, @b, @c][Int(computer)] }

table tenths(act: Act) -> Int? {
  :low                            => 0
  :middle                         => 1
  :high                           => 2
  :down or :torn or :counts_alone => none
}

fn log_of(ticks: [Tick], computer: Computer) -> Deque<Text> {
  var lines = Deque<Text>(), own_count = 0
  for at, tick in ticks {
    (cycle, act) = (first_cycle + at, tick.act(computer))
    if tenths(act) is some(digit) { lines.push_back("@{cycle} pitch={cycle}.{digit}") }
    if act is :torn { lines.push_back("@{cycle} pitch=1@{cycle}") }
    if act is :counts_alone { lines.push_back("@{own_count} pitch=0") }
    own_count = if act is :counts_alone { own_count + 1 } else { 0 }
  }

  lines
}

fn true_verdict(tick: Tick, present: [Computer]) -> Verdict {
  values = present.map(computer => tenths(tick.act(computer)) else panic("it has no record"))
  if values.size < 2 { return :unchecked }
  if values.all(x => values.all(y => (x - y).abs() <= 1)) { return :agreed }
  for at, value in values {
    others = values[..at] + values[at + 1..]
    if others.size == 2 and (others[0] - others[1]).abs() <= 1 {
      if others.all(other => (other - value).abs() > 1) { return :odd_one_out(present[at]) }
    }
  }

  :disputed
}

fn play(
  take logs: List<Deque<Text>>,
  flushes: [Flush],
  patience: Duration,
  read_ahead: Size,
  from: Cycle? = none,
) -> List<Event> {
  timing = Timing { lag: 1s, patience }
  var bench = Bench.new(bench_standard(), timing, Clock.monotonic(), read_ahead, from)
  var found = List<Event>()
  for flush in flushes {
    bench.begin_turn(bench.now + 1s * flush.pause_seconds)
    for _ in 0..flush.lines {
      bench.add_line(flush.computer, logs[Int(flush.computer)].pop_front() else break)
    }

    for computer in Computer.all { bench.reach_end(computer) }
    found.append(bench.advance())
  }

  for computer in Computer.all {
    for line in logs[Int(computer)] { bench.add_line(computer, line) }
    bench.end_log(computer)
  }

  found.append(bench.advance())

  // Anything left over would build up, until a log was no longer read.
  expect bench.lanes.all(lane => {
    lane.waiting_bytes == 0 and lane.arrivals.is_empty() and lane.notices.is_empty()
  })

  found
}

test "however the logs flush, each cycle gets its true verdict, once" (
  later_ticks: List<Tick>,
  flushes: List<Flush>,
  is_patient: Bool,
  is_cramped: Bool,
  startup_cycles: Few,
) {
  // A log's first record is all that says what the bench's count is.
  ticks = [Tick { a: :low, b: :low, c: :low }] + later_ticks
  var judged = List<Int>(), late = Set<(Int, Computer)>(), compared = Set<(Int, Computer)>()
  read_ahead = if is_cramped { 150 } else { default_read_ahead }
  logs = Computer.all.map(computer => log_of(ticks, computer))
  from: Cycle? = each(none, some(first_cycle + startup_cycles))
  for event in play(logs, flushes, if is_patient { forever } else { 5s }, read_ahead, from) {
    if event is :noticed(computer, :late(cycle)) { late.add((cycle, computer)) }
    :judged(row, verdict) = event else continue
    present = Computer.all.filter(computer => row.record(computer) is not none)
    expect verdict == true_verdict(ticks[row.cycle - first_cycle], present)
    judged.push(row.cycle)
    for computer in present { compared.add((row.cycle, computer)) }
  }

  expect every at in 1..judged.size { judged[at - 1] < judged[at] }

  // Each true record was compared, or else was reported as late, which takes running out of time.
  // One from before `from` was neither.
  expect not is_patient or late.is_empty()
  for at, tick in ticks {
    for computer in Computer.all {
      key = (first_cycle + at, computer)
      expect Int(compared.has(key)) + Int(late.has(key))
        == Int(tenths(tick.act(computer)) is not none and first_cycle + at >= (from else 0))
    }
  }
}

// C's third record has the number `corrupt`, and its first flush ends there.
test "however the logs flush, a corrupt number doesn't cost the records after it" (
  flushes: List<Flush>,
  corrupt: Cycle,
) {
  logs = Computer.all.map(computer => {
    var lines = Deque<Text>()
    for cycle in 1..=12 {
      lines.push_back("@{if computer is :c and cycle == 3 { corrupt } else { cycle }} x={cycle}")
    }

    lines
  })

  first = [Flush { computer: :c, lines: 3, pause_seconds: 0 }]
  var late = Set<Int>(), compared = Set<Int>()
  for event in play(logs, first + flushes, 5s, default_read_ahead) {
    match event {
      :noticed(:c, :late(cycle)) => late.add(cycle)
      :noticed(_, :count_restarted(cycle)) => expect cycle == corrupt
      :noticed(_, _) => {}
      :judged(row, verdict) => {
        // The record itself is compared if the others get to its cycle during the pause.
        expect row.cycle <= 12 and (not verdict.is_disagreement() or row.cycle == corrupt)
        if row.record(:c) is not none { compared.add(row.cycle) }
      }
    }
  }

  expect every cycle in 4..=12 { compared.has(cycle) or late.has(cycle) }
}

test "whichever records have a boot, a corrupt number blames nobody, and hides no wrong value" (
  has_boot: [Bool; 6],
  corrupt: Few,
) {
  at = each(1..=3)
  whole = List.filled_by(6, cycle => "@{cycle} x={cycle}").join(";")
  c = List.filled_by(6, cycle => {
    number = if cycle == at { corrupt } else { cycle }
    "@{number} x={if cycle == 5 { 9 } else { cycle }}{" boot=1".repeat(Int(has_boot[cycle]))}"
  })

  expect replay([whole, whole, c.join(";")]).filter(line => not line.starts_with("C"))
    == ["0 agreed", "1 agreed", "2 agreed", "3 agreed", "4 agreed", "5 odd C"]
}

// One of C's records, after a pause. `resends` says how far back each line is that's sent after it.
type Delivery { pause_seconds: Few, cycle: Few, boot: Bool, is_wrong: Bool, resends: List<Few> }

// C's count may jump, fall, stick or reboot at any record.
test "whatever a log holds, the lines that it sends again are reported and change nothing else" (
  deliveries: List<Delivery>,
) {
  var plain = new_bench(), resending = new_bench()
  var sent = List<Text>(), unreported = 0
  for cycle, delivery in deliveries {
    (pause, healthy) = (1s * delivery.pause_seconds, "@{cycle} x=false")
    line = "@{cycle / 2 + delivery.cycle} boot={delivery.boot} x={delivery.is_wrong}"
    sent.push(line)
    again = delivery.resends.filter_map(back => sent.get(sent.size - 1 - back))
    unreported += again.size
    unreported -= extra_repeats(
      plain.after(pause, healthy, healthy, line) + plain.after(pause),
      resending.after(pause, healthy, healthy, line) + resending.after(pause, c: again.join(";")),
    )
  }

  for computer in Computer.all {
    plain.end_log(computer)
    resending.end_log(computer)
  }

  expect extra_repeats(plain.story(), resending.story()) == unreported
}

// The stories have to be the same in all else.
fn extra_repeats(plain: [Text], resending: [Text]) -> Int {
  expect resending.filter(line => not line.contains("repeat"))
    == plain.filter(line => not line.contains("repeat"))
  resending.size - plain.size
}

test "a repeat is of one of the last 1,000 records, which repeats don't count toward" {
  // The records in between count whether or not they have a boot.
  (last, boot) = (each(1000, 1001), each(" boot=1", ""))
  between = List.filled_by(last - 1, at => "@{at + 2}{boot}").join(";")
  log = "@1 boot=1;@1 boot=1;{between};@1 boot=1"
  expect replay(["", "", log]).has("C restarted its count at 1") == (last > 1000)
}

test "a log is said to end just when its last record is on the bench's count" (acts: List<Act>) {
  ticks = ([Act.low] + acts + [Act.down]).map(c => Tick { a: :low, b: :low, c })
  logs = Computer.all.map(computer => log_of(ticks, computer).into_list().join(";"))
  story = replay([logs[0], logs[1], logs[2]])
  last = ticks.find_last_where(tick => tenths(tick.c) is not none) else panic("the first is one")
  missed = first_cycle + last + 1
  goes_on = ticks[last..].any(tick => tick.c is :counts_alone)
  expect story.has("C dropped out at cycle {missed}") == goes_on
  expect story.has("C's log ends before cycle {missed}") == not goes_on
}

test "a record that comes after its verdict takes no rule" {
  var bench = new_bench()
  bench.standard.book = Rulebook.new(rules.parse("y ignore"))
  _ = bench.after(0s, "@1", "@1")
  _ = bench.after(5s)
  expect bench.after(0s, c: "@1 y=1") == ["C's record of cycle 1 came after the verdict"]
  expect bench.standard.book.unused().size == 1
}

// The story from cycle 5 on, of this log of C's beside two healthy ones that end at cycle 6.
fn replay_from_5(c: Str) -> List<Text> {
  whole = "@3 x=3;@4 x=4;@5 x=5;@6 x=6"
  replay([whole, whole, c], from: 5)
}

test "nothing is said of a start-up, and the record that ends it is no reboot" {
  startup = each(
    "@4 boot=1",
    "@1 boot=1;noise",
    "@1;@3",
    "@3 boot=1;@4 boot=1;@3 boot=1",
    "@4;@4",
    "@2 boot=0;@0 boot=1;@1 boot=1",
    "@2;@6 x=3;@4;noise",
  )
  expect replay_from_5("{startup};@5 boot=2 x=5;@6 boot=2 x=6") == ["5 agreed", "6 agreed"]
}

test "all is reported after the record that ends a start-up, even while that's held" {
  story = replay_from_5("@{each(1, 4)} boot=1;@5 boot=1 x=5;noise;@6 boot=2 x=6")
  expect story.filter(line => line.starts_with("C")) == [
    "C has a line that's left out, since it doesn't begin with @ and a cycle number",
    "C rebooted (boot 2)",
  ]
}

test "a start-up's line that's sent again later is a repeat, and no restart" {
  expect replay_from_5("@4 boot=1 x=4;@5 boot=1 x=5;@4 boot=1 x=4;@6 boot=1 x=0")
    == ["5 agreed", "C logged cycle 4 again, and the repeat is left out", "6 odd C"]
}

test "a count that restarted during start-up isn't compared just because it gets far enough" {
  expect replay_from_5("@3;@0;@1;@2;@3;@4;@5 x=9") == [
    "C restarted its count during start-up, and hasn't rejoined",
    "C is off the bench's count, so its records are left out",
    "C has no record of the first cycle, 5",
    "5 agreed",
    "6 agreed",
  ]
}

test "whatever a log holds, one restart is told just before it's first off the bench's count" (
  cycles: List<Few>,
  from: Few,
) {
  story = replay(["", "", cycles.map(cycle => "@{cycle}").join(";")], from: from)
  first = story.find_where(line => line.starts_with("C is off the bench's count"))
  expect story.find_where(line => line.starts_with("C restarted")) == first.map(at => at - 1)
  expect not story[(first else 0)..].any(line => line.contains("during start-up"))
}

test "a log that ends during its start-up is like an empty one" {
  expect replay_from_5(each("@3;@4", "@1;@4", "@3;@0", "noise")) == replay_from_5("")
}

// Each computer's count may jump, fall, stick or reboot at any record. `none` is a damaged line.
test "whatever the logs hold, skipping the start-up only takes away the earlier verdicts" (
  lines: List<(Computer, (Few, Bool, Bool)?)>,
  from: Few,
) {
  var whole = new_bench(), skipping = new_bench(from: from)
  for (computer, entry) in lines {
    line: Text = if entry is some((cycle, boot, x)) {
      "@{cycle} boot={boot} x={x}"
    } else {
      "noise"
    }

    whole.add_line(computer, line)
    skipping.add_line(computer, line)
  }

  expect skipping.final_verdicts() == whole.final_verdicts().filter(line => line.first >= from)
}

fn Bench.final_verdicts(edit self) -> List<VerdictLine> {
  for computer in Computer.all { @end_log(computer) }
  @advance().filter_map(event => {
    if event is :judged(row, verdict) {
      some(VerdictLine.of(row, verdict, @standard))
    } else {
      none
    }
  })
}

test "no log lags or is silent for a cycle of the start-up" {
  var bench = new_bench(from: 5)
  expect bench.after(0s, "@3;@4", "@3;@4").is_empty() and bench.after(1h).is_empty()
  expect bench.after(0s, "@5", "@5").is_empty()
  expect bench.after(500ms, c: "@5") == ["5 agreed"] and bench.after(1h).is_empty()
}

test "a log that's still giving its start-up lags, and is waited for" {
  var bench = new_bench(from: 5), story = bench.after(0s, "@5", "@5")
  for cycle in 1..=5 { story.append(bench.after(4s, c: "@{cycle}")) }
  expect story == ["C lags: cycle 5 has waited 4.0s for it", "5 agreed"]
}

test "the other two go on without a log that's stuck in its start-up" {
  var bench = new_bench(from: 9)
  (first, next) = each(("@4", ""), ("@1;@4", ""), ("@4", "noise"), ("@4", "@4"), ("@4", "@0"))
  _ = bench.after(0s, "@9", "@9", first)
  expect bench.after(4s, c: next) == ["C lags: cycle 9 has waited 4.0s for it"]
  expect bench.after(1s) == [
    "C is silent: cycle 9 has waited 5.0s for it",
    "C has no record of the first cycle, 9",
    "9 agreed",
  ]
}

test "a start-up that comes after the first verdict isn't late, and holds nobody up" {
  var bench = new_bench(from: 5)
  _ = bench.after(0s, "@5", "@5")
  _ = bench.after(5s, "@6", "@6")
  expect bench.after(5s, c: "noise;@3;@4") == ["6 agreed"]
  expect bench.after(0s, c: "@5") == ["C's record of cycle 5 came after the verdict"]
}
