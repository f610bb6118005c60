import ./helpers { bench_standard, row_of }

fn judged(cycle: Int, outputs: [Str]) -> Event {
  row = row_of(cycle, outputs)
  :judged(row, vote.judge(row, bench_standard()))
}

fn Report.tell(edit self, take found: List<Event>) -> Pages { @add(found, bench_standard()) }

test "each cycle has a line, and cycles that nobody logged share one" {
  var report = Report.new(context: 1)
  pages = report.tell([
    judged(1, ["x=1", "x=1", "x=1"]),
    judged(2, ["x=1 y=1", "x=2 y=2", "x=1 y=1"]),
    judged(4, ["x=1", "x=2", "-"]),
    judged(8, ["-", "x=2", "-"]),
  ])
  expect verdicts.verdicts_text(pages.verdicts).lines() == [
    "1 agreed",
    "2 odd=B fields=x,y",
    "3 unchecked absent=A,B,C",
    "4 disputed fields=x absent=C",
    "5-7 unchecked absent=A,B,C",
    "8 unchecked absent=A,C",
  ]
  expect report.outcome() == :disagreement
  expect report.finish(bench_standard()).messages.lines().last_items(4) == [
    "cycles: 8 (agreed 1, odd one out 1, disputed 1, unchecked 5)",
    "A: absent 5",
    "B: odd one out 1, absent 4",
    "C: absent 6",
  ]
}

test "each computer is named when it's odd, and an incident that's still open is summed up" {
  (outputs, label) = each((["x=2", "x=1", "x=1"], "A"), (["x=1", "x=1", "x=2"], "C"))
  var report = Report.new(context: 1)
  pages = report.tell([judged(7, outputs)])
  expect verdicts.verdicts_text(pages.verdicts) == "7 odd={label} fields=x\n"
  ending = report.finish(bench_standard()).messages
  expect ending.starts_with("incident-00000007.txt has 1 disagreement, up to cycle 7\n")
  expect ending.contains("{label}: odd one out 1\n")
}

test "a run only passes if all three agreed on every cycle" {
  var report = Report.new(context: 1)
  expect report.outcome() == :incomplete
  _ = report.tell([judged(0, ["", "", ""])])
  expect report.outcome() == :all_agreed
  _ = report.tell([each(judged(1, ["", "", "-"]), judged(Int.max_value(), ["", "", ""]))])
  expect report.outcome() == :incomplete
}

test "a run doesn't pass if a line of any log was left out, for any reason" {
  notice: Notice =
    each(:unreadable(:joined), :out_of_step(0), :misnumbered(9), :repeated(1), :late(0))
  var report = Report.new(context: 1)
  _ = report.tell([judged(1, ["", "", ""]), :noticed(each(Computer.all), notice)])
  expect report.outcome() == :incomplete
}

test "a notice that loses no line doesn't stop a run from passing" {
  notice: Notice = each(:lags(1, 1s), :silent(1, 5s), :rotated, :truncated, :rebooted("2"))
  var report = Report.new(context: 1)
  _ = report.tell([:noticed(:a, notice), judged(1, ["", "", ""])])
  expect report.outcome() == :all_agreed
}

test "a flood of notices is thinned out, and still counted" {
  var report = Report.new(context: 1)
  pages = report.tell(List.filled_by(150, cycle => Event.noticed(:b, :late(cycle))))
  expect pages.messages.lines() == [
    "B's record of cycle 0 came after the verdict",
    "B's record of cycle 9 came after the verdict (10 so far)",
    "B's record of cycle 99 came after the verdict (100 so far)",
  ]
  expect report.finish(bench_standard()).messages.contains("B: late records 150\n")
}

test "a computer's summary ends with how often it was said to lag, and to be silent" (
  notices: List<(Computer, Notice)>,
) {
  var report = Report.new(context: 1)
  pages = report.tell(notices.map(((computer, notice)) => Event.noticed(computer, notice)))
  ending = report.finish(bench_standard()).messages
  for computer in Computer.all {
    var expected = List<Text>()
    for (words, name) in [("lags", "lags"), ("is silent", "silences")] {
      count = pages.messages.lines().count(line => line.starts_with("{computer.label} {words}: "))
      if count > 0 { expected.push(" {name} {count}") }
      expect ending.lines()[1 + Int(computer)].contains(name) == (count > 0)
    }

    expect ending.lines()[1 + Int(computer)].ends_with(expected.join(","))
  }
}

test "ten fields are printed, and the rest are only in the file" {
  (count, more) = each((9, ""), (10, ""), (11, "and 1 more, see fields.txt\n"))
  names = "Z a a10 a2 b c d e f z é".words().list().first_items(count)
  var report = Report.new(context: 0)
  _ = report.tell([judged(7, ["", "", names.reversed().map(name => "{name}=1").join(" ")])])
  lines = names.map(name => "field {name}: differed 1 (C odd 1), first at cycle 7\n")
  pages = report.finish(bench_standard())
  expect pages.fields == lines.join("")
  incident = "incident-00000007.txt has 1 disagreement, up to cycle 7\n"
  expect pages.messages.starts_with("{incident}{lines.first_items(10).join("")}{more}cycles: ")
}
