// Words the bench's events, and adds them up.
import ./align { Row }
import ./computer { Computer }
import ./differences { Differences, widest_in }
import ./events { Event, Notice, are_in_order }
import ./incidents { Recorder }
import ./pages { Pages }
import ./record { Cycle }
import ./verdicts { VerdictLine, carries_on }
import ./vote { Standard, Verdict }

const max_printed_fields = 10

pub table Outcome | exit_code: u8 {
  all_agreed      | 0
  disagreement    | 1
  incomplete      | 3  // Nothing disagreed, but not everything could be compared.
}

pub type Report {
  recorder: Recorder,
  differences: Differences = Differences.new(),
  first: Cycle? = none,
  pub readonly last: Cycle? = none,
  agreed: Count = 0,
  disputed: Count = 0,
  totals: [Totals; 3] = [Totals {}; 3],
  // Every line that has been given out for verdicts.txt, and whether any log's line was left out.
  pub readonly lines: ProofOnly<List<VerdictLine>> = proof_only([]),
  pub readonly has_left_out: ProofOnly<Bool> = proof_only(false),
}
  claim (@agreed > 0) == @lines.any(line => line.verdict is :agreed)
  claim (@disputed > 0 or @totals.any(totals => totals.blamed > 0)) == @has_disagreement()
  claim @has_left_out == @totals.any(totals => totals.has_left_out())
  claim (@first is none) == (@last is none)
  claim @first == @lines.first()?.first
  claim every computer: Computer {
    @totals[Int(computer)].judged <= @cycles_so_far()
      and (@totals[Int(computer)].judged == @cycles_so_far())
        == @lines.all(line => not line.absent.has(computer))
  }

  // Each field's counts match the verdicts.
  claim every name: Text, verdict: Verdict {
    @differences.count(name, verdict) == @lines.count(line => line.names(name, verdict))
  }

spec fn Report.has_disagreement(self) -> Bool {
  @lines.any(line => line.verdict is :odd_one_out(_) | :disputed)
}

spec fn Report.cycles_so_far(self) -> Int {
  if @first is some(first) and @last is some(last) { last - first + 1 } else { 0 }
}

type Count = Int where it >= 0

// One computer's counts.
type Totals {
  judged: Count = 0,
  blamed: Count = 0,
  reboots: Count = 0,
  count_restarts: Count = 0,
  unreadable: Count = 0,
  out_of_step: Count = 0,
  out_of_sequence: Count = 0,
  late: Count = 0,
  lags: Count = 0,
  silences: Count = 0,
}

spec fn Totals.has_left_out(self) -> Bool {
  @unreadable > 0 or @out_of_step > 0 or @out_of_sequence > 0 or @late > 0
}

pub fn Report.new(context: Size) -> Report { Report { recorder: Recorder.new(context) } }

// The last cycle that's judged, or else `previous`.
spec fn last_judged(events: [Event], previous: Cycle?) -> Cycle? {
  claim result == previous
    or any event in events { event is :judged(row, _) and result == row.cycle }

  event = events.last() else return previous
  if event is :judged(row, _) {
    row.cycle
  } else {
    last_judged(events[..events.size - 1], previous)
  }
}

// Each verdict has its line, and any other line is for cycles that nobody logged.
spec fn are_lines_for(lines: [VerdictLine], events: [Event]) -> Bool {
  (every event in events {
    if event is :judged(row, verdict) {
      any line in lines { line.is_about(row, verdict) }
    }
  })
    and every line in lines {
      line.is_gap() or any event in events {
        event is :judged(row, verdict) and line.is_about(row, verdict)
      }
    }
}

// The first line is for a cycle that some computer logged.
spec fn begin_with_a_row(lines: [VerdictLine], events: [Event]) -> Bool {
  lines.is_empty()
    or any event in events { event is :judged(row, _) and row.cycle == lines[0].first }
}

spec fn leave_a_line_out(events: [Event]) -> Bool {
  any event in events {
    event is :noticed(_, notice) and notice.is_about_a_line_left_out()
  }
}

spec fn verdicts_in(events: [Event]) -> [(Row, Verdict)] {
  events.flat_map(event => if event is :judged(row, verdict) { [(row, verdict)] } else { [] })
}

// No field's widest gap has shrunk, or is less than a gap in any of these disagreements.
spec fn Report.has_gaps_of(self, before: Report, events: [Event], standard: Standard) -> Bool {
  every name: Text {
    @differences.widest(name) >= before.differences.widest(name) and every event in events {
      if event is :judged(row, verdict) and verdict.is_disagreement() {
        @differences.widest(name) >= widest_in(row, name, standard.asks_of(name))
      }
    }
  }
}

pub fn Report.add(edit self, take events: List<Event>, standard: Standard) -> Pages {
  proved require are_in_order(events, @last, Int.max_value())
  claim carries_on(result.verdicts, old @last, @last)
    and @last == last_judged(old events, old @last)
  claim are_lines_for(result.verdicts, old events)
  claim if old @last is none { begin_with_a_row(result.verdicts, old events) }
  claim identical(@lines, old @lines + result.verdicts)
  claim @has_left_out == (old @has_left_out or leave_a_line_out(old events))
  claim @has_gaps_of(old self, old events, standard)

  // The recorder sees every row, and all the evidence that it gives is passed on.
  claim identical(@recorder.verdicts(), (old self).recorder.verdicts() + verdicts_in(old events))
  claim identical(@recorder.saved, old @recorder.saved + result.evidence)

  var pages = Pages {}
  for at, event in take events {
    // Each of the claims holds for the events so far.
    invariant carries_on(pages.verdicts, old @last, @last)
    invariant @last == last_judged((old events)[..at], old @last)
    invariant are_lines_for(pages.verdicts, (old events)[..at])
    invariant if old @last is none { begin_with_a_row(pages.verdicts, old events) }
    invariant identical(@lines, old @lines + pages.verdicts)
    invariant @has_left_out == (old @has_left_out or leave_a_line_out((old events)[..at]))
    invariant @has_gaps_of(old self, (old events)[..at], standard)
    invariant identical(
      @recorder.verdicts(),
      (old self).recorder.verdicts() + verdicts_in((old events)[..at]),
    )
    invariant identical(@recorder.saved, old @recorder.saved + pages.evidence)

    match take event {
      :judged(row, verdict) => {
        @add_verdict(row, verdict, standard, edit pages)
        @recorder.add(row, verdict, standard, edit pages)
      }
      :noticed(computer, notice) => @add_notice(computer, notice, edit pages)
    }
  }

  pages
}

fn Report.add_verdict(
  edit self,
  row: Row,
  verdict: Verdict,
  standard: Standard,
  edit pages: Pages,
) {
  proved require events.is_after(row.cycle, @last)
  spec before = (old pages).verdicts.size
  claim before < pages.verdicts.size and identical(pages.verdicts[..before], old pages.verdicts)
  claim carries_on(pages.verdicts[before..], old @last, @last) and @last == row.cycle
  claim pages.verdicts[pages.verdicts.size - 1].is_about(row, verdict)
  claim every at in before..pages.verdicts.size - 1 { pages.verdicts[at].is_gap() }
  claim if old @last is none { pages.verdicts.size == before + 1 }
  claim identical(@lines, old @lines + pages.verdicts[before..])
  claim @has_left_out == old @has_left_out
  claim identical(@recorder, old @recorder) and identical(pages.evidence, old pages.evidence)
  claim every name: Text {
    @differences.widest(name)
      == if verdict.is_disagreement() {
        max((old self).differences.widest(name), widest_in(row, name, standard.asks_of(name)))
      } else {
        (old self).differences.widest(name)
      }
  }

  if @last is some(last) and row.cycle - last > 1 {
    gap = VerdictLine.gap(last + 1, row.cycle - 1)
    pages.messages.add("no computer has a record of {gap.span()}\n")
    pages.verdicts.push(gap)
  }

  (@first, @last) = (@first else row.cycle, row.cycle)
  for computer in Computer.all {
    if row.record(computer) is not none { @totals[Int(computer)].judged += 1 }
  }

  match verdict {
    :agreed => @agreed += 1
    :odd_one_out(odd) => @totals[Int(odd)].blamed += 1
    :disputed => @disputed += 1
    :unchecked => {}
  }

  line = VerdictLine.of(row, verdict, standard)

  // The fields that the line doesn't name have no gap to add.
  proof differences.only_differences_have_gaps(row, standard)
  @differences.add(row, line, standard)
  pages.verdicts.push(line)
  @lines = proof_only(@lines + pages.verdicts[before..])
}

// A notice that can come with every line is only shown the 1st time, the 10th, the 100th and so on.
fn Report.add_notice(edit self, computer: Computer, notice: Notice, edit pages: Pages) {
  @has_left_out = proof_only(@has_left_out or notice.is_about_a_line_left_out())
  count = @totals[Int(computer)].count(notice) else 1
  if not is_power_of_ten(count) { return }
  so_far: Text = if count > 1 { " ({count} so far)" } else { "" }
  pages.messages.add("{notice.sentence(computer.label)}{so_far}\n")
}

// Adds a notice to its total. If it's of a kind that can come with every line, returns that total.
fn Totals.count(edit self, notice: Notice) -> Int? {
  match notice {
    :unreadable(_) => return increment(edit @unreadable)
    :out_of_step(_) => return increment(edit @out_of_step)
    :misnumbered(_) | :repeated(_) => return increment(edit @out_of_sequence)
    :late(_) => return increment(edit @late)
    :rebooted(_) => @reboots += 1
    :count_restarted(_) => @count_restarts += 1
    :lags(_, _) => @lags += 1
    :silent(_, _) => @silences += 1
    else => {}
  }

  none
}

fn Totals.left_out(self) -> Int { @unreadable + @out_of_step + @out_of_sequence + @late }

fn increment(edit count: Count) -> Int {
  count += 1
  count
}

fn is_power_of_ten(number: Int) -> Bool {
  var rest = number
  while rest >= 10 and rest % 10 == 0 { rest /= 10 }
  rest == 1
}

// Every cycle from the first to the last counts, even if no computer has a record of it.
fn Report.cycle_count(self) -> i128 {
  if @first is some(first) and @last is some(last) { i128(last) - first + 1 } else { 0 }
}

fn Report.blamed(self) -> Int { @totals.sum(totals => totals.blamed) }

pub fn Report.outcome(self) -> Outcome {
  claim (result is :disagreement) == @has_disagreement()

  // A run passes just when it has compared every line of all three logs, and they never differed.
  claim (result is :all_agreed)
    == (@lines.any(line => line.verdict is :agreed)
      and @lines.all(line => line.absent.is_empty())
      and not @has_disagreement()
      and not @has_left_out)

  if @blamed() + @disputed > 0 { return :disagreement }
  is_complete = @agreed > 0
    and @totals.all(totals => totals.judged == @cycle_count() and totals.left_out() == 0)
  if is_complete { :all_agreed } else { :incomplete }
}

// Returns the last of the text, which ends with a summary.
pub fn Report.finish(self, standard: Standard) -> Pages {
  claim result.verdicts.is_empty() and result.evidence.is_empty()

  fields = @differences.lines()
  var pages = Pages { fields: fields.join("") }
  @recorder.finish(edit pages)
  pages.messages.add(fields.first_items(max_printed_fields).join(""))
  if fields.size > max_printed_fields {
    pages.messages.add("and {fields.size - max_printed_fields} more, see fields.txt\n")
  }

  for rule in standard.book.unused() {
    pages.messages.add("unused rule at line {rule.line_number}: {rule.pattern}\n")
  }

  cycles = @cycle_count()
  unchecked = cycles - @agreed - @blamed() - @disputed
  pages.messages.add("cycles: {cycles} (agreed {@agreed}, odd one out {@blamed()}, ")
  pages.messages.add("disputed {@disputed}, unchecked {unchecked})\n")
  for computer in Computer.all {
    pages.messages.add("{computer.label}: {@totals[Int(computer)].summary(cycles)}\n")
  }

  pages
}

fn Totals.summary(self, cycles: i128) -> Text {
  counts: List<(Str, i128)> = [
    ("odd one out", @blamed),
    ("absent", cycles - @judged),
    ("reboots", @reboots),
    ("count restarts", @count_restarts),
    ("records off the bench's count", @out_of_step),
    ("records out of sequence", @out_of_sequence),
    ("late records", @late),
    ("unreadable lines", @unreadable),
    ("lags", @lags),
    ("silences", @silences),
  ]
  parts = counts.filter(((_, count)) => count > 0).map(((name, count)) => "{name} {count}")
  if parts.is_empty() { "nothing to report" } else { parts.join(", ") }
}
