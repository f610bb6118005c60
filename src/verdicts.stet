// The lines of verdicts.txt.
import ./align { Row }
import ./computer { Computer }
import ./record { Cycle }
import ./vote { Standard, Verdict }

// The verdict on each cycle from `first` to `last`. Only cycles that nobody logged share a line.
pub data VerdictLine {
  first: Cycle,
  last: Cycle,
  verdict: Verdict,
  fields: List<Text>,  // the ones that differ
  absent: List<Computer>,
}

// Each line begins with the cycle after the one before it.
pub spec fn is_unbroken(lines: [VerdictLine]) -> Bool {
  (every line in lines { line.first <= line.last })
    and every at in 1..lines.size { lines[at].first == lines[at - 1].last + 1 }
}

// The lines carry on from the cycle `previous`, if there was one, to the cycle `latest`.
pub spec fn carries_on(lines: [VerdictLine], previous: Cycle?, latest: Cycle?) -> Bool {
  is_unbroken(lines)
    and (if previous is some(cycle) and lines.size > 0 { lines[0].first == cycle + 1 })
    and latest == if lines.size > 0 { some(lines[lines.size - 1].last) } else { previous }
}

// So each cycle from the first to the last is on just one line.
pub proof fn each_cycle_has_one_line(lines: [VerdictLine], cycle: Int) {
  require is_unbroken(lines), lines.size > 0
  decreases lines.size
  claim lines.count(line => line.first <= cycle <= line.last)
    == if lines[0].first <= cycle <= lines[lines.size - 1].last { 1 } else { 0 }
  claim lines[0].first <= lines[lines.size - 1].last

  if lines.size > 1 { each_cycle_has_one_line(lines[..lines.size - 1], cycle) }
}

pub spec fn VerdictLine.is_about(self, row: Row, verdict: Verdict) -> Bool {
  @first == row.cycle
    and @last == row.cycle
    and @verdict == verdict
    and every computer: Computer { @absent.has(computer) == (row.record(computer) is none) }
}

pub spec fn VerdictLine.names(self, field: Text, verdict: Verdict) -> Bool {
  @verdict == verdict and @fields.has(field)
}

pub spec fn VerdictLine.is_gap(self) -> Bool {
  @verdict is :unchecked and every computer: Computer { @absent.has(computer) }
}

pub fn VerdictLine.of(row: Row, verdict: Verdict, standard: Standard) -> VerdictLine {
  claim result.is_about(row, verdict)

  fields: List<Text> = if verdict.is_disagreement() {
    vote.differing_fields(row, standard)
  } else {
    []
  }

  VerdictLine { first: row.cycle, last: row.cycle, verdict, fields, absent: row.absent() }
}

pub fn VerdictLine.gap(first: Cycle, last: Cycle) -> VerdictLine {
  claim result.is_gap() and result.first == first and result.last == last

  VerdictLine { first, last, verdict: :unchecked, fields: [], absent: copy Computer.all }
}

pub fn VerdictLine.span(self) -> Text {
  if @first == @last { "{@first}" } else { "{@first}-{@last}" }
}

pub fn verdicts_text(lines: [VerdictLine]) -> Text {
  var text = ""
  for line in lines {
    text.add(line.span())
    match line.verdict {
      :agreed => text.add(" agreed")
      :odd_one_out(odd) => text.add(" odd={odd.label}")
      :disputed => text.add(" disputed")
      :unchecked => text.add(" unchecked")
    }

    if line.verdict.is_disagreement() { text.add(" fields={line.fields.join(",")}") }
    if not line.absent.is_empty() {
      text.add(" absent={line.absent.map(each => each.label).join(",")}")
    }

    text.add("\n")
  }

  text
}
