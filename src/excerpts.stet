// What an incident's file says about one cycle.
import ./align { Row }
import ./computer { Computer }
import ./record { Cycle }
import ./vote { Standard, Verdict }

pub type Excerpt {
  pub readonly incident: Cycle,  // the first cycle that disagreed, which names the file
  pub readonly cycle: Cycle,
  pub readonly text: Text,
}

// It has the verdict, and the whole line of each computer that logged the cycle.
pub spec fn Excerpt.shows(self, row: Row, verdict: Verdict) -> Bool {
  @cycle == row.cycle and @text.contains(headline(verdict)) and every computer: Computer {
    if row.record(computer) is some(entry) { @text.contains(entry.line) }
  }
}

pub fn Excerpt.of(incident: Cycle, row: Row, verdict: Verdict, standard: Standard) -> Excerpt {
  claim result.incident == incident and result.shows(row, verdict)

  var text = "cycle {row.cycle}: {headline(verdict)}\n"
  for at, computer in Computer.all {
    invariant text.contains(headline(verdict)) and every done in Computer.all[..at] {
      if row.record(done) is some(entry) { text.contains(entry.line) }
    }

    text.add("  {computer.label}  {row.record(computer)?.line else "(no record)"}\n")
  }

  if verdict.is_disagreement() {
    for name in vote.differing_fields(row, standard) { text.add(difference(name, row, standard)) }
  }

  Excerpt { incident, cycle: row.cycle, text }
}

pub table headline(verdict: Verdict) -> Text {
  :agreed           => "agreed"
  :odd_one_out(odd) => "{odd.label} is the odd one out"
  :disputed         => "disputed, with no odd one out"
  :unchecked        => "unchecked"
}

fn difference(name: Str, row: Row, standard: Standard) -> Text {
  var text = "  !  {name}:"
  for computer in Computer.all {
    entry = row.record(computer) else continue
    text.add(" {computer.label}={entry.fields.get(name) else "(missing)"}")
  }

  if standard.options.get(name) is some(:absolute(tolerance)) {
    text.add(" (tolerance {tolerance.text})")
  } else if standard.criterion(name).bounds() is some(bounds) {
    text.add(" (within {bounds})")
  }

  text + "\n"
}

pub fn incident_name(first: Cycle) -> Text { "incident-{first.zero_pad(8)}.txt" }

// What to add to each incident's file, by its first cycle.
pub fn by_file(excerpts: [Excerpt]) -> Map<Cycle, Text> {
  claim every excerpt in excerpts {
    result.get(excerpt.incident) is some(text) and text.contains(excerpt.text)
  }

  var files = Map<Cycle, Text>()
  for excerpt in excerpts { files.get_or_insert(excerpt.incident, "").add(excerpt.text) }
  files
}
