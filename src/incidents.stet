// Saves the cycles around each disagreement. Disagreements that are close together make one
// incident, so that a lasting fault fills one file and not thousands.
import ./align { Row }
import ./excerpts { Excerpt, headline, incident_name }
import ./pages { Pages }
import ./record { Cycle }
import ./vote { Standard, Verdict }

pub type Recorder {
  standard: Standard,
  context: Size,  // how many cycles to save on each side
  recent: Deque<(Row, Verdict)> = Deque(),
  open: Incident? = none,
}

type Incident {
  first: Cycle,
  last: Cycle,
  disagreements: Int = 0,
  quiet_cycles: Int = 0,  // since the last disagreement
  announced: List<Verdict> = [],
}

pub fn Recorder.new(take standard: Standard, context: Size) -> Recorder {
  Recorder { standard, context }
}

pub fn Recorder.add(edit self, take row: Row, verdict: Verdict, edit pages: Pages) {
  if verdict.is_disagreement() {
    @add_disagreement(row, verdict, edit pages)
  } else if edit @open is some(incident) {
    incident.quiet_cycles += 1
    if incident.quiet_cycles <= @context { incident.save(row, verdict, @standard, edit pages) }
    if incident.quiet_cycles >= @context { @close(edit pages) }
  }

  @recent.push_back((row, verdict))
  if @recent.size > @context { @recent.pop_front() }
}

fn Recorder.add_disagreement(edit self, row: Row, verdict: Verdict, edit pages: Pages) {
  var incident = @open.take() else @begin(row.cycle, edit pages)
  incident.save(row, verdict, @standard, edit pages)
  incident.last = row.cycle
  incident.disagreements += 1
  incident.quiet_cycles = 0
  if not incident.announced.has(verdict) {
    incident.announced.push(verdict)
    fields = vote.differing_fields(row, @standard).join(", ")
    name = incident_name(incident.first)
    pages.messages.add("cycle {row.cycle}: {headline(verdict)} ({fields}), see {name}\n")
  }

  @open = incident
}

fn Recorder.begin(self, first: Cycle, edit pages: Pages) -> Incident {
  incident = Incident { first, last: first }
  for (row, verdict) in @recent { incident.save(row, verdict, @standard, edit pages) }
  incident
}

// Ends the incident that's open, if there is one.
pub fn Recorder.close(edit self, edit pages: Pages) {
  incident = @open.take() else return
  count = incident.disagreements.with_noun("disagreement", "disagreements")
  pages.messages.add("{incident_name(incident.first)} has {count}, up to cycle {incident.last}\n")
}

fn Incident.save(self, row: Row, verdict: Verdict, standard: Standard, edit pages: Pages) {
  pages.evidence.push(Excerpt.of(@first, row, verdict, standard))
}
