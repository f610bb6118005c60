// Saves the cycles around each disagreement. Disagreements that are close together make one
// incident, so that a lasting fault fills one file and not thousands.
import ./align { Row }
import ./excerpts { Excerpt, headline, incident_name }
import ./pages { Pages }
import ./record { Cycle }
import ./vote { Standard, Verdict }

pub type Recorder {
  context: Size,  // how many cycles to save on each side
  recent: Deque<(Row, Verdict)> = Deque(),
  open: Incident? = none,
  // Every row so far, and all the evidence that has been given out.
  seen: ProofOnly<List<Seen>> = proof_only([]),
  pub readonly saved: ProofOnly<List<Excerpt>> = proof_only([]),
}
  // Each disagreement is in its incident's file, with all the rows on each side of it.
  claim every at, wrong in @seen {
    if wrong.verdict.is_disagreement() {
      every near in max(0, at - @context)..min(@seen.size, at + @context + 1) {
        @seen[near].is_saved(@saved, wrong.incident)
      }
    }
  }

  // An incident stays open for as long as any of its disagreements needs more rows.
  claim every at, wrong in @seen {
    if wrong.verdict.is_disagreement() and @seen.size - at <= @context {
      @open is some(incident)
        and incident.first == wrong.incident
        and incident.quiet_cycles < @seen.size - at
    }
  }

  // The latest rows are at hand for a new incident, and an open one has them already.
  claim @recent.size == min(@context, @seen.size)
  claim every at in 0..@recent.size {
    earlier = @seen[@seen.size - @recent.size + at]
    identical(@recent[at], (earlier.row, earlier.verdict))
      and if @open is some(incident) { earlier.is_saved(@saved, incident.first) }
  }

// A row, and if it's a disagreement, the incident that it's part of.
data Seen { row: Row, verdict: Verdict, incident: Cycle }

spec fn Seen.is_saved(self, saved: [Excerpt], incident: Cycle) -> Bool {
  any excerpt in saved {
    excerpt.incident == incident and excerpt.shows(@row, @verdict)
  }
}

type Incident {
  first: Cycle,
  last: Cycle,
  disagreements: Int = 0,
  quiet_cycles: Int = 0,  // since the last disagreement
  announced: List<Verdict> = [],
}

pub spec fn Recorder.verdicts(self) -> [(Row, Verdict)] {
  @seen.map(each => (each.row, each.verdict))
}

pub fn Recorder.new(context: Size) -> Recorder { Recorder { context } }

pub fn Recorder.add(
  edit self,
  take row: Row,
  verdict: Verdict,
  standard: Standard,
  edit pages: Pages,
) {
  spec before = (old pages).evidence.size
  claim identical(@verdicts(), (old self).verdicts() + [(old row, verdict)])
  claim before <= pages.evidence.size and identical(pages.evidence[..before], old pages.evidence)
  claim identical(@saved, old @saved + pages.evidence[before..])
  claim identical(pages.verdicts, old pages.verdicts) and @context == old @context

  if verdict.is_disagreement() and @open is none {
    @open = Incident.begin(row.cycle, @recent, standard, edit pages)
  }

  spec first = @open?.first else row.cycle
  if edit @open is some(incident) {
    if verdict.is_disagreement() {
      incident.add_disagreement(row, verdict, standard, edit pages)
    } else {
      incident.quiet_cycles += 1
      if incident.quiet_cycles <= @context { incident.save(row, verdict, standard, edit pages) }
      if incident.quiet_cycles >= @context {
        incident.sum_up(edit pages)
        @open = none
      }
    }
  }

  @seen = proof_only(@seen + [Seen { row, verdict, incident: first }])
  @saved = proof_only(@saved + pages.evidence[before..])

  // A disagreement's file now has the rows before it, whether its incident is new or was open.
  prove if verdict.is_disagreement() {
    every near in max(0, old @seen.size - @context)..@seen.size {
      @seen[near].is_saved(@saved, first)
    }
  }

  @recent.push_back((row, verdict))
  if @recent.size > @context { @recent.pop_front() }
}

// Sums up the incident that's open at the end of the run, if there is one.
pub fn Recorder.finish(self, edit pages: Pages) {
  if @open is some(incident) { incident.sum_up(edit pages) }
}

fn Incident.begin(
  first: Cycle,
  recent: Deque<(Row, Verdict)>,
  standard: Standard,
  edit pages: Pages,
) -> Incident {
  incident = Incident { first, last: first }
  for (row, verdict) in recent { incident.save(row, verdict, standard, edit pages) }
  incident
}

fn Incident.add_disagreement(
  edit self,
  row: Row,
  verdict: Verdict,
  standard: Standard,
  edit pages: Pages,
) {
  @save(row, verdict, standard, edit pages)
  @last = row.cycle
  @disagreements += 1
  @quiet_cycles = 0
  if not @announced.has(verdict) {
    @announced.push(verdict)
    fields = vote.differing_fields(row, standard).join(", ")
    name = incident_name(@first)
    pages.messages.add("cycle {row.cycle}: {headline(verdict)} ({fields}), see {name}\n")
  }
}

fn Incident.sum_up(self, edit pages: Pages) {
  count = @disagreements.with_noun("disagreement", "disagreements")
  pages.messages.add("{incident_name(@first)} has {count}, up to cycle {@last}\n")
}

fn Incident.save(self, row: Row, verdict: Verdict, standard: Standard, edit pages: Pages) {
  pages.evidence.push(Excerpt.of(@first, row, verdict, standard))
}
