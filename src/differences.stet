// Sums up how each field has differed.
import ./align { Row }
import ./computer { Computer }
import ./criterion { Criterion }
import ./number { Number }
import ./record { Cycle }
import ./verdicts { VerdictLine }
import ./vote { Standard, Verdict }

pub type Differences { tallies: Map<Text, Tally> = Map() }

// The cycles whose verdicts name one field.
type Tally { first: Cycle, odd: [Int; 3] = [0; 3], disputed: Int = 0, widest: Gap? = none }

type Gap { width: Number, cycle: Cycle }
  claim @width.value() >= 0

pub fn Differences.new() -> Differences { Differences {} }

// How many cycles with this verdict have been counted for the field.
pub spec fn Differences.count(self, name: Text, verdict: Verdict) -> Int {
  tally = @tallies.get(name) else return 0
  match verdict {
    :odd_one_out(odd) => tally.odd[Int(odd)]
    :disputed => tally.disputed
    :agreed | :unchecked => 0
  }
}

// It's -1 if the field has no gap.
pub spec fn Differences.widest(self, name: Text) -> Int {
  claim result >= -1

  @tallies.get(name)?.width() else -1
}

spec fn Tally.width(self) -> Int { @widest?.width.value() else -1 }

// The widest gap between two of a row's numbers that disagree, or else -1.
pub spec fn widest_in(row: Row, name: Str, criterion: Criterion) -> Int {
  opaque
  max(
    gap_in(row, name, :a, :b, criterion),
    max(gap_in(row, name, :a, :c, criterion), gap_in(row, name, :b, :c, criterion)),
  )
}

spec fn gap_in(row: Row, name: Str, x: Computer, y: Computer, criterion: Criterion) -> Int {
  first = row.record(x)?.fields.get(name) else return -1
  second = row.record(y)?.fields.get(name) else return -1
  if criterion.is_met(first, second) { -1 } else { criterion.true_gap(first, second) else -1 }
}

pub proof fn only_differences_have_gaps(row: Row, standard: Standard) {
  claim every name: Text {
    widest_in(row, name, standard.asks_of(name)) == -1
      or vote.differing_fields(row, standard).has(name)
  }
}

pub fn Differences.add(edit self, row: Row, line: VerdictLine, standard: Standard) {
  proved require line.verdict.is_disagreement() or line.fields.is_empty()
  proved require every name in line.fields { line.fields.count_of(name) == 1 }
  claim every name: Text, verdict: Verdict {
    @count(name, verdict) == (old self).count(name, verdict) + Int(line.names(name, verdict))
  }

  claim every name: Text {
    @widest(name)
      == if line.fields.has(name) {
        max((old self).widest(name), widest_in(row, name, standard.asks_of(name)))
      } else {
        (old self).widest(name)
      }
  }

  for at, name in line.fields {
    invariant every each: Text, verdict: Verdict {
      @count(each, verdict)
        == (old self).count(each, verdict)
          + Int(line.names(each, verdict) and line.fields[..at].has(each))
    }

    invariant every each: Text {
      @widest(each)
        == if line.fields[..at].has(each) {
          max((old self).widest(each), widest_in(row, each, standard.asks_of(each)))
        } else {
          (old self).widest(each)
        }
    }

    edit tally = @tallies.get_or_insert(name, Tally { first: row.cycle })
    tally.add(name, row, line.verdict, standard.criterion(name))
  }
}

fn Tally.add(edit self, name: Str, row: Row, verdict: Verdict, criterion: Criterion) {
  claim @width() == max((old self).width(), widest_in(row, name, criterion))

  if verdict is :odd_one_out(odd) { @odd[Int(odd)] += 1 } else { @disputed += 1 }
  @widen(disagreement(name, row, :a, :b, criterion), row.cycle)
  @widen(disagreement(name, row, :a, :c, criterion), row.cycle)
  @widen(disagreement(name, row, :b, :c, criterion), row.cycle)
}

// The gap between two computers' values of a field, if they're numbers that disagree.
fn disagreement(name: Str, row: Row, x: Computer, y: Computer, criterion: Criterion) -> Number? {
  claim (result?.value() else -1) == gap_in(row, name, x, y, criterion)

  first = try row.record(x)?.fields.get(name)
  second = try row.record(y)?.fields.get(name)
  if criterion.accepts(first, second) { none } else { criterion.gap(first, second) }
}

// A tie goes to the earlier cycle.
fn Tally.widen(edit self, take gap: Number?, cycle: Cycle) {
  proved require (gap?.value() else 0) >= 0

  width = gap else return
  if @widest is some(widest) and width.is_at_most(widest.width) { return }
  @widest = Gap { width, cycle }
}

// A line for each field, with its ending. Those that differed most often come first.
pub fn Differences.lines(self) -> List<Text> {
  @tallies.entry_list()
    .sorted_by(field => (-field.value.total(), field.key[..]))
    .map(field => "field {field.key}: {field.value.summary()}\n")
}

fn Tally.total(self) -> Int { @odd.sum() + @disputed }

fn Tally.summary(self) -> Text {
  var counts = Computer.all.map(computer => ("{computer.label} odd", @odd[Int(computer)]))
  counts.push(("disputed", @disputed))
  parts = counts.filter(((_, count)) => count > 0).map(((name, count)) => "{name} {count}")
  text = "differed {@total()} ({parts.join(", ")}), first at cycle {@first}"
  gap = @widest else return text
  "{text}, widest gap {gap.width.rounded_text()} at cycle {gap.cycle}"
}
