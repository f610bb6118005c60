// Sums up how each field has differed.
import ./align { Row }
import ./computer { Computer }
import ./criterion { Criterion }
import ./number { Number }
import ./record { Cycle }
import ./verdicts { VerdictLine }
import ./vote { Standard, Verdict }

pub type Differences { tallies: Map<Text, Tally> = Map() }

// The cycles whose verdicts name one field.
type Tally { first: Cycle, odd: [Int; 3] = [0; 3], disputed: Int = 0, widest: Gap? = none }

type Gap { width: Number, cycle: Cycle }

pub fn Differences.new() -> Differences { Differences {} }

pub fn Differences.add(edit self, row: Row, line: VerdictLine, standard: Standard) {
  for name in line.fields {
    edit tally = @tallies.get_or_insert(name, Tally { first: row.cycle })
    tally.add(name, row, line.verdict, standard.criterion(name))
  }
}

fn Tally.add(edit self, name: Str, row: Row, verdict: Verdict, criterion: Criterion) {
  if verdict is :odd_one_out(odd) { @odd[Int(odd)] += 1 } else { @disputed += 1 }
  @widen(disagreement(name, row, :a, :b, criterion), row.cycle)
  @widen(disagreement(name, row, :a, :c, criterion), row.cycle)
  @widen(disagreement(name, row, :b, :c, criterion), row.cycle)
}

// The gap between two computers' values of a field, if they're numbers that disagree.
fn disagreement(name: Str, row: Row, x: Computer, y: Computer, criterion: Criterion) -> Number? {
  first = try row.record(x)?.fields.get(name)
  second = try row.record(y)?.fields.get(name)
  if criterion.accepts(first, second) { none } else { criterion.gap(first, second) }
}

// A tie goes to the earlier cycle.
fn Tally.widen(edit self, take gap: Number?, cycle: Cycle) {
  width = gap else return
  if @widest is some(widest) and width.is_at_most(widest.width) { return }
  @widest = Gap { width, cycle }
}

// A line for each field, with its ending. Those that differed most often come first.
pub fn Differences.lines(self) -> List<Text> {
  @tallies.entry_list()
    .sorted_by(field => (-field.value.total(), field.key[..]))
    .map(field => "field {field.key}: {field.value.summary()}\n")
}

fn Tally.total(self) -> Int { @odd.sum() + @disputed }

fn Tally.summary(self) -> Text {
  var counts = Computer.all.map(computer => ("{computer.label} odd", @odd[Int(computer)]))
  counts.push(("disputed", @disputed))
  parts = counts.filter(((_, count)) => count > 0).map(((name, count)) => "{name} {count}")
  text = "differed {@total()} ({parts.join(", ")}), first at cycle {@first}"
  gap = @widest else return text
  "{text}, widest gap {gap.width.rounded_text()} at cycle {gap.cycle}"
}
