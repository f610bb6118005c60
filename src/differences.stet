// Sums up how each field has differed.
import ./computer { Computer }
import ./record { Cycle }
import ./verdicts { VerdictLine }

pub type Differences { tallies: Map<Text, Tally> = Map() }

// The cycles whose verdicts name one field.
type Tally { first: Cycle, odd: [Int; 3] = [0; 3], disputed: Int = 0 }

pub fn Differences.new() -> Differences { Differences {} }

pub fn Differences.add(edit self, line: VerdictLine) {
  for name in line.fields {
    edit tally = @tallies.get_or_insert(name, Tally { first: line.first })
    if line.verdict is :odd_one_out(odd) { tally.odd[Int(odd)] += 1 } else { tally.disputed += 1 }
  }
}

// A line for each field, with its ending. Those that differed most often come first.
pub fn Differences.lines(self) -> List<Text> {
  @tallies.entry_list()
    .sorted_by(field => (-field.value.total(), field.key[..]))
    .map(field => "field {field.key}: {field.value.summary()}\n")
}

fn Tally.total(self) -> Int { @odd.sum() + @disputed }

fn Tally.summary(self) -> Text {
  var counts = Computer.all.map(computer => ("{computer.label} odd", @odd[Int(computer)]))
  counts.push(("disputed", @disputed))
  parts = counts.filter(((_, count)) => count > 0).map(((name, count)) => "{name} {count}")
  "differed {@total()} ({parts.join(", ")}), first at cycle {@first}"
}
