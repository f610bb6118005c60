// Tells a record that its logger has sent again from a new one.
//
// Only a record that has a boot can be a repeat. Without that, a computer that restarted and gave
// the same outputs again would look just the same.
import ./record { Cycle, Record }

const remembered = 1000

// A log's latest records, repeats aside.
pub type Recent {
  records: Deque<Sent> = Deque(),  // oldest first
  ceiling: Cycle = 0,              // A record that's above this needs no search, and most are.
}
  claim @records.size <= remembered
  claim every sent in @records.items() { sent.cycle <= @ceiling }

// The line is only kept if it could be repeated.
pub data Sent { cycle: Cycle, line: Text? }

pub fn Recent.new() -> Recent { Recent {} }

pub spec fn Recent.latest(self) -> [Sent] { @records.items() }

pub spec fn Recent.is_repeat(self, entry: Record) -> Bool {
  entry.boot is not none
    and any sent in @latest() { sent.cycle == entry.cycle and sent.line == entry.line }
}

// Takes the log's next record, and returns false if it's a repeat.
pub fn Recent.add(edit self, entry: Record) -> Bool {
  claim result == not (old self).is_repeat(entry)
  claim @latest()
    == if result { (old @latest() + [Sent.of(entry)]).last_items(1000) } else { old @latest() }
  claim @is_repeat(entry) == (entry.boot is not none)

  if entry.boot is not none and entry.cycle <= @ceiling {
    if @records.any(sent => sent.cycle == entry.cycle and sent.line == entry.line) { return false }

    // Otherwise one corrupt number would slow the rest of the run.
    @ceiling = 0
    for sent in @records { @ceiling = max(@ceiling, sent.cycle) }
  }

  if @records.size == remembered { @records.pop_front() }
  @records.push_back(Sent.of(entry))
  @ceiling = max(@ceiling, entry.cycle)
  true
}

pub fn Sent.of(entry: Record) -> Sent {
  Sent { cycle: entry.cycle, line: if entry.boot is none { none } else { entry.line } }
}
