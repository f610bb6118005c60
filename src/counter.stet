// Follows one computer's cycle counter, to tell which of its records carry the bench's cycle.
//
// A computer that reboots may count from 0 until it picks up the bench's cycle again. Its "cycle 7"
// is then not the others' cycle 7, and still isn't if it counts past the point where it stopped.
part proofs/counter

import ./events { Notice }
import ./record { Cycle, Record }

pub type Counter {
  boot: Text? = none,
  position: Position = :unknown,
  // A record that jumped ahead. It's held until the next one shows that its number wasn't corrupt.
  pub readonly held: Record? = none,
}
  claim if @held is some(suspect) { @position.allows_jump_to(suspect.cycle) }
  claim if @held is some(suspect) and suspect.boot is not none { suspect.boot == @boot }

type Position = unknown | in_step(Cycle) | out_of_step(OwnCount)

type OwnCount {
  stopped_at: Cycle,  // the last of the bench's cycles that it logged
  latest: Cycle,      // in its own count
  behind: i128,       // The bench is at least this far ahead, since time hasn't gone back.
  records: Int,       // how many it has logged since it stopped, each in a cycle of the bench's
}

pub type Finding = in_step(Record) | noticed(Notice)

type Move = next | jump | repeat | fall | own_count

// A count that has restarted has to land on a cycle that the bench could really be at.
spec fn Position.allows_jump_to(self, cycle: Int) -> Bool {
  match self {
    :unknown => false
    :in_step(latest) => cycle > latest + 1
    :out_of_step(own) =>
      cycle > own.latest + 1 and cycle > own.stopped_at and cycle >= own.stopped_at + own.records
  }
}

pub spec fn passes_on(findings: [Finding], entry: Record) -> Bool {
  any finding in findings { finding is :in_step(passed) and identical(passed, entry) }
}

pub fn Counter.new() -> Counter { Counter {} }

pub fn Counter.is_in_step(self) -> Bool { @position is not :out_of_step(_) }

// Takes the log's next record, and returns what can now be said about it and the one before.
pub fn Counter.add(edit self, take entry: Record) -> List<Finding> {
  // A record is only passed on if it was held, or is the log's first, or has the next cycle after
  // one that was passed on.
  claim every finding in result {
    if finding is :in_step(passed) {
      identical(old @held, some(passed))
        or (identical(passed, old entry)
          and (old @position is :unknown
            or (old @position is :in_step(latest) and passed.cycle == latest + 1)
            or (old @held is some(suspect) and passed.cycle == suspect.cycle + 1)))
    }
  }

  // Nothing else can become the held record, and so be passed on later.
  claim @held is none or identical(@held, some(old entry))

  // A record that has no boot is from the log's latest.
  claim @boot == ((old entry).boot else old @boot)

  // A count that falls is off the bench's. Only the release of a held record ends that.
  claim if old @held is none
      and (old @position).latest() is some(latest)
      and (old entry).cycle < latest {
    @position is :out_of_step(_) and @held is none
  }

  claim if old @held is none and old @position is :out_of_step(before) {
    @position is :out_of_step(own) and own.stopped_at == before.stopped_at
  }

  // A held record is only dropped if the next one, from the same boot, lands in the gap before it
  // or leaves it just one cycle. Any other fall from it is a restart. A first boot is no change.
  claim if old @held is some(suspect) and (old @position).latest() is some(latest) {
    if (old @boot is none or @boot == old @boot)
        and (latest < (old entry).cycle < suspect.cycle or (old entry).cycle == latest + 2) {
      result.has(:noticed(:misnumbered(suspect.cycle)))
        and not passes_on(result, suspect)
        and (@position is :out_of_step(_)) == (old @position is :out_of_step(_))
    } else {
      passes_on(result, suspect)
        and (@position is :out_of_step(_)) == ((old entry).cycle < suspect.cycle)
    }
  }

  // No record is left out without a notice.
  claim passes_on(result, old entry)
    or @held is not none
    or result.has(:noticed(:repeated((old entry).cycle)))
    or result.has(:noticed(:out_of_step((old entry).cycle)))

  var found = List<Finding>()
  if @held is some(suspect) and @is_contradicted(suspect, entry) {
    found.push(:noticed(:misnumbered(suspect.cycle)))
    @held = none
  }

  if @release() is some(confirmed) { found.push(:in_step(confirmed)) }
  if entry.boot is some(boot) and @boot != boot {
    if @boot is not none { found.push(:noticed(:rebooted(boot))) }
    @boot = boot
  }

  cycle = entry.cycle
  match @position.move_to(cycle) {
    :next => {
      @position = :in_step(cycle)
      found.push(:in_step(entry))
    }
    :jump => @held = entry
    :repeat => found.push(:noticed(:repeated(cycle)))
    :fall => {
      found.push(:noticed(:count_restarted(cycle)))
      found.push(:noticed(:out_of_step(cycle)))
      @position.count_alone(cycle)
    }
    :own_count => {
      found.push(:noticed(:out_of_step(cycle)))
      @position.count_alone(cycle)
    }
  }

  found
}

// Believes the held record, if there is one, and returns it.
fn Counter.release(edit self) -> Record? {
  claim identical(result, old @held) and @held is none
  claim @position == if result is some(entry) { :in_step(entry.cycle) } else { old @position }

  entry = try @held.take()
  @position = :in_step(entry.cycle)
  entry
}

// Returns true if the count went on as if the suspect had never jumped, as in 100, 4197, 102, or
// in 100, 102, 102.
fn Counter.is_contradicted(self, suspect: Record, next: Record) -> Bool {
  is_reboot = @boot is some(latest) and next.boot is some(boot) and boot != latest
  not is_reboot
    and @position.latest() is some(before)
    and (before < next.cycle < suspect.cycle or next.cycle - before == 2)
}

fn Position.latest(self) -> Cycle? {
  match self {
    :unknown => none
    :in_step(latest) => latest
    :out_of_step(own) => own.latest
  }
}

fn Position.move_to(self, cycle: Cycle) -> Move {
  // A count that has restarted never gets back in step just by counting, however high it gets.
  claim if self is :out_of_step(own) and result is :next | :jump {
    cycle > own.latest + 1 and cycle > own.stopped_at
  }

  latest = @latest() else return :next
  if cycle == latest { return :repeat }
  if cycle < latest { return :fall }
  if self is :out_of_step(own) {
    return if own.rejoins_at(cycle) { :jump } else { :own_count }
  }

  if cycle - latest == 1 { :next } else { :jump }
}

// A computer picks up the bench's cycle by a jump to beyond where it stopped. A few lost lines can
// look the same, so it has to land as far beyond as the bench has surely gone meanwhile. And once
// its own count is past that point, the jump has to make up all that it's behind.
fn OwnCount.rejoins_at(self, cycle: Cycle) -> Bool {
  jump = cycle - @latest
  jump > 1
    and cycle > @stopped_at
    and cycle - @stopped_at >= @records
    and (@latest <= @stopped_at or jump >= @behind)
}

fn Position.count_alone(edit self, cycle: Cycle) {
  var own = match self {
    :unknown => panic("a first record is taken to be in step")
    :in_step(latest) => OwnCount { stopped_at: latest, latest, behind: 0, records: 0 }
    :out_of_step(own_count) => own_count
  }

  if cycle < own.latest { own.behind += i128(own.latest) + 1 - cycle }
  own.latest = cycle
  own.records += 1
  self = :out_of_step(own)
}
