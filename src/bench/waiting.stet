// How long a cycle waits for a log, and when that log is said to lag or to be silent.
part of bench

// Only a record that's ahead of the verdicts is a sign of life. Otherwise a counter that's stuck,
// or that started from 0 long after the others, would hold them up.
fn Bench.hear(edit self, computer: Computer, cycle: Cycle) {
  if not @aligner.has_passed(cycle) { @lane(computer).pulse.hear(@now) }
}

// Says that a copy of this log has got as far as this line, which was read before.
pub fn Bench.hear_copy(edit self, computer: Computer, line_number: Int) {
  @lane(computer).pulse.hear_copy(line_number, @now)
}

// The logs that the next cycle doesn't have to wait for.
fn Bench.excused(self) -> List<Computer> {
  claim every computer: Computer {
    if result.has(computer) { @has_stopped(computer) }
  }

  claim every computer: Computer {
    if @lane(computer).has_ended { result.has(computer) }
  }

  Computer.all.filter(computer => @lane(computer).has_ended or @can_go_on_without(computer))
}

// Even a silent log gets its full time for each cycle, so that its first flush is compared when it
// comes back, unless the others are backing up. And one log never goes on alone: it has nothing to
// be compared with, and if its numbers were wrong it would make the other two late for good.
fn Bench.can_go_on_without(self, computer: Computer) -> Bool {
  waited = @waited_for(computer) else return false
  @lane(computer).pulse.is_silent
    and (waited >= @timing.patience or Computer.all.any(other => @is_full(other)))
    and Computer.all.all(other => other == computer or not @aligner.queue(other).is_empty())
}

// How long the next cycle has waited for this log to be written to, if that's what it waits for.
fn Bench.waited_for(self, computer: Computer) -> Duration? {
  if not @lane(computer).is_read_out or not @aligner.queue(computer).is_empty() { return none }
  cycle = try @aligner.next_cycle()
  holders = Computer.all.filter(other => @aligner.queue(other).first()?.cycle == cycle)
  holders.map(holder => @now - @lane(holder).arrivals[0]).max()
}

fn Bench.check_pulses(edit self) {
  claim @keeps_its_place(old self)

  for computer in Computer.all {
    if not @lane(computer).is_read_out { continue }
    waited = @waited_for(computer)

    // A computer that has been reported as on its own count isn't also called slow or silent. The
    // others still have to go on without it.
    if @is_known_off_count(computer) {
      _ = @lane(computer).pulse.falls_silent(waited, @now, @timing)
      continue
    }

    change = @lane(computer).pulse.check(waited, @now, @timing) else continue
    if change is :caught_up {
      @notice(computer, :caught_up)
    } else if waited is some(time) and @aligner.next_cycle() is some(cycle) {
      @notice(computer, if change is :lags { :lags(cycle, time) } else { :silent(cycle, time) })
    }
  }
}
