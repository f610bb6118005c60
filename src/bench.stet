// Takes the three logs' lines as they come, and gives each cycle its verdict. It uses no files and
// is told the time. Each turn is `begin_turn`, then what was read from the logs, then `advance`.
part bench/lines, bench/notices, bench/startup, bench/waiting, proofs/bench

import ./align { Aligner, Row }
import ./attendance { Attendance }
import ./computer { Computer }
import ./counter { Counter, Finding, passes_on }
import ./events { Event, Notice, are_from, are_in_order, are_voted_on }
import ./pulse { Pulse, Timing }
import ./record { Cycle, Record }
import ./repeats { Recent }
import ./vote { Standard }

// How far one log is read ahead of the others. The rest of it waits on the disk.
pub const default_read_ahead = 8 << 20

// What each waiting record or notice counts for, on top of its line's bytes.
const item_weight = 64

fn weight(entry: Record) -> Int { item_weight + entry.line.size }

pub type Bench {
  pub readonly standard: Standard,
  pub readonly from: Cycle,  // where the test proper begins
  timing: Timing,
  read_ahead: Size,
  now: MonotonicTime,
  aligner: Aligner,
  lanes: [Lane; 3],
}
  claim every lane in @lanes {
    if lane.pulse.is_silent { lane.pulse.is_quiet(@now, @timing) }
  }

  claim every computer: Computer {
    every entry in @aligner.waiting(computer) { entry.cycle >= @from }
  }

  // A start-up that's over never comes back, even if the count restarts.
  claim every method except [lane] {
    every at, lane in old @lanes {
      if lane.is_past_startup { @lanes[at].is_past_startup }
    }
  }

// What's known about one computer.
type Lane {
  pulse: Pulse,
  is_past_startup: Bool,  // Ask `Bench.startup`, which also knows when that's in doubt.
  recent: Recent = Recent.new(),
  counter: Counter = Counter.new(),
  lined_up_early: Cycle? = none,  // the counter's held record, if the aligner already has it
  arrivals: Deque<MonotonicTime> = Deque(),  // when each of its waiting records was read
  notices: Deque<WaitingNotice> = Deque(),
  waiting_bytes: Int = 0,
  attendance: Attendance = Attendance.new(),
  is_read_out: Bool = false,  // whether this turn reached the end of what can be read
  has_ended: Bool = false,
}

// With `from`, each log's start-up is skipped: all before its first record of that cycle or later.
pub fn Bench.new(
  take standard: Standard,
  timing: Timing,
  now: MonotonicTime,
  read_ahead: Size = default_read_ahead,
  from: Cycle? = none,
) -> Bench {
  claim result.from == (from else 0)
  claim every lane in result.lanes { lane.is_past_startup == (from is none) }

  lane = Lane { pulse: Pulse.new(now), is_past_startup: from is none }
  Bench {
    standard,
    from: from else 0,
    timing,
    read_ahead,
    now,
    aligner: Aligner.new(),
    lanes: [lane, lane, lane],
  }
}

// Take `now` before reading, so that a log is never found silent for a time that it wasn't read.
pub fn Bench.begin_turn(edit self, now: MonotonicTime) {
  require now >= @now

  @now = now
  for edit lane in @lanes { lane.is_read_out = false }
}

fn Bench.lane(self, computer: Computer) -> edit Lane { @lanes[Int(computer)] }

pub fn Bench.wants_lines(self, computer: Computer) -> Bool {
  lane = @lane(computer)
  not lane.has_ended and not lane.is_read_out and not @is_full(computer)
}

fn Bench.is_full(self, computer: Computer) -> Bool { @lane(computer).waiting_bytes > @read_ahead }

// Says that all of this log that can be read for now has been.
pub fn Bench.reach_end(edit self, computer: Computer) {
  @lane(computer).is_read_out = true

  // A held record may be the last that a failing computer wrote, so it can't wait for ever. But
  // until another log gets to its cycle, it would only get in the way of its own log's next ones.
  cycle = @lane(computer).counter.held?.cycle else return
  is_reached =
    Computer.all.any(other => other != computer and @newest(other) is some(at) and at >= cycle)
  if is_reached and @lane(computer).pulse.is_quiet(@now, @timing) { @line_up_held(computer) }
}

// Says that no more of this log will be read, so that no cycle waits for it.
pub fn Bench.end_log(edit self, computer: Computer) {
  @line_up_held(computer)
  @lane(computer).has_ended = true
}

// The same, for a log whose rest can't be read. A held record isn't believed, since the rest might
// have shown that its number was corrupt.
pub fn Bench.abandon_log(edit self, computer: Computer) { @lane(computer).has_ended = true }

pub fn Bench.have_all_logs_ended(self) -> Bool {
  claim result == every computer: Computer { @lane(computer).has_ended }

  @lanes.all(lane => lane.has_ended)
}

// The latest cycle that has had its verdict.
pub spec fn Bench.last_judged(self) -> Cycle? { @aligner.last }

// Either no more of the log will be read, or this turn has reached its end, and it has given no
// record for as long as the patience.
spec fn Bench.has_stopped(self, computer: Computer) -> Bool {
  lane = @lanes[Int(computer)]
  lane.has_ended or (lane.is_read_out and lane.pulse.is_quiet(@now, @timing))
}

// A computer is only absent from a row if its log has gone past that cycle, or has stopped.
spec fn Bench.waits_for_slow_logs(self, found: [Event]) -> Bool {
  every event in found {
    every computer: Computer {
      if event is :judged(row, _) and row.record(computer) is none {
        @has_stopped(computer)
          or (@aligner.waiting(computer).last() is some(latest) and latest.cycle > row.cycle)
      }
    }
  }
}

// Each record that was waiting has been judged, under its own computer, or is still waiting.
spec fn Bench.loses_no_record(self, before: Bench, found: [Event]) -> Bool {
  every computer: Computer {
    identical(
      before.aligner.waiting(computer),
      records_of(found, computer) + @aligner.waiting(computer),
    )
  }
}

spec fn records_of(found: [Event], computer: Computer) -> [Record] {
  found.flat_map(event => {
    if event is :judged(row, _) and row.record(computer) is some(entry) { [entry] } else { [] }
  })
}

// Judges every cycle that's ready.
pub fn Bench.advance(edit self) -> List<Event> {
  claim are_in_order(result, old @last_judged(), @last_judged())
  claim are_voted_on(result, @standard)
  claim are_from(result, @from)
  claim (old self).waits_for_slow_logs(result)
  claim @loses_no_record(old self, result)

  // Records are only left waiting for a log that has yet to end.
  claim if any computer: Computer { not @aligner.waiting(computer).is_empty() } {
    any computer: Computer {
      @aligner.waiting(computer).is_empty() and not @lane(computer).has_ended
    }
  }

  var found = List<Event>()
  loop {
    invariant are_in_order(found, old @last_judged(), @last_judged())
    invariant are_voted_on(found, @standard)
    invariant are_from(found, @from)
    invariant (old self).waits_for_slow_logs(found) and @loses_no_record(old self, found)
    invariant every computer: Computer {
      @has_stopped(computer) == (old self).has_stopped(computer)
    }

    @check_pulses()
    spec earlier = found
    @release_notices(edit found)
    proof notices_hold_no_records(earlier, found)
    row = @aligner.next_row(@excused()) else return found
    spec before_row = found
    @take_attendance(row, edit found)
    proof notices_hold_no_records(before_row, found)
    verdict = vote.judge(row, @standard)
    proof row_adds_its_records(found, row, verdict)
    found.push(:judged(row, verdict))
  }
}

// Notes who is in this row, whose records are no longer waiting.
fn Bench.take_attendance(edit self, row: Row, edit found: List<Event>) {
  claim @keeps_its_place(old self)
  claim only_adds_notices(old found, found)

  for computer in Computer.all {
    edit lane = @lane(computer)
    change = if row.record(computer) is some(entry) {
      lane.waiting_bytes -= weight(entry)
      lane.arrivals.pop_front()
      lane.attendance.mark_present(row.cycle)
    } else {
      has_log_ended = @has_ended_on_count(computer)
      @lane(computer).attendance.mark_absent(row.cycle, has_log_ended)
    }

    if change is some(notice) { found.push(:noticed(computer, notice)) }
  }
}

// Whether a log has no more records, and stopped on the bench's count. A jump back to that count is
// believed if it's the log's last record.
fn Bench.has_ended_on_count(self, computer: Computer) -> Bool {
  lane = @lane(computer)
  lane.has_ended
    and @aligner.queue(computer).is_empty()
    and (not @is_known_off_count(computer) or lane.counter.held is not none)
}
