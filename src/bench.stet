// Takes the three logs' lines as they come, and gives each cycle its verdict. It uses no files and
// is told the time. Each turn is `begin_turn`, then what was read from the logs, then `advance`.
part bench/startup, proofs/bench

import ./align { Aligner, Row }
import ./attendance { Attendance }
import ./computer { Computer }
import ./counter { Counter, Finding, passes_on }
import ./events { Event, Notice, are_from, are_in_order, are_voted_on }
import ./pulse { Pulse, Timing }
import ./record { Cycle, Record }
import ./repeats { Recent }
import ./vote { Standard }

// How far one log is read ahead of the others. The rest of it waits on the disk.
pub const default_read_ahead = 8 << 20

// What each waiting record or notice counts for, on top of its line's bytes.
const item_weight = 64

pub type Bench {
  pub readonly standard: Standard,
  pub readonly from: Cycle,  // where the test proper begins
  timing: Timing,
  read_ahead: Size,
  now: MonotonicTime,
  aligner: Aligner,
  lanes: [Lane; 3],
}
  claim every lane in @lanes {
    if lane.pulse.is_silent { lane.pulse.is_quiet(@now, @timing) }
  }

  claim every computer: Computer {
    every entry in @aligner.waiting(computer) { entry.cycle >= @from }
  }

  // A start-up that's over never comes back, even if the count restarts.
  claim every method except [lane] {
    every at, lane in old @lanes {
      if lane.is_past_startup { @lanes[at].is_past_startup }
    }
  }

// What's known about one computer.
type Lane {
  pulse: Pulse,
  is_past_startup: Bool,  // Ask `Bench.startup`, which also knows when that's in doubt.
  recent: Recent = Recent.new(),
  counter: Counter = Counter.new(),
  lined_up_early: Cycle? = none,  // the counter's held record, if the aligner already has it
  arrivals: Deque<MonotonicTime> = Deque(),  // when each of its waiting records was read
  notices: Deque<WaitingNotice> = Deque(),
  waiting_bytes: Int = 0,
  attendance: Attendance = Attendance.new(),
  is_read_out: Bool = false,  // whether this turn reached the end of what can be read
  has_ended: Bool = false,
}

// A notice waits for the records that came before it in its log, so that it's reported in order.
type WaitingNotice { after: Cycle?, notice: Notice }

// With `from`, each log's start-up is skipped: all before its first record of that cycle or later.
pub fn Bench.new(
  take standard: Standard,
  timing: Timing,
  now: MonotonicTime,
  read_ahead: Size = default_read_ahead,
  from: Cycle? = none,
) -> Bench {
  claim result.from == (from else 0)
  claim every lane in result.lanes { lane.is_past_startup == (from is none) }

  lane = Lane { pulse: Pulse.new(now), is_past_startup: from is none }
  Bench {
    standard,
    from: from else 0,
    timing,
    read_ahead,
    now,
    aligner: Aligner.new(),
    lanes: [lane, lane, lane],
  }
}

// Take `now` before reading, so that a log is never found silent for a time that it wasn't read.
pub fn Bench.begin_turn(edit self, now: MonotonicTime) {
  require now >= @now

  @now = now
  for edit lane in @lanes { lane.is_read_out = false }
}

fn Bench.lane(self, computer: Computer) -> edit Lane { @lanes[Int(computer)] }

pub fn Bench.wants_lines(self, computer: Computer) -> Bool {
  lane = @lane(computer)
  not lane.has_ended and not lane.is_read_out and not @is_full(computer)
}

fn Bench.is_full(self, computer: Computer) -> Bool { @lane(computer).waiting_bytes > @read_ahead }

spec fn Bench.is_repeat(self, computer: Computer, entry: Record) -> Bool {
  @lanes[Int(computer)].recent.is_repeat(entry)
}

spec fn Bench.is_unmoved(self, before: Bench) -> Bool {
  identical(@aligner, before.aligner) and every at, lane in @lanes {
    identical(lane.counter, before.lanes[at].counter)
      and identical(lane.pulse, before.lanes[at].pulse)
      and lane.lined_up_early == before.lanes[at].lined_up_early
  }
}

spec fn Bench.has_nothing_new(self, before: Bench) -> Bool {
  identical(@aligner, before.aligner)
    and identical(@standard, before.standard)
    and every at, lane in @lanes { identical(lane.notices, before.lanes[at].notices) }
}

pub fn Bench.add_line(edit self, computer: Computer, line: [u8]) {
  // A line goes through its own computer's counter, and only what that passes on is lined up.
  claim before Counter.add(counter, entry) {
    identical(counter, (old self).lane(computer).counter)
      and last record.parse(text) returned some(parsed)
      and text == line
      and identical(entry, parsed)
  }

  claim before Aligner.add(_, giver, entry) {
    giver == computer and last Counter.add returned findings and passes_on(findings, entry)
  }

  // Every record that has a boot is remembered, whatever else becomes of it.
  claim if record.parse(line) returns some(entry) and entry.boot is not none {
    @is_repeat(computer, entry)
  }

  // A repeat isn't lined up, doesn't move the count, and is no sign of life.
  claim if record.parse(line) returns some(entry) and (old self).is_repeat(computer, entry) {
    @is_unmoved(old self)
  }

  // A log isn't quiet if it has just given a new record that's waiting to be compared.
  claim if record.parse(line) returns some(entry)
      and not (old self).is_repeat(computer, entry)
      and @aligner.waiting(computer).last()?.cycle == entry.cycle
      and @timing.patience > 0s {
    not @lane(computer).pulse.is_quiet(@now, @timing)
  }

  // A start-up goes on at least until a record of `from` or later. No line before that is lined up
  // or reported, and none of its fields takes a rule.
  spec is_skipped = (old self).startup(computer) is :going_on
    and not (record.parse(line) returns some(entry) and entry.cycle >= old @from)
  claim if is_skipped {
    @startup(computer) is :going_on and @has_nothing_new(old self)
  }

  parsed = record.parse(line) catch damage { return @leave_out(computer, :unreadable(damage)) }
  latest = parsed else return
  cycle = latest.cycle
  if not @lane(computer).recent.add(latest) { return @leave_out(computer, :repeated(cycle)) }
  lined_up = @lane(computer).lined_up_early.take()
  findings = @lane(computer).counter.add(latest)
  for finding in take findings {
    invariant if is_skipped {
      @startup(computer) is :going_on and @has_nothing_new(old self)
    }

    @end_startup_if_reached(computer, finding)
    match take finding {
      :in_step(entry) if entry.cycle < @from => @hear(computer, entry.cycle)
      :in_step(entry) => if entry.cycle != lined_up { @add_record(computer, entry) }
      :noticed(notice) => if @startup(computer).reports_count { @notice(computer, notice) }
    }
  }

  if @newest(computer) == cycle { @hear(computer, cycle) }
}

// Only a record that's ahead of the verdicts is a sign of life. Otherwise a counter that's stuck,
// or that started from 0 long after the others, would hold them up.
fn Bench.hear(edit self, computer: Computer, cycle: Cycle) {
  if not @aligner.has_passed(cycle) { @lane(computer).pulse.hear(@now) }
}

// Reports a line that never reaches the counter, unless it's part of the start-up.
pub fn Bench.leave_out(edit self, computer: Computer, take notice: Notice) {
  if @startup(computer).reports_lines { @notice(computer, notice) }
}

// The cycle of the log's latest record, if that's held or waiting.
fn Bench.newest(self, computer: Computer) -> Cycle? {
  @lane(computer).counter.held?.cycle else @aligner.queue(computer).last()?.cycle
}

// The record stays held, so that the log's next one can still show that its number was corrupt.
fn Bench.line_up_held(edit self, computer: Computer) {
  claim before Aligner.add(_, giver, entry) {
    giver == computer and identical((old self).lane(computer).counter.held, some(entry))
  }

  if @lane(computer).lined_up_early is not none { return }
  entry = @lane(computer).counter.held else return
  if entry.cycle < @from { return }
  @lane(computer).lined_up_early = entry.cycle
  @end_startup(computer)
  @add_record(computer, entry)
}

fn Bench.add_record(edit self, computer: Computer, take entry: Record) {
  proved require entry.cycle >= @from

  (cycle, bytes) = (entry.cycle, weight(entry))
  if @aligner.add(computer, entry) {
    @lane(computer).waiting_bytes += bytes
    @lane(computer).arrivals.push_back(@now)
    @standard.assign_rules(@aligner.queue(computer).last() else panic("it was just added"))
  } else {
    @notice(computer, :late(cycle))
  }
}

fn weight(entry: Record) -> Int { item_weight + entry.line.size }

pub fn Bench.notice(edit self, computer: Computer, take notice: Notice) {
  after = @aligner.queue(computer).last()?.cycle
  @lane(computer).notices.push_back(WaitingNotice { after, notice })
  @lane(computer).waiting_bytes += item_weight
}

// Says that a copy of this log has got as far as this line, which was read before.
pub fn Bench.hear_copy(edit self, computer: Computer, line_number: Int) {
  @lane(computer).pulse.hear_copy(line_number, @now)
}

// Says that all of this log that can be read for now has been.
pub fn Bench.reach_end(edit self, computer: Computer) {
  @lane(computer).is_read_out = true

  // A held record may be the last that a failing computer wrote, so it can't wait for ever. But
  // until another log gets to its cycle, it would only get in the way of its own log's next ones.
  cycle = @lane(computer).counter.held?.cycle else return
  is_reached =
    Computer.all.any(other => other != computer and @newest(other) is some(at) and at >= cycle)
  if is_reached and @lane(computer).pulse.is_quiet(@now, @timing) { @line_up_held(computer) }
}

// Says that no more of this log will be read, so that no cycle waits for it.
pub fn Bench.end_log(edit self, computer: Computer) {
  @line_up_held(computer)
  @lane(computer).has_ended = true
}

// The same, for a log whose rest can't be read. A held record isn't believed, since the rest might
// have shown that its number was corrupt.
pub fn Bench.abandon_log(edit self, computer: Computer) { @lane(computer).has_ended = true }

pub fn Bench.have_all_logs_ended(self) -> Bool {
  claim result == every computer: Computer { @lane(computer).has_ended }

  @lanes.all(lane => lane.has_ended)
}

// The latest cycle that has had its verdict.
pub spec fn Bench.last_judged(self) -> Cycle? { @aligner.last }

// Either no more of the log will be read, or this turn has reached its end, and it has given no
// record for as long as the patience.
spec fn Bench.has_stopped(self, computer: Computer) -> Bool {
  lane = @lanes[Int(computer)]
  lane.has_ended or (lane.is_read_out and lane.pulse.is_quiet(@now, @timing))
}

// A computer is only absent from a row if its log has gone past that cycle, or has stopped.
spec fn Bench.waits_for_slow_logs(self, found: [Event]) -> Bool {
  every event in found {
    every computer: Computer {
      if event is :judged(row, _) and row.record(computer) is none {
        @has_stopped(computer)
          or (@aligner.waiting(computer).last() is some(latest) and latest.cycle > row.cycle)
      }
    }
  }
}

// Each record that was waiting has been judged, under its own computer, or is still waiting.
spec fn Bench.loses_no_record(self, before: Bench, found: [Event]) -> Bool {
  every computer: Computer {
    identical(
      before.aligner.waiting(computer),
      records_of(found, computer) + @aligner.waiting(computer),
    )
  }
}

spec fn records_of(found: [Event], computer: Computer) -> [Record] {
  found.flat_map(event => {
    if event is :judged(row, _) and row.record(computer) is some(entry) { [entry] } else { [] }
  })
}

// Judges every cycle that's ready.
pub fn Bench.advance(edit self) -> List<Event> {
  claim are_in_order(result, old @last_judged(), @last_judged())
  claim are_voted_on(result, @standard)
  claim are_from(result, @from)
  claim (old self).waits_for_slow_logs(result)
  claim @loses_no_record(old self, result)

  // Records are only left waiting for a log that has yet to end.
  claim if any computer: Computer { not @aligner.waiting(computer).is_empty() } {
    any computer: Computer {
      @aligner.waiting(computer).is_empty() and not @lane(computer).has_ended
    }
  }

  var found = List<Event>()
  loop {
    invariant are_in_order(found, old @last_judged(), @last_judged())
    invariant are_voted_on(found, @standard)
    invariant are_from(found, @from)
    invariant (old self).waits_for_slow_logs(found) and @loses_no_record(old self, found)
    invariant every computer: Computer {
      @has_stopped(computer) == (old self).has_stopped(computer)
    }

    @check_pulses()
    spec earlier = found
    @release_notices(edit found)
    proof notices_hold_no_records(earlier, found)
    row = @aligner.next_row(@excused()) else return found
    spec before_row = found
    @take_attendance(row, edit found)
    proof notices_hold_no_records(before_row, found)
    verdict = vote.judge(row, @standard)
    proof row_adds_its_records(found, row, verdict)
    found.push(:judged(row, verdict))
  }
}

// Notes who is in this row, whose records are no longer waiting.
fn Bench.take_attendance(edit self, row: Row, edit found: List<Event>) {
  claim @keeps_its_place(old self)
  claim only_adds_notices(old found, found)

  for computer in Computer.all {
    edit lane = @lane(computer)
    change = if row.record(computer) is some(entry) {
      lane.waiting_bytes -= weight(entry)
      lane.arrivals.pop_front()
      lane.attendance.mark_present(row.cycle)
    } else {
      has_log_ended = @has_ended_on_count(computer)
      @lane(computer).attendance.mark_absent(row.cycle, has_log_ended)
    }

    if change is some(notice) { found.push(:noticed(computer, notice)) }
  }
}

// Whether a log has no more records, and stopped on the bench's count. A jump back to that count is
// believed if it's the log's last record.
fn Bench.has_ended_on_count(self, computer: Computer) -> Bool {
  lane = @lane(computer)
  lane.has_ended
    and @aligner.queue(computer).is_empty()
    and (not @is_known_off_count(computer) or lane.counter.held is not none)
}

// The logs that the next cycle doesn't have to wait for.
fn Bench.excused(self) -> List<Computer> {
  claim every computer: Computer {
    if result.has(computer) { @has_stopped(computer) }
  }

  claim every computer: Computer {
    if @lane(computer).has_ended { result.has(computer) }
  }

  Computer.all.filter(computer => @lane(computer).has_ended or @can_go_on_without(computer))
}

// Even a silent log gets its full time for each cycle, so that its first flush is compared when it
// comes back, unless the others are backing up. And one log never goes on alone: it has nothing to
// be compared with, and if its numbers were wrong it would make the other two late for good.
fn Bench.can_go_on_without(self, computer: Computer) -> Bool {
  waited = @waited_for(computer) else return false
  @lane(computer).pulse.is_silent
    and (waited >= @timing.patience or Computer.all.any(other => @is_full(other)))
    and Computer.all.all(other => other == computer or not @aligner.queue(other).is_empty())
}

// How long the next cycle has waited for this log to be written to, if that's what it waits for.
fn Bench.waited_for(self, computer: Computer) -> Duration? {
  if not @lane(computer).is_read_out or not @aligner.queue(computer).is_empty() { return none }
  cycle = try @aligner.next_cycle()
  holders = Computer.all.filter(other => @aligner.queue(other).first()?.cycle == cycle)
  holders.map(holder => @now - @lane(holder).arrivals[0]).max()
}

fn Bench.check_pulses(edit self) {
  claim @keeps_its_place(old self)

  for computer in Computer.all {
    if not @lane(computer).is_read_out { continue }
    waited = @waited_for(computer)

    // A computer that has been reported as on its own count isn't also called slow or silent. The
    // others still have to go on without it.
    if @is_known_off_count(computer) {
      _ = @lane(computer).pulse.falls_silent(waited, @now, @timing)
      continue
    }

    change = @lane(computer).pulse.check(waited, @now, @timing) else continue
    if change is :caught_up {
      @notice(computer, :caught_up)
    } else if waited is some(time) and @aligner.next_cycle() is some(cycle) {
      @notice(computer, if change is :lags { :lags(cycle, time) } else { :silent(cycle, time) })
    }
  }
}

fn Bench.release_notices(edit self, edit found: List<Event>) {
  claim @keeps_its_place(old self)
  claim only_adds_notices(old found, found)

  last = @aligner.last
  for computer in Computer.all {
    edit lane = @lane(computer)
    while lane.notices.first() is some(first) and first.is_due(last) {
      found.push(:noticed(computer, first.notice))
      lane.notices.pop_front()
      lane.waiting_bytes -= item_weight
    }
  }
}

fn WaitingNotice.is_due(self, last: Cycle?) -> Bool {
  after = @after else return true
  last is some(cycle) and after <= cycle
}
