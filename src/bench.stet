// Takes the three logs' lines as they come, and gives each cycle its verdict. It uses no files and
// is told the time. Each turn is `begin_turn`, then what was read from the logs, then `advance`.
import ./align { Aligner, Row }
import ./computer { Computer }
import ./counter { Counter }
import ./events { Event, Notice }
import ./pulse { Pulse, Timing }
import ./record { Cycle, Record }
import ./vote { Standard }

// How far one log is read ahead of the others. The rest of it waits on the disk.
pub const default_read_ahead = 8 << 20

// What each waiting record or notice counts for, on top of its line's bytes.
const item_weight = 64

pub type Bench {
  standard: Standard,
  timing: Timing,
  read_ahead: Size,
  now: MonotonicTime,
  aligner: Aligner,
  lanes: [Lane; 3],
}

// What's known about one computer.
type Lane {
  pulse: Pulse,
  counter: Counter = Counter.new(),
  arrivals: Deque<MonotonicTime> = Deque(),  // when each of its waiting records was read
  notices: Deque<WaitingNotice> = Deque(),
  waiting_bytes: Int = 0,
  last_judged: Cycle? = none,  // the latest cycle whose row had this computer's record
  is_absent: Bool = false,
  is_read_out: Bool = false,  // whether this turn reached the end of what's been written
  has_ended: Bool = false,
}

// A notice waits for the records that came before it in its log, so that it's reported in order.
type WaitingNotice { after: Cycle?, notice: Notice }

pub fn Bench.new(
  take standard: Standard,
  timing: Timing,
  now: MonotonicTime,
  read_ahead: Size = default_read_ahead,
) -> Bench {
  lane = Lane { pulse: Pulse.new(now) }
  Bench { standard, timing, read_ahead, now, aligner: Aligner.new(), lanes: [lane, lane, lane] }
}

// Take `now` before reading, so that a log is never found silent for a time that it wasn't read.
pub fn Bench.begin_turn(edit self, now: MonotonicTime) {
  @now = now
  for edit lane in @lanes { lane.is_read_out = false }
}

fn Bench.lane(self, computer: Computer) -> edit Lane { @lanes[Int(computer)] }

pub fn Bench.wants_lines(self, computer: Computer) -> Bool {
  lane = @lane(computer)
  not lane.has_ended and not lane.is_read_out and not @is_full(computer)
}

fn Bench.is_full(self, computer: Computer) -> Bool { @lane(computer).waiting_bytes > @read_ahead }

pub fn Bench.add_line(edit self, computer: Computer, line: [u8]) {
  parsed = record.parse(line) catch damage { return @notice(computer, :unreadable(damage)) }
  latest = parsed else return
  cycle = latest.cycle
  findings = @lane(computer).counter.add(latest)
  for finding in take findings {
    match take finding {
      :in_step(entry) => @add_record(computer, entry)
      :noticed(notice) => @notice(computer, notice)
    }
  }

  // Only a record that can still be compared is a sign of life. Otherwise a counter that's stuck,
  // or that started from 0 long after the others, would hold them up.
  newest = @lane(computer).counter.held_cycle() else @aligner.queue(computer).last()?.cycle
  if newest == cycle and not @aligner.has_passed(cycle) { @lane(computer).pulse.hear(@now) }
}

fn Bench.release_held(edit self, computer: Computer) {
  if @lane(computer).counter.release() is some(entry) { @add_record(computer, entry) }
}

fn Bench.add_record(edit self, computer: Computer, take entry: Record) {
  (cycle, bytes) = (entry.cycle, weight(entry))
  if @aligner.add(computer, entry) {
    @lane(computer).waiting_bytes += bytes
    @lane(computer).arrivals.push_back(@now)
  } else {
    @notice(computer, :late(cycle))
  }
}

fn weight(entry: Record) -> Int { item_weight + entry.line.size }

pub fn Bench.notice(edit self, computer: Computer, take notice: Notice) {
  after = @aligner.queue(computer).last()?.cycle
  @lane(computer).notices.push_back(WaitingNotice { after, notice })
  @lane(computer).waiting_bytes += item_weight
}

// Says that all that's been written to this log so far has been read.
pub fn Bench.reach_end(edit self, computer: Computer) {
  @lane(computer).is_read_out = true
  if @lane(computer).pulse.is_quiet(@now, @timing) { @release_held(computer) }
}

// Says that no more of this log will be read, so that no cycle waits for it.
pub fn Bench.end_log(edit self, computer: Computer) {
  @release_held(computer)
  @lane(computer).has_ended = true
}

pub fn Bench.have_all_logs_ended(self) -> Bool { @lanes.all(lane => lane.has_ended) }

// Judges every cycle that's ready.
pub fn Bench.advance(edit self) -> List<Event> {
  var found = List<Event>()
  loop {
    @check_pulses()
    @release_notices(edit found)
    row = @aligner.next_row(@excused()) else return found
    for computer in Computer.all {
      if @follow(computer, row) is some(notice) { found.push(:noticed(computer, notice)) }
    }

    verdict = vote.judge(row, @standard)
    found.push(:judged(row, verdict))
  }
}

// The logs that the next cycle doesn't have to wait for.
fn Bench.excused(self) -> List<Computer> {
  Computer.all.filter(computer => @lane(computer).has_ended or @can_go_on_without(computer))
}

// Even a silent log gets its full time for each cycle, so that its first flush is compared when it
// comes back, unless the others are backing up. And one log never goes on alone: it has nothing to
// be compared with, and if its numbers were wrong it would make the other two late for good.
fn Bench.can_go_on_without(self, computer: Computer) -> Bool {
  waited = @waited_for(computer) else return false
  @lane(computer).pulse.is_silent
    and (waited >= @timing.patience or Computer.all.any(other => @is_full(other)))
    and Computer.all.all(other => other == computer or not @aligner.queue(other).is_empty())
}

// How long the next cycle has waited for this log to be written to, if that's what it waits for.
fn Bench.waited_for(self, computer: Computer) -> Duration? {
  if not @lane(computer).is_read_out or not @aligner.queue(computer).is_empty() { return none }
  cycle = try @aligner.next_cycle()
  holders = Computer.all.filter(other => @aligner.queue(other).first()?.cycle == cycle)
  holders.map(holder => @now - @lane(holder).arrivals[0]).max()
}

fn Bench.check_pulses(edit self) {
  for computer in Computer.all {
    if not @lane(computer).is_read_out { continue }
    waited = @waited_for(computer)
    change = @lane(computer).pulse.check(waited, @now, @timing) else continue

    // A computer that's on its own count has been reported already, and isn't slow or silent.
    if not @lane(computer).counter.is_in_step() { continue }
    if change is :caught_up {
      @notice(computer, :caught_up)
    } else if waited is some(time) and @aligner.next_cycle() is some(cycle) {
      @notice(computer, if change is :lags { :lags(cycle, time) } else { :silent(cycle, time) })
    }
  }
}

fn Bench.release_notices(edit self, edit found: List<Event>) {
  last = @aligner.last
  for computer in Computer.all {
    edit lane = @lane(computer)
    while lane.notices.first() is some(first) and first.is_due(last) {
      found.push(:noticed(computer, first.notice))
      lane.notices.pop_front()
      lane.waiting_bytes -= item_weight
    }
  }
}

fn WaitingNotice.is_due(self, last: Cycle?) -> Bool {
  after = @after else return true
  last is some(cycle) and after <= cycle
}

// Notes whether the computer is in this row, and returns a notice if that's a change.
fn Bench.follow(edit self, computer: Computer, row: Row) -> Notice? {
  has_more = not @aligner.queue(computer).is_empty()
  edit lane = @lane(computer)
  was_absent = replace(edit lane.is_absent, row.record(computer) is none)
  if row.record(computer) is some(entry) {
    lane.waiting_bytes -= weight(entry)
    lane.arrivals.pop_front()
    before = replace(edit lane.last_judged, row.cycle)
    if not was_absent { return none }
    return :rejoined(row.cycle, row.cycle - (before else return :joined(row.cycle)) - 1)
  }

  if was_absent { return none }
  if lane.has_ended and not has_more { return :log_ended(row.cycle) }
  if lane.last_judged is none { :absent_at_start(row.cycle) } else { :dropped_out(row.cycle) }
}
