// The loop that carries lines from the logs to the bench, and its events to the results.
import io
import sockets { SignalQueue }
import ./alarm { Alarm }
import ./bench { Bench }
import ./computer { Computer }
import ./events
import ./follow { Follower, Piece }
import ./pulse { Timing }
import ./record { Cycle }
import ./report { Outcome, Report }
import ./results { Results }
import ./vote { Standard }

pub data Plan {
  logs: [Path; 3],
  folders: [Path; 3],  // the ones that the logs are in
  standard: Standard,
  from: Cycle? = none,
  context: Size,
  timing: Timing,
  once: Bool,
}

// A log that's given for two computers would agree with itself, and outvote the third.
pub data SharedLog { first: Computer, second: Computer }

// A signal came while the last of the logs was being read, so some cycles have no verdict.
pub data Interrupted {}

type Watcher { logs: List<WatchedLog>, bench: Bench, report: Report, results: Results }
  // The bench, the report and verdicts.txt have all reached the same cycle.
  claim identical(@results.lines, @report.lines) and @results.last_cycle() == @report.last
  claim if @report.last is some(cycle) { not events.is_after(cycle, @bench.last_judged()) }

  // No cycle before `--from` gets a verdict, or counts in the summary.
  claim every line in @report.lines { line.first >= @bench.from }

type WatchedLog {
  follower: Follower,
  lookup: Lookup = :open,          // the watch's latest
  read_failure: io.Error? = none,  // It's kept until a read works.
}

// What came of looking up a log's name.
type Lookup =
  | open                  // Each file that has been seen under the name was opened.
  | awaited(io.Error)     // The log has yet to exist.
  | unopenable(io.Error)  // The name leads to something that can't be opened.

// A missing file is no failure, as it can't hold any records. The log may be yet to begin, or be
// partway through a rotation.
fn look_up(edit follower: Follower) -> Lookup {
  follower.look() catch e {
    if e.reason is not :missing { return :unopenable(e) }
    if not follower.has_opened() { return :awaited(e) }
  }

  :open
}

// Follows the logs until a signal, unless the plan says `once`, and then judges what's left.
pub fn run(plan: Plan, out: Path, signals: SignalQueue) -> Outcome {
  // There's only an outcome once every log has been read to its end, and the results are saved.
  claim if succeeds {
    last Bench.have_all_logs_ended returned true
      and check_all_read returned _
      and Results.finish returned _
      and last Report.outcome returned outcome
      and result == outcome
  }

  var watcher = Watcher {
    logs: open_logs(plan),
    bench: Bench.new(plan.standard, plan.timing, Clock.monotonic(), from: plan.from),
    report: Report.new(plan.context),
    results: Results.create(out),
  }

  if not plan.once { watcher.watch(Alarm.new(plan.folders), signals) }
  while not watcher.bench.have_all_logs_ended() and signals.next(wait: 0s) is none {
    watcher.take_turn(is_finishing: true)
  }

  watcher.results.write(watcher.report.finish(watcher.bench.standard))
  watcher.results.finish()
  if not watcher.bench.have_all_logs_ended() { fail Interrupted {} }
  check_all_read(watcher.logs)
  watcher.report.outcome()
}

fn check_all_read(logs: [WatchedLog]) {
  claim succeeds == logs.all(log => log.read_failure is none)

  for log in logs {
    if log.read_failure is some(e) { fail e }
  }
}

fn open_logs(plan: Plan) -> List<WatchedLog> {
  var logs = plan.logs.map(path => WatchedLog { follower: Follower.new(path) })
  for edit log in logs {
    match look_up(edit log.follower) {
      :open => {}
      :awaited(e) => if plan.once { fail e }
      :unopenable(e) => fail e
    }
  }

  check_distinct(logs)
  logs
}

fn check_distinct(logs: [WatchedLog]) {
  for second in Computer.all {
    for first in Computer.all[..Int(second)] {
      if logs[Int(first)].follower.shares_a_file_with(logs[Int(second)].follower) {
        fail SharedLog { first, second }
      }
    }
  }
}

fn Watcher.watch(edit self, alarm: Alarm, signals: SignalQueue) {
  // A file that has just been opened isn't read until it's known to be no other computer's.
  claim before Watcher.take_turn(_, _) {
    after Watcher.look(_, _) returned _ { check_distinct returned _ }
  }

  // A file that was there before the signal isn't missed.
  claim if succeeds {
    after SignalQueue.next(_, _) returned some(_) { Watcher.look.calls.size == 3 }
  }

  loop {
    invariant SignalQueue.next never returned some(_)

    is_over = signals.next(wait: 0s) is not none or @results.has_lost_stdout()
    for computer in Computer.all { @look(computer) }
    check_distinct(@logs)
    if is_over { return }
    @take_turn(is_finishing: false)
    if not Computer.all.any(computer => @bench.wants_lines(computer)) { alarm.wait() }
  }
}

// A rotation may leave a log missing or closed to us for a moment, so this never gives up.
fn Watcher.look(edit self, computer: Computer) {
  claim @has_unopened_file(computer) == any Follower.look failed e { e.reason is not :missing }

  edit log = @logs[Int(computer)]
  lookup = look_up(edit log.follower)
  is_news = replace(edit log.lookup, lookup) != lookup
  if is_news and lookup is :awaited(e) | :unopenable(e) {
    @bench.notice(computer, :cannot_open("{e.reason}"))
  }
}

spec fn Watcher.has_unopened_file(self, computer: Computer) -> Bool {
  @logs[Int(computer)].lookup is :unopenable(_)
}

// Reads a chunk of each log, and writes whatever that settles.
fn Watcher.take_turn(edit self, is_finishing: Bool) {
  // All that the bench finds is reported, and all of the report is written.
  claim if succeeds {
    Bench.advance.calls.size == 1
      and Report.add.calls.size == 1
      and any Bench.advance returned found {
        any Report.add(_, reported) returned pages {
          identical(reported, found)
            and any Results.write(_, written) returned _ { identical(written, pages) }
        }
      }
  }

  @bench.begin_turn(Clock.monotonic())
  for computer in Computer.all {
    if @bench.wants_lines(computer) { @read(computer, is_finishing) }
  }

  settled = @bench.advance()
  @results.write(@report.add(settled, @bench.standard))
}

fn Watcher.read(edit self, computer: Computer, is_finishing: Bool) {
  // A log is only said to be at its end just after a read of that log has found so, or has failed.
  claim before Follower.read(log, _) { identical(log, (old self).logs[Int(computer)].follower) }
  claim before Bench.reach_end(_, ended) {
    ended == computer and (last Follower.read returned false or Follower.read failed)
  }

  claim before Bench.end_log(_, ended) {
    is_finishing and ended == computer and last Follower.read returned false
  }

  // Nor has a log been read to its end while its name leads to something that couldn't be opened.
  claim before Bench.end_log(_, _) { not (old self).has_unopened_file(computer) }

  claim before Bench.abandon_log(_, ended) {
    is_finishing
      and ended == computer
      and (Follower.read failed
        or (last Follower.read returned false and (old self).has_unopened_file(computer)))
  }

  // A failure doesn't end the turn, and is remembered until a read works.
  claim succeeds
  claim (@logs[Int(computer)].read_failure is none)
    == (Follower.read never failed and Bench.abandon_log never called)

  edit log = @logs[Int(computer)]
  has_more = log.follower.read(piece => deliver(edit @bench, computer, piece)) catch e {
    return @note_failed_read(computer, e, is_finishing)
  }

  // The rest of the log may be in a file that never opened.
  if is_finishing and not has_more and log.lookup is :unopenable(e) {
    return @note_failed_read(computer, e, is_finishing)
  }

  log.read_failure = none
  if has_more { return }
  if not is_finishing { return @bench.reach_end(computer) }
  log.follower.drop_stump(piece => deliver(edit @bench, computer, piece))
  @bench.end_log(computer)
}

// During a watch the log counts as one that isn't growing. At the end, it's given up.
fn Watcher.note_failed_read(
  edit self,
  computer: Computer,
  take failure: io.Error,
  is_finishing: Bool,
) {
  edit log = @logs[Int(computer)]
  if log.read_failure is none { @bench.notice(computer, :cannot_read("{failure.reason}")) }
  log.read_failure = failure
  if is_finishing { @bench.abandon_log(computer) } else { @bench.reach_end(computer) }
}

fn deliver(edit to: Bench, computer: Computer, piece: Piece) {
  // Only a finished line reaches the bench.
  claim before Bench.add_line(_, giver, text) {
    giver == computer and piece is :line(line) and text == line.text()
  }

  match piece {
    :line(line) => to.add_line(computer, line.text())
    :stump => to.leave_out(computer, :unreadable(:unfinished))
    :copied(number) => to.hear_copy(computer, number)
    :rotated => to.notice(computer, :rotated)
    :truncated => to.notice(computer, :truncated)
  }
}
