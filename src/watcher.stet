// The loop that carries lines from the logs to the bench, and its events to the results.
import ./bench { Bench }
import ./computer { Computer }
import ./follow { Follower, Piece }
import ./pulse { Timing }
import ./report { Outcome, Report }
import ./results { Results }
import ./vote { Standard }

pub data Plan { logs: [Path; 3], out: Path, standard: Standard, context: Size }

// A log that's given for two computers would agree with itself, and outvote the third.
pub data SharedLog { first: Computer, second: Computer }

type Watcher { followers: List<Follower>, bench: Bench, report: Report, results: Results }

pub fn run(plan: Plan) -> Outcome {
  var watcher = Watcher {
    followers: open_logs(plan.logs),
    bench: Bench.new(plan.standard, Timing { lag: forever, patience: forever }, Clock.monotonic()),
    report: Report.new(plan.standard, plan.context),
    results: Results.create(plan.out),
  }

  while not watcher.bench.have_all_logs_ended() { watcher.take_turn() }
  watcher.results.write(watcher.report.finish())
  watcher.results.sync()
  watcher.report.outcome()
}

fn open_logs(paths: [Path]) -> List<Follower> {
  var followers = paths.map(path => Follower.new(path))
  for edit follower in followers { follower.look() }
  check_distinct(followers)
  followers
}

fn check_distinct(followers: [Follower]) {
  for second in Computer.all {
    for first in Computer.all[..Int(second)] {
      if followers[Int(first)].shares_a_file_with(followers[Int(second)]) {
        fail SharedLog { first, second }
      }
    }
  }
}

// Reads a chunk of each log, and writes whatever that settles.
fn Watcher.take_turn(edit self) {
  for computer in Computer.all {
    if @bench.wants_lines(computer) { @read(computer) }
  }

  @results.write(@report.add(@bench.advance()))
}

fn Watcher.read(edit self, computer: Computer) {
  edit follower = @followers[Int(computer)]
  if follower.read(piece => deliver(edit @bench, computer, piece)) { return }
  follower.finish(piece => deliver(edit @bench, computer, piece))
  @bench.end_log(computer)
}

fn deliver(edit to: Bench, computer: Computer, piece: Piece) {
  match piece {
    :line(line) => to.add_line(computer, line)
    :stump => to.notice(computer, :unreadable(:unfinished))
    :rotated => to.notice(computer, :rotated)
    :truncated => to.notice(computer, :truncated)
  }
}
