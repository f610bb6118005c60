// onevote A B C --out FOLDER [--rules FILE] [--tolerance FIELD=AMOUNT]... [--from CYCLE] [--once]
//
// Lines up three flight computers' logs by cycle, and says which one disagrees.
import cli
import io
import sockets
import system
import ./align { Aligner }
import ./bench { Bench }
import ./counter { Counter }
import ./criterion { Criterion }
import ./pulse { Timing }
import ./record { Cycle }
import ./results { Results }
import ./rulebook { Rulebook }
import ./rules
import ./tolerance { Tolerance }
import ./vote { Standard }
import ./watcher { Plan }

// There's no way around the functions whose claims keep the rules.
claim never uses Bench.add_line except [watcher.deliver]
claim never uses Aligner.add except [Bench.add_line, Bench.line_up_held]
claim never uses Aligner.next_row except [Bench.advance]
claim never uses Bench.advance except [watcher.Watcher.take_turn]
claim never uses Bench.reach_end except [watcher.Watcher.read]
claim never uses Bench.end_log except [watcher.Watcher.read]
claim never uses Bench.abandon_log except [watcher.Watcher.read]
claim never uses files except [files.read, Results.create, Results.write, Results.finish]

// Only a log's next record can move its count, so a slow flush can't.
claim never uses Counter.add except [Bench.add_line]

// A write that fails ends the run, so the results never have a hole in them.
claim before Results.write(_, _) { Results.write never failed }

// Watches three flight computers' logs until Ctrl-C, compares them cycle by cycle, and names the
// odd one out.
data Options {
  a: cli.File,                     // the first computer's log
  b: cli.File,                     // the second computer's log
  c: cli.File,                     // the third computer's log
  out: cli.File,                   // a new or empty folder for the results
  rules: cli.File?,                // a file that says how to compare the fields
  tolerances: List<(Text, Text)>,  // how far apart a measured field's values may be
  ignored: List<Text>,             // a field that isn't compared, such as a timestamp
  from: Cycle?,                    // skip each log's start-up, until it reaches this cycle
  context: Size = 5,               // how many cycles to save on each side of a disagreement
  lag: Wait = 1s,                  // report a log that keeps a cycle waiting this long
  patience: Wait = 5s,             // go on without a log that's silent this long
  once: Bool,                      // compare what the logs hold now, and exit
}

type Wait = Duration where it > 0s, "has to be more than 0s"

Options is cli.Cli {
  a as "A"
  b as "B"
  c as "C"
  out as "-o --out FOLDER"
  rules as "--rules FILE"
  tolerances as "-t --tolerance FIELD=AMOUNT"
  ignored as "-i --ignore FIELD"
  from as "--from CYCLE"
  context as "--context CYCLES"
  lag as "--lag TIME"
  patience as "--patience TIME"
}

const trouble: u8 = 2

type BadOption { message: Text }

fn read_standard(options: Options) -> Standard {
  var standard = Standard { options: Map.of(options.ignored, field => (field, Criterion.ignore)) }
  for (field, amount) in options.tolerances {
    if standard.options.has(field) {
      fail BadOption { message: "{field} has more than one --tolerance or --ignore" }
    }

    limit = Tolerance.read(amount)
      else fail BadOption { message: "{field}'s tolerance has to be a number, 0 or more" }
    standard.options[field] = :absolute(limit)
  }

  if options.rules is some(file) {
    standard.book = Rulebook.new(rules.parse(io.read(file.path())))
  }

  standard
}

fn folder_of(log: cli.File) -> Path { "{log.setting().parent_folder()}" }

fn run(options: Options) -> u8 {
  plan = Plan {
    logs: [options.a.path(), options.b.path(), options.c.path()],
    folders: [folder_of(options.a), folder_of(options.b), folder_of(options.c)],
    standard: read_standard(options),
    from: options.from,
    context: options.context,
    timing: Timing { lag: options.lag, patience: options.patience },
    once: options.once,
  }

  out = options.out.path()
  sockets.receive_signals([:int, :term, :hup], signals => watcher.run(plan, out, signals)).exit_code
}

fn main() -> u8 {
  options = cli.read<Options>("onevote") catch e { return cli.report(e) }
  run(options) catch e {
    match e {
      BadOption(bad) => io.report(trouble, "onevote: {system.unquoted_line(bad.message)}")
      rules.BadLine(bad) =>
        io.report(trouble, "onevote: bad rule at line {bad.number}: {bad.mistake.reason}")
      watcher.SharedLog(logs) =>
        io.report(trouble, "onevote: {logs.first.label} and {logs.second.label} have the same log")
      watcher.Interrupted(_) => io.report(trouble, "onevote: stopped before the end of the logs")
      io.Error(failure) => io.report(trouble, "onevote: {failure}")
    }
  }
}
