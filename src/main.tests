// What the tests in scenes/ share. Those run the real main on a simulated machine, with a file for
// each topic. The scripts in test/ use a real machine.
import io
import server/scenarios { CommandResult, main_host, read_file, run_command, write_file }

pub const steady = "@1 x=10\n@2 x=20\n@3 x=30\n"

// The cycles from `first` to `last`, each with its own number for a value.
pub fn records(first: Int, last: Int, boot: Str = "boot=1 ") -> Text {
  List.filled_by(last - first + 1, at => "@{first + at} {boot}x={first + at}\n").join("")
}

// A log that's too long for one read.
pub fn thirty_long_records() -> Text {
  records(1, 30, boot: "").replace("\n", " note={"-".repeat(5000)}\n")
}

pub fn with_logs(a: Str, b: Str, c: Str, scene: fn()) {
  scenarios.run(main, autostart: false, files: [("a", a), ("b", b), ("c", c)], scene)
}

// Lets a scene use the simulated machine's files.
pub fn on_machine(action: fn() fails io.Error) {
  main_host().run_function(() => {
    action() catch e { panic("{e}") }
  })
}

pub fn rename_away(name: Str) { on_machine(() => io.rename("./{name}", "./{name}.1")) }

pub fn replay(options: Str = "") -> CommandResult {
  run_command("a b c --once --out out {options}")
}

pub fn replay_by(rules_file: Str, options: Str = "") -> CommandResult {
  write_file("rules.txt", rules_file)
  replay("--rules rules.txt {options}")
}

pub fn verdicts() -> List<Text> {
  (read_file("out/verdicts.txt") else "").lines().map(line => "{line}")
}

// The summary's line for a run in which every cycle agreed.
pub fn all_agreed(cycles: Int) -> Text {
  "cycles: {cycles} (agreed {cycles}, odd one out 0, disputed 0, unchecked 0)"
}

// The output of a run that has nothing to say of A or B. The last of `lines` is C's summary.
fn output_about_c(lines: [Str]) -> Text {
  last = lines.size - 1
  "{lines[..last].join("\n")}\nA: nothing to report\nB: nothing to report\n{lines[last]}\n"
}

// The summary of a run that has nothing to say of any computer.
pub fn clean_summary(cycles: Int) -> Text {
  output_about_c([all_agreed(cycles), "C: nothing to report"])
}

// Replays this log of C's beside two healthy ones of cycles 100 to 106.
pub fn expect_replay(c: Str, exit_code: Int, printed: [Str]) {
  with_logs(records(100, 106), records(100, 106), c, () => {
    expect replay() == CommandResult { exit_code, stdout: output_about_c(printed) }
  })
}

pub fn expect_refusal(arguments: Str, message: Str) {
  expect run_command(arguments) == CommandResult { exit_code: 2, stderr: "onevote: {message}\n" }
}

pub fn expect_no_results_folder() {
  on_machine(() => { expect not io.exists("out") })
}
