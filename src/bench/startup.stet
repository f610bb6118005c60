// A log's start-up is all that comes before its first record of the cycle `from` or later. Its
// lines still go through the lane's `recent` and `counter`, or one that's sent again would look
// like a restart, and a restarted count like the bench's. But nothing is said of them.
part of bench

// The first record of `from` or later may have jumped there, as in `50, 4197`. Until the next
// record shows whether its number is corrupt, it's in doubt whether the start-up is over.
// Meanwhile:
// - A line that's left out comes after that record, and may have been part of the test proper. So
//   it's reported.
// - What the counter has found is about that record or an earlier one, so it isn't reported. That's
//   why the record that ends a start-up is no reboot.
table Startup | reports_lines: Bool | reports_count: Bool {
  going_on    | false               | false
  in_doubt    | true                | false
  over        | true                | true
}

fn Bench.startup(self, computer: Computer) -> Startup {
  lane = @lane(computer)
  if lane.is_past_startup { return :over }
  if lane.counter.held is some(entry) and entry.cycle >= @from { :in_doubt } else { :going_on }
}

// Ends the start-up if the counter has found a record of `from` or later. If that's off the bench's
// count, the restart behind it was skipped, and has to be reported now.
fn Bench.end_startup_if_reached(edit self, computer: Computer, finding: Finding) {
  if @startup(computer) is :over { return }
  if finding is :in_step(entry) and entry.cycle >= @from { @end_startup(computer) }
  if finding is :noticed(:out_of_step(cycle)) and cycle >= @from {
    @end_startup(computer)
    @notice(computer, :restarted_early)
  }
}

fn Bench.end_startup(edit self, computer: Computer) { @lane(computer).is_past_startup = true }

// Whether the computer is on its own count, and that has been reported.
fn Bench.is_known_off_count(self, computer: Computer) -> Bool {
  @startup(computer).reports_count and not @lane(computer).counter.is_in_step()
}
