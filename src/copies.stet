// Tells which of a log's lines are new, when it has been emptied, cut back or replaced, and is read
// again from its top.
import ./history { History }

pub type Copies {
  history: History = History.new(),  // the lines since the top
  state: State = :new_lines,
  stump: Stump? = none,
}

type State =
  | new_lines
  | copying(original: History)  // So far the log has come back the same.
  | other_log                   // It hasn't, so the lines that were passed over were new after all.

// An unfinished line that has gone from the log. It isn't lost if a copy brings it back.
type Stump { number: Int, bytes: List<u8> }

pub type Kind = new | copied(number: Int) | to_read_again

pub fn Copies.new() -> Copies { Copies {} }

// If so, the log has to be read from its top once more, and then all of its lines are new.
pub fn Copies.is_other_log(self) -> Bool { @state is :other_log }

// Says that the next line is the log's first. A copy that begins again is still of the original.
pub fn Copies.rewind(edit self) {
  so_far = replace(edit @history, History.new())
  match @state {
    :new_lines => @state = :copying(so_far)
    :copying(_) => {}
    :other_log => @state = :new_lines
  }
}

// Takes the log's next line.
pub fn Copies.add(edit self, line: [u8]) -> Kind {
  // A log that only grows has no line passed over, and a copy has no more than were read before.
  claim if old @state is :new_lines { result is :new and @state is :new_lines }
  claim if result is :copied(number) { @state is :copying(original) and number <= original.lines }

  @history.add(line)
  number = @history.lines
  if @state is :copying(original) {
    if original.may_begin_with(@history) { return :copied(number) }
    @state = if original.lines - number < history.max_lost { :new_lines } else { :other_log }
  }

  if @state is :other_log { return :to_read_again }
  if @stump is some(stump) and stump.is_start_of(number, line) { @stump = none }
  :new
}

fn Stump.is_start_of(self, number: Int, line: [u8]) -> Bool {
  @number == number and line.starts_with(@bytes)
}

// Says that the next line, which began with these bytes, has gone. Returns true if that means that
// an earlier unfinished line won't be back.
pub fn Copies.add_stump(edit self, bytes: [u8]) -> Bool {
  stump = Stump { number: @history.lines + 1, bytes }
  if @state is :copying(original) and original.may_have_line(stump.number, bytes) { return false }
  if @stump is some(held) and stump.is_start_of(held.number, held.bytes) { return false }
  is_lost = @stump is some(held) and not held.is_start_of(stump.number, bytes)
  @stump = stump
  is_lost
}

// Stops waiting for an unfinished line to come back, and returns true if there was one.
pub fn Copies.give_up_stump(edit self) -> Bool { @stump.take() is not none }
