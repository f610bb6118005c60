// Remembers enough of a log's lines to know them again, in little memory however long the log is.
import xxh

// How many of its last lines a log may lose, and still be the same log.
pub const max_lost = 1000

// Of the lines before those, the first this many are all marked. After that the marks thin out, to
// about this many for each doubling of the log.
const closely_marked = 2000

const opening_size = 24  // enough for any cycle number

pub type History {
  pub readonly lines: Int = 0,
  latest: Deque<Mark> = Deque(),  // for each line that may be lost, and the one before them
  earlier: List<Mark> = [],
}

type Mark {
  number: Int,  // the line's, from 1
  digest: u64,  // of this line and all those above it, so that it covers the ones with no mark
  opening: [u8; opening_size],
}

pub fn History.new() -> History { History {} }

pub fn History.add(edit self, line: [u8]) {
  @lines += 1
  digest = xxh.xxh64(line, @latest.last()?.digest else 0)
  var opening = [u8(0); opening_size]
  for at, byte in line.first_items(opening_size) { opening[at] = byte }
  @latest.push_back(Mark { number: @lines, digest, opening })

  if @latest.size > max_lost + 1 and @latest.pop_front() is some(oldest) {
    gap = oldest.number - (@earlier.last()?.number else 0)
    if gap > oldest.number / closely_marked { @earlier.push(oldest) }
  }
}

fn History.mark(self, number: Int) -> Mark? {
  if @latest.get(@latest.size - 1 - (@lines - number)) is some(mark) { return mark }
  mark = try @earlier.get(@earlier.partition_point(each => each.number < number))
  if mark.number == number { mark } else { none }
}

// Returns false if it's known that this log doesn't begin with the other's lines. A difference
// shows once the other reaches a line that has a mark.
pub fn History.may_begin_with(self, other: History) -> Bool {
  if other.lines > @lines { return false }
  mark = @mark(other.lines) else return true
  mark.digest == other.latest.last()?.digest
}

// Returns false if it's known that no line with this number began with these bytes.
pub fn History.may_have_line(self, number: Int, start: [u8]) -> Bool {
  if number > @lines { return false }
  mark = @mark(number) else return true
  mark.opening.starts_with(start.first_items(opening_size))
}
