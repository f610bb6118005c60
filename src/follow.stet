// Reads a log's whole lines as it grows, and through its rotations.
//
// A line is never pieced together across a rotation, since its halves could be from different
// cycles, and would then look like a wrong value.
part follow/same_log

import file_details
import io
import ./copies { Copies }
import ./filler { byte_order_mark, has_more_than_filler, is_within_mark, last_record, mark_size }

const chunk_size = 64 << 10
const zero_bytes = ascii_set("\0")

// A writer may be slow to flush to a new file, so one isn't given up until this many have followed.
const idle_rotations = 32

// One line of a log, with the newline that shows that its writer finished it.
pub type Line { bytes: [u8] }
  claim @bytes.size > 0 and @bytes.find('\n') == @bytes.size - 1

pub fn Line.text(self) -> [u8] {
  claim result + ['\n'] == @bytes

  @bytes[..@bytes.size - 1]
}

pub type Piece =
  | line(Line)
  | stump  // A line was left unfinished. Its last value may be cut short, so it's never passed on.
  | copied(number: Int)  // The line with this number has been passed on before.
  | rotated
  | truncated

pub type Follower {
  path: Path,
  // The files that have had this name, oldest first. Each is opened as soon as it's seen, so it can
  // still be read after it has been renamed or removed.
  files: Deque<LogFile> = Deque(),
  at: Int = 0,
  // These recognize the log, as follow/same_log.stet explains.
  tail: List<u8> = [],  // the last bytes before `at`
  unfinished: Int = 0,  // how many of those are a line that has yet to end
  latest_record: Landmark? = none,
  copies: Copies = Copies.new(),
}
  claim 0 <= @unfinished <= @tail.size <= @at
  claim not @tail[@tail.size - @unfinished..].has('\n')

type LogFile {
  file: io.File,
  identity: io.Stat,
  rotations: Int = 1,  // how many there were since the file before it that's still open
}

// What comes after the bytes of one read.
type Next =
  | more_bytes
  | nothing_yet
  | newer_file(is_copy: Bool)  // The writer has left this file, and all of it has been read.

pub fn Follower.new(path: Path) -> Follower { Follower { path } }

// Opens the file that has the log's name now, unless it's open already.
pub fn Follower.look(edit self) {
  // This only saves opening it again. If it fails, the opening shows whether anything is wrong.
  named = io.stat(@path) catch _ { none }
  if named is some(found) and @holds(found) { return }
  file = file_details.open_regular_file(@path)
  identity = file.stat()
  if @holds(identity) { return }
  @files.push_back(LogFile { file, identity })
  @close_idle_file()
}

// A dead computer's log may be rotated for ever, and its empty files would use up those that can be
// open. The oldest is always kept, as that's where its writer was last seen.
fn Follower.close_idle_file(edit self) {
  at = @files.size - 1 - idle_rotations
  if at < 1 { return }

  // One that can't be read may have records. `read` reports the failure when it gets there.
  is_needed = has_more_than_filler(@files[at].file) catch _ { true }
  if is_needed { return }
  closed = @files.remove(at)
  @files[at].rotations += closed.rotations
}

pub fn Follower.has_opened(self) -> Bool { not @files.is_empty() }

fn Follower.holds(self, file: io.Stat) -> Bool {
  @files.any(held => held.identity.is_same_file(file))
}

pub fn Follower.shares_a_file_with(self, other: Follower) -> Bool {
  @files.any(held => other.holds(held.identity))
}

// Reads a chunk, and passes on the lines that it completes. Returns true if there may be more.
pub fn Follower.read(edit self, handle: fn(Piece)) -> Bool {
  // Each line comes whole from a single read, so it's never pieced together from two files, or from
  // before and after a file was emptied.
  claim before Follower.take_lines(_, bytes, _) {
    last io.File.read_at(_, _, into) returned size and size <= into.size and bytes == into[..size]
  }

  claim Follower.take_lines.calls.size <= 1

  // After a failure, the next read carries on from the same place.
  claim if fails {
    identical(self, old self) and Follower.take_lines never called
  }

  if @files.is_empty() { return false }

  // This is asked before the read, so that the read sees the last of what went to the old file.
  is_superseded = @has_writer_moved_on()
  var buffer = List.filled(@tail.size + max(chunk_size, @unfinished), u8(0))
  size = @files[0].file.read_at(@at - @tail.size, edit buffer)

  // All that can fail is done before anything changes.
  match @check_past(buffer[..size]) {
    :intact => {
      next = @find_next(size, buffer.size, is_superseded)
      @take_lines(buffer[..size], handle)
      return @go_on(next, handle)
    }
    :stump_taken_back => @set_stump_aside(handle)
    :cut_back => {
      @start_over(handle)
      handle(:truncated)
    }
  }

  true
}

// A read from the start of the tail has just got `size` bytes, and had room for `room`.
fn Follower.find_next(self, size: Size, room: Size, is_superseded: Bool) -> Next {
  if size == room { return :more_bytes }
  if not is_superseded { return :nothing_yet }
  :newer_file(begin_alike(@files[0].file, @files[1].file, @at - @tail.size + size))
}

// Gets ready for the next read, and returns true if that may find more.
fn Follower.go_on(edit self, next: Next, handle: fn(Piece)) -> Bool {
  // This comes first, since lines of this file were passed over that were new after all.
  if @copies.is_other_log() {
    @rewind()
    return true
  }

  if next is :newer_file(is_copy) { @move_to_newer_file(is_copy, handle) }
  next is not :nothing_yet
}

// The place is only kept in a copy of all that was read. A shorter copy is found from its top.
fn Follower.move_to_newer_file(edit self, is_copy: Bool, handle: fn(Piece)) {
  _ = @files.pop_front()
  for _ in 0..@files[0].rotations { handle(:rotated) }
  if not is_copy { @start_over(handle) }
}

fn Follower.start_over(edit self, handle: fn(Piece)) {
  @set_stump_aside(handle)
  @rewind()
}

fn Follower.rewind(edit self) {
  (@at, @tail, @unfinished, @latest_record) = (0, [], 0, none)
  @copies.rewind()
}

// A rotation may create the new file, with a header, well before the writer leaves the old one.
fn Follower.has_writer_moved_on(self) -> Bool {
  for newer in 1..@files.size {
    if has_more_than_filler(@files[newer].file) { return true }
  }

  false
}

fn Follower.take_lines(edit self, bytes: [u8], handle: fn(Piece)) {
  proved require @tail.is_prefix_of(bytes)
  spec is_at_mark = old @at == old @unfinished and bytes.starts_with(byte_order_mark)
  spec first = if is_at_mark { byte_order_mark.size } else { old @tail.size - old @unfinished }

  // Each newline that's new ends one line, which begins where the one before it ended.
  claim pass_on.calls.size == bytes[first..].count_of('\n')
  claim before pass_on(from, start, end, _, _) {
    from == bytes
      and first <= start < end <= bytes.size
      and pass_on.calls.size == bytes[first..start].count_of('\n')
      and is_line_start(bytes, first, start)
  }

  // What follows the last one is held back.
  claim @tail == bytes[bytes.size - @tail.size..]
  claim @at == old @at + bytes.size - old @tail.size
  claim bytes.size - @unfinished >= first and is_line_start(bytes, first, bytes.size - @unfinished)

  is_at_top = @at == @unfinished
  var start = if is_at_top { mark_size(bytes) } else { @tail.size - @unfinished }
  loop {
    invariant first <= start <= bytes.size and is_line_start(bytes, first, start)
    invariant pass_on.calls.size == bytes[first..start].count_of('\n')

    // If a log is emptied under a writer that doesn't append, the system fills the gap with zeros.
    start = bytes.skip(start, zero_bytes)
    length = bytes[start..].find('\n') else break
    pass_on(bytes, start, start + length + 1, edit @copies, handle)
    start += length + 1
  }

  finished = bytes[@tail.size - @unfinished..start]
  if last_record(finished) is some((offset, record)) {
    @latest_record = Landmark {
      at: @at - @unfinished + offset,
      bytes: record.first_items(chunk_size),
    }
  }

  @at += bytes.size - @tail.size
  @unfinished = bytes.size - start
  @tail = copy bytes.last_items(finished_tail + @unfinished)
}

// Nothing but zeros lies between `at` and the last newline before it, or else `first`.
spec fn is_line_start(bytes: [u8], first: Int, at: Int) -> Bool {
  require 0 <= first <= at <= bytes.size
  decreases at

  at == first
    or bytes[at - 1] == '\n'
    or (bytes[at - 1] == 0 and is_line_start(bytes, first, at - 1))
}

fn pass_on(bytes: [u8], start: Size, end: Size, edit copies: Copies, handle: fn(Piece)) {
  proved require start < end <= bytes.size and bytes[start..end].find('\n') == end - start - 1

  match copies.add(bytes[start..end]) {
    :new => {
      if copies.give_up_stump() { handle(:stump) }
      handle(:line(Line { bytes: bytes[start..end] }))
    }
    :copied(number) => handle(:copied(number))
    :to_read_again => {}
  }
}

// Gives up on any unfinished line, since no more will be read.
pub fn Follower.drop_stump(edit self, handle: fn(Piece)) {
  @set_stump_aside(handle)
  if @copies.give_up_stump() { handle(:stump) }
}

// Goes back to where an unfinished line began. It isn't reported yet, as a copy may bring it back.
fn Follower.set_stump_aside(edit self, handle: fn(Piece)) {
  is_line = @unfinished > 0 and not is_within_mark(@tail)
  if is_line and @copies.add_stump(@tail.last_items(@unfinished)) { handle(:stump) }
  @at -= @unfinished
  @tail.truncate(@tail.size - @unfinished)
  @unfinished = 0
}
