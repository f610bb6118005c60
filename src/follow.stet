// Reads a log's whole lines as it grows, and through its rotations.
//
// A line is never pieced together across a rotation, since its halves could be from different
// cycles, and would then look like a wrong value.
part follow/files, follow/lines, follow/same_log

import file_details
import io
import ./copies { Copies }
import ./filler { byte_order_mark, has_more_than_filler, is_within_mark, last_record, mark_size }

const chunk_size = 64 << 10

// One line of a log, with the newline that shows that its writer finished it.
pub type Line { bytes: [u8] }
  claim @bytes.size > 0 and @bytes.find('\n') == @bytes.size - 1

pub fn Line.text(self) -> [u8] {
  claim result + ['\n'] == @bytes

  @bytes[..@bytes.size - 1]
}

pub type Piece =
  | line(Line)
  | stump  // A line was left unfinished. Its last value may be cut short, so it's never passed on.
  | copied(number: Int)  // The line with this number has been passed on before.
  | rotated
  | truncated

pub type Follower {
  path: Path,
  // The files that have had this name, oldest first. Each is opened as soon as it's seen, so it can
  // still be read after it has been renamed or removed.
  files: Deque<LogFile> = Deque(),
  at: Int = 0,
  // These recognize the log, as follow/same_log.stet explains.
  tail: List<u8> = [],  // the last bytes before `at`
  unfinished: Int = 0,  // how many of those are a line that has yet to end
  latest_record: Landmark? = none,
  copies: Copies = Copies.new(),
}
  claim 0 <= @unfinished <= @tail.size <= @at
  claim not @tail[@tail.size - @unfinished..].has('\n')

// What comes after the bytes of one read.
type Next =
  | more_bytes
  | nothing_yet
  | newer_file(is_copy: Bool)  // The writer has left this file, and all of it has been read.

pub fn Follower.new(path: Path) -> Follower { Follower { path } }

// Reads a chunk, and passes on the lines that it completes. Returns true if there may be more.
pub fn Follower.read(edit self, handle: fn(Piece)) -> Bool {
  // Each line comes whole from a single read, so it's never pieced together from two files, or from
  // before and after a file was emptied.
  claim before Follower.take_lines(_, bytes, _) {
    last io.File.read_at(_, _, into) returned size and size <= into.size and bytes == into[..size]
  }

  claim Follower.take_lines.calls.size <= 1

  // After a failure, the next read carries on from the same place.
  claim if fails {
    identical(self, old self) and Follower.take_lines never called
  }

  if @files.is_empty() { return false }

  // This is asked before the read, so that the read sees the last of what went to the old file.
  is_superseded = @has_writer_moved_on()
  var buffer = List.filled(@tail.size + max(chunk_size, @unfinished), u8(0))
  size = @files[0].file.read_at(@at - @tail.size, edit buffer)

  // All that can fail is done before anything changes.
  match @check_past(buffer[..size]) {
    :intact => {
      next = @find_next(size, buffer.size, is_superseded)
      @take_lines(buffer[..size], handle)
      return @go_on(next, handle)
    }
    :stump_taken_back => @set_stump_aside(handle)
    :cut_back => {
      @start_over(handle)
      handle(:truncated)
    }
  }

  true
}

// A read from the start of the tail has just got `size` bytes, and had room for `room`.
fn Follower.find_next(self, size: Size, room: Size, is_superseded: Bool) -> Next {
  if size == room { return :more_bytes }
  if not is_superseded { return :nothing_yet }
  :newer_file(begin_alike(@files[0].file, @files[1].file, @at - @tail.size + size))
}

// Gets ready for the next read, and returns true if that may find more.
fn Follower.go_on(edit self, next: Next, handle: fn(Piece)) -> Bool {
  // This comes first, since lines of this file were passed over that were new after all.
  if @copies.is_other_log() {
    @rewind()
    return true
  }

  if next is :newer_file(is_copy) { @move_to_newer_file(is_copy, handle) }
  next is not :nothing_yet
}

// The place is only kept in a copy of all that was read. A shorter copy is found from its top.
fn Follower.move_to_newer_file(edit self, is_copy: Bool, handle: fn(Piece)) {
  _ = @files.pop_front()
  for _ in 0..@files[0].rotations { handle(:rotated) }
  if not is_copy { @start_over(handle) }
}

fn Follower.start_over(edit self, handle: fn(Piece)) {
  @set_stump_aside(handle)
  @rewind()
}

fn Follower.rewind(edit self) {
  (@at, @tail, @unfinished, @latest_record) = (0, [], 0, none)
  @copies.rewind()
}
