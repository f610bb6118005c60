// Reads a log's whole lines as it grows, and through its rotations.
//
// A line is never pieced together across a rotation, since its halves could be from different
// cycles, and would then look like a wrong value.
import file_details
import io

const chunk_size = 64 << 10
const min_tail = 4096
const zero_bytes = ascii_set("\0")

pub type Piece =
  | line([u8])
  | stump  // A line was left unfinished. Its last value may be cut short, so it's never passed on.
  | rotated
  | truncated

pub type Follower {
  path: Path,
  // The files that have had this name, oldest first. Each is opened as soon as it's seen, so it can
  // still be read after it has been renamed or removed.
  files: Deque<LogFile> = Deque(),
  at: Int = 0,
  // The last bytes before `at`. Each read takes them in again, to check that they're still there.
  // The size wouldn't do, since a file can be emptied and grow back between two reads.
  tail: List<u8> = [],
  unfinished: Int = 0,  // how many of those are a line that has yet to end
  is_new_file: Bool = false,
}

type LogFile { file: io.File, identity: io.Stat }

pub fn Follower.new(path: Path) -> Follower { Follower { path } }

// Opens the file that has the log's name now, unless it's open already.
pub fn Follower.look(edit self) {
  if io.stat(@path) is some(found) and @holds(found) { return }
  file = file_details.open_regular_file(@path)
  identity = file.stat()
  if not @holds(identity) { @files.push_back(LogFile { file, identity }) }
}

pub fn Follower.has_opened(self) -> Bool { not @files.is_empty() }

fn Follower.holds(self, file: io.Stat) -> Bool {
  @files.any(held => held.identity.is_same_file(file))
}

pub fn Follower.shares_a_file_with(self, other: Follower) -> Bool {
  @files.any(held => other.holds(held.identity))
}

// Reads a chunk, and passes on the lines that it completes. Returns true if there may be more.
pub fn Follower.read(edit self, handle: fn(Piece)) -> Bool {
  if @files.is_empty() { return false }

  // This is asked before the read, so that the read sees the last of what went to the old file.
  is_superseded = @has_writer_moved_on()
  var bytes = List.filled(@tail.size + max(chunk_size, @unfinished), u8(0))
  size = @files[0].file.read_at(@at - @tail.size, edit bytes)
  is_new_file = replace(edit @is_new_file, false)
  if not bytes[..size].starts_with(@tail) {
    @finish(handle)
    (@at, @tail) = (0, [])
    if not is_new_file { handle(:truncated) }
    return true
  }

  @take_lines(bytes[..size], handle)
  if size == bytes.size { return true }
  if not is_superseded { return false }

  // The place is kept, in case the new file is a longer copy of the old one. If it isn't, the next
  // read finds that the tail differs, and starts from the top.
  _ = @files.pop_front()
  @is_new_file = true
  handle(:rotated)
  true
}

// A rotation may create the new file well before the writer stops using the old one.
fn Follower.has_writer_moved_on(self) -> Bool {
  for newer in 1..@files.size {
    if @files[newer].file.size() > 0 { return true }
  }

  false
}

// `bytes` begins with the tail.
fn Follower.take_lines(edit self, bytes: [u8], handle: fn(Piece)) {
  var start = @tail.size - @unfinished
  loop {
    // If a log is emptied under a writer that doesn't append, the system fills the gap with zeros.
    start = bytes.skip(start, zero_bytes)
    length = bytes[start..].find('\n') else break
    handle(:line(bytes[start..start + length]))
    start += length + 1
  }

  @at += bytes.size - @tail.size
  @unfinished = bytes.size - start
  @tail = copy bytes.last_items(max(min_tail, @unfinished))
}

// Gives up on the rest of an unfinished line.
pub fn Follower.finish(edit self, handle: fn(Piece)) {
  if @unfinished > 0 { handle(:stump) }
  @unfinished = 0
}
