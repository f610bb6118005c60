// Reads a log's whole lines.
import file_details
import io

const chunk_size = 64 << 10

pub type Piece =
  | line([u8])
  | stump  // A line was left unfinished. Its last value may be cut short, so it's never passed on.

pub type Follower { file: io.File, at: Int = 0, unfinished: List<u8> = [] }

pub fn Follower.open(path: Path) -> Follower {
  Follower { file: file_details.open_regular_file(path) }
}

// Reads a chunk, and passes on the lines that it completes. Returns true if there may be more.
pub fn Follower.read(edit self, handle: fn(Piece)) -> Bool {
  var chunk = List.filled(chunk_size, u8(0))
  size = @file.read_at(@at, edit chunk)
  @at += size
  @unfinished.extend(chunk[..size])
  if @unfinished.find_last('\n') is some(end) {
    for line in @unfinished[..end].split('\n') { handle(:line(line)) }
    @unfinished.remove_range(0, end + 1)
  }

  size == chunk_size
}

// Gives up on the rest of an unfinished line.
pub fn Follower.finish(edit self, handle: fn(Piece)) {
  if not @unfinished.is_empty() { handle(:stump) }
  @unfinished.clear()
}
