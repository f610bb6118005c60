// The files that have had a log's name: which are kept open, and when the writer has left one.
part of follow

// A writer may be slow to flush to a new file, so one isn't given up until this many have followed.
const idle_rotations = 32

type LogFile {
  file: io.File,
  identity: io.Stat,
  rotations: Int = 1,  // how many there were since the file before it that's still open
}

// Opens the file that has the log's name now, unless it's open already.
pub fn Follower.look(edit self) {
  // This only saves opening it again. If it fails, the opening shows whether anything is wrong.
  named = io.stat(@path) catch _ { none }
  if named is some(found) and @holds(found) { return }
  file = file_details.open_regular_file(@path)
  identity = file.stat()
  if @holds(identity) { return }
  @files.push_back(LogFile { file, identity })
  @close_idle_file()
}

// A dead computer's log may be rotated for ever, and its empty files would use up those that can be
// open. The oldest is always kept, as that's where its writer was last seen.
fn Follower.close_idle_file(edit self) {
  at = @files.size - 1 - idle_rotations
  if at < 1 { return }

  // One that can't be read may have records. `read` reports the failure when it gets there.
  is_needed = has_more_than_filler(@files[at].file) catch _ { true }
  if is_needed { return }
  closed = @files.remove(at)
  @files[at].rotations += closed.rotations
}

pub fn Follower.has_opened(self) -> Bool { not @files.is_empty() }

fn Follower.holds(self, file: io.Stat) -> Bool {
  @files.any(held => held.identity.is_same_file(file))
}

pub fn Follower.shares_a_file_with(self, other: Follower) -> Bool {
  @files.any(held => other.holds(held.identity))
}

// A rotation may create the new file, with a header, well before the writer leaves the old one.
fn Follower.has_writer_moved_on(self) -> Bool {
  for newer in 1..@files.size {
    if has_more_than_filler(@files[newer].file) { return true }
  }

  false
}
