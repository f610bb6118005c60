// Whether what's being read is still the same log. Three quick checks say whether the place in it
// can be kept, and each covers what the one before can't:
//
// 1. `tail`, the last bytes that were read, is read again each time. That shows a file that was
//    emptied or cut back. Its size wouldn't, since it can grow back between two reads.
// 2. `latest_record` is read again too, since a tail may have nothing but padding, or fields that
//    never change. A rewrite in place that alters neither isn't seen (see README.md's limits).
// 3. `begin_alike` is for a rotation. The new file only keeps the place if it has every byte of the
//    old one. That can be checked in full, as it's done once and both files are still open.
//
// If the place can't be kept, the log is read from its top, and `Copies` decides the rest. It knows
// the lines that were read before, and passes over them for as long as the log comes back the same.
// If it differs too early to be a copy, it's read from its top once more, as another log.
part of follow

const finished_tail = 4096  // how much of the tail comes before the unfinished line

// A record from its cycle number on, up to a chunk of it, and where that is in the file.
type Landmark { at: Int, bytes: List<u8> }

// What has become of the bytes that were read from the current file.
type Past =
  | intact
  | stump_taken_back  // A logger may take back a line that a crash tore, and leave the rest.
  | cut_back

// `bytes` has to have been read just before, from where the tail began. Then a file that was
// refilled before that read is found out by its latest record.
fn Follower.check_past(self, bytes: [u8]) -> Past {
  if not @still_has_latest_record() { return :cut_back }
  if bytes.starts_with(@tail) { return :intact }
  finished = @tail[..@tail.size - @unfinished]
  if not finished.is_empty() and bytes.starts_with(finished) {
    :stump_taken_back
  } else {
    :cut_back
  }
}

// A record that's within the tail is checked along with that, and needs no read of its own.
fn Follower.still_has_latest_record(self) -> Bool {
  record = @latest_record else return true
  record.at >= @at - @tail.size
    or @files[0].file.read_exact(record.at, record.bytes.size) == record.bytes
}

// Whether both files have at least `size` bytes, and those are the same.
fn begin_alike(first: io.File, second: io.File, size: Int) -> Bool {
  for at in 0..size by chunk_size {
    chunk = first.read_exact(at, min(chunk_size, size - at)) else return false
    if second.read_exact(at, chunk.size) != chunk { return false }
  }

  true
}
