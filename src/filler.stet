// Looks past what a log holds besides its records: a byte-order mark, comments, blanks and zeros.
//
// This is only for finding the way about a file. Whether a line is a record is up to record.stet,
// where a `#` in the middle of one is damage.
import io

pub const byte_order_mark = "\u{feff}"

const chunk_size = 64 << 10

// A comment runs from the first of these on a line to that line's end.
const comment_sign: u8 = '#'

pub fn mark_size(top: [u8]) -> Size {
  if top.starts_with(byte_order_mark) { byte_order_mark.size } else { 0 }
}

// Whether a file that begins so has nothing yet but a mark, or part of one.
pub fn is_within_mark(top: [u8]) -> Bool { byte_order_mark.bytes.starts_with(top) }

// Takes whole lines. Returns the last record among them, from its `@` on, and where that begins.
pub fn last_record(lines: [u8]) -> (Int, [u8])? {
  var end = lines.size
  while end > 0 {
    start = (lines[..end].find_last('\n') else -1) + 1
    line = lines[start..end].cut(comment_sign).0
    if line.find('@') is some(indent) { return (start + indent, line[indent..]) }
    end = start - 1
  }

  none
}

// A line that's damaged or unfinished is more too.
pub fn has_more_than_filler(file: io.File) -> Bool {
  var buffer = List.filled(chunk_size, u8(0)), at = 0, is_in_comment = false
  loop {
    size = file.read_at(at, edit buffer)
    chunk = buffer[..size]
    if at == 0 and is_within_mark(chunk) { return false }
    start = if at == 0 { mark_size(chunk) } else { 0 }
    for byte in chunk[start..] {
      if byte == comment_sign or byte == '\n' { is_in_comment = byte == comment_sign }
      if not is_in_comment and not byte.is_space() and byte != 0 { return true }
    }

    if size < buffer.size { return false }
    at += size
  }
}
