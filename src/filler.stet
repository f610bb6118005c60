// Looks past what a log holds besides its records: a byte-order mark, comments, blanks and zeros.
//
// This is only for finding the way about a file. Whether a line is a record is up to record.stet,
// where a `#` in the middle of one is damage.
import io

pub const byte_order_mark = "\u{feff}"

const blanks = ascii_set_where(byte => byte.is_space() or byte == 0)
const chunk_size = 64 << 10

pub fn mark_size(top: [u8]) -> Size {
  if top.starts_with(byte_order_mark) { byte_order_mark.size } else { 0 }
}

// Whether a file that begins so has nothing yet but a mark, or part of one.
pub fn is_within_mark(top: [u8]) -> Bool { byte_order_mark.bytes.starts_with(top) }

// A comment runs from a line's first `#` to its end. Returns what's before it, and whether there
// is one.
fn cut_comment(line: [u8]) -> ([u8], Bool) {
  (text, comment) = line.cut('#')
  (text, comment is not none)
}

// Takes whole lines. Returns the last record among them, from its `@` on, and where that begins.
pub fn last_record(lines: [u8]) -> (Int, [u8])? {
  var end = lines.size
  while end > 0 {
    start = (lines[..end].find_last('\n') else -1) + 1
    (line, _) = cut_comment(lines[start..end])
    if line.find('@') is some(indent) { return (start + indent, line[indent..]) }
    end = start - 1
  }

  none
}

// A line that's damaged or unfinished is more too.
pub fn has_more_than_filler(file: io.File) -> Bool {
  var buffer = List.filled(chunk_size, u8(0)), at = 0, is_in_comment = false
  loop {
    size = file.read_at(at, edit buffer)
    chunk = buffer[..size]
    if at == 0 and is_within_mark(chunk) { return false }
    start = if at == 0 { mark_size(chunk) } else { 0 }
    if has_text(chunk[start..], edit is_in_comment) { return true }
    if size < buffer.size { return false }
    at += size
  }
}

// A chunk may begin and end partway through a comment, so `is_in_comment` is carried to the next.
fn has_text(chunk: [u8], edit is_in_comment: Bool) -> Bool {
  var start = 0
  loop {
    if not is_in_comment { start = chunk.skip(start, blanks) }
    (line, rest) = chunk[start..].cut('\n')
    (text, has_comment) = cut_comment(line)
    if not is_in_comment and not text.is_empty() { return true }
    is_in_comment = rest is none and (is_in_comment or has_comment)
    if rest is none { return false }
    start += line.size + 1
  }
}
