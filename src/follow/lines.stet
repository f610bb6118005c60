// Cuts what was read into whole lines, and holds back the one that's unfinished.
part of follow

const zero_bytes = ascii_set("\0")

fn Follower.take_lines(edit self, bytes: [u8], handle: fn(Piece)) {
  proved require @tail.is_prefix_of(bytes)
  spec is_at_mark = old @at == old @unfinished and bytes.starts_with(byte_order_mark)
  spec first = if is_at_mark { byte_order_mark.size } else { old @tail.size - old @unfinished }

  // Each newline that's new ends one line, which begins where the one before it ended.
  claim pass_on.calls.size == bytes[first..].count_of('\n')
  claim before pass_on(from, start, end, _, _) {
    from == bytes
      and first <= start < end <= bytes.size
      and pass_on.calls.size == bytes[first..start].count_of('\n')
      and is_line_start(bytes, first, start)
  }

  // What follows the last one is held back.
  claim @tail == bytes[bytes.size - @tail.size..]
  claim @at == old @at + bytes.size - old @tail.size
  claim bytes.size - @unfinished >= first and is_line_start(bytes, first, bytes.size - @unfinished)

  is_at_top = @at == @unfinished
  var start = if is_at_top { mark_size(bytes) } else { @tail.size - @unfinished }
  loop {
    invariant first <= start <= bytes.size and is_line_start(bytes, first, start)
    invariant pass_on.calls.size == bytes[first..start].count_of('\n')

    // If a log is emptied under a writer that doesn't append, the system fills the gap with zeros.
    start = bytes.skip(start, zero_bytes)
    length = bytes[start..].find('\n') else break
    pass_on(bytes, start, start + length + 1, edit @copies, handle)
    start += length + 1
  }

  finished = bytes[@tail.size - @unfinished..start]
  if last_record(finished) is some((offset, record)) {
    @latest_record = Landmark {
      at: @at - @unfinished + offset,
      bytes: record.first_items(chunk_size),
    }
  }

  @at += bytes.size - @tail.size
  @unfinished = bytes.size - start
  @tail = copy bytes.last_items(finished_tail + @unfinished)
}

// Nothing but zeros lies between `at` and the last newline before it, or else `first`.
spec fn is_line_start(bytes: [u8], first: Int, at: Int) -> Bool {
  require 0 <= first <= at <= bytes.size
  decreases at

  at == first
    or bytes[at - 1] == '\n'
    or (bytes[at - 1] == 0 and is_line_start(bytes, first, at - 1))
}

fn pass_on(bytes: [u8], start: Size, end: Size, edit copies: Copies, handle: fn(Piece)) {
  proved require start < end <= bytes.size and bytes[start..end].find('\n') == end - start - 1

  match copies.add(bytes[start..end]) {
    :new => {
      if copies.give_up_stump() { handle(:stump) }
      handle(:line(Line { bytes: bytes[start..end] }))
    }
    :copied(number) => handle(:copied(number))
    :to_read_again => {}
  }
}

// Gives up on any unfinished line, since no more will be read.
pub fn Follower.drop_stump(edit self, handle: fn(Piece)) {
  @set_stump_aside(handle)
  if @copies.give_up_stump() { handle(:stump) }
}

// Goes back to where an unfinished line began. It isn't reported yet, as a copy may bring it back.
fn Follower.set_stump_aside(edit self, handle: fn(Piece)) {
  is_line = @unfinished > 0 and not is_within_mark(@tail)
  if is_line and @copies.add_stump(@tail.last_items(@unfinished)) { handle(:stump) }
  @at -= @unfinished
  @tail.truncate(@tail.size - @unfinished)
  @unfinished = 0
}
