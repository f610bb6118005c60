import system { FakeDisk }

with Fs, Disk, FileInfo, FileControl = FakeDisk.new()

fn append(path: Path, text: Str) { io.open_to_write(path).add(text) }

fn empty_out(path: Path) { io.open_to_write(path).resize(0) }

// Looks the log up and reads all that's new. Returns the pieces that are wanted, as text.
fn Follower.read_all(edit self, is_wanted: fn(Piece) -> Bool) -> List<Text> {
  @look() catch io.Error { reason: :missing, .. } { expect not io.exists("log") }
  var seen = List<Text>()
  while @read(piece => if is_wanted(piece) { seen.push(describe(piece)) }) {}
  seen
}

fn Follower.new_lines(edit self) -> List<Text> { @read_all(piece => piece is :line(_)) }

// All that's new, with a space after each piece.
fn Follower.news(edit self) -> Text { @read_all(_ => true).map(piece => "{piece} ").join("") }

table describe(piece: Piece) -> Text {
  :line(line) => line.text().utf8_lossy()
  :stump      => "(stump)"
  :copied(_)  => "(copied)"
  :rotated    => "(rotated)"
  :truncated  => "(truncated)"
}

fn following(start: Str) -> Follower {
  var follower = Follower.new("log")
  append("log", start)
  _ = follower.news()
  follower
}

test "a line waits for its end, in a log that didn't exist at first" {
  var follower = Follower.new("log")
  expect follower.news() == ""
  append("log", "one\ntw")
  expect follower.news() == "one "
  append("log", "o\n")
  expect follower.news() == "two " and follower.news() == ""
}

test "a renamed log is read until its writer moves to the new one" {
  var follower = following("one\n")
  io.rename("log", "log.1")
  append("log", "")
  expect follower.news() == ""
  append("log.1", "two\n")
  expect follower.news() == "two "
  append("log.1", "three\nfo")
  append("log", "ur\n")
  expect follower.news() == "three (rotated) (stump) ur "
}

test "files that were seen are read in order, even once they've been removed" {
  var follower = following("")
  for line in ["one\n", "two\n", "three\n"] {
    append("log", line)
    follower.look()
    io.remove("log")
  }

  expect follower.news() == "one (rotated) two (rotated) three "
}

test "a log that's emptied is read from the top, even if it has grown back" {
  var follower = following("@1 x=1\n@2 x=")
  empty_out("log")
  again = each("", "@8 x=8\n", "@8 x=8\n@9 x=9\n")
  append("log", again)
  var seen = follower.news()
  follower.drop_stump(piece => seen.add("{describe(piece)} "))
  expect seen == "(truncated) (stump) {again.replace("\n", " ")}"
}

test "a torn line of any length can be taken back, but doesn't hide that a log was emptied" {
  torn = "x".repeat(each(1, 4095, 4096, 4097, 100_000))
  var follower = following("one\n{torn}")
  (start, news) = each(("one", "(stump) two "), ("uno", "(truncated) (stump) uno two "))
  empty_out("log")
  append("log", "{start}\ntwo\n")
  expect follower.news() == news
}

test "the gap that's left by a writer that doesn't append is skipped" {
  var follower = following("one\n")
  empty_out("log")
  io.open_to_write("log").write_at(200_000, "two\n")
  expect follower.news() == "(truncated) two "
}

test "a log that's replaced by a longer copy isn't read twice" {
  var follower = following("one\ntw")
  io.save("log", "one\ntwo\n")
  expect follower.news() == "(rotated) two "
}

test "a line may be longer than any chunk" {
  var follower = following("one\n")
  long = "0123456789".repeat(each(409, 410, 6553, 6554, 50_000))
  append("log", long)
  expect follower.news() == ""
  append("log", "\ntwo\n")
  expect follower.news() == "{long} two "
}

type Step = flush(Few) | look | read | rename | remove | empty_out | take_back(skips: Bool)
type Few = Int where 1 <= it <= 30

// The writer flushes and rotates at any byte, even partway through a line. It may also take back an
// unfinished line, and then write it again or skip it.
test "however a log is flushed and rotated, each whole record comes out once" (steps: List<Step>) {
  records = List.filled_by(3 * steps.size + 1, at => "@{1000 + at} x={1000 + at}")
  text = records.join("\n") + "\n"
  var follower = following(""), written = 0, seen = List<Text>()

  // These are the file that's being written, and the whole lines of those before it.
  var current = "", owed = List<Text>()
  for step in steps + [:read] {
    match step {
      :flush(size) => {
        append("log", text[written..written + size])
        current.add(text[written..written + size])
        written += size
      }
      :look => follower.look()
      :read => seen.append(follower.new_lines())
      :rename | :remove => {
        follower.look()
        if step is :rename { io.rename("log", "log.1") } else { io.remove("log") }
        append("log", "")
        owed.append(whole_records(replace(edit current, "")))
      }
      :empty_out => {
        empty_out("log")
        owed.append(whole_records(replace(edit current, "")).filter(line => seen.has(line)))
      }
      :take_back(skips) => {
        kept = (current.find_last('\n') else -1) + 1
        written += if skips { text[written..].find_or_end('\n') + 1 } else { kept - current.size }
        current.truncate(kept)
        io.open_to_write("log").resize(kept)
      }
    }
  }

  // The second half of a line that was split may come out too, but it can't be read as a record.
  expect seen.filter(line => line.starts_with("@")) == owed + whole_records(current)
}

fn whole_records(file: Str) -> List<Text> {
  parts = file.split('\n').map(part => copy part)
  parts[..parts.size - 1].filter(part => part.starts_with("@"))
}

// Writes the text a few bytes at a time, reading after each, and returns the lines that come out.
fn Follower.lines_from(edit self, text: Str, piece_size: Few) -> List<Text> {
  var lines = List<Text>()
  for bytes in text.bytes.chunks(piece_size) {
    io.open_to_write("log").add(bytes)
    lines.append(@new_lines())
  }

  lines
}

const mark = "\u{feff}"

test "one byte-order mark is skipped at the start of each file, and no other is" (
  files: List<(u8, Few, Bool)>,
) {
  var follower = following("")
  for at, (number, piece_size, is_renamed) in files {
    marks = Int(number) % 3
    expect follower.lines_from("{mark.repeat(marks)}@{at}\n{mark}two\n", piece_size)
      == ["{mark.repeat(max(marks - 1, 0))}@{at}", "{mark}two"]
    if is_renamed { io.rename("log", "log.1") } else { empty_out("log") }
  }
}

test "a late flush to a renamed log is read, though the new one has a header" {
  var follower = following("one\n")
  io.rename("log", "log.1")
  append("log", "# log opened\n")
  _ = follower.news()
  append("log.1", "two\n")
  expect follower.news() == "two "
  append("log", "three\n")
  expect follower.news() == "(rotated) # log opened three "
}

table Filler | line: Str {
  comment    | "# log opened at @3000\n"
  indented   | " \t# by the logger\r\n"
  empty      | "\n"
  blank      | " \r\n"
  zeros      | "\0\0"
}

type Fillers = List<Filler> where it.size <= 8
type Headers = List<(Bool, Fillers)> where it.size <= 4

test "an old file is read until a newer one has more than comments and blank lines" (
  newer_files: Headers,
  piece_size: Few,
) {
  var follower = following("@0\n"), cycle = 0
  io.rename("log", "log.1")
  for (has_mark, fillers) in newer_files {
    io.remove("log")
    header = mark.repeat(Int(has_mark)) + fillers.map(filler => filler.line).join("")
    for bytes in header.bytes.chunks(piece_size) {
      io.open_to_write("log").add(bytes)
      cycle += 1
      append("log.1", "@{cycle}\n")
      expect follower.news() == "@{cycle} "
    }
  }

  append("log", "@")
  expect follower.news().starts_with("(rotated) ")
}

test "a header may be longer than any chunk, and a damaged line ends it too" {
  var follower = following("one\n")
  io.rename("log", "log.1")
  append("log", "#{"x".repeat(each(65_533, 65_534, 65_535, 200_000))}\n")
  expect follower.news() == ""
  append("log", "noise\n")
  expect follower.news().ends_with("x noise ")
}

type Mishap = grow(Few) | lose_lines(Few) | begin_copy(is_new_file: Bool) | copy_some(Few) | read

// The logger's true log is `text`, and the file has its first `written` bytes.
test "however a log is copied or loses its last lines, each line comes out once, and none is torn" (
  has_mark: Bool,
  mishaps: List<Mishap>,
) {
  var follower = following(""), text = mark.repeat(Int(has_mark)), written = 0, cycle = 0
  var seen = List<Text>(), owed = List<Text>()
  for mishap in mishaps {
    match mishap {
      :grow(lines) => for _ in 0..lines {
        cycle += 1
        text.add("@{cycle}\n")
      }
      :lose_lines(lines) => {
        // A line that's torn and then lost would rightly be reported.
        io.open_to_write("log").add(text.bytes[written..])
        follower.collect(edit seen, edit owed)
        for _ in 0..lines { text.truncate(text.find_last('@') else break) }
        written = text.size
        io.open_to_write("log").resize(written)
      }
      :begin_copy(is_new_file) => {
        if is_new_file { io.remove("log") }
        empty_out("log")
        written = 0
      }
      :copy_some(size) => {
        piece = text.bytes[written..].first_items(size)
        io.open_to_write("log").add(piece)
        written += piece.size
      }
      :read => follower.collect(edit seen, edit owed)
    }
  }

  io.open_to_write("log").add(text.bytes[written..] + "@9999\n".bytes)
  follower.collect(edit seen, edit owed)
  expect seen == owed
}

// Reads the log. Each whole line that it has now is owed, unless it already was.
fn Follower.collect(edit self, edit seen: List<Text>, edit owed: List<Text>) {
  seen.append(@read_all(piece => piece is :line(_) | :stump))
  for line in whole_records(io.read("log").utf8_lossy().trim_prefix(mark)) {
    owed.push_unique(line)
  }
}

fn numbered(count: Int) -> Text { List.filled_by(count, at => "@{at}\n").join("") }

test "a log of any length may lose 1,000 lines, and one that loses more is read from the top" {
  (size, lost) = (each(1002, 9000), each(1000, 1001))
  var follower = following(numbered(size))
  empty_out("log")
  append("log", "{numbered(size - lost)}@new\n")
  expect follower.news().count("@") == if lost == 1000 { 1 } else { size - lost + 1 }
}

test "a log that differs on any line before its last 1,000 is read from the top" {
  var follower = following(numbered(9000))
  changed = each(0, 1, 5000, 5001, 5002, 7999)
  empty_out("log")
  _ = follower.news()
  append("log", numbered(9000).replace("@{changed}\n", "@other\n"))
  expect follower.news().count("@") == 9000
}

test "a log that has lost lines may lose 1,000 more" {
  var follower = following(numbered(9000))
  for kept in [8000, 7001] {
    io.open_to_write("log").resize(numbered(kept).size)
    append("log", "@new{kept}\n")
    expect follower.news().count("@") == 1
  }
}

test "a log that ends partway through a line is only torn if that line is new" {
  (ending, stumps) = each(("@2 x", 0), ("@3 x", 1))
  var follower = following("@1 x=1\n@2 x=2\n")
  empty_out("log")
  append("log", "@1 x=1\n{ending}")
  var seen = follower.news()
  follower.drop_stump(piece => seen.add(describe(piece)))
  expect seen == "(truncated) (copied) {"(stump)".repeat(stumps)}"
}

test "each torn line that's taken back is reported, even with no whole line between them" {
  var follower = following("@1\n@2 x"), seen = ""
  for ending in ["@3 x", "@4\n"] {
    io.open_to_write("log").resize(3)
    append("log", ending)
    seen.add(follower.news())
  }

  expect seen == "(stump) (stump) @4 "
}

// What all of a logger's files have in common. Any of it may be far longer than what differs.
type Layout { header: Bulk, indent: Bulk, fields: Bulk, footer: Bulk, padding: Bulk }

table Bulk | size: Size {
  nothing  | 0
  little   | 10
  pages    | 5000
  chunks   | 70_000
}

fn comments(bulk: Bulk) -> Text { "#{"-".repeat(999)}\n".repeat(bulk.size.ceil_div(1000)) }

fn Layout.file_of(self, cycles: [Int]) -> Text {
  (indent, fields) = (" ".repeat(@indent.size), "k".repeat(@fields.size))
  records = cycles.map(cycle => "{indent}@{cycle} ok={fields}\n").join("")
  comments(@header) + records + comments(@footer) + "\0".repeat(@padding.size)
}

// The cycles of the records that are new.
fn Follower.new_cycles(edit self) -> List<Int> {
  @new_lines().filter_map(line => (try line.cut('@').1).cut(' ').0.to_int())
}

type Rotation = refilled | replaced | replaced_unread
type Rotations = List<(Rotation, Bool)> where it.size <= 4

test "however alike a log's files are, each one's records come out, once and in order" (
  layout: Layout,
  rotations: Rotations,
) {
  var follower = following(""), written = List<Int>(), seen = List<Int>()
  for (rotation, is_longer) in rotations {
    cycles = List.filled_by(1 + Int(is_longer), at => 100 + written.size + at)
    append("log", layout.file_of(cycles))
    written.append(cycles)
    if rotation is :replaced_unread { follower.look() } else { seen.append(follower.new_cycles()) }
    if rotation is not :refilled { io.remove("log") }
    empty_out("log")
  }

  expect seen + follower.new_cycles() == written
}

test "a new file is read from its first record that differs, wherever that is" (layout: Layout) {
  var cycles = [100, 101, 102], follower = following(layout.file_of(cycles))
  changed = each(0..3)
  cycles[changed] = 999
  io.save("log", layout.file_of(cycles))
  expect follower.new_cycles() == cycles[changed..]
}

// A rotation while the computer is dead. A log isn't read while it's far ahead of the others.
type IdleRotation { is_removed: Bool, header: Filler?, is_read: Bool }
type IdleRotations = List<IdleRotation> where 1 <= it.size <= 3

fn Follower.rotate_idly(edit self, pattern: IdleRotations, times: Int) {
  for at in 0..times {
    rotation = pattern[at % pattern.size]
    if rotation.is_removed { io.remove("log") } else { io.rename("log", "log.1") }
    append("log", rotation.header?.line else "")
    if rotation.is_read { expect @news() == "" } else { @look() }
  }
}

test "however a dead computer's log is rotated, open files don't pile up, and it can come back" (
  pattern: IdleRotations,
  does_reopen: Bool,
) {
  var follower = following("@0\n"), writer = io.open_to_write("log")
  follower.rotate_idly(pattern, 40)
  open_files = Fs.open_count()
  follower.rotate_idly(pattern, 10)
  expect Fs.open_count() == open_files

  if does_reopen { writer = io.open_to_write("log") }
  writer.add("@1\n")
  news = follower.news()
  expect news.ends_with("@1 ") and news.count("(rotated)") == if does_reopen { 50 } else { 0 }
}

test "a file that has a record is read, however many rotations follow before its turn" {
  var follower = following("@0\n")
  unread: IdleRotations = [IdleRotation { is_removed: true, header: none, is_read: false }]
  follower.rotate_idly(unread, 1)
  writer = io.open_to_write("log")
  follower.rotate_idly(unread, each(0, 31))
  writer.add("@1\n")
  follower.rotate_idly(unread, 40)
  append("log", "@2\n")
  expect follower.new_cycles() == [1, 2]
}
