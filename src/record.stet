// One line of a log, such as `@1042 boot=3 mode=ASCENT pitch=1.25`.
//
// A computer that dies partway through a line leaves a stump, and whatever it writes next is joined
// to that. The format is strict so that such a line is unreadable, rather than a record with a
// wrong value. That's why `@` and `#`, which begin a line, can't be anywhere else in one.

pub type Cycle = Int where it >= 0

pub data Record {
  cycle: Cycle,
  boot: Text?,              // It changes when the computer reboots, and isn't an output.
  fields: Map<Text, Text>,  // the outputs, by name
  line: Text,               // as it was in the log
}

pub table Damage | reason: Str {
  not_text       | "it isn't printable text"
  no_cycle       | "it doesn't begin with @ and a cycle number"
  joined         | "it has an @ or a # in the middle"
  bad_field      | "it has a word that isn't NAME=VALUE"
  repeated_field | "it has a field twice"
  unfinished     | "it was never finished"
}

const line_starts = ascii_set("@#")
const plain_ascii = ascii_set_where(byte => byte is ' '..='~')

// Reads a whole line, without its ending. Returns none for a blank line or a comment.
pub fn parse(line: [u8]) -> Record? {
  claim if succeeds and result is some(record) { record.line == line.trim() }

  // Any other line is a record or is reported.
  claim (succeeds and result is none) == (line.trim().is_empty() or line.trim().starts_with("#"))

  trimmed = line.trim()
  if trimmed.is_empty() or trimmed.starts_with("#") { return none }

  text = trimmed.utf8() else fail Damage.not_text
  if not is_printable(text) { fail Damage.not_text }
  body = text.strip_prefix("@") else fail Damage.no_cycle
  if body.find_in(line_starts) is not none { fail Damage.joined }

  var words = body.words()
  cycle = parse_cycle(words.next() else "") else fail Damage.no_cycle
  var fields = Map<Text, Text>()
  while words.next() is some(word) {
    (name, some(value)) = word.cut('=') else fail Damage.bad_field
    if name.is_empty() or value.has('=') { fail Damage.bad_field }
    if fields.has(name) { fail Damage.repeated_field }
    fields[name] = value
  }

  boot = fields.swap_remove("boot")
  Record { cycle, boot, fields, line: text }
}

// Most lines are plain ASCII, which is much quicker to check.
fn is_printable(text: Str) -> Bool {
  text.bytes.skip(0, plain_ascii) == text.size
    or text.chars.all(char => char == '\t' or not char.is_unsafe_to_print())
}

fn parse_cycle(digits: Str) -> Cycle? { Cycle.of(try digits.parse_digits(10)) }
