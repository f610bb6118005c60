// The file of rules, each a pattern for fields' names and the way to compare those fields.
import ./criterion { Criterion }

pub type Rule {
  pub readonly line_number: Int,
  pub readonly pattern: Text,
  pub readonly criterion: Criterion,
  pieces: List<Text>,  // the pattern, split at its stars
} where pieces.size > 0

pub data BadLine { number: Int, mistake: Mistake }

const forms: LogLine = "ignore, exact, within N, within N%, within N or N%, or within N wrap TURN"

pub table Mistake  | reason: LogLine {
  not_text         | "it isn't UTF-8"
  bad_form         | "expected a pattern and then {forms}, with no N below 0 and TURN above 0"
  repeated_pattern | "its pattern has a rule already"
}

const blanks = ascii_set(" \t")

pub fn parse(file: [u8]) -> List<Rule> {
  var rules = List<Rule>(), patterns = Set<Text>()
  for at, line in (file.strip_prefix("\u{feff}") else file).split('\n').list() {
    rule = parse_line(line, at + 1) else continue
    if patterns.has(rule.pattern) { fail BadLine { number: at + 1, mistake: :repeated_pattern } }
    patterns.add(rule.pattern)
    rules.push(rule)
  }

  rules
}

// Returns none for a blank line or a comment.
fn parse_line(line: [u8], number: Int) -> Rule? {
  (uncommented, _) = (line.strip_suffix("\r") else line).cut('#')
  text = uncommented.utf8() else fail BadLine { number, mistake: :not_text }
  words = text.split_in(blanks).filter(word => not word.is_empty())
  pattern = try words.first()
  criterion = Criterion.read(words[1..]) else fail BadLine { number, mistake: :bad_form }
  pieces = pattern.split('*').map(piece => copy piece)
  Rule { line_number: number, pattern, criterion, pieces }
}

pub fn Rule.matches(self, name: Str) -> Bool {
  claim never panics

  var rest = name.bytes.strip_prefix(@pieces[0]) else return false
  last = @pieces.size - 1
  if last == 0 { return rest.is_empty() }

  // The earliest place for each piece leaves the most room for those after it.
  for piece in @pieces[1..last] {
    at = rest.find_bytes(piece) else return false
    rest = rest[at + piece.size..]
  }

  rest.ends_with(@pieces[last])
}
