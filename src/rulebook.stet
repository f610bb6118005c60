// Which rule each field takes. A name is matched against the patterns once, and not in every cycle.
import ./rules { Rule }

// A log may make up new names without end, so all are forgotten once they take this much memory.
const max_known_bytes = 8 << 20

// What each name counts for, on top of its own bytes.
const name_weight = 64

pub type Rulebook {
  pub readonly rules: List<Rule>,
  known: Map<Text, Int?> = Map(),  // the place of each name's rule, if it has one
  known_bytes: Int = 0,
  taken: Set<Int> = Set(),
}
  claim every name, place in @known { place == search(@rules, name) }

pub fn Rulebook.new(take rules: List<Rule> = []) -> Rulebook { Rulebook { rules } }

fn search(rules: [Rule], name: Str) -> Int? { rules.find_where(rule => rule.matches(name)) }

// The place of the first rule that matches.
pub fn Rulebook.find(self, name: Str) -> Int? {
  claim result == @rules.find_where(rule => rule.matches(name))

  if @known.get(name) is some(place) { place } else { search(@rules, name) }
}

// Says that a field with this name takes its rule.
pub fn Rulebook.assign(edit self, name: Str) {
  claim identical(@rules, old @rules)

  if @known.has(name) { return }
  if @known_bytes > max_known_bytes { (@known, @known_bytes) = (Map(), 0) }
  place = search(@rules, name)
  if place is some(at) { @taken.add(at) }
  @known[name] = place
  @known_bytes += name_weight + name.size
}

// The rules that no field has taken, in the file's order.
pub fn Rulebook.unused(self) -> List<Rule> {
  var unused = List<Rule>()
  for at, rule in @rules {
    if not @taken.has(at) { unused.push(rule) }
  }

  unused
}
