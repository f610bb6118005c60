// The six ways to compare two values of a field.
import ./number { Number, gap_between, gap_round, is_within_percent, value_of }
import ./tolerance { Tolerance, is_within }

pub type Criterion =
  | ignore
  | exact
  | absolute(Tolerance)
  | relative(percent: Tolerance)
  | either(Tolerance, percent: Tolerance)
  | wrapped(Tolerance, turn: Turn)

pub type Turn = Tolerance where it.exact.is_positive()

// Reads the words that follow a rule's pattern. Returns none unless they're one of the six forms.
pub fn Criterion.read(words: [Str]) -> Criterion? {
  match words {
    ["ignore"] => :ignore
    ["exact"] => :exact
    ["within", percent] if percent.ends_with("%") => :relative(try read_percent(percent))
    ["within", amount] => :absolute(try Tolerance.read(amount))
    ["within", amount, "or", percent] =>
      :either(try Tolerance.read(amount), try read_percent(percent))
    ["within", amount, "wrap", turn] =>
      :wrapped(try Tolerance.read(amount), try Turn.of(try Tolerance.read(turn)))
    else => none
  }
}

fn read_percent(word: Str) -> Tolerance? { Tolerance.read(try word.strip_suffix("%")) }

// The words that follow `within`.
pub table Criterion.bounds(self) -> Text? {
  :ignore or :exact        => none
  :absolute(amount)        => amount.text
  :relative(percent)       => "{percent.text}%"
  :either(amount, percent) => "{amount.text} or {percent.text}%"
  :wrapped(amount, turn)   => "{amount.text} wrap {turn.text}"
}

pub spec fn Criterion.is_met(self, first: Str, second: Str) -> Bool {
  if self is :ignore or first == second { return true }
  x = value_of(first) else return false
  y = value_of(second) else return false
  match self {
    :ignore | :exact => false
    :absolute(amount) => is_within(amount.text, first, second)
    :relative(percent) => is_within_percent(percent.exact.value(), x, y)
    :either(amount, percent) =>
      is_within(amount.text, first, second) or is_within_percent(percent.exact.value(), x, y)
    :wrapped(amount, turn) => gap_round(turn.exact.value(), x, y) <= amount.exact.value()
  }
}

pub fn Criterion.accepts(self, first: Str, second: Str) -> Bool {
  claim result == @is_met(first, second)

  // It doesn't matter which computer gave which value.
  claim result == @is_met(second, first)

  first == second or match self {
    :ignore => true
    :exact => false
    :absolute(amount) => amount.covers(first, second)
    :relative(percent) => covers_as_percent(percent, first, second)
    :either(amount, percent) =>
      amount.covers(first, second) or covers_as_percent(percent, first, second)
    :wrapped(amount, _) => @gap(first, second) is some(gap) and gap.is_at_most(amount.exact)
  }
}

fn covers_as_percent(percent: Tolerance, first: Str, second: Str) -> Bool {
  x = Number.read(first) else return false
  y = Number.read(second) else return false
  x.is_within_percent_of(y, percent.exact)
}

pub spec fn Criterion.true_gap(self, first: Str, second: Str) -> Int? {
  (x, y) = (try value_of(first), try value_of(second))
  if self is :wrapped(_, turn) { gap_round(turn.exact.value(), x, y) } else { gap_between(x, y) }
}

// Returns none unless both values are numbers.
pub fn Criterion.gap(self, first: Str, second: Str) -> Number? {
  claim result?.value() == @true_gap(first, second)

  (x, y) = (try Number.read(first), try Number.read(second))
  if self is :wrapped(_, turn) { x.gap_round_to(y, turn.exact) } else { x.gap_to(y) }
}
