// Compares one cycle's records field by field, and gives the verdict.
import ./align { Row }
import ./computer { Computer }
import ./criterion { Criterion }
import ./record { Record }
import ./rulebook { Rulebook }

// How fields are compared. The options each name one field, and outrank the rules.
pub data Standard { options: Map<Text, Criterion> = Map(), book: Rulebook = Rulebook.new() }

const letter_for_letter = Criterion.exact

// A field's option, or else the first rule that matches it.
pub spec fn Standard.asks_of(self, name: Str) -> Criterion {
  if @options.get(name) is some(chosen) { return chosen }
  place = @book.rules.find_where(rule => rule.matches(name)) else return :exact
  @book.rules[place].criterion
}

pub fn Standard.criterion(self, name: Str) -> read Criterion {
  claim identical(result, @asks_of(name))

  if @options.get(name) is some(chosen) { return chosen }
  place = @book.find(name) else return letter_for_letter
  @book.rules[place].criterion
}

// Has each of the record's fields take its rule. That changes no field's criterion.
pub fn Standard.assign_rules(edit self, entry: Record) {
  claim identical(@options, old @options) and identical(@book.rules, old @book.rules)

  if @book.rules.is_empty() { return }
  for name, _ in entry.fields {
    if not @options.has(name) { @book.assign(name) }
  }
}

fn Standard.ignores(self, name: Str) -> Bool { @criterion(name) is :ignore }

pub type Verdict =
  | agreed                 // At least two computers have the cycle, and all of those agree.
  | odd_one_out(Computer)  // The other two agree, and it differs from both.
  | disputed               // Some differ, but there's no odd one out.
  | unchecked              // There aren't two records to compare.

pub fn Verdict.is_disagreement(self) -> Bool { self is :odd_one_out(_) | :disputed }

pub fn judge(row: Row, standard: Standard) -> Verdict {
  // A computer is blamed exactly when the other two agree and it differs from both.
  claim every suspect: Computer {
    (result == :odd_one_out(suspect)) == (every x: Computer, y: Computer {
      if Int(x) < Int(y) {
        row.record(x) is some(first)
          and row.record(y) is some(second)
          and are_alike(first, second, standard) == (suspect != x and suspect != y)
      }
    })
  }

  // A difference is never passed over, and a missing record is never taken for one.
  claim (result is :odd_one_out(_) | :disputed) == (any x: Computer, y: Computer {
    Int(x) < Int(y)
      and row.record(x) is some(first)
      and row.record(y) is some(second)
      and not are_alike(first, second, standard)
  })

  // Nobody is blamed for a cycle that any log lacks, or for outputs that another computer shares.
  claim if result is :odd_one_out(blamed) {
    every other: Computer {
      row.record(blamed) is some(own)
        and row.record(other) is some(theirs)
        and (other == blamed or own.fields != theirs.fields)
    }
  }

  claim (result is :unchecked) == (row.absent().size >= 2)

  verdict_of_pairs(
    compare(row, :a, :b, standard),
    compare(row, :a, :c, standard),
    compare(row, :b, :c, standard),
  )
}

spec fn are_alike(first: Record, second: Record, standard: Standard) -> Bool {
  every name: Text { are_alike_on(name, first, second, standard) }
}

spec fn are_alike_on(name: Text, first: Record, second: Record, standard: Standard) -> Bool {
  opaque

  claim if first.fields.get(name) == second.fields.get(name) { result }

  match (first.fields.get(name), second.fields.get(name)) {
    (none, none) => true
    (some(x), some(y)) => standard.asks_of(name).is_met(x, y)
    else => standard.asks_of(name) is :ignore
  }
}

type Pair = same | differ | incomplete

// With a tolerance, A can agree with B and B with C while A and C differ. Nobody is odd then.
table verdict_of_pairs(a_b: Pair, a_c: Pair, b_c: Pair) -> Verdict {
  :differ     | :differ     | :same       => :odd_one_out(:a)
  :differ     | :same       | :differ     => :odd_one_out(:b)
  :same       | :differ     | :differ     => :odd_one_out(:c)
  :differ     | _           | _           => :disputed
  _           | :differ     | _           => :disputed
  _           | _           | :differ     => :disputed
  :incomplete | :incomplete | :incomplete => :unchecked
  _           | _           | _           => :agreed
}

fn compare(row: Row, x: Computer, y: Computer, standard: Standard) -> Pair {
  first = row.record(x) else return :incomplete
  second = row.record(y) else return :incomplete
  if standard.finds_alike(first, second) { :same } else { :differ }
}

fn Standard.finds_alike(self, first: Record, second: Record) -> Bool {
  claim result == are_alike(first, second, self)

  // It doesn't matter which computer gave which record.
  claim result == are_alike(second, first, self)

  // No rule can part two records that are the same. Both ways round mean the same, but `judge` puts
  // the blamed record first, whichever it is, and its proof is slow if it has to turn a Map's `==`.
  claim if first.fields == second.fields or second.fields == first.fields { result }

  first.fields.all((name, _) => @accepts(name, first, second))
    and second.fields.all((name, _) => first.fields.has(name) or @ignores(name))
}

// Returns true if two records agree on this field.
fn Standard.accepts(self, name: Str, first: Record, second: Record) -> Bool {
  x = first.fields.get(name)
  y = second.fields.get(name)
  if x == y { return true }
  if x is some(own) and y is some(other) {
    @criterion(name).accepts(own, other)
  } else {
    @ignores(name)
  }
}

spec fn differ_on(name: Text, row: Row, x: Computer, y: Computer, standard: Standard) -> Bool {
  row.record(x) is some(first)
    and row.record(y) is some(second)
    and not are_alike_on(name, first, second, standard)
}

// The names of the fields on which any two of the row's records differ, in alphabetical order.
pub fn differing_fields(row: Row, standard: Standard) -> List<Text> {
  claim every name: Text {
    result.has(name)
      == any x: Computer, y: Computer { Int(x) < Int(y) and differ_on(name, row, x, y, standard) }
  }

  claim every name in result { result.count_of(name) == 1 }

  var names = Set<Text>()
  standard.add_differences(row, :a, :b, edit names)
  standard.add_differences(row, :a, :c, edit names)
  standard.add_differences(row, :b, :c, edit names)
  names.keys().sorted()
}

fn Standard.add_differences(self, row: Row, x: Computer, y: Computer, edit names: Set<Text>) {
  claim every name: Text {
    names.has(name) == ((old names).has(name) or differ_on(name, row, x, y, self))
  }

  first = row.record(x) else return
  second = row.record(y) else return
  for name, _ in first.fields {
    invariant every each: Text {
      names.has(each)
        == ((old names).has(each)
          or (first.fields.has(each) and not _rest.has(each) and differ_on(each, row, x, y, self)))
    }

    if not @accepts(name, first, second) { names.add(name) }
  }

  for name, _ in second.fields {
    invariant every each: Text {
      names.has(each)
        == ((old names).has(each)
          or ((first.fields.has(each) or not _rest.has(each)) and differ_on(each, row, x, y, self)))
    }

    if not first.fields.has(name) and not @ignores(name) { names.add(name) }
  }
}
