fn new_book() -> Rulebook {
  Rulebook.new(rules.parse("ab exact\na* exact\n*b exact\naa exact"))
}

table Name | place: Int? {
  ab       | 0
  aa       | 1
  bb       | 2
  ba       | none
}

test "a field takes the first rule that matches, whichever came before it" (names: List<Name>) {
  var book = new_book()
  for field in names { book.assign(field.name) }
  for field in Name.all { expect book.find(field.name) == field.place }
  expect book.unused().map(rule => rule.line_number)
    == [1, 2, 3, 4].filter(line => not names.any(field => field.place == line - 1))
}

test "endless new names are forgotten, but not the rules that they took" {
  var book = new_book()
  book.assign("ab")
  for number in 0..20 { book.assign("a{number}{"-".repeat(max_known_bytes / 16)}") }
  expect book.known.size == 4 and book.find("ab") == 0
  expect book.unused().map(rule => rule.pattern) == ["*b", "aa"]
}
