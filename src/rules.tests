fn lines_and_patterns(file: [u8]) -> List<Text> {
  parse(file).map(rule => "{rule.line_number} {rule.pattern}")
}

test "blank lines, comments and a byte-order mark are skipped, and still counted" {
  expect lines_and_patterns("\u{feff}a exact\r\n \t\r\n# b exact\n\tc\t within  1#2\nd ignore")
    == ["1 a", "4 c", "5 d"]
  expect parse(each("", "\u{feff}", "\n", "#")).is_empty()
}

test "the first bad line is named" {
  expect parse("a exact\n\nb\nc") fails BadLine { number: 3, mistake: :bad_form }
  expect parse("a#b exact") fails BadLine { number: 1, mistake: :bad_form }
  expect parse("a exact\rb exact\r") fails BadLine { number: 1, mistake: :bad_form }
  expect parse("a* exact\na* exact\nb") fails BadLine { number: 2, mistake: :repeated_pattern }
}

test "only a comment may have bytes that aren't UTF-8" {
  degree: [u8; 1] = [0xb0]
  expect lines_and_patterns(concat(["a exact # in ", degree])) == ["1 a"]
  expect parse(concat(["\n", degree, " exact"])) fails BadLine { number: 2, mistake: :not_text }
}

fn plainly_matches(pattern: [Char], name: [Char]) -> Bool {
  first = pattern.first() else return name.is_empty()
  if first != '*' {
    return name.first() == first and plainly_matches(pattern[1..], name[1..])
  }

  any skipped in 0..=name.size { plainly_matches(pattern[1..], name[skipped..]) }
}

// Every word of up to `size` of these letters.
fn words_of(letters: Str, size: Int) -> List<Text> {
  if size == 0 { return [] }
  starts = words_of(letters, size - 1) + [""]
  starts.flat_map(start => letters.char_list().map(letter => "{start}{letter}"))
}

test "a pattern matches a whole name, and only a star is special" {
  (letters, size) = each(("ab*", 5), (`é*?\[`, 3))
  words = words_of(letters, size)
  for pattern in words {
    rule = parse("{pattern} exact")[0]
    for name in words {
      expect rule.matches(name) == plainly_matches(pattern.char_list(), name.char_list())
    }
  }
}
