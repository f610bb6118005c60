test "a record has a cycle, a boot number and fields" {
  some(record) = parse("@1042 boot=3\tmode=ASCENT  pitch=1.25 note=\r") else panic("it's a record")
  expect record.cycle == 1042 and record.boot == "3"
  expect record.fields == Map.of_pairs([("mode", "ASCENT"), ("pitch", "1.25"), ("note", "")])
  expect record.line == "@1042 boot=3\tmode=ASCENT  pitch=1.25 note="
}

expect parse("") is none and parse(" \r") is none and parse("# flight software 4.2") is none
expect parse("@9223372036854775807")?.cycle == Int.max_value()
expect parse("@9223372036854775808") fails :no_cycle
expect parse("@-1 x=1") fails :no_cycle
expect parse("@") fails :no_cycle
expect parse("7 x=1") fails :no_cycle
expect parse("@7 x") fails :bad_field
expect parse("@7 =1") fails :bad_field
expect parse("@7 x=1y=2") fails :bad_field
expect parse("@7 x=1 x=1") fails :repeated_field
expect parse("@7 x=\u{1b}[2J") fails :not_text
expect parse("@7 x=\u{7f}") fails :not_text
expect parse("@7 x=\u{9b}2J") fails :not_text
expect parse("@7 x=20°C")?.cycle == 7
expect parse(['@', '7', ' ', 'x', '=', 0xff]) fails :not_text

test "a line that was cut short isn't a record once a restart has added to it" {
  line = "@1042 boot=3 mode=ASCENT pitch=1.25"
  stump = line[..each(1..=line.size)]
  next = each("@0 boot=4 roll=0", "#rebooted", "Booting version 4.2", "\0\0\0")
  expect parse(stump + next) fails _
}

test "any bytes are a record, nothing or damage" (line: List<u8>) {
  _ = parse(concat(["@1 ", line])) catch _ { none }
}
