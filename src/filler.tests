import system { FakeDisk }

with Fs, Disk, FileInfo, FileControl = FakeDisk.new()

table Symbol | text: Str {
  hash       | "#"
  newline    | "\n"
  space      | " "
  zero       | "\0"
  at         | "@"
}

type Symbols = List<Symbol> where it.size <= 8

test "a file has more than filler just when it has a record, wherever a chunk ends" (
  symbols: Symbols,
) {
  text = symbols.map(symbol => symbol.text).join("")
  has_record = text.split('\n').any(line => line.replace("\0", "").trim().starts_with("@"))
  expect (last_record(text) is not none) == has_record

  in_first_chunk = each(0..=8)
  io.save("log", "\n".repeat(chunk_size - in_first_chunk) + text)
  expect has_more_than_filler(io.open("log")) == has_record
}
