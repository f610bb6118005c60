import ./record { Record }

pub fn record_of(line: Str) -> Record {
  (record.parse(line) catch damage { panic("{damage.reason}") }) else panic("the line is blank")
}
