import ./align { Aligner, Row }
import ./computer { Computer }
import ./record { Record }
import ./tolerance { Tolerance }
import ./vote { Standard }

pub fn record_of(line: Str) -> Record {
  (record.parse(line) catch damage { panic("{damage.reason}") }) else panic("the line is blank")
}

// Takes each computer's fields, or "-" if it has no record.
pub fn row_of(cycle: Int, outputs: [Str]) -> Row {
  var aligner = Aligner.new()
  for computer in Computer.all {
    fields = outputs[Int(computer)]
    if fields != "-" { _ = aligner.add(computer, record_of("@{cycle} {fields}")) }
  }

  aligner.next_row(Computer.all) else panic("a row needs a record")
}

// The field `pitch` may be off by 0.1, and `time` is ignored.
pub fn bench_standard() -> Standard {
  tenth = Tolerance.read("0.1") else panic("it's a tolerance")
  Standard { options: Map.of_pairs([("pitch", :absolute(tenth)), ("time", :ignore)]) }
}
