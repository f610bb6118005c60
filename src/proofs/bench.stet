// What the proof of `Bench.advance` needs to know about its helpers.
part of bench

spec fn Bench.keeps_its_place(self, before: Bench) -> Bool {
  identical(@aligner, before.aligner)
    and identical(@standard, before.standard)
    and every computer: Computer { @has_stopped(computer) == before.has_stopped(computer) }
}

spec fn only_adds_notices(before: [Event], after: [Event]) -> Bool {
  before.size <= after.size
    and identical(after[..before.size], before)
    and every at in before.size..after.size { after[at] is :noticed(_, _) }
}

proof fn notices_hold_no_records(before: [Event], after: [Event]) {
  require only_adds_notices(before, after)
  decreases after.size
  claim every computer: Computer {
    identical(records_of(after, computer), records_of(before, computer))
  }

  if before.size < after.size { notices_hold_no_records(before, after[..after.size - 1]) }
}

proof fn row_adds_its_records(found: [Event], row: Row, verdict: vote.Verdict) {
  claim every computer: Computer {
    identical(
      records_of(found + [Event.judged(row, verdict)], computer),
      records_of(found, computer) + if row.record(computer) is some(entry) { [entry] } else { [] },
    )
  }
}
