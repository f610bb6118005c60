// What a Counter does with a whole reboot, or a corrupt number. Nothing calls these, but they're
// proved for all inputs.
part of counter

// The count starts again from 0 and rises, for however long. It may lose lines, but fewer in all
// than it fell.
spec fn is_restarted_count(records: [Record], stopped_at: Int) -> Bool {
  records.size > 0
    and records[0].cycle == 0
    and (every at in 1..records.size { records[at - 1].cycle < records[at].cycle })
    and (every at in 0..records.size { records[at].cycle - at < stopped_at })
}

// None of a restarted count's records is passed on, or even held. Once the computer picks up the
// bench's cycle, which has moved on meanwhile, its records are passed on again from the first.
pub fn survives_a_reboot(
  take counter: Counter,
  stopped_at: Cycle,
  own_count: [Record],
  back: Record,
  next: Record,
) -> Bool {
  proved require counter.position == :in_step(stopped_at) and counter.held is none
  proved require is_restarted_count(own_count, stopped_at)
  proved require back.cycle > stopped_at + own_count[own_count.size - 1].cycle + 1
  proved require next.cycle > back.cycle
  claim result

  for at, entry in own_count {
    invariant if at == 0 {
      counter.position == :in_step(stopped_at)
    } else {
      counter.position is :out_of_step(own)
        and own.stopped_at == stopped_at
        and own.latest == own_count[at - 1].cycle
        and own.behind == stopped_at + 1
        and own.records == at
        and own.latest >= at - 1
    }

    if counter.add(entry).any(finding => finding is :in_step(_)) { return false }
    if counter.held is not none { return false }
  }

  _ = counter.add(back)
  counter.add(next).any(finding => finding is :in_step(entry) and entry.cycle == back.cycle)
}

// One record has a corrupt number, which may be any number at all. It's never passed on, and the
// records after it are, so it costs only its own cycle. Any of the records may have a boot, so long
// as the computer doesn't reboot just after the corrupt one.
pub fn survives_a_corrupt_number(
  take counter: Counter,
  before: Cycle,
  corrupt: Record,
  next: Record,
  after: Record,
) -> Bool {
  proved require counter.position == :in_step(before) and counter.held is none
  proved require corrupt.cycle != before + 1
  proved require if next.boot is some(boot) and (corrupt.boot else counter.boot) is some(earlier) {
    boot == earlier
  }

  proved require next.cycle == before + 2 and after.cycle == before + 3
  claim result

  if counter.add(corrupt).any(finding => finding is :in_step(_)) { return false }
  if counter.add(next).any(finding => finding is :in_step(_)) { return false }
  found = counter.add(after)
  found.has(:in_step(next)) and found.has(:in_step(after))
}
