// Lines up the three computers' records by cycle, however their logs take turns to grow.
import ./computer { Computer }
import ./record { Cycle, Record }

// What the computers wrote for one cycle. Only an Aligner can make one.
pub type Row { pub readonly cycle: Cycle, records: [Record?; 3] }
  // Only records from the same cycle are ever side by side.
  claim every slot in @records {
    if slot is some(record) { record.cycle == @cycle }
  }

pub fn Row.record(self, computer: Computer) -> read Record? {
  claim if result is some(record) { record.cycle == @cycle }

  @records[Int(computer)]
}

pub fn Row.absent(self) -> List<Computer> {
  Computer.all.filter(computer => @record(computer) is none)
}

// The records that are waiting for their row, and the latest cycle that has had one.
pub type Aligner {
  queues: [Deque<Record>; 3] = [Deque(), Deque(), Deque()],
  pub readonly last: Cycle? = none,
}
  claim every queue in @queues {
    is_rising(queue.items()) and are_all_after(queue.items(), @last)
  }

spec fn is_rising(records: [Record]) -> Bool {
  every i in 0..records.size {
    every j in 0..i { records[j].cycle < records[i].cycle }
  }
}

spec fn are_all_after(records: [Record], last: Cycle?) -> Bool {
  every record in records {
    if last is some(cycle) { cycle < record.cycle }
  }
}

pub spec fn Aligner.waiting(self, computer: Computer) -> [Record] { @queues[Int(computer)].items() }

pub fn Aligner.new() -> Aligner { Aligner {} }

pub fn Aligner.queue(self, computer: Computer) -> read Deque<Record> { @queues[Int(computer)] }

pub fn Aligner.has_passed(self, cycle: Cycle) -> Bool { @last is some(last) and cycle <= last }

// Returns false, and drops the record, if it's too late: its cycle has had its row, or the computer
// has already given that cycle or a later one.
pub fn Aligner.add(edit self, computer: Computer, take record: Record) -> Bool {
  claim @last == old @last
  claim result
    == ((if old @last is some(cycle) { cycle < (old record).cycle } else { true })
      and (old self).waiting(computer).all(earlier => earlier.cycle < (old record).cycle))
  claim every each: Computer {
    identical(
      @waiting(each),
      (old self).waiting(each) + if result and each == computer { [old record] } else { [] },
    )
  }

  latest = @queue(computer).last()?.cycle else @last
  if latest is some(cycle) and record.cycle <= cycle { return false }
  @queues[Int(computer)].push_back(record)
  true
}

// The earliest cycle that any waiting record has.
pub fn Aligner.next_cycle(self) -> Cycle? {
  claim (result is none) == @queues.all(queue => queue.is_empty())
  claim if result is some(cycle) {
    @queues.any(queue => queue.size > 0 and queue[0].cycle == cycle)
      and @queues.all(queue => queue.size == 0 or queue[0].cycle >= cycle)
  }

  @queues.filter_map(queue => queue.first()?.cycle).min()
}

// Returns the next cycle's row, once every log has reached that cycle or gone past it. A log that
// hasn't may only be slow to flush, so it's waited for unless it's `excused`.
pub fn Aligner.next_row(edit self, excused: [Computer]) -> Row? {
  // No cycle gets a second row.
  claim @last == if result is some(row) { row.cycle } else { old @last }
  claim if result is some(row) and old @last is some(before) { before < row.cycle }

  // A row comes as soon as no log is being waited for, and not before.
  claim (result is not none)
    == old ((every computer: Computer {
      excused.has(computer) or not @waiting(computer).is_empty()
    }) and (any computer: Computer { not @waiting(computer).is_empty() }))

  // No record is lost or skipped. Each is in the row or still waiting, under its own computer.
  claim every computer: Computer {
    identical(
      (old self).waiting(computer),
      if result is some(row) and row.record(computer) is some(record) {
        [record] + @waiting(computer)
      } else {
        @waiting(computer)
      },
    )
  }

  if Computer.all.any(computer => @queue(computer).is_empty() and not excused.has(computer)) {
    return none
  }

  cycle = try @next_cycle()
  records = [
    pop_if_at(edit @queues[0], cycle),
    pop_if_at(edit @queues[1], cycle),
    pop_if_at(edit @queues[2], cycle),
  ]
  @last = cycle
  Row { cycle, records }
}

fn pop_if_at(edit queue: Deque<Record>, cycle: Cycle) -> Record? {
  proved require is_rising(queue.items()) and (queue.is_empty() or queue[0].cycle >= cycle)
  claim is_rising(queue.items()) and are_all_after(queue.items(), cycle)
  claim if result is some(record) {
    record.cycle == cycle and identical((old queue).items(), [record] + queue.items())
  } else {
    identical(queue, old queue)
  }

  if queue.first()?.cycle == cycle { queue.pop_front() } else { none }
}
