// A line's way in. It's parsed, checked for a repeat and put through its computer's counter, and
// what that passes on is lined up.
part of bench

spec fn Bench.is_repeat(self, computer: Computer, entry: Record) -> Bool {
  @lanes[Int(computer)].recent.is_repeat(entry)
}

spec fn Bench.is_unmoved(self, before: Bench) -> Bool {
  identical(@aligner, before.aligner) and every at, lane in @lanes {
    identical(lane.counter, before.lanes[at].counter)
      and identical(lane.pulse, before.lanes[at].pulse)
      and lane.lined_up_early == before.lanes[at].lined_up_early
  }
}

spec fn Bench.has_nothing_new(self, before: Bench) -> Bool {
  identical(@aligner, before.aligner)
    and identical(@standard, before.standard)
    and every at, lane in @lanes { identical(lane.notices, before.lanes[at].notices) }
}

pub fn Bench.add_line(edit self, computer: Computer, line: [u8]) {
  // A line goes through its own computer's counter, and only what that passes on is lined up.
  claim before Counter.add(counter, entry) {
    identical(counter, (old self).lane(computer).counter)
      and last record.parse(text) returned some(parsed)
      and text == line
      and identical(entry, parsed)
  }

  claim before Aligner.add(_, giver, entry) {
    giver == computer and last Counter.add returned findings and passes_on(findings, entry)
  }

  // Every record that has a boot is remembered, whatever else becomes of it.
  claim if record.parse(line) returns some(entry) and entry.boot is not none {
    @is_repeat(computer, entry)
  }

  // A repeat isn't lined up, doesn't move the count, and is no sign of life.
  claim if record.parse(line) returns some(entry) and (old self).is_repeat(computer, entry) {
    @is_unmoved(old self)
  }

  // A log isn't quiet if it has just given a new record that's waiting to be compared.
  claim if record.parse(line) returns some(entry)
      and not (old self).is_repeat(computer, entry)
      and @aligner.waiting(computer).last()?.cycle == entry.cycle
      and @timing.patience > 0s {
    not @lane(computer).pulse.is_quiet(@now, @timing)
  }

  // A start-up goes on at least until a record of `from` or later. No line before that is lined up
  // or reported, and none of its fields takes a rule.
  spec is_skipped = (old self).startup(computer) is :going_on
    and not (record.parse(line) returns some(entry) and entry.cycle >= old @from)
  claim if is_skipped {
    @startup(computer) is :going_on and @has_nothing_new(old self)
  }

  parsed = record.parse(line) catch damage { return @leave_out(computer, :unreadable(damage)) }
  latest = parsed else return
  cycle = latest.cycle
  if not @lane(computer).recent.add(latest) { return @leave_out(computer, :repeated(cycle)) }
  lined_up = @lane(computer).lined_up_early.take()
  findings = @lane(computer).counter.add(latest)
  for finding in take findings {
    invariant if is_skipped {
      @startup(computer) is :going_on and @has_nothing_new(old self)
    }

    @end_startup_if_reached(computer, finding)
    match take finding {
      :in_step(entry) if entry.cycle < @from => @hear(computer, entry.cycle)
      :in_step(entry) => if entry.cycle != lined_up { @add_record(computer, entry) }
      :noticed(notice) => if @startup(computer).reports_count { @notice(computer, notice) }
    }
  }

  if @newest(computer) == cycle { @hear(computer, cycle) }
}

// Reports a line that never reaches the counter, unless it's part of the start-up.
pub fn Bench.leave_out(edit self, computer: Computer, take notice: Notice) {
  if @startup(computer).reports_lines { @notice(computer, notice) }
}

// The cycle of the log's latest record, if that's held or waiting.
fn Bench.newest(self, computer: Computer) -> Cycle? {
  @lane(computer).counter.held?.cycle else @aligner.queue(computer).last()?.cycle
}

// The record stays held, so that the log's next one can still show that its number was corrupt.
fn Bench.line_up_held(edit self, computer: Computer) {
  claim before Aligner.add(_, giver, entry) {
    giver == computer and identical((old self).lane(computer).counter.held, some(entry))
  }

  if @lane(computer).lined_up_early is not none { return }
  entry = @lane(computer).counter.held else return
  if entry.cycle < @from { return }
  @lane(computer).lined_up_early = entry.cycle
  @end_startup(computer)
  @add_record(computer, entry)
}

fn Bench.add_record(edit self, computer: Computer, take entry: Record) {
  proved require entry.cycle >= @from

  (cycle, bytes) = (entry.cycle, weight(entry))
  if @aligner.add(computer, entry) {
    @lane(computer).waiting_bytes += bytes
    @lane(computer).arrivals.push_back(@now)
    @standard.assign_rules(@aligner.queue(computer).last() else panic("it was just added"))
  } else {
    @notice(computer, :late(cycle))
  }
}
