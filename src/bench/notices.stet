// A notice waits for the records that came before it in its log, so that it's reported in order.
part of bench

type WaitingNotice { after: Cycle?, notice: Notice }

pub fn Bench.notice(edit self, computer: Computer, take notice: Notice) {
  after = @aligner.queue(computer).last()?.cycle
  @lane(computer).notices.push_back(WaitingNotice { after, notice })
  @lane(computer).waiting_bytes += item_weight
}

fn Bench.release_notices(edit self, edit found: List<Event>) {
  claim @keeps_its_place(old self)
  claim only_adds_notices(old found, found)

  last = @aligner.last
  for computer in Computer.all {
    edit lane = @lane(computer)
    while lane.notices.first() is some(first) and first.is_due(last) {
      found.push(:noticed(computer, first.notice))
      lane.notices.pop_front()
      lane.waiting_bytes -= item_weight
    }
  }
}

fn WaitingNotice.is_due(self, last: Cycle?) -> Bool {
  after = @after else return true
  last is some(cycle) and after <= cycle
}
