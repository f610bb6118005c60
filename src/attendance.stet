// Follows one computer in and out of the cycles that are judged. Only a change gets a notice.
import ./events { Notice }
import ./record { Cycle }

pub type Attendance { last_present: Cycle? = none, is_absent: Bool = false }

pub fn Attendance.new() -> Attendance { Attendance {} }

pub fn Attendance.mark_present(edit self, cycle: Cycle) -> Notice? {
  was_absent = replace(edit @is_absent, false)
  before = replace(edit @last_present, cycle)
  if not was_absent { return none }
  if before is some(last) { :rejoined(cycle, cycle - last - 1) } else { :joined(cycle) }
}

pub fn Attendance.mark_absent(edit self, cycle: Cycle, has_log_ended: Bool) -> Notice? {
  was_absent = replace(edit @is_absent, true)
  if was_absent { return none }
  if has_log_ended { return :log_ended(cycle) }
  if @last_present is none { :absent_at_start(cycle) } else { :dropped_out(cycle) }
}
