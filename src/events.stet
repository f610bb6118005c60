// What the bench finds out, in the order that it's reported.
import ./align { Row }
import ./computer { Computer }
import ./record { Cycle, Damage }
import ./vote { Standard, Verdict }

pub type Event = judged(Row, Verdict) | noticed(Computer, Notice)

// The cycles that are judged rise, from after `previous` up to `latest`, so none is judged twice.
pub spec fn are_in_order(events: [Event], previous: Cycle?, latest: Cycle?) -> Bool {
  (if previous is some(cycle) { not is_after(cycle, latest) }) and every at, event in events {
    if event is :judged(row, _) {
      is_after(row.cycle, previous) and not is_after(row.cycle, latest) and every before in 0..at {
        if events[before] is :judged(earlier, _) { earlier.cycle < row.cycle }
      }
    }
  }
}

// Each verdict is the vote on its own row.
pub spec fn are_voted_on(events: [Event], standard: Standard) -> Bool {
  every event in events {
    if event is :judged(row, verdict) { verdict == vote.judge(row, standard) }
  }
}

// No cycle before `from` is judged.
pub spec fn are_from(events: [Event], from: Cycle) -> Bool {
  every event in events {
    if event is :judged(row, _) { row.cycle >= from }
  }
}

pub spec fn is_after(cycle: Int, previous: Cycle?) -> Bool {
  if previous is some(before) { before < cycle } else { true }
}

// Something that happened to one computer or its log. None of these is an accusation.
pub type Notice =
  | absent_at_start(Cycle)
  | joined(Cycle)
  | dropped_out(Cycle)
  | rejoined(Cycle, missed: Int)
  | log_ended(before: Cycle)
  | lags(waiting: Cycle, waited: Duration)
  | silent(waiting: Cycle, waited: Duration)
  | caught_up
  | cannot_open(reason: Text)
  | cannot_read(reason: Text)
  | rotated
  | truncated
  | rebooted(boot: Text)
  | count_restarted(Cycle)
  | restarted_early  // during start-up, so it isn't counted
  // Each of these is about a line that's left out of the comparison.
  | unreadable(Damage)
  | out_of_step(Cycle)
  | misnumbered(Cycle)
  | repeated(Cycle)
  | late(Cycle)

pub spec fn Notice.is_about_a_line_left_out(self) -> Bool {
  self is :unreadable(_) | :out_of_step(_) | :misnumbered(_) | :repeated(_) | :late(_)
}

// A sentence about the computer with this label.
pub table Notice.sentence(self, label: Str) -> Text {
  :absent_at_start(cycle)  | _ => "{label} has no record of the first cycle, {cycle}"
  :joined(cycle)           | _ => "{label} joined at cycle {cycle}"
  :dropped_out(cycle)      | _ => "{label} dropped out at cycle {cycle}"
  :rejoined(cycle, missed) | _ => "{label} rejoined at cycle {cycle}, having missed {missed}"
  :log_ended(cycle)        | _ => "{label}'s log ends before cycle {cycle}"
  :lags(cycle, time)       | _ => "{label} lags: cycle {cycle} has waited {seconds(time)} for it"
  :silent(cycle, time)     | _ => "{label} is silent: cycle {cycle} has waited {seconds(time)} for it"
  :caught_up               | _ => "{label} has caught up"
  :cannot_open(reason)     | _ => "{label}'s log can't be opened yet: {reason}"
  :cannot_read(reason)     | _ => "{label}'s log can't be read: {reason}"
  :rotated                 | _ => "{label}'s log was rotated"
  :truncated               | _ => "{label}'s log was cut back, and is being read from the top"
  :rebooted(boot)          | _ => "{label} rebooted (boot {boot})"
  :count_restarted(cycle)  | _ => "{label} restarted its count at {cycle}"
  :restarted_early         | _ => "{label} restarted its count during start-up, and hasn't rejoined"
  :out_of_step(_)          | _ => "{label} is off the bench's count, so its records are left out"
  :misnumbered(cycle)      | _ => "{label}'s record of cycle {cycle} is out of sequence, and left out"
  :repeated(cycle)         | _ => "{label} logged cycle {cycle} again, and the repeat is left out"
  :unreadable(damage)      | _ => "{label} has a line that's left out, since {damage.reason}"
  :late(cycle)             | _ => "{label}'s record of cycle {cycle} came after the verdict"
}

fn seconds(time: Duration) -> Text { "{time.float_seconds().to_fixed(1)}s" }
