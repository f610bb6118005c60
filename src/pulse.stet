// Tells a log that's slow from one that has stopped, by how long it keeps a cycle waiting.

pub data Timing {
  lag: Duration,       // A log that keeps a cycle waiting this long is said to lag.
  patience: Duration,  // If it has also given no record for this long, it's silent.
}

pub type Pulse {
  heard_at: MonotonicTime,
  lagged_at: MonotonicTime? = none,  // when it last lagged, unless it has caught up since
  // How many lines the first copy since the last record has reached, or none once a second begins.
  copied: Int? = 0,
  pub readonly is_silent: Bool = false,
}

pub type Change = lags | silent | caught_up

pub fn Pulse.new(now: MonotonicTime) -> Pulse { Pulse { heard_at: now } }

// Notes that the log has given a record.
pub fn Pulse.hear(edit self, now: MonotonicTime) {
  claim every later: MonotonicTime, timing: Timing {
    @is_quiet(later, timing) == (later - now >= timing.patience)
  }

  (@heard_at, @is_silent, @copied) = (now, false, 0)
}

// A long log may take more than the patience to be copied, so it's waited for as the copy goes on.
// Only one copy counts, or a log that's copied again and again would hold up the others for ever.
pub fn Pulse.hear_copy(edit self, line_number: Int, now: MonotonicTime) {
  if not @is_silent and @copied is some(reached) and line_number > reached {
    (@heard_at, @copied) = (now, line_number)
  } else {
    @copied = none
  }
}

pub fn Pulse.is_quiet(self, now: MonotonicTime, timing: Timing) -> Bool {
  now - @heard_at >= timing.patience
}

// `waited` is how long the next cycle has waited for this log, or none if it isn't waiting for it.
// The change has to be reported, since it's only returned once.
pub fn Pulse.check(edit self, waited: Duration?, now: MonotonicTime, timing: Timing) -> Change? {
  if @falls_silent(waited, now, timing) {
    @lagged_at = now
    return :silent
  }

  if waited is some(time) and time >= timing.lag {
    return if replace(edit @lagged_at, now) is none { :lags } else { none }
  }

  // A log that flushes in bursts is briefly up to date after each, which isn't worth reporting.
  if @is_silent or now - (try @lagged_at) < timing.patience { return none }
  @lagged_at = none
  :caught_up
}

// Notes whether the log is silent, and returns true if that's new.
pub fn Pulse.falls_silent(
  edit self,
  waited: Duration?,
  now: MonotonicTime,
  timing: Timing,
) -> Bool {
  // A log that's still giving records is never called silent, however far behind it is.
  claim @is_silent
    == (old @is_silent
      or (waited is some(time) and time >= timing.patience and now - @heard_at >= timing.patience))

  if @is_silent { return false }
  @is_silent = waited is some(time) and time >= timing.patience and @is_quiet(now, timing)
  @is_silent
}
