// How the shift reports cope with a clock that's set back.
//
// A time only calls for a report if it's after the start of the shift, which is usually when the
// last report was made. After a small step back, that start stays where it is, so no report is
// repeated. After a large one, the reports go by the new time, and that takes three things:
//
// 1. `Timekeeper.notice_step_back` sees a large step that's made while the watcher runs.
// 2. `start_of_shift` moves the start back, for that step or for one made while it was stopped.
// 3. `stamp_for` keeps a report that's then made again from being taken for the last one.

// A clock that's set back by more than this was wrong, so the reports don't wait for it to return.
const largest_adjustment = 3h

// The two clocks can't be read at the same moment, so a step is measured to the nearest second.
const jitter = 500ms

// Notices when the clock is set back, by comparing it with the steady clock.
pub type Timekeeper {
  shown: Moment,
  read_at: MonotonicTime,
  // The latest time that the clock has reached, so that several small steps add up.
  furthest: Moment,
}

pub fn Timekeeper.new(now: Moment, steady: MonotonicTime) -> Timekeeper {
  Timekeeper { shown: now, read_at: steady, furthest: now }
}

// If the clock has been set back by more than the largest adjustment, returns the earliest time
// that it can have shown since the last call.
pub fn Timekeeper.notice_step_back(edit self, now: Moment, steady: MonotonicTime) -> Moment? {
  elapsed = steady - @read_at
  furthest = max(@furthest, @shown + elapsed)
  self = Timekeeper(now, steady)
  if furthest - now > largest_adjustment + jitter { return now - elapsed }
  @furthest = furthest
  none
}

// Returns when the shift began, given the start on record and any step that was just noticed.
pub fn start_of_shift(recorded: Moment?, stepped_back_to: Moment?, now: Moment) -> Moment {
  // At first, nothing has been missed.
  start = recorded else return now
  if stepped_back_to is some(earliest) { return min(start, earliest) }

  // This is all that can show that the clock was set back while the watcher was stopped.
  if start - now > largest_adjustment { now } else { start }
}

// Returns the moment that goes into a report's id, along with its text. The clock may show the same
// moment as for the last report, and this is still another one.
pub fn stamp_for(now: Moment, last_stamp: Moment?) -> Moment {
  if now == last_stamp { now + 1us } else { now }
}
