// When the shift reports are due.
import time { TimeOfDay }
import zone { LocalTime, Zone }

// A clock that's set back by more than this was wrong, so the reports don't wait for it to return.
pub const largest_adjustment = 3h

// The two clocks can't be read at the same moment, so a step is measured to the nearest second.
const jitter = 500ms

// Reads a list such as 06:15,14:15,22:15, and returns none if a time is malformed or repeated.
pub fn parse_times(text: Str) -> List<TimeOfDay>? {
  var times = List<TimeOfDay>()
  for word in text.split(',') {
    time_of_day = try TimeOfDay.parse(word)
    if word.size != "HH:MM".size or times.has(time_of_day) { return none }
    times.push(time_of_day)
  }

  times
}

pub data Schedule { times: List<TimeOfDay>, zone: Zone }

// One of the times on one day. The clocks may never show `local`, if daylight saving skips it.
pub data Slot { due: Moment, local: LocalTime }

fn Schedule.slot_at(self, local: LocalTime) -> Slot {
  due = match @zone.to_moment(local) {
    :unique(moment) | :ambiguous(moment, _) => moment
    :skipped(before, _) => @zone.next_change(before) else panic("the clocks jump after it")
  }

  Slot { due, local }
}

// Returns the last time that has come, which stands for any earlier ones that were missed.
pub fn Schedule.latest(self, now: Moment) -> Slot? {
  // No report is early.
  claim if result is some(slot) { slot.due <= now }

  // The clocks can go back over midnight, or skip a whole day.
  today = @zone.to_local(now).date
  var passed = List<Slot>()
  for days in -2..=1 {
    date = today.plus_days(days) else continue
    for time_of_day in @times {
      slot = @slot_at(LocalTime { date, time: time_of_day })
      if slot.due <= now { passed.push(slot) }
    }
  }

  passed.max_by(slot => (slot.due, slot.local.date, slot.local.time))
}

// Notices when the clock is set back, by comparing it with the steady clock.
pub type Timekeeper {
  shown: Moment,
  read_at: MonotonicTime,
  // The latest time that the clock has reached, so that several small steps add up.
  furthest: Moment,
}

pub fn Timekeeper.new(now: Moment, steady: MonotonicTime) -> Timekeeper {
  Timekeeper { shown: now, read_at: steady, furthest: now }
}

// If the clock has been set back by more than the largest adjustment, returns the earliest time
// that it can have shown since the last call.
pub fn Timekeeper.step_back(edit self, now: Moment, steady: MonotonicTime) -> Moment? {
  elapsed = steady - @read_at
  furthest = max(@furthest, @shown + elapsed)
  self = Timekeeper(now, steady)
  if furthest - now > largest_adjustment + jitter { return now - elapsed }
  @furthest = furthest
  none
}
