// When the shift reports are due.
import time { TimeOfDay }
import zone { LocalTime, Zone }

// Reads a list such as 06:15,14:15,22:15, and returns none if a time is malformed or repeated.
pub fn parse_times(text: Str) -> List<TimeOfDay>? {
  var times = List<TimeOfDay>()
  for word in text.split(',') {
    time_of_day = try TimeOfDay.parse(word)
    if word.size != "HH:MM".size or times.has(time_of_day) { return none }
    times.push(time_of_day)
  }

  times
}

pub data Schedule { times: List<TimeOfDay>, zone: Zone }

// One of the times on one day. The clocks may never show `local`, if daylight saving skips it.
pub data Slot { due: Moment, local: LocalTime }

fn Schedule.slot_at(self, local: LocalTime) -> Slot {
  due = match @zone.to_moment(local) {
    :unique(moment) | :ambiguous(moment, _) => moment
    :skipped(before, _) => @zone.next_change(before) else panic("the clocks jump after it")
  }

  Slot { due, local }
}

// Returns the last time that has come, which stands for any earlier ones that were missed.
pub fn Schedule.latest(self, now: Moment) -> Slot? {
  // No report is early.
  claim if result is some(slot) { slot.due <= now }

  // The clocks can go back over midnight, or skip a whole day.
  today = @zone.to_local(now).date
  var passed = List<Slot>()
  for days in -2..=1 {
    date = today.plus_days(days) else continue
    for time_of_day in @times {
      slot = @slot_at(LocalTime { date, time: time_of_day })
      if slot.due <= now { passed.push(slot) }
    }
  }

  passed.max_by(slot => (slot.due, slot.local.date, slot.local.time))
}
