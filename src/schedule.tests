const berlin = "CET-1CEST,M3.5.0,M10.5.0/3"

fn schedule_of(times: Str, rule: Str = "UTC0") -> Schedule {
  Schedule {
    times: parse_times(times) else panic("they're valid"),
    zone: zone.parse_posix(rule) else panic("it's valid"),
  }
}

fn utc(text: Str) -> Moment { time.parse("{text}:00Z") else panic("it's valid") }

fn slot_of(due: Str, local: Str) -> Slot {
  Slot { due: utc(due), local: Zone.new_utc().to_local(utc(local)) }
}

test "a malformed or repeated time is refused" {
  expect parse_times(each("00:00", "23:59", "22:15,06:15,14:15")) is not none
  wrong = each(
    "",
    "6",
    "6:15",
    "24:00",
    "06:60",
    "06:15:00",
    "06.15",
    "+6:15",
    "06:15,",
    ",06:15",
    "06:15, 14:15",
    "06:15,06:15",
    "06:15,14:15,06:15",
  )
  expect parse_times(wrong) is none
}

test "a time is due from its first moment, in whatever order the times are given" {
  schedule = schedule_of(each("06:15,14:15,22:15", "22:15,06:15,14:15"))
  now = utc("2027-01-01T06:15")
  expect schedule.latest(now) == slot_of("2027-01-01T06:15", "2027-01-01T06:15")
  expect schedule.latest(now - 1ms) == slot_of("2026-12-31T22:15", "2026-12-31T22:15")
}

test "times that daylight saving skips are due at the jump, under the latest" {
  schedule = schedule_of(each("02:30", "02:30,02:00"), berlin)
  jump = utc("2027-03-28T01:00")
  expect schedule.latest(jump - 1ms) == slot_of("2027-03-27T01:30", "2027-03-27T02:30")
  expect schedule.latest(jump) == slot_of("2027-03-28T01:00", "2027-03-28T02:30")
}

test "a time that daylight saving repeats is only due the first time" {
  now = utc("2027-10-31T{each("00:30", "01:00", "01:30", "23:00")}")
  expect schedule_of("02:30", berlin).latest(now) == slot_of("2027-10-31T00:30", "2027-10-31T02:30")
}

// The model: a time is due at the first minute when the clocks show it, or have gone past it.
test "the latest time is the last that the clocks have reached" (minutes: u16) {
  // The second zone's clocks go back over midnight.
  rule = each(berlin, "AAA3BBB,M3.5.0/0:30,M10.5.0/0:30")
  shown = Zone.new_utc().to_local(Moment.from_seconds(Int(minutes) % 180 * 60)).time
  schedule = schedule_of("{shown}".first_bytes(5), rule)
  start = utc(each("2027-03-26T12:00", "2027-10-29T12:00"))
  var next = LocalTime { date: time.date(start + 24h), time: shown }, last: Slot? = none
  for minute in 0..72 * 60 {
    now = start + 1m * minute
    local = schedule.zone.to_local(now)
    if (local.date, local.time) >= (next.date, next.time) {
      last = Slot { due: now, local: next }
      next = next.plus(24h) else panic("it's in 2027")
    }

    if last is not none { expect schedule.latest(now) == last }
  }
}

test "a clock that's far off can't make it panic" (now: Moment) {
  _ = schedule_of("02:30", berlin).latest(now)
}
