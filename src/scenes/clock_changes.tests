// When reports are due if the clock jumps.
import server/scenarios { checkpoint, move_clock, wait }
import ./shop {
  add_controller, clock_now, in_shop, pass, report_subjects, reports, restart, save_at, set_clock,
  shifts, start_watcher, utc, values,
}

with scenarios

test "a time that daylight saving skips or repeats gets one report" {
  // That's 03:00 in March, and the first 02:30 in October.
  (date, due) = each(("2027-03-28", "01:00"), ("2027-10-31", "00:30"))
  in_shop(zone: "CET-1CEST,M3.5.0,M10.5.0/3", scene: since => {
    add_controller("lathe-1")
    set_clock("{due}:00", date)
    move_clock(0s - 1m)
    _ = start_watcher("--report-at 02:30")
    wait(58s)
    expect reports(since) == []
    wait(5s)
    expect report_subjects(since) == ["{date} 02:30: 2 silent"]
    for clock in ["01:30", "02:30"] { pass(clock, date) }
    expect reports(since).size == 1
  })
}

test "a clock that's set back repeats no report, and one that was far ahead silences none" {
  in_shop(since => {
    add_controller("lathe-1")
    var process = start_watcher(shifts)
    for clock in ["06:15", "04:00", "06:15"] { pass(clock) }
    expect report_subjects(since) == ["2027-01-07 06:15: 2 silent"]

    pass("07:00", "2099-01-01")
    pass("10:00")
    if each(false, true) { restart(edit process, shifts) }
    pass("14:15")
    expect report_subjects(since)[1..]
      == ["2099-01-01 06:15: 2 silent", "2027-01-07 14:15: 2 silent"]
  })
}

test "a time that comes again gets its report if the clock was set back by over three hours" {
  in_shop(since => {
    _ = start_watcher(shifts)
    for clock in ["06:15", "14:15", "17:00"] { pass(clock) }
    is_far = each(true, false)
    pass(if is_far { "13:00" } else { "14:05" })
    save_at(if is_far { "14:00" } else { "14:10" }, "mill-3/a", values("X=-125000"))
    for clock in ["14:15", "22:15"] { pass(clock) }
    expected: List<Text> = if is_far {
      ["2027-01-07 14:15: 1 new", "2027-01-07 22:15: 1 silent"]
    } else {
      ["2027-01-07 22:15: 1 new"]
    }

    expect report_subjects(since)[2..] == expected
  })
}

test "a time from before the first start gets its report after a large step back" {
  in_shop(since => {
    pass("08:00")
    _ = start_watcher(shifts)
    for clock in ["10:00", "06:00", "06:15"] { pass(clock) }
    expect report_subjects(since) == ["2027-01-07 06:15: 1 silent"]
  })
}

// Skips from one report's time to the next, and then to `end`.
fn run_until(end: Moment, times: [Moment]) {
  for due in times.filter(due => clock_now() < due < end) {
    move_clock(max(due - clock_now() - 2s, 0s))
    wait(8s)
  }

  move_clock(end - clock_now())
}

// Runs for some hours, sets the clock back, and expects a report for each time that then comes,
// unless the clock had already shown that time and went back by no more than three hours.
fn check_set_back(start_hour: Int, hours_run: Int, steps: [Duration], then_restarts: Bool) {
  midnight = utc("2027-01-07", "00:00:00")
  times = List.filled_by(12, shift => midnight - 24h + 6h + 15m + 8h * shift)
  in_shop(_ => {
    move_clock(midnight + 1h * start_hour - clock_now())
    var process = start_watcher(shifts)
    run_until(midnight + 1h * (start_hour + hours_run) + 10s, times)
    wait(10s)

    (since, shown) = (checkpoint(), clock_now())
    for step in steps {
      move_clock(0s - step)
      wait(2s)
    }

    if then_restarts { restart(edit process, shifts) }
    run_until(shown + 8h, times)
    total = 1us * steps.sum(step => step.micros())
    from = if total > 3h { shown - total } else { shown }
    expect report_subjects(since).map(subject => copy subject.first_bytes(16))
      == times.filter(due => from < due < shown + 8h).map(due => "{due}"[..16].replace("T", " "))
  })
}

type Hour = Int where 0 <= it < 24

test "each time gets its report after a large step back, and none gets two after a small one" (
  start: Hour,
  hours_run: Hour,
  hours_back: Hour,
  is_half_more: Bool,
  then_restarts: Bool,
) {
  check_set_back(start, hours_run, [1h * hours_back + 30m * Int(is_half_more)], then_restarts)
}

test "a step back is large from just over three hours, even in two parts" {
  steps: List<Duration> = each([3h], [3h + 1s], [2h, 2h], [1h, 1h])
  check_set_back(5, 10, steps, each(false, true))
}

test "a time that comes a moment after a large step back gets its report" {
  check_set_back(5, 13, [3h + 45m + 20s + each(10ms, 500ms, 900ms)], then_restarts: false)
}
