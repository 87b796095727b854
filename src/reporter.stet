// Has each shift report made when it's due. It takes turns with the checks, in the watcher's loop.
import ./checker { Checker }

// The clock can be set, so it's read again this often.
const look_interval = 1s
const retry_delay = 1m

pub type Reporter {
  // This is none once no more reports can come.
  next_look: MonotonicTime?,
}

pub fn Reporter.new() -> Reporter { Reporter { next_look: Clock.monotonic() } }

pub fn Reporter.time_to_next_look(self, now: MonotonicTime) -> Duration {
  if @next_look is some(next) { next - now } else { forever }
}

pub fn Reporter.look(edit self, edit checker: Checker) {
  if @time_to_next_look(Clock.monotonic()) > 0s { return }
  @report_if_due(edit checker) catch e {
    if e.reason is not :canceled { Log.line("can't save the shift report yet: {e}") }
    @next_look = Clock.monotonic() + retry_delay
  }
}

fn Reporter.report_if_due(edit self, edit checker: Checker) {
  schedule = checker.schedule else {
    @next_look = none
    return
  }

  @next_look = Clock.monotonic() + look_interval
  now = Clock.now()
  since = checker.journal.start_of_shift(now)
  checker.journal.catch_up(edit checker.reported)
  slot = schedule.latest(now) else return
  if slot.due <= since { return }

  controllers = checker.backups.controllers() + checker.baselines.controllers()
  checker.journal.make_report(edit checker.reported, slot.local, now, controllers)
}
