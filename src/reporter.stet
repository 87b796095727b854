// Has each shift report made when it's due. It takes turns with the checks, in the watcher's loop.
import system
import zone { Zone }
import ./backups { Backups }
import ./baselines { Baselines }
import ./checker { Checker }
import ./journal { Journal }
import ./records { Records }
import ./roll { Roll }
import ./schedule { Schedule }
import ./settling { Settling }
import ./timekeeper { Timekeeper }
import ./watcher { scan_interval }

// The clock can be set, so it's read again this often.
const look_interval = 1s
const retry_delay = 1m

// A time that's noticed later than this has passed while the watcher was stopped or held up.
const punctuality = 3s

// Events from before a scan can still arrive after it, and start their files' quiet time again.
const event_lag = 5s

pub type Reporter {
  // This is none without --report-at.
  schedule: Schedule?,
  parked: Set<Text>,
  backups: Backups,
  baselines: Baselines,
  // This is none once no more reports can come.
  next_look: MonotonicTime?,
  timekeeper: Timekeeper,
  // When the share was first scanned after the last start or hold-up, or none until it has been.
  resumed_at: MonotonicTime? = none,
  // Whether the last scan couldn't list the share, which may have come back since.
  was_share_lost: Bool = false,
  // When the report that's waiting for the checks came due.
  waiting_since: Moment? = none,
}

pub fn Reporter.new(
  schedule: Schedule?,
  parked: Set<Text>,
  backups: Backups,
  baselines: Baselines,
) -> Reporter {
  now = Clock.monotonic()
  Reporter {
    schedule,
    parked,
    backups,
    baselines,
    next_look: now,
    timekeeper: Timekeeper(Clock.now(), now),
  }
}

pub fn Reporter.time_to_next_look(self, now: MonotonicTime) -> Duration {
  if @next_look is some(next) { next - now } else { forever }
}

// Has any report wait for another scan, and for the checks of what that finds.
pub fn Reporter.fall_behind(edit self) { @resumed_at = none }

pub fn Reporter.needs_scan(self) -> Bool { @resumed_at is none }

pub fn Reporter.note_scan(edit self, now: MonotonicTime, is_share_lost: Bool) {
  if @resumed_at is none or (@was_share_lost and not is_share_lost) { @resumed_at = now }
  @was_share_lost = is_share_lost
}

// A file that changes later on wasn't finished, so one that keeps growing holds up no report.
fn Reporter.has_caught_up(self, checker: Checker, files: Settling) -> Bool {
  found_by = (@resumed_at else return false) + event_lag
  if files.waiting.any((_, changed_at) => changed_at <= found_by) { return false }

  // A backup that couldn't be checked gets its second try when it has settled after the next scan.
  second_tries_end = found_by + files.quiet_time + scan_interval + files.quiet_time
  Clock.monotonic() >= second_tries_end or not checker.owes_second_try()
}

pub fn Reporter.look(edit self, edit records: Records, checker: Checker, files: Settling) {
  if @time_to_next_look(Clock.monotonic()) > 0s { return }
  @report_if_due(edit records, checker, files) catch e {
    if e.reason is not :canceled { Log.line("can't save the shift report yet: {e}") }
    @next_look = Clock.monotonic() + retry_delay
    @waiting_since = none
  }
}

fn Reporter.report_if_due(edit self, edit records: Records, checker: Checker, files: Settling) {
  schedule = @schedule else {
    @end_reports(edit records)
    @next_look = none
    return
  }

  (steady, now) = (Clock.monotonic(), Clock.now())
  @next_look = steady + look_interval
  stepped_back_to = @timekeeper.notice_step_back(now, steady)
  if stepped_back_to is not none { @waiting_since = none }
  since = timekeeper.start_of_shift(records.journal.book.since, stepped_back_to, now)
  records.journal.set_start_of_shift(since)
  records.journal.catch_up(edit records.ledger)

  slot = schedule.latest(now) else return
  if slot.due <= since { return }

  is_behind = now - slot.due > punctuality or @was_share_lost
  if is_behind and @waiting_since != slot.due { @fall_behind() }
  @waiting_since = slot.due
  if not @has_caught_up(checker, files) { return }

  records.journal.make_report(edit records.ledger, slot.local, now, @call_roll(records.journal))
}

// After a start without --report-at, makes one last report if any summary awaits one.
fn Reporter.end_reports(self, edit records: Records) {
  if records.journal.try_to_end(edit records.ledger) { return }
  local_zone = zone.local(system.time_zone()) catch e {
    Log.line("the last shift report's time is in UTC: {e}")
    Zone.new_utc()
  }

  (now, roll) = (Clock.now(), @call_roll(records.journal))
  time = local_zone.to_local(now)
  records.journal.make_report(edit records.ledger, time, now, roll, is_last: true)
}

fn Reporter.call_roll(self, journal: Journal) -> Roll {
  Roll.call(@backups, @baselines, @parked, journal.book.controllers)
}
