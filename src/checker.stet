// Checks one backup that has stopped growing.
import io
import system
import ./backups { Backups }
import ./baselines { Baselines, NoBaseline }
import ./drift { Tolerance }
import ./offsets
import ./outbox { Outbox }
import ./settling { Version }
import ./summary { Origin, Summary }

pub data Checker {
  backups: Backups,
  baselines: Baselines,
  tolerance: Tolerance,
  outbox: Outbox,
  // The ids of the obstacles that have been met before.
  obstacles: Set<Text> = Set(),
}

// A backup is `done` if there's nothing more to do until it changes.
pub type Outcome = done | look_again

pub fn Checker.check(edit self, name: Str, version: Version) -> Outcome {
  @try_check(name, version) catch io.Error(e) {
    if e.reason is not :canceled { Log.line("can't save the summary of {name} yet: {e}") }
    :look_again
  }
}

fn Checker.try_check(edit self, name: Str, version: Version) -> Outcome {
  origin = Origin {
    controller: backups.controller_of(name),
    name,
    saved_at: version.modified.moment(),
  }

  found = @backups.read(name, version) catch e {
    if e.reason is :canceled { fail e }

    // A share refuses a file as busy while its writer has it open.
    if e.reason is :changed | :missing | :busy { return :look_again }
    return @report_obstacle(origin, version, "it can't be read ({e.reason})")
  }

  contents = found else return leave_for_later(name)

  // The date counts, so that a fault that's saved again next shift is reported again.
  id = outbox.id_of([name, "{version.modified}", contents])
  if @outbox.has(id) { return :done }

  saved = offsets.parse(contents) catch e {
    if e is :unfinished { return leave_for_later(name) }
    @report(id, Summary.of_failure(origin, "it's damaged ({e})"))
    return :done
  }

  baseline = @baselines.read(origin.controller) catch NoBaseline(e) {
    return @report_obstacle(origin, version, e.reason)
  }

  @report(id, Summary.of_findings(origin, drift.compare(baseline, saved, @tolerance), @tolerance))
  :done
}

fn leave_for_later(name: Str) -> Outcome {
  Log.line("{name} has no trailer yet, so it's left for later")
  :done
}

// An obstacle can be removed without touching the backup, which is then checked after all. It's
// only mailed when it's met again, so that a hiccup or a baseline in mid-edit raises no alarm.
fn Checker.report_obstacle(edit self, origin: Origin, version: Version, reason: Str) -> Outcome {
  id = outbox.id_of([origin.name, "{version.modified}", "{version.size}", reason])
  if @obstacles.add(id) {
    Log.line("{origin.name} can't be checked yet, because {system.unquoted_line(reason)}")
  } else if not @outbox.has(id) {
    @report(id, Summary.of_failure(origin, reason))
  }

  :look_again
}

fn Checker.report(self, id: Str, summary: Summary) {
  @outbox.add(id, summary)
  Console.print(summary.text())
}
