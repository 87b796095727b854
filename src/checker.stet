// Checks one backup that has stopped growing.
import ./backups { Backups }
import ./baselines { Baselines, NoBaseline }
import ./drift { Tolerance }
import ./offsets
import ./settling { Version }
import ./summary { Origin, Summary }

pub data Checker { backups: Backups, baselines: Baselines, tolerance: Tolerance }

// A backup is `done` if there's nothing more to do until it changes.
pub type Outcome = done | look_again

pub fn Checker.check(self, name: Str, version: Version) -> Outcome {
  origin = Origin {
    controller: backups.controller_of(name),
    name,
    saved_at: version.modified.moment(),
  }

  found = @backups.read(name, version) catch e {
    if e.reason is :canceled { fail e }

    // A share refuses a file as busy while its writer has it open.
    if e.reason is :changed | :missing | :busy { return :look_again }
    return @report_obstacle(origin, "it can't be read ({e.reason})")
  }

  contents = found else return leave_for_later(name)
  saved = offsets.parse(contents) catch e {
    if e is :unfinished { return leave_for_later(name) }
    @report(Summary.of_failure(origin, "it's damaged ({e})"))
    return :done
  }

  baseline = @baselines.read(origin.controller) catch NoBaseline(e) {
    return @report_obstacle(origin, e.reason)
  }

  @report(Summary.of_findings(origin, drift.compare(baseline, saved, @tolerance), @tolerance))
  :done
}

fn leave_for_later(name: Str) -> Outcome {
  Log.line("{name} has no trailer yet, so it's left for later")
  :done
}

// An obstacle can be removed without touching the backup, which is then checked after all.
fn Checker.report_obstacle(self, origin: Origin, reason: Str) -> Outcome {
  @report(Summary.of_failure(origin, reason))
  :look_again
}

fn Checker.report(self, summary: Summary) { Console.print(summary.text()) }
