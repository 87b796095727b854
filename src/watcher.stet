// The loop that notices backups, and hands each to the checker once it has stopped growing.
import file_watch
import io
import system { FileTime }
import tasks
import unix
import ./backups { Backups, Listing, Sighting }
import ./checker { Checker }
import ./drift
import ./records { Records }
import ./reporter { Reporter }
import ./settling { Settling }
import ./summary { Summary }

// Linux sends no event when another machine writes to an NFS or SMB mount, so the folders are
// also listed this often.
pub const scan_interval = 1m

type Watcher {
  backups: Backups,
  records: Records,
  checker: Checker,
  reporter: Reporter,
  files: Settling,
  // When each file had last been touched, as of the last look at it.
  touched: Map<Text, FileTime> = Map(),
  next_scan: MonotonicTime,
  // This is none while the folders can't be watched, and the scans then find each backup.
  tree: file_watch.TreeWatch? = none,
  // What the last scan warned of, which the next needn't repeat.
  warnings: Set<Text> = Set(),
}

fn skips(name: [u8], _is_folder: Bool) -> Bool { backups.is_hidden(system.decode_file_name(name)) }

// Runs until the task is canceled. It fails if the backups folder is gone or can't be listed,
// unless there are shift reports to say so.
pub fn run(
  backups: Backups,
  take records: Records,
  checker: Checker,
  reporter: Reporter,
  quiet_time: Duration,
) {
  claim before drift.compare(_, _, tolerance) { tolerance == checker.summarizer.tolerance }
  claim before Summary.of_findings(_, _, tolerance) { tolerance == checker.summarizer.tolerance }
  claim before Checker.check(_, _, name, version) {
    last Settling.take_settled returned settled and settled.get(name) == version
  }

  // It only gives up for the loss of the whole share, and never for trouble in one part of it.
  claim if fails {
    Backups.list failed _
      or any Watcher.handle(_, changes) failed _ {
        any change in changes { change.kind is :watch_ended }
      }
  }

  var watcher = Watcher {
    backups,
    records,
    checker,
    reporter,
    files: Settling(quiet_time),
    next_scan: Clock.monotonic(),
  }

  while not tasks.is_canceled() {
    if Clock.monotonic() >= watcher.next_scan or watcher.reporter.needs_scan() { watcher.scan() }
    watcher.check_settled()
    watcher.reporter.look(edit watcher.records, watcher.checker, watcher.files)
    changes = watcher.wait_for_changes() else continue
    watcher.handle(changes)
  }
}

// Returns a warning if the folders can't be watched.
fn Watcher.ensure_watch(edit self) -> Text? {
  if @tree is not none { return none }
  top = @backups.top
  @tree = file_watch.watch_tree_filtered(top, [], skips) catch e {
    cause = if e.reason is :too_many {
      "the system is out of inotify watches or open files"
    } else {
      "{e.reason}"
    }

    return "can't watch {top.display()}, so it's only scanned every {scan_interval}: {cause}"
  }

  Log.line("watching {top.display()}")
  none
}

// Returns none if no event has come by the time there's something else to do.
fn Watcher.wait_for_changes(edit self) -> List<unix.Change>? {
  idle_time = @idle_time()
  edit tree = @tree else {
    _ = tasks.sleep(idle_time)
    return none
  }

  tasks.limit_waits(idle_time, () => tree.next_skipping(skips)) catch e {
    if not tasks.is_canceled() { Log.line("the watch is off until the next scan: {e}") }
    @tree = none
    none
  }
}

fn Watcher.idle_time(self) -> Duration {
  now = Clock.monotonic()
  to_next_check = min(@next_scan - now, @files.time_to_next(now) else forever)
  max(min(to_next_check, @reporter.time_to_next_look(now)), 0s)
}

fn Watcher.handle(edit self, changes: [unix.Change]) {
  claim if fails {
    any change in changes { change.kind is :watch_ended }
  }

  var written = Set<Text>(), retouched = Set<Text>(), saved = Set<Text>()
  for change in changes {
    match change.kind {
      :created | :written | :closed_after_write | :moved_here => {
        name = system.decode_file_name(change.name)
        written.add(name)

        // Nobody need have written to a file that was only closed, or whose folder has appeared.
        if change.kind is not :closed_after_write and not change.was_listed { saved.add(name) }
      }
      // A copying tool sets the date last.
      :metadata_changed => retouched.add(system.decode_file_name(change.name))
      :events_lost => {
        // Any file may have been written to, even one whose size and date are as they were.
        @files = Settling(@files.quiet_time)
        @next_scan = Clock.monotonic()
        @reporter.fall_behind()
      }
      :watch_ended => {
        if not @records.has_reports { fail io.error(@backups.top, :missing) }
        @tree = none
        @reporter.fall_behind()
      }
      // The next scan deals with these.
      :removed | :moved_away | :unreadable => {}
    }
  }

  // Files that arrive together get the same time, so that they settle together.
  now = Clock.monotonic()
  for name in written.union(retouched) {
    // If the file can't be looked up, the next scan either finds it or says why not.
    match @backups.look_up(name) catch _ { none } {
      some(found) => {
        @observe(name, found, now)
        if written.has(name) { @files.note_change(name, found.version, now) }
        if saved.has(name) { @checker.note_save(name) }
      }
      none => @files.forget(name)
    }
  }
}

fn Watcher.scan(edit self) {
  @checker.catch_up(edit @records)

  // The watch begins before the listing, so that no file can arrive unseen between the two.
  watch_warning = @ensure_watch()
  var is_share_lost = false
  var listing = @backups.list() catch e {
    if not @records.has_reports or e.reason is :canceled { fail e }
    is_share_lost = true
    Listing { warnings: ["can't list {@backups.top.display()}: {e.reason}"] }
  }

  if watch_warning is some(warning) { listing.warnings.push(warning) }
  now = Clock.monotonic()
  for name in @files.latest.keys() {
    if not listing.files.has(name) { @files.forget(name) }
  }

  @touched.retain((name, _) => listing.files.has(name))
  for name, found in listing.files { @observe(name, found, now) }
  for warning in listing.warnings {
    if not @warnings.has(warning) { Log.line("{system.unquoted_line(warning)}") }
  }

  @warnings = Set.of(listing.warnings)
  @next_scan = now + scan_interval
  @reporter.note_scan(now, is_share_lost)
}

// A file that has been touched since its check is checked again. A touch may be only a chmod, so it
// doesn't put off a check that's still to come, or count as a save.
fn Watcher.observe(edit self, name: Str, found: Sighting, now: MonotonicTime) {
  if @files.latest.get(name) is some(last) and last != found.version { @checker.note_save(name) }
  if @touched.get(name) != found.touched and not @files.waiting.has(name) { @files.forget(name) }
  @touched[name] = found.touched
  @files.observe(name, found.version, now)
}

fn Watcher.check_settled(edit self) {
  settled = @files.take_settled(Clock.monotonic())
  for name in settled.keys().sorted_by(name => checker.turn_of(name, settled[name])) {
    if not tasks.yield_now() { return }
    if @checker.check(edit @records, name, settled[name]) is :look_again { @files.forget(name) }
  }
}
