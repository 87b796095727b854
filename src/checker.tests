import system { FakeDisk, FakeLog, FakeStdout, FsError }
import ./baselines { Baselines }
import ./journal { Journal }
import ./outbox { Outbox }
import ./recency { Recency }

with Fs, Disk, FileInfo, FileControl = FakeDisk.new()
with Stdout, Console = FakeStdout.new()
with Log = FakeLog.new()

// A share that lists its files, but answers each read with a failure, or else with no bytes.
data RefusedReads { reason: FsError? }

RefusedReads is Disk {
  fn read_at(self, _file: system.OpenFile, _at: Int, edit _into: [u8]) -> Disk.read_at {
    if @reason is some(reason) { :failed(reason) } else { :ok(0) }
  }

  forward open, open_like, open_to_change, open_above, save_target, draft, draft_in_turn
  forward draft_like, create_to_replace, publish, copy_range, read_at_yielding, write_at, sync
  forward sync_yielding, resize, reserve, truncate_and_reopen, size, stat_file, lock, is_locked
  forward sync_parent, unlink, keep_open, free_space, close, real_path
}

const name = "mill/night"
const flip_subject = "mill: 1 probable sign flip, 1 beyond tolerance"
const unchecked_subject = "mill: offsets NOT CHECKED"

// What a run of the watcher needs for its checks.
data Run { checker: Checker, records: Records, outbox: Outbox }

fn run_with_backup() -> Run {
  Fs.files["approved/mill.txt"] = "G54 X=-125400\n%END\n".bytes
  Fs.files["share/{name}"] = "G54 X=125400\n%END\n".bytes
  outbox = Outbox.create("state")
  backups = Backups { top: "share" }
  baselines = Baselines { folder: "approved" }
  summarizer = Summarizer { baselines, tolerance: 10, recency: Recency(backups) }
  Run {
    checker: Checker { backups, held: Held.create("state"), summarizer },
    records: Records {
      ledger: Ledger.open(outbox),
      journal: Journal.open("state", outbox),
      has_reports: false,
    },
    outbox,
  }
}

// Does what the watcher does each minute, for as long as the checker asks for another look.
fn Run.look_for(edit self, minutes: Int) {
  for _ in 0..minutes {
    @checker.catch_up(edit @records)
    found = @checker.backups.look_up(name) else panic("it's there")
    if @checker.check(edit @records, name, found.version) is :done { return }
    _ = tasks.sleep(1m)
  }
}

fn Run.subjects(self) -> List<Text> {
  @outbox.queues(:summaries).values().flat_map(queue => queue.map(id => @outbox.read(id).subject))
}

test "a backup whose reads keep failing in any way is summarized once, and checked when they work" {
  var run = run_with_backup()

  // No disk answers :canceled, which means that the watcher is stopping.
  failures = FsError.all.filter(reason => reason is not :canceled).map(reason => some(reason))
  with Disk = RefusedReads { reason: each(failures + [none]) } { run.look_for(60) }
  expect run.subjects() == [unchecked_subject]
  run.look_for(1)
  expect run.subjects() == [unchecked_subject, flip_subject]
}

test "a backup that's busy raises no alarm until it has gone 10 minutes without changing" {
  var run = run_with_backup()
  with Disk = RefusedReads { reason: :busy } { run.look_for(10) }
  Fs.files["share/{name}"].push('\n')
  with Disk = RefusedReads { reason: :busy } { run.look_for(10) }
  expect run.subjects() == [] and run.checker.held.ids() == []
  expect Log.lines.count(line => line.contains("is in use")) == 2

  // From then on it's like any other obstacle, which is mailed at the second try.
  with Disk = RefusedReads { reason: :busy } { run.look_for(3) }
  expect run.subjects() == [unchecked_subject]
}

test "a backup that's removed while it's busy is forgotten" {
  var run = run_with_backup()
  with Disk = RefusedReads { reason: :busy } { run.look_for(1) }
  io.remove("share/mill/night")
  run.checker.catch_up(edit run.records)
  expect run.checker.refusals.is_empty() and run.subjects() == []
}

test "a summary is saved once, even if its save fails after the file is in place" {
  var run = run_with_backup()
  Fs.failing_changes = [Fs.changes_tried + each(0..12)]
  run.look_for(3)
  expect run.subjects() == [flip_subject]
}
