import file_details
import sim
import system { FakeDisk, FakeLog, FakeStdout, FileTime }
import tasks
import zone { Zone }
import ./backups { Snapshot }
import ./settling { Version }
import ./summary { Origin }

with Fs, Disk, FileInfo, FileControl = FakeDisk.new()
with Stdout, Console = FakeStdout.new()
with Log = FakeLog.new()

// What a run of the watcher has in memory.
data Run { journal: Journal, ledger: Ledger }

fn Run.new() -> Run {
  outbox = Outbox.create("state")
  var journal = Journal.open("state", outbox)
  journal.set_start_of_shift(timekeeper.start_of_shift(journal.book.since, none, Clock.now()))
  Run { journal, ledger: Ledger.open(outbox) }
}

// Does what the checker does with a clean backup.
fn Run.check(edit self, name: Str, saved_at: Moment = Moment.epoch()) {
  version = Version { size: 0, modified: FileTime.from_seconds(0) }
  topic = Topic.of(Snapshot { name: "mill/{name}", version, contents: :bytes([]) })
  if @ledger.accept_as_repeat(topic) { return }
  origin = Origin { controller: "mill", name: "mill/{name}", saved_at }
  @journal.add_draft(@ledger.refresh().next_entry(topic).id(), Note { origin, findings: [] })
  @ledger.add(topic, Summary.of_findings(origin, [], 10), is_mailed: name == "a")
  @journal.settle_draft()
}

fn Run.report(edit self, is_last: Bool = false) {
  _ = tasks.sleep(1m)
  @journal.make_report(
    edit @ledger,
    Zone.new_utc().to_local(Clock.now()),
    Clock.now(),
    Roll {},
    is_last,
  )
}

fn end_reports() {
  outbox = Outbox.create("state")
  var run = Run { journal: Journal.open("state", outbox), ledger: Ledger.open(outbox) }
  if not run.journal.try_to_end(edit run.ledger) { run.report(is_last: true) }
}

fn reports() -> List<Text> {
  outbox = Outbox.create("state")
  outbox.queues(:reports).values().flat_map(queue => queue.map(id => outbox.read(id).text()))
}

fn covered_names() -> List<Text> {
  lines = reports().flat_map(text => text.lines().map(line => copy line))
  lines.filter_map(line => copy (try line.strip_prefix("  mill/")).cut(',').0)
}

fn Run.two_shifts(edit self) {
  @check("a")
  @report()
  @check("b")
  @report()
}

test "each summary is in one report, whichever change to the disk fails" {
  var run = Run()
  Fs.failing_changes = [Fs.changes_tried + each(0..120)]
  run.two_shifts() catch _ {}
  Fs.failing_changes = []
  if each(false, true) { run = Run() }
  run.two_shifts()
  expect covered_names() == ["a", "b"]
  expect io.list_names("state/shift").filter(name => not name.starts_with(".")) == ["book"]
}

test "each summary is in one report, whenever it crashes" {
  simulate(() => sim.with_crashes(() => {
    {
      var run = Run()
      run.two_shifts()
    } catch _ {}
  }))

  Disk.restart(Sim.below(9))
  var run = Run()
  run.two_shifts()
  expect covered_names() == ["a", "b"]
}

test "there's one last report, whenever it crashes" {
  var first = Run()
  first.check("a")
  first.check("b")
  simulate(() => sim.with_crashes(() => {
    end_reports() catch _ {}
  }))

  Disk.restart(Sim.below(9))
  end_reports()
  expect covered_names() == ["a", "b"] and reports().size == 1
}

test "notes go by their numbers, and outlast their summaries" {
  var run = Run()
  names = List.filled_by(12, at => "{20 - at}")
  for name in names { run.check(name) }
  io.remove_tree("state/kept")
  run = Run()
  run.report()
  expect covered_names() == names
}

test "a note keeps any date that a disk can hold" {
  var run = Run()
  run.check("a", FileTime.from_seconds(each(Int.min_value(), -1, Int.max_value())).moment())
  run.report()
  expect covered_names() == ["a"]
}

test "a note that's damaged, or can't be read twice, is named and holds up no report" {
  var run = Run()
  run.check("a")
  run.check("b")
  name = copy run.journal.notes()[0]
  if each(true, false) {
    io.save("state/shift/{name.file()}", "junk")
  } else {
    file_details.chmod("state/shift/{name.file()}", 0)
    expect run.report() fails io.Error { reason: :denied, .. }
  }

  run.report()
  expect covered_names() == ["b"] and reports()[0].contains(name.id)
  expect not reports()[0].contains("CHECK THE FOLDERS")
}

test "a damaged book loses no summary that awaits a report" {
  var run = Run()
  run.two_shifts()
  run.check("c")
  io.save("state/shift/book", "junk")
  run = Run()
  run.report()
  expect covered_names() == ["a", "b", "c"] and Log.lines.any(line => line.contains("damaged"))
}

test "a report isn't taken for the last one, even if a clock that was set back makes them alike" {
  var run = Run()
  now = Clock.now()
  for _ in 0..3 {
    run.journal.make_report(edit run.ledger, Zone.new_utc().to_local(now), now, Roll {})
  }

  expect reports().size == 3
}
