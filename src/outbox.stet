// The summaries' files. Each starts in outbox/ and is moved to sent/, so one atomic save both
// queues a mail and, by the file's name, puts it on record. A summary that's left to a shift report
// is saved in kept/ instead. A shift report is saved and mailed as a summary is.
import io
import system { FileTime }
import ./ids { Entry }
import ./legacy
import ./summary { Summary }

// Enough of a summary for its subject and its heading.
const heading_bytes = 16 << 10

// These are in the order that a file moves, so that a search can't miss one on its way.
const summary_folders: List<Text> = ["outbox", "sent", "kept"]

pub type Outbox { top: Path }

pub fn Outbox.create(top: Path) -> Outbox {
  io.make_folders("{top}/outbox")
  io.make_folders("{top}/sent")
  Outbox { top }
}

// Keeps other watchers out until the result is dropped, or this process ends in any way.
pub fn Outbox.lock(self) -> io.Lock { io.lock("{@top}/lock", 0s) }

fn Outbox.waiting_file(self, id: Str) -> Path { "{@top}/outbox/{id}" }
fn Outbox.sent_file(self, id: Str) -> Path { "{@top}/sent/{id}" }
fn Outbox.kept_file(self, id: Str) -> Path { "{@top}/kept/{id}" }

pub data SummaryFile { folder: Text, id: Text, modified: FileTime }

fn Outbox.list(self, folder: Str) -> List<SummaryFile> {
  listed = io.list("{@top}/{folder}")
  listed.map(file => SummaryFile { folder, id: file.name, modified: file.stat.modified })
}

pub fn Outbox.list_all(self) -> List<SummaryFile> {
  var files = List<SummaryFile>()
  for folder in summary_folders {
    files.append(@list(folder) catch io.Error { reason: :missing, .. } { continue })
  }

  files
}

// Returns the beginning of a summary, or none if it's missing or damaged, or can't be read.
pub fn Outbox.start_of(self, folder: Str, id: Str) -> Summary? {
  start = {
    file = io.open("{@top}/{folder}/{id}")
    file.read_exact(0, min(file.size(), heading_bytes))
  } catch _ {
    none
  }

  Summary.from_text((try start).utf8_lossy())
}

// As `start_of`, in whichever folder has it.
pub fn Outbox.find_start(self, id: Str) -> Summary? {
  for folder in summary_folders {
    if @start_of(folder, id) is some(start) { return start }
  }

  none
}

pub fn Outbox.folder_of(self, id: Str) -> Text? {
  for folder in summary_folders {
    if io.exists("{@top}/{folder}/{id}") { return folder }
  }

  none
}

// A save that failed or was killed may have left a summary that only this makes durable.
pub fn Outbox.sync(self) {
  for folder in summary_folders {
    io.sync("{@top}/{folder}") catch io.Error { reason: :missing, .. } {}
  }
}

pub fn Outbox.save(self, id: Str, summary: Summary, is_mailed: Bool) {
  if not is_mailed { io.make_folders("{@top}/kept") }
  io.save(if is_mailed { @waiting_file(id) } else { @kept_file(id) }, summary.text())
}

// Each has a mailer of its own, so that a stalled report delays no alarm, nor the other way round.
pub type Lane = summaries | reports

// Returns the ids of a lane's waiting mails, in the order in which they were saved. Each controller
// has a queue under its tag, and the reports have one.
pub fn Outbox.queues(self, lane: Lane) -> Map<Text, List<Text>> {
  // The first release made no reports, so their lane needn't look up each file's date.
  if lane is :reports { return enqueue(Map(), io.list_names("{@top}/outbox"), lane) }

  files = @list("outbox")
  enqueue(legacy.queues(self, files), files.map(file => file.id), lane)
}

// A save that was cut short leaves a file whose name isn't an id.
fn enqueue(take queues: Map<Text, List<Text>>, names: [Text], lane: Lane) -> Map<Text, List<Text>> {
  var waiting = List<(Entry, Str)>()
  for name in names {
    entry = Entry.from_id(name) else continue
    if entry.topic.is_report() == (lane is :reports) { waiting.push((entry, name)) }
  }

  waiting.sort_by(((entry, _)) => entry.number)
  for (entry, id) in waiting { queues.get_or_insert(entry.topic.controller, []).push(id) }
  queues
}

pub fn Outbox.read(self, id: Str) -> Summary {
  file = @waiting_file(id)
  Summary.from_text(io.read_text(file)) else fail io.error(file, :invalid)
}

pub fn Outbox.mark_sent(self, id: Str) {
  io.make_folders("{@top}/sent")  // Someone may have removed it to free some space.
  io.rename(@waiting_file(id), @sent_file(id))
}
