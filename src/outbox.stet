// All that the watcher saves. Each summary is a file, which starts in outbox/ and is moved to
// sent/. So one atomic save both queues a mail and records that its backup has been checked. A
// backup that can't be checked yet is kept in held/ until it has a summary.
import bytes
import io
import ./backups { Snapshot }
import ./ledger { Entry, Ledger, Topic }
import ./summary { Summary }

// Enough of a summary for its subject and its backup's name.
const heading_bytes = 16 << 10

pub type Outbox { top: Path }

pub fn Outbox.create(top: Path) -> Outbox {
  io.make_folders("{top}/outbox")
  io.make_folders("{top}/sent")
  io.make_folders("{top}/held")
  Outbox { top }
}

// Keeps other watchers out until the result is dropped, or this process ends in any way.
pub fn Outbox.lock(self) -> io.Lock { io.lock("{@top}/lock", 0s) }

fn Outbox.waiting_file(self, id: Str) -> Path { "{@top}/outbox/{id}" }
fn Outbox.sent_file(self, id: Str) -> Path { "{@top}/sent/{id}" }
fn Outbox.held_file(self, id: Str) -> Path { "{@top}/held/{id}" }

// Reads what has been reported. It has to be called before the mailer starts to move files.
pub fn Outbox.read_ledger(self) -> Ledger {
  var entries = List<Entry>(), inherited = Set<Text>(), named = List<(Text, io.Entry)>()
  for folder in ["outbox", "sent"] {
    for file in io.list("{@top}/{folder}") {
      if Entry.from_id(file.name) is some(entry) {
        entries.push(entry)
      } else if ledger.is_digest(file.name) {
        match backup_named_in("{@top}/{folder}/{file.name}") {
          some(name) => named.push((name, file))
          none => inherited.add(file.name)
        }
      }
    }
  }

  // Only their files' dates show the order of the first release's summaries.
  for _, files in named.group_by(((name, _)) => copy name) {
    newest = files.map(((_, file)) => file.stat.modified).max()
    for (_, file) in files {
      if file.stat.modified == newest { inherited.add(file.name) }
    }
  }

  Ledger(entries, inherited)
}

// Returns none if the summary is damaged or can't be read.
fn backup_named_in(path: Path) -> Text? {
  heading = {
    file = io.open(path)
    file.read_exact(0, min(file.size(), heading_bytes))
  } catch _ {
    none
  }

  Summary.from_text((try heading).utf8_lossy())?.backup_name()
}

fn Outbox.resolve_doubt(self, edit reported: Ledger) {
  entry = reported.in_doubt else return

  // Looks in the order that a file moves, so that it can't be missed on its way.
  if io.exists(@waiting_file(entry.id())) or io.exists(@sent_file(entry.id())) {
    reported.record(entry)
  }

  reported.in_doubt = none
}

// Returns true if the last backup that was reported under this name already has this summary.
pub fn Outbox.has(self, edit reported: Ledger, topic: Topic) -> Bool {
  @resolve_doubt(edit reported)
  reported.is_repeat(topic)
}

pub fn Outbox.add(self, edit reported: Ledger, topic: Topic, summary: Summary) {
  claim if succeeds {
    any io.save(_, saved, _) returned _ { saved == summary.text().bytes }
  }

  claim if succeeds { reported.has(topic) }

  @resolve_doubt(edit reported)
  entry = reported.next_entry(topic)
  io.save(@waiting_file(entry.id()), summary.text()) catch e {
    reported.in_doubt = entry
    fail e
  }

  reported.record(entry)
}

fn is_id(name: Str) -> Bool { Entry.from_id(name) is not none or ledger.is_digest(name) }

// Returns the ids of the summaries that haven't been sent, oldest first. A save that was cut short
// leaves a file with another kind of name.
pub fn Outbox.waiting(self) -> List<Text> {
  entries = io.list("{@top}/outbox").filter(entry => is_id(entry.name))
  entries.sorted_by(entry => entry.stat.modified).map(entry => entry.name)
}

pub fn Outbox.read(self, id: Str) -> Summary {
  file = @waiting_file(id)
  Summary.from_text(io.read_text(file)) else fail io.error(file, :invalid)
}

pub fn Outbox.mark_sent(self, id: Str) {
  io.make_folders("{@top}/sent")  // Someone may have removed it to free some space.
  io.rename(@waiting_file(id), @sent_file(id))
}

pub fn Outbox.hold(self, id: Str, snapshot: Snapshot) {
  claim if succeeds {
    any io.save(_, saved, _) returned _ { saved == bytes.encode(snapshot) }
  }

  io.make_folders("{@top}/held")
  io.save(@held_file(id), bytes.encode(snapshot))
}

pub fn Outbox.held_ids(self) -> List<Text> {
  names = io.list_names("{@top}/held") catch io.Error { reason: :missing, .. } { return [] }
  names.filter(name => ledger.is_digest(name))
}

// A damaged file counts as none, so that it can't hold up later backups of the same name.
pub fn Outbox.held(self, id: Str) -> Snapshot? {
  saved = io.read(@held_file(id)) catch io.Error { reason: :missing, .. } { return none }
  snapshot = bytes.try_decode<Snapshot>(saved)
  if snapshot is none {
    Log.line("ignoring {@held_file(id).display()}, which is damaged")
  }

  snapshot
}

pub fn Outbox.release(self, id: Str) { io.remove(@held_file(id)) }
