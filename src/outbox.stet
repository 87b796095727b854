// All that the watcher saves. Each summary is a file, which starts in outbox/ and is moved to
// sent/. So one atomic save both queues a mail and records that its backup has been checked. A
// backup that can't be checked yet is kept in held/ until it has a summary.
import bytes
import codec
import io
import sha256
import ./backups { Snapshot }
import ./summary { Summary }

const id_bytes = 20

pub type Outbox { top: Path }

// Returns the name for a summary, from the facts that set it apart from any other.
pub fn id_of(facts: [[u8]]) -> Text {
  var hash = sha256.Sha256.new()
  for fact in facts {
    hash.add("{fact.size}:")
    hash.add(fact)
  }

  codec.hex(hash.digest()[..id_bytes])
}

pub fn Outbox.create(top: Path) -> Outbox {
  io.make_folders("{top}/outbox")
  io.make_folders("{top}/sent")
  io.make_folders("{top}/held")
  Outbox { top }
}

// Keeps other watchers out until the result is dropped, or this process ends in any way.
pub fn Outbox.lock(self) -> io.Lock { io.lock("{@top}/lock", 0s) }

fn Outbox.waiting_file(self, id: Str) -> Path { "{@top}/outbox/{id}" }
fn Outbox.sent_file(self, id: Str) -> Path { "{@top}/sent/{id}" }
fn Outbox.held_file(self, id: Str) -> Path { "{@top}/held/{id}" }

// Looks in the order that a file moves, so that it can't be missed on its way.
pub fn Outbox.has(self, id: Str) -> Bool {
  io.exists(@waiting_file(id)) or io.exists(@sent_file(id))
}

pub fn Outbox.add(self, id: Str, summary: Summary) {
  claim if succeeds {
    any io.save(_, saved, _) returned _ { saved == summary.text().bytes }
  }

  io.save(@waiting_file(id), summary.text())
}

fn is_id(name: Str) -> Bool { codec.from_hex(name)?.size == id_bytes }

// Returns the ids of the summaries that haven't been sent, oldest first. A save that was cut short
// leaves a file with another kind of name.
pub fn Outbox.waiting(self) -> List<Text> {
  entries = io.list("{@top}/outbox").filter(entry => is_id(entry.name))
  entries.sorted_by(entry => entry.stat.modified).map(entry => entry.name)
}

pub fn Outbox.read(self, id: Str) -> Summary {
  file = @waiting_file(id)
  Summary.from_text(io.read_text(file)) else fail io.error(file, :invalid)
}

pub fn Outbox.mark_sent(self, id: Str) {
  io.make_folders("{@top}/sent")  // Someone may have removed it to free some space.
  io.rename(@waiting_file(id), @sent_file(id))
}

pub fn Outbox.hold(self, id: Str, snapshot: Snapshot) {
  claim if succeeds {
    any io.save(_, saved, _) returned _ { saved == bytes.encode(snapshot) }
  }

  io.make_folders("{@top}/held")
  io.save(@held_file(id), bytes.encode(snapshot))
}

pub fn Outbox.held_ids(self) -> List<Text> {
  names = io.list_names("{@top}/held") catch io.Error { reason: :missing, .. } { return [] }
  names.filter(name => is_id(name))
}

// A damaged file counts as none, so that it can't hold up later backups of the same name.
pub fn Outbox.held(self, id: Str) -> Snapshot? {
  saved = io.read(@held_file(id)) catch io.Error { reason: :missing, .. } { return none }
  snapshot = bytes.try_decode<Snapshot>(saved)
  if snapshot is none {
    Log.line("ignoring {@held_file(id).display()}, which is damaged")
  }

  snapshot
}

pub fn Outbox.release(self, id: Str) { io.remove(@held_file(id)) }
