// The state folder's held/, which keeps a backup that can't be checked yet until it has a summary.
import bytes
import io
import ./backups { Snapshot }
import ./ids

pub type Held { top: Path }

pub fn Held.create(top: Path) -> Held {
  io.make_folders("{top}/held")
  Held { top }
}

fn Held.file_of(self, id: Str) -> Path { "{@top}/held/{id}" }

pub fn Held.hold(self, id: Str, snapshot: Snapshot) {
  claim if succeeds {
    any io.save(_, saved, _) returned _ { saved == bytes.encode(snapshot) }
  }

  io.make_folders("{@top}/held")
  io.save(@file_of(id), bytes.encode(snapshot))
}

pub fn Held.ids(self) -> List<Text> {
  names = io.list_names("{@top}/held") catch io.Error { reason: :missing, .. } { return [] }
  names.filter(name => ids.is_digest(name))
}

// A damaged file counts as none, so that it can't hold up later backups of the same name.
pub fn Held.read(self, id: Str) -> Snapshot? {
  saved = io.read(@file_of(id)) catch io.Error { reason: :missing, .. } { return none }
  snapshot = bytes.try_decode<Snapshot>(saved)
  if snapshot is none {
    Log.line("ignoring {@file_of(id).display()}, which is damaged")
  }

  snapshot
}

pub fn Held.release(self, id: Str) { io.remove(@file_of(id)) }
