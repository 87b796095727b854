// All that's only needed for a state folder that an earlier release wrote.
import printf
import system { FileTime }
import ./history { History }
import ./ids { Topic }
import ./outbox { Outbox, SummaryFile }
import ./summary { Origin, Summary }

// A backup's name and date, as a summary prints them. The dates sort as text.
data Heading { name: Text, saved_at: Text }

// Returns none if this isn't a summary that was made here.
fn Heading.of(summary: Summary) -> Heading? {
  [backup, saved, ..] = summary.body.lines() else return none
  Heading { name: try backup.strip_prefix("Backup: "), saved_at: try saved.strip_prefix("Saved: ") }
}

// A summary from the first release, whose id is a bare digest. Only its text says which backup it's
// about, and only its file's date, or else the backup's, says when it was saved.
data OldFile { id: Text, name: Text, turn: (FileTime, Text) }

fn OldFile.read(outbox: Outbox, file: SummaryFile) -> OldFile {
  // One that's damaged or can't be read stands alone, under its id.
  found = if outbox.start_of(file.folder, file.id) is some(start) {
    Heading.of(start)
  } else {
    none
  }

  heading = found else Heading { name: file.id, saved_at: "" }
  OldFile { id: file.id, name: heading.name, turn: (file.modified, heading.saved_at) }
}

fn old_files_in_order(outbox: Outbox, files: [SummaryFile]) -> List<OldFile> {
  old_files = files.filter(file => ids.is_digest(file.id)).map(file => OldFile.read(outbox, file))
  old_files.sorted_by(file => (file.turn, file.name))
}

// Returns the ids of the first release's summaries among these, in order, by controller's tag.
pub fn queues(outbox: Outbox, files: [SummaryFile]) -> Map<Text, List<Text>> {
  var by_controller = Map<Text, List<Text>>()
  for file in old_files_in_order(outbox, files) {
    by_controller.get_or_insert(ids.controller_tag(file.name), []).push(file.id)
  }

  by_controller
}

// What the first release had summarized.
pub type Inheritance {
  // The last digests that it saved under each backup's name.
  digests: Set<Text>,
  // The id of each controller's last summary, by its tag.
  pub readonly last_ids: Map<Text, Text>,
}

pub fn Inheritance.read(outbox: Outbox, files: [SummaryFile]) -> Inheritance {
  old_files = old_files_in_order(outbox, files)
  last_turns = Map.of(old_files, file => (file.name, file.turn))
  last_files = old_files.filter(file => file.turn == last_turns[file.name])
  Inheritance {
    digests: Set.of(last_files.map(file => file.id)),
    last_ids: Map.of(old_files, file => (ids.controller_tag(file.name), file.id)),
  }
}

// An inherited digest may fit several backups, so it's taken to be about the first that it fits.
pub fn Inheritance.hand_over(self, edit history: History, topic: Topic) {
  claim history.has(topic)
    == if (old history).knows_name(topic) {
      (old history).has(topic)
    } else {
      topic.save is none and @digests.has(topic.digest)
    }

  if topic.save is none and @digests.has(topic.digest) { history.adopt(topic) }
}

// Earlier releases kept no current backup, and repeats alone would never make one. So this asks of
// a controller's last summary whether it compared a backup with another name and the same date.
pub fn is_rival(last: Summary, origin: Origin) -> Bool {
  heading = Heading.of(last) else return false
  not last.subject.ends_with(summary.not_checked)
    and heading.name != printf.replace_control_chars(origin.name)
    and heading.saved_at == origin.date()
}
