// A summary's id, which is its file's name. It says what the summary is about, and gives its place
// among its controller's summaries.
import codec
import sha256
import system { FileTime }
import ./backups { Snapshot }

const digest_bytes = 20
const tag_size = 16

// Returns a name that's made from the facts that set something apart from any other.
pub fn digest_of(facts: [[u8]]) -> Text {
  var hash = sha256.Sha256.new()
  for fact in facts {
    hash.add("{fact.size}:")
    hash.add(fact)
  }

  codec.hex(hash.digest()[..digest_bytes])
}

pub fn is_digest(text: Str) -> Bool { codec.from_hex(text)?.size == digest_bytes }

pub fn tag_of(name: Str) -> Text { digest_of([name]).first_bytes(tag_size) }

// What a summary is about, as hashes. `backup` stands for the date and the contents. One backup can
// have several summaries, each with its own `digest`: one for each obstacle, and its comparison.
pub data Topic {
  controller: Text,
  name: Text,
  backup: Text,
  digest: Text,
  role: Role = :plain,
  // Identifies one save of the backup, if the summaries of its earlier saves don't count for it.
  save: Int? = none,
}

// A `current` summary makes its backup the controller's current one. An `aside` is on an older
// backup with no flip or swap, and leaves the mail that's owed after an alarm to the next summary.
pub type Role = plain | current(date: FileTime) | aside

pub fn controller_tag(name: Str) -> Text { tag_of(backups.controller_of(name)) }

pub fn Topic.of(snapshot: Snapshot) -> Topic {
  // The date counts, so that a fault that's saved again next shift is summarized again.
  date = "{snapshot.version.modified}"
  digest = match snapshot.contents {
    :bytes(contents) => digest_of([snapshot.name, date, contents])
    :unreadable(_) => digest_of([snapshot.name, date, "{snapshot.version.size}", ""])
  }

  Topic {
    controller: controller_tag(snapshot.name),
    name: tag_of(snapshot.name),
    backup: digest.first_bytes(tag_size),
    digest,
  }
}

pub fn Topic.of_obstacle(snapshot: Snapshot, reason: Str) -> Topic {
  version = snapshot.version
  digest = digest_of([snapshot.name, "{version.modified}", "{version.size}", reason])
  Topic { ..Topic.of(snapshot), digest }
}

// Shift reports are numbered and queued as if they had a controller, whose name no folder can have.
const reports_tag: Text = tag_of("/")

pub fn Topic.of_report(made_at: Moment, text: Str) -> Topic {
  digest = digest_of(["{made_at.micros()}", text])
  Topic { controller: reports_tag, name: reports_tag, backup: digest.first_bytes(tag_size), digest }
}

pub fn Topic.is_report(self) -> Bool { @controller == reports_tag }

// Each controller's summaries are numbered from 1 as they're saved, since clocks can go back.
pub data Entry { number: Int, topic: Topic }

pub fn Entry.id(self) -> Text {
  "{@number}-{@topic.digest}.{@topic.controller}.{@topic.name}.{@topic.backup}{@topic.marks()}"
}

fn Topic.marks(self) -> Text {
  role: Text = match @role {
    :plain => ""
    :current(date) => ".current_{date}"
    :aside => ".aside"
  }

  if @save is some(save) { "{role}.save_{save}" } else { role }
}

fn Topic.with_mark(self, mark: Str) -> Topic? {
  match mark.cut('_') {
    ("current", some(date)) => Topic { ..self, role: :current(try FileTime.read(date)) }
    ("aside", none) => Topic { ..self, role: :aside }
    ("save", some(save)) => Topic { ..self, save: try save.to_int() }
    else => none
  }
}

pub fn Entry.from_id(id: Str) -> Entry? {
  (number, some(rest)) = id.cut('-') else return none
  parts = rest.split('.').list()
  [digest, controller, name, backup, ..] = parts else return none
  if parts[..4].any(hash => codec.from_hex(hash) is none) { return none }
  var topic = Topic { controller, name, backup, digest }
  for mark in parts[4..] { topic = try topic.with_mark(mark) }
  Entry { number: try number.to_int(), topic }
}

// A whole id is too long for a Message-ID, and its number and digest are enough to set it apart.
pub fn message_id(id: Str) -> Str { id.cut('.').0 }
