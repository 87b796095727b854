// What has been reported, and in which order. All of that is in the summaries' ids, which are the
// names of their files, so it's saved together with each summary.
import codec
import sha256
import system { FileTime }
import ./backups { Snapshot }

const digest_bytes = 20
const tag_size = 16

// Returns a name that's made from the facts that set something apart from any other.
pub fn digest_of(facts: [[u8]]) -> Text {
  var hash = sha256.Sha256.new()
  for fact in facts {
    hash.add("{fact.size}:")
    hash.add(fact)
  }

  codec.hex(hash.digest()[..digest_bytes])
}

pub fn is_digest(text: Str) -> Bool { codec.from_hex(text)?.size == digest_bytes }

fn tag_of(name: Str) -> Text { digest_of([name]).first_bytes(tag_size) }

// What a summary is about, as hashes. `backup` stands for the date and the contents. One backup can
// have several summaries, each with its own `digest`: one for each obstacle, and its comparison.
pub data Topic {
  controller: Text,
  name: Text,
  backup: Text,
  digest: Text,
  role: Role = :plain,
  // Identifies one save of the backup, if the summaries of its earlier saves don't count for it.
  save: Int? = none,
}

// A `current` summary makes its backup the controller's current one. An `aside` is on an older
// backup with no flip or swap, and leaves the mail that's owed after an alarm to the next summary.
pub type Role = plain | current(date: FileTime) | aside

pub fn controller_tag(name: Str) -> Text { tag_of(backups.controller_of(name)) }

pub fn Topic.of(snapshot: Snapshot) -> Topic {
  // The date counts, so that a fault that's saved again next shift is reported again.
  date = "{snapshot.version.modified}"
  digest = match snapshot.contents {
    :bytes(contents) => digest_of([snapshot.name, date, contents])
    :unreadable(_) => digest_of([snapshot.name, date, "{snapshot.version.size}", ""])
  }

  Topic {
    controller: controller_tag(snapshot.name),
    name: tag_of(snapshot.name),
    backup: digest.first_bytes(tag_size),
    digest,
  }
}

pub fn Topic.of_obstacle(snapshot: Snapshot, reason: Str) -> Topic {
  version = snapshot.version
  digest = digest_of([snapshot.name, "{version.modified}", "{version.size}", reason])
  Topic { ..Topic.of(snapshot), digest }
}

// Shift reports are numbered and queued as if they had a controller, whose name no folder can have.
const reports_tag: Text = tag_of("/")

pub fn Topic.of_report(made_at: Moment, text: Str) -> Topic {
  digest = digest_of(["{made_at.micros()}", text])
  Topic { controller: reports_tag, name: reports_tag, backup: digest.first_bytes(tag_size), digest }
}

pub fn Topic.is_report(self) -> Bool { @controller == reports_tag }

// Each controller's summaries are numbered from 1 as they're reported, since clocks can go back.
pub data Entry { number: Int, topic: Topic }

pub fn Entry.id(self) -> Text {
  "{@number}-{@topic.digest}.{@topic.controller}.{@topic.name}.{@topic.backup}{@topic.marks()}"
}

fn Topic.marks(self) -> Text {
  role: Text = match @role {
    :plain => ""
    :current(date) => ".current_{date}"
    :aside => ".aside"
  }

  if @save is some(save) { "{role}.save_{save}" } else { role }
}

fn Topic.with_mark(self, mark: Str) -> Topic? {
  match mark.cut('_') {
    ("current", some(date)) => Topic { ..self, role: :current(try FileTime.read(date)) }
    ("aside", none) => Topic { ..self, role: :aside }
    ("save", some(save)) => Topic { ..self, save: try save.to_int() }
    else => none
  }
}

pub fn Entry.from_id(id: Str) -> Entry? {
  (number, some(rest)) = id.cut('-') else return none
  parts = rest.split('.').list()
  [digest, controller, name, backup, ..] = parts else return none
  if parts[..4].any(hash => codec.from_hex(hash) is none) { return none }
  var topic = Topic { controller, name, backup, digest }
  for mark in parts[4..] { topic = try topic.with_mark(mark) }
  Entry { number: try number.to_int(), topic }
}

// A whole id is too long for a Message-ID, and its number and digest are enough to set it apart.
pub fn message_id(id: Str) -> Str { id.cut('.').0 }

pub data Latest { backup: Text, save: Int?, digests: Set<Text> }

fn Latest.is_about(self, topic: Topic) -> Bool {
  @backup == topic.backup and (topic.save is none or topic.save == @save)
}

// A controller's last compared backup that wasn't older. `name` is a hash, as in a topic.
pub data Current { name: Text, date: FileTime }

pub fn Current.is_called(self, name: Str) -> Bool { @name == tag_of(name) }

pub type Ledger {
  // The highest number of each controller.
  pub readonly numbers: Map<Text, Int> = Map(),
  // The id of each controller's last summary that wasn't an aside.
  pub readonly last_ids: Map<Text, Text>,
  pub readonly current: Map<Text, Current> = Map(),
  // The last backup that was reported under each name.
  pub readonly latest: Map<Text, Latest> = Map(),
  // The first release's ids were bare digests. These are the last that it saved under each name.
  pub readonly inherited: Set<Text>,
  // A save that failed, but may have left its summary in the outbox all the same.
  pub in_doubt: Entry? = none,
}

pub fn Ledger.new(
  entries: [Entry],
  take inherited: Set<Text>,
  take last_ids: Map<Text, Text> = Map(),
) -> Ledger {
  var ledger = Ledger { inherited, last_ids }
  for entry in entries.sorted_by(entry => entry.number) { ledger.record(entry) }
  ledger
}

pub fn Ledger.next_entry(self, topic: Topic) -> Entry {
  claim result.topic == topic and result.number > (@numbers.get(topic.controller) else 0)

  Entry { number: (@numbers.get(topic.controller) else 0) + 1, topic }
}

pub fn Ledger.record(edit self, entry: Entry) {
  claim @numbers.get(entry.topic.controller) == entry.number
  claim @has(entry.topic)

  // No other backup of that name counts as reported any more, whenever it was.
  claim every other: Topic {
    if other.name != entry.topic.name {
      @has(other) == (old self).has(other)
    } else if other.backup != entry.topic.backup {
      not @has(other)
    }
  }

  // Only a summary that says so changes a current backup, and only its own controller's.
  claim every controller: Text {
    @current.get(controller)
      == if controller == entry.topic.controller and entry.topic.role is :current(date) {
        some(Current { name: entry.topic.name, date })
      } else {
        (old @current).get(controller)
      }
  }

  topic = entry.topic
  @numbers[topic.controller] = entry.number
  if topic.role is not :aside { @last_ids[topic.controller] = entry.id() }
  if topic.role is :current(date) {
    @current[topic.controller] = Current { name: topic.name, date }
  }

  @make_latest(topic)
}

fn Ledger.make_latest(edit self, topic: Topic) {
  if edit @latest.get(topic.name) is some(latest) and latest.is_about(topic) {
    latest.digests.add(topic.digest)
  } else {
    @latest[topic.name] = Latest {
      backup: topic.backup,
      save: topic.save,
      digests: Set.of([topic.digest]),
    }
  }
}

pub fn Ledger.has(self, topic: Topic) -> Bool {
  latest = @latest.get(topic.name) else return topic.save is none and @inherited.has(topic.digest)
  latest.is_about(topic) and latest.digests.has(topic.digest)
}

// An inherited digest may fit several backups, so it's taken to be about the first that it fits.
pub fn Ledger.is_repeat(edit self, topic: Topic) -> Bool {
  claim result == (old self).has(topic)

  if not @has(topic) { return false }
  @make_latest(topic)
  true
}
