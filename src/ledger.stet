// What has been summarized, and in which order. All of that is in the summaries' ids, which are the
// names of their files, so it's saved together with each summary.
import system { FileTime }
import ./ids { Entry, Topic }
import ./legacy { Inheritance }

pub data Latest { backup: Text, save: Int?, digests: Set<Text> }

fn Latest.is_about(self, topic: Topic) -> Bool {
  @backup == topic.backup and (topic.save is none or topic.save == @save)
}

// A controller's last compared backup that wasn't older. `name` is a hash, as in a topic.
pub data Current { name: Text, date: FileTime }

pub fn Current.is_called(self, name: Str) -> Bool { @name == ids.tag_of(name) }

pub type Ledger {
  // The highest number of each controller.
  pub readonly numbers: Map<Text, Int> = Map(),
  // The id of each controller's last summary that wasn't an aside.
  pub readonly last_ids: Map<Text, Text>,
  pub readonly current: Map<Text, Current> = Map(),
  // The last backup that was summarized under each name.
  pub readonly latest: Map<Text, Latest> = Map(),
  inheritance: Inheritance,
  // A save that failed, but may have left its summary in the outbox all the same.
  pub in_doubt: Entry? = none,
}

pub fn Ledger.new(entries: [Entry], take inheritance: Inheritance) -> Ledger {
  var ledger = Ledger { last_ids: inheritance.last_ids, inheritance }
  for entry in entries.sorted_by(entry => entry.number) { ledger.record(entry) }
  ledger
}

pub fn Ledger.next_entry(self, topic: Topic) -> Entry {
  claim result.topic == topic and result.number > (@numbers.get(topic.controller) else 0)

  Entry { number: (@numbers.get(topic.controller) else 0) + 1, topic }
}

pub fn Ledger.record(edit self, entry: Entry) {
  claim @numbers.get(entry.topic.controller) == entry.number
  claim @has(entry.topic)

  // No other backup of that name counts as summarized any more, whenever it was.
  claim every other: Topic {
    if other.name != entry.topic.name {
      @has(other) == (old self).has(other)
    } else if other.backup != entry.topic.backup {
      not @has(other)
    }
  }

  // Only a summary that says so changes a current backup, and only its own controller's.
  claim every controller: Text {
    @current.get(controller)
      == if controller == entry.topic.controller and entry.topic.role is :current(date) {
        some(Current { name: entry.topic.name, date })
      } else {
        (old @current).get(controller)
      }
  }

  topic = entry.topic
  @numbers[topic.controller] = entry.number
  if topic.role is not :aside { @last_ids[topic.controller] = entry.id() }
  if topic.role is :current(date) {
    @current[topic.controller] = Current { name: topic.name, date }
  }

  @make_latest(topic)
}

fn Ledger.make_latest(edit self, topic: Topic) {
  if edit @latest.get(topic.name) is some(latest) and latest.is_about(topic) {
    latest.digests.add(topic.digest)
  } else {
    @latest[topic.name] = Latest {
      backup: topic.backup,
      save: topic.save,
      digests: Set.of([topic.digest]),
    }
  }
}

pub fn Ledger.has(self, topic: Topic) -> Bool {
  latest = @latest.get(topic.name) else return @inheritance.fits(topic)
  latest.is_about(topic) and latest.digests.has(topic.digest)
}

// An inherited digest may fit several backups, so it's taken to be about the first that it fits.
pub fn Ledger.is_repeat(edit self, topic: Topic) -> Bool {
  claim result == (old self).has(topic)

  if not @has(topic) { return false }
  @make_latest(topic)
  true
}
