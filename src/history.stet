// What has been summarized, and in which order. All of that is in the summaries' ids, which are the
// names of their files, so it's saved together with each summary.
import system { FileTime }
import ./ids { Entry, Topic }
import ./outbox { Outbox }
import ./summary { Summary }

pub data Latest { backup: Text, save: Int?, digests: Set<Text> }

fn Latest.is_about(self, topic: Topic) -> Bool {
  @backup == topic.backup and (topic.save is none or topic.save == @save)
}

// A controller's last compared backup that wasn't older. `name` is a hash, as in a topic.
pub data Current { name: Text, date: FileTime }

pub fn Current.is_called(self, name: Str) -> Bool { @name == ids.tag_of(name) }

pub type History {
  outbox: Outbox,
  // The highest number of each controller.
  pub readonly numbers: Map<Text, Int> = Map(),
  // The id of each controller's last summary that wasn't an aside.
  pub readonly last_ids: Map<Text, Text>,
  pub readonly current: Map<Text, Current> = Map(),
  // The last backup that was summarized under each name.
  pub readonly latest: Map<Text, Latest> = Map(),
}

// `last_ids` has each controller's last summary from before these entries.
pub fn History.new(outbox: Outbox, entries: [Entry], take last_ids: Map<Text, Text>) -> History {
  var history = History { outbox, last_ids }
  for entry in entries.sorted_by(entry => entry.number) { history.record(entry) }
  history
}

pub fn History.next_entry(self, topic: Topic) -> Entry {
  claim result.topic == topic and result.number > (@numbers.get(topic.controller) else 0)

  Entry { number: (@numbers.get(topic.controller) else 0) + 1, topic }
}

pub fn History.record(edit self, entry: Entry) {
  claim @numbers.get(entry.topic.controller) == entry.number
  claim @has(entry.topic)

  // No other backup of that name counts as summarized any more, whenever it was.
  claim every other: Topic {
    if other.name != entry.topic.name {
      @has(other) == (old self).has(other) and @knows_name(other) == (old self).knows_name(other)
    } else if other.backup != entry.topic.backup {
      not @has(other)
    }
  }

  // Only a summary that says so changes a current backup, and only its own controller's.
  claim every controller: Text {
    @current.get(controller)
      == if controller == entry.topic.controller and entry.topic.role is :current(date) {
        some(Current { name: entry.topic.name, date })
      } else {
        (old @current).get(controller)
      }
  }

  topic = entry.topic
  @numbers[topic.controller] = entry.number
  if topic.role is not :aside { @last_ids[topic.controller] = entry.id() }
  if topic.role is :current(date) {
    @current[topic.controller] = Current { name: topic.name, date }
  }

  @make_latest(topic)
}

fn History.make_latest(edit self, topic: Topic) {
  if edit @latest.get(topic.name) is some(latest) and latest.is_about(topic) {
    latest.digests.add(topic.digest)
  } else {
    @latest[topic.name] = Latest {
      backup: topic.backup,
      save: topic.save,
      digests: Set.of([topic.digest]),
    }
  }
}

// Puts a summary on record that has no entry, unless another under its name is there already.
pub fn History.adopt(edit self, topic: Topic) {
  claim if (old self).knows_name(topic) { identical(self, old self) } else { @has(topic) }

  if not @knows_name(topic) { @make_latest(topic) }
}

pub fn History.knows_name(self, topic: Topic) -> Bool { @latest.has(topic.name) }

// Returns true if the last backup that was summarized under this name already has this summary.
pub fn History.has(self, topic: Topic) -> Bool {
  latest = @latest.get(topic.name) else return false
  latest.is_about(topic) and latest.digests.has(topic.digest)
}

pub fn History.current_of(self, controller: Str) -> Current? {
  @current.get(ids.tag_of(controller))
}

// Returns the beginning of a controller's last summary, apart from asides, if it can be read.
pub fn History.last_summary(self, controller: Str) -> Summary? {
  @outbox.find_start(try @last_ids.get(ids.tag_of(controller)))
}

// Returns true if that summary was an alarm, or may have been.
pub fn History.ends_in_alarm(self, controller: Str) -> Bool {
  @last_ids.has(ids.tag_of(controller)) and (@last_summary(controller)?.is_alarm() else true)
}
