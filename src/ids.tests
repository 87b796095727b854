import ./settling { Version }

pub fn topic_of(name: Str, contents: Str) -> Topic {
  version = Version { size: contents.size, modified: FileTime.from_seconds(0) }
  Topic.of(Snapshot { name, version, contents: :bytes(contents.bytes) })
}

test "an entry is read back from its id, whatever the backup is called" (name: Text, number: u32) {
  entry = Entry { number, topic: topic_of(name, "") }
  expect Entry.from_id(entry.id()) == entry and message_id(entry.id()).size <= 60
  expect Entry.from_id(each(".{entry.id()}", "{entry.id()}~", entry.topic.digest)) is none
}

test "an entry's save and role are read back from its id, with any date that a disk can hold" {
  seconds = each(Int.min_value(), -1, 0, 1_799_301_600, Int.max_value())
  save: Int? = each(none, some(-1))
  role = each(Role.plain, :aside, :current(FileTime.from_seconds(seconds, each(0, 999_999_999))))
  entry = Entry { number: 1, topic: Topic { ..topic_of("mill/a", ""), role, save } }
  expect Entry.from_id(entry.id()) == entry
  expect Entry.from_id(each("{entry.id()}~", "{entry.id()}.draft")) is none
}
