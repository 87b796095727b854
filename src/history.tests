import system { FakeDisk }
import ./ids { topic_of }

with Fs, Disk, FileInfo, FileControl = FakeDisk.new()

test "entries count by their numbers, and not as they're listed" {
  (flip, clean) = (topic_of("mill/latest", "flip"), topic_of("mill/latest", "clean"))
  entries = [Entry { number: 10, topic: clean }, Entry { number: 9, topic: flip }]
  history = History(Outbox.create("state"), entries, Map())
  expect history.has(clean) and not history.has(flip)
  expect history.next_entry(topic_of("mill/other", "")).number == 11
  expect history.next_entry(topic_of("lathe/latest", "")).number == 1
}
