import system { FakeDisk }
import ./ids { topic_of }
import ./outbox { Outbox }

with Fs, Disk, FileInfo, FileControl = FakeDisk.new()

test "entries count by their numbers, and not as they're listed" {
  (flip, clean) = (topic_of("mill/latest", "flip"), topic_of("mill/latest", "clean"))
  ledger = Ledger(
    [Entry { number: 10, topic: clean }, Entry { number: 9, topic: flip }],
    Inheritance.read(Outbox.create("state"), []),
  )
  expect ledger.has(clean) and not ledger.has(flip)
  expect ledger.next_entry(topic_of("mill/other", "")).number == 11
  expect ledger.next_entry(topic_of("lathe/latest", "")).number == 1
}
