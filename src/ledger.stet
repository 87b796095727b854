// The record of summaries and reports. It saves each in the outbox, and keeps the history in step.
import io
import ./history { History }
import ./ids { Entry, Topic }
import ./legacy { Inheritance }
import ./outbox { Outbox }
import ./summary { Summary }

pub type Ledger {
  outbox: Outbox,
  // This may lack the summary that's in doubt, so it's only given out by `refresh`.
  history: History,
  // A save that failed, but may have left its summary in the outbox all the same.
  in_doubt: Entry? = none,
  inheritance: Inheritance,
}

// This has to be called before the mailer starts to move files.
pub fn Ledger.open(outbox: Outbox) -> Ledger {
  files = outbox.list_all()
  inheritance = Inheritance.read(outbox, files)
  history = History(outbox, files.filter_map(file => Entry.from_id(file.id)), inheritance.last_ids)
  Ledger { outbox, history, inheritance }
}

// Finds out what became of a save that failed, and returns the history.
pub fn Ledger.refresh(edit self) -> edit History fails io.Error {
  if @in_doubt is some(entry) and @outbox.folder_of(entry.id()) is not none {
    @history.record(entry)
  }

  @in_doubt = none
  @history
}

// Matches a topic with a summary that's on record, and returns false if it needs one of its own.
pub fn Ledger.accept_as_repeat(edit self, topic: Topic) -> Bool {
  claim if succeeds { result == @history.has(topic) }

  _ = @refresh()
  @inheritance.hand_over(edit @history, topic)
  @history.has(topic)
}

pub fn Ledger.add(edit self, topic: Topic, summary: Summary, is_mailed: Bool) {
  claim if succeeds {
    any io.save(_, saved, _) returned _ { saved == summary.text().bytes }
  }

  claim if succeeds { @history.has(topic) }
  claim if succeeds {
    last History.record(_, entry) returned _ and entry.topic == topic
  }

  // One that's to be mailed goes where the mailer looks.
  claim before io.save(file, _, _) { not is_mailed or Outbox.waiting_file returned file }

  entry = @refresh().next_entry(topic)
  @outbox.save(entry.id(), summary, is_mailed) catch e {
    @in_doubt = entry
    fail e
  }

  @history.record(entry)
}
