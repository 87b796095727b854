// Makes one try at giving a backup its summary.
import ./backups { Snapshot }
import ./baselines { Baselines, NoBaseline }
import ./drift { Finding, Tolerance }
import ./ids { Topic }
import ./ledger { Ledger }
import ./offsets { ParseError }
import ./recency { Recency }
import ./records { Records }
import ./report { Note }
import ./summary { Origin, Summary }

pub data Summarizer { baselines: Baselines, tolerance: Tolerance, recency: Recency }

// Only an obstacle can be put right without touching the backup, so only it is worth another try.
pub type Attempt = summarized | repeat | unfinished | obstructed(reason: Text)

type Comparison =
  | compared(List<Finding>)
  | damaged(reason: Text)
  | unfinished
  | no_baseline(reason: Text)

pub fn Summarizer.summarize(edit self, edit records: Records, snapshot: Snapshot) -> Attempt {
  // The findings are those of this backup, against its own controller's baseline.
  claim before Summary.of_findings(origin, findings, tolerance) {
    origin.name == snapshot.name
      and tolerance == old @tolerance
      and snapshot.contents is :bytes(contents)
      and any Baselines.read(_, controller) returned baseline {
        controller == snapshot.name.cut('/').0
          and findings == drift.compare(baseline, offsets.parse(contents), tolerance)
      }
  }

  claim before Summary.of_findings(origin, _, _) {
    last Recency.is_older(_, _, asked) returned is_older
      and asked == snapshot
      and origin.is_older == is_older
  }

  // Exactly the compared backups that aren't older become current.
  claim before Records.save_summary(_, topic, _, note) {
    if note.findings is none or note.origin.is_older {
      topic.role is not :current(_)
    } else {
      topic.role == :current(snapshot.version.modified)
    }
  }

  // They're saved as they were worded, and only a damaged backup gets any other summary.
  claim before Ledger.add(_, _, summary, _) {
    (any Summary.of_findings(_, _, _) returned worded { summary == worded })
      or offsets.parse failed ParseError.damaged(_, _)
  }

  // The report is told of the same findings as the summary.
  claim before Records.save_summary(_, _, _, note) {
    if note.findings is some(noted) {
      Summary.of_findings(note.origin, noted, _) returned _
    } else {
      offsets.parse failed ParseError.damaged(_, _)
    }
  }

  // A finished backup has a summary, unless the caller is told why not.
  claim if succeeds and result is :summarized { Ledger.add returned _ }
  claim if succeeds and result is :repeat { Ledger.accept_as_repeat returned true }
  claim if succeeds and result is :unfinished { not snapshot.may_be_finished() }

  contents = match snapshot.contents {
    :bytes(bytes) => bytes
    :unreadable(reason) => return :obstructed("it can't be read ({reason})")
  }

  topic = recency.admit(edit records.ledger, snapshot, Topic.of(snapshot)) else return :repeat
  match @compare(backups.controller_of(snapshot.name), contents) {
    :compared(findings) => @save_findings(edit records, topic, snapshot, findings)
    :damaged(reason) => records.save_failure(topic, Origin.of(snapshot), reason)
    :no_baseline(reason) => return :obstructed(reason)
    :unfinished => {
      log_unfinished(snapshot.name)
      return :unfinished
    }
  }

  :summarized
}

fn Summarizer.compare(self, controller: Str, contents: [u8]) -> Comparison {
  saved = offsets.parse(contents) catch e {
    return match e {
      :unfinished => :unfinished
      :damaged(_, _) => :damaged("it's damaged ({e})")
    }
  }

  baseline = @baselines.read(controller) catch NoBaseline(e) { return :no_baseline(e.reason) }
  :compared(drift.compare(baseline, saved, @tolerance))
}

fn Summarizer.save_findings(
  edit self,
  edit records: Records,
  topic: Topic,
  snapshot: Snapshot,
  take findings: List<Finding>,
) {
  is_older = @recency.is_older(records.ledger.refresh(), snapshot)
  origin = Origin { ..Origin.of(snapshot), is_older }
  summary = Summary.of_findings(origin, findings, @tolerance)
  note = Note { origin, findings }
  role = recency.role_of(note, snapshot.version.modified)
  records.save_summary(Topic { ..topic, role }, summary, note)
  if not is_older { @recency.note_current(snapshot.name) }
}

// Gives a backup a NOT CHECKED summary, unless it already has one for this reason.
pub fn summarize_obstacle(edit records: Records, snapshot: Snapshot, reason: Str) {
  obstacle = Topic.of_obstacle(snapshot, reason)
  topic = recency.admit(edit records.ledger, snapshot, obstacle) else return
  records.save_failure(topic, Origin.of(snapshot), reason)
}

pub fn log_unfinished(name: Str) {
  Log.line("{name} has no trailer yet, so it's left for later")
}
