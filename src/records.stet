// What the checks and the shift reports both add to, and how a summary is saved there.
import ./ids { Topic }
import ./journal { Journal }
import ./ledger { Ledger }
import ./report { Note }
import ./summary { Origin, Summary }

pub data Records {
  ledger: Ledger,
  journal: Journal,
  // This is false without --report-at, and each summary then gets a mail and no note.
  has_reports: Bool,
}

// Prints and saves a summary, and decides whether it gets a mail of its own.
pub fn Records.save_summary(edit self, topic: Topic, summary: Summary, note: Note) {
  claim before Ledger.add(_, added, _, _) { added == topic }

  // No alarm waits for a report, and nothing does without --report-at.
  claim before Ledger.add(_, _, _, is_mailed) {
    is_mailed
      or (old @has_reports and note.findings is some(findings) and every finding in findings {
        finding.problem is :drift(_) | :missing(_, _) | :unapproved(_, _)
      })
  }

  // With it, no summary is saved before its note is.
  claim before Ledger.add(_, _, _, _) {
    not old @has_reports or Journal.add_draft(_, _, note) returned _
  }

  if @has_reports {
    @journal.add_draft(@ledger.refresh().next_entry(topic).id(), note)
  }

  is_mailed = not @has_reports
    or note.is_alarm()
    or (not note.origin.is_older and @ledger.refresh().ends_in_alarm(note.origin.controller))
  @ledger.add(topic, summary, is_mailed)
  Console.print(summary.text())

  // If this fails, the next summary or report does it first.
  @journal.settle_draft() catch _ {}
}

pub fn Records.save_failure(edit self, topic: Topic, origin: Origin, reason: Str) {
  @save_summary(topic, Summary.of_failure(origin, reason), Note { origin, findings: none })
}
