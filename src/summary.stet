// The words of the shift lead's mail.
import printf
import time
import ./backups { Snapshot }
import ./drift { Finding, Problem, Reading, Tolerance }

const shortened_lines = 50

pub const not_checked = "offsets NOT CHECKED"

// Identifies a backup to the reader. `name` is its path below the backups folder.
pub data Origin {
  controller: Text,
  name: Text,
  saved_at: Moment,
  // An older backup was compared while a later one was current, so it isn't the machine's state.
  is_older: Bool = false,
}

pub fn Origin.of(snapshot: Snapshot) -> Origin {
  Origin {
    controller: backups.controller_of(snapshot.name),
    name: snapshot.name,
    saved_at: snapshot.version.modified.moment(),
  }
}

pub fn Origin.mark(self) -> Text {
  if @is_older { ", older backup" } else { "" }
}

pub fn Origin.date(self) -> Text {
  saved_at = Moment.from_seconds(@saved_at.seconds())
  "{time.date(saved_at)} {time.time_of_day(saved_at)} UTC"
}

pub data Summary { subject: Text, body: Text }

// The likeliest causes of scrap come first.
pub table Section | heading: Str              | singular: Str         | plural: Str {
  sign_flips      | "Probable sign flips"     | "probable sign flip"  | "probable sign flips"
  swaps           | "Probable swaps"          | "probable swap"       | "probable swaps"
  drifts          | "Beyond tolerance"        | "beyond tolerance"    | "beyond tolerance"
  missing         | "Missing from the backup" | "missing"             | "missing"
  unapproved      | "Not in the baseline"     | "not in the baseline" | "not in the baseline"
}

pub table section_of(problem: Problem) -> Section {
  :sign_flip(_)     => :sign_flips
  :swap(_, _)       => :swaps
  :drift(_)         => :drifts
  :missing(_, _)    => :missing
  :unapproved(_, _) => :unapproved
}

// What the shift lead should read, for the claims.
spec fn pair(first: Int, second: Int) -> [u8] {
  signed_decimal(first) + " and " + signed_decimal(second)
}

spec fn reading_words(reading: Reading) -> [u8] {
  reading.axis
    + ": saved "
    + signed_decimal(reading.saved)
    + ", baseline "
    + signed_decimal(reading.baseline)
}

spec fn problem_words(problem: Problem) -> [u8] {
  match problem {
    :sign_flip(reading) => reading_words(reading)
    :swap(first, second) => first.axis
      + " and "
      + second.axis
      + ": saved "
      + pair(first.saved, second.saved)
      + ", baseline "
      + pair(first.baseline, second.baseline)
    :drift(reading) => reading_words(reading)
      + (if reading.saved > reading.baseline { ", off by +" } else { ", off by " })
      + signed_decimal(reading.saved - reading.baseline)
    :missing(axis, baseline) => axis + ": baseline " + signed_decimal(baseline)
    :unapproved(axis, saved) => axis + ": saved " + signed_decimal(saved)
  }
}

pub spec fn line_for(finding: Finding) -> [u8] {
  "  " + finding.offset + " " + problem_words(finding.problem) + "\n"
}

spec fn section_for(section: Section, findings: [Finding]) -> [u8] {
  found = findings.filter(finding => section_of(finding.problem) == section)
  if found.size == 0 { return "" }
  "\n" + section.heading + ":\n" + found.flat_map(finding => line_for(finding))
}

spec fn counts_for(sections: [Section], findings: [Finding]) -> List<List<u8>> {
  section = sections.last() else return []
  earlier = counts_for(sections[..sections.size - 1], findings)
  count = findings.count(finding => section_of(finding.problem) == section)
  noun = if count == 1 { section.singular } else { section.plural }
  if count == 0 { earlier } else { earlier + [decimal_with_commas(count) + " " + noun] }
}

fn values(reading: Reading) -> Text { "saved {reading.saved}, baseline {reading.baseline}" }

pub fn describe(problem: Problem) -> Text {
  claim result == problem_words(problem)

  match problem {
    :sign_flip(reading) => "{reading.axis}: {values(reading)}"
    :swap(first, second) =>
      "{first.axis} and {second.axis}: saved {first.saved} and {second.saved}, "
        + "baseline {first.baseline} and {second.baseline}"
    :drift(reading) => {
      sign = if reading.change() > 0 { "+" } else { "" }
      "{reading.axis}: {values(reading)}, off by {sign}{reading.change()}"
    }
    :missing(axis, baseline) => "{axis}: baseline {baseline}"
    :unapproved(axis, saved) => "{axis}: saved {saved}"
  }
}

// Anyone who can write to the shared folder chooses the names, so they mustn't add a line.
fn Summary.new(origin: Origin, verdict: Str, details: Str) -> Summary {
  claim result.body.ends_with(details) and not result.subject.has('\n')

  Summary {
    subject: printf.replace_control_chars("{origin.controller}{origin.mark()}: {verdict}"),
    body: "Backup: {printf.replace_control_chars(origin.name)}\n"
      + "Saved: {origin.date()}\n{details}",
  }
}

fn Section.select(self, findings: [Finding]) -> List<Finding> {
  findings.filter(finding => section_of(finding.problem) == self)
}

// Puts findings in the order in which a summary lists them.
pub fn in_order(findings: [Finding]) -> List<Finding> {
  claim every finding: Finding { result.has(finding) == findings.has(finding) }

  Section.all.flat_map(section => section.select(findings))
}

fn Section.text(self, findings: [Finding]) -> Text {
  claim result == section_for(self, findings)
  claim every finding in findings {
    if section_of(finding.problem) == self { result.contains(line_for(finding)) }
  }

  found = @select(findings)
  if found.is_empty() { return "" }
  var text = "\n{@heading}:\n"
  for at, finding in found {
    invariant text == "\n" + @heading + ":\n" + found[..at].flat_map(done => line_for(done))
    invariant every done in found[..at] { text.contains(line_for(done)) }

    text.add("  {finding.offset} {describe(finding.problem)}\n")
  }

  text
}

fn listing(findings: [Finding]) -> Text {
  claim if findings.size > 0 {
    result == Section.all.flat_map(section => section_for(section, findings))
  }

  claim if findings.size == 0 {
    result == "\nEvery offset is within tolerance of its baseline.\n"
  }

  claim every finding in findings { result.contains(line_for(finding)) }

  if findings.is_empty() {
    return "\nEvery offset is within tolerance of its baseline.\n"
  }

  var text = ""
  for at, section in Section.all {
    invariant text == Section.all[..at].flat_map(done => section_for(done, findings))
    invariant every finding in findings {
      if Int(section_of(finding.problem)) < at { text.contains(line_for(finding)) }
    }

    text.add(section.text(findings))
  }

  text
}

pub fn verdict(findings: [Finding]) -> Text {
  claim (result == "all offsets within tolerance") == findings.is_empty()
  claim if findings.size > 0 { result == counts_for(Section.all, findings).join(", ") }

  if findings.is_empty() { return "all offsets within tolerance" }
  var counts = List<Text>()
  for at, section in Section.all {
    invariant counts.map(count => count.bytes) == counts_for(Section.all[..at], findings)

    count = section.select(findings).size
    if count > 0 {
      counts.push(count.with_noun(section.singular, section.plural))
    }
  }

  counts.join(", ")
}

pub fn Summary.of_findings(origin: Origin, findings: [Finding], tolerance: Tolerance) -> Summary {
  // No finding goes unmentioned.
  claim every finding in findings { result.body.contains(line_for(finding)) }
  claim result.body.ends_with(
    "Tolerance: {tolerance} (all values are in micrometres)\n{listing(findings)}"
  )
  claim result.subject == printf.replace_control_chars(
    if origin.is_older {
      "{origin.controller}, older backup: {verdict(findings)}"
    } else {
      "{origin.controller}: {verdict(findings)}"
    }
  )

  details = "Tolerance: {tolerance} (all values are in micrometres)\n{listing(findings)}"
  Summary(origin, verdict(findings), details)
}

// For a finished backup that couldn't be compared.
pub fn Summary.of_failure(origin: Origin, reason: Str) -> Summary {
  details = "\nThis backup wasn't checked, because {printf.replace_control_chars(reason)}.\n"
  Summary(origin, not_checked, details)
}

// For a relay that refuses the whole summary as too large. The subject still has every count.
pub fn Summary.shortened(self, id: Str) -> Summary {
  beginning = @body.lines().first_items(shortened_lines).join("\n")
  ending = "The relay refused the whole summary for its size. It's sent/{id} in the state folder."
  Summary { subject: @subject, body: "{beginning}\n\n{ending}\n" }
}

// Goes by the subject, so that it also works for a summary that was saved without a note.
pub fn Summary.is_alarm(self) -> Bool {
  said = @subject.cut_last(':').1 else return true
  [not_checked, Section.sign_flips.singular, Section.swaps.singular].any(
    words => said.contains(words)
  )
}

pub fn Summary.text(self) -> Text { "{@subject}\n\n{@body}" }

pub fn Summary.from_text(text: Str) -> Summary? {
  (subject, body) = text.cut_text("\n\n")
  Summary { subject, body: try body }
}

// The outbox keeps a summary as its text, so this is what gets mailed.
pub proof fn text_reads_back(summary: Summary) {
  require not summary.subject.has('\n')
  claim Summary.from_text(summary.text()) == summary
}
