// The words of the shift report: what has changed since the last one, and who was silent.
import bytes { Bytes }
import printf
import zone { LocalTime }
import ./drift { Finding }
import ./roll { Roll }
import ./summary { Origin, Section, Summary }

// What a report needs to know of a summary. One that's NOT CHECKED has none for its findings.
pub data Note { origin: Origin, findings: List<Finding>? }

pub Note is Bytes { is_saved = true }

pub fn is_flip_or_swap(finding: Finding) -> Bool { finding.problem is :sign_flip(_) | :swap(_, _) }

// An alarm can't wait for a report.
pub fn Note.is_alarm(self) -> Bool {
  findings = @findings else return true
  findings.any(finding => is_flip_or_swap(finding))
}

// A finding without its values.
data Place { section: Section, offset: Text, axis: Text, other_axis: Text? }

fn Place.of(finding: Finding) -> Place {
  (section, offset) = (summary.section_of(finding.problem), finding.offset)
  match finding.problem {
    :drift(reading) | :sign_flip(reading) => Place {
      section,
      offset,
      axis: reading.axis,
      other_axis: none,
    }
    :swap(first, second) => Place { section, offset, axis: first.axis, other_axis: second.axis }
    :missing(axis, _) | :unapproved(axis, _) => Place { section, offset, axis, other_axis: none }
  }
}

// Whether two findings are of one kind, for the same offset and axes. This is for the claims.
spec fn are_alike(a: Finding, b: Finding) -> Bool {
  a.offset == b.offset and match a.problem {
    :drift(one) => b.problem is :drift(other) and one.axis == other.axis
    :sign_flip(one) => b.problem is :sign_flip(other) and one.axis == other.axis
    :swap(first, second) =>
      b.problem is :swap(third, fourth) and first.axis == third.axis and second.axis == fourth.axis
    :missing(axis, _) => b.problem is :missing(other, _) and axis == other
    :unapproved(axis, _) => b.problem is :unapproved(other, _) and axis == other
  }
}

fn new_findings(before: [Finding], now: [Finding]) -> List<Finding> {
  claim every finding: Finding {
    result.has(finding) == (now.has(finding) and not before.has(finding))
  }

  known = Set.of(before)
  summary.in_order(now.filter(finding => not known.has(finding)))
}

fn cleared_findings(before: [Finding], now: [Finding]) -> List<Finding> {
  claim every finding: Finding {
    result.has(finding)
      == (before.has(finding) and every other in now { not are_alike(finding, other) })
  }

  remaining = Set.of(now.map(finding => Place.of(finding)))
  summary.in_order(before.filter(finding => not remaining.has(Place.of(finding))))
}

// A reader who takes a finding to stand until a report says otherwise is never misled.
pub proof fn no_change_goes_unnamed(before: [Finding], now: [Finding]) {
  claim every finding in cleared_findings(before, now) { not now.has(finding) }
  claim every finding in before {
    now.has(finding)
      or cleared_findings(before, now).has(finding)
      or any other in new_findings(before, now) { are_alike(finding, other) }
      or any other in before { other != finding and are_alike(finding, other) }
  }
}

fn finding_line(status: Str, finding: Finding) -> Text {
  kind = summary.section_of(finding.problem).singular
  "    {status}, {kind}: {finding.offset} {summary.describe(finding.problem)}\n"
}

fn cleared_line(finding: Finding) -> Text {
  place = Place.of(finding)
  axes = if place.other_axis is some(other) { "{place.axis} and {other}" } else { place.axis }
  "    Cleared, {place.section.singular}: {place.offset} {axes}\n"
}

fn backup_line(origin: Origin, verdict: Str) -> Text {
  "  {printf.replace_control_chars(origin.name)}, saved {origin.date()}{origin.mark()}: {verdict}\n"
}

// A report that's being put together.
pub type Report {
  // The findings of each controller's current backup.
  pub readonly standing: Map<Text, List<Finding>>,
  roll: Roll,
  // The lines about each controller's covered summaries.
  covered: Map<Text, Text> = Map(),
  // A sentence for each summary whose note can't be read.
  left_out: List<Text> = [],
  new_count: Int = 0,
  cleared_count: Int = 0,
  not_checked_count: Int = 0,
}

pub fn Report.new(take standing: Map<Text, List<Finding>>, take roll: Roll) -> Report {
  Report { standing, roll }
}

// Adds a summary. They have to come in the order in which they were saved.
pub fn Report.cover(edit self, note: Note) {
  spec who = note.origin.controller
  spec earlier = (old @standing).get(who) else []

  // NOT CHECKED and older backups leave the standing findings alone, and no controller's summary
  // affects another's. Parking makes no difference to that.
  claim every other: Text {
    @standing.get(other)
      == if other == who and not note.origin.is_older and note.findings is some(found) {
        some(found)
      } else {
        (old @standing).get(other)
      }
  }

  claim @covered.has(who)
  claim every other: Text {
    other == who or @covered.get(other) == (old @covered).get(other)
  }

  claim if note.findings is some(found) {
    every finding in found {
      earlier.has(finding) or @covered[who].contains(finding_line("New", finding))
    }
  }

  claim if note.findings is some(found) {
    @new_count == old @new_count + new_findings(earlier, found).size
      and @cleared_count
        == old @cleared_count
          + if note.origin.is_older { 0 } else { cleared_findings(earlier, found).size }
  } else {
    @new_count == old @new_count and @cleared_count == old @cleared_count
  }

  claim @not_checked_count == old @not_checked_count + Int(note.findings is none)

  controller = note.origin.controller
  edit lines = @covered.get_or_insert(controller, "")
  findings = note.findings else {
    lines.add(backup_line(note.origin, summary.not_checked))
    @not_checked_count += 1
    return
  }

  before = @standing.get(controller) else []
  added = new_findings(before, findings)
  lines.add(backup_line(note.origin, summary.verdict(findings)))
  for at, finding in added {
    invariant every done in added[..at] { lines.contains(finding_line("New", done)) }

    lines.add(finding_line("New", finding))
  }

  @new_count += added.size
  if note.origin.is_older { return }

  cleared = cleared_findings(before, findings)
  lines.add(cleared.map(finding => cleared_line(finding)).join(""))
  @cleared_count += cleared.size
  @standing[controller] = findings
}

// Names a summary that can't be covered. Only the text says so, since the folders aren't at fault.
pub fn Report.leave_out(edit self, id: Str) {
  @left_out.push("The note on the summary {id} can't be read, so it's left out.")
}

// Returns the controllers that the report knows of, parked or not.
pub fn Report.controllers(self) -> List<Text> { @with_covered(@roll.controllers) }

fn Report.with_covered(self, known: [Text]) -> List<Text> {
  Set.of(known + @covered.keys()).keys().sorted()
}

// A parked controller still has a paragraph for its summaries, which may get no mail of their own.
fn Report.listed(self) -> List<Text> {
  claim every controller: Text {
    result.has(controller)
      == (@covered.has(controller)
        or (@roll.controllers.has(controller) and not @roll.parked.has(controller)))
  }

  @with_covered(@roll.controllers.filter(controller => not @roll.parked.has(controller)))
}

fn Report.flips_and_swaps(self, controller: Str) -> List<Finding> {
  findings = @standing.get(controller) else return []
  summary.in_order(findings.filter(finding => is_flip_or_swap(finding)))
}

fn Report.paragraph(self, controller: Str) -> Text {
  claim if @covered.get(controller) is some(lines) { result.contains(lines) }

  name = printf.replace_control_chars(controller)
  var text = match @covered.get(controller) {
    some(lines) => "{name}:\n{lines}"
    none => "{name}: SILENT\n"
  }

  findings = @standing.get(controller) else return text + "  Standing: nothing compared yet\n"
  text.add("  Standing: {summary.verdict(findings)}\n")
  for finding in @flips_and_swaps(controller) { text.add(finding_line("Still", finding)) }
  text
}

// The subject, after its date and time.
fn Report.headline(self, controllers: [Text]) -> Text {
  claim if @roll.blind_spots.size > 0 { result.starts_with("CHECK THE FOLDERS") }
  claim if @roll.blind_spots.size > 0 or @new_count > 0 { result != "nothing new" }

  counts: List<(Int, Str)> = [
    (controllers.sum(controller => @flips_and_swaps(controller).size), "flipped or swapped"),
    (@new_count, "new"),
    (@cleared_count, "cleared"),
    (@not_checked_count, "not checked"),
    (controllers.count(controller => not @covered.has(controller)), "silent"),
  ]
  named = counts.filter(((count, _)) => count > 0)
  if named.is_empty() {
    return if @roll.is_blind() { "CHECK THE FOLDERS" } else { "nothing new" }
  }

  listing = named.map(((count, words)) => "{count.with_commas()} {words}").join(", ")
  if @roll.is_blind() { "CHECK THE FOLDERS, {listing}" } else { listing }
}

fn Report.parked_line(self) -> Text {
  "Parked: {printf.replace_control_chars(@roll.parked.keys().sorted().join(", "))}\n"
}

// Returns the report's subject and text. Warnings come first, so that a shortened mail has them
// too.
pub fn Report.to_mail(self, time: LocalTime) -> Summary {
  claim result.subject.ends_with(@headline(@listed()))

  // Whoever is parked, no summary goes unmentioned, and nor does a working machine's silence.
  claim every _, lines in @covered { result.body.contains(lines) }
  claim every controller in @roll.controllers {
    @roll.parked.has(controller) or result.body.contains(@paragraph(controller))
  }

  controllers = @listed()
  minute = "{time.time.hour.zero_pad(2)}:{time.time.minute.zero_pad(2)}"
  warnings = @roll.blind_spots + @left_out
  var paragraphs =
    warnings.map(warning => "{warning}\n") + controllers.map(controller => @paragraph(controller))
  if not @roll.parked.is_empty() { paragraphs.push(@parked_line()) }
  Summary {
    subject: "Shift report {time.date} {minute}: {@headline(controllers)}",
    body: paragraphs.join("\n"),
  }
}
