// The words of the shift lead's mail.
import printf
import time
import ./drift { Finding, Problem, Reading, Tolerance }

const shortened_lines = 50

// Identifies a backup to the reader. `name` is its path below the backups folder.
pub data Origin { controller: Text, name: Text, saved_at: Moment }

pub data Summary { subject: Text, body: Text }

// The likeliest causes of scrap come first.
table Section | heading: Str              | singular: Str         | plural: Str {
  sign_flips  | "Probable sign flips"     | "probable sign flip"  | "probable sign flips"
  swaps       | "Probable swaps"          | "probable swap"       | "probable swaps"
  drifts      | "Beyond tolerance"        | "beyond tolerance"    | "beyond tolerance"
  missing     | "Missing from the backup" | "missing"             | "missing"
  unapproved  | "Not in the baseline"     | "not in the baseline" | "not in the baseline"
}

table section_of(problem: Problem) -> Section {
  :sign_flip(_)     => :sign_flips
  :swap(_, _)       => :swaps
  :drift(_)         => :drifts
  :missing(_, _)    => :missing
  :unapproved(_, _) => :unapproved
}

fn values(reading: Reading) -> Text { "saved {reading.saved}, baseline {reading.baseline}" }

fn describe(problem: Problem) -> Text {
  match problem {
    :sign_flip(reading) => "{reading.axis}: {values(reading)}"
    :swap(first, second) =>
      "{first.axis} and {second.axis}: saved {first.saved} and {second.saved}, "
        + "baseline {first.baseline} and {second.baseline}"
    :drift(reading) => {
      sign = if reading.change() > 0 { "+" } else { "" }
      "{reading.axis}: {values(reading)}, off by {sign}{reading.change()}"
    }
    :missing(axis, baseline) => "{axis}: baseline {baseline}"
    :unapproved(axis, saved) => "{axis}: saved {saved}"
  }
}

// Anyone who can write to the shared folder chooses the names, so they mustn't add a line.
fn Summary.new(origin: Origin, verdict: Str, details: Str) -> Summary {
  saved_at = Moment.from_seconds(origin.saved_at.seconds())
  Summary {
    subject: printf.replace_control_chars("{origin.controller}: {verdict}"),
    body: "Backup: {printf.replace_control_chars(origin.name)}\n"
      + "Saved: {time.date(saved_at)} {time.time_of_day(saved_at)} UTC\n{details}",
  }
}

pub fn Summary.of_findings(origin: Origin, findings: [Finding], tolerance: Tolerance) -> Summary {
  var counts = List<Text>(), details = "Tolerance: {tolerance} (all values are in micrometres)\n"
  for section in Section.all {
    found = findings.filter(finding => section_of(finding.problem) == section)
    if found.is_empty() { continue }
    counts.push(found.size.with_noun(section.singular, section.plural))
    details.add("\n{section.heading}:\n")
    for finding in found {
      details.add("  {finding.offset} {describe(finding.problem)}\n")
    }
  }

  if findings.is_empty() {
    counts.push("all offsets within tolerance")
    details.add("\nEvery offset is within tolerance of its baseline.\n")
  }

  Summary(origin, counts.join(", "), details)
}

// For a finished backup that couldn't be compared.
pub fn Summary.of_failure(origin: Origin, reason: Str) -> Summary {
  details = "\nThis backup wasn't checked, because {printf.replace_control_chars(reason)}.\n"
  Summary(origin, "offsets NOT CHECKED", details)
}

// For a relay that refuses the whole summary as too large. The subject still has every count.
pub fn Summary.shortened(self, id: Str) -> Summary {
  beginning = @body.lines().first_items(shortened_lines).join("\n")
  ending = "The relay refused the whole summary for its size. It's sent/{id} in the state folder."
  Summary { subject: @subject, body: "{beginning}\n\n{ending}\n" }
}

pub fn Summary.text(self) -> Text { "{@subject}\n\n{@body}" }

pub fn Summary.from_text(text: Str) -> Summary? {
  (subject, body) = text.cut_text("\n\n")
  Summary { subject, body: try body }
}
