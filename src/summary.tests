import system { FileTime }
import ./drift
import ./offsets

fn origin(controller: Str = "mill-3") -> Origin {
  Origin {
    controller,
    name: "{controller}/night.txt",
    saved_at: Moment.from_seconds(1_799_301_600),
  }
}

fn summarize(baseline: Str, backup: Str) -> Summary {
  findings = drift.compare(offsets.parse("{baseline}\n%END"), offsets.parse("{backup}\n%END"), 10)
  Summary.of_findings(origin(), findings, 10)
}

test "each kind of finding has its section" {
  summary = summarize(
    "G54 X=-125400 Y=88250\nG55 X=40000 Y=15000\nT1 L=152300 R=5000",
    "G54 X=125400 Y=88255\nG55 X=15000 Y=40002\nT1 L=152340\nT2 L=90000",
  )
  expect summary.subject
    == "mill-3: 1 probable sign flip, 1 probable swap, 4 beyond tolerance, "
      + "1 missing, 1 not in the baseline"
  expect summary.body == """
    Backup: mill-3/night.txt
    Saved: 2027-01-07 06:00:00 UTC
    Tolerance: 10 (all values are in micrometres)

    Probable sign flips:
      G54 X: saved 125400, baseline -125400

    Probable swaps:
      G55 X and Y: saved 15000 and 40002, baseline 40000 and 15000

    Beyond tolerance:
      G54 X: saved 125400, baseline -125400, off by +250800
      G55 X: saved 15000, baseline 40000, off by -25000
      G55 Y: saved 40002, baseline 15000, off by +25002
      T1 L: saved 152340, baseline 152300, off by +40

    Missing from the backup:
      T1 R: baseline 5000

    Not in the baseline:
      T2 L: saved 90000

    """
}

test "a clean backup says so" {
  summary = summarize("G54 X=100", "G54 X=110")
  expect summary.subject == "mill-3: all offsets within tolerance"
  expect not summary.text().contains("G54")
}

test "the largest change is written in full" {
  summary = summarize("G54 X={Int.max_value()}", "G54 X={Int.min_value()}")
  expect summary.body.contains("off by -18446744073709551615\n")
}

test "a folder's name can't add a line" {
  summary = Summary.of_failure(origin("a\r\nBcc: x"), "a\nb")
  expect summary.subject == "a\u{fffd}\u{fffd}Bcc: x: offsets NOT CHECKED"
  expect summary.body.lines().size == 4
}

test "a summary is read back from its text" (controller: Text, reason: Text) {
  summary = Summary.of_failure(origin(controller), reason)
  expect Summary.from_text(summary.text()) == summary
}

test "any date that a disk can hold is shown" {
  saved_at = FileTime.from_seconds(each(Int.min_value(), -1, 0, 1 << 38, Int.max_value())).moment()
  expect Summary.of_failure(Origin { ..origin(), saved_at }, "why").body.contains(" UTC\n")
}

test "a shortened summary has the whole subject, the first 50 lines and the place of the rest" {
  lines = List.filled_by(each(3, 50, 51, 500), number => "line {number}\n")
  short = Summary { subject: "mill-3: 500 missing", body: lines.join("") }.shortened("a1")
  expect short.subject == "mill-3: 500 missing"
  expect short.body
    == lines.first_items(50).join("")
      + "\nThe relay refused the whole summary for its size. It's sent/a1 in the state folder.\n"
}

test "only a flip, a swap or NOT CHECKED is an alarm, whatever the controller is called" {
  expect summarize("G54 X=100 Y=200", each("G54 X=-100", "G54 X=-100 Y=-200", "G54 X=200 Y=100"))
    .is_alarm()
  expect not summarize("G54 X=100 Y=200", each("G54 X=100 Y=200", "G54 X=500 Z=1")).is_alarm()
  expect Summary.of_failure(origin("a: b"), "why").is_alarm()
  expect not Summary.of_findings(origin("a: 1 probable swap"), [], 10).is_alarm()
}
