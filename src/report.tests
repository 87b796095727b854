import zone { Zone }
import ./drift
import ./offsets

const baseline = "G54 X=-125400 Y=88250\nT1 L=100000 R=5000"
const morning = Moment.from_seconds(1_799_301_600)

fn note_of(backup: Str?, controller: Str = "mill", approved: Str = baseline) -> Note {
  origin = Origin { controller, name: "{controller}/a", saved_at: morning }
  values = backup else return Note { origin, findings: none }
  findings = drift.compare(offsets.parse("{approved}\n%END"), offsets.parse("{values}\n%END"), 10)
  Note { origin, findings }
}

// Returns the report on `notes`, after an earlier report has covered `earlier`.
fn report_on(
  earlier: [Note],
  notes: [Note],
  known: [Text] = ["mill"],
  parked: [Text] = [],
) -> Summary {
  roll = Roll { controllers: known, parked: Set.of(parked) }
  var first = Report(Map(), roll)
  for note in earlier { first.cover(note) }
  var second = Report(first.standing, roll)
  for note in notes { second.cover(note) }
  second.to_mail(Zone.new_utc().to_local(morning + 15m))
}

test "each kind of finding is named as new, and then as cleared, in a summary's order" {
  wrong = note_of("T2 L=9\nG54 X=88250 Y=-125400\nT1 L=-100000")
  expect report_on([], [wrong, note_of(baseline)]).text() == """
    Shift report 2027-01-07 06:15: 7 new, 7 cleared

    mill:
      mill/a, saved 2027-01-07 06:00:00 UTC: 1 probable sign flip, 1 probable swap, 3 beyond tolerance, 1 missing, 1 not in the baseline
        New, probable sign flip: T1 L: saved -100000, baseline 100000
        New, probable swap: G54 X and Y: saved 88250 and -125400, baseline -125400 and 88250
        New, beyond tolerance: G54 X: saved 88250, baseline -125400, off by +213650
        New, beyond tolerance: G54 Y: saved -125400, baseline 88250, off by -213650
        New, beyond tolerance: T1 L: saved -100000, baseline 100000, off by -200000
        New, missing: T1 R: baseline 5000
        New, not in the baseline: T2 L: saved 9
      mill/a, saved 2027-01-07 06:00:00 UTC: all offsets within tolerance
        Cleared, probable sign flip: T1 L
        Cleared, probable swap: G54 X and Y
        Cleared, beyond tolerance: G54 X
        Cleared, beyond tolerance: G54 Y
        Cleared, beyond tolerance: T1 L
        Cleared, missing: T1 R
        Cleared, not in the baseline: T2 L
      Standing: all offsets within tolerance

    """
}

test "a finding whose saved value or baseline has changed is new, and isn't cleared" {
  changed =
    each(note_of("T1 L=201", approved: "T1 L=100"), note_of("T1 L=200", approved: "T1 L=99"))
  report = report_on([note_of("T1 L=200", approved: "T1 L=100")], [changed])
  expect report.subject.ends_with(": 1 new")
}

test "NOT CHECKED adds and clears nothing" {
  flip = note_of(baseline.replace("-125400", "125400"))
  expect report_on([flip], [note_of(none)]).text() == """
    Shift report 2027-01-07 06:15: 1 flipped or swapped, 1 not checked

    mill:
      mill/a, saved 2027-01-07 06:00:00 UTC: offsets NOT CHECKED
      Standing: 1 probable sign flip, 1 beyond tolerance
        Still, probable sign flip: G54 X: saved 125400, baseline -125400

    """
  expect report_on([flip, note_of(none)], [flip]).subject.ends_with(": 1 flipped or swapped")
}

test "a report with nothing to count says so" {
  expect report_on([], [note_of(baseline)]).subject.ends_with("06:15: nothing new")
  expect report_on([], [], parked: ["mill"]).text()
    == "Shift report 2027-01-07 06:15: nothing new\n\nParked: mill\n"
}

test "controllers are listed by name, and one that's gone only while it has a summary" {
  retired = note_of(baseline.replace("-125400", "125400"), controller: "old")
  report = report_on([retired], [note_of(baseline, controller: "lathe")], ["saw", "drill", "saw"])
  expect report.subject.ends_with("06:15: 2 silent")
  expect report.body.lines().filter(line => not line.is_empty() and not line.starts_with(" "))
    == ["drill: SILENT", "lathe:", "saw: SILENT"]
}

test "a folder's name can't add a line" (name: Text) {
  report = report_on([], [note_of(none, controller: "\n{name}")], known: [])
  expect report.body.lines().size == 3 and Summary.from_text(report.text()) == report
}

test "a parked name can't add a line" (name: Text) {
  report = report_on([], [], known: [], parked: ["\n{name}"])
  expect report.body.lines().size == 1 and Summary.from_text(report.text()) == report
}

test "parked names are sorted as the paragraphs are" {
  names: List<Text> = ["mill-7", "mill-10", "Saw", "lathe"]
  expect report_on([], [], known: names).body
      .lines()
      .filter_map(line => line.strip_suffix(": SILENT"))
    == ["Saw", "lathe", "mill-10", "mill-7"]
  expect report_on([], [], known: names, parked: names).body
    == "Parked: Saw, lathe, mill-10, mill-7\n"
}

test "a parked controller's summaries have their usual paragraph, and are counted" {
  earlier = [note_of(baseline.replace("100000", "100400"))]
  notes = [note_of(baseline.replace("-125400", "125400")), note_of(none)]
  usual = report_on(earlier, notes)
  expect usual.subject.ends_with(": 1 flipped or swapped, 2 new, 1 cleared, 1 not checked")
  expect report_on(earlier, notes, parked: ["mill"]).text() == "{usual.text()}\nParked: mill\n"
}
