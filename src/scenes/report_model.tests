// A plain model of the reports, which uses none of the program's code, and a test against it.
import server/scenarios { Checkpoint, move_clock, power_loss, set_peer, wait, wait_for }
import ./shop {
  add_controller, files_in, flipped, in_shop, mails, parking, report_subjects, reports, restart,
  save, shifts, start_watcher, values,
}

with scenarios

pub table Machine | folder: Str {
  lathe           | "lathe-1"
  mill            | "mill-3"
}

pub table Values | changes: Str         | is_alarm: Bool {
  clean          | ""                   | false
  worn           | "T1=100400"          | false
  more_worn      | "T1=100500"          | false
  flipped        | "X=125400 T1=100400" | true
  moved          | "X=0"                | false
  damaged        | "T1=abc"             | true
}

// The findings of a backup that can be compared, as their places and their values.
fn Values.findings(self) -> List<(Str, Str)> {
  worn: (Str, Str) = ("beyond tolerance: T1 L", "saved 100400, baseline 100000, off by +400")
  match self {
    :clean | :damaged => []
    :worn => [worn]
    :more_worn => [(worn.0, "saved 100500, baseline 100000, off by +500")]
    :flipped => [
      ("probable sign flip: G54 X", "saved 125400, baseline -125400"),
      ("beyond tolerance: G54 X", "saved 125400, baseline -125400, off by +250800"),
      worn,
    ]
    :moved => [("beyond tolerance: G54 X", "saved 0, baseline -125400, off by +125400")]
  }
}

// What the shift lead should get about one controller, worked out in the plainest way.
pub data Model {
  compared: Values = :clean,
  was_alarm: Bool = false,
  lines: List<Text> = [],
  mailed: List<Text> = [],
  is_parked: Bool = false,
  // The subject's words for each thing that this shift's summaries add to its counts.
  counted: List<Text> = [],
  is_silent: Bool = true,
}

pub fn Model.save(edit self, name: Str, saved: Values, is_older: Bool = false) {
  if saved.is_alarm or (@was_alarm and not is_older) { @mailed.push("Backup: {name}") }
  @was_alarm = saved.is_alarm or (@was_alarm and is_older)
  @lines.push(name)
  @is_silent = false
  if saved is :damaged {
    @counted.push("not checked")
    return
  }

  for finding in saved.findings() {
    if @compared.findings().has(finding) { continue }
    @lines.push("New, {finding.0}: {finding.1}")
    @counted.push("new")
  }

  if is_older { return }
  for (place, _) in @compared.findings() {
    if saved.findings().any(finding => finding.0 == place) { continue }
    @lines.push("Cleared, {place}")
    @counted.push("cleared")
  }

  @compared = saved
}

// Returns what the controller adds to the subject's counts.
pub fn Model.end_shift(edit self) -> List<Text> {
  var counted = replace(edit @counted, [])
  if replace(edit @is_silent, true) {
    if @is_parked { return [] }
    counted.push("silent")
  }

  @lines.push("Standing")
  if @compared is :flipped {
    @lines.push("Still, probable sign flip: G54 X: saved 125400, baseline -125400")
    counted.push("flipped or swapped")
  }

  counted
}

pub fn counts_of(counted: [Text]) -> Text {
  if counted.is_empty() { return "nothing new" }
  kinds: List<Text> = ["flipped or swapped", "new", "cleared", "not checked", "silent"]
  named = kinds.filter(kind => counted.has(kind))
  named.map(kind => "{counted.count(other => other == kind)} {kind}").join(", ")
}

// A controller's lines in all the reports, without their dates and verdicts.
pub fn lines_about(machine: Machine, since: Checkpoint) -> List<Text> {
  var lines = List<Text>()
  for report in reports(since) {
    for paragraph in report.split_text("\n\n") {
      if not paragraph.starts_with(machine.folder) { continue }
      for line in paragraph.lines()[1..] {
        is_finding = line.starts_with("    ")
        lines.push(if is_finding { line.trim() } else { line.trim().cut(',').0.cut(':').0 })
      }
    }
  }

  lines
}

type Event =
  | backup(Machine, Values)
  | shift_ends
  | kill
  | power_cut
  | outage(is_over: Bool)
  | park_or_unpark(Machine)

type Events = List<Event> where it.size <= 12

fn option_for(models: Map<Machine, Model>) -> Text {
  parked = Machine.all.filter(machine => models[machine].is_parked)
  if parked.is_empty() { shifts } else { parking(parked.map(machine => machine.folder).join(",")) }
}

test "the reports and the mails match a model, whatever the shop does next" (events: Events) {
  in_shop(since => {
    add_controller("lathe-1")
    var process = start_watcher(shifts)
    var models = Map.of(Machine.all, machine => (machine, Model {}))
    var counts = List<Text>()
    for at, event in events + [:shift_ends] {
      match event {
        :backup(machine, saved) => {
          name = "{machine.folder}/{99 - at}"
          save(name, values(saved.changes))
          wait(14s)
          models[machine].save(name, saved)
        }
        :shift_ends => {
          move_clock(8h)
          wait(14s)
          counts.push(counts_of(models[:lathe].end_shift() + models[:mill].end_shift()))
        }
        :kill => restart(edit process, option_for(models))
        :power_cut => {
          power_loss()
          process = start_watcher(option_for(models))
        }
        :outage(is_over) => set_peer("relay", if is_over { :ok } else { :down }, optional: true)
        :park_or_unpark(machine) => {
          models[machine].is_parked = not models[machine].is_parked
          restart(edit process, option_for(models))
        }
      }
    }

    set_peer("relay", :ok, optional: true)
    wait_for(6m, () => files_in("state/outbox").is_empty())
    expect report_subjects(since).map(subject => copy subject.split_text(": ").list()[1]) == counts
    first_lines = mails(since).map(mail => copy mail.body.lines()[0])
    for machine, model in models {
      expect lines_about(machine, since) == model.lines
      expect first_lines.filter(line => line.starts_with("Backup: {machine.folder}"))
        == model.mailed
    }
  })
}
