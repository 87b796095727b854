// These tests run the real main with --report-at, on a simulated machine.
import file_details
import io
import server/scenarios {
  Checkpoint, main_host, move_clock, power_loss, remove_file, set_peer, wait, wait_for, write_file,
}
import ./scenes/shop {
  add_controller, approved, chmod, clean_subject, covered_names, files_in, flip_subject, flipped,
  in_share, in_shop, mailed_subjects, mails, move_backup, no_clock, older, parking, pass,
  printed_subjects, rename, report_subjects, reports, restart, save, save_at, save_dated, shifts,
  start_watcher, utc, values,
}

with scenarios

test "a report says that the share or the baselines can't be listed, and still names a flip" {
  in_shop(since => {
    add_controller("lathe-1")
    var process = start_watcher(shifts)
    save_at("06:00", "mill-3/a", flipped)
    pass("06:15")
    lost: List<Text> = each(["share"], ["approved"], ["share", "approved"])
    is_gone = each(true, false)
    for folder in lost {
      if is_gone { rename("./{folder}", "./{folder}.away") } else { chmod("./{folder}", 0) }
    }

    wait(70s)
    if each(false, true) { restart(edit process, shifts) }
    pass("14:15")
    wait(10s)
    expect report_subjects(since)[1..]
      == ["2027-01-07 14:15: CHECK THE FOLDERS, 1 flipped or swapped, 2 silent"]
    expect reports(since)[1].contains("The share can't be listed") == lost.has("share")
    expect reports(since)[1].contains("The baselines can't be listed") == lost.has("approved")

    // When they're back, the checks go on, and nothing is reported twice.
    for folder in lost {
      if is_gone { rename("./{folder}.away", "./{folder}") } else { chmod("./{folder}", 0o755) }
    }

    save("mill-3/b", approved)
    wait(80s)
    pass("22:15")
    expect covered_names(since) == ["mill-3/a", "mill-3/b"]
    expect not reports(since)[2].contains("can't be listed")
  })
}

table Machine | folder: Str {
  lathe       | "lathe-1"
  mill        | "mill-3"
}

table Values | changes: Str         | is_alarm: Bool {
  clean      | ""                   | false
  worn       | "T1=100400"          | false
  more_worn  | "T1=100500"          | false
  flipped    | "X=125400 T1=100400" | true
  moved      | "X=0"                | false
  damaged    | "T1=abc"             | true
}

// The findings of a backup that can be compared, as their places and their values.
fn Values.findings(self) -> List<(Str, Str)> {
  worn: (Str, Str) = ("beyond tolerance: T1 L", "saved 100400, baseline 100000, off by +400")
  match self {
    :clean | :damaged => []
    :worn => [worn]
    :more_worn => [(worn.0, "saved 100500, baseline 100000, off by +500")]
    :flipped => [
      ("probable sign flip: G54 X", "saved 125400, baseline -125400"),
      ("beyond tolerance: G54 X", "saved 125400, baseline -125400, off by +250800"),
      worn,
    ]
    :moved => [("beyond tolerance: G54 X", "saved 0, baseline -125400, off by +125400")]
  }
}

type Event =
  | backup(Machine, Values)
  | shift_ends
  | kill
  | power_cut
  | outage(is_over: Bool)
  | park_or_unpark(Machine)

type Events = List<Event> where it.size <= 12

// What the shift lead should get about one controller, worked out in the plainest way.
data Model {
  compared: Values = :clean,
  was_alarm: Bool = false,
  lines: List<Text> = [],
  mailed: List<Text> = [],
  is_parked: Bool = false,
  // The subject's words for each thing that this shift's summaries add to its counts.
  counted: List<Text> = [],
  is_silent: Bool = true,
}

fn Model.save(edit self, name: Str, saved: Values, is_older: Bool = false) {
  if saved.is_alarm or (@was_alarm and not is_older) { @mailed.push("Backup: {name}") }
  @was_alarm = saved.is_alarm or (@was_alarm and is_older)
  @lines.push(name)
  @is_silent = false
  if saved is :damaged {
    @counted.push("not checked")
    return
  }

  for finding in saved.findings() {
    if @compared.findings().has(finding) { continue }
    @lines.push("New, {finding.0}: {finding.1}")
    @counted.push("new")
  }

  if is_older { return }
  for (place, _) in @compared.findings() {
    if saved.findings().any(finding => finding.0 == place) { continue }
    @lines.push("Cleared, {place}")
    @counted.push("cleared")
  }

  @compared = saved
}

// Returns what the controller adds to the subject's counts.
fn Model.end_shift(edit self) -> List<Text> {
  var counted = replace(edit @counted, [])
  if replace(edit @is_silent, true) {
    if @is_parked { return [] }
    counted.push("silent")
  }

  @lines.push("Standing")
  if @compared is :flipped {
    @lines.push("Still, probable sign flip: G54 X: saved 125400, baseline -125400")
    counted.push("flipped or swapped")
  }

  counted
}

fn counts_of(counted: [Text]) -> Text {
  if counted.is_empty() { return "nothing new" }
  kinds: List<Text> = ["flipped or swapped", "new", "cleared", "not checked", "silent"]
  named = kinds.filter(kind => counted.has(kind))
  named.map(kind => "{counted.count(other => other == kind)} {kind}").join(", ")
}

fn option_for(models: Map<Machine, Model>) -> Text {
  parked = Machine.all.filter(machine => models[machine].is_parked)
  if parked.is_empty() { shifts } else { parking(parked.map(machine => machine.folder).join(",")) }
}

// A controller's lines in all the reports, without their dates and verdicts.
fn lines_about(machine: Machine, since: Checkpoint) -> List<Text> {
  var lines = List<Text>()
  for report in reports(since) {
    for paragraph in report.split_text("\n\n") {
      if not paragraph.starts_with(machine.folder) { continue }
      for line in paragraph.lines()[1..] {
        is_finding = line.starts_with("    ")
        lines.push(if is_finding { line.trim() } else { line.trim().cut(',').0.cut(':').0 })
      }
    }
  }

  lines
}

test "the reports and the mails match a model, whatever the shop does next" (events: Events) {
  in_shop(since => {
    add_controller("lathe-1")
    var process = start_watcher(shifts)
    var models = Map.of(Machine.all, machine => (machine, Model {}))
    var counts = List<Text>()
    for at, event in events + [:shift_ends] {
      match event {
        :backup(machine, saved) => {
          name = "{machine.folder}/{99 - at}"
          save(name, values(saved.changes))
          wait(14s)
          models[machine].save(name, saved)
        }
        :shift_ends => {
          move_clock(8h)
          wait(14s)
          counts.push(counts_of(models[:lathe].end_shift() + models[:mill].end_shift()))
        }
        :kill => restart(edit process, option_for(models))
        :power_cut => {
          power_loss()
          process = start_watcher(option_for(models))
        }
        :outage(is_over) => set_peer("relay", if is_over { :ok } else { :down }, optional: true)
        :park_or_unpark(machine) => {
          models[machine].is_parked = not models[machine].is_parked
          restart(edit process, option_for(models))
        }
      }
    }

    set_peer("relay", :ok, optional: true)
    wait_for(6m, () => files_in("state/outbox").is_empty())
    expect report_subjects(since).map(subject => copy subject.split_text(": ").list()[1]) == counts
    first_lines = mails(since).map(mail => copy mail.body.lines()[0])
    for machine, model in models {
      expect lines_about(machine, since) == model.lines
      expect first_lines.filter(line => line.starts_with("Backup: {machine.folder}"))
        == model.mailed
    }
  })
}

fn save_monday_and_tuesday() {
  save_dated("mill-3/mon", approved, utc("2027-01-04", "22:00:00"))
  save_dated("mill-3/tue", flipped, utc("2027-01-05", "22:00:00"))
}

test "an older backup clears no flip, and the mail that's owed goes to the next" {
  in_shop(since => {
    save_monday_and_tuesday()
    var process = start_watcher(shifts)
    wait(15s)
    pass("06:15")
    expect mailed_subjects(since)
      == [flip_subject, "Shift report 2027-01-07 06:15: 1 flipped or swapped, 2 new"]

    restart_time = each("never", "09:00", "11:00")
    pass("09:00")
    if restart_time == "09:00" { restart(edit process, shifts) }
    pass("10:00")
    move_backup("mill-3/mon", "mill-3/old/mon")
    wait(15s)
    expect printed_subjects(process).last() == older(clean_subject)
    pass("11:00")
    if restart_time == "11:00" { restart(edit process, shifts) }
    wait(20s)
    pass("14:15")
    expect mails(since).size == 3 and reports(since)[1] == """
      Shift report 2027-01-07 14:15: 1 flipped or swapped

      mill-3:
        mill-3/old/mon, saved 2027-01-04 22:00:00 UTC, older backup: all offsets within tolerance
        Standing: 1 probable sign flip, 1 beyond tolerance
          Still, probable sign flip: G54 X: saved 125400, baseline -125400

      """

    save_at("15:00", "mill-3/thu", approved)
    pass("22:15")
    expect mailed_subjects(since)[3..]
      == [clean_subject, "Shift report 2027-01-07 22:15: 2 cleared"]
  })
}

test "without the option, an older backup is mailed, and marked as one" {
  in_shop(since => {
    save_monday_and_tuesday()
    var process = start_watcher()
    wait(15s)
    if each(false, true) { restart(edit process) }
    move_backup("mill-3/mon", "mill-3/old/mon")
    wait(15s)
    expect mailed_subjects(since) == [clean_subject, flip_subject, older(clean_subject)]
  })
}

test "a flip is mailed at once whatever its date, and only stands if the later backup is gone" {
  in_shop(since => {
    save_dated("mill-3/tue", approved, utc("2027-01-05", "22:00:00"))
    var process = start_watcher(shifts)
    wait(15s)
    if each(false, true) { restart(edit process, shifts) }
    pass("06:00")
    fate = each("kept", "saved over", "removed")
    if fate == "removed" { remove_file("share/mill-3/tue") }
    save_dated(if fate == "saved over" { "mill-3/tue" } else { "mill-3/reset" }, flipped, no_clock)
    wait(15s)
    is_older = fate == "kept"
    expect mailed_subjects(since) == [if is_older { older(flip_subject) } else { flip_subject }]

    pass("06:15")
    counts = if is_older { "2 new" } else { "1 flipped or swapped, 2 new" }
    expect report_subjects(since) == ["2027-01-07 06:15: {counts}"]
    standing = if is_older { clean_subject } else { flip_subject }
    expect reports(since)[0].contains("{standing.replace("mill-3", "Standing")}\n")
  })
}

table File | path: Str {
  day      | "mill-3/day"
  night    | "mill-3/night"
  tidied   | "mill-3/old/day"
}

type Day = Int where 1 <= it <= 3
data Backup { values: Values, day: Day }

fn Backup.save_as(self, file: File) {
  save_dated(file.path, values(@values.changes), utc("1980-01-0{@day}", "00:00:00"))
}

// What a controller, or someone who tidies up after it, may do in its folder.
type Chore =
  | save(File, Backup)
  | save_again(File)
  | move(from: File, to: File)
  | remove(File)
  | change_permissions(File)
  | restart(loses_power: Bool)
  | end_shift

type Chores = List<Chore> where it.size <= 10

// Which of one controller's backups should get a summary, and which of those are older.
data FolderModel {
  files: Map<File, Backup> = Map(),
  reported: Map<File, Backup> = Map(),
  current: (File, Day)? = none,
  // For each summary, whether it should be marked as older.
  marks: List<Bool> = [],
  lead: Model = Model {},
}

fn FolderModel.save(edit self, file: File, backup: Backup) {
  @files[file] = backup
  has_rival = @current is some((other, its_day)) and other != file and its_day == backup.day
  if @reported.get(file) == backup and not has_rival { return }
  @reported[file] = backup

  is_compared = backup.values is not :damaged
  is_older = is_compared
    and @current is some((name, day))
    and day > backup.day
    and @files.get(name)?.day == day
  if is_compared and not is_older { @current = (file, backup.day) }
  @marks.push(is_older)
  @lead.save(file.path, backup.values, is_older)
}

fn check_chores(chores: [Chore]) {
  in_shop(since => {
    var process = start_watcher(shifts), model = FolderModel {}
    var printed = List<Text>(), counts = List<Text>()
    for at, chore in chores + [:end_shift] {
      match chore {
        :save(file, backup) => {
          backup.save_as(file)
          model.save(file, backup)
        }
        :save_again(file) => if model.reported.get(file) is some(backup) {
          backup.save_as(file)
          model.save(file, backup)
        }
        :move(from, to) => if from != to and model.files.swap_remove(from) is some(backup) {
          move_backup(from.path, to.path)
          model.save(to, backup)
        }
        :remove(file) => if model.files.swap_remove(file) is not none {
          remove_file("share/{file.path}")
        }
        :change_permissions(file) => if model.files.has(file) {
          chmod(in_share(file.path), 0o600 + at)
        }
        :restart(loses_power) => {
          printed.append(printed_subjects(process))
          if loses_power { power_loss() } else { process.signal(:kill) }
          process = start_watcher(shifts)
        }
        :end_shift => {
          move_clock(8h)
          counts.push(counts_of(model.lead.end_shift()))
        }
      }

      wait(14s)
    }

    printed.append(printed_subjects(process))
    summaries = printed.filter(subject => subject != "mill-3: SILENT")
    expect summaries.map(subject => subject.contains("older backup")) == model.marks
    lines = reports(since).flat_map(text => text.lines().map(line => copy line))
    expect lines.filter(line => line.contains(", saved 19")).map(line => line.contains("older"))
      == model.marks
    expect lines_about(:mill, since) == model.lead.lines
    expect report_subjects(since).map(subject => copy subject.split_text(": ").list()[1]) == counts
    first_lines = mails(since).map(mail => copy mail.body.lines()[0])
    expect first_lines.filter(line => line.starts_with("Backup: ")) == model.lead.mailed
  })
}

test "the mails and the reports go by the current backup, whatever its folder sees" (
  chores: Chores,
) {
  check_chores(chores)
}

fn saves(file: File, values: Values, day: Day) -> Chore { :save(file, Backup { values, day }) }

test "so they do after two backups with the same date" (
  first: Backup,
  second: Values,
  chores: Chores,
) {
  check_chores([Chore.save(:day, first), saves(:night, second, first.day)] + chores)
}

test "any two backups that follow a flip go by the current one" {
  check_chores([
    saves(:day, :flipped, 2),
    saves(:night, each(Values.clean, :flipped, :damaged), each(1, 2, 3)),
    each(Chore.restart(false), :remove(:day)),
    saves(:tidied, :worn, each(1, 2)),
  ])
}

test "only a save that follows another name's backup of the same date is no repeat" {
  check_chores([
    saves(:day, each(Values.flipped, :damaged), 2),
    saves(:night, :clean, each(1, 2, 3)),
    each(Chore.restart(false), :change_permissions(:day), :remove(:night)),
    :save_again(:day),
    :save_again(:night),
  ])
}

test "a backup that's only compared late, after a later one, is older" {
  in_shop(since => {
    var process = start_watcher(shifts)
    write_file("approved/mill-3.txt", "G54 X=-12")
    save_dated("mill-3/mon", approved, utc("2027-01-04", "22:00:00"))
    wait(12s)
    write_file("approved/mill-3.txt", approved)
    save_dated("mill-3/tue", flipped, utc("2027-01-05", "22:00:00"))
    wait(15s)
    if each(false, true) { restart(edit process, shifts) }
    wait(3m)
    pass("06:15")
    expect covered_names(since) == ["mill-3/tue", "mill-3/mon"]
    expect mailed_subjects(since)
      == [flip_subject, "Shift report 2027-01-07 06:15: 1 flipped or swapped, 2 new"]
  })
}

test "whatever fails, and whatever the current backup is called, an older one is no all-clear" {
  in_shop(since => {
    save_dated("mill-3/tue\nnight", flipped, utc("2027-01-05", "22:00:00"))
    first = start_watcher()
    wait(15s)
    first.signal(:kill)
    save_dated("mill-3/old/mon", approved, utc("2027-01-04", "22:00:00"))
    simulate(() => {
      process = start_watcher()
      wait(15s)
      process.signal(:kill)
    })

    _ = start_watcher()
    wait(15s)
    expect mailed_subjects(since).has(older(clean_subject))
    expect not mailed_subjects(since).has(clean_subject)
  })
}

test "a current backup that can't be looked up is taken to be still there" {
  in_shop(since => {
    save_dated("mill-3/old/tue", flipped, utc("2027-01-05", "22:00:00"))
    var process = start_watcher()
    wait(15s)
    chmod("share/mill-3/old", 0)
    if each(false, true) { restart(edit process) }
    save_dated("mill-3/mon", approved, utc("2027-01-04", "22:00:00"))
    wait(15s)
    expect mailed_subjects(since) == [flip_subject, older(clean_subject)]
  })
}

test "a current backup is gone once a file or a link has taken its folder's place" {
  in_shop(since => {
    save_dated("mill-3/old/tue", approved, utc("2027-01-05", "22:00:00"))
    var process = start_watcher()
    wait(15s)
    rename("share/mill-3/old", "share/mill-3/.old")
    save_dated("mill-3/reset", flipped, no_clock)
    main_host().run_function(() => io.remove("share/mill-3/old"))
    if each(true, false) {
      save("mill-3/old", "")
    } else {
      main_host().run_function(() => file_details.make_symlink(".old", "share/mill-3/old"))
    }

    if each(false, true) { restart(edit process) }
    wait(15s)
    expect mailed_subjects(since) == [clean_subject, flip_subject]
  })
}

const empty_shop_report = """
  Shift report 2027-01-07 14:15: CHECK THE FOLDERS, 1 flipped or swapped, 1 silent

  The share and the baselines have no controllers.

  mill-3: SILENT
    Standing: 1 probable sign flip, 1 beyond tolerance
      Still, probable sign flip: G54 X: saved 125400, baseline -125400

  """

test "a report says that the share and the baselines are both empty, and still names a flip" {
  in_shop(since => {
    var process = start_watcher(shifts)
    save_at("06:00", "mill-3/a", flipped)
    for clock in ["06:15", "10:00"] { pass(clock) }
    main_host().run_function(() => io.remove_tree("share/mill-3"))
    remove_file("approved/mill-3.txt")
    if each(false, true) { restart(edit process, shifts) }
    for clock in ["14:15", "22:15"] { pass(clock) }
    expect reports(since)[1..] == [empty_shop_report, empty_shop_report.replace("14:15", "22:15")]
  })
}

test "a report on a share that can't be listed says so in its subject" {
  in_shop(since => {
    _ = start_watcher(shifts)
    save_at("06:00", "mill-3/a", approved)
    pass("06:10")
    chmod("share", 0)
    pass("06:15")
    expect reports(since) == [
      """
        Shift report 2027-01-07 06:15: CHECK THE FOLDERS

        The share can't be listed (access is denied), so controllers may be left out.

        mill-3:
          mill-3/a, saved 2027-01-07 06:00:00 UTC: all offsets within tolerance
          Standing: all offsets within tolerance

        """,
    ]
  })
}

type Condition = as_usual | emptied | locked | gone

fn Condition.impose(self, folder: Path) {
  match self {
    :as_usual => {}
    :emptied => main_host().run_function(() => {
      io.remove_tree(folder)
      io.make_folders(folder)
    })
    :locked => chmod(folder, 0)
    :gone => main_host().run_function(() => io.remove_tree(folder))
  }
}

// What a reader would count in a report's text.
fn counted_in(report: Str) -> List<Text> {
  signs: List<(Str, Text)> = [
    ("    Still, ", "flipped or swapped"),
    ("    New, ", "new"),
    ("    Cleared, ", "cleared"),
    (": offsets NOT CHECKED", "not checked"),
    (": SILENT", "silent"),
  ]
  signs.flat_map(((sign, words)) => List.filled(report.count(sign), words))
}

test "a subject counts all that's in the text, and says when the shop can't be seen" (
  earlier: Values,
  saved: Values?,
  is_parked: Bool,
  share: Condition,
  baselines: Condition,
) {
  in_shop(since => {
    _ = start_watcher(if is_parked { parking("mill-3") } else { shifts })
    save_at("06:00", "mill-3/a", values(earlier.changes))
    pass("06:15")
    if saved is some(later) { save_at("14:00", "mill-3/b", values(later.changes)) }
    share.impose("share")
    baselines.impose("approved")
    pass("14:15")
    wait(20s)

    report = reports(since)[1]
    counted = counted_in(report)
    is_blind = [share, baselines].any(folder => folder is :locked | :gone)
      or (share is :emptied and baselines is :emptied)
    expected: Text = match (is_blind, counted.is_empty()) {
      (true, true) => "CHECK THE FOLDERS"
      (true, false) => "CHECK THE FOLDERS, {counts_of(counted)}"
      (false, _) => counts_of(counted)
    }

    expect report_subjects(since)[1..] == ["2027-01-07 14:15: {expected}"]
    expect report.contains("have no controllers") == (share is :emptied and baselines is :emptied)
    expect report.contains("Standing") == (saved is not none or not is_parked)
  })
}
