// Which backup is current, and what an older one may not do.
import file_details
import io
import server/scenarios { main_host, move_clock, power_loss, remove_file, wait, write_file }
import ./report_model { Model, Values, counts_of, lines_about }
import ./shop {
  approved, chmod, clean_subject, covered_names, flip_subject, flipped, in_share, in_shop,
  mailed_names, mailed_subjects, mails, move_backup, no_clock, older, pass, printed_subjects,
  rename, report_subjects, reports, restart, save, save_at, save_dated, shifts, start_watcher,
  unchecked_subject, utc, values,
}

with scenarios

fn save_monday_and_tuesday() {
  save_dated("mill-3/mon", approved, utc("2027-01-04", "22:00:00"))
  save_dated("mill-3/tue", flipped, utc("2027-01-05", "22:00:00"))
}

test "an older backup clears no flip, and the mail that's owed goes to the next" {
  in_shop(since => {
    save_monday_and_tuesday()
    var process = start_watcher(shifts)
    wait(15s)
    pass("06:15")
    expect mailed_subjects(since)
      == [flip_subject, "Shift report 2027-01-07 06:15: 1 flipped or swapped, 2 new"]

    restart_time = each("never", "09:00", "11:00")
    pass("09:00")
    if restart_time == "09:00" { restart(edit process, shifts) }
    pass("10:00")
    move_backup("mill-3/mon", "mill-3/old/mon")
    wait(15s)
    expect printed_subjects(process).last() == older(clean_subject)
    pass("11:00")
    if restart_time == "11:00" { restart(edit process, shifts) }
    wait(20s)
    pass("14:15")
    expect mails(since).size == 3 and reports(since)[1] == """
      Shift report 2027-01-07 14:15: 1 flipped or swapped

      mill-3:
        mill-3/old/mon, saved 2027-01-04 22:00:00 UTC, older backup: all offsets within tolerance
        Standing: 1 probable sign flip, 1 beyond tolerance
          Still, probable sign flip: G54 X: saved 125400, baseline -125400

      """

    save_at("15:00", "mill-3/thu", approved)
    pass("22:15")
    expect mailed_subjects(since)[3..]
      == [clean_subject, "Shift report 2027-01-07 22:15: 2 cleared"]
  })
}

test "without --report-at, an older backup is mailed, and marked as one" {
  in_shop(since => {
    save_monday_and_tuesday()
    var process = start_watcher()
    wait(15s)
    if each(false, true) { restart(edit process) }
    move_backup("mill-3/mon", "mill-3/old/mon")
    wait(15s)
    expect mailed_subjects(since) == [clean_subject, flip_subject, older(clean_subject)]
  })
}

test "a flip is mailed at once whatever its date, and only stands if the later backup is gone" {
  in_shop(since => {
    save_dated("mill-3/tue", approved, utc("2027-01-05", "22:00:00"))
    var process = start_watcher(shifts)
    wait(15s)
    if each(false, true) { restart(edit process, shifts) }
    pass("06:00")
    fate = each("kept", "saved over", "removed")
    if fate == "removed" { remove_file("share/mill-3/tue") }
    save_dated(if fate == "saved over" { "mill-3/tue" } else { "mill-3/reset" }, flipped, no_clock)
    wait(15s)
    is_older = fate == "kept"
    expect mailed_subjects(since) == [if is_older { older(flip_subject) } else { flip_subject }]

    pass("06:15")
    counts = if is_older { "2 new" } else { "1 flipped or swapped, 2 new" }
    expect report_subjects(since) == ["2027-01-07 06:15: {counts}"]
    standing = if is_older { clean_subject } else { flip_subject }
    expect reports(since)[0].contains("{standing.replace("mill-3", "Standing")}\n")
  })
}

table File | path: Str {
  day      | "mill-3/day"
  night    | "mill-3/night"
  tidied   | "mill-3/old/day"
}

type Day = Int where 1 <= it <= 3
data Backup { values: Values, day: Day }

fn Backup.save_as(self, file: File) {
  save_dated(file.path, values(@values.changes), utc("1980-01-0{@day}", "00:00:00"))
}

// What a controller, or someone who tidies up after it, may do in its folder.
type Chore =
  | save(File, Backup)
  | save_again(File)
  | move(from: File, to: File)
  | remove(File)
  | change_permissions(File)
  | restart(loses_power: Bool)
  | end_shift

type Chores = List<Chore> where it.size <= 10

// Which of one controller's backups should get a summary, and which of those are older.
data FolderModel {
  files: Map<File, Backup> = Map(),
  summarized: Map<File, Backup> = Map(),
  current: (File, Day)? = none,
  // For each summary, whether it should be marked as older.
  marks: List<Bool> = [],
  lead: Model = Model {},
}

fn FolderModel.save(edit self, file: File, backup: Backup) {
  @files[file] = backup
  has_rival = @current is some((other, its_day)) and other != file and its_day == backup.day
  if @summarized.get(file) == backup and not has_rival { return }
  @summarized[file] = backup

  is_compared = backup.values is not :damaged
  is_older = is_compared
    and @current is some((name, day))
    and day > backup.day
    and @files.get(name)?.day == day
  if is_compared and not is_older { @current = (file, backup.day) }
  @marks.push(is_older)
  @lead.save(file.path, backup.values, is_older)
}

fn check_chores(chores: [Chore]) {
  in_shop(since => {
    var process = start_watcher(shifts), model = FolderModel {}
    var printed = List<Text>(), counts = List<Text>()
    for at, chore in chores + [:end_shift] {
      match chore {
        :save(file, backup) => {
          backup.save_as(file)
          model.save(file, backup)
        }
        :save_again(file) => if model.summarized.get(file) is some(backup) {
          backup.save_as(file)
          model.save(file, backup)
        }
        :move(from, to) => if from != to and model.files.swap_remove(from) is some(backup) {
          move_backup(from.path, to.path)
          model.save(to, backup)
        }
        :remove(file) => if model.files.swap_remove(file) is not none {
          remove_file("share/{file.path}")
        }
        :change_permissions(file) => if model.files.has(file) {
          chmod(in_share(file.path), 0o600 + at)
        }
        :restart(loses_power) => {
          printed.append(printed_subjects(process))
          if loses_power { power_loss() } else { process.signal(:kill) }
          process = start_watcher(shifts)
        }
        :end_shift => {
          move_clock(8h)
          counts.push(counts_of(model.lead.end_shift()))
        }
      }

      wait(14s)
    }

    printed.append(printed_subjects(process))
    summaries = printed.filter(subject => subject != "mill-3: SILENT")
    expect summaries.map(subject => subject.contains("older backup")) == model.marks
    lines = reports(since).flat_map(text => text.lines().map(line => copy line))
    expect lines.filter(line => line.contains(", saved 19")).map(line => line.contains("older"))
      == model.marks
    expect lines_about(:mill, since) == model.lead.lines
    expect report_subjects(since).map(subject => copy subject.split_text(": ").list()[1]) == counts
    first_lines = mails(since).map(mail => copy mail.body.lines()[0])
    expect first_lines.filter(line => line.starts_with("Backup: ")) == model.lead.mailed
  })
}

test "the mails and the reports go by the current backup, whatever its folder sees" (
  chores: Chores,
) {
  check_chores(chores)
}

fn saves(file: File, values: Values, day: Day) -> Chore { :save(file, Backup { values, day }) }

test "the mails and the reports go by the current backup, after two with the same date" (
  first: Backup,
  second: Values,
  chores: Chores,
) {
  check_chores([Chore.save(:day, first), saves(:night, second, first.day)] + chores)
}

test "any two backups that follow a flip go by the current one" {
  check_chores([
    saves(:day, :flipped, 2),
    saves(:night, each(Values.clean, :flipped, :damaged), each(1, 2, 3)),
    each(Chore.restart(false), :remove(:day)),
    saves(:tidied, :worn, each(1, 2)),
  ])
}

test "only a save that follows another name's backup of the same date is no repeat" {
  check_chores([
    saves(:day, each(Values.flipped, :damaged), 2),
    saves(:night, :clean, each(1, 2, 3)),
    each(Chore.restart(false), :change_permissions(:day), :remove(:night)),
    :save_again(:day),
    :save_again(:night),
  ])
}

test "a backup that's only compared late, after a later one, is older" {
  in_shop(since => {
    var process = start_watcher(shifts)
    write_file("approved/mill-3.txt", "G54 X=-12")
    save_dated("mill-3/mon", approved, utc("2027-01-04", "22:00:00"))
    wait(12s)
    write_file("approved/mill-3.txt", approved)
    save_dated("mill-3/tue", flipped, utc("2027-01-05", "22:00:00"))
    wait(15s)
    if each(false, true) { restart(edit process, shifts) }
    wait(3m)
    pass("06:15")
    expect covered_names(since) == ["mill-3/tue", "mill-3/mon"]
    expect mailed_subjects(since)
      == [flip_subject, "Shift report 2027-01-07 06:15: 1 flipped or swapped, 2 new"]
  })
}

test "whatever fails, and whatever the current backup is called, an older one is no all-clear" {
  in_shop(since => {
    save_dated("mill-3/tue\nnight", flipped, utc("2027-01-05", "22:00:00"))
    first = start_watcher()
    wait(15s)
    first.signal(:kill)
    save_dated("mill-3/old/mon", approved, utc("2027-01-04", "22:00:00"))
    simulate(() => {
      process = start_watcher()
      wait(15s)
      process.signal(:kill)
    })

    _ = start_watcher()
    wait(15s)
    expect mailed_subjects(since).has(older(clean_subject))
    expect not mailed_subjects(since).has(clean_subject)
  })
}

test "a current backup that can't be looked up is taken to be still there" {
  in_shop(since => {
    save_dated("mill-3/old/tue", flipped, utc("2027-01-05", "22:00:00"))
    var process = start_watcher()
    wait(15s)
    chmod("share/mill-3/old", 0)
    if each(false, true) { restart(edit process) }
    save_dated("mill-3/mon", approved, utc("2027-01-04", "22:00:00"))
    wait(15s)
    expect mailed_subjects(since) == [flip_subject, older(clean_subject)]
  })
}

test "a current backup is gone once a file or a link has taken its folder's place" {
  in_shop(since => {
    save_dated("mill-3/old/tue", approved, utc("2027-01-05", "22:00:00"))
    var process = start_watcher()
    wait(15s)
    rename("share/mill-3/old", "share/mill-3/.old")
    save_dated("mill-3/reset", flipped, no_clock)
    main_host().run_function(() => io.remove("share/mill-3/old"))
    if each(true, false) {
      save("mill-3/old", "")
    } else {
      main_host().run_function(() => file_details.make_symlink(".old", "share/mill-3/old"))
    }

    if each(false, true) { restart(edit process) }
    wait(15s)
    expect mailed_subjects(since) == [clean_subject, flip_subject]
  })
}

test "an older backup's flip doesn't stand, but has the next summary mailed" {
  in_shop(since => {
    save_dated("mill-3/mon", flipped, utc("2027-01-04", "22:00:00"))
    save_dated("mill-3/tue", approved, utc("2027-01-05", "22:00:00"))
    _ = start_watcher(shifts)
    wait(15s)
    for clock in ["06:15", "10:00"] { pass(clock) }
    move_backup("mill-3/mon", "mill-3/old/mon")
    wait(15s)
    pass("14:15")
    save_at("15:00", "mill-3/a", approved)
    save_at("16:00", "mill-3/b", approved)
    pass("22:15")
    expect mailed_subjects(since) == [
      flip_subject,
      clean_subject,
      "Shift report 2027-01-07 06:15: 2 new, 2 cleared",
      older(flip_subject),
      "Shift report 2027-01-07 14:15: 2 new",
      clean_subject,
      "Shift report 2027-01-07 22:15: nothing new",
    ]
    expect mailed_names(since) == ["mon", "tue", "old/mon", "a"]
    expect reports(since)[1].contains("Standing: all offsets within tolerance\n")
  })
}

test "half a second makes a backup older, and NOT CHECKED is never marked as older" {
  in_shop(since => {
    _ = start_watcher()
    tuesday = utc("2027-01-05", "22:00:00")
    save_dated("mill-3/b", flipped, tuesday + 500ms)
    wait(15s)
    save_dated("mill-3/a", approved, tuesday)
    wait(15s)
    save_dated("mill-3/c", values("X=1.5"), tuesday - 24h)
    wait(15s)
    expect mailed_subjects(since) == [flip_subject, older(clean_subject), unchecked_subject]
    expect mails(since)[1].body.lines()[1] == "Saved: 2027-01-05 22:00:00 UTC"
  })
}
