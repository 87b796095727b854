// Which backups are repeats, and get no summary.
import file_details
import io
import tasks
import server/scenarios {
  HostProcess, checkpoint, main_host, remove_file, set_disk_fault, wait, write_file,
}
import ./shop {
  approved, chmod, clean_subject, covered_names, flip_subject, flipped, in_shop, mailed_subjects,
  mails, message_ids, no_clock, older, pass, printed_subjects, rename, restart, save, save_dated,
  set_date, shifts, start_watcher, swap_subject, swapped, unchecked_subject,
}

with scenarios

test "a restart summarizes only what's new, even if the baseline has changed" {
  in_shop(_ => {
    save("mill-3/day", flipped)
    first = start_watcher()
    wait(11s)
    first.signal(:kill)
    save("mill-3/night", swapped)
    write_file("approved/mill-3.txt", swapped)

    second = start_watcher()
    wait(11s)
    expect printed_subjects(first) == [flip_subject] and printed_subjects(second) == [clean_subject]
  })
}

test "a fault that's saved again next shift is summarized again" {
  in_shop(_ => {
    process = start_watcher()
    for _ in 0..2 {
      save("mill-3/latest", flipped)
      wait(11s)
    }

    expect printed_subjects(process) == [flip_subject, flip_subject]
  })
}

test "a backup that's renamed is summarized again" {
  in_shop(_ => {
    process = start_watcher()
    save("mill-3/latest", flipped)
    wait(11s)
    rename("share/mill-3/latest", "share/mill-3/monday")
    wait(11s)
    expect printed_subjects(process) == [flip_subject, flip_subject]
  })
}

test "a mistake that's made again is mailed again, though its date is the same" {
  in_shop(since => {
    var process = start_watcher()
    for contents in [flipped, approved, flipped] {
      save_dated("mill-3/latest", contents)
      wait(15s)
      if each(false, true) { restart(edit process) }
    }

    expect mailed_subjects(since) == [flip_subject, clean_subject, flip_subject]
    expect message_ids(since).size == 3

    // Neither a copy of the last one nor a restart is news.
    save_dated("mill-3/latest", flipped)
    wait(15s)
    restart(edit process)
    wait(3m)
    expect mails(since).size == 3
  })
}

type Slot = day | night

// The approved and the swapped backup have the same size, so only their contents tell them apart.
table Values | contents: Str | subject: Str {
  clean      | approved      | clean_subject
  flip       | flipped       | flip_subject
  swap       | swapped       | swap_subject
}

type Trouble = no_trouble | no_baseline | full_disk | no_events
data Save { slot: Slot, values: Values, is_a_day_later: Bool, then_restarts: Bool }
type Saves = List<Save> where it.size <= 6

fn Save.day(self) -> Int {
  if @is_a_day_later { 2 } else { 1 }
}

// There's a mail for each save that differs from the one before it under its name, or that's seen
// to follow a current backup with another name and the same date, and for no other.
fn expected_mails(saves: [Save], trouble: Trouble) -> List<Text> {
  var last = Map<Slot, (Values, Int)>(), current: Save? = none, expected = List<Text>()
  for at, save in saves {
    has_rival = trouble is not :no_events
      and current is some(rival)
      and rival.slot != save.slot
      and rival.day() == save.day()
    if last.get(save.slot) == (save.values, save.day()) and not has_rival { continue }
    last[save.slot] = (save.values, save.day())

    // What waits for a full disk is only compared after the last save.
    made = if trouble is :full_disk { saves } else { saves[..at + 1] }
    is_older = current is some(later)
      and later.day() > save.day()
      and made.last_where(other => other.slot == later.slot)?.day() == later.day()
    var subject: Text = save.values.subject
    if trouble is :no_baseline {
      subject = unchecked_subject
    } else if is_older {
      subject = older(subject)
    } else {
      current = save
    }

    expected.push(
      "Backup: mill-3/{save.slot}, Saved: 1980-01-0{save.day()} 00:00:00 UTC, {subject}"
    )
  }

  expected
}

fn check_repeats(saves: [Save], trouble: Trouble) {
  in_shop(since => {
    if trouble is :no_baseline { remove_file("approved/mill-3.txt") }
    if trouble is :no_events { main_host().edit_disk(disk => disk.max_watches = 0) }
    var process = start_watcher()
    if trouble is :full_disk { set_disk_fault(:full, optional: true) }
    for save in saves {
      save_dated("mill-3/{save.slot}", save.values.contents, no_clock + 24h * (save.day() - 1))
      wait(75s)

      // What waits for a full disk is only in memory.
      if save.then_restarts and trouble is not :full_disk { restart(edit process) }
    }

    set_disk_fault(:ok)
    wait(3m)
    expected = expected_mails(saves, trouble)
    mailed =
      mails(since).map(mail => "{mail.body.lines()[..2].join(", ")}, {mail.header("subject")}")
    for slot in Slot.all {
      expect mailed.filter(line => line.contains("/{slot},"))
        == expected.filter(line => line.contains("/{slot},"))
    }

    expect message_ids(since).size == expected.size
  })
}

test "a backup is mailed unless it's a repeat" (saves: Saves, trouble: Trouble) {
  check_repeats(saves, trouble)
}

test "backups that differ only in their contents are each mailed, whatever delays them" {
  saves = [Values.clean, :swap, :clean, :clean].map(values => Save {
    slot: :day,
    values,
    is_a_day_later: false,
    then_restarts: false,
  })

  check_repeats(saves, each(Trouble.all))
}

test "a controller with no clock can take turns between two names, whatever delays it" {
  day = Save { slot: :day, values: :flip, is_a_day_later: false, then_restarts: each(false, true) }
  night = Save { ..day, slot: :night, values: :clean }
  check_repeats([day, night, day, day, night, day], each(Trouble.all))
}

// Leaves a watcher running that has mailed a flipped day and then a clean night, with the same
// date.
fn flip_and_correct() -> HostProcess {
  process = start_watcher()
  for (name, contents) in [("day", flipped), ("night", approved)] {
    save_dated("mill-3/{name}", contents)
    wait(75s)
  }

  process
}

test "a flip that's written again in place is no repeat, even if it stalls halfway" {
  in_shop(_ => {
    // With no events, it takes a scan that comes upon the half-written file.
    (has_events, stall) = each((true, 0s), (true, 2m), (false, 2m))
    if not has_events { main_host().edit_disk(disk => disk.max_watches = 0) }
    process = flip_and_correct()
    save("mill-3/day", "G54 X=12")
    wait(stall)
    save("mill-3/day", flipped)
    set_date("share/mill-3/day", no_clock)
    wait(3m)
    expect printed_subjects(process) == [flip_subject, clean_subject, flip_subject]
  })
}

test "a flip that's made again is no repeat, even if it meets an obstacle and a restart" {
  in_shop(since => {
    var process = flip_and_correct()
    save_dated("mill-3/day", flipped)
    blocked: Path = if each(true, false) { "approved/mill-3.txt" } else { "share/mill-3/day" }
    chmod(blocked, 0)
    lasts = each(false, true)
    wait(if lasts { 3m } else { 13s })
    chmod(blocked, 0o644)
    if each(false, true) { restart(edit process) }
    wait(3m)
    restart(edit process)
    wait(3m)
    expected: List<Text> = if lasts { [unchecked_subject, flip_subject] } else { [flip_subject] }
    expect mailed_subjects(since)[2..] == expected
  })
}

test "a file that nobody has saved is still a repeat, whatever else happens to it" {
  in_shop(_ => {
    process = flip_and_correct()
    main_host().run_function(() => match each("chmod", "open", "hide", "lock") {
      "chmod" => file_details.chmod("share/mill-3/day", each(0o600, 0o644))
      "open" => _ = io.open_to_write("share/mill-3/day")
      "hide" => {
        io.rename("share/mill-3", "share/.mill-3")
        io.rename("share/.mill-3", "share/mill-3")
      }
      else => for mode in [0, 0o755] {
        file_details.chmod("share/mill-3", mode)
        _ = tasks.sleep(2m)
      }
    })

    wait(3m)
    expect printed_subjects(process) == [flip_subject, clean_subject]
  })
}

test "whatever fails, a damaged backup that's saved again gets one more summary" {
  in_shop(_ => {
    first = start_watcher()
    for (name, contents) in [("day", "G54 X=1.5\n%END\n"), ("night", approved)] {
      save_dated("mill-3/{name}", contents)
      wait(15s)
    }

    since = checkpoint()
    save_dated("mill-3/day", "G54 X=1.5\n%END\n")
    wait(1s)
    simulate(only: [:error], () => wait(10s))

    // An outbox that can't be listed stops the watcher, and a save that's unread then goes
    // unnoticed.
    if first.wait_for_exit(3m) == 1 and first.stderr().contains("state/outbox\"") { return }
    first.signal(:kill)
    _ = start_watcher()
    wait(15s)
    expect message_ids(since).size == 1 and mailed_subjects(since)[0] == unchecked_subject
  })
}

test "a flip that's made again under its old name is mailed again, though nothing has a date" {
  in_shop(since => {
    var process = start_watcher(shifts)
    for (clock, name, contents) in [("05:10", "day", flipped), ("05:20", "night", approved)] {
      pass(clock)
      save_dated("mill-3/{name}", contents, no_clock)
      wait(15s)
    }

    pass("05:25")
    if each(false, true) { restart(edit process, shifts) }
    wait(15s)
    pass("05:30")
    save_dated("mill-3/day", flipped, no_clock)
    wait(15s)
    expect mailed_subjects(since) == [flip_subject, clean_subject, flip_subject]
    expect Set.of(mails(since).map(mail => mail.header("message-id"))).size == 3

    pass("05:40")
    save_dated("mill-3/day", flipped, no_clock)
    wait(15s)
    pass("05:50")
    chmod("share/mill-3/night", 0o600)
    wait(15s)
    pass("06:00")
    restart(edit process, shifts)
    wait(15s)
    pass("06:15")
    expect mailed_subjects(since)[3..]
      == ["Shift report 2027-01-07 06:15: 1 flipped or swapped, 4 new, 2 cleared"]
    expect covered_names(since) == ["mill-3/day", "mill-3/night", "mill-3/day"]
  })
}

test "a controller whose only save in a shift is a repeat is called silent" {
  in_shop(since => {
    _ = start_watcher(shifts)
    for hour in ["06", "14"] {
      pass("{hour}:00")
      save_dated("mill-3/latest", approved)
      wait(15s)
      pass("{hour}:15")
    }

    expect mailed_subjects(since)
      == ["Shift report 2027-01-07 06:15: nothing new", "Shift report 2027-01-07 14:15: 1 silent"]
  })
}
