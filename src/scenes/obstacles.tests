// No backup is lost for having to wait, whether for its baseline, to be read or for a full disk.
import file_trees
import io
import time
import server/scenarios {
  HostProcess, main_host, power_loss, remove_file, set_disk_fault, set_peer, start_command, wait,
  wait_for, write_file,
}
import ./shop {
  approved, arguments, chmod, clean_subject, files_in, flip_subject, flipped, in_shop,
  mailed_subjects, mails, older, printed_names, printed_subjects, run_until_killed, save,
  save_dated, start_watcher, swap_subject, swapped, unchecked_subject,
}

with scenarios

test "a backup with no usable baseline is summarized once, and checked when it has one" {
  in_shop(_ => {
    if each(true, false) {
      remove_file("approved/mill-3.txt")
    } else {
      write_file("approved/mill-3.txt", "G54 X=1\n")
    }

    process = start_watcher()
    save("mill-3/night", flipped)
    wait(3m)
    expect printed_subjects(process) == [unchecked_subject]
    expect process.stdout().contains("because the baseline mill-3.txt")

    write_file("approved/mill-3.txt", approved)
    wait(75s)
    expect printed_subjects(process) == [unchecked_subject, flip_subject]
  })
}

test "a backup that can't be read is summarized once, and checked when it can be" {
  in_shop(_ => {
    save("mill-3/night", flipped)
    chmod("share/mill-3/night", 0)
    process = start_watcher()
    wait(3m)
    expect printed_subjects(process) == [unchecked_subject]

    chmod("share/mill-3/night", 0o644)
    wait(75s)
    expect printed_subjects(process) == [unchecked_subject, flip_subject]
  })
}

test "a baseline that's being edited for a moment raises no alarm" {
  in_shop(_ => {
    process = start_watcher()
    write_file("approved/mill-3.txt", "G54 X=-12")
    save("mill-3/night", flipped)
    wait(15s)
    write_file("approved/mill-3.txt", approved)
    wait(1m)
    expect printed_subjects(process) == [flip_subject]
  })
}

test "a backup that can't be read for a moment raises no alarm" {
  in_shop(_ => {
    save("mill-3/latest", flipped)
    chmod("share/mill-3/latest", 0)
    process = start_command("{arguments()} --settle {each("10s", "3m")}")
    wait_for(4m, () => process.stderr().contains("can't be checked yet"))
    chmod("share/mill-3/latest", 0o644)
    wait(5m)
    expect printed_subjects(process) == [flip_subject]
  })
}

test "a backup is only mailed once for each obstacle, even one that comes back" {
  in_shop(_ => {
    process = start_watcher()
    save_dated("mill-3/latest", flipped)
    for baseline in ["", "G54 X=1.5\n%END\n", ""] {
      write_file("approved/mill-3.txt", baseline)
      wait(3m)
    }

    expect printed_subjects(process) == [unchecked_subject, unchecked_subject]
  })
}

// Saves a flipped backup, and waits until the watcher has found that it can't check it.
fn meet_obstacle(process: HostProcess) {
  save("mill-3/latest", flipped)
  wait(13s)
  expect process.stderr().contains("can't be checked yet") and printed_subjects(process) == []
}

test "a backup that's replaced while it waits for its baseline is still compared" {
  in_shop(since => {
    remove_file("approved/mill-3.txt")
    meet_obstacle(start_watcher())
    if each(false, true) {
      power_loss()
      _ = start_watcher()
    }

    write_file("approved/mill-3.txt", approved)
    save("mill-3/latest", approved)
    wait(3m)
    expect mailed_subjects(since) == [flip_subject, clean_subject]
    expect files_in("state/held").is_empty()
  })
}

test "a backup that's removed or begun again while it waits for its baseline is still mailed" {
  in_shop(since => {
    remove_file("approved/mill-3.txt")
    meet_obstacle(start_watcher())
    if each(true, false) {
      remove_file("share/mill-3/latest")
    } else {
      save("mill-3/latest", "G54 X=")
    }

    gets_baseline = each(true, false)
    if gets_baseline { write_file("approved/mill-3.txt", approved) }
    wait(4m)
    expect mailed_subjects(since) == [if gets_baseline { flip_subject } else { unchecked_subject }]
  })
}

test "a backup that's replaced before it could be read is mailed as not checked" {
  in_shop(since => {
    save("mill-3/latest", flipped)
    chmod("share/mill-3/latest", 0)
    _ = start_watcher()
    wait(13s)
    remove_file("share/mill-3/latest")
    save("mill-3/latest", approved)
    wait(3m)
    expect mailed_subjects(since) == [unchecked_subject, clean_subject]
  })
}

test "a damaged or missing held/ holds up no later backup" {
  in_shop(_ => {
    remove_file("approved/mill-3.txt")
    process = start_watcher()
    meet_obstacle(process)
    if each(true, false) {
      write_file("state/held/{files_in("state/held")[0]}", "junk")
    } else {
      main_host().run_function(() => io.remove_tree("state/held"))
    }

    wait(3m)
    expect printed_subjects(process) == [unchecked_subject]
  })
}

test "a held copy that can't be read only holds up the backups of its own name" {
  in_shop(_ => {
    remove_file("approved/mill-3.txt")
    process = start_watcher()
    meet_obstacle(process)
    held: Path = "state/held/{files_in("state/held")[0]}"
    chmod(held, 0)
    write_file("approved/mill-3.txt", approved)
    for name in ["latest", "night"] {
      save("mill-3/{name}", swapped)
      wait(15s)
    }

    expect printed_names(process) == ["night"]
    chmod(held, 0o644)
    wait(3m)
    expect printed_subjects(process) == [swap_subject, older(flip_subject), older(swap_subject)]
  })
}

// Leaves a flipped backup in held/, with a swapped one saved over it and the baseline put right.
fn hold_and_save_over() {
  remove_file("approved/mill-3.txt")
  first = start_watcher()
  meet_obstacle(first)
  first.signal(:kill)
  write_file("approved/mill-3.txt", approved)
  save("mill-3/latest", swapped)
}

test "whatever fails, a backup that's held and then saved over is mailed" {
  in_shop(since => {
    hold_and_save_over()
    simulate(run_until_killed)
    _ = start_watcher()
    wait(15s)

    // A fault in reading the baseline is the held backup's second obstacle. If a crash then leaves
    // it in held/, it's compared after all.
    mailed = Set.of(mailed_subjects(since))
    expect mailed.has(swap_subject) and (mailed.has(flip_subject) or mailed.has(unchecked_subject))
    expect Set.of([swap_subject, flip_subject, unchecked_subject].map(text => copy text))
      .has_all(mailed)

    // A save that's cut short may leave its hidden draft.
    expect files_in("state/held").all(name => file_trees.is_unfinished(name))
  })
}

test "a held backup that's mailed as not checked just before a crash is then compared" {
  in_shop(since => {
    hold_and_save_over()
    faults = "error(Disk.read_at_yielding, 1, failed(other)), crash(Disk.sync_yielding, 5)"
    simulate(replay: faults, run_until_killed)
    _ = start_watcher()
    wait(15s)
    expect mailed_subjects(since) == [unchecked_subject, flip_subject, swap_subject]
  })
}

test "a summary that finds the disk full is saved when there's room" {
  in_shop(_ => {
    process = start_watcher()
    save("mill-3/night", flipped)
    set_disk_fault(:full)
    wait(30s)
    expect process.stderr().contains("can't save the summary")
    set_disk_fault(:ok)
    wait(75s)
    expect printed_subjects(process) == [flip_subject]
  })
}

test "backups that are saved over or removed while the disk is full are still summarized" {
  in_shop(_ => {
    process = start_watcher()
    has_baseline = each(true, false)
    if not has_baseline { remove_file("approved/mill-3.txt") }
    set_disk_fault(:full)
    for contents in [flipped, swapped, approved] {
      save("mill-3/latest", contents)
      wait(80s)
    }

    if each(true, false) { remove_file("share/mill-3/latest") }
    expect printed_subjects(process) == []
    set_disk_fault(:ok)
    wait(3m)
    expect printed_subjects(process)
      == if has_baseline {
        [flip_subject, swap_subject, clean_subject]
      } else {
        [unchecked_subject, unchecked_subject, unchecked_subject]
      }
  })
}

type Slot = day | night

type Step =
  | save(Slot)
  | save_half(Slot)
  | remove(Slot)
  | set_baseline(is_there: Bool)
  | set_relay(is_up: Bool)
  | restart(loses_power: Bool)
  | pause

type Steps = List<Step> where it.size <= 12

// The first two lines of the mail about a backup, which tell it from any other.
fn heading_of(name: Str) -> Text {
  stat = main_host().run_function(() => io.Folder.open_to_read("share").stat(name))
  saved_at = Moment.from_seconds((stat else panic("it was just saved")).modified.seconds)
  "Backup: {name}\nSaved: {time.date(saved_at)} {time.time_of_day(saved_at)} UTC"
}

test "each finished backup is mailed, and no other, whatever the shop does next" (steps: Steps) {
  in_shop(since => {
    var process = start_watcher(), expected = Set<Text>()
    for step in steps {
      match step {
        :save(slot) => {
          save("mill-3/{slot}", flipped)
          expected.add(heading_of("mill-3/{slot}"))
          wait(11s)
        }
        :save_half(slot) => {
          save("mill-3/{slot}", "G54 X=125400 Y=88250\n")
          wait(11s)
        }
        :remove(slot) => if files_in("share/mill-3").has("{slot}") {
          remove_file("share/mill-3/{slot}")
        }
        :set_baseline(is_there) =>
          write_file("approved/mill-3.txt", if is_there { approved } else { "" })
        :set_relay(is_up) => set_peer("relay", if is_up { :ok } else { :down }, optional: true)
        :restart(loses_power) => {
          if loses_power { power_loss() } else { process.signal(:kill) }
          process = start_watcher()
        }
        :pause => wait(50s)
      }
    }

    set_peer("relay", :ok, optional: true)
    wait(6m)
    expect Set.of(mails(since).map(mail => mail.body.lines()[..2].join("\n"))) == expected

    // One that has waited for its baseline can be older, if a later one was compared meanwhile.
    var latest_compared = ""
    for mail in mails(since) {
      (subject, date) = (mail.header("subject"), mail.body.lines()[1])
      if subject == flip_subject {
        latest_compared = date
      } else {
        expect subject == unchecked_subject
          or (subject == older(flip_subject) and date < latest_compared)
      }
    }

    expect files_in("state/held").is_empty() and files_in("state/outbox").is_empty()
  })
}
