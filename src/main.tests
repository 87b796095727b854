// These tests run the real main on a simulated machine.
import server/scenarios {
  PeerResponse, checkpoint, main_host, move_clock, power_loss, read_file, remove_file,
  set_certificate_problem, set_disk_fault, set_peer, wait, wait_for, write_file,
}
import ./scenes/shop {
  add_controller, approved, chmod, clean_subject, files_in, flip_subject, flipped, in_shop,
  mailed_names, mailed_subjects, mails, message_ids, no_clock, older, printed_names,
  printed_subjects, rename, restart, run_until_killed, save, save_dated, set_date, start_watcher,
  swap_subject, swapped, unchecked_subject,
}

with scenarios

test "the shift lead is mailed each summary once" {
  in_shop(since => {
    first = start_watcher()
    save("mill-3/night", flipped)
    wait(15s)
    expect mailed_subjects(since) == [flip_subject]
    expect mails(since)[0].body.contains("G54 X: saved 125400, baseline -125400")

    first.signal(:term)
    expect first.wait_for_exit(1s) == 143
    _ = start_watcher()
    wait(3m)
    expect since.outgoing_calls("MAIL").size == 1
  })
}

test "a summary outlasts a relay that's down, a power loss and its own backup" {
  in_shop(since => {
    _ = start_watcher()
    set_peer("relay", :down)
    save("mill-3/latest", flipped)
    wait(20s)
    save("mill-3/latest", approved)
    wait(20s)
    power_loss()

    set_peer("relay", :ok)
    _ = start_watcher()
    wait(15s)
    expect mailed_subjects(since) == [flip_subject, clean_subject]
  })
}

test "a signal in the middle of a mail doesn't send it twice" {
  in_shop(since => {
    first = start_watcher()
    set_peer("relay", :slow(8s))
    save("mill-3/night", flipped)
    wait(14s)
    first.signal(:term)
    expect first.wait_for_exit(1s) is none and first.wait_for_exit(14s) == 143
    _ = start_watcher()
    wait(1m)
    expect mailed_subjects(since) == [flip_subject]
  })
}

test "a signal gives a stalled mail 15 seconds, and the next run sends it" {
  in_shop(_ => {
    first = start_watcher()
    set_peer("relay", :stall)
    save("mill-3/night", flipped)
    wait(14s)
    first.signal(:term)
    expect first.wait_for_exit(14s) is none and first.wait_for_exit(2s) == 143

    since = checkpoint()
    set_peer("relay", :ok)
    _ = start_watcher()
    wait(5s)
    expect mailed_subjects(since) == [flip_subject]
  })
}

test "nothing is sent to a relay whose certificate isn't trusted" {
  in_shop(since => {
    process = start_watcher()
    set_certificate_problem("relay", :wrong_host)
    save("mill-3/night", flipped)
    wait(15s)
    expect mails(since).is_empty() and process.stderr().contains("TLS failed")
  })
}

test "a mail that fails is tried again, less and less often" {
  in_shop(since => {
    process = start_watcher()
    set_peer("relay", :down)
    save("mill-3/night", flipped)
    wait(3m)
    expect process.stderr().count("stays in the outbox") == 5

    set_peer("relay", :ok)
    wait(3m)
    expect mailed_subjects(since) == [flip_subject]
  })
}

test "the delay between tries of a mail doubles from 10 seconds, and then stays at 5 minutes" {
  in_shop(since => {
    process = start_watcher()
    set_peer("relay", :down)
    save("mill-3/night", flipped)
    wait_for(15s, () => process.stderr().contains("stays in the outbox"))

    // The outbox is looked at every 2 seconds. 70 doublings would overflow any number.
    var delays: List<Duration> = [10s, 20s, 40s, 80s, 160s]
    delays.grow_by(70, 5m)
    for earlier, delay in delays {
      wait(delay - 1s)
      expect process.stderr().count("stays in the outbox") == earlier + 1
      wait_for(3s, () => process.stderr().count("stays in the outbox") == earlier + 2)
    }

    set_peer("relay", :ok)
    wait(5m + 3s)
    expect mailed_subjects(since) == [flip_subject]
  })
}

test "a mail gets through after a relay has refused it, hung up or stalled" {
  in_shop(_ => {
    _ = start_watcher()
    set_peer("relay", each(PeerResponse.status(451), :status(554), :status(552), :drop, :stall))
    save("mill-3/night", flipped)
    wait(1m)
    expect files_in("state/outbox").size == 1

    since = checkpoint()
    set_peer("relay", :ok)
    for _ in 0..2 { wait(6m) }
    expect mailed_subjects(since) == [flip_subject] and files_in("state/outbox").is_empty()
  })
}

test "a mail that can't be moved to sent/ isn't sent again" {
  in_shop(since => {
    _ = start_watcher()
    chmod("state/sent", 0o500)
    save("mill-3/night", flipped)
    wait(1m)
    expect files_in("state/outbox").size == 1

    chmod("state/sent", 0o700)
    wait(1m)
    expect files_in("state/outbox").is_empty() and mailed_subjects(since) == [flip_subject]
  })
}

test "whatever fails, each backup is mailed, any copy has the same id, and the baseline is intact" {
  in_shop(since => {
    save("mill-3/day", flipped)
    save("mill-3/night", swapped)
    save("mill-3/half", "G54 X=1")
    simulate(() => {
      process = start_watcher()
      wait(15s)
      process.signal(:kill)
    })

    _ = start_watcher()
    wait(15s)

    // A fault can put off the check of day until after night's, and it's then an older backup.
    for name in ["day", "night"] {
      copies = mails(since).filter(mail => mail.body.starts_with("Backup: mill-3/{name}"))
      expect Set.of(copies.map(mail => mail.header("message-id"))).size == 1
      subject = copies[0].header("subject")
      expect if name == "day" {
        subject == flip_subject or subject == older(flip_subject)
      } else {
        subject == swap_subject
      }
    }

    expect message_ids(since).size == 2
    expect files_in("approved") == ["mill-3.txt"] and read_file("approved/mill-3.txt") == approved
  })
}

// The names that the first release gave to the summaries of backups dated 1980-01-01.
const old_clean_day = "7fe2ad44c48827ddf3d091be1406c557ecd73a54"
const old_clean_night = "40006a5cb939c52593b14a913272898db0ec12bf"
const old_flipped_night = "83d4c7aa399ee6fb10570ddd3b3e96e6713bcab6"
const old_unchecked_night = "fdae543fd12351a235d9398719b9f364d2f6bcd7"

fn leave_old_summary(path: Str, name: Str, subject: Str) {
  write_file("state/{path}", "{subject}\n\nBackup: mill-3/{name}\nSaved: 1980-01-01 00:00:00 UTC\n")
  wait(1s)
}

test "an old state folder's waiting mail is sent, and nothing that it records is mailed again" {
  in_shop(since => {
    save_dated("mill-3/day", approved)
    save_dated("mill-3/night", flipped)
    leave_old_summary("sent/{old_clean_day}", "day", clean_subject)
    if each(true, false) { write_file("state/sent/{old_clean_day}", "") }
    leave_old_summary("outbox/{old_flipped_night}", "night", flip_subject)
    var process = start_watcher()
    wait(3m)
    restart(edit process)
    wait(3m)
    expect mailed_subjects(since) == [flip_subject]
    expect mails(since)[0].header("message-id").contains("<{old_flipped_night}@")
  })
}

test "only an old state folder's last summary under a name makes a backup a repeat" {
  in_shop(since => {
    leave_old_summary("sent/{old_flipped_night}", "night", flip_subject)
    leave_old_summary("sent/{old_clean_night}", "night", clean_subject)
    save_dated("mill-3/night", approved)
    var process = start_watcher()
    wait(15s)
    expect mails(since).is_empty()

    if each(true, false) { restart(edit process) }
    for contents in [flipped, approved] {
      save_dated("mill-3/night", contents)
      wait(15s)
    }

    expect mailed_subjects(since) == [flip_subject, clean_subject]
    expect not message_ids(since).any(id => id.contains("<{old_flipped_night}@"))
  })
}

test "a backup that an old state folder has as not checked is only mailed once it's compared" {
  in_shop(since => {
    remove_file("approved/mill-3.txt")
    leave_old_summary("sent/{old_unchecked_night}", "night", unchecked_subject)
    save_dated("mill-3/night", flipped)
    _ = start_watcher()
    wait(3m)
    expect mails(since).is_empty()

    // The old name doesn't depend on the contents, so it fits this backup too.
    is_saved_over = each(false, true)
    if is_saved_over {
      save_dated("mill-3/night", flipped.replace("125400", "125401"))
    }

    wait(3m)
    expect mails(since).size == if is_saved_over { 1 } else { 0 }

    write_file("approved/mill-3.txt", approved)
    wait(3m)
    expect mailed_subjects(since).last() == flip_subject
  })
}

test "the backups that are there at the start are reported oldest first, and then by name" {
  in_shop(since => {
    for (name, day) in [("mon-b", 3), ("mon", 3), ("sun", 2), ("sat", 1), ("fri", 0)] {
      save_dated("mill-3/{name}", approved, no_clock + 24h * day)
    }

    process = start_watcher()
    wait(15s)
    expect printed_names(process) == ["fri", "sat", "sun", "mon", "mon-b"]
    expect mailed_names(since) == ["fri", "sat", "sun", "mon", "mon-b"]
  })
}

type Day = Int where 0 <= it <= 3
type Days = List<Day> where it.size <= 6

// The ways in which several backups can become ready together.
type Together = at_start | after_full_disk | after_hold | moved_in

// Saves backups that are named by their places in the list, and expects them in order of date.
fn check_order(days: [Day], way: Together) {
  in_shop(since => {
    folder = if way is :moved_in { ".week" } else { "week" }
    main_host().run_function(() => io.make_folders("share/mill-3/{folder}"))
    for at, day in days {
      save_dated("mill-3/{folder}/{at}", flipped, no_clock + 24h * day)
    }

    if way is :after_hold { remove_file("approved/mill-3.txt") }
    process = start_watcher()
    match way {
      :at_start => {}
      :after_full_disk => {
        set_disk_fault(:full, optional: true)
        wait(30s)
        set_disk_fault(:ok)
      }
      :after_hold => {
        wait(30s)
        main_host().run_function(() => io.remove_tree("share/mill-3/week"))
        write_file("approved/mill-3.txt", approved)
      }
      :moved_in => rename("share/mill-3/.week", "share/mill-3/week")
    }

    wait(3m)
    var expected = List<Text>()
    for day in 0..=3 {
      for at, dated in days {
        if dated == day { expected.push("week/{at}") }
      }
    }

    expect printed_names(process) == expected and mailed_names(since) == expected
  })
}

test "backups that are ready together go by date and name" (days: Days, way: Together) {
  check_order(days, way)
}

test "backups go by date and name, however they come to be ready together" {
  check_order([3, 0, 2, 0, 1, 3], each(Together.all))
}

test "a backup doesn't pass one that has waited for a full disk" {
  in_shop(_ => {
    process = start_watcher()
    set_disk_fault(:full)
    save("mill-3/day", approved)
    wait(15s)
    set_disk_fault(:ok)
    save("mill-3/night", flipped)
    wait(3m)
    expect printed_names(process) == ["day", "night"]
  })
}

test "a backup doesn't pass one that was given its date after it was written" {
  in_shop(_ => {
    process = start_watcher()
    save("mill-3/day", approved)
    wait(1s)
    set_date("share/mill-3/day", no_clock)
    wait(15s)
    save("mill-3/night", flipped)
    wait(3m)
    expect printed_names(process) == ["day", "night"]
  })
}

test "mails that have waited for the relay arrive in order" {
  in_shop(since => {
    var process = start_watcher()
    set_peer("relay", :down)
    save("mill-3/day", approved)
    wait(35s)
    save("mill-3/night", flipped)
    wait_for(15s, () => printed_subjects(process).size == 2)
    if each(false, true) { restart(edit process) }
    set_peer("relay", :ok)
    wait(3m)
    expect mailed_subjects(since) == [clean_subject, flip_subject]
  })
}

table Machine | folder: Str {
  lathe       | "lathe-1"
  mill        | "mill-3"
}

type Event = backup(Machine) | outage(is_over: Bool) | power_cut | kill | clock_goes_back | lull

type Events = List<Event> where it.size <= 12

test "each controller's mails arrive in the order of its backups" (events: Events) {
  in_shop(since => {
    add_controller("lathe-1")
    var process = start_watcher(), saved = List<Text>()
    set_peer("relay", :down, optional: true)
    for at, event in events {
      match event {
        :backup(machine) => {
          // The names sort the other way.
          save("{machine.folder}/{99 - at}", flipped)
          saved.push("Backup: {machine.folder}/{99 - at}")
          wait(14s)
        }
        :outage(is_over) => set_peer("relay", if is_over { :ok } else { :down }, optional: true)
        :power_cut => {
          power_loss()
          process = start_watcher()
        }
        :kill => restart(edit process)
        :clock_goes_back => move_clock(0s - 1h)
        :lull => wait(25s)
      }
    }

    set_peer("relay", :ok, optional: true)
    wait(6m)
    mailed = mails(since).map(mail => copy mail.body.lines()[0])
    for machine in Machine.all {
      expect mailed.filter(line => line.contains("{machine.folder}/"))
        == saved.filter(line => line.contains("{machine.folder}/"))
    }
  })
}

test "mails go in the order of their reports, whatever dates their files have" {
  in_shop(since => {
    leave_old_summary("outbox/{old_clean_day}", "day", clean_subject)
    leave_old_summary("outbox/{old_flipped_night}", "night", flip_subject)
    _ = start_watcher()
    set_peer("relay", :down)
    names = List.filled_by(11, at => "{at}")
    for at, name in names {
      before = files_in("state/outbox")
      save_dated("mill-3/{name}", flipped)
      wait(11s)
      id = files_in("state/outbox").first_where(id => not before.has(id)) else panic("it's new")
      set_date("state/outbox/{id}", no_clock - 1s * at)
    }

    set_peer("relay", :ok)
    wait(6m)
    expect mailed_names(since) == ["day", "night"] + names
  })
}

test "a mail that can't be moved to sent/ holds up no later one, and isn't repeated after it" {
  in_shop(since => {
    var process = start_watcher()
    chmod("state/sent", 0o500)
    for (name, contents) in [("day", approved), ("night", flipped)] {
      save("mill-3/{name}", contents)
      wait(15s)
    }

    expect mailed_names(since) == ["day", "night"]
    chmod("state/sent", 0o700)
    wait(each(0s, 5s, 10s, 20s))
    restart(edit process)
    wait(1m)
    expect mailed_names(since).last() == "night" and files_in("state/outbox").is_empty()
  })
}

test "a damaged summary holds up no later mail" {
  in_shop(since => {
    _ = start_watcher()
    set_peer("relay", :down)
    save("mill-3/day", approved)
    wait(15s)
    junk: List<u8> = each("junk".bytes, "a\tb\u{1}\n\nc".bytes, [0xff])
    write_file("state/outbox/{files_in("state/outbox")[0]}", junk)
    write_file("state/outbox/{old_clean_day}", junk)
    set_peer("relay", :ok)
    save("mill-3/night", flipped)
    wait(1m)
    expect mailed_subjects(since) == [flip_subject]
  })
}

test "whatever the disk does, and whenever it's killed, the latest backup's mail comes last" {
  in_shop(since => {
    first = start_watcher()
    set_peer("relay", :down)
    for (name, contents) in [("day", approved), ("night", flipped)] {
      save("mill-3/{name}", contents)
      wait(15s)
    }

    first.signal(:kill)
    set_peer("relay", :ok)

    // A connection that breaks may let the later mail pass, so test/failures.py has those.
    simulate(only: [:error, :crash, :power_loss], () => {
      process = start_watcher()
      wait(5s)
      process.signal(:kill)
    })

    _ = start_watcher()
    wait(15s)
    expect mailed_names(since).first() == "day" and mailed_names(since).last() == "night"
  })
}

// Gives the summaries the names that they had before there were current backups.
fn remove_marks() {
  for id in files_in("state/sent") {
    unmarked = id.cut_text(".current").0
    rename("state/sent/{id}", "state/sent/{unmarked}")
  }
}

test "a state folder with no current backups mails nothing again, and has one from the next on" {
  in_shop(_ => {
    save_dated("mill-3/mon", approved)
    save_dated("mill-3/tue", flipped, no_clock + 24h)
    run_until_killed()
    remove_marks()
    since = checkpoint()
    _ = start_watcher()
    wait(3m)
    for (name, day) in [("wed", 2), ("sun", -1)] {
      save_dated("mill-3/{name}", approved, no_clock + 24h * day)
      wait(15s)
    }

    expect mailed_subjects(since) == [clean_subject, older(clean_subject)]
  })
}

test "there, a save is no repeat if the last summary compared another name with the same date" {
  in_shop(_ => {
    (night, date) = each((approved, no_clock), (approved, no_clock + 1s), ("?\n%END\n", no_clock))
    save_dated("mill-3/day", flipped)
    save_dated("mill-3/night", night, date)
    run_until_killed()
    remove_marks()
    process = start_watcher()
    wait(15s)
    for (name, contents, its_date) in [("night", night, date), ("day", flipped, no_clock)] {
      save_dated("mill-3/{name}", contents, its_date)
      wait(15s)
    }

    expected: List<Text> = if night == approved and date == no_clock { [flip_subject] } else { [] }
    expect printed_subjects(process) == expected
  })
}
