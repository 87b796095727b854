// The order of the summaries, and of their mails.
import io
import server/scenarios {
  main_host, move_clock, power_loss, remove_file, set_disk_fault, set_peer, wait, wait_for,
  write_file,
}
import ./old_state { leave_old_summary, old_clean_day, old_flipped_night }
import ./shop {
  add_controller, approved, chmod, clean_subject, files_in, flip_subject, flipped, in_shop,
  mailed_names, mailed_subjects, mails, no_clock, printed_names, printed_subjects, rename, restart,
  save, save_dated, set_date, start_watcher,
}

with scenarios

test "the backups that are there at the start are summarized oldest first, and then by name" {
  in_shop(since => {
    for (name, day) in [("mon-b", 3), ("mon", 3), ("sun", 2), ("sat", 1), ("fri", 0)] {
      save_dated("mill-3/{name}", approved, no_clock + 24h * day)
    }

    process = start_watcher()
    wait(15s)
    expect printed_names(process) == ["fri", "sat", "sun", "mon", "mon-b"]
    expect mailed_names(since) == ["fri", "sat", "sun", "mon", "mon-b"]
  })
}

type Day = Int where 0 <= it <= 3
type Days = List<Day> where it.size <= 6

// The ways in which several backups can become ready together.
type Together = at_start | after_full_disk | after_hold | moved_in

// Saves backups that are named by their places in the list, and expects them in order of date.
fn check_order(days: [Day], way: Together) {
  in_shop(since => {
    folder = if way is :moved_in { ".week" } else { "week" }
    main_host().run_function(() => io.make_folders("share/mill-3/{folder}"))
    for at, day in days {
      save_dated("mill-3/{folder}/{at}", flipped, no_clock + 24h * day)
    }

    if way is :after_hold { remove_file("approved/mill-3.txt") }
    process = start_watcher()
    match way {
      :at_start => {}
      :after_full_disk => {
        set_disk_fault(:full, optional: true)
        wait(30s)
        set_disk_fault(:ok)
      }
      :after_hold => {
        wait(30s)
        main_host().run_function(() => io.remove_tree("share/mill-3/week"))
        write_file("approved/mill-3.txt", approved)
      }
      :moved_in => rename("share/mill-3/.week", "share/mill-3/week")
    }

    wait(3m)
    var expected = List<Text>()
    for day in 0..=3 {
      for at, dated in days {
        if dated == day { expected.push("week/{at}") }
      }
    }

    expect printed_names(process) == expected and mailed_names(since) == expected
  })
}

test "backups that are ready together go by date and name" (days: Days, way: Together) {
  check_order(days, way)
}

test "backups go by date and name, however they come to be ready together" {
  check_order([3, 0, 2, 0, 1, 3], each(Together.all))
}

test "a backup doesn't pass one that has waited for a full disk" {
  in_shop(_ => {
    process = start_watcher()
    set_disk_fault(:full)
    save("mill-3/day", approved)
    wait(15s)
    set_disk_fault(:ok)
    save("mill-3/night", flipped)
    wait(3m)
    expect printed_names(process) == ["day", "night"]
  })
}

test "a backup doesn't pass one that was given its date after it was written" {
  in_shop(_ => {
    process = start_watcher()
    save("mill-3/day", approved)
    wait(1s)
    set_date("share/mill-3/day", no_clock)
    wait(15s)
    save("mill-3/night", flipped)
    wait(3m)
    expect printed_names(process) == ["day", "night"]
  })
}

test "mails that have waited for the relay arrive in order" {
  in_shop(since => {
    var process = start_watcher()
    set_peer("relay", :down)
    save("mill-3/day", approved)
    wait(35s)
    save("mill-3/night", flipped)
    wait_for(15s, () => printed_subjects(process).size == 2)
    if each(false, true) { restart(edit process) }
    set_peer("relay", :ok)
    wait(3m)
    expect mailed_subjects(since) == [clean_subject, flip_subject]
  })
}

table Machine | folder: Str {
  lathe       | "lathe-1"
  mill        | "mill-3"
}

type Event = backup(Machine) | outage(is_over: Bool) | power_cut | kill | clock_goes_back | lull

type Events = List<Event> where it.size <= 12

test "each controller's mails arrive in the order of its backups" (events: Events) {
  in_shop(since => {
    add_controller("lathe-1")
    var process = start_watcher(), saved = List<Text>()
    set_peer("relay", :down, optional: true)
    for at, event in events {
      match event {
        :backup(machine) => {
          // The names sort the other way.
          save("{machine.folder}/{99 - at}", flipped)
          saved.push("Backup: {machine.folder}/{99 - at}")
          wait(14s)
        }
        :outage(is_over) => set_peer("relay", if is_over { :ok } else { :down }, optional: true)
        :power_cut => {
          power_loss()
          process = start_watcher()
        }
        :kill => restart(edit process)
        :clock_goes_back => move_clock(0s - 1h)
        :lull => wait(25s)
      }
    }

    set_peer("relay", :ok, optional: true)
    wait(6m)
    mailed = mails(since).map(mail => copy mail.body.lines()[0])
    for machine in Machine.all {
      expect mailed.filter(line => line.contains("{machine.folder}/"))
        == saved.filter(line => line.contains("{machine.folder}/"))
    }
  })
}

test "mails go in the order of their summaries, whatever dates their files have" {
  in_shop(since => {
    leave_old_summary("outbox/{old_clean_day}", "day", clean_subject)
    leave_old_summary("outbox/{old_flipped_night}", "night", flip_subject)
    _ = start_watcher()
    set_peer("relay", :down)
    names = List.filled_by(11, at => "{at}")
    for at, name in names {
      before = files_in("state/outbox")
      save_dated("mill-3/{name}", flipped)
      wait(11s)
      id = files_in("state/outbox").first_where(id => not before.has(id)) else panic("it's new")
      set_date("state/outbox/{id}", no_clock - 1s * at)
    }

    set_peer("relay", :ok)
    wait(6m)
    expect mailed_names(since) == ["day", "night"] + names
  })
}

test "a mail that can't be moved to sent/ holds up no later one, and isn't repeated after it" {
  in_shop(since => {
    var process = start_watcher()
    chmod("state/sent", 0o500)
    for (name, contents) in [("day", approved), ("night", flipped)] {
      save("mill-3/{name}", contents)
      wait(15s)
    }

    expect mailed_names(since) == ["day", "night"]
    chmod("state/sent", 0o700)
    wait(each(0s, 5s, 10s, 20s))
    restart(edit process)
    wait(1m)
    expect mailed_names(since).last() == "night" and files_in("state/outbox").is_empty()
  })
}

test "a damaged summary holds up no later mail" {
  in_shop(since => {
    _ = start_watcher()
    set_peer("relay", :down)
    save("mill-3/day", approved)
    wait(15s)
    junk: List<u8> = each("junk".bytes, "a\tb\u{1}\n\nc".bytes, [0xff])
    write_file("state/outbox/{files_in("state/outbox")[0]}", junk)
    write_file("state/outbox/{old_clean_day}", junk)
    set_peer("relay", :ok)
    save("mill-3/night", flipped)
    wait(1m)
    expect mailed_subjects(since) == [flip_subject]
  })
}

test "whatever the disk does, and whenever it's killed, the latest backup's mail comes last" {
  in_shop(since => {
    first = start_watcher()
    set_peer("relay", :down)
    for (name, contents) in [("day", approved), ("night", flipped)] {
      save("mill-3/{name}", contents)
      wait(15s)
    }

    first.signal(:kill)
    set_peer("relay", :ok)

    // A connection that breaks may let the later mail pass, so test/failures.py has those.
    simulate(only: [:error, :crash, :power_loss], () => {
      process = start_watcher()
      wait(5s)
      process.signal(:kill)
    })

    _ = start_watcher()
    wait(15s)
    expect mailed_names(since).first() == "day" and mailed_names(since).last() == "night"
  })
}
