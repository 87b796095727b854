// Backups are noticed, and left alone until they're finished.
import server/scenarios { main_host, start_command, wait }
import ./shop {
  approved, arguments, clean_subject, flip_subject, flipped, in_shop, printed_subjects, save,
  start_watcher, swap_subject, swapped,
}

with scenarios

test "a backup is checked once it has been quiet, whether it came before the start or after" {
  in_shop(_ => {
    save("mill-3/day", approved)
    process = start_watcher()
    save("mill-3/night", flipped)
    wait(8s)
    expect printed_subjects(process) == []
    wait(3s)
    expect printed_subjects(process) == [clean_subject, flip_subject]
    wait(3m)
    expect printed_subjects(process).size == 2
  })
}

test "a backup is checked when --settle has passed since its last change, and no sooner" {
  in_shop(_ => {
    settle = each(500ms, 3s, 11s, 90s, 2h)
    process = start_command("{arguments()} --settle {settle.ms()}ms")
    wait(1s)
    for contents in [swapped, flipped] {
      save("mill-3/night", contents)
      wait(settle - 100ms)
      expect printed_subjects(process) == []
    }

    wait(200ms)
    expect printed_subjects(process) == [flip_subject]
  })
}

test "a backup with no trailer is left until it has one" {
  in_shop(_ => {
    process = start_watcher()
    save("mill-3/night", "G54 X=88250 Y=-125")
    wait(3m)
    expect printed_subjects(process) == [] and process.stderr().count("left for later") == 1
    save("mill-3/night", swapped)
    wait(11s)
    expect printed_subjects(process) == [swap_subject]
  })
}

test "a backup that keeps growing is left, though it has a trailer, and holds up no other" {
  in_shop(_ => {
    process = start_watcher()
    save("mill-3/day", flipped)
    for lines in 0..10 {
      save("mill-3/night", "#\n".repeat(lines) + swapped)
      wait(9s)
    }

    expect printed_subjects(process) == [flip_subject]
    wait(2s)
    expect printed_subjects(process) == [flip_subject, swap_subject]
  })
}

test "a backup that raises no event, as on a network mount, is found by the next scan" {
  in_shop(_ => {
    process = start_watcher()
    main_host().edit_disk(disk => disk.files["share/mill-3/night"] = flipped.bytes)
    wait(30s)
    expect printed_subjects(process) == []
    wait(45s)
    expect printed_subjects(process) == [flip_subject]
  })
}

test "backups are found by the scans while the system has too few watches for their folders" {
  in_shop(_ => {
    // It runs out at the top, at a folder that's there at the start, or at one that comes later.
    max_watches = each(0, 1, 2)
    main_host().edit_disk(disk => disk.max_watches = max_watches)
    process = start_watcher()
    save("mill-3/monday/night", flipped)
    wait(3m)
    expect printed_subjects(process) == [flip_subject]
      and process.stderr().count("can't watch") == 1

    main_host().edit_disk(disk => disk.max_watches = none)
    wait(1m)
    save("mill-3/monday/day", swapped)
    wait(11s)
    expect printed_subjects(process) == [flip_subject, swap_subject]
  })
}
