// Reports whose time was missed, and the backups that a report waits for.
import server/scenarios { main_host, remove_file, set_disk_fault, wait, write_file }
import ./shift_reports { first_report, save_first_shift, save_second_shift }
import ./shop {
  add_controller, approved, covered_names, in_shop, mailed_subjects, mails, pass, rename,
  report_subjects, reports, restart, save, save_at, set_clock, shifts, start_watcher, values,
}

with scenarios

test "one report makes up for the times that pass while the watcher is stopped" {
  in_shop(since => {
    add_controller("lathe-1")
    var process = start_watcher(shifts)
    save_first_shift()
    pass("06:10")
    process.signal(:kill)
    save_second_shift()
    pass("15:00")
    process = start_watcher(shifts)
    wait(20s)
    expect mailed_subjects(since) == ["Shift report 2027-01-07 14:15: 2 new"]
    expect covered_names(since) == ["lathe-1/a", "mill-3/a", "mill-3/b"]

    pass("15:30")
    restart(edit process, shifts)
    wait(2m)
    expect mails(since).size == 1
  })
}

test "one report makes up for the times when the disk was full, with the backups that waited" {
  in_shop(since => {
    add_controller("lathe-1")
    _ = start_watcher(shifts)
    save_first_shift()
    set_disk_fault(:full)
    pass("06:15")
    save_second_shift()
    remove_file("share/mill-3/b")
    pass("14:15")
    wait(2m)
    expect mails(since).is_empty()
    set_disk_fault(:ok)
    wait(2m)
    expect mailed_subjects(since) == ["Shift report 2027-01-07 14:15: 2 new"]
    expect covered_names(since) == ["lathe-1/a", "mill-3/a", "mill-3/b"]
  })
}

test "the first start has missed nothing, and the next one has missed what came since" {
  in_shop(since => {
    add_controller("lathe-1")
    pass("06:16")
    var process = start_watcher(shifts)
    wait(2m)
    expect mails(since).is_empty()
    process.signal(:kill)
    pass("07:00", "2027-01-20")
    process = start_watcher(shifts)
    wait(10s)
    expect report_subjects(since) == ["2027-01-20 06:15: 2 silent"]
  })
}

test "a report that was held up waits for the backups in the share, even those not yet noticed" {
  in_shop(since => {
    add_controller("lathe-1")
    _ = start_watcher(shifts)
    wait(20s)
    if each(true, false) {
      save("mill-3/a", approved)
    } else {
      main_host().edit_disk(disk => disk.files["share/mill-3/a"] = approved.bytes)
    }

    set_clock("15:00:00")
    wait(20s)
    expect report_subjects(since) == ["2027-01-07 14:15: 1 silent"]
  })
}

test "a report that's due just after a start waits for the backups in the share" {
  in_shop(since => {
    add_controller("lathe-1")
    save_first_shift()
    set_clock("06:14:55")
    _ = start_watcher(shifts)
    wait(15s)
    expect reports(since) == [first_report]
  })
}

test "a report waits for the backups in a share that has only just come back" {
  in_shop(since => {
    add_controller("lathe-1")
    _ = start_watcher(shifts)
    rename("share", "away")
    wait(each(5s, 50s))
    set_clock("06:00:00.100")
    write_file("away/mill-3/a", values("T1=100400"))
    rename("away", "share")
    set_clock("06:14:48")
    wait(30s)
    expect reports(since) == [first_report]
  })
}

test "a late report waits for a backup's second try, but not for one that keeps growing" {
  in_shop(since => {
    add_controller("lathe-1")
    start_watcher(shifts).signal(:kill)
    save_at("06:00", "drill/a", approved)
    pass("07:00")
    _ = start_watcher(shifts)
    for lines in 0..30 {
      save("mill-3/a", "#\n".repeat(lines) + approved)
      wait(3s)
    }

    expect report_subjects(since) == ["2027-01-07 06:15: 1 not checked, 2 silent"]
  })
}

test "a report that's on time leaves a backup that's still settling to the next" {
  in_shop(since => {
    add_controller("lathe-1")
    _ = start_watcher(shifts)
    wait(20s)
    set_clock("06:14:58")
    save("mill-3/a", approved)
    wait(6s)
    expect report_subjects(since) == ["2027-01-07 06:15: 2 silent"]
    wait(10s)
    pass("14:15")
    expect covered_names(since) == ["mill-3/a"]
  })
}
