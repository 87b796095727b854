// Starting without --report-at, and then with it again.
import server/scenarios { checkpoint, start_command, wait }
import ./shift_reports { first_report, save_first_shift }
import ./shop {
  add_controller, arguments, files_in, flipped, in_shop, mailed_subjects, own_mails, pass,
  report_subjects, reports, restart, save_at, set_clock, shifts, start_watcher, values,
}

with scenarios

test "a start without --report-at sends one last report, and then all is as before" {
  in_shop(since => {
    add_controller("lathe-1")
    var process = start_watcher(shifts)
    save_first_shift()
    set_clock("06:10:00")
    restart(edit process)
    wait(3s)
    expect reports(since) == [first_report.replace("06:15", "06:10")]

    pass("06:15")
    save_at("14:00", "mill-3/b", values("T1=100400 T2=149700"))
    pass("14:15")
    restart(edit process)
    wait(20s)
    expect mailed_subjects(since)[1..] == ["mill-3: 2 beyond tolerance"]
  })
}

test "the last report goes under the local time, or else under UTC" {
  (zone, time) = each(("JST-9", "15:10"), ("Nowhere/Else", "06:10"))
  in_shop(since => {
    add_controller("lathe-1")
    process = start_watcher(shifts)
    save_first_shift()
    set_clock("06:10:00")
    process.signal(:kill)
    _ = start_command("TZ={zone} {arguments()}")
    wait(4s)
    expect report_subjects(since) == ["2027-01-07 {time}: 1 new, 1 silent"]
  })
}

test "reports begin afresh after a run without --report-at, and ignore its summaries" {
  in_shop(since => {
    add_controller("lathe-1")
    var process = start_watcher(shifts)
    save_at("05:30", "mill-3/early", values("T1=100400"))
    save_at("05:30", "lathe-1/early", flipped)
    pass(each("05:40", "06:15"))
    restart(edit process)
    save_at("07:00", "mill-3/between", values("T1=100400"))
    expect reports(since).size == 1 and files_in("state/shift") == []

    later = checkpoint()
    pass("05:00", "2027-01-08")
    restart(edit process, shifts)
    save_at("06:00", "mill-3/a", values("T1=100400"), "2027-01-08")
    pass("06:15", "2027-01-08")
    expect reports(later) == [first_report.replace("01-07", "01-08")] and own_mails(later) == []
  })
}

test "without --report-at, nothing is kept for reports" {
  in_shop(since => {
    add_controller("lathe-1")
    _ = start_watcher()
    save_first_shift()
    pass("06:15")
    expect mailed_subjects(since) == ["mill-3: 1 beyond tolerance"]
    expect files_in("state") == ["held", "lock", "outbox", "sent"]
  })
}
