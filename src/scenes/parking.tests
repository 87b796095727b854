// What --parked leaves out of the reports.
import server/scenarios { set_peer, wait }
import ./shop {
  add_controller, covered_names, flipped, in_shop, mails, own_mails, parking, pass, rename,
  report_subjects, reports, restart, save_at, set_clock, shifts, start_watcher, values,
}

with scenarios

const parked_report = """
  Shift report 2027-01-07 06:15: 1 new

  mill-3:
    mill-3/a, saved 2027-01-07 06:00:00 UTC: 1 beyond tolerance
      New, beyond tolerance: T1 L: saved 100400, baseline 100000, off by +400
    Standing: 1 beyond tolerance

  Parked: lathe-1, mill-7

  """

test "parked controllers are only named in the last line, and a working one is still silent" {
  in_shop(since => {
    for name in ["lathe-1", "mill-7"] { add_controller(name) }
    process = start_watcher(parking("mill-7,lathe-1"))
    save_at("06:00", "mill-3/a", values("T1=100400"))
    pass("06:15")
    expect reports(since) == [parked_report] and process.stdout().contains(parked_report)

    pass("14:15")
    expect reports(since)[1] == """
      Shift report 2027-01-07 14:15: 1 silent

      mill-3: SILENT
        Standing: 1 beyond tolerance

      Parked: lathe-1, mill-7

      """
  })
}

test "a flip isn't counted while its controller is parked, and still stands afterwards" {
  in_shop(since => {
    for name in ["lathe-1", "mill-7"] { add_controller(name) }
    var process = start_watcher(shifts)
    save_at("06:00", "lathe-1/a", flipped)
    expect own_mails(since) == ["lathe-1: 1 probable sign flip, 1 beyond tolerance"]
    pass("06:15")
    expect report_subjects(since) == ["2027-01-07 06:15: 1 flipped or swapped, 2 new, 2 silent"]
    expect not reports(since)[0].contains("Parked")

    pass("10:00")
    restart(edit process, parking("lathe-1"))
    wait(20s)
    pass("14:15")
    expect reports(since)[1] == """
      Shift report 2027-01-07 14:15: 2 silent

      mill-3: SILENT
        Standing: nothing compared yet

      mill-7: SILENT
        Standing: nothing compared yet

      Parked: lathe-1

      """

    pass("15:00")
    restart(edit process, shifts)
    wait(20s)

    // The next report may only know of it from the one in which it was parked.
    are_folders_gone = each(false, true)
    if are_folders_gone {
      for folder in ["share", "approved"] { rename("./{folder}", "./{folder}.away") }
    }

    pass("22:15")
    wait(10s)
    warning = if are_folders_gone { "CHECK THE FOLDERS, " } else { "" }
    expect report_subjects(since)[2] == "2027-01-07 22:15: {warning}1 flipped or swapped, 3 silent"
    expect not reports(since)[2].contains("Parked")
    expect reports(since)[2].split_text("\n\n").first_where(part => part.contains("SILENT")) == """
      lathe-1: SILENT
        Standing: 1 probable sign flip, 1 beyond tolerance
          Still, probable sign flip: G54 X: saved 125400, baseline -125400
      """
  })
}

test "a report goes even if every controller is parked" {
  in_shop(since => {
    for name in ["lathe-1", "mill-7"] { add_controller(name) }
    _ = start_watcher(parking("mill-3,mill-7,lathe-1"))
    pass("06:15")
    expect reports(since)
      == ["Shift report 2027-01-07 06:15: nothing new\n\nParked: lathe-1, mill-3, mill-7\n"]
  })
}

test "a parked name's case matters, and it needn't be a controller's" {
  in_shop(since => {
    for name in ["lathe-1", "mill-7"] { add_controller(name) }
    _ = start_watcher(parking("Lathe-1"))
    pass("06:15")
    expect report_subjects(since) == ["2027-01-07 06:15: 3 silent"]
    expect reports(since)[0].ends_with("\n\nParked: Lathe-1\n")
  })
}

test "a report that's waiting for the relay keeps the parked list that it was made with" {
  in_shop(since => {
    for name in ["lathe-1", "mill-7"] { add_controller(name) }
    var process = start_watcher(parking("mill-7,lathe-1"))
    pass("05:30")
    set_peer("relay", :down)
    save_at("06:00", "mill-3/a", values("T1=100400"))
    pass("06:15")
    pass("10:00")
    restart(edit process, shifts)
    pass("11:00")
    expect mails(since).is_empty()
    set_peer("relay", :ok)
    wait(2m)
    expect reports(since) == [parked_report]
  })
}

test "without --report-at, parking only affects the last report" {
  in_shop(since => {
    for name in ["lathe-1", "mill-7"] { add_controller(name) }
    var process = start_watcher(shifts)
    save_at("06:00", "mill-3/a", values("T1=100400"))
    set_clock("06:10:00")
    restart(edit process, "--parked lathe-1,mill-7")
    save_at("07:00", "lathe-1/a", values("T1=100400"))
    pass("14:15")
    expect reports(since) == [parked_report.replace("06:15", "06:10")]
    expect own_mails(since) == ["lathe-1: 1 beyond tolerance"]
  })
}

test "the shift lead hears of a parked controller's drift, in one report" {
  in_shop(since => {
    for name in ["lathe-1", "mill-7"] { add_controller(name) }
    option = parking("mill-3,mill-7,lathe-1")
    var process = start_watcher(each(option, shifts))
    save_at("06:00", "mill-3/a", values("T1=100400"))
    is_last = each(false, true)
    restart(edit process, if is_last { option.replace(shifts, "") } else { option })
    wait(20s)
    pass("06:15")
    pass("14:15")
    expected = parked_report.replace("-1, ", "-1, mill-3, ")
    expect reports(since)[0] == expected.replace("06:15", if is_last { "06:00" } else { "06:15" })
    expect covered_names(since) == ["mill-3/a"] and own_mails(since) == []
  })
}

test "the subject counts a parked controller's new drift" {
  in_shop(since => {
    _ = start_watcher(parking("mill-3"))
    save_at("06:00", "mill-3/a", values("X=-125000"))
    for clock in ["06:15", "14:15"] { pass(clock) }
    expect own_mails(since) == [] and reports(since)[0] == """
      Shift report 2027-01-07 06:15: 1 new

      mill-3:
        mill-3/a, saved 2027-01-07 06:00:00 UTC: 1 beyond tolerance
          New, beyond tolerance: G54 X: saved -125000, baseline -125400, off by +400
        Standing: 1 beyond tolerance

      Parked: mill-3

      """
    expect reports(since)[1..] == ["Shift report 2027-01-07 14:15: nothing new\n\nParked: mill-3\n"]
  })
}

test "a second --parked replaces the first" {
  in_shop(since => {
    _ = start_watcher("{parking("mill-3")} --parked saw")
    pass("06:15")
    expect mails(since).size == 1 and reports(since)[0] == """
      Shift report 2027-01-07 06:15: 1 silent

      mill-3: SILENT
        Standing: nothing compared yet

      Parked: saw

      """
  })
}
