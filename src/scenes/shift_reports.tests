// What a shift report says, which summaries are left to it, and how it reaches the relay.
import server/scenarios { checkpoint, set_peer, wait, write_file }
import ./shop {
  add_controller, approved, files_in, flip_subject, flipped, in_shop, mailed_subjects, mails,
  own_mails, pass, report_subjects, reports, restart, save, save_at, shifts, start_watcher, swapped,
  values,
}

with scenarios

pub const first_report = """
  Shift report 2027-01-07 06:15: 1 new, 1 silent

  lathe-1: SILENT
    Standing: nothing compared yet

  mill-3:
    mill-3/a, saved 2027-01-07 06:00:00 UTC: 1 beyond tolerance
      New, beyond tolerance: T1 L: saved 100400, baseline 100000, off by +400
    Standing: 1 beyond tolerance

  """

const second_report = """
  Shift report 2027-01-07 14:15: 1 new

  lathe-1:
    lathe-1/a, saved 2027-01-07 14:00:00 UTC: all offsets within tolerance
    Standing: all offsets within tolerance

  mill-3:
    mill-3/b, saved 2027-01-07 14:00:00 UTC: 2 beyond tolerance
      New, beyond tolerance: T2 L: saved 149700, baseline 150000, off by -300
    Standing: 2 beyond tolerance

  """

const third_report = """
  Shift report 2027-01-07 22:15: 3 new, 3 cleared, 1 silent

  lathe-1: SILENT
    Standing: all offsets within tolerance

  mill-3:
    mill-3/c, saved 2027-01-07 15:00:00 UTC: 1 probable sign flip, 3 beyond tolerance
      New, probable sign flip: G54 X: saved 125400, baseline -125400
      New, beyond tolerance: G54 X: saved 125400, baseline -125400, off by +250800
    mill-3/d, saved 2027-01-07 22:00:00 UTC: 1 beyond tolerance
      New, beyond tolerance: T2 L: saved 149701, baseline 150000, off by -299
      Cleared, probable sign flip: G54 X
      Cleared, beyond tolerance: G54 X
      Cleared, beyond tolerance: T1 L
    Standing: 1 beyond tolerance

  """

const fifth_report = """
  Shift report 2027-01-08 14:15: 1 flipped or swapped, 2 silent

  lathe-1: SILENT
    Standing: 1 probable swap, 2 beyond tolerance
      Still, probable swap: G54 X and Y: saved 88250 and -125400, baseline -125400 and 88250

  mill-3: SILENT
    Standing: 1 beyond tolerance

  """

pub fn save_first_shift() { save_at("06:00", "mill-3/a", values("T1=100400")) }

pub fn save_second_shift() {
  save_at("14:00", "lathe-1/a", approved)
  save_at("14:00", "mill-3/b", values("T1=100400 T2=149700"))
}

test "each shift's report says what changed and who was silent" {
  in_shop(since => {
    add_controller("lathe-1")
    var process = start_watcher(shifts)
    save_first_shift()
    expect process.stdout().starts_with("mill-3: 1 beyond tolerance\n")
      and mailed_subjects(since) == []
    pass("06:15")
    expect reports(since) == [first_report] and process.stdout().contains(first_report)

    save_second_shift()
    pass("14:15")
    expect reports(since) == [first_report, second_report] and own_mails(since) == []

    save_at("15:00", "mill-3/c", values("T1=100400 T2=149700 X=125400"))
    expect own_mails(since) == ["mill-3: 1 probable sign flip, 3 beyond tolerance"]
    save_at("22:00", "mill-3/d", values("T2=149701"))
    expect own_mails(since)[1..] == ["mill-3: 1 beyond tolerance"]
    save("lathe-1/x", approved.replace("%END\n", ""))
    wait(15s)
    pass("22:15")
    expect reports(since)[2..] == [third_report]

    save_at("06:00", "lathe-1/b", swapped, "2027-01-08")
    save_at("06:05", "lathe-1/c", values("T1=abc"), "2027-01-08")
    expect own_mails(since)[2..]
      == ["lathe-1: 1 probable swap, 2 beyond tolerance", "lathe-1: offsets NOT CHECKED"]
    pass("06:15", "2027-01-08")
    expect report_subjects(since)[3..]
      == ["2027-01-08 06:15: 1 flipped or swapped, 3 new, 1 not checked, 1 silent"]
    expect reports(since)[3]
      .contains("lathe-1/c, saved 2027-01-08 06:05:00 UTC: offsets NOT CHECKED\n")

    pass("10:00", "2027-01-08")
    restart(edit process, shifts)
    wait(20s)
    pass("14:15", "2027-01-08")
    expect reports(since)[4..] == [fifth_report] and own_mails(since).size == 4
  })
}

test "a report lists each controller that has a baseline or a folder, and nothing else" {
  in_shop(since => {
    add_controller("lathe-1")
    _ = start_watcher(shifts)
    strays = [
      "approved/README", "approved/.mill-3.txt", "approved/old.txt/a", "share/notes",
      "share/.trash/a",
    ]
    for path in strays { write_file(path, "") }
    save("drill/.keep", "")
    pass("06:15")
    expect reports(since)[0].lines().filter(line => line.ends_with("SILENT"))
      == ["drill: SILENT", "lathe-1: SILENT", "mill-3: SILENT"]
  })
}

test "only the next summary after an alarm is mailed, whichever way the watcher then ran" {
  in_shop(since => {
    add_controller("lathe-1")
    var process = start_watcher(each(shifts, ""))
    save_at("05:10", "mill-3/a", each(flipped, swapped, values("T1=abc")))
    for name in ["lathe-1/a", "mill-3/b", "mill-3/c"] {
      restart(edit process, shifts)
      save_at("05:20", name, values("T1=100400"))
    }

    wait(20s)
    expect own_mails(since)[1..] == ["mill-3: 1 beyond tolerance"]
    expect mails(since)[1].body.starts_with("Backup: mill-3/b")
    expect files_in("state/kept").size == 2
  })
}

test "reports outlast a relay that's down and a kill, and arrive in order" {
  in_shop(since => {
    add_controller("lathe-1")
    var process = start_watcher(shifts)
    set_peer("relay", :down)
    save_first_shift()
    pass("06:15")
    pass("10:00")
    restart(edit process, shifts)
    save_second_shift()
    pass("14:15")
    pass("15:00")
    set_peer("relay", :ok)
    wait(2m)
    expect reports(since) == [first_report, second_report]
    expect Set.of(mails(since).map(mail => mail.header("message-id"))).size == 2
  })
}

test "a report and an alarm don't wait for each other, though the relay has stalled on the first" {
  in_shop(_ => {
    _ = start_watcher(shifts)
    set_peer("relay", :stall)
    is_report_first = each(true, false)
    if is_report_first { pass("06:15") } else { save_at("06:14", "mill-3/a", flipped) }

    since = checkpoint()
    set_peer("relay", :ok)
    if is_report_first { save_at("06:16", "mill-3/a", flipped) } else { pass("06:15") }
    expect mails(since).size == 1 and reports(since).is_empty() == is_report_first
    expect files_in("state/outbox").size == 1
  })
}

test "many reports that have waited for the relay arrive in order" {
  in_shop(since => {
    add_controller("lathe-1")
    var process = start_watcher(shifts), expected = List<Text>()
    set_peer("relay", :down)
    for day in 7..11 {
      for clock in ["06:15", "14:15", "22:15"] {
        pass(clock, "2027-01-{day.zero_pad(2)}")
        expected.push("2027-01-{day.zero_pad(2)} {clock}: 2 silent")
      }

      restart(edit process, shifts)
    }

    set_peer("relay", :ok)
    wait(20s)
    expect report_subjects(since) == expected
  })
}

test "whatever fails around a report, each summary is in one, and a flip has its own mail" {
  in_shop(since => {
    add_controller("lathe-1")
    first = start_watcher(shifts)
    save_first_shift()
    first.signal(:kill)
    save("lathe-1/a", flipped)
    pass("06:20")
    simulate(() => {
      process = start_watcher(shifts)
      wait(15s)
      process.signal(:kill)
    })

    // This run makes a last report of what's left.
    _ = start_watcher()
    wait(15s)

    // A mail may arrive twice, but only with the same Message-ID and text.
    copies = mails(since).group_by(mail => mail.header("message-id")).values()
    expect copies.all(same => same.all(mail => mail.body == same[0].body))
    bodies = copies.map(same => copy same[0].body).join("")
    expect bodies.count("mill-3/a, saved") == 1 and bodies.count("New, beyond tolerance: T1 L") == 1
    expect bodies.count("New, probable sign flip") <= 1
    expect own_mails(since).has("lathe-1: 1 probable sign flip, 1 beyond tolerance")
  })
}

test "a backup with only its trailer clears a flip, and its missing values then stand" {
  in_shop(since => {
    write_file("approved/mill-3.txt", "G54 X=-125400 Y=88250\n%END\n")
    _ = start_watcher(shifts)
    save_at("05:30", "mill-3/a", "G54 X=125400 Y=88250\n%END\n")
    save_at("06:00", "mill-3/b", "%END\n")
    pass("06:15")
    expect mailed_subjects(since)
      == [flip_subject, "mill-3: 2 missing", "Shift report 2027-01-07 06:15: 4 new, 2 cleared"]
    expect reports(since)[0].contains("Standing: 2 missing\n")
  })
}
