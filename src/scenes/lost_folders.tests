// Reports that can't see the shop, and say CHECK THE FOLDERS.
import io
import server/scenarios { main_host, remove_file, wait }
import ./report_model { Values, counts_of }
import ./shop {
  add_controller, approved, chmod, covered_names, flipped, in_shop, mails, parking, pass, rename,
  report_subjects, reports, restart, save, save_at, shifts, start_watcher, values,
}

with scenarios

test "a report says that the share or the baselines can't be listed, and still names a flip" {
  in_shop(since => {
    add_controller("lathe-1")
    var process = start_watcher(shifts)
    save_at("06:00", "mill-3/a", flipped)
    pass("06:15")
    lost: List<Text> = each(["share"], ["approved"], ["share", "approved"])
    is_gone = each(true, false)
    for folder in lost {
      if is_gone { rename("./{folder}", "./{folder}.away") } else { chmod("./{folder}", 0) }
    }

    wait(70s)
    if each(false, true) { restart(edit process, shifts) }
    pass("14:15")
    wait(10s)
    expect report_subjects(since)[1..]
      == ["2027-01-07 14:15: CHECK THE FOLDERS, 1 flipped or swapped, 2 silent"]
    expect reports(since)[1].contains("The share can't be listed") == lost.has("share")
    expect reports(since)[1].contains("The baselines can't be listed") == lost.has("approved")

    // When they're back, the checks go on, and nothing is summarized twice.
    for folder in lost {
      if is_gone { rename("./{folder}.away", "./{folder}") } else { chmod("./{folder}", 0o755) }
    }

    save("mill-3/b", approved)
    wait(80s)
    pass("22:15")
    expect covered_names(since) == ["mill-3/a", "mill-3/b"]
    expect not reports(since)[2].contains("can't be listed")
  })
}

test "a report on a share that can't be listed says so in its subject" {
  in_shop(since => {
    _ = start_watcher(shifts)
    save_at("06:00", "mill-3/a", approved)
    pass("06:10")
    chmod("share", 0)
    pass("06:15")
    expect reports(since) == [
      """
        Shift report 2027-01-07 06:15: CHECK THE FOLDERS

        The share can't be listed (access is denied), so controllers may be left out.

        mill-3:
          mill-3/a, saved 2027-01-07 06:00:00 UTC: all offsets within tolerance
          Standing: all offsets within tolerance

        """,
    ]
  })
}

const empty_shop_report = """
  Shift report 2027-01-07 14:15: CHECK THE FOLDERS, 1 flipped or swapped, 1 silent

  The share and the baselines have no controllers.

  mill-3: SILENT
    Standing: 1 probable sign flip, 1 beyond tolerance
      Still, probable sign flip: G54 X: saved 125400, baseline -125400

  """

test "a report says that the share and the baselines are both empty, and still names a flip" {
  in_shop(since => {
    var process = start_watcher(shifts)
    save_at("06:00", "mill-3/a", flipped)
    for clock in ["06:15", "10:00"] { pass(clock) }
    main_host().run_function(() => io.remove_tree("share/mill-3"))
    remove_file("approved/mill-3.txt")
    if each(false, true) { restart(edit process, shifts) }
    for clock in ["14:15", "22:15"] { pass(clock) }
    expect reports(since)[1..] == [empty_shop_report, empty_shop_report.replace("14:15", "22:15")]
  })
}

type Condition = as_usual | emptied | locked | gone

fn Condition.impose(self, folder: Path) {
  match self {
    :as_usual => {}
    :emptied => main_host().run_function(() => {
      io.remove_tree(folder)
      io.make_folders(folder)
    })
    :locked => chmod(folder, 0)
    :gone => main_host().run_function(() => io.remove_tree(folder))
  }
}

// What a reader would count in a report's text.
fn counted_in(report: Str) -> List<Text> {
  signs: List<(Str, Text)> = [
    ("    Still, ", "flipped or swapped"),
    ("    New, ", "new"),
    ("    Cleared, ", "cleared"),
    (": offsets NOT CHECKED", "not checked"),
    (": SILENT", "silent"),
  ]
  signs.flat_map(((sign, words)) => List.filled(report.count(sign), words))
}

test "a subject counts all that's in the text, and says when the shop can't be seen" (
  earlier: Values,
  saved: Values?,
  is_parked: Bool,
  share: Condition,
  baselines: Condition,
) {
  in_shop(since => {
    _ = start_watcher(if is_parked { parking("mill-3") } else { shifts })
    save_at("06:00", "mill-3/a", values(earlier.changes))
    pass("06:15")
    if saved is some(later) { save_at("14:00", "mill-3/b", values(later.changes)) }
    share.impose("share")
    baselines.impose("approved")
    pass("14:15")
    wait(20s)

    report = reports(since)[1]
    counted = counted_in(report)
    is_blind = [share, baselines].any(folder => folder is :locked | :gone)
      or (share is :emptied and baselines is :emptied)
    expected: Text = match (is_blind, counted.is_empty()) {
      (true, true) => "CHECK THE FOLDERS"
      (true, false) => "CHECK THE FOLDERS, {counts_of(counted)}"
      (false, _) => counts_of(counted)
    }

    expect report_subjects(since)[1..] == ["2027-01-07 14:15: {expected}"]
    expect report.contains("have no controllers") == (share is :emptied and baselines is :emptied)
    expect report.contains("Standing") == (saved is not none or not is_parked)
  })
}

test "a parked name doesn't hide that the folders have been empty from the start" {
  in_shop(since => {
    Condition.emptied.impose("share")
    Condition.emptied.impose("approved")
    _ = start_watcher(parking("mill-3"))
    pass("06:15")
    expect mails(since).size == 1 and reports(since)[0] == """
      Shift report 2027-01-07 06:15: CHECK THE FOLDERS

      The share and the baselines have no controllers.

      Parked: mill-3

      """
  })
}
