// What stops the watcher from starting.
import server/scenarios { run_command }
import ./shop { arguments, files_in, in_shop, rename, shifts, start_watcher }

with scenarios

test "a wrong option or folder stops the start" {
  in_shop(_ => {
    expect run_command(arguments(tolerance: -1)).exit_code == 2
    expect run_command("{arguments()} --settle 0s").exit_code == 2
    expect run_command(arguments().replace("lead@", "lead")).exit_code == 2
    ended = run_command(arguments().replace(each("share", "approved"), "typo"))
    expect ended.exit_code == 1 and ended.stderr.contains("no such file or folder")
  })
}

test "a sender that no mail could come from stops the start" {
  in_shop(_ => {
    sender = each("cnc", "cnc@shop_floor.example", "cnc@{"a".repeat(64)}.example")
    ended = run_command(arguments().replace("cnc@shop.example", sender))
    expect ended.exit_code == 2 and ended.stderr.contains("--from")
  })
}

test "a wrong time or an unknown zone stops the start" {
  in_shop(_ => {
    ended = run_command(arguments("--report-at {each("24:00", "6", "06:15,06:15")}"))
    expect ended.exit_code == 2 and ended.stderr.contains("--report-at")
    lost = run_command("TZ=Nowhere/Else {arguments(shifts)}")
    expect lost.exit_code == 1 and lost.stderr.contains("Nowhere/Else")
  })
}

test "an empty or repeated parked name stops the start" {
  in_shop(_ => {
    names = each(`""`, "lathe-1,", ",lathe-1", "mill-7,mill-7", "mill-7,lathe-1,mill-7")
    ended = run_command(arguments("{each(shifts, "")} --parked {names}"))
    expect ended.exit_code == 2 and ended.stderr.contains("empty or repeated name")
  })
}

test "a mistyped folder still stops the first start with --report-at, each time" {
  in_shop(_ => {
    mistyped = arguments(shifts).replace(each("share", "approved"), "typo")
    for _ in 0..2 { expect run_command(mistyped).exit_code == 1 }
  })
}

test "a second watcher can't share the state folder" {
  in_shop(_ => {
    _ = start_watcher()
    second = run_command(arguments())
    expect second.exit_code == 1 and second.stderr.contains("another watcher")
  })
}

test "the state folder can't be in the baselines or the backups, or hold them" {
  in_shop(_ => {
    state = each("approved", "approved/state", "share/state", ".")
    ended = run_command(arguments().replace("--state state", "--state {state}"))
    expect ended.exit_code == 1 and ended.stderr.contains("has to be outside")
    expect files_in("approved") == ["mill-3.txt"]
  })
}

test "the state folder can't be in the baselines, even once the reports have begun" {
  in_shop(_ => {
    start_watcher(shifts).signal(:kill)
    rename("state", "approved/state")
    ended = run_command(arguments(shifts).replace("--state state", "--state approved/state"))
    expect ended.exit_code == 1 and ended.stderr.contains("has to be outside")
  })
}
