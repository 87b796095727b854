// State folders that earlier releases wrote.
import server/scenarios { checkpoint, remove_file, wait, write_file }
import ./shift_reports { first_report, save_first_shift }
import ./shop {
  add_controller, approved, clean_subject, files_in, flip_subject, flipped, in_shop,
  mailed_subjects, mails, message_ids, no_clock, older, own_mails, pass, printed_subjects, rename,
  reports, restart, run_until_killed, save_dated, shifts, start_watcher, unchecked_subject,
}

with scenarios

// The names that the first release gave to the summaries of backups dated 1980-01-01.
pub const old_clean_day = "7fe2ad44c48827ddf3d091be1406c557ecd73a54"
const old_clean_night = "40006a5cb939c52593b14a913272898db0ec12bf"
pub const old_flipped_night = "83d4c7aa399ee6fb10570ddd3b3e96e6713bcab6"
const old_unchecked_night = "fdae543fd12351a235d9398719b9f364d2f6bcd7"

pub fn leave_old_summary(path: Str, name: Str, subject: Str) {
  write_file("state/{path}", "{subject}\n\nBackup: mill-3/{name}\nSaved: 1980-01-01 00:00:00 UTC\n")
  wait(1s)
}

test "an old state folder's waiting mail is sent, and nothing that it records is mailed again" {
  in_shop(since => {
    save_dated("mill-3/day", approved)
    save_dated("mill-3/night", flipped)
    leave_old_summary("sent/{old_clean_day}", "day", clean_subject)
    if each(true, false) { write_file("state/sent/{old_clean_day}", "") }
    leave_old_summary("outbox/{old_flipped_night}", "night", flip_subject)
    var process = start_watcher()
    wait(3m)
    restart(edit process)
    wait(3m)
    expect mailed_subjects(since) == [flip_subject]
    expect mails(since)[0].header("message-id").contains("<{old_flipped_night}@")
  })
}

test "only an old state folder's last summary under a name makes a backup a repeat" {
  in_shop(since => {
    leave_old_summary("sent/{old_flipped_night}", "night", flip_subject)
    leave_old_summary("sent/{old_clean_night}", "night", clean_subject)
    save_dated("mill-3/night", approved)
    var process = start_watcher()
    wait(15s)
    expect mails(since).is_empty()

    if each(true, false) { restart(edit process) }
    for contents in [flipped, approved] {
      save_dated("mill-3/night", contents)
      wait(15s)
    }

    expect mailed_subjects(since) == [flip_subject, clean_subject]
    expect not message_ids(since).any(id => id.contains("<{old_flipped_night}@"))
  })
}

test "a backup that an old state folder has as not checked is only mailed once it's compared" {
  in_shop(since => {
    remove_file("approved/mill-3.txt")
    leave_old_summary("sent/{old_unchecked_night}", "night", unchecked_subject)
    save_dated("mill-3/night", flipped)
    _ = start_watcher()
    wait(3m)
    expect mails(since).is_empty()

    // The old name doesn't depend on the contents, so it fits this backup too.
    is_saved_over = each(false, true)
    if is_saved_over {
      save_dated("mill-3/night", flipped.replace("125400", "125401"))
    }

    wait(3m)
    expect mails(since).size == if is_saved_over { 1 } else { 0 }

    write_file("approved/mill-3.txt", approved)
    wait(3m)
    expect mailed_subjects(since).last() == flip_subject
  })
}

// Gives the summaries the names that they had before there were current backups.
fn remove_marks() {
  for id in files_in("state/sent") {
    unmarked = id.cut_text(".current").0
    rename("state/sent/{id}", "state/sent/{unmarked}")
  }
}

test "a state folder with no current backups mails nothing again, and has one from the next on" {
  in_shop(_ => {
    save_dated("mill-3/mon", approved)
    save_dated("mill-3/tue", flipped, no_clock + 24h)
    run_until_killed()
    remove_marks()
    since = checkpoint()
    _ = start_watcher()
    wait(3m)
    for (name, day) in [("wed", 2), ("sun", -1)] {
      save_dated("mill-3/{name}", approved, no_clock + 24h * day)
      wait(15s)
    }

    expect mailed_subjects(since) == [clean_subject, older(clean_subject)]
  })
}

test "with no current backup, a save is no repeat after another name's comparison of the same date" {
  in_shop(_ => {
    (night, date) = each((approved, no_clock), (approved, no_clock + 1s), ("?\n%END\n", no_clock))
    save_dated("mill-3/day", flipped)
    save_dated("mill-3/night", night, date)
    run_until_killed()
    remove_marks()
    process = start_watcher()
    wait(15s)
    for (name, contents, its_date) in [("night", night, date), ("day", flipped, no_clock)] {
      save_dated("mill-3/{name}", contents, its_date)
      wait(15s)
    }

    expected: List<Text> = if night == approved and date == no_clock { [flip_subject] } else { [] }
    expect printed_subjects(process) == expected
  })
}

test "the first release's last summary counts as the one before" {
  in_shop(since => {
    add_controller("lathe-1")
    was_flip = each(false, true)
    for at, is_flip in [not was_flip, was_flip] {
      verdict = if is_flip { "1 probable sign flip" } else { "all offsets within tolerance" }
      heading = "Backup: mill-3/{at}\nSaved: 1980-01-01 00:00:00 UTC\n"
      write_file("state/sent/{"{9 - at}".repeat(40)}", "mill-3: {verdict}\n\n{heading}")
      wait(1s)
    }

    _ = start_watcher(shifts)
    save_first_shift()
    pass("06:15")
    expect own_mails(since).size == Int(was_flip) and reports(since) == [first_report]
  })
}
