// What a backup is compared with, and what its summary says.
import file_details
import server/scenarios { OutgoingCall, main_host, remove_file, start_command, wait, write_file }
import ./shop {
  approved, arguments, flip_subject, flipped, in_shop, mailed_subjects, mails, printed_subjects,
  save, shifts, start_watcher, swapped, unchecked_subject,
}

with scenarios

// The lines of a mail that follow the backup's name and date.
fn details(mail: OutgoingCall) -> List<Text> {
  mail.body.lines()[2..].filter(line => not line.is_empty()).map(line => copy line)
}

test "the mail has the edge of each rule exactly where --tolerance puts it" {
  in_shop(since => {
    edge = each(0, 1, 9, 10, 11, 250, 70_000, 5_000_000_000)
    (past, x, y) = (edge + 1, 100 * (edge + 1), 300 * (edge + 1))
    names = ["IN", "OUT", "FLIP", "NOFLIP", "SWAP", "NOSWAP"]
    write_file("approved/mill-3.txt", names.map(name => "{name} X={x} Y={y}\n").join("") + "%END\n")
    write_file(
      "share/mill-3/night",
      """
        IN X={x + edge} Y={y - edge}
        OUT X={x + past} Y={y - past}
        FLIP X={edge - x} Y={-edge - y}
        NOFLIP X={past - x} Y={-past - y}
        SWAP X={y + edge} Y={x - edge}
        NOSWAP X={y + past} Y={x}
        %END
        """,
    )
    _ = start_command(arguments(tolerance: edge))
    wait(15s)

    expect mailed_subjects(since)
      == ["mill-3: 2 probable sign flips, 1 probable swap, 10 beyond tolerance"]
    expect details(mails(since)[0]) == [
      "Tolerance: {edge} (all values are in micrometres)",
      "Probable sign flips:",
      "  FLIP X: saved {edge - x}, baseline {x}",
      "  FLIP Y: saved {-edge - y}, baseline {y}",
      "Probable swaps:",
      "  SWAP X and Y: saved {y + edge} and {x - edge}, baseline {x} and {y}",
      "Beyond tolerance:",
      "  OUT X: saved {x + past}, baseline {x}, off by +{past}",
      "  OUT Y: saved {y - past}, baseline {y}, off by -{past}",
      "  FLIP X: saved {edge - x}, baseline {x}, off by -{2 * x - edge}",
      "  FLIP Y: saved {-edge - y}, baseline {y}, off by -{2 * y + edge}",
      "  NOFLIP X: saved {past - x}, baseline {x}, off by -{2 * x - past}",
      "  NOFLIP Y: saved {-past - y}, baseline {y}, off by -{2 * y + past}",
      "  SWAP X: saved {y + edge}, baseline {x}, off by +{y + edge - x}",
      "  SWAP Y: saved {x - edge}, baseline {y}, off by -{y + edge - x}",
      "  NOSWAP X: saved {y + past}, baseline {x}, off by +{y + past - x}",
      "  NOSWAP Y: saved {x}, baseline {y}, off by -{y - x}",
    ]
  })
}

test "the mail lists every finding, however many there are of a kind" {
  in_shop(since => {
    var baseline = "", backup = ""
    for tool in 0..120 {
      baseline.add("T{tool} A=100 B=200 C=300 D=400\n")
      backup.add("T{tool} A=200 B=100 C=-300 E=500\n")
    }

    write_file("approved/mill-3.txt", "{baseline}%END\n")
    save("mill-3/night", "{backup}%END\n")
    _ = start_watcher()
    wait(15s)

    var expected: List<Text> = ["Tolerance: 10 (all values are in micrometres)"]
    sections: List<(Str, List<Str>)> = [
      ("Probable sign flips:", ["C: saved -300, baseline 300"]),
      ("Probable swaps:", ["A and B: saved 200 and 100, baseline 100 and 200"]),
      (
        "Beyond tolerance:",
        [
          "A: saved 200, baseline 100, off by +100",
          "B: saved 100, baseline 200, off by -100",
          "C: saved -300, baseline 300, off by -600",
        ],
      ),
      ("Missing from the backup:", ["D: baseline 400"]),
      ("Not in the baseline:", ["E: saved 500"]),
    ]
    for (heading, lines) in sections {
      expected.push(heading)
      for tool in 0..120 { expected.append(lines.map(line => "  T{tool} {line}")) }
    }

    expect details(mails(since)[0]) == expected
    expect mailed_subjects(since) == [
      "mill-3: 120 probable sign flips, 120 probable swaps, 360 beyond tolerance, "
        + "120 missing, 120 not in the baseline",
    ]
  })
}

test "controllers that save at the same time are each compared with their own baseline" {
  in_shop(since => {
    write_file("approved/lathe.txt", flipped)
    write_file("approved/mill-2.txt", swapped)
    _ = start_watcher()
    for folder in ["lathe/mill-3", "mill-3", "mill-2"] { save("{folder}/night", flipped) }
    wait(90s)
    expect mailed_subjects(since).sorted()
      == ["lathe: all offsets within tolerance", "mill-2: 2 beyond tolerance", flip_subject]
  })
}

test "a damaged backup is summarized as not checked" {
  in_shop(_ => {
    process = start_watcher()
    save("mill-3/night", "G54 X=12.5\n%END\n")
    wait(3m)
    expect printed_subjects(process) == [unchecked_subject]
    expect process.stdout().contains("it's damaged (line 1: a value isn't a whole number")
  })
}

test "a backup or a baseline of 16 MiB is used, and a larger one is NOT CHECKED" {
  in_shop(_ => {
    (path, contents) = each(("share/mill-3/night", flipped), ("approved/mill-3.txt", approved))
    excess = each(0, 1)
    save("mill-3/night", flipped)
    write_file(path, contents + " ".repeat((16 << 20) + excess - contents.size))
    process = start_watcher()
    wait(90s)
    expect printed_subjects(process) == [if excess == 0 { flip_subject } else { unchecked_subject }]
    expect process.stdout().contains("too large") == (excess > 0)
  })
}

test "a baseline can be a link, unless that leads out of the watcher's folders" {
  in_shop(since => {
    is_inside = each(true, false)
    write_file(if is_inside { "approved/rev/3" } else { "archive/3" }, approved)
    remove_file("approved/mill-3.txt")
    target: Path = if is_inside { "rev/3" } else { "../archive/3" }
    main_host().run_function(() => file_details.make_symlink(target, "approved/mill-3.txt"))
    _ = start_watcher(shifts)
    save("mill-3/a", flipped)
    wait(3m)
    if is_inside {
      expect mailed_subjects(since) == [flip_subject]
    } else {
      expect mailed_subjects(since) == [unchecked_subject]
      reason = "the baseline mill-3.txt can't be read (access is denied)"
      expect details(mails(since)[0]) == ["This backup wasn't checked, because {reason}."]
    }
  })
}
