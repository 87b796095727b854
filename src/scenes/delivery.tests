// Each summary reaches the relay, whatever fails on the way.
import server/scenarios {
  PeerResponse, checkpoint, power_loss, read_file, set_certificate_problem, set_peer, wait,
  wait_for,
}
import ./shop {
  approved, chmod, clean_subject, files_in, flip_subject, flipped, in_shop, mailed_subjects, mails,
  message_ids, older, save, start_watcher, swap_subject, swapped,
}

with scenarios

test "the shift lead is mailed each summary once" {
  in_shop(since => {
    first = start_watcher()
    save("mill-3/night", flipped)
    wait(15s)
    expect mailed_subjects(since) == [flip_subject]
    expect mails(since)[0].body.contains("G54 X: saved 125400, baseline -125400")

    first.signal(:term)
    expect first.wait_for_exit(1s) == 143
    _ = start_watcher()
    wait(3m)
    expect since.outgoing_calls("MAIL").size == 1
  })
}

test "a summary outlasts a relay that's down, a power loss and its own backup" {
  in_shop(since => {
    _ = start_watcher()
    set_peer("relay", :down)
    save("mill-3/latest", flipped)
    wait(20s)
    save("mill-3/latest", approved)
    wait(20s)
    power_loss()

    set_peer("relay", :ok)
    _ = start_watcher()
    wait(15s)
    expect mailed_subjects(since) == [flip_subject, clean_subject]
  })
}

test "a signal in the middle of a mail doesn't send it twice" {
  in_shop(since => {
    first = start_watcher()
    set_peer("relay", :slow(8s))
    save("mill-3/night", flipped)
    wait(14s)
    first.signal(:term)
    expect first.wait_for_exit(1s) is none and first.wait_for_exit(14s) == 143
    _ = start_watcher()
    wait(1m)
    expect mailed_subjects(since) == [flip_subject]
  })
}

test "a signal gives a stalled mail 15 seconds, and the next run sends it" {
  in_shop(_ => {
    first = start_watcher()
    set_peer("relay", :stall)
    save("mill-3/night", flipped)
    wait(14s)
    first.signal(:term)
    expect first.wait_for_exit(14s) is none and first.wait_for_exit(2s) == 143

    since = checkpoint()
    set_peer("relay", :ok)
    _ = start_watcher()
    wait(5s)
    expect mailed_subjects(since) == [flip_subject]
  })
}

test "nothing is sent to a relay whose certificate isn't trusted" {
  in_shop(since => {
    process = start_watcher()
    set_certificate_problem("relay", :wrong_host)
    save("mill-3/night", flipped)
    wait(15s)
    expect mails(since).is_empty() and process.stderr().contains("TLS failed")
  })
}

test "a mail that fails is tried again, less and less often" {
  in_shop(since => {
    process = start_watcher()
    set_peer("relay", :down)
    save("mill-3/night", flipped)
    wait(3m)
    expect process.stderr().count("stays in the outbox") == 5

    set_peer("relay", :ok)
    wait(3m)
    expect mailed_subjects(since) == [flip_subject]
  })
}

test "the delay between tries of a mail doubles from 10 seconds, and then stays at 5 minutes" {
  in_shop(since => {
    process = start_watcher()
    set_peer("relay", :down)
    save("mill-3/night", flipped)
    wait_for(15s, () => process.stderr().contains("stays in the outbox"))

    // The outbox is looked at every 2 seconds. 70 doublings would overflow any number.
    var delays: List<Duration> = [10s, 20s, 40s, 80s, 160s]
    delays.grow_by(70, 5m)
    for earlier, delay in delays {
      wait(delay - 1s)
      expect process.stderr().count("stays in the outbox") == earlier + 1
      wait_for(3s, () => process.stderr().count("stays in the outbox") == earlier + 2)
    }

    set_peer("relay", :ok)
    wait(5m + 3s)
    expect mailed_subjects(since) == [flip_subject]
  })
}

test "a mail gets through after a relay has refused it, hung up or stalled" {
  in_shop(_ => {
    _ = start_watcher()
    set_peer("relay", each(PeerResponse.status(451), :status(554), :status(552), :drop, :stall))
    save("mill-3/night", flipped)
    wait(1m)
    expect files_in("state/outbox").size == 1

    since = checkpoint()
    set_peer("relay", :ok)
    for _ in 0..2 { wait(6m) }
    expect mailed_subjects(since) == [flip_subject] and files_in("state/outbox").is_empty()
  })
}

test "a mail that can't be moved to sent/ isn't sent again" {
  in_shop(since => {
    _ = start_watcher()
    chmod("state/sent", 0o500)
    save("mill-3/night", flipped)
    wait(1m)
    expect files_in("state/outbox").size == 1

    chmod("state/sent", 0o700)
    wait(1m)
    expect files_in("state/outbox").is_empty() and mailed_subjects(since) == [flip_subject]
  })
}

test "whatever fails, each backup is mailed, any copy has the same id, and the baseline is intact" {
  in_shop(since => {
    save("mill-3/day", flipped)
    save("mill-3/night", swapped)
    save("mill-3/half", "G54 X=1")
    simulate(() => {
      process = start_watcher()
      wait(15s)
      process.signal(:kill)
    })

    _ = start_watcher()
    wait(15s)

    // A fault can put off the check of day until after night's, and it's then an older backup.
    for name in ["day", "night"] {
      copies = mails(since).filter(mail => mail.body.starts_with("Backup: mill-3/{name}"))
      expect Set.of(copies.map(mail => mail.header("message-id"))).size == 1
      subject = copies[0].header("subject")
      expect if name == "day" {
        subject == flip_subject or subject == older(flip_subject)
      } else {
        subject == swap_subject
      }
    }

    expect message_ids(since).size == 2
    expect files_in("approved") == ["mill-3.txt"] and read_file("approved/mill-3.txt") == approved
  })
}
