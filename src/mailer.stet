// The loop that empties the outbox. It runs beside the watcher, so a slow relay delays no check.
import backoff
import system
import tasks
import ./outbox { Outbox }
import ./relay { Relay, TooLarge }

const poll_interval = 2s
const attempt_limit = 15m
const first_retry_delay = 10s
const longest_retry_delay = 5m

data Retry { failures: Int, due: MonotonicTime }

type Mailer {
  outbox: Outbox,
  relay: Relay,
  // Each mail has its own schedule, so one that the relay refuses holds up no other.
  retries: Map<Text, Retry> = Map(),
  // The mails that the relay has accepted, but that a failing disk has kept in the outbox.
  accepted: Set<Text> = Set(),
}

// Runs until the task is canceled, or fails if the outbox can't be listed.
pub fn run(outbox: Outbox, relay: Relay) {
  var mailer = Mailer { outbox, relay }
  while tasks.sleep(poll_interval) is :woke {
    for id in outbox.waiting() {
      if tasks.is_canceled() { return }
      mailer.attempt_if_due(id)
    }
  }
}

fn retry_delay(failures: Int) -> Duration {
  claim result <= 5m

  backoff.delay_after(failures, first_retry_delay, longest_retry_delay)
}

fn Mailer.attempt_if_due(edit self, id: Str) {
  if @retries.get(id) is some(retry) and Clock.monotonic() < retry.due { return }

  // A signal lets the attempt finish, or the next run would send the same mail again.
  tasks.uncanceled(attempt_limit, () => @attempt(id)) catch e {
    failures = (@retries.get(id)?.failures else 0) + 1
    delay = retry_delay(failures)
    @retries[id] = Retry { failures, due: Clock.monotonic() + delay }
    Log.line("summary {id} stays in the outbox for another {delay}: {e}")
    return
  }

  @retries.swap_remove(id)
}

fn Mailer.attempt(edit self, id: Str) {
  claim before Relay.send(_, sent_id, summary) {
    sent_id == id
      and any Outbox.read(_, read_id) returned saved {
        read_id == id
          and (summary == saved or (Relay.send failed TooLarge and summary == saved.shortened(id)))
      }
  }

  if not @accepted.has(id) {
    summary = @outbox.read(id)
    @relay.send(id, summary) catch TooLarge(_) { @relay.send(id, summary.shortened(id)) }
    @accepted.add(id)
    Log.line("mailed {system.unquoted_line(summary.subject)}")
  }

  @outbox.mark_sent(id)
  @accepted.swap_remove(id)
}
