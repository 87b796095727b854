// The loop that empties the outbox. It runs beside the watcher, so a slow relay delays no check.
import backoff
import error
import io
import system
import tasks
import ./outbox { Lane, Outbox }
import ./relay { Refused, Rejected, Relay }

const poll_interval = 2s
const attempt_limit = 15m
const first_retry_delay = 10s
const longest_retry_delay = 5m

// How long a queue waits for mails that the relay says to try later, before they're overtaken.
const patience = 1m

data Retry {
  due: MonotonicTime,
  failures: Int = 0,
  was_unreadable: Bool = false,
  // If the relay's last word on its text was to try later, when such refusals began in its queue.
  deferred_since: MonotonicTime? = none,
}

// Whether a controller's later mails may go ahead, after a try at an earlier one.
type Turn = go_on | wait_until(MonotonicTime)

type Mailer {
  outbox: Outbox,
  relay: Relay,
  retries: Map<Text, Retry> = Map(),
  // The mails that the relay has accepted, but that a failing disk has kept in the outbox.
  accepted: Set<Text> = Set(),
}

// For main's claim that a summary is only moved to sent/ once the relay has accepted it.
spec fn was_accepted(id: Str, at_entry: Set<Text>) -> Bool {
  at_entry.has(id) or Relay.send(_, id, _) returned _
}

// Runs until the task is canceled, or fails if the outbox can't be listed.
pub fn run(outbox: Outbox, relay: Relay, lane: Lane) {
  var mailer = Mailer { outbox, relay }
  while tasks.sleep(poll_interval) is :woke {
    invariant every id in mailer.accepted { Relay.send(_, id, _) returned _ }

    for _, queue in outbox.queues(lane) { mailer.send_in_order(queue) }
  }
}

fn retry_delay(failures: Int) -> Duration {
  claim result <= 5m

  backoff.delay_after(failures, first_retry_delay, longest_retry_delay)
}

fn Mailer.is_due(self, id: Str) -> Bool {
  retry = @retries.get(id) else return true
  Clock.monotonic() >= retry.due
}

// Tries one controller's mails. Those ahead of one that's due are tried too, due or not, so that a
// mail is never passed on the strength of an old failure.
fn Mailer.send_in_order(edit self, queue: [Text]) {
  claim every known in @accepted { was_accepted(known, old @accepted) }
  claim before Outbox.mark_sent(_, moved) { was_accepted(moved, old @accepted) }

  // They're tried from the front, none is skipped, and none is tried once one has to be waited for.
  claim before Mailer.take_turn(_, id, _, _) {
    queue.get(Mailer.take_turn.calls.size) == id and not Mailer.take_turn returned :wait_until(_)
  }

  last_due = queue.find_last_where(id => @is_due(id)) else return
  deferred_since = queue.filter_map(id => @retries.get(id)?.deferred_since).min()
  var may_move = true
  for at, id in queue[..last_due + 1] {
    invariant every known in @accepted { was_accepted(known, old @accepted) }

    if tasks.is_canceled() { return }
    if @take_turn(id, may_move, deferred_since) is :wait_until(due) {
      for later in queue[at + 1..] { @retries.get_or_insert(later, Retry { due }).due = due }
      return
    }

    // A restart would send this one again, so the later ones have to stay and follow it.
    if @accepted.has(id) { may_move = false }
  }
}

fn Mailer.take_turn(edit self, id: Str, may_move: Bool, deferred_since: MonotonicTime?) -> Turn {
  claim every known in @accepted { was_accepted(known, old @accepted) }
  claim before Outbox.mark_sent(_, moved) { was_accepted(moved, old @accepted) }

  // Trouble with the relay as a whole lets no later mail pass, and nor does a first "try later".
  claim if result is :go_on {
    Mailer.attempt returned _
      or @accepted.has(id)
      or Mailer.attempt failed Rejected
      or Mailer.attempt failed Refused { kind: :too_large, .. }
      or Mailer.attempt failed io.Error
      or (Mailer.attempt failed Refused { kind: :deferred, .. }
        and deferred_since is some(since)
        and last Clock.monotonic returned now
        and now - since >= 1m)
  }

  // A mail that the relay won't take never keeps the later ones back.
  claim result is :go_on
    or not (Mailer.attempt failed Rejected
      or Mailer.attempt failed Refused { kind: :too_large, .. })

  // A signal lets the attempt finish, or the next run would send the same mail again.
  tasks.uncanceled(attempt_limit, () => @attempt(id, may_move)) catch e {
    (earlier, now) = (@retries.get(id), Clock.monotonic())
    failures = (earlier?.failures else 0) + 1
    delay = retry_delay(failures)
    var retry = Retry { due: now + delay, failures, was_unreadable: e is io.Error(_) }
    turn: Turn = match e {
      _ if @accepted.has(id) => :go_on
      Rejected(_) | Refused { kind: :too_large, .. } => :go_on
      Refused { kind: :deferred, .. } => {
        since = deferred_since else now
        retry.deferred_since = since
        if now - since >= patience { :go_on } else { :wait_until(min(retry.due, since + patience)) }
      }
      // A summary that stays unreadable would otherwise silence its controller for good.
      io.Error(_) if earlier?.was_unreadable == true => :go_on
      io.Error(_) | error.Error(_) => {
        retry.deferred_since = earlier?.deferred_since
        :wait_until(retry.due)
      }
    }

    @retries[id] = retry
    Log.line("summary {system.unquoted_line(id)} stays in the outbox for another {delay}: {e}")
    return turn
  }

  @retries.swap_remove(id)
  :go_on
}

fn Mailer.attempt(edit self, id: Str, may_move: Bool) {
  claim before Relay.send(_, sent_id, summary) {
    sent_id == id
      and any Outbox.read(_, read_id) returned saved {
        read_id == id
          and (summary == saved
            or (Relay.send failed Refused { kind: :too_large, .. }
              and summary == saved.shortened(id)))
      }
  }

  if not @accepted.has(id) {
    summary = @outbox.read(id)
    @relay.send(id, summary) catch Refused { kind: :too_large, .. } {
      @relay.send(id, summary.shortened(id))
    }

    @accepted.add(id)
    Log.line("mailed {system.unquoted_line(summary.subject)}")
  }

  if not may_move {
    fail error.other("an earlier one has to be moved to sent/ first")
  }

  @outbox.mark_sent(id)
  @accepted.swap_remove(id)
}
