// The loop that empties the outbox. It runs beside the watcher, so a slow relay delays no check.
// Each controller's summaries are one queue of mails, and the shift reports are another.
import backoff
import error
import io
import system
import tasks
import ./outbox { Lane, Outbox }
import ./patience { Patience }
import ./relay { Refused, Rejected, Relay }

const poll_interval = 2s
const attempt_limit = 15m
const first_retry_delay = 10s
const longest_retry_delay = 5m

// Why a try has left a mail in the outbox.
type Setback =
  | unmoved           // It was accepted, but can't be moved to sent/.
  | rejected          // It failed for its own sake.
  | deferred          // The relay said to try its text later.
  | outage            // The relay failed before it had the text.
  | unreadable        // Its file can't be read.
  | still_unreadable  // That was so at the last try too.

data Retry { due: MonotonicTime, failures: Int = 0, last_setback: Setback? = none }

// Whether a queue's later mails may go ahead, after a try at an earlier one.
type Turn = go_on | wait_until(MonotonicTime)

type Mailer {
  outbox: Outbox,
  relay: Relay,
  retries: Map<Text, Retry> = Map(),
  // The mails that the relay has accepted, but that a failing disk has kept in the outbox.
  accepted: Set<Text> = Set(),
}

// For main's claim that a summary is only moved to sent/ once the relay has accepted it.
spec fn was_accepted(id: Str, at_entry: Set<Text>) -> Bool {
  at_entry.has(id) or Relay.send(_, id, _) returned _
}

// Runs until the task is canceled, or fails if the outbox can't be listed.
pub fn run(outbox: Outbox, relay: Relay, lane: Lane) {
  var mailer = Mailer { outbox, relay }
  var patience_by_queue = Map<Text, Patience>()
  while tasks.sleep(poll_interval) is :woke {
    invariant every id in mailer.accepted { Relay.send(_, id, _) returned _ }

    for tag, queue in outbox.queues(lane) {
      mailer.send_in_order(queue, edit patience_by_queue.get_or_insert(tag, Patience()))
    }
  }
}

fn retry_delay(failures: Int) -> Duration {
  claim result <= 5m

  backoff.delay_after(failures, first_retry_delay, longest_retry_delay)
}

fn Mailer.is_due(self, id: Str) -> Bool {
  retry = @retries.get(id) else return true
  Clock.monotonic() >= retry.due
}

// Tries one queue's mails. Those ahead of one that's due are tried too, due or not, so that a
// mail is never passed on the strength of an old failure.
fn Mailer.send_in_order(edit self, queue: [Text], edit patience: Patience) {
  claim every known in @accepted { was_accepted(known, old @accepted) }
  claim before Outbox.mark_sent(_, moved) { was_accepted(moved, old @accepted) }

  // They're tried from the front, none is skipped, and none is tried once one has to be waited for.
  claim before Mailer.take_turn(_, id, _, _) {
    queue.get(Mailer.take_turn.calls.size) == id and not Mailer.take_turn returned :wait_until(_)
  }

  last_due = queue.find_last_where(id => @is_due(id)) else return
  patience.begin_round(queue)
  var may_move = true
  for at, id in queue[..last_due + 1] {
    invariant every known in @accepted { was_accepted(known, old @accepted) }

    if tasks.is_canceled() { return }
    if @take_turn(id, may_move, edit patience) is :wait_until(due) {
      for later in queue[at + 1..] { @retries.get_or_insert(later, Retry { due }).due = due }
      return
    }

    // A restart would send this one again, so the later ones have to stay and follow it.
    if @accepted.has(id) { may_move = false }
  }
}

fn Mailer.take_turn(edit self, id: Str, may_move: Bool, edit patience: Patience) -> Turn {
  claim every known in @accepted { was_accepted(known, old @accepted) }
  claim before Outbox.mark_sent(_, moved) { was_accepted(moved, old @accepted) }

  // Trouble with the relay as a whole lets no later mail pass, and nor does a first "try later".
  claim if result is :go_on {
    Mailer.attempt returned _
      or @accepted.has(id)
      or Mailer.attempt failed Rejected
      or Mailer.attempt failed Refused { kind: :too_large, .. }
      or Mailer.attempt failed io.Error
      or (Mailer.attempt failed Refused { kind: :deferred, .. }
        and (old patience).since is some(since)
        and last Clock.monotonic returned now
        and now - since >= 1m)
  }

  // A mail that the relay won't take never keeps the later ones back.
  claim result is :go_on
    or not (Mailer.attempt failed Rejected
      or Mailer.attempt failed Refused { kind: :too_large, .. })

  // A signal lets the attempt finish, or the next run would send the same mail again.
  tasks.uncanceled(attempt_limit, () => @attempt(id, may_move)) catch e {
    setback: Setback = match e {
      _ if @accepted.has(id) => :unmoved
      Rejected(_) | Refused { kind: :too_large, .. } => :rejected
      Refused { kind: :deferred, .. } => :deferred
      error.Error(_) => :outage
      io.Error(_) => if @was_unreadable(id) { :still_unreadable } else { :unreadable }
    }

    now = Clock.monotonic()
    delay = @schedule_retry(id, setback, now)
    Log.line("summary {system.unquoted_line(id)} stays in the outbox for another {delay}: {e}")
    keep_minute(edit patience, id, setback, now)
    return turn_after(setback, now + delay, patience.end(now))
  }

  @retries.swap_remove(id)
  patience.forget(id)
  :go_on
}

fn Mailer.was_unreadable(self, id: Str) -> Bool {
  @retries.get(id)?.last_setback is some(:unreadable | :still_unreadable)
}

// Returns the delay until the next try.
fn Mailer.schedule_retry(edit self, id: Str, setback: Setback, now: MonotonicTime) -> Duration {
  failures = (@retries.get(id)?.failures else 0) + 1
  delay = retry_delay(failures)
  @retries[id] = Retry { due: now + delay, failures, last_setback: setback }
  delay
}

fn keep_minute(edit patience: Patience, id: Str, setback: Setback, now: MonotonicTime) {
  match setback {
    :deferred => patience.note_deferral(id, now)
    :unmoved | :rejected | :still_unreadable => patience.forget(id)
    // The relay's last word on the text still stands.
    :outage | :unreadable => {}
  }
}

fn turn_after(setback: Setback, due: MonotonicTime, minute_end: MonotonicTime?) -> Turn {
  match setback {
    :deferred => if minute_end is some(end) { :wait_until(min(due, end)) } else { :go_on }
    // A mail that stays unreadable would otherwise silence its queue for good.
    :unmoved | :rejected | :still_unreadable => :go_on
    :outage | :unreadable => :wait_until(due)
  }
}

fn Mailer.attempt(edit self, id: Str, may_move: Bool) {
  claim before Relay.send(_, sent_id, summary) {
    sent_id == id
      and any Outbox.read(_, read_id) returned saved {
        read_id == id
          and (summary == saved
            or (Relay.send failed Refused { kind: :too_large, .. }
              and summary == saved.shortened(id)))
      }
  }

  if not @accepted.has(id) {
    summary = @outbox.read(id)
    @relay.send(id, summary) catch Refused { kind: :too_large, .. } {
      @relay.send(id, summary.shortened(id))
    }

    @accepted.add(id)
    Log.line("mailed {system.unquoted_line(summary.subject)}")
  }

  if not may_move {
    fail error.other("an earlier one has to be moved to sent/ first")
  }

  @outbox.mark_sent(id)
  @accepted.swap_remove(id)
}
