// The loop that empties the outbox. It runs beside the watcher, so a slow relay delays no check.
import tasks
import ./outbox { Outbox }
import ./relay { Relay }

const poll_interval = 2s
const attempt_limit = 15m

// Runs until the task is canceled.
pub fn run(outbox: Outbox, relay: Relay) {
  while tasks.sleep(poll_interval) is :woke {
    for id in outbox.waiting() {
      if tasks.is_canceled() { return }

      // A signal lets the attempt finish, or the next run would send the same mail again.
      tasks.uncanceled(attempt_limit, () => {
        summary = outbox.read(id)
        relay.send(id, summary)
        outbox.mark_sent(id)
        Log.line("mailed {summary.subject}")
      }) catch e {
        Log.line("can't mail summary {id} yet: {e}")
      }
    }
  }
}
