// A queue's minute of temporary refusals. While it lasts, a mail that the relay says to try later
// keeps the ones behind it waiting.

const limit = 1m

pub type Patience {
  // When the first of these refusals came.
  pub readonly since: MonotonicTime? = none,
  // The mails for which the relay's last word on their text was to try later.
  deferred: Set<Text> = Set(),
}

pub fn Patience.new() -> Patience { Patience {} }

// Ends the minute if no mail in the queue is still deferred. That's only done before a round of
// tries, so that the minute goes on from one mail to the next.
pub fn Patience.begin_round(edit self, queue: [Text]) {
  if not queue.any(id => @deferred.has(id)) { self = Patience() }
}

pub fn Patience.note_deferral(edit self, id: Str, now: MonotonicTime) {
  @deferred.add(id)
  if @since is none { @since = now }
}

pub fn Patience.forget(edit self, id: Str) { @deferred.swap_remove(id) }

// Returns when the minute will be up, or none if it isn't running.
pub fn Patience.end(self, now: MonotonicTime) -> MonotonicTime? {
  since = try @since
  if now - since < limit { since + limit } else { none }
}
