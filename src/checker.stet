// Reads the backups that have stopped growing, and keeps each one waiting until the summarizer has
// dealt with it. One may wait in the share, in memory or in held/.
import io
import system { FileTime }
import tasks
import ./backups { Backups, Snapshot }
import ./drift
import ./held { Held }
import ./ids { Topic }
import ./ledger { Ledger }
import ./recency
import ./records { Records }
import ./settling { Version }
import ./summarizer { Summarizer }
import ./summary { Summary }

// How long a backup may seem to be in its writer's hands, with no change to its size or date.
const patience = 10m

pub data Refusal { version: Version, since: MonotonicTime }

pub data Checker {
  backups: Backups,
  held: Held,
  summarizer: Summarizer,
  // The ids of the snapshots that were already held at the last `catch_up`.
  overdue: Set<Text> = Set(),
  // The snapshots that a full or failing disk has kept waiting, by controller and in order.
  unsaved: Map<Text, List<Snapshot>> = Map(),
  // The backups that the share has refused at each try, as busy, changed or missing.
  refusals: Map<Text, Refusal> = Map(),
  // When each backup was seen being saved, until that save has been examined.
  saves: Map<Text, Moment> = Map(),
}

// A backup is `done` if there's nothing more to do until it changes.
pub type Outcome = done | look_again

// Backups that are ready together are summarized in the order of this key.
pub fn turn_of(name: Str, version: Version) -> (FileTime, Text) { (version.modified, name) }

pub fn Checker.note_save(edit self, name: Str) { @saves[name] = Clock.now() }

pub fn Checker.check(edit self, edit records: Records, name: Str, version: Version) -> Outcome {
  claim before drift.compare(_, _, tolerance) { tolerance == old @summarizer.tolerance }
  claim before Summary.of_findings(_, _, tolerance) { tolerance == old @summarizer.tolerance }
  claim Checker.examine_unsaved called
    or Backups.snapshot(_, name, version) returned none
    or Backups.snapshot(_, name, version) failed _
  claim before Checker.examine_unsaved(checker, _, controller) {
    last Backups.snapshot returned some(taken)
      and (checker.unsaved.get(controller) else []).has(taken)
  }

  now = Clock.monotonic()
  earlier = @refusals.swap_remove(name)
  since = if earlier is some(refusal) and refusal.version == version { refusal.since } else { now }
  can_wait = now - since < patience
  found = @backups.snapshot(name, version, @saves.get(name), can_wait) catch e {
    if e.reason is :busy and since == now { Log.line("{name} is in use, so it's left for later") }
    @refusals[name] = Refusal { version, since }
    return :look_again
  }

  snapshot = found else {
    summarizer.log_unfinished(name)
    return :done
  }

  controller = backups.controller_of(name)
  edit waiting = @unsaved.get_or_insert(controller, [])
  if waiting.last_where(other => other.name == name) != snapshot { waiting.push(snapshot) }
  @examine_unsaved(edit records, controller)[name]
}

// Deals with the snapshots that no `check` may come back for, since their backups may be gone.
pub fn Checker.catch_up(edit self, edit records: Records) {
  claim before drift.compare(_, _, tolerance) { tolerance == old @summarizer.tolerance }
  claim before Summary.of_findings(_, _, tolerance) { tolerance == old @summarizer.tolerance }

  for name in @refusals.keys() {
    if (@backups.look_up(name) catch _ { none }) is none { @refusals.swap_remove(name) }
  }

  for name in @saves.keys() {
    if (@backups.look_up(name) catch _ { continue }) is none { @saves.swap_remove(name) }
  }

  for controller in @unsaved.keys() {
    if not tasks.yield_now() { return }
    _ = @examine_unsaved(edit records, controller)
  }

  for id in @overdue_in_order() {
    if not tasks.yield_now() { return }
    @conclude(edit records, id) catch e { log_delay("held/{id}", e) }
  }

  @overdue = Set.of(@held.ids() catch e { return log_delay("the held backups", e) })
}

// Returns true if a backup that couldn't be checked still awaits its second try.
pub fn Checker.owes_second_try(self) -> Bool {
  not (@held.ids() catch _ { [] }).is_empty()
}

fn Checker.overdue_in_order(self) -> List<Text> {
  var turns = Map<Text, (FileTime, Text)>()
  for id in @overdue {
    held = @held.read(id) catch _ { none }
    if held is some(snapshot) { turns[id] = turn_of(snapshot.name, snapshot.version) }
  }

  // The rest are gone or can't be read, which `conclude` deals with.
  turns.keys().sorted_by(id => turns[id]) + @overdue.keys().filter(id => not turns.has(id))
}

// Returns the outcome for each name that was waiting.
fn Checker.examine_unsaved(
  edit self,
  edit records: Records,
  controller: Str,
) -> Map<Text, Outcome> {
  // None is dropped unexamined.
  claim every snapshot in (old @unsaved).get(controller) else [] {
    Checker.examine(_, _, snapshot) returned _ or (@unsaved.get(controller) else []).has(snapshot)
  }

  var outcomes = Map<Text, Outcome>(), kept = List<Snapshot>(), is_stuck = false
  snapshots = @unsaved.swap_remove(controller) else []
  for snapshot in take snapshots {
    outcomes[snapshot.name] = :look_again
    if is_stuck or kept.any(earlier => earlier.name == snapshot.name) {
      kept.push(snapshot)
      continue
    }

    outcomes[snapshot.name] = @examine(edit records, snapshot) catch e {
      log_delay(snapshot.name, e)

      // The rest wait their turn, unless the trouble is a held copy that only this name needs.
      is_stuck = @can_read_held(snapshot)
      kept.push(snapshot)
      continue
    }

    if @saves.get(snapshot.name) == snapshot.seen_saved_at { @saves.swap_remove(snapshot.name) }
  }

  if not kept.is_empty() { @unsaved[controller] = kept }
  outcomes
}

fn Checker.can_read_held(self, snapshot: Snapshot) -> Bool {
  _ = @held.read(held_id_of(snapshot)) catch _ { return false }
  true
}

// An obstacle isn't mailed at once, so that a hiccup or a baseline in mid-edit raises no alarm. The
// controller may save over its backup meanwhile, so the snapshot is held for a second try.
fn Checker.examine(edit self, edit records: Records, snapshot: Snapshot) -> Outcome {
  // A snapshot is never saved over an earlier one that still awaits its summary.
  claim before Held.hold(_, id, held) { held == snapshot and Checker.conclude(_, _, id) returned _ }
  claim if succeeds {
    last Summarizer.summarize(_, _, tried) returned attempt
      and tried == snapshot
      and (attempt is not :obstructed(_)
        or Held.hold returned _
        or last Ledger.accept_as_repeat returned true)
  }

  held_id = held_id_of(snapshot)
  @conclude(edit records, held_id)

  :obstructed(reason) = @summarizer.summarize(edit records, snapshot) else return :done
  if recency.admit(edit records.ledger, snapshot, Topic.of_obstacle(snapshot, reason)) is not none {
    @held.hold(held_id, snapshot)
    Log.line("{snapshot.name} can't be checked yet, because {system.unquoted_line(reason)}")
  }

  // An obstacle can be removed without touching the backup, which is then checked after all.
  :look_again
}

// Gives a held snapshot its second try, and a NOT CHECKED summary if the obstacle is still there.
fn Checker.conclude(edit self, edit records: Records, held_id: Str) {
  // It's only let go once it has a summary, or has turned out to be unfinished.
  claim before Held.release(_, id) {
    id == held_id
      and (Ledger.add returned _
        or last Ledger.accept_as_repeat returned true
        or Checker.reread returned none
        or any Checker.reread(_, _) returned some(snapshot) { not snapshot.may_be_finished() })
  }

  if @held.read(held_id) is some(held) {
    if @reread(held) is some(snapshot)
        and @summarizer.summarize(edit records, snapshot) is :obstructed(reason) {
      summarizer.summarize_obstacle(edit records, snapshot, reason)
    }

    @held.release(held_id)
  }

  @overdue.swap_remove(held_id)
}

// Returns none if a backup that couldn't be read turns out to have no trailer.
fn Checker.reread(self, held: Snapshot) -> Snapshot? {
  claim if held.contents is :bytes(_) { succeeds and result == held }
  claim if succeeds and result is none {
    Backups.snapshot(_, held.name, held.version) returned none
  }

  if held.contents is :bytes(_) { return held }
  @backups.snapshot(held.name, held.version, held.seen_saved_at) catch e {
    if e.reason is :canceled { fail e }
    held
  }
}

fn held_id_of(snapshot: Snapshot) -> Text { ids.digest_of([snapshot.name]) }

fn log_delay(name: Str, cause: io.Error) {
  if cause.reason is not :canceled { Log.line("can't save the summary of {name} yet: {cause}") }
}
