// Decides which backups are repeats, and which are older than their controller's current one.
import io
import system { FileTime }
import ./backups { Backups, Snapshot }
import ./history { Current, History }
import ./ids { Role, Topic }
import ./ledger { Ledger }
import ./legacy
import ./report { Note }
import ./summary { Origin }

// Returns the topic for a new summary of this snapshot, or none if that would be a repeat.
pub fn admit(edit ledger: Ledger, snapshot: Snapshot, take topic: Topic) -> Topic? {
  // With a rival, only the order of the saves says which backup is the machine's state. So a save
  // that was seen is then no repeat of an earlier one.
  if snapshot.seen_saved_at is some(seen_saved_at) and has_rival(ledger.refresh(), snapshot) {
    topic.save = seen_saved_at.micros()
  }

  if ledger.accept_as_repeat(topic) { none } else { topic }
}

// Returns true if the controller's current backup has another name and the same date.
fn has_rival(history: History, snapshot: Snapshot) -> Bool {
  origin = Origin.of(snapshot)
  match history.current_of(origin.controller) {
    some(current) =>
      current.date == snapshot.version.modified and not current.is_called(snapshot.name)
    none => history.last_summary(origin.controller) is some(last) and legacy.is_rival(last, origin)
  }
}

pub type Recency {
  backups: Backups,
  // The names of the controllers' current backups, where they're known. A history only has hashes.
  current_names: Map<Text, Text> = Map(),
}

pub fn Recency.new(backups: Backups) -> Recency { Recency { backups } }

pub fn Recency.note_current(edit self, name: Str) {
  @current_names[backups.controller_of(name)] = name
}

// Dates can go back, so a later one only counts for as long as its backup is in the share.
pub fn Recency.is_older(edit self, history: History, snapshot: Snapshot) -> Bool {
  claim if succeeds and result {
    last History.current_of returned some(current) and current.date > snapshot.version.modified
  }

  // A backup only passes for the machine's state if no later one is current, or that one is gone.
  claim if succeeds and not result {
    last History.current_of(_, asked) returned found
      and asked == snapshot.name.cut('/').0
      and if found is some(current) and current.date > snapshot.version.modified {
        Recency.may_be_in_share(_, _, current) returned false
          or Recency.may_be_in_share(_, _, current) failed io.Error {
            reason: :not_folder | :link,
            ..,
          }
      }
  }

  controller = backups.controller_of(snapshot.name)
  current = history.current_of(controller) else return false
  if current.date <= snapshot.version.modified { return false }
  @may_be_in_share(controller, current) catch e {
    if e.reason is :canceled { fail e }

    // Only these show that its folder is gone. Other trouble mustn't make for an all-clear.
    e.reason is not :not_folder | :link
  }
}

fn Recency.may_be_in_share(edit self, controller: Str, current: Current) -> Bool {
  if @current_names.get(controller) is some(name) and current.is_called(name) {
    return @backups.look_up(name)?.version.modified == current.date
  }

  listing = @backups.list_folder(controller)
  name =
    listing.files.keys().first_where(name => current.is_called(name)) else return listing.is_partial
  @current_names[controller] = name
  listing.files[name].version.modified == current.date
}

pub fn role_of(compared: Note, date: FileTime) -> Role {
  if not compared.origin.is_older { return :current(date) }
  if compared.is_alarm() { :plain } else { :aside }
}
