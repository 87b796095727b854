// What the shift reports keep, in the state folder's shift/. Each summary that awaits a report has
// a numbered note there, and the book has what the last report left for the next.
//
// A crash can come between any two saves, so one of them decides each step. A note is saved as a
// draft before its summary, and counts if the summary was then saved. A report counts once the book
// has it, since that same save marks its notes as covered.
import bytes { Bytes }
import io
import zone { LocalTime }
import ./drift { Finding }
import ./ids { Entry, Topic }
import ./ledger { Ledger }
import ./outbox { Outbox }
import ./report { Note, Report }
import ./roll { Roll }
import ./summary { Summary }
import ./timekeeper

const book_name = "book"
const draft_suffix = ".draft"

pub data Book {
  // The start of the shift, after which a time calls for a report, or none if the reports ended.
  since: Moment? = none,
  // The number of the last note that's in a report.
  covered: Int = 0,
  standing: Map<Text, List<Finding>> = Map(),
  // Those that the last report knew of, parked or not, in case the next can't find out.
  controllers: List<Text> = [],
  // A report that may not be in the outbox yet.
  unqueued: Unqueued? = none,
}

pub data Unqueued { made_at: Moment, summary: Summary }

pub Book is Bytes { is_saved = true }

// A note's name is its number and its summary's id.
data NoteName { number: Int, id: Text }

fn NoteName.file(self) -> Text { "{@number}-{@id}" }
fn NoteName.draft_file(self) -> Text { @file() + draft_suffix }

fn NoteName.from_file(file: Str) -> NoteName? {
  (number, some(id)) = file.cut('-') else return none
  _ = try Entry.from_id(id)
  NoteName { number: try number.to_int(), id }
}

pub type Journal {
  folder: Path,
  outbox: Outbox,
  pub readonly book: Book = Book {},
  last_number: Int = 0,
  // The moment that tells this run's last report from any other with the same text.
  last_made_at: Moment? = none,
  // The note whose summary may or may not have been saved.
  draft: NoteName? = none,
  // Whether `catch_up` has anything to do.
  is_behind: Bool = false,
  // The notes that have already failed to be read.
  unreadable: Set<Int> = Set(),
}
  claim @is_behind or @book.unqueued is none

// Returns true if an earlier run has begun the reports in this state folder.
pub fn has_begun(state: Path) -> Bool { io.exists("{state}/shift/{book_name}") }

pub fn Journal.open(state: Path, outbox: Outbox) -> Journal {
  var journal = Journal { folder: "{state}/shift", outbox }
  files = journal.files()
  if files.has(book_name) {
    journal.book = bytes.try_decode<Book>(io.read(journal.path_of(book_name))) else {
      Log.line("ignoring {journal.path_of(book_name).display()}, which is damaged")
      Book {}
    }

    journal.is_behind = true
  }

  journal.last_number = journal.book.covered
  for file in files {
    name = NoteName.from_file(file.trim_suffix(draft_suffix)) else continue
    journal.last_number = max(journal.last_number, name.number)
    if file.ends_with(draft_suffix) { journal.draft = name }
  }

  journal
}

fn Journal.path_of(self, file: Str) -> Path { "{@folder}/{file}" }

fn Journal.files(self) -> List<Text> {
  io.list_names(@folder) catch io.Error { reason: :missing, .. } { [] }
}

fn Journal.notes(self) -> List<NoteName> {
  @files().filter_map(file => NoteName.from_file(file)).sorted_by(name => name.number)
}

fn Journal.awaiting(self) -> List<NoteName> { @notes().filter(name => name.number > @book.covered) }

// Only these four write to the disk.
pub fn Journal.save(self, file: Str, contents: [u8]) {
  io.make_folders(@folder)
  io.save(@path_of(file), contents)
}

pub fn Journal.rename(self, from: Str, to: Str) { io.rename(@path_of(from), @path_of(to)) }
pub fn Journal.remove(self, file: Str) { io.remove(@path_of(file)) }

pub fn Journal.sync(self) {
  io.make_folders(@folder)
  io.sync(@folder)
}

fn Journal.save_book(self, book: Book) { @save(book_name, bytes.encode(book)) }

// Has each time after this one call for a report. The next `catch_up` saves that.
pub fn Journal.set_start_of_shift(edit self, start: Moment) {
  if @book.since == start { return }
  @book.since = start
  @is_behind = true
}

// Saves the note for a summary that's about to be saved under this id.
pub fn Journal.add_draft(edit self, id: Str, note: Note) {
  @settle_draft()
  @last_number += 1
  name = NoteName { number: @last_number, id }
  @draft = name
  @save(name.draft_file(), bytes.encode(note))
}

// Keeps the draft if its summary was saved. From then on it counts, even if sent/ is cleared.
pub fn Journal.settle_draft(edit self) {
  name = @draft else return
  if @outbox.folder_of(name.id) is none {
    @remove(name.draft_file())
  } else if io.exists(@path_of(name.draft_file())) {
    @outbox.sync()
    @rename(name.draft_file(), name.file())
  }

  @draft = none
}

// Returns none if the note is damaged or has now failed twice, so that it can't stop all reports.
fn Journal.read_note(edit self, name: NoteName) -> Note? {
  saved = io.read(@path_of(name.file())) catch e {
    if e.reason is not :canceled and @unreadable.has(name.number) { return none }
    @unreadable.add(name.number)
    fail e
  }

  @unreadable.swap_remove(name.number)
  bytes.try_decode<Note>(saved)
}

// Makes a report of the summaries that await one, and prints and queues it.
pub fn Journal.make_report(
  edit self,
  edit ledger: Ledger,
  time: LocalTime,
  now: Moment,
  roll: Roll,
  is_last: Bool = false,
) {
  // A book is never saved over one whose report may not be in the outbox yet.
  claim before Journal.commit(journal, _) { journal.book.unqueued is none }

  @catch_up(edit ledger)
  @settle_draft()

  var report = Report(@book.standing, roll)
  for name in @awaiting() {
    match @read_note(name) {
      some(note) => report.cover(note)
      none => report.leave_out(name.id)
    }
  }

  made_at = timekeeper.stamp_for(now, @last_made_at)
  unqueued = Unqueued { made_at, summary: report.to_mail(time) }
  var book = Book { covered: @last_number, unqueued }
  if not is_last {
    book = Book { ..book, since: now, controllers: report.controllers(), standing: report.standing }
  }

  @commit(book)
  @last_made_at = made_at
  @catch_up(edit ledger)
}

fn Journal.commit(edit self, take book: Book) {
  // Notes only count as covered once the book that has their report is on the disk.
  claim if fails { identical(@book, old @book) }

  @save_book(book)
  @book = book
  @is_behind = true
}

// Ends the reports, so that any later ones begin afresh. Returns false if a summary awaits one.
pub fn Journal.try_to_end(edit self, edit ledger: Ledger) -> Bool {
  claim @book.unqueued is not none or is_queued(old @book)

  @settle_draft()
  if not @awaiting().is_empty() { return false }
  if @book.since is not none {
    @book = Book { covered: @book.covered, unqueued: @book.unqueued }
    @is_behind = true
  }

  @catch_up(edit ledger)
  true
}

spec fn is_queued(book: Book) -> Bool {
  book.unqueued is none or Ledger.add returned _ or Ledger.accept_as_repeat returned true
}

// Finishes what a change to the book has begun. It can be repeated after a failure or a crash.
pub fn Journal.catch_up(edit self, edit ledger: Ledger) {
  claim if succeeds { @book.unqueued is none }

  // A report is only let go, and its notes removed, once it's in the outbox.
  claim @book.unqueued is not none or is_queued(old @book)
  claim before Journal.remove(_, _) { is_queued(old @book) }

  if not @is_behind { return }

  // The book may have been saved by a run that was killed before its sync.
  @sync()
  if @book.unqueued is some(unqueued) {
    text = unqueued.summary.text()
    topic = Topic.of_report(unqueued.made_at, text)
    if not ledger.accept_as_repeat(topic) {
      ledger.add(topic, unqueued.summary, is_mailed: true)
      Console.print(text)
    }

    @outbox.sync()
    @book.unqueued = none
  }

  for name in @notes() {
    if name.number <= @book.covered { @remove(name.file()) }
  }

  if @book.since is none { @remove(book_name) } else { @save_book(@book) }
  @is_behind = false
}
