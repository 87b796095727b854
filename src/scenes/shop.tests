// The shop that the tests in this folder share. They run the real main on a simulated machine, and
// each file has the tests for one group of rules.
import file_details
import io
import server/scenarios {
  Checkpoint, HostProcess, OutgoingCall, checkpoint, mail_relay_address, main_host, move_clock,
  start_command, wait, write_file,
}
import system { FileTime }
import time
import /src/main

// Every controller's baseline.
pub const approved = "G54 X=-125400 Y=88250\nT1 L=100000\nT2 L=150000\n%END\n"
pub const flipped: Text = values("X=125400")
pub const swapped: Text = values("X=88250 Y=-125400")

pub const clean_subject = "mill-3: all offsets within tolerance"
pub const flip_subject = "mill-3: 1 probable sign flip, 1 beyond tolerance"
pub const swap_subject = "mill-3: 1 probable swap, 2 beyond tolerance"
pub const unchecked_subject = "mill-3: offsets NOT CHECKED"

pub const shifts = "--report-at 06:15,14:15,22:15"

// 1980-01-01, which a controller with no clock gives to every file.
pub const no_clock = Moment.from_seconds(315_532_800)

// The approved values, with changes such as T1=100400 or X=125400.
pub fn values(changes: Str) -> Text {
  var given: Map<Text, Text> =
    Map.of_pairs([("X", "-125400"), ("Y", "88250"), ("T1", "100000"), ("T2", "150000")])
  for change in changes.words() {
    (name, some(value)) = change.cut('=') else panic("it has a value")
    given[name] = value
  }

  "G54 X={given["X"]} Y={given["Y"]}\nT1 L={given["T1"]}\nT2 L={given["T2"]}\n%END\n"
}

pub fn older(subject: Str) -> Text { subject.replace("mill-3:", "mill-3, older backup:") }

// The scene begins at 05:00 UTC on 2027-01-07, and is given a checkpoint from then. The only
// controller is mill-3, and the watcher isn't running yet.
pub fn in_shop(scene: fn(Checkpoint), zone: Str = "UTC") {
  files: [(Str, [u8])] = [("approved/mill-3.txt", approved), ("share/mill-3/.keep", "")]
  scenarios.run(main.main, autostart: false, settings: ["TZ={zone}"], files: files, () => {
    set_clock("05:00:00")
    scene(checkpoint())
  })
}

// Gives another controller a baseline. It has no folder until it saves a backup.
pub fn add_controller(name: Str) { write_file("approved/{name}.txt", approved) }

pub fn arguments(options: Str = "", tolerance: Int = 10, relay: Text? = none) -> Text {
  "--backups share --baselines approved --state state --tolerance {tolerance} {options} "
    + "--relay {relay else mail_relay_address("relay")} "
    + "--from cnc@shop.example --to lead@shop.example"
}

pub fn parking(names: Str) -> Text { "{shifts} --parked {names}" }

pub fn start_watcher(options: Str = "") -> HostProcess {
  process = start_command(arguments(options))
  wait(1s)
  process
}

pub fn restart(edit process: HostProcess, options: Str = "") {
  process.signal(:kill)
  process = start_watcher(options)
}

// Runs a watcher for long enough to check and mail what's in the share.
pub fn run_until_killed() {
  process = start_watcher()
  wait(15s)
  process.signal(:kill)
}

pub fn utc(date: Str, clock: Str) -> Moment {
  time.parse("{date}T{clock}Z") else panic("it's valid")
}

pub fn clock_now() -> Moment { Moment.from_ms(checkpoint().at) }

pub fn set_clock(clock: Str, date: Str = "2027-01-07") {
  move_clock(utc(date, clock) - clock_now())
}

// Skips to just before a minute, and lets it pass.
pub fn pass(clock: Str, date: Str = "2027-01-07") {
  set_clock("{clock}:00", date)
  move_clock(0s - 2s)
  wait(8s)
}

// A backup's name is its path in the share, such as mill-3/night.
pub fn save(name: Str, contents: Str) { write_file("share/{name}", contents) }

// Saves a backup at this minute, and gives it time to be checked and mailed.
pub fn save_at(clock: Str, name: Str, contents: Str, date: Str = "2027-01-07") {
  set_clock("{clock}:00.100", date)  // A file's date lags the clock a little.
  save(name, contents)
  wait(15s)
}

// Puts a backup in place with this date, as a copying tool does.
pub fn save_dated(name: Str, contents: Str, date: Moment = no_clock) {
  part = "{name.cut('/').0}/.part"
  save(part, contents)
  set_date(in_share(part), date)
  move_backup(part, name)
}

pub fn move_backup(from: Str, to: Str) {
  main_host().run_function(() => io.make_folders(in_share(to.cut_last('/').0)))
  rename(in_share(from), in_share(to))
}

pub fn in_share(name: Str) -> Path {
  share: Path = "share"
  share.inside(name) else panic("it's below")
}

pub fn set_date(path: Path, date: Moment) {
  main_host().run_function(() => file_details.set_times(path, FileTime.of(date), FileTime.of(date)))
}

pub fn chmod(path: Path, mode: Int) {
  main_host().run_function(() => file_details.chmod(path, mode))
}

pub fn rename(from: Path, to: Path) { main_host().run_function(() => io.rename(from, to)) }

pub fn files_in(folder: Path) -> List<Text> {
  main_host().run_function(() => io.list_names(folder))
}

// The subjects of mill-3's summaries.
pub fn printed_subjects(process: HostProcess) -> List<Text> {
  lines = process.stdout().lines().filter(line => line != "mill-3: SILENT")
  lines
    .filter(line => line.starts_with("mill-3: ") or line.starts_with("mill-3, "))
    .map(line => copy line)
}

pub fn mails(since: Checkpoint) -> List<OutgoingCall> {
  since.outgoing_calls("MAIL lead@shop.example")
}

pub fn mailed_subjects(since: Checkpoint) -> List<Text> {
  mails(since).map(mail => mail.header("subject"))
}

pub fn message_ids(since: Checkpoint) -> Set<Text> {
  Set.of(mails(since).map(mail => mail.header("message-id")))
}

// The backups that these lines name, without their controller's folder.
fn names_in(lines: [Str]) -> List<Text> {
  lines.filter_map(line => line.strip_prefix("Backup: mill-3/")).map(name => copy name)
}

pub fn printed_names(process: HostProcess) -> List<Text> { names_in(process.stdout().lines()) }

pub fn mailed_names(since: Checkpoint) -> List<Text> {
  mails(since).flat_map(mail => names_in(mail.body.lines()))
}

// The reports that were mailed, as they're printed.
pub fn reports(since: Checkpoint) -> List<Text> {
  texts = mails(since).map(mail => "{mail.header("subject")}\n\n{mail.body.replace("\r\n", "\n")}")
  texts.filter(text => text.starts_with("Shift report"))
}

// The subjects of the summaries that were mailed.
pub fn own_mails(since: Checkpoint) -> List<Text> {
  mailed_subjects(since).filter(subject => not subject.starts_with("Shift report"))
}

pub fn report_subjects(since: Checkpoint) -> List<Text> {
  mailed_subjects(since).filter_map(subject => copy try subject.strip_prefix("Shift report "))
}

// The backups that the reports have lines for.
pub fn covered_names(since: Checkpoint) -> List<Text> {
  lines = reports(since).flat_map(text => text.lines().map(line => copy line))
  lines.filter(line => line.contains(" UTC")).map(line => copy line.trim().cut(',').0)
}
