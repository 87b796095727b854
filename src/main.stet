// The command line, and the program's start and end.
import cli
import error
import io
import settings
import smtp
import sockets
import system
import tasks
import zone
import ./backups { Backups }
import ./baselines { Baselines }
import ./checker { Checker }
import ./drift { Tolerance }
import ./held { Held }
import ./journal { Journal }
import ./ledger { Ledger }
import ./mailer
import ./outbox { Outbox }
import ./recency { Recency }
import ./records { Records }
import ./relay { Relay }
import ./reporter { Reporter }
import ./roll
import ./schedule { Schedule }
import ./settling { Settling }
import ./summarizer { Summarizer }
import ./summary { Summary }
import ./watcher

// Only these write to files, and package.stet keeps that in the state folder.
claim never uses files except [
  files.read,
  Outbox.create,
  Outbox.lock,
  Outbox.save,
  Outbox.mark_sent,
  Outbox.sync,
  Held.create,
  Held.hold,
  Held.release,
  Journal.save,
  Journal.rename,
  Journal.remove,
  Journal.sync,
]

// Every comparison, and every wait for a file to settle, goes by what the operator asked for.
claim before drift.compare(_, _, tolerance) {
  any cli.read<Options>(_, _, _, _, _) returned options { tolerance == options.tolerance }
}

claim before Summary.of_findings(_, _, tolerance) {
  any cli.read<Options>(_, _, _, _, _) returned options { tolerance == options.tolerance }
}

claim before Settling.new(quiet_time) {
  any cli.read<Options>(_, _, _, _, _) returned options { quiet_time == options.settle }
}

// A summary stays in the outbox until the relay has accepted it.
claim before Outbox.mark_sent(_, id) { Relay.send(_, id, _) returned _ }

// How long the program has to finish what it's doing after a signal.
const grace = 15s

// Compares each finished offset backup with its approved baseline, and mails a summary.
data Options {
  backups: cli.File,        // has a subfolder for each controller
  baselines: cli.File,      // has CONTROLLER.txt for each controller
  state: cli.File,          // where the watcher keeps its summaries
  tolerance: Tolerance,     // the largest difference that's accepted
  relay: settings.Peer,     // the shop's mail relay
  sender: Sender,           // who the mail is from
  shift_lead: Address,      // who the mail is for
  no_tls: Bool,             // for a relay that doesn't offer STARTTLS
  settle: QuietTime = 10s,  // how long a backup has to go unchanged
  report_at: Times?,        // when to mail a shift report, in local time
  parked: Names?,           // the controllers that a report doesn't call silent
}

Options is cli.Cli {
  backups as "--backups FOLDER"
  baselines as "--baselines FOLDER"
  state as "--state FOLDER"
  tolerance as "--tolerance MICROMETRES"
  relay as "--relay HOST:PORT"
  sender as "--from ADDRESS"
  shift_lead as "--to ADDRESS"
  settle as "--settle DURATION"
  report_at as "--report-at HH:MM,..."
  parked as "--parked NAME,..."
}

type QuietTime = Duration where it > 0s, "must be more than 0s"
type Address = Text where smtp.Address.parse(it) is not none, "isn't a mail address"
type Sender = Text where relay.can_send_from(it), "isn't a mail address at a host name"
type Times = Text where schedule.parse_times(it) is not none, "must be HH:MM times, with no repeat"
type Names = Text where roll.parse_names(it) is not none, "can't have an empty or repeated name"

fn Options.mail_relay(self) -> Relay {
  Relay {
    peer: @relay,
    start_tls: if @no_tls { :never } else { :required },
    sender: smtp.Address.parse(@sender) else panic("its type has checked it"),
    shift_lead: smtp.Address.parse(@shift_lead) else panic("its type has checked it"),
  }
}

fn Options.report_schedule(self) -> Schedule? {
  times = schedule.parse_times(try @report_at) else panic("its type has checked it")
  Schedule { times, zone: zone.local(system.time_zone()) }
}

fn Options.parked_controllers(self) -> Set<Text> {
  names = @parked else return Set()
  roll.parse_names(names) else panic("its type has checked it")
}

// The state folder is the only one that's written to, so this keeps the baselines safe. It also
// keeps baselines and summaries from being taken for backups.
fn check_apart(folders: [Path], may_be_lost: Bool) {
  for at, outer in folders {
    for other, inner in folders {
      if at == other { continue }
      is_within = io.is_within(inner, outer) catch e {
        if may_be_lost { false } else { fail e }
      }

      if is_within {
        fail error.other("{inner.display()} has to be outside {outer.display()}")
      }
    }
  }
}

fn serve(options: Options) {
  report_schedule = options.report_schedule()
  has_reports = report_schedule is not none
  backups = Backups { top: options.backups.path() }
  baselines = Baselines { folder: options.baselines.path() }

  // A mistyped path shows at once. But once the reports have begun, they tell of a lost folder.
  may_be_lost = has_reports and journal.has_begun(options.state.path())
  if not may_be_lost {
    _ = io.Folder.open_to_read(baselines.folder)
    _ = io.Folder.open_to_read(backups.top)
  }

  check_apart([backups.top, baselines.folder, options.state.path()], may_be_lost)

  outbox = Outbox.create(options.state.path())
  held = Held.create(options.state.path())
  _lock = outbox.lock() catch io.Error { reason: :busy, .. } {
    fail error.other("another watcher is using {options.state}")
  }

  records = Records {
    ledger: Ledger.open(outbox),
    journal: Journal.open(options.state.path(), outbox),
    has_reports,
  }

  summarizer = Summarizer { baselines, tolerance: options.tolerance, recency: Recency(backups) }
  checker = Checker { backups, held, summarizer }
  reporter = Reporter(report_schedule, options.parked_controllers(), backups, baselines)
  _ = tasks.all(
    () => watcher.run(backups, records, checker, reporter, options.settle),
    () => mailer.run(outbox, options.mail_relay(), :summaries),
    () => mailer.run(outbox, options.mail_relay(), :reports),
  )
}

fn main() -> u8 {
  options = cli.read<Options>("offset-watcher") catch e { return cli.report(e) }
  (exit_code, received) = sockets.until_signal([:int, :term, :hup], grace, () => {
    serve(options) catch e {
      // A signal also makes file calls fail, which isn't worth reporting.
      if not tasks.is_canceled() { return io.report(1, "offset-watcher: {e}") }
    }

    0
  })

  if received is some(signal) { Signals.exit_with_signal(signal) }
  exit_code
}
