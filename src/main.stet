// The command line, and the program's start and end.
import cli
import io
import sockets
import tasks
import ./backups { Backups }
import ./baselines { Baselines }
import ./checker { Checker }
import ./drift { Tolerance }
import ./watcher

// How long the program has to finish what it's doing after a signal.
const grace = 15s

// Compares each finished offset backup with its approved baseline.
data Options {
  backups: cli.File,        // has a subfolder for each controller
  baselines: cli.File,      // has CONTROLLER.txt for each controller
  tolerance: Tolerance,     // the largest difference that's accepted
  settle: QuietTime = 10s,  // how long a backup has to go unchanged
}

Options is cli.Cli {
  backups as "--backups FOLDER"
  baselines as "--baselines FOLDER"
  tolerance as "--tolerance MICROMETRES"
  settle as "--settle DURATION"
}

type QuietTime = Duration where it > 0s, "must be more than 0s"

fn serve(options: Options) {
  checker = Checker {
    backups: Backups { top: options.backups.path() },
    baselines: Baselines { folder: options.baselines.path() },
    tolerance: options.tolerance,
  }

  _ = io.Folder.open_to_read(checker.baselines.folder)  // A mistyped path shows at once.
  watcher.run(checker, options.settle)
}

fn main() -> u8 {
  options = cli.read<Options>("offset-watcher") catch e { return cli.report(e) }
  (exit_code, received) = sockets.until_signal([:int, :term, :hup], grace, () => {
    serve(options) catch e {
      // A signal also makes file calls fail, which isn't worth reporting.
      if not tasks.is_canceled() { return io.report(1, "offset-watcher: {e}") }
    }

    0
  })

  if received is some(signal) { Signals.exit_with_signal(signal) }
  exit_code
}
