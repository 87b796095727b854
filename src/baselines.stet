// The approved baselines: one file for each controller, in the same format as a backup.
import file_details
import io
import ./backups
import ./drift { Offsets }
import ./offsets

pub data Baselines { folder: Path }

pub data NoBaseline { reason: Text }

// Returns the controllers that have a baseline, even one that can't be used.
pub fn Baselines.controllers(self) -> List<Text> {
  var controllers = List<Text>()
  for name in io.list_names(@folder) {
    controller = name.strip_suffix(".txt") else continue
    kind = io.stat("{@folder}/{name}")?.kind catch _ { none }
    if not backups.is_hidden(name) and kind is not some(:folder) { controllers.push(controller) }
  }

  controllers
}

// Reads the file each time, so that a newly approved baseline applies without a restart.
pub fn Baselines.read(self, controller: Str) -> Offsets {
  claim if succeeds {
    any io.File.read_all(_, _) returned contents { identical(result, offsets.parse(contents)) }
  }

  // No file is read into memory without a limit.
  claim before io.File.read_all(_, max_bytes) { max_bytes <= 16 << 20 }
  claim never uses files except [file_details.open_regular_file, io.File.read_all]

  name = "{controller}.txt"
  path: Path = "{@folder}/{name}"
  contents = file_details.open_regular_file(path).read_all(offsets.max_file_bytes) catch e {
    if e.reason is :canceled { fail e }
    fail NoBaseline { reason: "the baseline {name} can't be read ({e.reason})" }
  }

  offsets.parse(contents) catch e {
    fail NoBaseline { reason: "the baseline {name} is damaged ({e})" }
  }
}
