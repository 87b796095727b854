// Which controllers a shift report has to account for.
import io
import ./backups { Backups }
import ./baselines { Baselines }

pub data Roll {
  controllers: List<Text> = [],
  parked: Set<Text> = Set(),
  // A sentence for each reason why the folders may not show every controller.
  blind_spots: List<Text> = [],
}

// Finds the controllers that have a folder or a baseline. `last_known` has the last report's.
pub fn Roll.call(
  backups: Backups,
  baselines: Baselines,
  parked: Set<Text>,
  last_known: [Text],
) -> Roll {
  var roll = Roll { parked }
  roll.add("share", () => backups.controllers())
  roll.add("baselines", () => baselines.controllers())

  // Folders that aren't mounted look like this.
  if roll.controllers.is_empty() and not roll.is_blind() {
    roll.blind_spots.push("The share and the baselines have no controllers.")
  }

  // A standing flip mustn't drop out of the report along with its folder.
  if roll.is_blind() { roll.controllers.extend(last_known) }
  roll
}

fn Roll.add(edit self, source: Str, list: fn() -> List<Text> fails io.Error) {
  found = list() catch e {
    if e.reason is :canceled { fail e }
    @blind_spots.push("The {source} can't be listed ({e.reason}), so controllers may be left out.")
    return
  }

  @controllers.append(found)
}

pub fn Roll.is_blind(self) -> Bool { not @blind_spots.is_empty() }

// Reads a list such as lathe-1,mill-7, and returns none if a name is empty or repeated.
pub fn parse_names(text: Str) -> Set<Text>? {
  var names = Set<Text>()
  for name in text.split(',') {
    if name.is_empty() or names.has(name) { return none }
    names.add(name)
  }

  names
}
