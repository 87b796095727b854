// Compares saved offsets with their baseline.

pub type Tolerance = Int where it >= 0

// One offset's value on each axis, in micrometres.
pub type Axes = Map<Text, Int>

// A controller's tool and work offsets, by name.
pub type Offsets = Map<Text, Axes>

// One axis of an offset that both the baseline and the backup have.
pub data Reading { axis: Text, baseline: Int, saved: Int }

pub type Problem =
  | drift(Reading)
  | sign_flip(Reading)
  | swap(Reading, Reading)
  | missing(axis: Text, baseline: Int)
  | unapproved(axis: Text, saved: Int)

pub data Finding { offset: Text, problem: Problem }

// The sums and differences are i128s, so that no value in a file can overflow them.
pub fn Reading.change(self) -> i128 { i128(@saved) - @baseline }

fn is_within(micrometres: i128, tolerance: Tolerance) -> Bool {
  -tolerance <= micrometres <= tolerance
}

fn Reading.has_drifted(self, tolerance: Tolerance) -> Bool { not is_within(@change(), tolerance) }

fn Reading.mirrors_baseline(self, tolerance: Tolerance) -> Bool {
  is_within(i128(@saved) + @baseline, tolerance)
}

fn Reading.matches_baseline_of(self, other: Reading, tolerance: Tolerance) -> Bool {
  is_within(i128(@saved) - other.baseline, tolerance)
}

fn drifted_readings(baseline: Axes, backup: Axes, tolerance: Tolerance) -> List<Reading> {
  var drifted = List<Reading>()
  for axis, approved in baseline {
    saved = backup.get(axis) else continue
    reading = Reading { axis, baseline: approved, saved }
    if reading.has_drifted(tolerance) { drifted.push(reading) }
  }

  drifted
}

// Only axes that have drifted are offered as flips or swaps, so a good one is never flagged.
fn compare_axes(baseline: Axes, backup: Axes, tolerance: Tolerance) -> List<Problem> {
  var problems = List<Problem>()
  drifted = drifted_readings(baseline, backup, tolerance)
  for reading in drifted {
    problems.push(:drift(reading))
    if reading.mirrors_baseline(tolerance) { problems.push(:sign_flip(reading)) }
    for other in drifted {
      if reading.axis < other.axis
          and reading.matches_baseline_of(other, tolerance)
          and other.matches_baseline_of(reading, tolerance) {
        problems.push(:swap(reading, other))
      }
    }
  }

  for axis, approved in baseline {
    if not backup.has(axis) { problems.push(:missing(axis, approved)) }
  }

  for axis, saved in backup {
    if not baseline.has(axis) { problems.push(:unapproved(axis, saved)) }
  }

  problems
}

// Returns all that's wrong with a backup. A flipped or swapped axis is also named as a drift.
pub fn compare(baseline: Offsets, backup: Offsets, tolerance: Tolerance) -> List<Finding> {
  var findings = List<Finding>()
  for offset, approved in baseline {
    for problem in compare_axes(approved, backup.get(offset) else Map(), tolerance) {
      findings.push(Finding { offset, problem })
    }
  }

  for offset, axes in backup {
    if baseline.has(offset) { continue }
    for axis, saved in axes {
      findings.push(Finding { offset, problem: :unapproved(axis, saved) })
    }
  }

  findings
}
