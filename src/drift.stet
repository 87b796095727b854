// Compares saved offsets with their baseline.

pub type Tolerance = Int where it >= 0

// One offset's value on each axis, in micrometres.
pub type Axes = Map<Text, Int>

// A controller's tool and work offsets, by name.
pub type Offsets = Map<Text, Axes>

// One axis of an offset that both the baseline and the backup have.
pub data Reading { axis: Text, baseline: Int, saved: Int }

pub type Problem =
  | drift(Reading)
  | sign_flip(Reading)
  | swap(Reading, Reading)
  | missing(axis: Text, baseline: Int)
  | unapproved(axis: Text, saved: Int)

pub data Finding { offset: Text, problem: Problem }

// The rules in SPEC.md's words, for the claims. They share no arithmetic with the code.
spec fn is_near(a: Int, b: Int, tolerance: Int) -> Bool { b - tolerance <= a <= b + tolerance }

spec fn is_true_drift(reading: Reading, baseline: Axes, backup: Axes, tolerance: Int) -> Bool {
  baseline.get(reading.axis) == reading.baseline
    and backup.get(reading.axis) == reading.saved
    and not is_near(reading.saved, reading.baseline, tolerance)
}

// Each pair counts once, with its axes in alphabetical order.
spec fn are_swapped(first: Reading, second: Reading, tolerance: Int) -> Bool {
  first.axis < second.axis
    and is_near(first.saved, second.baseline, tolerance)
    and is_near(second.saved, first.baseline, tolerance)
}

spec fn Problem.is_true(self, baseline: Axes, backup: Axes, tolerance: Int) -> Bool {
  match self {
    :drift(reading) => is_true_drift(reading, baseline, backup, tolerance)
    :sign_flip(reading) => is_true_drift(reading, baseline, backup, tolerance)
      and is_near(reading.saved + reading.baseline, 0, tolerance)
    :swap(first, second) => are_swapped(first, second, tolerance)
      and is_true_drift(first, baseline, backup, tolerance)
      and is_true_drift(second, baseline, backup, tolerance)
    :missing(axis, approved) => baseline.get(axis) == approved and not backup.has(axis)
    :unapproved(axis, saved) => backup.get(axis) == saved and not baseline.has(axis)
  }
}

spec fn Finding.is_true(self, baseline: Offsets, backup: Offsets, tolerance: Int) -> Bool {
  @problem.is_true(baseline.get(@offset) else Map(), backup.get(@offset) else Map(), tolerance)
}

// The sums and differences are i128s, so that no value in a file can overflow them.
pub fn Reading.change(self) -> i128 { i128(@saved) - @baseline }

fn is_within(micrometres: i128, tolerance: Tolerance) -> Bool {
  -tolerance <= micrometres <= tolerance
}

fn Reading.has_drifted(self, tolerance: Tolerance) -> Bool { not is_within(@change(), tolerance) }

fn Reading.mirrors_baseline(self, tolerance: Tolerance) -> Bool {
  is_within(i128(@saved) + @baseline, tolerance)
}

fn Reading.matches_baseline_of(self, other: Reading, tolerance: Tolerance) -> Bool {
  is_within(i128(@saved) - other.baseline, tolerance)
}

fn drifted_readings(baseline: Axes, backup: Axes, tolerance: Tolerance) -> List<Reading> {
  claim every reading in result { is_true_drift(reading, baseline, backup, tolerance) }
  claim every reading: Reading {
    if is_true_drift(reading, baseline, backup, tolerance) { result.has(reading) }
  }

  var drifted = List<Reading>()
  for axis, approved in baseline {
    invariant every reading: Reading {
      if is_true_drift(reading, baseline, backup, tolerance) {
        _rest.has(reading.axis) or drifted.has(reading)
      }
    }

    saved = backup.get(axis) else continue
    reading = Reading { axis, baseline: approved, saved }
    if reading.has_drifted(tolerance) { drifted.push(reading) }
  }

  drifted
}

// Names one reading as a drift, and as each flip or swap that would explain it.
fn explain(reading: Reading, drifted: [Reading], tolerance: Tolerance) -> List<Problem> {
  claim every problem: Problem {
    result.has(problem) == match problem {
      :drift(named) => named == reading
      :sign_flip(named) => named == reading and is_near(named.saved + named.baseline, 0, tolerance)
      :swap(named, other) =>
        named == reading and drifted.has(other) and are_swapped(named, other, tolerance)
      :missing(_, _) | :unapproved(_, _) => false
    }
  }

  var problems: List<Problem> = [:drift(reading)]
  if reading.mirrors_baseline(tolerance) { problems.push(:sign_flip(reading)) }
  for other in drifted {
    if reading.axis < other.axis
        and reading.matches_baseline_of(other, tolerance)
        and other.matches_baseline_of(reading, tolerance) {
      problems.push(:swap(reading, other))
    }
  }

  problems
}

// Only axes that have drifted are offered as flips or swaps, so a good one is never flagged.
fn compare_axes(baseline: Axes, backup: Axes, tolerance: Tolerance) -> List<Problem> {
  claim every problem in result { problem.is_true(baseline, backup, tolerance) }
  claim every problem: Problem {
    if problem.is_true(baseline, backup, tolerance) { result.has(problem) }
  }

  drifted = drifted_readings(baseline, backup, tolerance)
  var problems = drifted.flat_map(reading => explain(reading, drifted, tolerance))
  spec explained = problems
  for axis, approved in baseline {
    invariant every problem in explained { problems.has(problem) }
    invariant every done, value in baseline {
      _rest.has(done) or backup.has(done) or problems.has(:missing(done, value))
    }

    if not backup.has(axis) { problems.push(:missing(axis, approved)) }
  }

  for axis, saved in backup {
    invariant every done, value in backup {
      _rest.has(done) or baseline.has(done) or problems.has(:unapproved(done, value))
    }

    if not baseline.has(axis) { problems.push(:unapproved(axis, saved)) }
  }

  problems
}

// Returns all that's wrong with a backup. A flipped or swapped axis is also named as a drift.
pub fn compare(baseline: Offsets, backup: Offsets, tolerance: Tolerance) -> List<Finding> {
  // All that's named is true, and all that's true is named.
  claim every finding in result { finding.is_true(baseline, backup, tolerance) }
  claim every finding: Finding {
    if finding.is_true(baseline, backup, tolerance) { result.has(finding) }
  }

  var findings = List<Finding>()
  offsets = Set.of(baseline.keys() + backup.keys())
  for offset in offsets {
    invariant every finding: Finding {
      if finding.is_true(baseline, backup, tolerance) {
        _rest.has(finding.offset) or findings.has(finding)
      }
    }

    problems =
      compare_axes(baseline.get(offset) else Map(), backup.get(offset) else Map(), tolerance)
    findings.append(problems.map(problem => Finding { offset, problem }))
  }

  findings
}

spec fn Problem.names(self, axis: Text) -> Bool {
  match self {
    :drift(reading) | :sign_flip(reading) => reading.axis == axis
    :swap(first, second) => first.axis == axis or second.axis == axis
    :missing(named, _) | :unapproved(named, _) => named == axis
  }
}

// Nobody is sent to correct a good offset, and no bad one goes unmentioned.
pub proof fn only_bad_axes_are_named(
  baseline: Offsets,
  backup: Offsets,
  tolerance: Tolerance,
  offset: Text,
  axis: Text,
) {
  require baseline.has(offset) and baseline[offset].has(axis)
  require backup.has(offset) and backup[offset].has(axis)

  spec reading = Reading { axis, baseline: baseline[offset][axis], saved: backup[offset][axis] }
  claim if (reading.saved - reading.baseline).abs() <= tolerance {
    every finding in compare(baseline, backup, tolerance) {
      finding.offset != offset or not finding.problem.names(axis)
    }
  } else {
    compare(baseline, backup, tolerance).has(Finding { offset, problem: :drift(reading) })
  }
}
