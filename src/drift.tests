const axis_names: List<Text> = ["X", "Y", "Z", "A"]

fn offset(name: Str, values: [Int]) -> Offsets {
  var axes = Map<Text, Int>()
  for at, value in values { axes[axis_names[at]] = value }
  Map.of_pairs([(copy name, axes)])
}

fn Problem.label(self) -> Text {
  match self {
    :drift(reading) => "drift {reading.axis}"
    :sign_flip(reading) => "flip {reading.axis}"
    :swap(first, second) => "swap {first.axis}{second.axis}"
    :missing(axis, _) => "missing {axis}"
    :unapproved(axis, _) => "unapproved {axis}"
  }
}

fn named(baseline: [Int], saved: [Int], tolerance: Tolerance = 10) -> Text {
  findings = compare(offset("G54", baseline), offset("G54", saved), tolerance)
  findings.map(finding => finding.problem.label()).join(", ")
}

test "a difference of exactly the tolerance is within it" {
  expect named([500, 900], [510, 890]) == ""
  expect named([500, 900], [511, 889]) == "drift X, drift Y"
  expect named([500, 900], [500, 901], tolerance: 0) == "drift Y"
}

test "a sign flip mirrors the baseline to within the tolerance" {
  expect named([500], [each(-510, -500, -490)]) == "drift X, flip X"
  expect named([500], [each(-511, -489)]) == "drift X"
}

test "a change of sign near zero isn't flagged" { expect named([5, 0], [-5, 0]) == "" }

test "a swap needs both axes to match" {
  expect named([500, 900], [910, 490]) == "drift X, swap XY, drift Y"
  expect named([500, 900], [911, 500]) == "drift X, drift Y"
  expect named([500, 900], [900, 900]) == "drift X"
  expect named([100, 200, 300], [200, 300, 100]) == "drift X, drift Y, drift Z"
}

test "an axis within tolerance is never half of a swap" {
  expect named([500, 500], [500, 500]) == ""
  expect named([500, 515], [508, 500]) == "drift Y"
}

test "every explanation that fits is named" {
  expect named([500, -500], [-500, 500]) == "drift X, flip X, swap XY, drift Y, flip Y"
  expect named([1, 900, 900], [900, 1, 1]) == "drift X, swap XY, swap XZ, drift Y, drift Z"
}

test "axes of different offsets aren't swapped" {
  var baseline = offset("G54", [500, 0]), backup = offset("G54", [900, 0])
  baseline["G55"] = offset("G55", [0, 900])["G55"]
  backup["G55"] = offset("G55", [0, 500])["G55"]
  expect compare(baseline, backup, 10).map(found => found.problem.label()) == ["drift X", "drift Y"]
}

test "what only one side has is named" {
  expect named([1, 2], [1]) == "missing Y"
  expect named([1], [1, 2]) == "unapproved Y"
  expect compare(offset("T1", [7]), offset("T2", [8]), 10) == [
    Finding { offset: "T1", problem: :missing("X", 7) },
    Finding { offset: "T2", problem: :unapproved("X", 8) },
  ]
}

test "the largest values don't overflow" {
  expect named([Int.max_value()], [Int.min_value()]) == "drift X, flip X"
  expect named([Int.min_value()], [Int.min_value()], tolerance: Int.max_value()) == ""
}

type Small = Int where -4 <= it <= 4

test "nothing is named twice" (baseline: [Small; 3], saved: [Small; 3]) {
  labels = named(baseline.map(n => Int(n)), saved.map(n => Int(n)), tolerance: 1).split(',').list()
  expect Set.of(labels.map(label => copy label.trim())).size == labels.size
}
