fn version(size: Int, second: Int = 0) -> Version {
  Version { size, modified: FileTime.from_seconds(second) }
}

test "a file settles once, after the quiet time" {
  start = Clock.monotonic()
  var files = Settling(10s)
  expect files.time_to_next(start) is none
  files.observe("a", version(1), start)
  files.observe("a", version(1), start + 4s)
  expect files.time_to_next(start + 4s) == 6s and files.time_to_next(start + 1m) == 0s
  expect files.take_settled(start + 9999ms).is_empty()
  expect files.take_settled(start + 10s).keys() == ["a"]

  files.observe("a", version(1), start + 11s)
  expect files.take_settled(start + 1h).is_empty()
}

test "any change starts one file's quiet time again" {
  start = Clock.monotonic()
  var files = Settling(10s)
  for name in ["grown", "rewritten", "written", "still"] { files.observe(name, version(1), start) }
  files.observe("grown", version(2), start + 9s)
  files.observe("rewritten", version(1, second: -1), start + 9s)
  files.note_change("written", version(1), start + 9s)
  expect files.take_settled(start + 18s).keys() == ["still"]
  expect files.take_settled(start + 19s).keys() == ["grown", "rewritten", "written"]
}

test "a forgotten file is new again" {
  start = Clock.monotonic()
  var files = Settling(10s)
  files.observe("a", version(1), start)
  files.forget("a")
  expect files.take_settled(start + 10s).is_empty()
  files.observe("a", version(1), start + 10s)
  expect files.take_settled(start + 20s).keys() == ["a"]
}
