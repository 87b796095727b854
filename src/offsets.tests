const sample = """
  # mill-3, night shift
  G54 X=-125400 Y=+88250 Z=0

  END L=152300  # an end mill
  G54.1-P2 X=7
  %END
  """

fn written(offsets: Offsets) -> Text {
  var text = ""
  for name, axes in offsets {
    for axis, value in axes { text.add("{name} {axis}={value}\n") }
  }

  text + "%END\n"
}

test "a file has an offset on each line" {
  expect written(parse(sample))
    == "G54 X=-125400\nG54 Y=88250\nG54 Z=0\nEND L=152300\nG54.1-P2 X=7\n%END\n"
  expect parse(written(parse(sample))) == parse(sample)
  expect parse("%END").is_empty()
}

test "files from Windows and from old controllers are read too" {
  expect parse("\u{feff}" + sample.replace("\n", "\r\n") + "\r\n\r\n") == parse(sample)
  expect parse("\u{feff}%END\r\n").is_empty()
  latin_1: List<u8> = ['#', 0xb5, 'm', '\n']
  expect parse(concat([latin_1, sample])) == parse(sample)
}

test "a file that's cut short anywhere is unfinished" {
  expect parse(sample.bytes[..each(0..sample.size)]) fails :unfinished
}

test "the trailer is a whole line, and the last one" {
  expect parse(each("G54 X=1 %END\n", "# %END\n", "%END\nG54 X=1\n", "%ENDS\n")) fails :unfinished
  expect parse("%END\nG54 X=1\n%END\n") fails :damaged(1, :bad_name)
}

test "a mistake is named with its line" {
  expect parse("\nX=1 Y=2\n%END") fails :damaged(2, :bad_name)
  expect parse("G54\n%END") fails :damaged(1, :no_axes)
  expect parse("G54 {each("X1", "=1", "X = 1")}\n%END") fails :damaged(1, :bad_axis)
  value = each("", "1.5", "--1", "1e3", "9223372036854775808")
  expect parse("G54 X={value}\n%END") fails :damaged(1, :bad_value)
  expect parse("G54 X=1\nG54 X=1\n%END") fails :damaged(2, :repeated_axis)
}

test "any values are read back" (values: List<(u8, Int, Int)>) {
  var offsets: Offsets = Map()
  for (tool, length, radius) in values {
    offsets["T{tool}"] = Map.of_pairs([("L", length), ("R", radius)])
  }

  expect parse(written(offsets)) == offsets
}

test "a damaged byte never causes a panic" (position: u16, byte: u8) {
  var file = copy sample.bytes
  file[Int(position) % file.size] = byte
  _ = parse(file) catch _ { return }
}

test "every ending of a finished file may end a file" {
  file = "{each(sample, "\u{feff}%END")}\r\n \n"
  expect may_end_file(file.bytes[each(0..=file.size)..])
  expect not may_end_file("G54 X=1\n")
}
