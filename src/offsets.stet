// The format of backups and baselines, which README.md describes.
import ./drift { Offsets }

// No other line can begin with %, so a file that's cut short never seems to end with this.
pub const trailer = "%END"

// A file is read whole, so without a limit, a stray one could use up the memory at every start.
// This has room for some 600,000 tools.
pub const max_file_bytes = 16 << 20

const byte_order_mark = "\u{feff}"

const name_characters =
  ascii_set_where(c => c is 'A'..='Z' | 'a'..='z' | '0'..='9' | '.' | '_' | '-')

pub table Mistake | message: Str {
  bad_name        | "expected an offset's name, such as G54 or T12"
  no_axes         | "the offset has no values"
  bad_axis        | "expected an axis and its value, such as X=-1250"
  bad_value       | "a value isn't a whole number of micrometres that fits in 64 bits"
  repeated_axis   | "the offset already has a value for that axis"
}

pub type ParseError = unfinished | damaged(line_number: Int, mistake: Mistake)

ParseError is Shown {
  fn text(self) -> Text {
    match self {
      :unfinished => "its last line isn't {trailer}"
      :damaged(line_number, mistake) => "line {line_number}: {mistake.message}"
    }
  }
}

pub spec fn ends_with_trailer(file: [u8]) -> Bool {
  file.trim_end() == "%END".bytes
    or file.trim_end() == "\u{feff}%END".bytes
    or file.trim_end().ends_with("\n%END")
}

// Returns the lines above the trailer, or none if the last line that isn't blank is another.
fn above_trailer(file: [u8]) -> [u8]? {
  above = try file.trim_end().strip_suffix(trailer)
  is_first_line = above.is_empty() or above == byte_order_mark.bytes
  if is_first_line or above.ends_with("\n") { above } else { none }
}

// Returns false if no finished file ends with these bytes.
pub fn may_end_file(last_bytes: [u8]) -> Bool {
  claim every file: List<u8> {
    if ends_with_trailer(file) and file.ends_with(last_bytes) { result }
  }

  claim if result and last_bytes.trim_end().size >= 7 { ends_with_trailer(last_bytes) }

  last_bytes.trim_end().size < byte_order_mark.size + trailer.size
    or above_trailer(last_bytes) is not none
}

// The format in README.md's words, for the claims.
pub spec fn lines_of(file: [u8]) -> List<List<u8>> {
  above = file.trim_end().strip_suffix("%END") else return []
  (above.strip_prefix("\u{feff}") else above).parts('\n')
}

spec fn words_of(line: [u8]) -> List<List<u8>> { line.cut('#').0.word_list() }
spec fn axis_of(word: [u8]) -> [u8] { word.cut('=').0 }
spec fn value_of(word: [u8]) -> Int? { parsed_int(try word.cut('=').1) }

// Whether a line's words give this value to this axis of this offset.
spec fn gives(words: [List<u8>], name: [u8], axis: [u8], value: Int) -> Bool {
  any at in 1..words.size {
    words[0] == name and axis_of(words[at]) == axis and value_of(words[at]) == value
  }
}

spec fn has_value(offsets: Offsets, name: Text, axis: Text, value: Int) -> Bool {
  offsets.get(name) is some(axes) and axes.get(axis) == value
}

// Whether the offsets have every value that the lines give, and no other.
pub spec fn are_values_of(offsets: Offsets, lines: [List<u8>]) -> Bool {
  every name: Text, axis: Text, value: Int {
    has_value(offsets, name, axis, value)
      == any line in lines { gives(words_of(line), name, axis, value) }
  }
}

spec fn is_name(word: [u8]) -> Bool {
  word.size > 0
    and every byte in word { byte is 'A'..='Z' | 'a'..='z' | '0'..='9' | '.' | '_' | '-' }
}

spec fn is_axis_and_value(word: [u8]) -> Bool {
  is_name(axis_of(word)) and value_of(word) is some(value) and -(1 << 63) <= value < 1 << 63
}

// A line is blank, or it's a name and then values for different axes.
spec fn is_valid_line(words: [List<u8>]) -> Bool {
  words.size == 0
    or (words.size > 1 and is_name(words[0]) and every at in 1..words.size {
      is_axis_and_value(words[at])
        and every earlier in 1..at { axis_of(words[earlier]) != axis_of(words[at]) }
    })
}

// Whether the line at this index is valid, and repeats no axis that a line above has given.
spec fn is_sound(lines: [List<u8>], index: Int) -> Bool {
  line = lines.get(index) else return false
  is_valid_line(words_of(line)) and every name: Text, axis: Text, value: Int, other: Int {
    if gives(words_of(line), name, axis, value) {
      every above in lines[..index] { not gives(words_of(above), name, axis, other) }
    }
  }
}

fn parse_name(word: [u8]) -> Str? {
  claim (result is not none) == is_name(word)
  claim if result is some(name) { name.bytes == word }

  if word.is_empty() or not word.all(byte => name_characters.has(byte)) { return none }
  word.utf8()
}

fn add_line(edit offsets: Offsets, line: [u8]) {
  spec given = words_of(line)
  spec repeats = any name: Text, axis: Text, value: Int, other: Int {
    gives(given, name, axis, value) and has_value(old offsets, name, axis, other)
  }

  claim succeeds == (is_valid_line(given) and not repeats)
  claim if succeeds {
    every name: Text, axis: Text, value: Int {
      has_value(offsets, name, axis, value)
        == (has_value(old offsets, name, axis, value) or gives(given, name, axis, value))
    }
  }

  (content, _comment) = line.cut('#')
  words = content.words().list()
  first_word = words.first() else return
  name = parse_name(first_word) else fail Mistake.bad_name
  if words.size == 1 { fail Mistake.no_axes }

  edit axes = offsets.get_or_insert(name, Map())
  spec earlier = axes
  for at in 1..words.size {
    invariant every done in 1..at {
      is_axis_and_value(words[done])
        and every other in 1..done { axis_of(words[other]) != axis_of(words[done]) }
    }

    invariant every done in 1..at {
      any axis: Text {
        axis_of(words[done]) == axis and axes.has(axis) and not earlier.has(axis)
      }
    }

    invariant every axis: Text, value: Int {
      (axes.get(axis) == value)
        == (earlier.get(axis) == value or any done in 1..at {
          axis_of(words[done]) == axis and value_of(words[done]) == value
        })
    }

    (letters, some(digits)) = words[at].cut('=') else fail Mistake.bad_axis
    axis = parse_name(letters) else fail Mistake.bad_axis
    prove if earlier.get(axis) is some(other) { has_value(old offsets, name, axis, other) }
    prove if value_of(words[at]) is some(value) { gives(given, name, axis, value) }
    prove if axes.has(axis) { earlier.has(axis) or not is_valid_line(given) }
    if axes.has(axis) { fail Mistake.repeated_axis }
    axes[axis] = digits.to_int() else fail Mistake.bad_value
  }
}

// This takes bytes, since a controller's comments may be in any encoding.
pub fn parse(file: [u8]) -> Offsets {
  spec lines = lines_of(file)
  claim (fails ParseError.unfinished) == not ends_with_trailer(file)
  claim if succeeds { are_values_of(result, lines) }
  claim if succeeds {
    every index in 0..lines.size { is_sound(lines, index) }
  }

  // A finished file is only refused for a real mistake, and it's the first that's named.
  claim if fails ParseError.damaged(number, _) {
    1 <= number <= lines.size
      and not is_sound(lines, number - 1)
      and every index in 0..number - 1 { is_sound(lines, index) }
  }

  above = above_trailer(file) else fail ParseError.unfinished
  var offsets: Offsets = Map(), line_number = 0
  for line in (above.strip_prefix(byte_order_mark) else above).split('\n') {
    invariant 0 <= line_number <= lines.size and _rest.remaining() == lines[line_number..]
    invariant are_values_of(offsets, lines[..line_number])
    invariant every index in 0..line_number { is_sound(lines, index) }

    line_number += 1
    add_line(edit offsets, line) catch mistake { fail ParseError.damaged(line_number, mistake) }
  }

  offsets
}
