// The format of backups and baselines, which README.md describes.
import ./drift { Offsets }

// No other line can begin with %, so a file that's cut short never seems to end with this.
pub const trailer = "%END"

const byte_order_mark = "\u{feff}"

const name_characters =
  ascii_set_where(c => c is 'A'..='Z' | 'a'..='z' | '0'..='9' | '.' | '_' | '-')

pub table Mistake | message: Str {
  bad_name        | "expected an offset's name, such as G54 or T12"
  no_axes         | "the offset has no values"
  bad_axis        | "expected an axis and its value, such as X=-1250"
  bad_value       | "a value isn't a whole number of micrometres that fits in 64 bits"
  repeated_axis   | "the offset already has a value for that axis"
}

pub type ParseError = unfinished | damaged(line_number: Int, mistake: Mistake)

ParseError is Shown {
  fn text(self) -> Text {
    match self {
      :unfinished => "its last line isn't {trailer}"
      :damaged(line_number, mistake) => "line {line_number}: {mistake.message}"
    }
  }
}

pub spec fn ends_with_trailer(file: [u8]) -> Bool {
  file.trim_end() == "%END".bytes
    or file.trim_end() == "\u{feff}%END".bytes
    or file.trim_end().ends_with("\n%END")
}

// Returns the lines above the trailer, or none if the last line that isn't blank is another.
fn above_trailer(file: [u8]) -> [u8]? {
  above = try file.trim_end().strip_suffix(trailer)
  is_first_line = above.is_empty() or above == byte_order_mark.bytes
  if is_first_line or above.ends_with("\n") { above } else { none }
}

// Returns false if no finished file ends with these bytes.
pub fn may_end_file(last_bytes: [u8]) -> Bool {
  claim every file: List<u8> {
    if ends_with_trailer(file) and file.ends_with(last_bytes) { result }
  }

  claim if result and last_bytes.trim_end().size >= 7 { ends_with_trailer(last_bytes) }

  last_bytes.trim_end().size < byte_order_mark.size + trailer.size
    or above_trailer(last_bytes) is not none
}

fn parse_name(word: [u8]) -> Str? {
  if word.is_empty() or not word.all(byte => name_characters.has(byte)) { return none }
  word.utf8()
}

fn add_line(edit offsets: Offsets, line: [u8]) {
  (content, _comment) = line.cut('#')
  words = content.words().list()
  first_word = words.first() else return
  name = parse_name(first_word) else fail Mistake.bad_name
  if words.size == 1 { fail Mistake.no_axes }

  edit axes = offsets.get_or_insert(name, Map())
  for word in words[1..] {
    (letters, some(digits)) = word.cut('=') else fail Mistake.bad_axis
    axis = parse_name(letters) else fail Mistake.bad_axis
    if axes.has(axis) { fail Mistake.repeated_axis }
    axes[axis] = digits.to_int() else fail Mistake.bad_value
  }
}

// This takes bytes, since a controller's comments may be in any encoding.
pub fn parse(file: [u8]) -> Offsets {
  claim (fails ParseError.unfinished) == not ends_with_trailer(file)

  lines = above_trailer(file) else fail ParseError.unfinished
  var offsets: Offsets = Map(), line_number = 0
  for line in (lines.strip_prefix(byte_order_mark) else lines).split('\n') {
    line_number += 1
    add_line(edit offsets, line) catch mistake { fail ParseError.damaged(line_number, mistake) }
  }

  offsets
}
