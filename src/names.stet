// Reads a frame's capture time from its file's name.
import ./matching { Time }

// Returns none unless the name is a whole number followed by `extension`. If that's none, the name
// may have any one extension that begins with a letter, or no extension. That keeps out 12.5.png,
// whose time isn't 12, and 12.png.part, which isn't finished.
pub fn capture_time(name: Str, extension: Str?) -> Time? {
  claim if result is some(time) { time == value_of_digits(name.cut('.').0, 10) }

  (digits, ending) = name.cut('.')
  is_frame = if extension is some(wanted) {
    ending is some(found) and found == wanted
  } else {
    if ending is some(found) { is_plain_extension(found) } else { true }
  }

  if is_frame { Time(try digits.parse_digits(10)) } else { none }
}

fn is_plain_extension(ending: Str) -> Bool {
  ending.get(0) is some(first) and first.is_letter() and not ending.has('.')
}
