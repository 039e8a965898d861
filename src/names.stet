// Reads from files' names which of them are frames, and when each was captured.
import ./matching { Time }

pub data FrameName { name: Text, time: Time }

// Returns all that follows the first dot, or none if there is no dot.
fn FrameName.extension(self) -> Str? {
  (_, ending) = @name.cut('.')
  ending
}

// The names in one folder that have a time, and how many others there are.
pub type FrameNames { pub readonly timed: List<FrameName>, pub readonly ignored: Size }
  claim have_one_extension(@timed.map(frame => frame.name))

// Returns the same names, each with the time at its position in `times`.
pub fn FrameNames.with_times(self, times: [Time]) -> FrameNames {
  proved require times.size == @timed.size

  timed = List.filled_by(times.size, at => FrameName { name: @timed[at].name, time: times[at] })
  FrameNames { timed, ignored: @ignored }
}

// The extensions are in order. Having none is written as "".
pub data MixedExtensions { extensions: List<Text> }

// Fails if the frames would have different extensions, since the names can't say which are
// sidecars.
pub fn choose_frames(all_names: [Text], extension: Str?) -> FrameNames {
  claim fails == not have_one_extension(all_names.filter(name => is_frame_name(name, extension)))

  timed = all_names.filter_map(name => FrameName { name, time: try capture_time(name, extension) })
  if timed.any(frame => frame.extension() != timed[0].extension()) {
    extensions = Set.of(timed.map(frame => frame.extension() else ""))
    fail MixedExtensions { extensions: extensions.keys().sorted().map(each => copy each) }
  }

  FrameNames { timed, ignored: all_names.size - timed.size }
}

// Returns none unless the name is a whole number followed by `extension`, or by nothing if that's
// empty. If it's none, the name may have any one extension that begins with a letter, or no
// extension. That keeps out 12.5.png, whose time isn't 12, and 12.png.part, which isn't finished.
pub fn capture_time(name: Str, extension: Str?) -> Time? {
  claim if result is some(time) { time == value_of_digits(name.cut('.').0, 10) }
  claim (result is not none) == is_frame_name(name, extension)

  (digits, ending) = name.cut('.')
  is_frame = if extension is some(wanted) {
    if wanted.is_empty() { ending is none } else { ending == wanted }
  } else {
    if ending is some(found) { is_plain_extension(found) } else { true }
  }

  if is_frame { Time(try digits.parse_digits(10)) } else { none }
}

fn is_plain_extension(ending: Str) -> Bool {
  ending.get(0) is some(first) and first.is_letter() and not ending.has('.')
}

spec fn is_frame_name(name: Str, extension: Str?) -> Bool {
  (number, ending) = name.cut('.')
  is_number = number.size > 0
    and (every c in number.bytes { '0' <= c <= '9' })
    and value_of_digits(number, 10) < 1 << 63
  if extension == "" { return is_number and ending is none }
  if extension is not none { return is_number and ending == extension }
  found = ending else return is_number
  is_number
    and found.size > 0
    and found[0] is 'a'..='z' | 'A'..='Z'
    and every c in found.bytes { c != '.' }
}

// All that follows the first dot is the same in every name, or none of them has a dot.
pub spec fn have_one_extension(names: [Text]) -> Bool {
  every a in names {
    every b in names { a.cut('.').1 == b.cut('.').1 }
  }
}

// Whatever the time, a frame that's named in the usual way is never passed over.
pub proof fn usual_names_are_frames(name: Str, time: Time, width: Int) {
  require name.bytes == zero_padded(time, width) + ".jpg".bytes
  claim capture_time(name, none) == time and capture_time(name, "jpg") == time

  number_reads_back(time, width)
}
