// The command line.
import cli
import time { NanoDuration }
import ./frames { RunLength, Standards }
import ./matching { Span, Time }
import ./offsets { Mark, Offset }
import ./stretches { Limits }
import ./units { Unit }

type Folders = List<cli.File> where it.size > 0
type Length = NanoDuration where it.ns >= 0, "can't be negative"

// Lists the periods when every sensor left a sound frame close enough in time. Each FOLDER is one
// sensor's, and holds a file for each frame, named by its capture time. An option that can be
// repeated also takes a value for one sensor, as in --min-bytes lidar=4096.
pub data Options {
  folders: Folders,
  unit: Unit,              // the unit of the times in the names
  tolerance: Length,       // the most that a set of frames may span, such as 20ms
  max_gap: Length,         // the longest that a sensor may go without a matched frame
  min_bytes: List<Text>,   // a smaller file is short (1 by default)
  frozen_run: List<Text>,  // this many identical frames in a row are frozen (2 by default)
  extension: List<Text>,   // only files with this extension, or with none if it's "", are frames
  offset: List<Text>,      // correct a clock: lidar=-25ms, or with marks, lidar=-25ms@1000
  anchor: Text?,           // pair this sensor's frames with the others' nearest (name the slowest)
  json: Bool,              // print JSON, with the files of every set and every rejected file
} where tolerance.ns <= max_gap.ns, "--tolerance can't be longer than --max-gap"

pub Options is cli.Cli {
  folders as "FOLDER",
  unit as "--unit",
  tolerance as "--tolerance TIME",
  max_gap as "--max-gap TIME",
  anchor as "--anchor FOLDER"
}

// The failure for a command line that can't be surveyed as it stands.
pub fn refusal(reason: LogLine) -> cli.Error { cli.invalid("stretches", reason) }

pub fn Options.limits(self) -> Limits {
  // A span is within a limit just if it's within the time that the user gave.
  claim every span: Span {
    (span <= result.tolerance) == (span * @unit.nanoseconds <= @tolerance.ns)
      and (span <= result.max_gap) == (span * @unit.nanoseconds <= @max_gap.ns)
  }

  Limits { tolerance: @unit.limit(@tolerance.ns), max_gap: @unit.limit(@max_gap.ns) }
}

// How one sensor's folder is read.
pub data SensorOptions {
  folder: cli.File,
  name: Text,
  extension: Text?,
  standards: Standards,
  offset: Offset?,
}

// Returns the options of each folder. Fails with a `cli.Error` if any is invalid.
pub fn Options.sensors(self) -> List<SensorOptions> {
  names = @sensor_names()
  min_bytes = per_sensor<Size>(
    "--min-bytes",
    @min_bytes,
    names,
    "a whole number",
    value => Size.of(try value.parse_digits(10)),
  )
  frozen_runs = per_sensor<RunLength>(
    "--frozen-run",
    @frozen_run,
    names,
    "a whole number from 2 up",
    value => RunLength.of(try value.parse_digits(10)),
  )
  extensions =
    per_sensor<Text>("--extension", @extension, names, "an extension, such as jpg", parse_extension)
  all_offsets = offsets_of(@offset, names, @unit)

  List.filled_by(names.size, at => SensorOptions {
    folder: @folders[at],
    name: names[at],
    extension: extensions[at],
    standards: Standards { min_bytes: min_bytes[at] else 1, frozen_run: frozen_runs[at] else 2 },
    offset: all_offsets[at],
  })
}

// Returns the anchor's position among the folders, if one was named. Fails with a `cli.Error` if it
// isn't one of them.
pub fn Options.anchor_sensor(self) -> Int? { find_sensor("--anchor", try @anchor, @sensor_names()) }

fn Options.sensor_names(self) -> List<Text> { @folders.map(folder => sensor_name(folder.text())) }

// A shell adds a slash when it completes a folder's name.
fn sensor_name(folder: Str) -> Text {
  trimmed = folder.trim_end_chars("/")
  if trimmed.is_empty() { folder } else { trimmed }
}

expect sensor_name("/") == "/"

// It has to begin with a letter, or it could be the fraction of a time. An empty value stands for
// having no extension.
fn parse_extension(value: Str) -> Text? {
  if value.is_empty() { return "" }
  extension = value.trim_prefix(".")
  if extension.get(0) is some(first) and first.is_letter() { extension } else { none }
}

// Returns each sensor's value of an option whose uses are VALUE, for all sensors, or FOLDER=VALUE,
// which overrides that for one.
fn per_sensor<T: Copy + Owned>(
  option: Literal,
  values: [Text],
  names: [Text],
  expected: Literal,
  parse: fn(Str) -> T?,
) -> List<T?> {
  var general: T? = none, specific = List<T?>.filled(names.size, none)
  for given in values {
    (before, after) = given.cut_last('=')
    value = parse(after else before) else fail refusal("{option} has to be {expected}")
    if after is none {
      general = value
    } else {
      specific[find_sensor(option, before, names)] = value
    }
  }

  specific.map(value => value else general)
}

fn find_sensor(option: Literal, folder: Str, names: [Text]) -> Int {
  names.find(sensor_name(folder)) else fail refusal("{option}: {folder} isn't one of the folders")
}

// One use of --offset. It's a mark if it has a time, and otherwise a plain offset.
data GivenOffset { sensor: Int, amount: Int, time: Time? }

// Returns each sensor's offset, if it was given one.
fn offsets_of(values: [Text], names: [Text], unit: Unit) -> List<Offset?> {
  given = values.map(value => parse_offset(value, names, unit))
  List.filled_by(names.size, sensor => {
    own = given.filter(each => each.sensor == sensor)
    if own.is_empty() { return none }
    if own.any(each => each.time is none) and own.any(each => each.time is not none) {
      fail refusal("--offset: {names[sensor]} has both a plain offset and a mark")
    }

    // A plain offset is a lone mark, whose time makes no difference.
    some(Offset(own.map(each => Mark { time: each.time else 0, amount: each.amount })))
  })
}

// Reads FOLDER=AMOUNT or FOLDER=AMOUNT@TIME. A folder's name may have = or @ in it.
fn parse_offset(value: Str, names: [Text], unit: Unit) -> GivenOffset {
  (folder, some(rest)) = value.cut_last('=') else fail malformed_offset(value)
  (length, digits) = rest.cut('@')
  amount = unit.amount(length) catch e {
    fail match e {
      :malformed => malformed_offset(value)
      :not_whole => refusal("--offset: {length} isn't a whole number of {unit.name}")
    }
  }

  time: Time? = if digits is some(written) {
    Time(written.parse_digits(10) else fail malformed_offset(value))
  } else {
    none
  }

  GivenOffset { sensor: find_sensor("--offset", folder, names), amount, time }
}

fn malformed_offset(value: Str) -> cli.Error {
  refusal("--offset: {value} isn't like lidar=-25ms or lidar=-25ms@1000")
}
