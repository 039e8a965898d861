// stretches FOLDER... --unit UNIT --tolerance TIME --max-gap TIME
import cli
import io
import system
import ./folders { FilesRead }
import ./frames
import ./json_report
import ./matching { Time }
import ./names { FrameNames, MixedExtensions }
import ./offsets { Correction, Fault }
import ./options { Options, SensorOptions }
import ./report
import ./survey { Sensor, Survey }

table Exit             | code: u8 {
  found_stretches      | 0
  found_none           | 1
  failed               | 2
  had_unreadable_files | 3
}

fn run(given: Options) -> Exit {
  wanted = given.sensors()
  anchor = given.anchor_sensor()
  sensors = read_sensors(open_sources(wanted))
  found = survey.of(sensors, given.limits(), anchor)
  print_report(found, given)
  exit_for(found)
}

// A sensor whose frames have been chosen by their names, but not yet read.
data Source {
  wanted: SensorOptions,
  folder: io.Folder,
  chosen: FrameNames,
  correction: Correction? = none,
}

// Makes every refusal that depends on the folders before any file is read, which can take minutes.
// All the sensors pass one check before the next begins, so a mistyped name is reported at once.
fn open_sources(all_wanted: [SensorOptions]) -> List<Source> {
  opened = all_wanted.map(wanted => (wanted, io.Folder.open_to_read(wanted.folder.path())))
  refuse_repeats(all_wanted.map(wanted => wanted.folder))

  var sources = List<Source>()
  for (wanted, folder) in take opened {
    chosen = frame_names(folder, wanted)
    sources.push(Source { wanted, folder, chosen })
  }

  for edit source in sources { source.correct_times() }
  sources
}

// One folder under two names would pass for two sensors that always agree.
fn refuse_repeats(named: [cli.File]) {
  for at, folder in named {
    for earlier in named[..at] {
      if io.is_same_file(earlier.path(), folder.path()) {
        fail options.refusal("{earlier} and {folder} are the same folder")
      }
    }
  }
}

fn frame_names(folder: io.Folder, sensor: SensorOptions) -> FrameNames {
  names.choose_frames(folder.list_names(), sensor.extension) catch MixedExtensions(mixed) {
    kinds = mixed.extensions.map(each => if each.is_empty() { "no extension" } else { each })
    problem = "{sensor.name} has frames with different extensions ({kinds.join(", ")})"
    fail options.refusal("{system.unquoted_line(problem)}, so choose one with --extension")
  }
}

// Every later step takes a file's time from here, and uses its name only to read and report it.
fn Source.correct_times(edit self) {
  offset = @wanted.offset else return
  @correction = offset.correction(@chosen)
  @chosen = offset.correct(@chosen) catch Fault(fault) { fail @offset_refusal(fault) }
}

fn Source.offset_refusal(self, fault: Fault) -> cli.Error {
  problem = match fault {
    :out_of_range(time) => "put {@name_at(time)} outside the times from 0 to 2^63 - 1"
    :clash(earlier, later) => "put {@name_at(later)} at or before {@name_at(earlier)}"
  }

  options.refusal(system.unquoted_line("--offset for {@wanted.name} would {problem}"))
}

fn Source.name_at(self, time: Time) -> Text {
  frame = @chosen.timed.first_where(each => each.time == time)
  frame?.name else panic("a fault is at a frame's time")
}

// Each source's names are freed before the next one's files are read.
fn read_sensors(take sources: List<Source>) -> List<Sensor> {
  var sensors = List<Sensor>()
  for source in take sources { sensors.push(source.read_sensor()) }
  sensors
}

fn Source.read_sensor(self) -> Sensor {
  claim if succeeds { result.has_one_extension() }

  FilesRead { captures, errors } = folders.read_files(@folder, @chosen.timed)
  warn_of_unreadable(errors)
  files = frames.sift(captures, @wanted.standards)
  Sensor { name: @wanted.name, files, ignored: @chosen.ignored, correction: @correction }
}

fn warn_of_unreadable(errors: [io.Error]) {
  first = errors.first() else return
  count = system.unquoted_line(errors.size.with_noun("file", "files"))
  Log.line("stretches: couldn't read {count}, starting with {first}")
}

fn print_report(found: Survey, given: Options) {
  output = if given.json {
    json_report.text(found, given.unit, has_offsets: not given.offset.is_empty())
  } else {
    report.text(found, given.unit)
  }

  io.with_stdout(add => add(output))
}

fn exit_for(found: Survey) -> Exit {
  if found.sensors.any(sensor => sensor.files.rejects.any(file => file.flaw == :unreadable)) {
    :had_unreadable_files
  } else if found.stretches.is_empty() {
    :found_none
  } else {
    :found_stretches
  }
}

fn main() -> u8 {
  // The survey changes nothing in the folders, whatever the limits in package.stet allow.
  claim never uses files except [files.read]

  given = cli.read<Options>("stretches") catch e { return cli.report(e) }
  exit = run(given) catch e {
    return match e {
      cli.Error(mistake) => cli.report(mistake)
      io.Error(error) => io.report(Exit.failed.code, "stretches: {error}")
    }
  }

  exit.code
}
