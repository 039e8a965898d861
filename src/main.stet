// stretches FOLDER... --unit UNIT --tolerance TIME --max-gap TIME
import cli
import io
import system
import ./folders { FilesRead }
import ./frames
import ./json_report
import ./matching { Time }
import ./names { FrameNames, MixedExtensions }
import ./offsets { Correction, Fault }
import ./options { Options, SensorOptions }
import ./report
import ./survey { Sensor }

table Exit             | code: u8 {
  found_stretches      | 0
  found_none           | 1
  failed               | 2
  had_unreadable_files | 3
}

fn run(given: Options) -> Exit {
  wanted = given.sensors()
  anchor = given.anchor_sensor()
  opened = open_folders(given.folders)

  // A refusal comes before any file is read, which can take minutes.
  var all_chosen = List.filled_by(opened.size, at => frame_names(opened[at], wanted[at]))
  var corrections = List<Correction?>()
  for at, edit chosen in all_chosen { corrections.push(correct_times(edit chosen, wanted[at])) }

  var sensors = List<Sensor>(), has_unreadable = false
  for at, chosen in take all_chosen {
    invariant every sensor in sensors { sensor.has_one_extension() }

    SensorOptions { name, standards, .. } = wanted[at]
    FilesRead { captures, errors } = folders.read_files(opened[at], chosen.timed)
    if errors.first() is some(first) {
      has_unreadable = true
      count = system.unquoted_line(errors.size.with_noun("file", "files"))
      Log.line("stretches: couldn't read {count}, starting with {first}")
    }

    files = frames.sift(captures, standards)
    sensors.push(Sensor { name, files, ignored: chosen.ignored, correction: corrections[at] })
  }

  found = survey.of(sensors, given.limits(), anchor)
  output = if given.json {
    json_report.text(found, given.unit, has_offsets: not given.offset.is_empty())
  } else {
    report.text(found, given.unit)
  }

  io.with_stdout(add => add(output))
  if has_unreadable {
    :had_unreadable_files
  } else if found.stretches.is_empty() {
    :found_none
  } else {
    :found_stretches
  }
}

// Opens them all before any is read, so that a mistyped name is reported at once.
fn open_folders(named: [cli.File]) -> List<io.Folder> {
  opened = named.map(folder => io.Folder.open_to_read(folder.path()))

  // One folder under two names would pass for two sensors that always agree.
  for at, folder in named {
    for earlier in named[..at] {
      if io.is_same_file(earlier.path(), folder.path()) {
        fail options.refusal("{earlier} and {folder} are the same folder")
      }
    }
  }

  opened
}

fn frame_names(folder: io.Folder, sensor: SensorOptions) -> FrameNames {
  names.choose_frames(folder.list_names(), sensor.extension) catch MixedExtensions(mixed) {
    kinds = mixed.extensions.map(each => if each.is_empty() { "no extension" } else { each })
    problem = "{sensor.name} has frames with different extensions ({kinds.join(", ")})"
    fail options.refusal("{system.unquoted_line(problem)}, so choose one with --extension")
  }
}

// Every later step takes a file's time from here, and uses its name only to read and report it.
fn correct_times(edit chosen: FrameNames, sensor: SensorOptions) -> Correction? {
  offset = try sensor.offset
  correction = offset.correction(chosen)
  chosen = offset.correct(chosen) catch Fault(fault) {
    problem = match fault {
      :out_of_range(time) => "put {name_at(chosen, time)} outside the times from 0 to 2^63 - 1"
      :clash(earlier, later) =>
        "put {name_at(chosen, later)} at or before {name_at(chosen, earlier)}"
    }

    fail options.refusal(system.unquoted_line("--offset for {sensor.name} would {problem}"))
  }

  correction
}

fn name_at(chosen: FrameNames, time: Time) -> Text {
  chosen.timed.first_where(frame => frame.time == time)?.name
    else panic("a fault is at a frame's time")
}

fn main() -> u8 {
  // The survey changes nothing in the folders, whatever the limits in package.stet allow.
  claim never uses files except [files.read]

  given = cli.read<Options>("stretches") catch e { return cli.report(e) }
  exit = run(given) catch e {
    return match e {
      cli.Error(mistake) => cli.report(mistake)
      io.Error(error) => io.report(Exit.failed.code, "stretches: {error}")
    }
  }

  exit.code
}
