// Which names are frames, and the refusal of a folder that has several extensions.
import server/scenarios { CommandResult, run_command, write_file }
import ../main {
  Holding, decoded, play, refusal, total, usual, with_drive, write_drawn, write_files,
}

fn mixed_refusal(folder: Str, extensions: Str) -> CommandResult {
  advice = "so choose one with --extension (see --help)"
  refusal("{folder} has frames with different extensions ({extensions}), {advice}")
}

test "an extension tells frames from their sidecars" with scenarios {
  with_drive(() => {
    for time in [0, 100, 200] { write_file("cam/{time}.json", "exposure {time}") }
    expect run_command(usual) == mixed_refusal("cam", "jpg, json")
    expect total("{usual} --extension cam={each("jpg", ".jpg")}") == "1 stretch, 0.21s in all"
  })
}

test "an empty extension tells bare names from their sidecars" with scenarios {
  play(() => {
    write_files("cam", "1000 1100 1000.json 1100.json 1200.json")
    write_files("lidar", "1004.bin 1104.bin 1204.bin")
    choice = each("--extension cam=", `--extension "" --extension lidar=bin`)
    expect run_command("{usual} {choice}") == CommandResult {
      stdout: """
        sensor  files  matched  unmatched  short  frozen  duplicate  unreadable  ignored
        cam         5        2          0      0       0          0           0        3
        lidar       3        2          1      0       0          0           0        0

        start   end  length  sets  ended by  why
         1000  1104  0.104s     2  cam       no more frames (also silent: lidar)

        1 stretch, 0.104s in all

        """,
    }
  })
}

test "sidecars that outlast their pictures don't pass for them" with scenarios {
  play(() => {
    write_files("cam", "1000.jpg 1100.jpg 1200.jpg")
    write_files("cam", "1000.json 1100.json 1200.json 1300.json 1400.json 1500.json")
    write_files("lidar", "1004.bin 1104.bin 1204.bin 1304.bin 1404.bin 1504.bin")
    expect run_command("{usual} {each("", "--json")}") == mixed_refusal("cam", "jpg, json")
    expect run_command("{usual} --extension cam=jpg") == CommandResult {
      stdout: """
        sensor  files  matched  unmatched  short  frozen  duplicate  unreadable  ignored
        cam         9        3          0      0       0          0           0        6
        lidar       6        3          3      0       0          0           0        0

        start   end  length  sets  ended by  why
         1000  1204  0.204s     3  cam       no more frames

        1 stretch, 0.204s in all

        """,
    }
  })
}

test "capitals matter in an extension, even an empty file's, and the folder is named"
    with scenarios {
  play(() => {
    write_files("cam", "1000.jpg 1000.json 1100.jpg")
    write_files("lidar", "1004.bin 1104.bin")
    write_file("lidar/1204.BIN", "")
    expect run_command("{usual} --extension cam=jpg") == mixed_refusal("lidar", "BIN, bin")
    expect run_command(usual) == mixed_refusal("cam", "jpg, json")
  })
}

test "ignored names and leading zeros don't make a second extension" with scenarios {
  play(() => {
    write_files("cam", "1000.jpg 1100.jpg 1200.jpg.part notes.txt")
    write_files("lidar", "1004 1104 1204 01204")
    expect run_command(usual) == CommandResult {
      stdout: """
        sensor  files  matched  unmatched  short  frozen  duplicate  unreadable  ignored
        cam         4        2          0      0       0          0           0        2
        lidar       4        2          0      0       0          2           0        0

        start   end  length  sets  ended by  why
         1000  1104  0.104s     2  cam       no more frames (also silent: lidar)

        1 stretch, 0.104s in all

        """,
    }
  })
}

test "an extension can't send commands to the terminal" with scenarios {
  with_drive(() => {
    write_file("cam/0.a\u{1b}[2J", "")
    expect run_command(usual) == mixed_refusal("cam", `a\x1b[2J, jpg`)
  })
}

// How a drawn name may end. `kind` is its extension as a message lists it, or none if it's ignored.
table Suffix | text: Str   | kind: Str? {
  bare       | ""          | "no extension"
  capitals   | ".JPG"      | "JPG"
  picture    | ".jpg"      | "jpg"
  sidecar    | ".json"     | "json"
  unfinished | ".jpg.part" | none
  fraction   | ".5"        | none
  dot        | "."         | none
  no_time    | "x.txt"     | none
}

type Choosable = Suffix where it.kind is not none
type DrawnFiles = List<(Suffix, Holding)> where it.size <= 4
data DrawnFolder { files: DrawnFiles, chosen: Choosable? }

// Writes a file at each tick, and returns the folder's part of the command line.
fn DrawnFolder.write(self, folder: Str) -> Text {
  write_drawn(folder, @files, (tick, suffix) => "{tick * 100}{suffix.text}")
  if @chosen is some(suffix) { "{folder} --extension {folder}={suffix.text}" } else { folder }
}

// Returns the suffixes of the names that would be frames.
fn DrawnFolder.frames(self) -> List<Suffix> {
  @files.map(file => file.0).filter(suffix => if @chosen is some(chosen) {
    suffix == chosen
  } else {
    suffix.kind is not none
  })
}

test "a survey is printed just if each sensor's frames have one extension" (
  radar: DrawnFolder,
  cam: DrawnFolder,
) with scenarios {
  play(() => {
    folders = "{radar.write("radar")} {cam.write("cam")}"
    outcome = run_command("{folders} --unit ms --tolerance 0s --max-gap 1s --json")
    for (name, drawn) in [("radar", radar), ("cam", cam)] {
      kinds = Suffix.all.filter(suffix => drawn.frames().has(suffix)).filter_map(each => each.kind)
      if kinds.size > 1 {
        expect outcome == mixed_refusal(name, kinds.join(", "))
        return
      }
    }

    found = decoded(outcome)
    expect found.sensors.map(sensor => sensor.sound + sensor.rejected.size)
      == [radar.frames().size, cam.frames().size]
  })
}
