// These tests run the real main on a simulated machine.
import json
import sim
import tasks
import server/scenarios { CommandResult, run_command, write_file }
import ./json_report { Report }

pub const usual = "cam lidar --unit ms --tolerance 10ms --max-gap 150ms"

// Runs a test's commands on a machine with an empty disk.
pub fn play(scene: fn()) { scenarios.run(main, autostart: false, scene) }

// Runs a test's commands beside two sensors that agree at 0, 100 and 200.
pub fn with_drive(scene: fn()) {
  play(() => {
    for time in [0, 100, 200] {
      write_file("cam/{time}.jpg", "picture {time}")
      write_file("lidar/{time + 10}.bin", "scan {time}")
    }

    scene()
  })
}

// Writes files that all differ.
pub fn write_files(folder: Str, names: Str) {
  for name in names.words() { write_file("{folder}/{name}", "{folder} {name}\n") }
}

// Makes a frame that can't be read. Writing a file below `path` turns it into a folder, and a
// folder that's named like a frame counts as unreadable.
pub fn write_unreadable(path: Str) { write_file("{path}/inner", "") }

// Writes `count` pictures, at 30 a second from 1000 on, but for those at the times in `lost`.
pub fn record_pictures(count: Int, lost: [Int] = []) {
  for tick in 0..count {
    time = 1000 + (tick * 100 + 1) / 3
    if not lost.has(time) { write_files("cam", "{time}.jpg") }
  }
}

// What a drawn file holds. Files that hold the same letter are identical. There are two cases for a
// picture of its own, so that it's drawn twice as often.
pub type Holding = own | also_own | a | b | empty | unreadable

// Writes drawn files, each named by what `name_of` makes of its position and its label.
pub fn write_drawn<Label>(folder: Str, files: [(Label, Holding)], name_of: fn(Int, Label) -> Text) {
  write_file("{folder}/notes.txt", "")  // so that there is a folder, even with no frames
  for at, (label, holding) in files {
    path = "{folder}/{name_of(at, label)}"
    match holding {
      :own | :also_own => write_file(path, "picture {at}")
      :a | :b => write_file(path, holding.name)
      :empty => write_file(path, "")
      :unreadable => write_unreadable(path)
    }
  }
}

// Returns the report's last line.
pub fn total(arguments: Str) -> Text { run_command(arguments).stdout.lines().last() else "" }

// Returns the report that a command with --json printed.
pub fn decoded(outcome: CommandResult) -> Report { json.decode<Report>(outcome.stdout) }

// What a command gives if it succeeds, and prints these parts as one line.
pub fn json_line(parts: [Str]) -> CommandResult { CommandResult { stdout: "{parts.join("")}\n" } }

test "a drive with one stretch" with scenarios {
  with_drive(() => {
    write_file("cam/calib.txt", "")
    write_file("cam/300.jpg", "")
    write_file("lidar/310.bin", "scan 300")
    expect run_command(usual) == CommandResult {
      stdout: """
        sensor  files  matched  unmatched  short  frozen  duplicate  unreadable  ignored
        cam         5        3          0      1       0          0           0        1
        lidar       4        3          1      0       0          0           0        0

        start  end  length  sets  ended by  why
            0  210   0.21s     3  cam       short at 300.jpg (also silent: lidar)

        1 stretch, 0.21s in all

        """,
    }
  })
}

test "a drive with no stretch exits with 1" with scenarios {
  with_drive(() => {
    outcome = run_command("{usual} --tolerance 9.999999ms")
    expect outcome.exit_code == 1 and outcome.stdout.ends_with("\nno usable stretches\n")
  })
}

// Returns each of the camera's rejected files, as in "0.jpg short".
pub fn camera_rejects(outcome: CommandResult) -> List<Text> {
  found = decoded(outcome)
  found.sensors[0].rejected.map(reject => "{reject.file} {reject.flaw.name}")
}

pub fn refusal(message: Str) -> CommandResult {
  CommandResult { exit_code: 2, stderr: "stretches: {message}\n" }
}

test "JSON has every set and every rejected file" with scenarios {
  with_drive(() => {
    write_file("cam/100.jpg", "")
    expect run_command("{usual} --json") == json_line([
      `{"unit":"ms","sensors":[`,
      `{"name":"cam","sound":2,"ignored":0,"rejected":[{"file":"100.jpg","flaw":"short"}]},`,
      `{"name":"lidar","sound":3,"ignored":0,"rejected":[]}],"stretches":[`,
      `{"start":"0","end":"10",`,
      `"ended_by":{"sensor":"cam","cause":"short","file":"100.jpg","also_silent":[]},`,
      `"sets":[["0.jpg","10.bin"]]},`,
      `{"start":"200","end":"210",`,
      `"ended_by":{"sensor":"cam","cause":"stopped","also_silent":["lidar"]},`,
      `"sets":[["200.jpg","210.bin"]]}]}`,
    ])
  })
}

// What a sensor does at one tick of its clock. Ticks are 100 apart.
type Tick = on_time | late | skipped | cut_short | repeated
type Ticks = List<(Tick, Tick)> where it.size <= 12

// Writes a sensor's files, and returns the name of each tick's sound frame.
fn record(folder: Str, ticks: [Tick]) -> List<Text?> {
  write_file("{folder}/calib.txt", "")
  var sound = List<Text?>(), last_whole: Int? = none, picture = ""
  for at, tick in ticks {
    name = "{at * 100 + if tick == :late { 11 } else { 0 }}.bin"
    sound.push(none)
    if tick == :skipped { continue }
    if tick == :cut_short {
      write_file("{folder}/{name}", "")
      continue
    }

    if tick == :repeated and last_whole is some(original) {
      sound[original] = none
    } else {
      picture = "picture {at}"
      sound[at] = name
    }

    write_file("{folder}/{name}", picture)
    last_whole = at
  }

  sound
}

// A stretch is a run of ticks at which both sensors have sound frames of the same name.
test "the command agrees with a plain model" (ticks: Ticks) with scenarios {
  play(() => {
    cam = record("cam", ticks.map(pair => pair.0))
    lidar = record("lidar", ticks.map(pair => pair.1))
    agreed = List.filled_by(ticks.size, at => if cam[at] == lidar[at] { cam[at] } else { none })
    expected = agreed
      .split_where(name => name is none)
      .filter(names => not names.is_empty())
      .map(names => names.filter_map(name => name).map(name => List.filled(2, name)))

    outcome = run_command("{usual} --json")
    found = decoded(outcome)
    expect found.stretches.map(stretch => stretch.sets) == expected
    expect outcome.exit_code == if expected.is_empty() { 1 } else { 0 }
  })
}

// Returns the files of every set, as in "0.jpg 10.bin".
pub fn sets_of(arguments: Str) -> List<Text> {
  found = decoded(run_command("{arguments} --json"))
  found.stretches.flat_map(stretch => stretch.sets).map(set => set.join(" "))
}

pub const wide = "cam lidar --unit ms --tolerance 50ms --max-gap 250ms"

// Five sweeps from `first_sweep` on, and a camera on the same trigger that lost some pictures.
pub fn record_lost_pictures(first_sweep: Int, lost: [Int]) {
  record_pictures(15, lost)
  for tick in 0..5 { write_files("lidar", "{first_sweep + 100 * tick}.bin") }
}
