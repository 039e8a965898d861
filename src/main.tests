// What the tests in command/ share. They run the real main on a simulated machine, and have a file
// for each subject. A helper that only one subject needs is in that subject's file.
import json
import server/scenarios { CommandResult, run_command, write_file }
import ./json_report { Report }

pub const usual = "cam lidar --unit ms --tolerance 10ms --max-gap 150ms"

// This tolerance takes in several pictures of a camera that takes 30 a second.
pub const wide = "cam lidar --unit ms --tolerance 50ms --max-gap 250ms"

// Runs a test's commands on a machine with an empty disk.
pub fn play(scene: fn()) { scenarios.run(main, autostart: false, scene) }

// Runs a test's commands beside two sensors that agree at 0, 100 and 200.
pub fn with_drive(scene: fn()) {
  play(() => {
    for time in [0, 100, 200] {
      write_file("cam/{time}.jpg", "picture {time}")
      write_file("lidar/{time + 10}.bin", "scan {time}")
    }

    scene()
  })
}

// Writes files that all differ.
pub fn write_files(folder: Str, names: Str) {
  for name in names.words() { write_file("{folder}/{name}", "{folder} {name}\n") }
}

// Makes a frame that can't be read. Writing a file below `path` turns it into a folder, and a
// folder that's named like a frame counts as unreadable.
pub fn write_unreadable(path: Str) { write_file("{path}/inner", "") }

// Writes `count` pictures, at 30 a second from 1000 on, but for those at the times in `lost`.
pub fn record_pictures(count: Int, lost: [Int] = []) {
  for tick in 0..count {
    time = 1000 + (tick * 100 + 1) / 3
    if not lost.has(time) { write_files("cam", "{time}.jpg") }
  }
}

// Five sweeps from `first_sweep` on, and a camera on the same trigger that lost some pictures.
pub fn record_lost_pictures(first_sweep: Int, lost: [Int]) {
  record_pictures(15, lost)
  for tick in 0..5 { write_files("lidar", "{first_sweep + 100 * tick}.bin") }
}

// What a drawn file holds. Files that hold the same letter are identical. There are two cases for a
// picture of its own, so that it's drawn twice as often.
pub type Holding = own | also_own | a | b | empty | unreadable

// Writes drawn files, each named by what `name_of` makes of its position and its label.
pub fn write_drawn<Label>(folder: Str, files: [(Label, Holding)], name_of: fn(Int, Label) -> Text) {
  write_file("{folder}/notes.txt", "")  // so that there is a folder, even with no frames
  for at, (label, holding) in files {
    path = "{folder}/{name_of(at, label)}"
    match holding {
      :own | :also_own => write_file(path, "picture {at}")
      :a | :b => write_file(path, holding.name)
      :empty => write_file(path, "")
      :unreadable => write_unreadable(path)
    }
  }
}

// Returns the report's last line.
pub fn total(arguments: Str) -> Text { run_command(arguments).stdout.lines().last() else "" }

// Returns the report that a command with --json printed.
pub fn decoded(outcome: CommandResult) -> Report { json.decode<Report>(outcome.stdout) }

// Returns the files of every set, as in "0.jpg 10.bin".
pub fn sets_of(arguments: Str) -> List<Text> {
  found = decoded(run_command("{arguments} --json"))
  found.stretches.flat_map(stretch => stretch.sets).map(set => set.join(" "))
}

// Returns each of the camera's rejected files, as in "0.jpg short".
pub fn camera_rejects(outcome: CommandResult) -> List<Text> {
  found = decoded(outcome)
  found.sensors[0].rejected.map(reject => "{reject.file} {reject.flaw.name}")
}

// What a command gives if it succeeds, and prints these parts as one line.
pub fn json_line(parts: [Str]) -> CommandResult { CommandResult { stdout: "{parts.join("")}\n" } }

// What a command gives if it makes no survey.
pub fn refusal(message: Str) -> CommandResult {
  CommandResult { exit_code: 2, stderr: "stretches: {message}\n" }
}
