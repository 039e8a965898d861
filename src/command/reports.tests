// The stretches that the two reports list, with no offset or anchor.
import server/scenarios { CommandResult, run_command, write_file }
import ../main { decoded, json_line, play, usual, with_drive, write_files }

test "the report has a table of sensors, a table of stretches and a total" with scenarios {
  with_drive(() => {
    write_file("cam/calib.txt", "")
    write_file("cam/300.jpg", "")
    write_file("lidar/310.bin", "scan 300")
    expect run_command(usual) == CommandResult {
      stdout: """
        sensor  files  matched  unmatched  short  frozen  duplicate  unreadable  ignored
        cam         5        3          0      1       0          0           0        1
        lidar       4        3          1      0       0          0           0        0

        start  end  length  sets  ended by  why
            0  210   0.21s     3  cam       short at 300.jpg (also silent: lidar)

        1 stretch, 0.21s in all

        """,
    }
  })
}

test "a drive with no stretch exits with 1" with scenarios {
  with_drive(() => {
    outcome = run_command("{usual} --tolerance 9.999999ms")
    expect outcome.exit_code == 1 and outcome.stdout.ends_with("\nno usable stretches\n")
  })
}

test "a drive with no stretch still has its table of sensors" with scenarios {
  play(() => {
    write_files("cam", "1000.jpg 1100.jpg")
    write_files("lidar", "1011.bin 1111.bin")
    expect run_command(usual) == CommandResult {
      exit_code: 1,
      stdout: """
        sensor  files  matched  unmatched  short  frozen  duplicate  unreadable  ignored
        cam         2        0          2      0       0          0           0        0
        lidar       2        0          2      0       0          0           0        0

        no usable stretches

        """,
    }
  })
}

test "two stretches can overlap, and the total counts that time once" with scenarios {
  play(() => {
    write_files("cam", "1000.jpg 1200.jpg")
    write_files("lidar", "1150.bin 1250.bin")
    write_files("radar", "1000.pcd 1100.pcd")
    command = "cam lidar radar --unit s --tolerance 150s --max-gap 2m30s"
    expect run_command(command) == CommandResult {
      stdout: """
        sensor  files  matched  unmatched  short  frozen  duplicate  unreadable  ignored
        cam         2        2          0      0       0          0           0        0
        lidar       2        2          0      0       0          0           0        0
        radar       2        2          0      0       0          0           0        0

        start   end  length  sets  ended by  why
         1000  1150    150s     1  cam       frames missing
         1100  1250    150s     1  radar     no more frames (also silent: cam, lidar)

        2 stretches, 250s in all

        """,
    }
  })
}

test "JSON has every set and every rejected file" with scenarios {
  with_drive(() => {
    write_file("cam/100.jpg", "")
    expect run_command("{usual} --json") == json_line([
      `{"unit":"ms","sensors":[`,
      `{"name":"cam","sound":2,"ignored":0,"rejected":[{"file":"100.jpg","flaw":"short"}]},`,
      `{"name":"lidar","sound":3,"ignored":0,"rejected":[]}],"stretches":[`,
      `{"start":"0","end":"10",`,
      `"ended_by":{"sensor":"cam","cause":"short","file":"100.jpg","also_silent":[]},`,
      `"sets":[["0.jpg","10.bin"]]},`,
      `{"start":"200","end":"210",`,
      `"ended_by":{"sensor":"cam","cause":"stopped","also_silent":["lidar"]},`,
      `"sets":[["200.jpg","210.bin"]]}]}`,
    ])
  })
}

// What a sensor does at one tick of its clock. Ticks are 100 apart.
type Tick = on_time | late | skipped | cut_short | repeated
type Ticks = List<(Tick, Tick)> where it.size <= 12

// Writes a sensor's files, and returns the name of each tick's sound frame.
fn record_ticks(folder: Str, ticks: [Tick]) -> List<Text?> {
  write_file("{folder}/calib.txt", "")
  var sound = List<Text?>(), last_whole: Int? = none, picture = ""
  for at, tick in ticks {
    name = "{at * 100 + if tick == :late { 11 } else { 0 }}.bin"
    sound.push(none)
    if tick == :skipped { continue }
    if tick == :cut_short {
      write_file("{folder}/{name}", "")
      continue
    }

    if tick == :repeated and last_whole is some(original) {
      sound[original] = none
    } else {
      picture = "picture {at}"
      sound[at] = name
    }

    write_file("{folder}/{name}", picture)
    last_whole = at
  }

  sound
}

// A stretch is a run of ticks at which both sensors have sound frames of the same name.
test "the command agrees with a plain model" (ticks: Ticks) with scenarios {
  play(() => {
    cam = record_ticks("cam", ticks.map(pair => pair.0))
    lidar = record_ticks("lidar", ticks.map(pair => pair.1))
    agreed = List.filled_by(ticks.size, at => if cam[at] == lidar[at] { cam[at] } else { none })
    expected = agreed
      .split_where(name => name is none)
      .filter(names => not names.is_empty())
      .map(names => names.filter_map(name => name).map(name => List.filled(2, name)))

    outcome = run_command("{usual} --json")
    found = decoded(outcome)
    expect found.stretches.map(stretch => stretch.sets) == expected
    expect outcome.exit_code == if expected.is_empty() { 1 } else { 0 }
  })
}
