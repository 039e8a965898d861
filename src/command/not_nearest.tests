// How the reports tell of the sets that lack the frames nearest to the anchor's.
import server/scenarios { CommandResult, run_command }
import ../main { decoded, json_line, play, sets_of, wide, write_files }
import ../small_drives { Drive, SmallSpan }

const stereo = "left right --unit ms --tolerance 50ms --max-gap 250ms --anchor left"

test "a line counts the sets without the nearest frames" with scenarios {
  play(() => {
    write_files("left", "1000.jpg 1033.jpg 1067.jpg 1100.jpg 1133.jpg")
    write_files("right", "1000.jpg 1033.jpg 1067.jpg 1133.jpg")
    expect run_command(stereo) == CommandResult {
      stdout: """
        sensor  files  matched  unmatched  short  frozen  duplicate  unreadable  ignored
        left        5        4          1      0       0          0           0        0
        right       4        4          0      0       0          0           0        0
        sets without the nearest frames: 2 of 4

        start   end  length  sets  ended by  why
         1000  1133  0.133s     4  left      no more frames (also silent: right)

        1 stretch, 0.133s in all

        """,
    }

    // The remedy is a tolerance below the time between pictures.
    expect sets_of("{stereo} --tolerance 30ms")
      == [1000, 1033, 1067, 1133].map(time => "{time}.jpg {time}.jpg")
    expect not run_command("{stereo} --tolerance 30ms").stdout.contains("nearest")
  })
}

test "a set whose nearest frames span too much is counted, below the offsets" with scenarios {
  play(() => {
    write_files("cam", "970.jpg 1035.jpg 1100.jpg")
    write_files("lidar", "1025.bin 1125.bin")
    write_files("radar", "1030.pcd 1110.pcd")
    expect run_command("{wide} radar --offset lidar=-25ms --anchor lidar") == CommandResult {
      stdout: """
        sensor  files  matched  unmatched  short  frozen  duplicate  unreadable  ignored
        cam         3        2          1      0       0          0           0        0
        lidar       2        2          0      0       0          0           0        0
        radar       2        2          0      0       0          0           0        0
        lidar corrected by -0.025s
        sets without the nearest frames: 1 of 2

        start   end  length  sets  ended by  why
         1000  1110   0.11s     2  cam       no more frames (also silent: lidar, radar)

        1 stretch, 0.11s in all

        """,
    }
  })
}

test "JSON lists the sets without the nearest frames, in the stretches that have any"
    with scenarios {
  play(() => {
    write_files("left", "500.jpg 533.jpg 1000.jpg 1033.jpg 1067.jpg 1100.jpg 1133.jpg")
    write_files("right", "520.jpg 553.jpg 1020.jpg 1053.jpg 1087.jpg 1153.jpg")
    expect run_command("{stereo} --offset right=-20ms --json") == json_line([
      `{"unit":"ms","sensors":[{"name":"left","sound":7,"ignored":0,"rejected":[]},`,
      `{"name":"right","sound":6,"ignored":0,"rejected":[]}],`,
      `"stretches":[{"start":"500","end":"533",`,
      `"ended_by":{"sensor":"left","cause":"missing","also_silent":["right"]},`,
      `"sets":[["500.jpg","520.jpg"],["533.jpg","553.jpg"]],`,
      `"times":[["500","500"],["533","533"]]},`,
      `{"start":"1000","end":"1133",`,
      `"ended_by":{"sensor":"left","cause":"stopped","also_silent":["right"]},`,
      `"sets":[["1033.jpg","1020.jpg"],["1067.jpg","1053.jpg"],["1100.jpg","1087.jpg"],`,
      `["1133.jpg","1153.jpg"]],`,
      `"times":[["1033","1000"],["1067","1033"],["1100","1067"],["1133","1133"]],`,
      `"not_nearest":[0,1]}]}`,
    ])
  })
}

test "both reports tell of just the sets that lack the nearest frames" (
  drive: Drive,
  tolerance: SmallSpan,
  slack: SmallSpan,
) with scenarios {
  timelines = small_drives.timelines_of(drive)
  play(() => {
    var command = "--unit ms --tolerance {tolerance}ms --max-gap {tolerance + slack}ms"
    for s, times in timelines {
      write_files("s{s}", "notes.txt {times.map(time => "{time}").join(" ")}")
      command.add(" s{s}")
    }

    for anchor in 0..timelines.size {
      anchored = "{command} --anchor s{anchor}"
      found = decoded(run_command("{anchored} --json"))
      var lacking = 0
      for stretch in found.stretches {
        var positions = List<Int>()
        for at, set in stretch.sets {
          time = set[anchor].to_int() else panic("a name is a time")
          nearest = timelines.map(times => "{times.sorted_by(other => (other - time).abs())[0]}")
          if set != nearest { positions.push(at) }
        }

        expect stretch.not_nearest == if positions.is_empty() { none } else { positions }
        lacking += positions.size
      }

      sets = found.stretches.sum(stretch => stretch.sets.size)
      expect run_command(anchored).stdout.lines()[timelines.size + 1]
        == if lacking == 0 { "" } else { "sets without the nearest frames: {lacking} of {sets}" }
    }
  })
}
