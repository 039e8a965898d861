// Which frames the sets take with --anchor, and without it.
import server/scenarios { CommandResult, run_command, write_file }
import ../main {
  decoded, json_line, play, record_lost_pictures, record_pictures, refusal, total, usual, wide,
  with_drive, write_files, write_unreadable,
}

// The lidar sweeps on the same trigger as every third picture.
fn record_shared_trigger() {
  record_pictures(9)
  write_files("lidar", "1001.bin 1101.bin 1201.bin")
}

test "an anchor pairs each sweep with the picture that was taken with it" with scenarios {
  play(() => {
    record_shared_trigger()
    anchor = each("lidar", "lidar/", "radar --anchor lidar")
    expect run_command("{wide} --anchor {anchor}") == CommandResult {
      stdout: """
        sensor  files  matched  unmatched  short  frozen  duplicate  unreadable  ignored
        cam         9        3          6      0       0          0           0        0
        lidar       3        3          0      0       0          0           0        0

        start   end  length  sets  ended by  why
         1000  1201  0.201s     3  lidar     no more frames (also silent: cam)

        1 stretch, 0.201s in all

        """,
    }
  })
}

test "without an anchor, each sweep has the latest picture within the tolerance" with scenarios {
  play(() => {
    record_shared_trigger()
    expect run_command("{wide} --json") == json_line([
      `{"unit":"ms","sensors":[{"name":"cam","sound":9,"ignored":0,"rejected":[]},`,
      `{"name":"lidar","sound":3,"ignored":0,"rejected":[]}],`,
      `"stretches":[{"start":"1001","end":"1233",`,
      `"ended_by":{"sensor":"lidar","cause":"stopped","also_silent":["cam"]},`,
      `"sets":[["1033.jpg","1001.bin"],["1133.jpg","1101.bin"],["1233.jpg","1201.bin"]]}]}`,
    ])
  })
}

test "each sensor gives its frame nearest to the anchor's, or the earlier of two" with scenarios {
  play(() => {
    write_files("cam", "990.jpg 1010.jpg 1030.jpg 1085.jpg 1104.jpg 1135.jpg 1196.jpg 1230.jpg")
    write_files("lidar", "1000.bin 1100.bin 1200.bin")
    write_files("radar", "975.pcd 1025.pcd 1075.pcd 1120.pcd 1170.pcd 1220.pcd")
    expect run_command("{wide} radar --json --anchor lidar/") == json_line([
      `{"unit":"ms","sensors":[{"name":"cam","sound":8,"ignored":0,"rejected":[]},`,
      `{"name":"lidar","sound":3,"ignored":0,"rejected":[]},`,
      `{"name":"radar","sound":6,"ignored":0,"rejected":[]}],`,
      `"stretches":[{"start":"975","end":"1220",`,
      `"ended_by":{"sensor":"lidar","cause":"stopped","also_silent":["radar","cam"]},`,
      `"sets":[["990.jpg","1000.bin","975.pcd"],["1104.jpg","1100.bin","1120.pcd"],`,
      `["1196.jpg","1200.bin","1220.pcd"]]}]}`,
    ])
  })
}

test "a rejected file is never the nearest frame" with scenarios {
  play(() => {
    write_files("cam", "980.jpg 1030.jpg 1075.jpg 1120.jpg 1140.jpg 1190.jpg 1215.jpg 1240.jpg")
    write_file("cam/1000.jpg", "")
    for time in [1095, 1105] { write_file("cam/{time}.jpg", "same\n") }
    write_files("cam", "1200.jpg 01200.jpg")
    write_files("lidar", "1000.bin 1100.bin 1200.bin")
    expect run_command("{wide} --json --anchor lidar") == json_line([
      `{"unit":"ms","sensors":[{"name":"cam","sound":8,"ignored":0,"rejected":[`,
      `{"file":"1000.jpg","flaw":"short"},`,
      `{"file":"1095.jpg","flaw":"frozen"},{"file":"1105.jpg","flaw":"frozen"},`,
      `{"file":"01200.jpg","flaw":"duplicate"},{"file":"1200.jpg","flaw":"duplicate"}]},`,
      `{"name":"lidar","sound":3,"ignored":0,"rejected":[]}],`,
      `"stretches":[{"start":"980","end":"1200",`,
      `"ended_by":{"sensor":"lidar","cause":"stopped","also_silent":["cam"]},`,
      `"sets":[["980.jpg","1000.bin"],["1120.jpg","1100.bin"],["1190.jpg","1200.bin"]]}]}`,
    ])
  })
}

test "nearness to the anchor goes by corrected times" with scenarios {
  play(() => {
    record_pictures(9)
    write_files("lidar", "1025.bin 1125.bin 1225.bin")
    expect run_command("{wide} --offset lidar=-25ms --json --anchor lidar") == json_line([
      `{"unit":"ms","sensors":[{"name":"cam","sound":9,"ignored":0,"rejected":[]},`,
      `{"name":"lidar","sound":3,"ignored":0,"rejected":[]}],`,
      `"stretches":[{"start":"1000","end":"1200",`,
      `"ended_by":{"sensor":"lidar","cause":"stopped","also_silent":["cam"]},`,
      `"sets":[["1000.jpg","1025.bin"],["1100.jpg","1125.bin"],["1200.jpg","1225.bin"]],`,
      `"times":[["1000","1000"],["1100","1100"],["1200","1200"]]}]}`,
    ])
  })
}

test "an anchor keeps its frames, even if it has nearer ones" with scenarios {
  play(() => {
    write_files("cam", "1000.jpg 1100.jpg 1200.jpg")
    for time in 985..=1235 by 25 { write_files("lidar", "{time}.bin") }
    expect run_command("{usual} --tolerance 40ms --json --anchor lidar") == json_line([
      `{"unit":"ms","sensors":[{"name":"cam","sound":3,"ignored":0,"rejected":[]},`,
      `{"name":"lidar","sound":11,"ignored":0,"rejected":[]}],`,
      `"stretches":[{"start":"1000","end":"1235",`,
      `"ended_by":{"sensor":"cam","cause":"stopped","also_silent":["lidar"]},`,
      `"sets":[["1000.jpg","1035.bin"],["1100.jpg","1135.bin"],["1200.jpg","1235.bin"]]}]}`,
    ])
  })
}

test "an anchor changes nothing if there is one folder, or no set" with scenarios {
  with_drive(() => {
    write_files("radar", "notes.txt")
    folders = each("cam", "cam lidar", "cam radar")
    command = "{folders} --unit ms --tolerance 5ms --max-gap 150ms {each("", "--json")}"
    expect run_command("{command} --anchor cam") == run_command(command)
  })
}

test "the nearest frames can join two stretches, or divide one" with scenarios {
  play(() => {
    write_files("cam", "995.jpg 1040.jpg 1130.jpg")
    write_files("lidar", "1000.bin 1080.bin")
    expect total("{wide} --max-gap 85ms") == "2 stretches, 0.09s in all"
    expect total("{wide} --max-gap 85ms --anchor lidar") == "1 stretch, 0.085s in all"

    write_files("radar", "1000.pcd 1100.pcd")
    command = "cam radar/ --unit ms --tolerance 50ms --max-gap 110ms"
    expect total(command) == "1 stretch, 0.13s in all"
    expect total("{command} --anchor radar") == "2 stretches, 0.035s in all"
  })
}

// Returns the first sensor's files in each stretch, as in "0.jpg 100.jpg".
fn pictures_by_stretch(arguments: Str) -> List<Text> {
  found = decoded(run_command("{arguments} --json"))
  found.stretches.map(stretch => stretch.sets.map(set => set[0]).join(" "))
}

test "a lost picture doesn't cost the earlier sweeps their nearest" with scenarios {
  play(() => {
    record_lost_pictures(1001, [1300])
    expect pictures_by_stretch("{wide} --max-gap 130ms --anchor lidar")
      == ["1000.jpg 1100.jpg 1200.jpg", "1333.jpg 1400.jpg"]
  })
}

test "lost pictures don't cost the later sweeps their nearest" with scenarios {
  play(() => {
    record_lost_pictures(999, [1200, 1233])
    expect pictures_by_stretch("{wide} --max-gap 120ms --anchor lidar")
      == ["1000.jpg 1100.jpg 1167.jpg", "1300.jpg 1400.jpg"]
  })
}

test "without an anchor, a lost picture ends no stretch that could go on" with scenarios {
  play(() => {
    record_lost_pictures(1001, [1300])
    expect run_command("{wide} --max-gap 130ms --json") == json_line([
      `{"unit":"ms","sensors":[{"name":"cam","sound":14,"ignored":0,"rejected":[]},`,
      `{"name":"lidar","sound":5,"ignored":0,"rejected":[]}],`,
      `"stretches":[{"start":"1001","end":"1433",`,
      `"ended_by":{"sensor":"lidar","cause":"stopped","also_silent":["cam"]},`,
      `"sets":[["1033.jpg","1001.bin"],["1133.jpg","1101.bin"],["1233.jpg","1201.bin"],`,
      `["1333.jpg","1301.bin"],["1433.jpg","1401.bin"]]}]}`,
    ])
  })
}

test "the last anchor wins, and the stretches and blame go by its sets" with scenarios {
  play(() => {
    record_pictures(20)
    write_files("lidar", "1002.bin 1102.bin 1202.bin 1502.bin 1602.bin")
    write_file("lidar/1302.bin", "")
    expect run_command("{wide} --max-gap 110ms --anchor cam --anchor lidar") == CommandResult {
      stdout: """
        sensor  files  matched  unmatched  short  frozen  duplicate  unreadable  ignored
        cam        20        5         15      0       0          0           0        0
        lidar       6        5          0      1       0          0           0        0

        start   end  length  sets  ended by  why
         1000  1202  0.202s     3  lidar     short at 1302.bin
         1500  1602  0.102s     2  lidar     no more frames (also silent: cam)

        2 stretches, 0.304s in all

        """,
    }
  })
}

test "an anchor that isn't one of the folders is refused before any file is read" with scenarios {
  play(() => {
    record_shared_trigger()
    refused = refusal("--anchor: radar isn't one of the folders (see --help)")
    expect run_command("{wide} --anchor radar") == refused

    // Reading the camera's files would report this one on standard error.
    write_unreadable("cam/300.jpg")
    expect run_command("{wide} --anchor lidar --anchor radar") == refused
    expect run_command("cam --unit ms --tolerance 0s --max-gap 1s --anchor radar") == refused
    expect run_command("{wide} --anchor=")
      == refusal(`--anchor: "" isn't one of the folders (see --help)`)
  })
}

test "the help lists --anchor" with scenarios {
  with_drive(() => {
    expect run_command("--help").stdout.contains("\n  --anchor FOLDER ")
  })
}
