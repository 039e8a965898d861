// Which sensor the reports blame for each stretch's end, and for what.
import server/scenarios { CommandResult, run_command, write_file }
import ../main {
  decoded, json_line, play, record_lost_pictures, usual, wide, write_files, write_unreadable,
}

// Three sensors that agree at seven of the ticks up to 1300, with a different fault after each.
fn record_every_ending() {
  for tick in 0..=1300 by 100 {
    if tick != 100 and tick != 1200 {
      write_file("lidar/{tick + 2}.bin", "scan {if tick == 800 { 700 } else { tick }}")
    }

    write_file("cam/{tick}.jpg", "picture {tick}")
    write_file("radar/{if tick == 500 { 530 } else { tick + 4 }}.bin", "echo {tick}")
  }

  write_file("radar/304.bin", "")
  write_file("radar/calib.txt", "")
  write_file("cam/01000.jpg", "another picture")
  write_unreadable("lidar/1202.bin")
}

test "both reports say which sensor ended each stretch, and why" with scenarios {
  play(() => {
    record_every_ending()
    command = "cam lidar radar --unit us --tolerance 10us --max-gap 150us"
    expect run_command(command).stdout == """
      sensor  files  matched  unmatched  short  frozen  duplicate  unreadable  ignored
      cam        15        7          6      0       0          2           0        0
      lidar      13        7          3      0       2          0           1        0
      radar      15        7          6      1       0          0           0        1

      start   end     length  sets  ended by  why
          0     4  0.000004s     1  lidar     frames missing
        200   204  0.000004s     1  radar     short at 304.bin
        400   404  0.000004s     1  radar     out of step
        600   604  0.000004s     1  lidar     frozen at 702.bin
        900   904  0.000004s     1  cam       duplicate at 01000.jpg
       1100  1104  0.000004s     1  lidar     unreadable at 1202.bin
       1300  1304  0.000004s     1  cam       no more frames (also silent: lidar, radar)

      7 stretches, 0.000028s in all

      """

    found = decoded(run_command("{command} --json"))
    expect found.unit == :us
    expect found.sensors.map(sensor => (sensor.sound, sensor.ignored))
      == [(13, 0), (10, 0), (13, 1)]
    endings = found.stretches.map(stretch => stretch.ended_by)
    expect endings.map(ending => "{ending.sensor} {ending.cause} {ending.file else "-"}") == [
      "lidar missing -",
      "radar short 304.bin",
      "radar out_of_step -",
      "lidar frozen 702.bin",
      "cam duplicate 01000.jpg",
      "lidar unreadable 1202.bin",
      "cam stopped -",
    ]
    expect endings.map(ending => ending.also_silent.join(" "))
      == ["", "", "", "", "", "", "lidar radar"]
  })
}

test "the loss that cost a set is blamed, and not an earlier one that no set needed"
    with scenarios {
  play(() => {
    write_files("radar", "1000.pcd 1050.pcd 1100.pcd 1200.pcd 1250.pcd 1300.pcd")
    for time in 1000..=1300 by 25 {
      if time != 1200 { write_files("cam", "{time}.jpg") }
    }

    write_files("lidar", "1000.bin 1100.bin 1200.bin 1300.bin")
    expect run_command("radar {usual} --tolerance 5ms") == CommandResult {
      stdout: """
        sensor  files  matched  unmatched  short  frozen  duplicate  unreadable  ignored
        radar       6        3          3      0       0          0           0        0
        cam        12        3          9      0       0          0           0        0
        lidar       4        3          1      0       0          0           0        0

        start   end  length  sets  ended by  why
         1000  1100    0.1s     2  cam       frames missing
         1300  1300      0s     1  radar     no more frames (also silent: cam, lidar)

        2 stretches, 0.1s in all

        """,
    }
  })
}

test "a sensor that falls silent is blamed, though another lost a frame just before"
    with scenarios {
  play(() => {
    for time in 1000..=1500 by 50 {
      if time != 1200 { write_files("cam", "{time}.jpg") }
    }

    write_files("lidar", "1000.bin 1100.bin 1200.bin 1500.bin")
    expect run_command("{usual} --tolerance 5ms") == CommandResult {
      stdout: """
        sensor  files  matched  unmatched  short  frozen  duplicate  unreadable  ignored
        cam        10        3          7      0       0          0           0        0
        lidar       4        3          1      0       0          0           0        0

        start   end  length  sets  ended by  why
         1000  1100    0.1s     2  lidar     frames missing
         1500  1500      0s     1  cam       no more frames (also silent: lidar)

        2 stretches, 0.1s in all

        """,
    }
  })
}

test "a sensor whose clock jumps is blamed as out of step" with scenarios {
  play(() => {
    write_files("cam", "1000.jpg 1100.jpg 1200.jpg 1300.jpg 1400.jpg")
    write_files("lidar", "1002.bin 1102.bin 1202.bin 1302.bin 1402.bin")
    write_files("radar", "1004.pcd 1104.pcd 1234.pcd 1334.pcd 1434.pcd")
    command = "cam lidar radar --unit us --tolerance 10us --max-gap 150us --json"
    expect run_command(command) == json_line([
      `{"unit":"us","sensors":[{"name":"cam","sound":5,"ignored":0,"rejected":[]},`,
      `{"name":"lidar","sound":5,"ignored":0,"rejected":[]},`,
      `{"name":"radar","sound":5,"ignored":0,"rejected":[]}],`,
      `"stretches":[{"start":"1000","end":"1104",`,
      `"ended_by":{"sensor":"radar","cause":"out_of_step","also_silent":[]},`,
      `"sets":[["1000.jpg","1002.bin","1004.pcd"],["1100.jpg","1102.bin","1104.pcd"]]}]}`,
    ])
  })
}

test "a lost picture is blamed where the nearest frames end a stretch" with scenarios {
  play(() => {
    record_lost_pictures(1001, [1300])
    expect run_command("{wide} --max-gap 130ms --anchor lidar") == CommandResult {
      stdout: """
        sensor  files  matched  unmatched  short  frozen  duplicate  unreadable  ignored
        cam        14        5          9      0       0          0           0        0
        lidar       5        5          0      0       0          0           0        0

        start   end  length  sets  ended by  why
         1000  1201  0.201s     3  cam       frames missing
         1301  1401    0.1s     2  lidar     no more frames (also silent: cam)

        2 stretches, 0.301s in all

        """,
    }
  })
}

test "a rejected file is named where the nearest frames end a stretch" with scenarios {
  play(() => {
    record_lost_pictures(999, [1200, 1233])
    write_file("cam/1200.jpg", "")
    expect run_command("{wide} --max-gap 120ms --anchor lidar --json") == json_line([
      `{"unit":"ms","sensors":[{"name":"cam","sound":13,"ignored":0,`,
      `"rejected":[{"file":"1200.jpg","flaw":"short"}]},`,
      `{"name":"lidar","sound":5,"ignored":0,"rejected":[]}],`,
      `"stretches":[{"start":"999","end":"1199",`,
      `"ended_by":{"sensor":"cam","cause":"short","file":"1200.jpg","also_silent":[]},`,
      `"sets":[["1000.jpg","999.bin"],["1100.jpg","1099.bin"],["1167.jpg","1199.bin"]]},`,
      `{"start":"1299","end":"1400",`,
      `"ended_by":{"sensor":"lidar","cause":"stopped","also_silent":["cam"]},`,
      `"sets":[["1300.jpg","1299.bin"],["1400.jpg","1399.bin"]]}]}`,
    ])
  })
}

test "of the sensors whose nearest frames are too far apart, the first is blamed" with scenarios {
  play(() => {
    write_files("lidar", "1000.bin 1100.bin 1200.bin 1300.bin")
    for time in 1000..=1330 by 30 { write_files("rear", "{time}.jpg") }
    write_files("front", "1000.jpg 1033.jpg 1066.jpg 1100.jpg 1133.jpg 1166.jpg")
    write_files("front", "1233.jpg 1266.jpg 1300.jpg 1333.jpg")
    options = "--unit ms --tolerance 50ms --max-gap 110ms --anchor lidar"
    expect run_command("lidar rear front {options}") == CommandResult {
      stdout: """
        sensor  files  matched  unmatched  short  frozen  duplicate  unreadable  ignored
        lidar       4        4          0      0       0          0           0        0
        rear       12        4          8      0       0          0           0        0
        front      10        4          6      0       0          0           0        0

        start   end  length  sets  ended by  why
         1000  1100    0.1s     2  rear      out of step
         1200  1300    0.1s     2  lidar     no more frames (also silent: rear, front)

        2 stretches, 0.2s in all

        """,
    }

    expect run_command("lidar front rear {options}").stdout.lines()[6]
      == " 1000  1100    0.1s     2  front     frames missing"
  })
}
