// The limits, values for one sensor, and mistakes in the command line.
import server/scenarios { CommandResult, run_command, write_file }
import ../main { play, refusal, total, usual, with_drive, write_files }

test "limits are exact, in any unit" with scenarios {
  with_drive(() => {
    expect total("{usual} --max-gap 100ms") == "1 stretch, 0.21s in all"
    expect total("{usual} --max-gap 99.999999ms") == "3 stretches, 0.03s in all"
    expect total("cam lidar --unit ns --tolerance 10ns --max-gap 100ns")
      == "1 stretch, 0.00000021s in all"
    expect total("cam lidar --unit us --tolerance 10us --max-gap 99us")
      == "3 stretches, 0.00003s in all"
    expect total("cam lidar --unit s --tolerance 10s --max-gap 1m40s") == "1 stretch, 210s in all"
  })
}

fn limits_refusal() -> CommandResult {
  refusal("--tolerance can't be longer than --max-gap (see --help)")
}

test "swapped limits are refused, by the times as given, and equal ones aren't" with scenarios {
  play(() => {
    write_files("cam", "1000.jpg 1100.jpg 1200.jpg 1300.jpg")
    write_files("lidar", "1060.bin 1160.bin 1260.bin 1360.bin")
    command = "cam lidar --unit ms"
    expect run_command("{command} --tolerance 150ms --max-gap 10ms") == limits_refusal()
    expect run_command("{command} --tolerance 100001us --max-gap 100ms") == limits_refusal()
    expect run_command("{command} --tolerance 100000us --max-gap 100ms") == CommandResult {
      stdout: """
        sensor  files  matched  unmatched  short  frozen  duplicate  unreadable  ignored
        cam         4        4          0      0       0          0           0        0
        lidar       4        4          0      0       0          0           0        0

        start   end  length  sets  ended by  why
         1000  1360   0.36s     4  cam       no more frames (also silent: lidar)

        1 stretch, 0.36s in all

        """,
    }
  })
}

test "a tolerance that's a nanosecond too long is refused in any unit" with scenarios {
  with_drive(() => {
    command = "cam lidar --unit {each("ns", "us", "ms", "s")} --max-gap 0s"
    expect run_command("{command} --tolerance 1ns") == limits_refusal()
    expect total("{command} --tolerance 0s") == "no usable stretches"
  })
}

test "a sensor's own value of an option overrides the general one, in either order" with scenarios {
  with_drive(() => {
    expect total("{usual} --min-bytes 10 --min-bytes lidar=1") == "1 stretch, 0.11s in all"
    expect total("{usual} --min-bytes lidar/=1 --min-bytes 10") == "1 stretch, 0.11s in all"
    write_file("lidar/110.bin", "scan 0")
    expect total("{usual} --frozen-run cam=3") == "1 stretch, 0.01s in all"
    expect total("{usual} --frozen-run lidar=3") == "1 stretch, 0.21s in all"
  })
}

test "a folder with = in its name can have its own value of an option" with scenarios {
  with_drive(() => {
    write_file("side=left/100.jpg", "abc")
    expect total("{usual} side=left --min-bytes side=left=3") == "1 stretch, 0.01s in all"
    expect total("{usual} side=left --min-bytes side=left=4") == "no usable stretches"
  })
}

test "mistakes in the command line exit with 2, and print no survey" with scenarios {
  with_drive(() => {
    expect run_command("{usual} radar") == refusal(`"radar": no such file or folder`)
    expect run_command("{usual} ./cam") == refusal("cam and ./cam are the same folder (see --help)")
    expect run_command("{usual} lidar/")
      == refusal("lidar and lidar/ are the same folder (see --help)")
    expect run_command("{usual} --max-gap=-1s")
      == refusal("--max-gap: can't be negative (see --help)")
    expect run_command("{usual} --frozen-run 1")
      == refusal("--frozen-run has to be a whole number from 2 up (see --help)")
    expect run_command("{usual} --min-bytes radar=1")
      == refusal("--min-bytes: radar isn't one of the folders (see --help)")
    expect run_command("{usual} --min-bytes cam=-1")
      == refusal("--min-bytes has to be a whole number (see --help)")
    expect run_command("{usual} --extension {each("5.png", ".", "cam=.")}")
      == refusal("--extension has to be an extension, such as jpg (see --help)")
    expect run_command("cam --tolerance 1s --max-gap 1s")
      == refusal("--unit is needed (see --help)")
  })
}

test "every folder passes one check before the next check begins" with scenarios {
  with_drive(() => {
    write_files("lidar", "10.json")
    command = "{usual} --offset cam=-1s"
    expect run_command("{command} ./cam radar") == refusal(`"radar": no such file or folder`)
    expect run_command("{command} ./cam")
      == refusal("cam and ./cam are the same folder (see --help)")
    expect run_command(command).stderr.contains("lidar has frames with different extensions")
  })
}
