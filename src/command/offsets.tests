// Correcting a clock with --offset: the pairs, the reports, the refusals, and then a plain model.
import json
import server/scenarios { CommandResult, run_command, write_file }
import ../main {
  Holding, camera_rejects, decoded, json_line, play, record_pictures, refusal, sets_of, total,
  usual, with_drive, write_drawn, write_files, write_unreadable,
}

// The camera takes 30 frames a second, and the lidar stamps its sweeps 25 ms late.
fn record_late_lidar() {
  record_pictures(8)
  write_files("lidar", "1025.bin 1125.bin 1225.bin")
}

test "an offset pairs each sweep with the right picture" with scenarios {
  play(() => {
    record_late_lidar()
    expect sets_of(usual) == ["1033.jpg 1025.bin", "1133.jpg 1125.bin", "1233.jpg 1225.bin"]
    offsets = each(
      "--offset lidar=-25ms",
      "--offset cam=25ms",
      "--offset lidar=1s --offset cam=+0.02s --offset lidar/=-5000us",
      "--offset lidar=-25ms@9223372036854775807",
      "--offset lidar=1s@7 --offset lidar=-25ms@007",
    )
    expect sets_of("{usual} {offsets}")
      == ["1000.jpg 1025.bin", "1100.jpg 1125.bin", "1200.jpg 1225.bin"]
  })
}

test "after a clock jumps, the blame goes by corrected times and real names" with scenarios {
  play(() => {
    write_files("cam", "1000.jpg 1100.jpg 1200.jpg 1300.jpg 1400.jpg 1500.jpg 1600.jpg")
    write_files("lidar", "1004.bin 1104.bin 2204.bin 2304.bin 2504.bin 2604.bin")
    write_file("lidar/2404.bin", "")
    expect run_command("{usual} --offset lidar=0ms@1104 --offset lidar=-1s@2204") == CommandResult {
      stdout: """
        sensor  files  matched  unmatched  short  frozen  duplicate  unreadable  ignored
        cam         7        6          1      0       0          0           0        0
        lidar       7        6          0      1       0          0           0        0
        lidar corrected by 0s to -1s

        start   end  length  sets  ended by  why
         1000  1304  0.304s     4  lidar     short at 2404.bin
         1500  1604  0.104s     2  cam       no more frames (also silent: lidar)

        2 stretches, 0.408s in all

        """,
    }
  })
}

test "an hour's drift is corrected to the nanosecond" with scenarios {
  play(() => {
    write_files("cam", "1798763381122222217.jpg 1798763381221222218.jpg")
    write_files("lidar", "1798763400123456789.bin 1798763400223456790.bin")
    command = "cam lidar --unit ns --tolerance 0s --max-gap 150ms --json"
    first = "--offset lidar=-1000000007ns@1798761600000000000"
    last = "--offset lidar=-37000000001ns@1798765200000000000"
    expect run_command("{command} {first} {last}") == json_line([
      `{"unit":"ns","sensors":[{"name":"cam","sound":2,"ignored":0,"rejected":[]},`,
      `{"name":"lidar","sound":2,"ignored":0,"rejected":[]}],`,
      `"stretches":[{"start":"1798763381122222217","end":"1798763381221222218",`,
      `"ended_by":{"sensor":"cam","cause":"stopped","also_silent":["lidar"]},`,
      `"sets":[["1798763381122222217.jpg","1798763400123456789.bin"],`,
      `["1798763381221222218.jpg","1798763400223456790.bin"]],`,
      `"times":[["1798763381122222217","1798763381122222217"],`,
      `["1798763381221222218","1798763381221222218"]]}]}`,
    ])
  })
}

test "a folder with = or @ in its name can have an offset" with scenarios {
  with_drive(() => {
    write_files("side=left@2", "150.jpg")
    expect sets_of("{usual} side=left@2 --offset side=left@2=-50ms{each("", "@3")}")
      == ["100.jpg 110.bin 150.jpg"]
  })
}

test "a line under the sensor table gives a plain offset" with scenarios {
  play(() => {
    record_late_lidar()
    expect run_command("{usual} --offset lidar=-25ms") == CommandResult {
      stdout: """
        sensor  files  matched  unmatched  short  frozen  duplicate  unreadable  ignored
        cam         8        3          5      0       0          0           0        0
        lidar       3        3          0      0       0          0           0        0
        lidar corrected by -0.025s

        start   end  length  sets  ended by  why
         1000  1200    0.2s     3  lidar     no more frames (also silent: cam)

        1 stretch, 0.2s in all

        """,
    }
  })
}

test "each sensor's last offsets win, and a rejected file counts for its correction"
    with scenarios {
  play(() => {
    write_files("cam", "0.jpg 100.jpg 200.jpg")
    write_files("lidar", "30.bin 130.bin 230.bin 0230.bin notes.txt")
    write_files("radar", "20.bin 120.bin 220.bin")
    write_file("radar/420.bin", "")
    given = "radar=9ms@320 lidar=5ms radar=0s@220 cam/=+0.02s lidar=-10000us radar=4ms@320"
    offsets = given.words().map(value => "--offset {value}").join(" ")
    expect run_command("{usual} radar {offsets}") == CommandResult {
      stdout: """
        sensor  files  matched  unmatched  short  frozen  duplicate  unreadable  ignored
        cam         3        2          1      0       0          0           0        0
        lidar       5        2          0      0       0          2           0        1
        radar       4        2          1      1       0          0           0        0
        cam corrected by +0.02s
        lidar corrected by -0.01s
        radar corrected by 0s to +0.004s

        start  end  length  sets  ended by  why
           20  120    0.1s     2  lidar     duplicate at 0230.bin (also silent: cam, radar)

        1 stretch, 0.1s in all

        """,
    }
  })
}

fn correction_lines(arguments: Str) -> List<Text> {
  lines = run_command(arguments).stdout.lines()
  lines.filter(line => line.contains("corrected")).map(line => copy line)
}

test "the line about a correction goes by the earliest and latest frames, if any" with scenarios {
  with_drive(() => {
    write_file("lidar/1000.bin", "")
    write_files("radar", "notes.txt")
    expect correction_lines("{usual} --offset lidar=-0s") == ["lidar corrected by 0s"]
    expect correction_lines("{usual} --offset lidar=0s@0 --offset lidar=2s@2000")
      == ["lidar corrected by +0.01s to +1s"]
    bulge = "--offset cam=1ms@0 --offset cam=9ms@100 --offset cam=1ms@200"
    expect correction_lines("{usual} radar {bulge} --offset radar=-1s")
      == ["cam corrected by +0.001s"]
  })
}

test "with an offset, JSON has each frame's corrected time" with scenarios {
  play(() => {
    write_files("cam", "1000.jpg 1100.jpg 1200.jpg 1300.jpg 1400.jpg")
    write_files("lidar", "1020.bin 1122.bin 1233.bin 1345.bin 1451.bin")
    marks = "--offset lidar=-50ms@1400 --offset lidar=-20ms@1100"
    expect run_command("{usual} --tolerance 2ms --json {marks}") == json_line([
      `{"unit":"ms","sensors":[{"name":"cam","sound":5,"ignored":0,"rejected":[]},`,
      `{"name":"lidar","sound":5,"ignored":0,"rejected":[]}],`,
      `"stretches":[{"start":"1000","end":"1401",`,
      `"ended_by":{"sensor":"cam","cause":"stopped","also_silent":["lidar"]},`,
      `"sets":[["1000.jpg","1020.bin"],["1100.jpg","1122.bin"],["1200.jpg","1233.bin"],`,
      `["1300.jpg","1345.bin"],["1400.jpg","1451.bin"]],`,
      `"times":[["1000","1000"],["1100","1099"],["1200","1199"],["1300","1300"],["1400","1401"]]}]}`,
    ])
  })
}

test "even an offset of zero gives every stretch its times" with scenarios {
  with_drive(() => {
    write_file("cam/100.jpg", "")
    found = decoded(run_command("{usual} --json --offset cam=0"))
    expect found.stretches.map(stretch => json.encode(stretch.times))
      == [`[["0","10"]]`, `[["200","210"]]`]
  })
}

test "duplicates are listed by their real names, whatever their corrected time" with scenarios {
  play(() => {
    write_files("cam", "04 004")
    outcome = run_command("cam --unit ms --tolerance 0s --max-gap 1s --json --offset cam=-4ms")
    expect camera_rejects(outcome) == ["004 duplicate", "04 duplicate"]
  })
}

test "a malformed offset is refused, even if a later one overrides it" with scenarios {
  with_drive(() => {
    value = each(
      "5ms",
      "5ms@100",
      "lidar",
      "lidar=",
      "lidar=5",
      "lidar=@100",
      "lidar=5ms@",
      "lidar=5ms@-1",
      "lidar=5ms@+1",
      "lidar=5ms@1.5",
      "lidar=5ms@1s",
      "lidar=5ms@110.bin",
      "lidar=5ms@1@2",
      "lidar=5ms@9223372036854775808",
      "lidar=9223372036854775808ns",
    )
    outcome = run_command("{usual} --offset {value} --offset lidar=0s")
    expect CommandResult { ..outcome, stderr: outcome.stderr.replace(`"`, "") }
      == refusal("--offset: {value} isn't like lidar=-25ms or lidar=-25ms@1000 (see --help)")
  })
}

test "an offset needs a known folder, a whole amount and one form" with scenarios {
  with_drive(() => {
    expect run_command("{usual} --offset radar=5ms")
      == refusal("--offset: radar isn't one of the folders (see --help)")
    expect run_command("{usual} --offset =5ms")
      == refusal(`--offset: "" isn't one of the folders (see --help)`)
    expect run_command("{usual} --offset lidar=-2500us{each("", "@0")}")
      == refusal("--offset: -2500us isn't a whole number of ms (see --help)")
    expect run_command("{usual} --unit ns --offset lidar=1.5ns")
      == refusal("--offset: 1.5ns isn't a whole number of ns (see --help)")
    both = each("lidar=0s --offset lidar/=0s@0", "lidar=1s@5 --offset lidar=1s")
    expect run_command("{usual} --offset {both}")
      == refusal("--offset: lidar has both a plain offset and a mark (see --help)")
  })
}

fn range_refusal(folder: Str, file: Str) -> CommandResult {
  refusal(
    "--offset for {folder} would put {file} outside the times from 0 to 2^63 - 1 (see --help)"
  )
}

fn clash_refusal(folder: Str, earlier: Str, later: Str) -> CommandResult {
  refusal("--offset for {folder} would put {later} at or before {earlier} (see --help)")
}

test "the earliest file whose corrected time is out of range is named" with scenarios {
  play(() => {
    write_files("cam", "0.jpg 100.jpg")
    write_files("lidar", "24.bin 124.bin")
    expect run_command("{usual} --offset lidar={each("-25ms", "-1s")}")
      == range_refusal("lidar", "24.bin")
    write_files("cam", "9223372036854775806.jpg 9223372036854775807.jpg")
    expect run_command("{usual} --offset cam=1ms")
      == range_refusal("cam", "9223372036854775807.jpg")
    expect run_command("{usual} --offset lidar=-1s --offset cam=2ms")
      == range_refusal("cam", "9223372036854775806.jpg")
  })
}

test "the earliest files whose corrected times clash are named, even rejected ones" with scenarios {
  play(() => {
    write_files("cam", "1000.jpg 1100.jpg 1200.jpg")
    write_files("lidar", "1004.bin 1104.bin")
    write_file("lidar/1204.bin", "")
    command = "{usual} --offset lidar=0ms@1104 --offset lidar=-100ms@1204"
    expect run_command(command) == clash_refusal("lidar", "1104.bin", "1204.bin")
    write_files("lidar", "01104.bin")
    write_unreadable("lidar/1150.bin")
    expect run_command(command) == clash_refusal("lidar", "01104.bin", "1150.bin")
  })
}

test "an offset never puts an ignored name out of range" with scenarios {
  with_drive(() => {
    write_files("lidar", "5.json 5.bin.part")
    expect total("{usual} --extension lidar=bin --offset lidar=-10ms") == "1 stretch, 0.2s in all"
  })
}

// Reading the camera's files would report one on standard error.
test "the last sensor's offset is refused before any file is read" with scenarios {
  with_drive(() => {
    write_unreadable("cam/300.jpg")
    expect run_command("{usual} --offset lidar=-11ms") == range_refusal("lidar", "10.bin")
    expect run_command("{usual} --offset lidar=1s@10 --offset lidar=0s@11")
      == clash_refusal("lidar", "10.bin", "110.bin")
  })
}

// A small sensor with a wrong clock.
type Reading = Int where 4 <= it <= 24
type Amount = Int where -6 <= it <= 6
type ClockFiles = List<(Reading, Holding)> where it.size <= 7
type ClockMarks = List<(Reading, Amount)> where it.size <= 3
data WrongClock { files: ClockFiles, marks: ClockMarks }

// A plain model of the offset, which looks through the marks as they were given.
fn WrongClock.corrected(self, time: Int) -> Int {
  latest_first = @marks.reversed()
  before = latest_first.filter(mark => mark.0 <= time).min_by(mark => time - mark.0)
  after = latest_first.filter(mark => mark.0 > time).min_by(mark => mark.0 - time)
  (from, low) = (before else after) else return time
  (to, high) = after else return time + low
  if from == to { return time + low }

  var amount = 6
  while amount * (to - from) > low * (to - time) + high * (time - from) { amount -= 1 }
  time + amount
}

// Each file has its own number of leading zeros, so two can share a time.
fn clock_name(position: Int, time: Int) -> Text { time.zero_pad(2 + position) }

// Writes the files into `folder`, each named by what `renamed` makes of its time.
fn WrongClock.write(self, folder: Str, renamed: fn(Int) -> Int) {
  write_drawn(folder, @files, (at, time) => clock_name(at, renamed(time)))
}

fn WrongClock.refusal(self, folder: Str) -> CommandResult? {
  files = List.filled_by(@files.size, at => (@files[at].0, clock_name(at, @files[at].0))).sorted()
  if files.first_where(file => @corrected(file.0) < 0) is some((_, name)) {
    return range_refusal(folder, name)
  }

  for (time, name) in files {
    if files.first_where(file => file.0 > time) is some((next, next_name))
        and @corrected(next) <= @corrected(time) {
      return clash_refusal(folder, name, next_name)
    }
  }

  none
}

// Returns the name that a file has once it's renamed to its corrected time.
fn WrongClock.rename(self, name: Str) -> Text {
  @corrected(name.to_int() else panic("a frame's name")).zero_pad(name.size)
}

test "a survey with offsets is that of the renamed files, or is refused" (
  cam: WrongClock,
  lidar: WrongClock,
) with scenarios {
  play(() => {
    limits = "--unit ms --tolerance 3ms --max-gap 5ms --json"
    clocks = [("cam", cam), ("lidar", lidar)]
    var command = "cam lidar {limits}"
    for (folder, clock) in clocks {
      clock.write(folder, time => time)
      for (time, amount) in clock.marks { command.add(" --offset {folder}={amount}ms@{time}") }
    }

    outcome = run_command(command)
    if (cam.refusal("cam") else lidar.refusal("lidar")) is some(refused) {
      expect outcome == refused
      return
    }

    for (folder, clock) in clocks { clock.write("new/{folder}", time => clock.corrected(time)) }
    plain = run_command("new/cam new/lidar {limits}")
    expect outcome.exit_code == plain.exit_code

    var found = decoded(outcome)
    for s, edit sensor in found.sensors {
      sensor.name = "new/{sensor.name}"
      for edit reject in sensor.rejected { reject.file = clocks[s].1.rename(reject.file) }

      // Files that share a time are listed by name, and renaming can change that order.
      expect sensor.rejected.map(reject => reject.file.to_int() else panic("a time")).is_sorted()
      sensor.rejected.sort_by(
        reject => (reject.file.to_int() else panic("a time"), reject.file[..])
      )
    }

    for edit stretch in found.stretches {
      for edit set in stretch.sets { set = [cam.rename(set[0]), lidar.rename(set[1])] }
      times = stretch.times.take().map(sets => sets.map(set => set.map(time => some(Int(time)))))
      if cam.marks.is_empty() and lidar.marks.is_empty() {
        expect times is none
      } else {
        expect times == stretch.sets.map(set => set.map(name => name.to_int()))
      }

      edit ending = stretch.ended_by
      blamed = if ending.sensor == "cam" { cam } else { lidar }
      ending.file = ending.file.map(file => blamed.rename(file))
      ending.sensor = "new/{ending.sensor}"
      ending.also_silent = ending.also_silent.map(name => "new/{name}")
    }

    expect found == decoded(plain)
  })
}
