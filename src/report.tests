import ./frames { Capture, Fingerprint, Standards }
import ./matching { Time }
import ./offsets
import ./stretches { Limits }
import ./survey { Sensor }

// Each file is a time and a size. Files of the same size are identical.
fn sensor(name: Str, files: [(Time, Int)]) -> Sensor {
  captures = files.map(((time, size)) => Capture {
    name: "{time}.bin",
    time,
    contents: Fingerprint { size, digest: [0; 32] },
  })

  Sensor {
    name,
    files: frames.sift(captures, Standards { min_bytes: 1, frozen_run: 2 }),
    ignored: 0,
  }
}

fn report_on(sensors: List<Sensor>, tolerance: Time) -> Text {
  text(survey.of(sensors, Limits { tolerance, max_gap: 150 }), :ms)
}

test "the report counts every file, and lists every stretch" {
  cam = sensor("cam", [(0, 1), (100, 2), (200, 3), (300, 3), (400, 4), (500, 0)])
  lidar = sensor("lidar", [(5, 1), (105, 2), (205, 3), (305, 4), (395, 5)])
  expect report_on([cam, lidar], 10) == """
    sensor  files  matched  unmatched  short  frozen  duplicate  unreadable  ignored
    cam         6        3          0      1       2          0           0        0
    lidar       5        3          2      0       0          0           0        0

    start  end  length  sets  ended by  why
        0  105  0.105s     2  cam       frozen at 200.bin
      395  400  0.005s     1  lidar     no more frames (also silent: cam)

    2 stretches, 0.11s in all

    """
}

test "time that two stretches share is counted once" {
  // The stretches are from 0 to 150, and from 100 to 250.
  cam = sensor("cam", [(0, 1), (200, 2)])
  lidar = sensor("lidar", [(150, 1), (250, 2)])
  radar = sensor("radar", [(0, 1), (100, 2)])
  expect report_on([cam, lidar, radar], 150).ends_with("2 stretches, 0.25s in all\n")
}

test "a name can't send commands to the terminal" {
  expect not report_on([sensor("\u{1b}[2J", [(0, 1)])], 0).contains("\u{1b}")
}

test "nor can it in the line about its correction" {
  correction = offsets.Correction { first: 1, last: 1 }
  report = report_on([Sensor { ..sensor("\u{1b}[2J", [(1, 1)]), correction }], 0)
  expect report.lines()[2] == "\u{fffd}[2J corrected by +0.001s"
}
