// Files that are short, frozen, duplicates or unreadable.
import sim
import tasks
import server/scenarios { CommandResult, run_command, write_file }
import ../main { camera_rejects, play, total, usual, with_drive, write_files, write_unreadable }

test "by default, one byte is enough for a frame" with scenarios {
  with_drive(() => {
    write_file("cam/100.jpg", "x")
    expect total(usual) == "1 stretch, 0.21s in all"
  })
}

test "what counts as short or frozen can be set" with scenarios {
  with_drive(() => {
    expect total("{usual} --min-bytes 6") == "1 stretch, 0.21s in all"
    expect total("{usual} --min-bytes 7") == "1 stretch, 0.11s in all"
    write_file("cam/100.jpg", "picture 0")
    expect total(usual) == "1 stretch, 0.01s in all"
    expect total("{usual} --frozen-run 3") == "1 stretch, 0.21s in all"
  })
}

test "each sensor's files are short or frozen by its own standards" with scenarios {
  play(() => {
    write_files("cam", "1000.jpg 1300.jpg 1400.jpg 1500.jpg 1600.jpg")
    write_file("cam/1100.jpg", "sixsix")
    write_file("cam/1200.jpg", "five5")
    for tick, sweep in ["aa", "aa", "bb", "cc", "dd", "dd", "dd"] {
      write_file("lidar/{1004 + 100 * tick}.bin", sweep)
    }

    standards = "--min-bytes lidar=2 --min-bytes 6 --frozen-run lidar=3"
    expect run_command("{usual} {standards}") == CommandResult {
      stdout: """
        sensor  files  matched  unmatched  short  frozen  duplicate  unreadable  ignored
        cam         7        3          3      1       0          0           0        0
        lidar       7        3          1      0       3          0           0        0

        start   end  length  sets  ended by  why
         1000  1104  0.104s     2  cam       short at 1200.jpg
         1300  1304  0.004s     1  lidar     frozen at 1404.bin

        2 stretches, 0.108s in all

        """,
    }
  })
}

test "a duplicate of one frame of a freeze doesn't hide the freeze" with scenarios {
  with_drive(() => {
    write_file("cam/100.jpg", "picture 0")
    write_file("cam/00.jpg", "another picture")
    expect camera_rejects(run_command("{usual} --json"))
      == ["0.jpg duplicate", "00.jpg duplicate", "100.jpg frozen"]
    expect total(usual) == "1 stretch, 0.01s in all"
  })
}

test "padded sweeps are frozen only if they're identical to the last byte" with scenarios {
  play(() => {
    write_file("lidar/1000.bin", "a".pad_end(13_000, '0'))
    for time in [1100, 1200] { write_file("lidar/{time}.bin", "b".pad_end(13_000, '0')) }
    write_file("lidar/1300.bin", "b".pad_end(12_999, '0') + "1")
    write_file("lidar/1400.bin", "c".pad_end(13_000, '0'))
    write_file("lidar/1500.bin", "c".pad_end(8700, '0') + "1".pad_end(4300, '0'))
    expect run_command("lidar --unit ms --tolerance 10ms --max-gap 150ms") == CommandResult {
      stdout: """
        sensor  files  matched  unmatched  short  frozen  duplicate  unreadable  ignored
        lidar       6        4          0      0       2          0           0        0

        start   end  length  sets  ended by  why
         1000  1000      0s     1  lidar     frozen at 1100.bin
         1300  1500    0.2s     3  lidar     no more frames

        2 stretches, 0.2s in all

        """,
    }
  })
}

test "an unreadable file is reported, and the survey goes on" with scenarios {
  with_drive(() => {
    write_unreadable("cam/300.jpg")
    outcome = run_command(usual)
    expect outcome.exit_code == 3 and outcome.stdout.contains("unreadable at 300.jpg")
    expect outcome.stderr
      == "stretches: couldn't read 1 file, starting with \"cam/300.jpg\": it's a folder\n"
  })
}

test "an unreadable file is counted, and can divide a stretch" with scenarios {
  play(() => {
    write_files("cam", "1000.jpg 1100.jpg 1300.jpg")
    write_unreadable("cam/1200.jpg")
    write_files("lidar", "1004.bin 1104.bin 1204.bin 1304.bin")
    expect run_command(usual) == CommandResult {
      exit_code: 3,
      stdout: """
        sensor  files  matched  unmatched  short  frozen  duplicate  unreadable  ignored
        cam         4        3          0      0       0          0           1        0
        lidar       4        3          1      0       0          0           0        0

        start   end  length  sets  ended by  why
         1000  1104  0.104s     2  cam       unreadable at 1200.jpg
         1300  1304  0.004s     1  cam       no more frames (also silent: lidar)

        2 stretches, 0.108s in all

        """,
      stderr: "stretches: couldn't read 1 file, starting with \"cam/1200.jpg\": it's a folder\n",
    }
  })
}

test "any sensor's unreadable files exit with 3, even if there is no stretch" with scenarios {
  with_drive(() => {
    (folder, extension) = each(("cam", "jpg"), ("lidar", "bin"))
    for time in [300, 400] { write_unreadable("{folder}/{time}.{extension}") }
    outcome = run_command("{usual} --tolerance {each("0s", "10ms")}")
    expect outcome.exit_code == 3
    first = "\"{folder}/300.{extension}\""
    expect outcome.stderr
      == "stretches: couldn't read 2 files, starting with {first}: it's a folder\n"
  })
}

// Another program turns 100.jpg from a copy of the frame before into a copy of the frame after. It
// is frozen both before and after, so only a reading that mixes the two could take it for sound.
test "a file that changes while it's read is unreadable" with scenarios {
  size = each(10, 4096, 4097, 100_000)
  before = List.filled(size, u8('a'))
  var after = List.filled(size + each(-1, 0, 1), u8('b'))

  // If only the ends change, the sample stays the same, and the two copies are told apart later.
  if each(false, true) {
    for at in 1..after.size - 1 { after[at] = 'a' }
  }

  play(() => {
    write_file("cam/0.jpg", before)
    write_file("cam/200.jpg", after)
    var times_unreadable = 0
    for operation in 1..100 {
      write_file("cam/100.jpg", before)
      (outcome, change) = sim.pause_at_file_operation(
        operation,
        1m,
        () => run_command("cam --unit ms --tolerance 0s --max-gap 1s --json"),
        _ => {
          _ = tasks.sleep(1s)  // so that the file's date changes
          write_file("cam/100.jpg", after)
        },
      )

      rejects = camera_rejects(outcome)
      if outcome.exit_code == 3 {
        times_unreadable += 1
        expect rejects == ["100.jpg unreadable"]
        reason = outcome.stderr.cut_text(`"cam/100.jpg": `).1

        // `read_with` says that a file is busy if it shrinks.
        expect reason == "it has changed since it was read\n"
          or (after.size < size and reason == "it's busy\n")
      } else {
        expect outcome.exit_code == 0
        expect rejects is ["0.jpg frozen", "100.jpg frozen"] | ["100.jpg frozen", "200.jpg frozen"]
      }

      if change is none {
        expect times_unreadable > 0
        return
      }
    }

    panic("some file operations weren't tried")
  })
}
