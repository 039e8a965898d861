# stretches

Surveys a shuttle's sensor folders, and lists the periods when every sensor left a sound frame
close enough in time, with the sensor that ended each one.

Build it with `stet build -o tmp/stretches`. Then give it one folder for each required sensor:

    $ mkdir -p tmp/cam tmp/lidar && cd tmp
    $ for t in 1000 1100 1200 1300 1400 1500; do echo $t > cam/$t.jpg; echo $t > lidar/$((t + 4)).bin; done
    $ cp cam/1200.jpg cam/1300.jpg
    $ ./stretches cam lidar --unit ms --tolerance 10ms --max-gap 150ms
    sensor  files  matched  unmatched  short  frozen  duplicate  unreadable  ignored
    cam         6        4          0      0       2          0           0        0
    lidar       6        4          2      0       0          0           0        0

    start   end  length  sets  ended by  why
     1000  1104  0.104s     2  cam       frozen at 1200.jpg
     1400  1504  0.104s     2  cam       no more frames (also silent: lidar)

    2 stretches, 0.208s in all

| Option | Meaning |
|-|-|
| `--unit ns`, `us`, `ms` or `s` | The unit of the times in the names. Required. |
| `--tolerance 20ms` | The most that a set, which has one frame of each sensor, may span. Required. |
| `--max-gap 250ms` | The longest that any sensor may go from one set to the next. Required. |
| `--min-bytes N` | A smaller file is short. By default only an empty one is. |
| `--frozen-run N` | This many identical frames in a row are all frozen. The default is 2. |
| `--extension EXT` | Only files with this extension are frames, as when there are sidecars. |
| `--json` | Prints JSON, with the files of every set and every rejected file. Times are strings. |

`--min-bytes`, `--frozen-run` and `--extension` also take a value for one sensor, as in
`--min-bytes 50000 --min-bytes lidar=4096`.

A frame's name is a whole number with at most one extension, such as `1798761600123456789.jpg`.
Other names are counted as ignored. Files that share a time are rejected as duplicates. Links,
pipes and folders that are named like frames count as unreadable.

It exits with 0 if it found a stretch, and 1 if it found none. 2 means that there is no survey, as
after a wrong option, and 3 that there is one but some files couldn't be read.

Four hours of four sensors, in 1.3 million small files that were cached, took 6 seconds and 300 MB
on four cores. It reads 4 KB of each file, and the rest only if another file looks the same.

## What's proved
Given each sensor's sound frames and the two limits:
- No frame is used in two sets. Every set has a frame of each sensor, and spans at most the
  tolerance.
- Within a stretch, no sensor goes longer than the allowed gap from one set to the next.
- No other matching that keeps the frames in order has more sets, and every set is in one stretch.
- A stretch ends only when no set of later frames could follow its last one in time.

And of the steps before that:
- If a name is given a time, that time is exactly the number before its first dot.
- Converting a limit to the names' unit doesn't change which spans are within it.
- No file below the minimum size, and no unreadable one, is kept as sound.
- The step that removes frozen runs keeps no frame of a run of equal fingerprints.

## What's only tested, or checked as it runs
- Tested: which names are frames, that good frames aren't rejected, fingerprinting the files (by
  SHA-256), the options and units, handing each step's results to the next, and both reports.
- Tested: which sensor is blamed. `out of step` is a best guess, most of all with two sensors.
- Checked as it runs: the program can only read, and only in the folders that it's given.

It doesn't decode frames, so a full-sized file that holds garbage passes as sound.
