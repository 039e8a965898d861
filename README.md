# stretches

A test shuttle saves each frame from its cameras and range sensors as a file that's named by its
capture time, in one folder for each sensor. This program surveys those folders. It lists the periods
of driving in which all the sensors worked together, and says which sensor ended each one.

The reports and this page use three terms:
- A frame is **sound** if its file can be read, isn't too short, is the only one at its time, and
  isn't in a frozen run of identical frames.
- A **set** has one sound frame from each sensor, all within the *tolerance* of each other.
- A **stretch** is a run of one or more sets in which no sensor goes longer than the *allowed gap*
  from its frame in one set to its frame in the next.

## Running a survey
Build the program with `stet build -o tmp/stretches`, and give it one folder for each required sensor.
This example makes a camera that freezes for two frames, and a lidar that's 4 ms behind it. The later
examples go on in the same shell.

    $ mkdir -p tmp/cam tmp/lidar && cd tmp
    $ for t in 1000 1100 1200 1300 1400 1500; do echo $t > cam/$t.jpg; echo $t > lidar/$((t + 4)).bin; done
    $ cp cam/1200.jpg cam/1300.jpg
    $ ./stretches cam lidar --unit ms --tolerance 10ms --max-gap 150ms
    sensor  files  matched  unmatched  short  frozen  duplicate  unreadable  ignored
    cam         6        4          0      0       2          0           0        0
    lidar       6        4          2      0       0          0           0        0

    start   end  length  sets  ended by  why
     1000  1104  0.104s     2  cam       frozen at 1200.jpg
     1400  1504  0.104s     2  cam       no more frames (also silent: lidar)

    2 stretches, 0.208s in all

The first table counts each sensor's files. Sound frames are `matched` if they're in a set, and
`unmatched` if they aren't. The next four columns count the files that were rejected, and the last
counts those that aren't frames:
- A `short` file is smaller than `--min-bytes`, which by default means that it's empty.
- A `frozen` file is in a run of frames that are the same byte for byte. Even the first is rejected.
- A `duplicate` shares its time with another file, as `100.jpg` and `0100.jpg` do. Both are rejected.
- An `unreadable` file couldn't be read. Links, pipes and folders that are named like frames count too.
- An `ignored` file isn't named like a frame. A frame's name is a whole number with at most one
  extension, such as `1798761600123456789.jpg`.

The second table has a row for each stretch, from the time of its earliest frame to that of its latest.
The last line adds them up, and counts any time that two of them share once. `ended by` is the sensor
that's blamed for a stretch's end, and `why` says what it did:
- `frozen at 1200.jpg`, or the same with another flaw, names a file that it wrote where a sound frame
  was due.
- `frames missing` means that it wrote nothing for longer than the allowed gap, or than 1.5 times its
  median wait between sound frames.
- `no more frames` means that it wrote nothing for the allowed gap, and no sound frame ever again.
- `out of step` means that it kept writing, but not when the others did.

A sensor *falls silent* when it leaves no sound frame for longer than the allowed gap. The first to
do so is blamed, and any others are listed as `also silent`. NOTES.md has all the rules for the blame.

The program exits with 0 if it found a stretch, and 1 if it found none. 2 means that there is no
survey, as after a wrong option, and 3 that there is one but some files couldn't be read.

## Options
| Option | Meaning |
|-|-|
| `--unit ns`, `us`, `ms` or `s` | The unit of the times in the names. Required. |
| `--tolerance 20ms` | The most that a set may span. It may equal `--max-gap`, but can't be longer. Required. |
| `--max-gap 250ms` | The allowed gap, which is the longest that any sensor may go from one set to the next. Required. |
| `--min-bytes N` | A smaller file is short. By default only an empty one is. |
| `--frozen-run N` | This many identical frames in a row are all frozen. The default is 2. |
| `--extension EXT` | Only files with this extension are frames, as when each picture has a sidecar such as `1000.json`. `""` chooses the names that have none. |
| `--offset lidar=-25ms` | Corrects one sensor's clock. See "Correcting a clock". |
| `--anchor lidar` | Pairs this sensor's frames with the others' nearest. See "Pairing with the nearest frames". |
| `--json` | Prints JSON in place of the tables. See "The JSON report". |

`--min-bytes`, `--frozen-run` and `--extension` also take a value for one sensor, as in
`--min-bytes 50000 --min-bytes lidar=4096`, or `--extension cam=` for no extension.

If a folder's frames would have different extensions, as when it has sidecars, there is no survey
until `--extension` chooses one. Capitals matter, and having no extension is a kind of its own.

## The JSON report
With `--json`, the report names the files of every set, and every rejected file. It's printed as one
line, which is broken up here:

    $ ./stretches cam lidar --unit ms --tolerance 10ms --max-gap 150ms --json
    {"unit":"ms",
     "sensors":[
      {"name":"cam","sound":4,"ignored":0,"rejected":[
       {"file":"1200.jpg","flaw":"frozen"},
       {"file":"1300.jpg","flaw":"frozen"}]},
      {"name":"lidar","sound":6,"ignored":0,"rejected":[]}],
     "stretches":[
      {"start":"1000","end":"1104",
       "ended_by":{"sensor":"cam","cause":"frozen","file":"1200.jpg","also_silent":[]},
       "sets":[["1000.jpg","1004.bin"],["1100.jpg","1104.bin"]]},
      {"start":"1400","end":"1504",
       "ended_by":{"sensor":"cam","cause":"stopped","also_silent":["lidar"]},
       "sets":[["1400.jpg","1404.bin"],["1500.jpg","1504.bin"]]}]}

Each set lists its files in the order of `"sensors"`. Times are strings, so that no reader rounds them.
A `"cause"` is the flaw of the `"file"` beside it, or else `"missing"`, `"stopped"` (for `no more
frames`) or `"out_of_step"`. A stretch can end with two more fields:
- If any `--offset` is given, `"times"` is shaped like `"sets"`, and holds the corrected times. With
  `--offset lidar=-4ms`, the first stretch above has `"times":[["1000","1000"],["1100","1100"]]`.
- With `--anchor`, a stretch that has sets without the nearest frames gives their positions in its
  `"sets"`, counted from 0, as in `"not_nearest":[0,1]`.

## Correcting a clock
If a lidar stamps its frames 25 ms late, add -25 ms to each of its times:

    --offset lidar=-25ms

For a clock that drifts or jumps, give marks, as many as needed, in any order. After `@` comes an
uncorrected time, written as in the sensor's names. No file need have it.

    --offset lidar=-20ms@1000 --offset lidar=-50ms@4000

Between neighboring marks the offset follows a straight line, rounded down to a whole `--unit`, so
here it's -35 ms at 2500, and -21 ms at 1025. Before the earliest mark and after the latest, it stays
at that mark's amount. Of a sensor's plain offsets, or its marks at one time, the last given wins.

The whole survey goes by corrected times, and still calls files by their real names. A line under
the sensor table gives the offsets at the sensor's earliest and latest frames, as in
`lidar corrected by -0.02s to -0.05s`, or just one if they're equal.

There is no survey if an amount isn't a whole number of `--unit`, or a sensor has both a plain
offset and a mark. Nor is there one if a corrected time would be below 0 or above 2^63 - 1, or two of
a sensor's times would merge or change order. That goes by names alone, even for rejected files.

## Pairing with the nearest frames
If a sensor has several frames within the tolerance, a set usually takes the latest. Here a lidar on
the roof sweeps at 1001, 1101 and 1201, and a front camera takes 30 pictures a second. The sweeps are
paired with the pictures at 1033, 1133 and 1233, until `--anchor` asks for the nearest:

    $ mkdir -p front roof
    $ for t in 1000 1033 1067 1100 1133 1167 1200 1233; do echo $t > front/$t.jpg; done
    $ for t in 1001 1101 1201; do echo $t > roof/$t.bin; done
    $ ./stretches front roof --unit ms --tolerance 50ms --max-gap 250ms --json | grep -o '"sets".*]]'
    "sets":[["1033.jpg","1001.bin"],["1133.jpg","1101.bin"],["1233.jpg","1201.bin"]]
    $ ./stretches front roof --unit ms --tolerance 50ms --max-gap 250ms --json --anchor roof | grep -o '"sets".*]]'
    "sets":[["1000.jpg","1001.bin"],["1100.jpg","1101.bin"],["1200.jpg","1201.bin"]]

**Name the slowest sensor.** The anchor keeps the frames that it has in the sets without the option,
so a fast one would keep its late frames. Every other sensor gives its sound frame that's nearest to
the anchor's, by corrected times, or the earlier of two that are equally near. There are as many
sets as before, and no frame is further from the anchor's than it was. The stretches and their blame
go by the new sets, so two stretches may join, or one may divide. The last `--anchor` wins.

**A tight gap gives more stretches with an anchor,** since no frame gives way to keep a stretch
going. If the camera loses 1100, the sweeps get 1000, 1133 and 1200, and a gap of 130 ms divides them:

    $ rm front/1100.jpg
    $ ./stretches front roof --unit ms --tolerance 50ms --max-gap 130ms --anchor roof
    sensor  files  matched  unmatched  short  frozen  duplicate  unreadable  ignored
    front       7        3          4      0       0          0           0        0
    roof        3        3          0      0       0          0           0        0

    start   end  length  sets  ended by  why
     1000  1001  0.001s     1  front     frames missing
     1101  1201    0.1s     2  roof      no more frames (also silent: front)

    2 stretches, 0.101s in all

To ride out a lost picture, allow more than the time between sweeps plus the time between pictures.

A set goes without a nearest frame only if the nearest frames would:
- put one frame in two sets, or
- make a set span more than the tolerance, as two on opposite sides of the anchor's can.

There a frame gives way toward the one that the set has without the option, which can displace its
neighbors in turn. If any set is left with a frame that isn't that sensor's nearest, a line after the
sensor table and any offsets says how many, as in `sets without the nearest frames: 2 of 4`.
The exit code stays the same.

## Speed
Four hours of four sensors, in 1.3 million small files that were cached, took 6 seconds and 300 MB
on four cores.

The program reads 4 KiB from the middle of each file. If another in the folder has the same size and
middle, it reads the file's first 8 KiB, then up to 32 KiB, 128 KiB and so on, and stops once no other
is the same so far. So these are still read in full: files of at most 4 KiB, files that have an
identical copy in the folder, such as frozen frames, and files that first differ from another in the
last of those parts. In a file of over 8 KiB, that part begins at least a quarter of the way in.

## Limits
- With `--anchor`, one lost picture can leave most sets without the nearest frames, if the tolerance
  reaches the anchor's next frame. Take two cameras on one trigger, with 1,800 pictures at 30 a
  second, `--tolerance 50ms` and one as the anchor. If the other loses its tenth from the end, 1,790
  of 1,799 sets are a picture apart. The remedy is a tolerance below the time between pictures.
- An anchor can cost usable time. With sweeps at 1000 and 1100, pictures at 995, 1030 and 1130, a
  tolerance of 50 and a gap of 110, one stretch of 130 ms becomes two, of 35 ms in all.
- A stretch of one set counts as usable time, from its earliest frame to its latest. So a gap that a
  sensor can never meet, such as 90 ms for a 10 Hz lidar, can still give a third of the drive.
- The program never guesses an offset, since at 30 frames a second 25 ms late looks just like 8 ms
  early. It has to come from calibration.
- An offset's amount is read as a tolerance is, and so can be at most about 292 years either way.
- A folder that holds only sidecars still passes, unless `--extension` is given.
- `--extension` can't choose an extension that has `=` in it, since the last `=` ends a folder's name.
- The survey is for recordings that are finished. A frame that can't be told from a frozen one
  passes: if its only copy is unreadable (the exit code is 3), or if it's being rewritten with the
  same size and date, as through a memory mapping (there may be no sign).
- Contents aren't decoded or checked. A full-sized file of garbage or zeros is sound, and so are two
  old pictures that take turns. So is a picture that was cut off, unless `--min-bytes` rejects it.
- A frozen picture passes if its file holds anything that changes, such as the time in its header.
- A copy of a folder passes for a second sensor.
- If no sensor fell silent, the blame is a best guess, by the rules in NOTES.md. When two clocks
  drift apart, one is still named. With two sensors or more, a harmless loss of one may be blamed
  when another's clock jumped. A sensor that writes in bursts may be blamed for another's loss. A
  loss before a stretch's last set isn't seen, so another sensor may be blamed as out of step.

## What's proved
The promises in SPEC.md are proved for every input, with or without an anchor:
- No frame is used in two sets.
- Every set has a sound frame of each sensor, and spans at most the tolerance.
- The time that's read from a name is exactly the whole number in it, and any offset is added exactly.
- A stretch never bridges a gap that's longer than the allowed one. That holds for each sensor from one
  set to the next, and from any of the stretch's frames to the next.

These proofs, and those below, cover the steps that decide the survey. Reading the folders, handing
their listings to those steps and printing the answers are only tested.

**The right files are rejected.** A name is a frame's just if it's a whole number below 2^63 with an
allowed extension. A folder is refused for its extensions just if its frames have several, so no
survey mixes them. Given each file's size and a fingerprint of its contents, a frame is kept just if
it's sound, and any other is rejected with its first flaw. So a duplicate can't hide a freeze, and a
sensor whose files are all readable, long enough and different, at different times, loses none.

**No set is left out.** No other matching that keeps the frames in order has more sets, and every
set is in one stretch. Two stretches divide only where a sensor's frames in neighboring sets are
further apart than the allowed gap. Without an anchor, a stretch ends only when no set of later
frames could follow its last one in time, though other frames in its own sets might have let it go
on. With an anchor, that holds just for the last stretch. Each stretch's start and end, and the
total, are exact.

**Offsets are exact.** They follow the marks as "Correcting a clock" says, change or lose no name,
and never reorder, merge or separate times. They're refused for a sensor's frames just if a time
would be out of range or two would clash, and the fault that's found is the earliest time out of
range, or else the earliest clash.

**An anchor makes no match worse.** It costs no set, keeps its own frames, and moves no frame
further from them. Whatever the allowed gap, every set has the nearest frames, unless those would
somewhere reuse a frame or make a set too wide. If they would even once, any set may lack them. Just
the sets that lack them are marked.

**Part of the blame is proved.** If any sensor fell silent in the allowed gap after a stretch, and
before the next stretch, the first is blamed, and just the others are listed as also silent. If none
did, and a set could have followed, the blame goes to the first sensor, in the order given, whose
frames in the last set and the next are too far apart. The cause is then its first loss in the
allowed gap, or `out of step` just if it had none. In every case, a named file, `frames missing` or
`no more frames` did happen, after one of the blamed sensor's sound frames in that gap. If no set
could have followed, all that's proved of `out of step` is that no sensor fell silent.

**The tolerance and the gap are exact.** Converting them to the names' unit doesn't change which
spans are within them, and no survey is made with a tolerance that's longer than the gap in that
unit.

**The steps can't crash.** Correcting, sifting, matching, anchoring, blaming and adding up always
end, and never panic or overflow. The compiler also checks that the program only reads files.

## What's only tested
- Tests cover reading the options, the size of each unit, listing the folders with no frame's name left
  out, writing both reports and the exit codes. That includes the line about each offset, and the count
  and list of sets without the nearest frames.
- They check that a folder's files have equal fingerprints (by SHA-256) just if they're identical, how
  much of each is read, and that one which changes while it's read is unreadable. A change that keeps
  the file's size and date may be missed.
- If no sensor fell silent and no set could have followed, the choice of sensor to blame is tested
  against a plain model of the rules in NOTES.md. It's also tested on drives with one planted fault, and
  on steady drives where any sensor loses frames, in which mending the blamed one has to help.
- Tests check that an offset's amount is read exactly, and that a survey with offsets is that of the
  same files renamed to their corrected times.
- They check which folder, extensions or files a refusal names, and that an offset is refused before any
  file is read.
- With an anchor, they check that a frame which gives way moves no further than it has to.

Two rules are checked on every run: the program reads only in the folders that it's given, and the
tolerance as given is at most the gap as given, whatever `--unit` is.

To run the proofs and the tests, use `stet prove --thorough` and `stet test --thorough --scripts`.
