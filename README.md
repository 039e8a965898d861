# stretches

Surveys a shuttle's sensor folders, and lists the periods when every sensor left a sound frame
close enough in time, with the sensor that ended each one.

Build it with `stet build -o tmp/stretches`. Then give it one folder for each required sensor:

    $ mkdir -p tmp/cam tmp/lidar && cd tmp
    $ for t in 1000 1100 1200 1300 1400 1500; do echo $t > cam/$t.jpg; echo $t > lidar/$((t + 4)).bin; done
    $ cp cam/1200.jpg cam/1300.jpg
    $ ./stretches cam lidar --unit ms --tolerance 10ms --max-gap 150ms
    sensor  files  matched  unmatched  short  frozen  duplicate  unreadable  ignored
    cam         6        4          0      0       2          0           0        0
    lidar       6        4          2      0       0          0           0        0

    start   end  length  sets  ended by  why
     1000  1104  0.104s     2  cam       frozen at 1200.jpg
     1400  1504  0.104s     2  cam       no more frames (also silent: lidar)

    2 stretches, 0.208s in all

| Option | Meaning |
|-|-|
| `--unit ns`, `us`, `ms` or `s` | The unit of the times in the names. Required. |
| `--tolerance 20ms` | The most that a set, which has one frame of each sensor, may span. It can't be longer than `--max-gap`. Required. |
| `--max-gap 250ms` | The longest that any sensor may go from one set to the next. Required. |
| `--min-bytes N` | A smaller file is short. By default only an empty one is. |
| `--frozen-run N` | This many identical frames in a row are all frozen. The default is 2. |
| `--extension EXT` | Only files with this extension are frames, as when there are sidecars. `""` chooses the names that have none. |
| `--offset lidar=-25ms` | Corrects one sensor's clock. See "Correcting a clock". |
| `--anchor lidar` | Pairs this sensor's frames with the others' nearest. See "Pairing with the nearest frames". |
| `--json` | Prints JSON, with the files of every set and every rejected file. Times are strings. |

`--min-bytes`, `--frozen-run` and `--extension` also take a value for one sensor, as in
`--min-bytes 50000 --min-bytes lidar=4096`, or `--extension cam=` for no extension.

A frame's name is a whole number with at most one extension, such as `1798761600123456789.jpg`.
Other names are counted as ignored. Files that share a time, such as `100.jpg` and `0100.jpg`, are
rejected as duplicates. Links, pipes and folders that are named like frames count as unreadable.

If a folder's frames would have different extensions, as when it has sidecars, there is no survey
until `--extension` chooses one. Capitals matter, and having no extension is a kind of its own.

It exits with 0 if it found a stretch, and 1 if it found none. 2 means that there is no survey, as
after a wrong option, and 3 that there is one but some files couldn't be read.

Four hours of four sensors, in 1.3 million small files that were cached, took 6 seconds and 300 MB
on four cores.

It reads 4 KiB from the middle of each file. If another in the folder has the same size and middle,
it reads the file's first 8 KiB, then up to 32 KiB, 128 KiB and so on, and stops once no other is the
same so far. So these are still read in full: files of at most 4 KiB, files that have an identical
copy in the folder, such as frozen frames, and files that first differ from another in the last of
those parts. In a file of over 8 KiB, that part begins at least a quarter of the way in.

## Correcting a clock
If a lidar stamps its frames 25 ms late, add -25 ms to each of its times:

    --offset lidar=-25ms

For a clock that drifts or jumps, give marks, as many as needed, in any order. After `@` comes an
uncorrected time, written as in the sensor's names. No file need have it.

    --offset lidar=-20ms@1000 --offset lidar=-50ms@4000

Between neighboring marks the offset follows a straight line, rounded down to a whole `--unit`, so
here it's -35 ms at 2500, and -21 ms at 1025. Before the earliest mark and after the latest, it stays
at that mark's amount. Of a sensor's plain offsets, or its marks at one time, the last given wins.

The whole survey goes by corrected times, and still calls files by their real names. A line under
the sensor table gives the offsets at the sensor's earliest and latest frames, as in
`lidar corrected by -0.02s to -0.05s`, or just one if they're equal. With `--json`, each stretch
also has `"times"`, which is shaped like `"sets"` and holds the corrected times.

There is no survey if an amount isn't a whole number of `--unit`, or a sensor has both a plain
offset and a mark. Nor is there one if a corrected time would be below 0 or above 2^63 - 1, or two of
a sensor's times would merge or change order. That goes by names alone, even for rejected files.

## Pairing with the nearest frames
If a sensor has several frames within the tolerance, a set usually takes the latest. Say that a
lidar sweeps at 1001, 1101 and 1201, and a camera takes pictures at 1000, 1033, 1067, 1100 and so
on. With `--tolerance 50ms`, the sweeps are paired with 1033, 1133 and 1233. This pairs them with
1000, 1100 and 1200 instead:

    $ ./stretches cam lidar --unit ms --tolerance 50ms --max-gap 250ms --anchor lidar

**Name the slowest sensor.** The anchor keeps the frames that it has in the sets without the option,
so a fast one would keep its late frames. Every other sensor gives its sound frame that's nearest to
the anchor's, by corrected times, or the earlier of two that are equally near. There are as many
sets as before, and no frame is further from the anchor's than it was. The stretches and their blame
go by the new sets, so two stretches may join, or one may divide. The last `--anchor` wins.

**A tight gap gives more stretches with an anchor,** since no frame gives way to keep a stretch
going. If the camera above loses 1100, the sweeps get 1000, 1133 and 1200, and `--max-gap 130ms`
divides them after the first, and blames the camera. To ride out a lost picture, allow more than the
time between sweeps plus the time between pictures.

A set goes without a nearest frame only if the nearest frames would:
- put one frame in two sets, or
- make a set span more than the tolerance, as two on opposite sides of the anchor's can.

There a frame gives way toward the one that the set has without the option, which can displace its
neighbors in turn. If any set is left with a frame that isn't that sensor's nearest, a line after the
sensor table and any offsets says how many, as in `sets without the nearest frames: 2 of 4`. With
`--json`, each stretch that has any ends with their positions in its `"sets"`, counted from 0, as in
`"not_nearest":[0,1]`. The exit code stays the same.

## Limits
- With `--anchor`, one lost picture can leave most sets without the nearest frames, if the tolerance
  reaches the anchor's next frame. Take two cameras on one trigger, with 1,800 pictures at 30 a
  second, `--tolerance 50ms` and one as the anchor. If the other loses its tenth from the end, 1,790
  of 1,799 sets are a picture apart. The remedy is a tolerance below the time between pictures.
- An anchor can cost usable time. With sweeps at 1000 and 1100, pictures at 995, 1030 and 1130, a
  tolerance of 50 and a gap of 110, one stretch of 130 ms becomes two, of 35 ms in all.
- A stretch of one set counts as usable time, from its earliest frame to its latest. So a gap that a
  sensor can never meet, such as 90 ms for a 10 Hz lidar, can still give a third of the drive.
- The program never guesses an offset, since at 30 frames a second 25 ms late looks just like 8 ms
  early. It has to come from calibration.
- An offset's amount is read as a tolerance is, and so can be at most about 292 years either way.
- A folder that holds only sidecars still passes, unless `--extension` is given.
- `--extension` can't choose an extension that has `=` in it, since the last `=` ends a folder's name.
- The survey is for recordings that are finished. A frame that can't be told from a frozen one
  passes: if its only copy is unreadable (the exit code is 3), or if it's being rewritten with the
  same size and date, as through a memory mapping (there may be no sign).
- Contents aren't decoded or checked. A full-sized file of garbage or zeros is sound, and so are two
  old pictures that take turns. So is a picture that was cut off, unless `--min-bytes` rejects it.
- A frozen picture passes if its file holds anything that changes, such as the time in its header.
- A copy of a folder passes for a second sensor.
- If no sensor fell silent, the blame is a best guess, by the rules in NOTES.md. When two clocks
  drift apart, one is still named. With two sensors or more, a harmless loss of one may be blamed
  when another's clock jumped. A sensor that writes in bursts may be blamed for another's loss. A
  loss before a stretch's last set isn't seen, so another sensor may be blamed as out of step.

## What's proved
Of a name:
- It has a time just if it's a whole number below 2^63 with an allowed extension, and that time is
  exactly the number.

Given the names in each folder:
- They're refused for their extensions just if those that would be frames don't all have the same.
- In any survey that's made, all of a sensor's files, sound or rejected, have the same extension.

Given a sensor's marks, in the names' unit, and its frames' names and times:
- The marks that count are the last given at each time. The offset is a mark's amount at that mark,
  the straight line rounded down between neighbors, and level before the first and after the last.
- Each corrected time is exactly the name's number plus its offset, and no name is changed or lost.
- Correcting never reorders or merges times, and files that shared a time still do.
- It's refused just if a corrected time would be out of range, or two would merge or change order.
  The fault that's found is the earliest time out of range, or else the earliest neighbors to clash.

Given a sensor's files, each with its time and its size and fingerprint, in any order:
- A file is kept as sound just if it's readable, long enough, alone at its time, and not in a
  frozen run of equal fingerprints. Every other file is rejected, with the first flaw that it has.
- So a freeze is found even if some of its frames share their times with other files.
- A sensor whose files are all readable, long enough and different, at different times, loses none.

Given each sensor's sound frames and rejected files, and a tolerance that's at most the gap, with or
without an anchor:
- No frame is used in two sets. Every set has a sound frame of each sensor, and spans at most the
  tolerance.
- Within a stretch, no sensor goes longer than the allowed gap from one set to the next.
- From a stretch's start to its end, the time from one of its frames to the next is never longer
  than the allowed gap.
- No other matching that keeps the frames in order has more sets, and every set is in one stretch.
- Two stretches divide only where a sensor's frames in neighboring sets are further apart than the
  allowed gap.
- Without an anchor, a stretch ends only when no set of later frames could follow its last one in
  time, though other frames in its own sets might have let it go on. With an anchor, that holds just
  for the last stretch.
- With an anchor there are as many sets as without, and the anchor has the same frames in them. No
  frame of a set is further from the anchor's than that sensor's frame was without it.
- With an anchor, whatever the allowed gap, every set has the frames nearest to the anchor's, or the
  earlier of two that are equally near, unless those would somewhere reuse a frame or make a set too
  wide. If they would even once, any set may lack them.
- A set is marked as being without the nearest frames just if there is an anchor, and one of its
  frames isn't that sensor's nearest.
- A stretch's start and end are the times of its earliest and latest frames. The total is exactly
  the time that's in at least one stretch.
- A sensor falls silent when it leaves no sound frame for longer than the allowed gap. If any did so
  in the allowed gap after a stretch, and before the next stretch, the first is blamed. The others,
  and only they, are listed as also silent.
- If none fell silent, and a set could have followed the stretch, the blame goes to the first sensor,
  in the order given, whose frames in its last set and the next are too far apart. The cause is that
  sensor's first loss in the allowed gap, or `out of step` just if it had none.
- What the report says of the blamed sensor did happen, after one of its sound frames in that gap:
  - A file that's named, as in `frozen at 1200.jpg`, is the next that it wrote, and was rejected.
  - `frames missing`: it wrote nothing for longer than the allowed gap, or than 1.5 times its median
    wait between sound frames.
  - `no more frames`: it wrote nothing for the allowed gap, and no sound frame ever again.
  - `out of step`: if no set could have followed, all that's proved is that no sensor fell silent.

And also:
- Converting the limits to the names' unit doesn't change which spans are within them.
- No survey is made with a tolerance that's longer than the gap, in the names' unit.
- Correcting, sifting, matching, anchoring, blaming and adding up always end, and never panic or
  overflow.
- The program only reads files. The compiler checks that.

## What's only tested, or checked as it runs
- Tested: which sensor is blamed if none fell silent and no set could have followed, against a plain
  model of the rules in NOTES.md, on drives with one planted fault, and on steady drives where any
  sensor loses frames, in which mending the blamed one has to help.
- Tested: listing the folders, that files have equal fingerprints (by SHA-256) just if they're
  identical, and that a file which changes while it's read is unreadable. A change that keeps the
  file's size and date may be missed.
- Tested: how much of each file is read.
- Tested: which folder and extensions a refusal names, and that no frame's name is left out.
- Tested: that a survey with offsets is that of the same files renamed to their corrected times,
  reading an amount exactly, which files a refused offset names, that it's refused before any file is
  read, and the offsets in the line under the sensor table.
- Tested: that a frame which gives way to avoid a reused frame or a wide set moves no further than it
  has to.
- Tested: that both reports count and list exactly the sets that lack the nearest frames.
- Tested: reading the options, the size of each unit, handing the listings to the proved steps,
  writing their answers into both reports, and the exit codes.
- Checked as it runs: the program reads only in the folders that it's given, and the tolerance as
  given is at most the gap as given.
