# Reviews

## 2027-01-07, at da97bf9
One bug, in `--anchor`.

### Bug: one dropped picture undoes `--anchor` for all the driving before it
This is the ticket's rig for one minute, with one picture lost near the end:

    mkdir cam lidar
    for t in $(seq 1000 100 60900); do
      echo $t > lidar/$((t - 1)).bin
      for d in 0 33 67; do echo $t $d > cam/$((t + d)).jpg; done
    done
    rm cam/60800.jpg
    stretches cam lidar --unit ms --tolerance 50ms --max-gap 120ms --anchor lidar --json

**The right answer** pairs the 598 sweeps before the loss with the pictures that are 1 ms away: 999
with 1000, 1099 with 1100, and so on. The ticket asks for the nearest frame in each set, and those
frames break no rule of SPEC.md. That's so however the open question in NOTES.md is settled:
- If the nearest frames win, the last two sweeps take 60767 and 60900, and there are two stretches.
- If rule 6 wins, they can take 60767 and 60867. That's one stretch, keeps every rule, makes no match
  worse, and leaves just one set without its nearest picture.

**The program** gives 599 of the 600 sweeps a picture that isn't the nearest, and is 34 ms late: 999
with 1033, 1099 with 1133, and so on. That's the fault that the ticket was filed for. It exits with
0, and neither report shows a sign. Without the `rm`, or with `--max-gap 133ms`, all are the nearest.

README.md does say that a frame which gives way can displace its neighbors, and that a nearer one
would "rarely" have done. But in ten minutes with 1% of the pictures lost at random, 3,190 of 6,000
sets went without the nearest at `--max-gap` 110ms and 125ms. At 150ms, one did.

### For the owner to decide
These are as README.md or NOTES.md says, but can give a bad result with exit code 0 and no warning.
1. **Should the reports say how many sets lack the nearest frames?** Rule 1 can also shift a whole
   drive. Take two cameras on one trigger, 1,800 pictures each, with `--tolerance 50ms` and one as the
   anchor. If the other loses its tenth picture from the end, 1,790 of 1,799 sets are a picture
   apart. The ticket forces this, since the anchor has to keep its frames.
2. **Should rule 6 win over the nearest frames?** This is the open question in NOTES.md. Its example
   moves one frame, but the bug above shows how many can move.
3. **May an anchor cost usable time?** With sweeps at 1000 and 1100, pictures at 995, 1030 and 1130,
   a tolerance of 50 and a gap of 110, one stretch of 130 ms becomes two, of 35 ms in all. In an
   hour of four sensors at `--tolerance 20ms --max-gap 101ms`, 323 stretches became 329.
4. **Bad contents pass.** A 100 KB picture cut to 100 bytes is sound unless `--min-bytes` is given.
   So are a file of zeros, two old pictures that take turns, and a folder of only sidecars. A copy
   of a folder passes for a second sensor. All but the cut file and the copy were settled before.

### What was tried, and held
- About 75,000 small random drives, with and without an anchor, against a separate check of rules
  1, 2 and 6. In 0.2% of those with a clash, one frame alone could have been nearer, and never when
  the gap was too long to matter.
- About 40,000 with empty, frozen and duplicate files, marks, and times near 2^63, against a separate
  model of the flaws, corrected times, stretches and total. The text and JSON reports agreed. The
  blame was only checked by hand, on a few drives.
- An hour of up to four sensors (nearly a million files), with tolerances from 1 ms to an hour and
  slow or fast anchors: about 4 s each. 25,000 marks cost no more.
- 36 spellings of an offset, and folder names with `=`, `@`, a newline or bytes that aren't UTF-8.
- A folder given twice, reached through a link, empty or inside another. Pipes, folders, links and
  hard links named like frames. The report written into a sensor's folder. Frozen files of 3 GB, files
  replaced or cut while they're read, and too few file descriptors.

## 2027-01-07, at cfa2fee
A second look at the same code, mainly at the blame and at files of a real size. One new bug, of
speed. The bug above is still there.

### Bug: padded frames are all read in full, which takes minutes where seconds would do
This is four hours of a lidar that saves a fixed buffer of 4 MiB. The files are sparse, so they fit:

    mkdir cam lidar
    for t in $(seq 1000 100 14400900); do echo $t > cam/$t.jpg; echo $t > lidar/$t.bin; done
    python3 -c 'import os; [os.truncate(f, 4 << 20) for f in os.scandir("lidar")]'
    time stretches cam lidar --unit ms --tolerance 10ms --max-gap 150ms

**The right answer** is one stretch, in a few seconds, since all the sweeps differ within their first
nine bytes. With each one's time also written in its middle, the same survey takes 2 to 5 s.

**The program** prints the right survey after 4 min 52 s, on four cores. The sweeps come to 604 GB,
so if they weren't sparse, a disk that reads 500 MB a second would need 20 minutes.

README.md does say that the rest of a file is read "if another file looks the same". But that takes
in every frame of a healthy sensor that's blank in the middle. With 600 sweeps of random points:

| Each sweep of 4 MiB | Read in all |
|-|-|
| 55% full, and then zeros | 2.5 MB |
| 45% full, and then zeros | 2,522 MB |
| 128 rings, each with the 90 degrees at its seam masked to zeros | 2,522 MB |

### For the owner to decide
These are as README.md or NOTES.md says, but can give a bad result with exit code 0 and no warning.
1. **Rule 6 can also shift every later set, which README.md doesn't say.** In the first review's bug,
   remove `cam/1200.jpg` and `cam/1233.jpg` instead. The 597 sweeps after the loss each get a picture
   that's 32 ms early, though one is 1 ms away. Rule 6 forces this, so no fix of that bug which keeps
   the rule will help. It counts toward letting the nearest frames win the open question in NOTES.md.
2. **Should a stretch of one set count as usable time?** Take that rig with nothing lost, no anchor,
   and `--max-gap 90ms`, which the lidar can never meet. The survey says "600 stretches, 19.8s in
   all", and blames the lidar for "frames missing".
3. **Should a freeze be found behind a changing header?** A stuck picture with its capture time in
   the file, as in EXIF, is sound throughout, since identical means byte for byte. NOTES.md says so,
   but the limits in README.md don't name this case.
4. **The blame's best guess is wrong in more cases than README.md names.** Its rules were settled.
   - A harmless loss can take the blame for a clock's jump with three sensors too. A 10 Hz lidar
     jumps by 15 ms at 1500, beside a 30 Hz camera and a 100 Hz sensor, with a tolerance of 10 and a
     gap of 150. The lidar is blamed, unless the camera lost 1433, which no set needed.
   - A loss before the last set isn't seen. A 20 Hz camera loses 1500, and a 10 Hz lidar is on time
     but for sweeps at 999 and 2501. With a tolerance of 50 and a gap of 120, the lidar is blamed at
     2400 as out of step. Without the camera's loss, the stretch doesn't end there.

### What was tried, and held
- The blame, on about 16,000 drives of two to four sensors that were divided by one planted loss,
  freeze or run of short files, with and without an anchor. The sensor and the cause were always
  right. Of 1,038 that were divided by a clock's jump, 17 blamed another sensor.
- About 17,000 drives where any sensor could lose frames, with over 50,000 endings, against a
  separate model of the blame in NOTES.md. None differed.
- 40,000 drives at usual rates, with a search for a matching that joins all their sets into one
  stretch. It found one that the program missed only with an anchor, 28 times (question 3 of the
  first review).
- 2.9 million files in one folder: 17 s and 874 MB. Half an hour of 24 lossy sensors: up to 18 s.
- File dates from 1601 to 2^63 - 1 seconds, 17 spellings of a tolerance, and folders called `.`, `-x`
  and `help`. A folder renamed or removed during the survey, and a frame that's locked or leased.
- Output that's full, closed or a slow non-blocking pipe. One core, no environment, and being
  stopped, resumed or interrupted. Files that the user may not read weren't tried.
