# Reviews

## 2027-01-07, at da97bf9
One bug, in `--anchor`.

### Bug: one dropped picture undoes `--anchor` for all the driving before it
This is the ticket's rig for one minute, with one picture lost near the end:

    mkdir cam lidar
    for t in $(seq 1000 100 60900); do
      echo $t > lidar/$((t - 1)).bin
      for d in 0 33 67; do echo $t $d > cam/$((t + d)).jpg; done
    done
    rm cam/60800.jpg
    stretches cam lidar --unit ms --tolerance 50ms --max-gap 120ms --anchor lidar --json

**The right answer** pairs the 598 sweeps before the loss with the pictures that are 1 ms away: 999
with 1000, 1099 with 1100, and so on. The ticket asks for the nearest frame in each set, and those
frames break no rule of SPEC.md. That's so however the open question in NOTES.md is settled:
- If the nearest frames win, the last two sweeps take 60767 and 60900, and there are two stretches.
- If rule 6 wins, they can take 60767 and 60867. That's one stretch, keeps every rule, makes no match
  worse, and leaves just one set without its nearest picture.

**The program** gives 599 of the 600 sweeps a picture that isn't the nearest, and is 34 ms late: 999
with 1033, 1099 with 1133, and so on. That's the fault that the ticket was filed for. It exits with
0, and neither report shows a sign. Without the `rm`, or with `--max-gap 133ms`, all are the nearest.

README.md does say that a frame which gives way can displace its neighbors, and that a nearer one
would "rarely" have done. But in ten minutes with 1% of the pictures lost at random, 3,190 of 6,000
sets went without the nearest at `--max-gap` 110ms and 125ms. At 150ms, one did.

### For the owner to decide
These are as README.md or NOTES.md says, but can give a bad result with exit code 0 and no warning.
1. **Should the reports say how many sets lack the nearest frames?** Rule 1 can also shift a whole
   drive. Take two cameras on one trigger, 1,800 pictures each, with `--tolerance 50ms` and one as the
   anchor. If the other loses its tenth picture from the end, 1,790 of 1,799 sets are a picture
   apart. The ticket forces this, since the anchor has to keep its frames.
2. **Should rule 6 win over the nearest frames?** This is the open question in NOTES.md. Its example
   moves one frame, but the bug above shows how many can move.
3. **May an anchor cost usable time?** With sweeps at 1000 and 1100, pictures at 995, 1030 and 1130,
   a tolerance of 50 and a gap of 110, one stretch of 130 ms becomes two, of 35 ms in all. In an
   hour of four sensors at `--tolerance 20ms --max-gap 101ms`, 323 stretches became 329.
4. **Bad contents pass.** A 100 KB picture cut to 100 bytes is sound unless `--min-bytes` is given.
   So are a file of zeros, two old pictures that take turns, and a folder of only sidecars. A copy
   of a folder passes for a second sensor. All but the cut file and the copy were settled before.

### What was tried, and held
- About 75,000 small random drives, with and without an anchor, against a separate check of rules
  1, 2 and 6. In 0.2% of those with a clash, one frame alone could have been nearer, and never when
  the gap was too long to matter.
- About 40,000 with empty, frozen and duplicate files, marks, and times near 2^63, against a separate
  model of the flaws, corrected times, stretches and total. The text and JSON reports agreed. The
  blame was only checked by hand, on a few drives.
- An hour of up to four sensors (nearly a million files), with tolerances from 1 ms to an hour and
  slow or fast anchors: about 4 s each. 25,000 marks cost no more.
- 36 spellings of an offset, and folder names with `=`, `@`, a newline or bytes that aren't UTF-8.
- A folder given twice, reached through a link, empty or inside another. Pipes, folders, links and
  hard links named like frames. The report written into a sensor's folder. Frozen files of 3 GB, files
  replaced or cut while they're read, and too few file descriptors.
