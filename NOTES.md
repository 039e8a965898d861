# Notes

## Open questions about the spec
None.

## Rules that must always hold
1. No frame is used in two matched sets.
2. A set has a frame from every sensor, and never spans more than the tolerance.
3. A stretch never bridges a gap longer than the allowed one. From its start to its end, the time
   from one of its frames to the next is never longer than that.
4. A short file, or a frame of a frozen run, is never in a set.
5. A frame's time is exactly the whole number in its name, plus its offset if its sensor was given
   one, however large they are and whatever the file's dates are. Every other rule goes by that time.
6. Without `--anchor`, no usable driving is passed over: a stretch ends only when no set could follow
   its last in time.
7. The survey changes nothing in the folders.
8. In any survey that's printed, all the frames of one sensor have the same extension.
9. Correcting never reorders or merges a sensor's times.
10. A survey with offsets has the same counts, sets, stretches and blame as a survey of the same
    files renamed to their corrected times.
11. With `--anchor`, whatever the allowed gap, every set has the nearest frames, unless those would
    somewhere break rule 1 or 2. No frame gives way to keep a stretch going.
12. The reports count and mark exactly the sets that lack the nearest frames.

## Other rules
- A span or a gap that's exactly at its limit is allowed.
- A gap is measured for each sensor, between its frames in two neighboring sets.
- The tolerance and the allowed gap are compared as given, whatever `--unit` is, and may be equal.
- A stretch runs from its earliest frame to its latest, and may have just one set. With a wide
  tolerance and three or more sensors, two stretches can overlap. The total counts that time once.
- Without `--anchor`, of several frames within the tolerance, a set takes the latest that follows the
  set before in time, if any does, and costs no later set. That needn't be the nearest.
- With `--anchor`, where the nearest frames would break rule 1 or 2, one of those involved gives
  way, until the rules hold. A frame that's later than the one that its set has without the option
  goes back to that one. Otherwise an earlier frame moves toward it, a frame at a time.
- A set's frames aren't chosen again to make a stretch longer. A stretch divides just where a
  sensor's frames in neighboring sets are further apart than the allowed gap.
- Only the last `--anchor` has to be one of the folders.
- All of a frozen run is rejected, even its first frame, and so are all files that share a time.
- Identical means byte for byte. A short, duplicate or unreadable file doesn't interrupt a run,
  and a duplicate that's identical to the run's frames counts toward its length.
- A file has one flaw: the first of unreadable, short, duplicate and frozen that applies.
- A file whose size or date changes from the start of its first read to the end of its last counts
  as unreadable. So does one that's read beyond its middle, if that is no longer the same.
- An extension begins with a letter, so `12.5.png` is ignored, and isn't taken for 12. So is a
  number above 2^63 - 1. `--extension` may have dots in it, as `pcd.bin` does.
- Whether a folder's extensions differ goes by names alone, even for files that are empty or
  unreadable. Ignored names don't count, and folders may differ from each other. The refusal comes
  before any file is read, and names the first such folder in the order given, with its extensions.
- An empty `--extension` chooses `12`, but not `12.`, which is always ignored.
- If an option is given twice for the same sensors, the last wins. So `--extension jpg --extension
  bin` allows only `bin`.
- Every `--offset` has to be valid, even one that a later one overrides. An amount is never rounded,
  so one with a part that's finer than a nanosecond, such as `1.5ns`, is refused. A mark's time is
  only digits, with no extension, and is at most 2^63 - 1.
- Offsets are checked against the names once every folder's extensions have passed, and before any
  file is read. The refusal names the first faulty folder in the order given, and there a time
  that's out of range comes before a clash. "Earliest" goes by uncorrected times, and of files that
  share a time, the first by name is named.
- Only frames can clash or be out of range. Marks may run a clock backward where it has no frames.
- Subfolders aren't searched, and one folder can't be given twice, under any names.
- A sensor is called by its folder, as that was typed, without a slash at the end.
- The blame for a stretch's end looks at the allowed gap after its last set, and goes to:
  1. the first sensor to begin a silence that's longer than that gap, or never ends; or else
  2. if a set could have followed, as only happens with `--anchor`, the first sensor in the order
     given whose frames in the last set and the next are too far apart. The cause is its first loss,
     or else it's out of step. If no set could have followed:
  3. the first to lose a frame (a rejected file, or a wait of over 1.5 times its median) that isn't
     cleared, if the sensors that lost none still agreed; or else
  4. a sensor without which the others agreed, as out of step. If there are several, or none, it's
     the one whose wait strayed furthest from its median.
- A silence takes the blame even from a loss just before it, since no stretch could outlast it. If
  a camera drops its frame at 500, and a lidar falls silent after one at 500, the lidar is blamed.
- In the blame, "first" goes by the sensor's last sound frame before the fault. A tie goes to the
  earlier wait, and then to the folder that was given first. Waits in the next stretch don't count.
  A loss is in the allowed gap if the sound frame before it is.
- A sensor is cleared if a set would have followed had the others that aren't cleared lost nothing.
  The last to lose a frame is tried first. A lost frame was due at a rejected file's time, or at
  even steps through the wait, as near to the median as fit. The cause is the blamed sensor's first
  loss, even if it was a later one that cost the set.
