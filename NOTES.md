# Notes

## Open questions about the spec
None.

## Rules that must always hold
1. No frame is used in two matched sets.
2. A set has a frame from every sensor, and never spans more than the tolerance.
3. A stretch never bridges a gap longer than the allowed one. From its start to its end, the time
   from one of its frames to the next is never longer than that.
4. A short file, or a frame of a frozen run, is never in a set.
5. A frame's time is exactly the whole number in its name, plus its offset if its sensor was given
   one, however large they are and whatever the file's dates are. Every other rule goes by that time.
6. Without `--anchor`, no usable driving is passed over: a stretch ends only when no set could follow
   its last in time.
7. The survey changes nothing in the folders.
8. In any survey that's printed, all the frames of one sensor have the same extension.
9. Correcting never reorders or merges a sensor's times, and a survey with offsets has the same counts,
   sets, stretches and blame as a survey of the same files renamed to their corrected times.
10. With `--anchor`, whatever the allowed gap, every set has the nearest frames, unless those would
    somewhere break rule 1 or 2. The reports count and mark exactly the sets that lack them.

## Other rules

### Folders and options
- Subfolders aren't searched, and one folder can't be given twice, under any names.
- A sensor is called by its folder, as that was typed, without a slash at the end.
- If an option is given twice for the same sensors, the last wins, so `--extension jpg --extension
  bin` allows only `bin`. An `--offset` that's overridden still has to be valid, but only the last
  `--anchor` has to be one of the folders.
- An offset's amount is never rounded, so `1.5ns` is refused. A mark's time is only digits, with no
  extension, and is at most 2^63 - 1.

### Names
- An extension begins with a letter, so `12.` and `12.5.png` are always ignored. So is a number above
  2^63 - 1. `--extension` may have dots in it, as `pcd.bin` does.
- Before any file is read, every folder's extensions are checked, and then every folder's offsets.
  Both checks go by the frames' names alone, even for files that are empty or unreadable. So ignored
  names don't count, folders may differ from each other, and marks may run a clock backward where it
  has no frames.
- Such a refusal names the first faulty folder in the order given, with its extensions or its faulty
  files. Those are the earliest that's out of range, or else the earliest two that clash, by their
  uncorrected times. Of files that share a time, the first by name is named.

### Rejected files
- A file has one flaw: the first of unreadable, short, duplicate and frozen that applies.
- A short, duplicate or unreadable file doesn't interrupt a frozen run, and a duplicate that's
  identical to the run's frames counts toward its length.
- A file whose size or date changes from the start of its first read to the end of its last counts
  as unreadable. So does one that's read beyond its middle, if that is no longer the same.

### Sets and stretches
- Without `--anchor`, of several frames within the tolerance, a set takes the latest that follows the
  set before in time, if any does, and costs no later set. A set's frames aren't chosen again to make
  a stretch longer.
- With `--anchor`, frames give way one at a time, until rules 1 and 2 hold. A frame that's later than
  the one that its set has without the option goes back to that one. Otherwise an earlier frame moves
  toward it, a frame at a time.
- With a wide tolerance and three or more sensors, two stretches can overlap.

### The blame
The blame for a stretch's end looks at each sensor's waits, from one sound frame to the next, that
begin in the allowed gap after the last set and before the next stretch. A wait is a *silence* if it's
longer than that gap or never ends, and a *loss* if it has a rejected file or is over 1.5 times the
sensor's median. "First" goes by when a wait begins. Any tie goes to the earlier wait, and then to the
folder that was given first. The first of these steps that finds a sensor decides:
1. The first sensor to fall silent is blamed, even if another had a loss just before, since no stretch
   could outlast a silence.
2. If a set could have followed, as only happens with `--anchor`, it's the first sensor in the order
   given whose frames in the last set and the next are too far apart. The cause is its first loss, or
   else it's out of step.
3. If the sensors that lost nothing still agreed, it's the first with a loss that isn't cleared. The
   cause is its first loss, even if a later one cost the set. A sensor is cleared if a set would have
   followed had the others that aren't cleared lost nothing, and the last to lose a frame is tried
   first. A lost frame was due at a rejected file's time, or at even steps through the wait, as near
   to the median as fit.
4. A sensor without which the others agreed is blamed as out of step. If there are several, or none,
   it's the one whose wait strayed furthest from its median.
