# Notes

## Open questions about the spec
- **Is the first frame of a frozen run good?** It may be, but the spec rejects "runs", so all of
  the run is rejected, and two identical frames are a run unless `--frozen-run` says more.
- **What is a gap measured between?** Between a sensor's frames in two neighboring sets, for every
  sensor. That is the strictest reading: measured from set to set, a gap is never longer.
- **Which sensor ended a stretch, if none of them fell silent?** The spec assumes that there is
  one. When two clocks drift apart there isn't, and the program names its best guess.
- **Which of two files with the same time is the frame?** Neither is used. One may be a sidecar
  that keeps changing while the picture is frozen.

## Rules that must always hold
1. No frame is used in two matched sets.
2. A set has a frame from every sensor, and never spans more than the tolerance.
3. A stretch never bridges a gap longer than the allowed one.
4. A short file, or a frame of a frozen run, is never in a set.
5. A frame's time is exactly the whole number in its name, whatever the file's dates are.
6. No usable driving is hidden: a stretch ends only when no set could follow it in time.
7. The survey changes nothing in the folders.
