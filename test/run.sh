#!/bin/sh
# Tries the built program, $PROGRAM, on a real disk. It runs in an empty folder.
set -eu

# Surveys drive/, checks the exit code, and leaves what was printed in out and err.
survey() {
  code=0
  "$PROGRAM" drive/cam drive/lidar --unit ns --tolerance 1ns --max-gap 100ms > "$2" 2> err || code=$?
  [ "$code" = "$1" ] || { echo "expected exit code $1, but got $code: $(cat err)"; exit 1; }
}

expect_line() {
  tr -s ' ' < "$1" | grep -qxF -- "$2" || { echo "expected '$2' in: $(cat "$1")"; exit 1; }
}

# The times are too long for a float to tell apart, and the files' dates run backward.
mkdir -p drive/cam drive/lidar
for tick in 1 2 3 4; do
  echo "picture $tick" > "drive/cam/1798761600${tick}00000001.jpg"
  echo "scan $tick" > "drive/lidar/1798761600${tick}00000002.bin"
  touch -d "$((2020 - tick))-01-01" drive/*/1798761600"$tick"*
done
mv drive/lidar/1798761600400000002.bin drive/lidar/1798761600400000003.bin
echo other > "drive/cam/$(printf 'not-utf8-\377')"

ls -lR --full-time drive > before
survey 0 out
expect_line out '1798761600100000001 1798761600300000002 0.200000001s 3 drive/lidar frames missing (also silent: drive/cam)'
expect_line out 'drive/cam 5 3 1 0 0 0 0 1'
ls -lR --full-time drive | diff before -

survey 2 /dev/full
expect_line err 'stretches: "standard output": the disk is full'

# A pipe that's named like a frame doesn't hang the survey, and a link isn't followed.
mkfifo drive/cam/1.jpg
ln -s /dev/zero drive/cam/2.jpg
survey 3 out
expect_line out 'drive/cam 7 3 1 0 0 0 2 1'
