#!/usr/bin/env python3
"""Surveys a long drive that has known faults, then with an anchor, and then with a wrong lidar clock.

The argument is its length in minutes.
"""
import bisect
import json
import os
import random
import subprocess
import sys
import time

MINUTES = int(sys.argv[1]) if len(sys.argv) > 1 else 10
SECOND = 10**9
START = 1798761600 * SECOND
RATES = {"front": 30, "rear": 30, "lidar": 10, "radar": 20}

# The second half of each minute begins with two seconds of one of these faults, in turn.
FAULTS = [("front", "frozen"), ("lidar", "short"), ("radar", "missing"), ("rear", "frozen")]


def fault_in(minute):
    return FAULTS[minute % len(FAULTS)]


def record(sensor, rate):
    """Writes a sensor's files, and returns the times of its sound frames."""
    os.mkdir(sensor)
    sound = []
    for tick in range(MINUTES * 60 * rate):
        minute, second = divmod(tick // rate, 60)
        faulty, fault = fault_in(minute)
        contents = b"frame %12d" % tick
        is_faulty = sensor == faulty and 30 <= second < 32
        if is_faulty:
            if fault == "missing":
                continue
            contents = b"" if fault == "short" else b"frozen %12d" % minute * 1000
        taken = START + tick * SECOND // rate + random.randrange(2_000_000)
        with open(f"{sensor}/{taken}.bin", "wb") as file:
            file.write(contents)
        if not is_faulty:
            sound.append(taken)
    return sound


random.seed(1)
timelines = [record(sensor, rate) for sensor, rate in RATES.items()]
lidar = list(RATES).index("lidar")


def survey(description, more_options):
    options = "--unit ns --tolerance 5ms --max-gap 250ms --json".split() + more_options
    began = time.monotonic()
    output = subprocess.run([os.environ["PROGRAM"], *RATES, *options], check=True, stdout=subprocess.PIPE)
    print(f"surveyed {MINUTES} minutes {description} in {time.monotonic() - began:.1f}s")
    return json.loads(output.stdout)["stretches"]


def times_in(stretch):
    return [[int(name.split(".")[0]) for name in names] for names in stretch["sets"]]


stretches = survey("as recorded", [])
endings = [(each["ended_by"]["sensor"], each["ended_by"]["cause"]) for each in stretches]
assert endings[:-1] == [fault_in(minute) for minute in range(MINUTES)], endings
assert endings[-1][1] == "stopped", endings
assert [len(each["sets"]) for each in stretches] == [300] + [580] * (MINUTES - 1) + [280]

for stretch in stretches:
    sets = times_in(stretch)
    assert (int(stretch["start"]), int(stretch["end"])) == (min(sets[0]), max(sets[-1]))
    assert all(max(times) - min(times) <= 5_000_000 for times in sets)
    for times, next_times in zip(sets, sets[1:]):
        assert all(0 < b - a <= 250_000_000 for a, b in zip(times, next_times))


def nearest(timeline, sweep):
    after = bisect.bisect(timeline, sweep)
    return min(timeline[max(after - 1, 0) : after + 1], key=lambda taken: abs(taken - sweep))


plain = survey("with a wide tolerance", ["--tolerance=50ms"])
anchored = survey("with an anchor", ["--tolerance=50ms", "--anchor=lidar"])
assert [len(each["sets"]) for each in anchored] == [len(each["sets"]) for each in plain]
assert [(each["ended_by"]["sensor"], each["ended_by"]["cause"]) for each in anchored[:-1]] == endings[:-1]
for stretch, original in zip(anchored, plain):
    not_nearest = []
    for at, (times, plain_times) in enumerate(zip(times_in(stretch), times_in(original))):
        sweep = plain_times[lidar]
        assert max(times) - min(times) <= 50_000_000
        assert all(abs(a - sweep) <= abs(b - sweep) for a, b in zip(times, plain_times))

        # Beside a silence of the radar, its nearest frame can be too far from the cameras' nearest.
        wanted = [nearest(timeline, sweep) for timeline in timelines]
        assert times == wanted or max(wanted) - min(wanted) > 50_000_000
        if times != wanted:
            not_nearest.append(at)
    assert stretch.get("not_nearest") == (not_nearest or None)
    assert "not_nearest" not in original


def stamp(taken):
    """What a clock reads if it starts 25 ms late, and gains 30 parts in a million."""
    return taken + 25_000_000 + (taken - START) * 30 // 10**6


for name in os.listdir("lidar"):
    os.rename(f"lidar/{name}", f"lidar/{stamp(int(name.split('.')[0]))}.bin")

# There is a mark for every second, in no order.
marked = [START + second * SECOND for second in range(MINUTES * 60 + 1)]
random.shuffle(marked)
marks = [f"--offset=lidar={taken - stamp(taken)}ns@{stamp(taken)}" for taken in marked]
corrected = survey(f"with {len(marks)} marks", marks)

# The marks lie on one straight line, which gives each of the lidar's corrected times exactly.
assert len(corrected) == len(stretches)
for stretch, original in zip(corrected, stretches):
    assert stretch["ended_by"]["sensor"] == original["ended_by"]["sensor"]
    assert stretch["ended_by"]["cause"] == original["ended_by"]["cause"]
    assert len(stretch["sets"]) == len(stretch["times"]) == len(original["sets"])
    for names, times, original_names in zip(stretch["sets"], stretch["times"], original["sets"]):
        expected = [int(name.split(".")[0]) for name in original_names]
        reading = stamp(expected[lidar])
        assert names == [*original_names[:lidar], f"{reading}.bin", *original_names[lidar + 1 :]]
        expected[lidar] = reading - 25_000_000 + (START + 25_000_000 - reading) * 30 // 1_000_030
        assert times == [str(each) for each in expected]
