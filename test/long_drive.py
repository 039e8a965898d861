#!/usr/bin/env python3
"""Surveys a long drive that has known faults, and then again with a wrong clock for the lidar.

The argument is its length in minutes.
"""
import json
import os
import random
import subprocess
import sys
import time

MINUTES = int(sys.argv[1]) if len(sys.argv) > 1 else 10
SECOND = 10**9
START = 1798761600 * SECOND
RATES = {"front": 30, "rear": 30, "lidar": 10, "radar": 20}

# The second half of each minute begins with two seconds of one of these faults, in turn.
FAULTS = [("front", "frozen"), ("lidar", "short"), ("radar", "missing"), ("rear", "frozen")]


def fault_in(minute):
    return FAULTS[minute % len(FAULTS)]


def record(sensor, rate):
    os.mkdir(sensor)
    for tick in range(MINUTES * 60 * rate):
        minute, second = divmod(tick // rate, 60)
        faulty, fault = fault_in(minute)
        contents = b"frame %12d" % tick
        if sensor == faulty and 30 <= second < 32:
            if fault == "missing":
                continue
            contents = b"" if fault == "short" else b"frozen %12d" % minute * 1000
        taken = START + tick * SECOND // rate + random.randrange(2_000_000)
        with open(f"{sensor}/{taken}.bin", "wb") as file:
            file.write(contents)


random.seed(1)
for sensor, rate in RATES.items():
    record(sensor, rate)


def survey(offsets):
    options = "--unit ns --tolerance 5ms --max-gap 250ms --json".split() + offsets
    began = time.monotonic()
    output = subprocess.run([os.environ["PROGRAM"], *RATES, *options], check=True, stdout=subprocess.PIPE)
    print(f"surveyed {MINUTES} minutes with {len(offsets)} marks in {time.monotonic() - began:.1f}s")
    return json.loads(output.stdout)["stretches"]


stretches = survey([])
endings = [(each["ended_by"]["sensor"], each["ended_by"]["cause"]) for each in stretches]
assert endings[:-1] == [fault_in(minute) for minute in range(MINUTES)], endings
assert endings[-1][1] == "stopped", endings
assert [len(each["sets"]) for each in stretches] == [300] + [580] * (MINUTES - 1) + [280]

for stretch in stretches:
    sets = [[int(name.split(".")[0]) for name in names] for names in stretch["sets"]]
    assert (int(stretch["start"]), int(stretch["end"])) == (min(sets[0]), max(sets[-1]))
    assert all(max(times) - min(times) <= 5_000_000 for times in sets)
    for times, next_times in zip(sets, sets[1:]):
        assert all(0 < b - a <= 250_000_000 for a, b in zip(times, next_times))


def stamp(taken):
    """What a clock reads if it starts 25 ms late, and gains 30 parts in a million."""
    return taken + 25_000_000 + (taken - START) * 30 // 10**6


for name in os.listdir("lidar"):
    os.rename(f"lidar/{name}", f"lidar/{stamp(int(name.split('.')[0]))}.bin")

# There is a mark for every second, in no order.
marked = [START + second * SECOND for second in range(MINUTES * 60 + 1)]
random.shuffle(marked)
corrected = survey([f"--offset=lidar={taken - stamp(taken)}ns@{stamp(taken)}" for taken in marked])

# The marks lie on one straight line, which gives each of the lidar's corrected times exactly.
lidar = list(RATES).index("lidar")
assert len(corrected) == len(stretches)
for stretch, original in zip(corrected, stretches):
    assert stretch["ended_by"]["sensor"] == original["ended_by"]["sensor"]
    assert stretch["ended_by"]["cause"] == original["ended_by"]["cause"]
    assert len(stretch["sets"]) == len(stretch["times"]) == len(original["sets"])
    for names, times, original_names in zip(stretch["sets"], stretch["times"], original["sets"]):
        expected = [int(name.split(".")[0]) for name in original_names]
        reading = stamp(expected[lidar])
        assert names == [*original_names[:lidar], f"{reading}.bin", *original_names[lidar + 1 :]]
        expected[lidar] = reading - 25_000_000 + (START + 25_000_000 - reading) * 30 // 1_000_030
        assert times == [str(each) for each in expected]
