#!/usr/bin/env python3
"""Counts the bytes that are read to survey a lidar that saves a fixed buffer, in sparse files."""
import os
import subprocess

SWEEPS = 600
SIZE = 4 << 20
RING = 32 << 10
MASK = 4 << 10


def bytes_read():
    """Linux adds in what a child read, once it has ended."""
    with open("/proc/self/io") as counts:
        return int(dict(line.split(":") for line in counts)["rchar"])


def survey(folder, places, limit):
    """Each sweep is zeros, but for its number at each of the places."""
    os.mkdir(folder)
    for sweep in range(SWEEPS):
        with open(f"{folder}/{sweep * 100}.bin", "wb") as file:
            file.truncate(SIZE)
            for place in places:
                file.seek(place)
                file.write(b"%d" % sweep)

    options = "--unit ms --tolerance 10ms --max-gap 150ms".split()
    before = bytes_read()
    output = subprocess.run([os.environ["PROGRAM"], folder, *options], check=True, stdout=subprocess.PIPE)
    count = bytes_read() - before
    print(f"{folder}: read {count:,} bytes")
    assert output.stdout.endswith(b"\n1 stretch, 59.9s in all\n"), output.stdout
    assert count < limit, (folder, count)


survey("middle", [SIZE // 2], 2_550_000)
survey("padded", [0], 50_000_000)
survey("masked", [ring * RING + MASK for ring in (0, 63, 64, 127)], 50_000_000)
