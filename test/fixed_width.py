#!/usr/bin/env python3
"""Checks that a file, which is swept, gives the same report as a pipe, which is read into memory.

Each sensor writes a fixed number of decimal places, and a few cells are empty. Every tenth day has
half an hour of zeros. The defaults are 1,000 racks for 7 days, and `fixed_width.py 1000 365` is the
year that README.md times.
"""
import math
import os
import random
import subprocess
import sys
import time

racks, days = map(int, sys.argv[1:]) if sys.argv[1:] else (1000, 7)
MINUTES = 1440

rng = random.Random(1)
gains = [rng.uniform(0.7, 0.9) if rack < 3 else rng.uniform(0, 0.15) for rack in range(racks)]
places = [rng.choice([1, 2]) for _ in range(2 * racks + 1)]


def readings(minute):
    supply = 18 + rng.uniform(-0.3, 0.3)
    yield supply
    for gain in gains:
        heat = 12 - 2 * math.cos(2 * math.pi * minute / MINUTES) + rng.uniform(-0.4, 0.4)
        inlet = supply + 0.5 + gain * heat + rng.uniform(-0.2, 0.2)
        yield from (inlet, inlet + heat)


def cells(minute):
    return ",".join(
        "" if minute > 0 and rng.random() < 0.001 else f"{reading:.{count}f}"
        for reading, count in zip(readings(minute), places)
    )


with open("racks.csv", "w") as out:
    out.write("rack,limit\n" + "".join(f"R{rack},27\n" for rack in range(racks)))

day = [cells(minute) for minute in range(MINUTES)]
outage = ",".join("0" for _ in places)
with open("log.csv", "w") as out:
    out.write("time,supply" + "".join(f",R{i}.inlet,R{i}.exhaust" for i in range(racks)) + "\n")
    for minute in range(days * MINUTES):
        moment = time.strftime("%Y-%m-%dT%H:%M:%SZ", time.gmtime(1_798_761_600 + 60 * minute))
        is_outage = 600 <= minute % (10 * MINUTES) < 630
        out.write(f"{moment},{outage if is_outage else day[minute % MINUTES]}\n")

command = [os.environ["PROGRAM"], "racks.csv"]
start = time.monotonic()
report = subprocess.check_output(command + ["log.csv"], text=True)
print(f"{os.path.getsize('log.csv') / 1e6:.0f} MB in {time.monotonic() - start:.2f} s")
assert "degree-minutes, at 3 racks" in report

with subprocess.Popen(["cat", "log.csv"], stdout=subprocess.PIPE) as cat:
    assert subprocess.check_output(command + ["-"], stdin=cat.stdout, text=True) == report
