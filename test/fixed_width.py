#!/usr/bin/env python3
"""Checks that a file, which is swept, gives the same report as a pipe, which is read into memory.

Each sensor writes a fixed number of decimal places, and a few cells are empty. Every tenth day has
half an hour of zeros. The defaults are 1,000 racks for 7 days, and `fixed_width.py 1000 365` is the
year that README.md times.
"""
import math
import random
import time

from harness import MINUTES_PER_DAY, hall_size, report_of, run, run_on_pipe, unix_time, write_hall

racks, days = hall_size(1000, 7)

rng = random.Random(1)
gains = [rng.uniform(0.7, 0.9) if rack < 3 else rng.uniform(0, 0.15) for rack in range(racks)]
places = [rng.choice([1, 2]) for _ in range(2 * racks + 1)]


def readings(minute):
    supply = 18 + rng.uniform(-0.3, 0.3)
    yield supply
    for gain in gains:
        heat = 12 - 2 * math.cos(2 * math.pi * minute / MINUTES_PER_DAY) + rng.uniform(-0.4, 0.4)
        inlet = supply + 0.5 + gain * heat + rng.uniform(-0.2, 0.2)
        yield from (inlet, inlet + heat)


def cells(minute):
    return ",".join(
        "" if minute > 0 and rng.random() < 0.001 else f"{reading:.{count}f}"
        for reading, count in zip(readings(minute), places)
    )


day = [cells(minute) for minute in range(MINUTES_PER_DAY)]
outage = ",".join("0" for _ in places)


def line(row):
    moment = time.strftime("%Y-%m-%dT%H:%M:%SZ", time.gmtime(unix_time(row)))
    is_outage = 600 <= row % (10 * MINUTES_PER_DAY) < 630
    return f"{moment},{outage if is_outage else day[row % MINUTES_PER_DAY]}"


write_hall(racks, map(line, range(days * MINUTES_PER_DAY)))
report = report_of(run())
assert "degree-minutes, at 3 racks" in report
assert report_of(run_on_pipe()) == report
