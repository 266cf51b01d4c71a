#!/usr/bin/env python3
"""Checks that a large log gives one report, whatever its periods hold and however it's read.

It has 200 periods, or its first half is set aside. The defaults are 1,000 racks for 7 days, and
`skip.py 1000 365` is a year.
"""
import os
import random
import subprocess
import sys
import time

racks, days = map(int, sys.argv[1:]) if sys.argv[1:] else (1000, 7)
START, MINUTES = 1_798_761_600, 1440
rows = days * MINUTES

rng = random.Random(1)
gains = [rng.uniform(0, 0.9) for _ in range(racks)]


def cells(has_gaps):
    readings = [supply := 18 + rng.uniform(-0.3, 0.3)]
    for gain in gains:
        heat = rng.uniform(10, 14)
        inlet = supply + gain * heat + rng.uniform(-0.2, 0.2)
        readings += [inlet, inlet + heat]
    return "".join("," if has_gaps and rng.random() < 0.001 else f",{r:.2f}" for r in readings)


# The first kept row, which starts a half day, can't have an empty cell.
day = [cells(minute % (MINUTES // 2) > 0) for minute in range(MINUTES)]
hot = ",18.00" + ",85.00" * (2 * racks)
with open("racks.csv", "w") as out:
    out.write("rack,limit\n" + "".join(f"R{rack},27\n" for rack in range(racks)))


def write_log(aside, contents):
    """`contents` gives the rest of each line that's written for a row that's set aside."""
    with open("log.csv", "w") as out:
        out.write("time,supply" + "".join(f",R{i}.inlet,R{i}.exhaust" for i in range(racks)) + "\n")
        for row in range(rows):
            for rest in contents() if row in aside else [day[row % MINUTES]]:
                out.write(f"{START + 60 * row}{rest}\n")


def run(log, **options):
    command = [os.environ["PROGRAM"], "racks.csv", log, "--skip", "skip.csv"]
    start = time.monotonic()
    report = subprocess.check_output(command, text=True, **options)
    print(f"{os.path.getsize('log.csv') / 1e6:.0f} MB from {log} in {time.monotonic() - start:.2f} s")
    return report


def check(periods):
    with open("skip.csv", "w") as out:
        out.write("from,to\n")
        out.writelines(f"{START + 60 * first},{START + 60 * last}\n" for first, last in periods)

    aside = {row for first, last in periods for row in range(first, last + 1)}
    write_log(aside, lambda: [])
    report = run("log.csv")
    assert f"This report covers only the other {rows - len(aside):,} rows.\n" in report

    write_log(aside, lambda: [hot])
    assert run("log.csv") == report

    write_log(aside, lambda: rng.choices(["", ",NaN" * racks, hot, hot * 2], k=rng.randrange(3)))
    assert run("log.csv") == report
    with subprocess.Popen(["cat", "log.csv"], stdout=subprocess.PIPE) as cat:
        assert run("-", stdin=cat.stdout) == report


starts = [rng.randrange(2, rows - rows // 200) for _ in range(200)]
check([(first, first + rng.randrange(rows // 200)) for first in starts])
check([(0, rows // 2 - 1)])
