#!/usr/bin/env python3
"""Checks that a large log gives one report, whatever its periods hold and however it's read.

It has 200 periods, or its first half is set aside. The defaults are 1,000 racks for 7 days, and
`skip.py 1000 365` is a year.
"""
import random

from harness import MINUTES_PER_DAY, hall_size, report_of, run, run_on_pipe, unix_time, write_hall

racks, days = hall_size(1000, 7)
rows = days * MINUTES_PER_DAY
SKIP = ["--skip", "skip.csv"]

rng = random.Random(1)
gains = [rng.uniform(0, 0.9) for _ in range(racks)]


def cells(has_gaps):
    readings = [supply := 18 + rng.uniform(-0.3, 0.3)]
    for gain in gains:
        heat = rng.uniform(10, 14)
        inlet = supply + gain * heat + rng.uniform(-0.2, 0.2)
        readings += [inlet, inlet + heat]
    return "".join("," if has_gaps and rng.random() < 0.001 else f",{r:.2f}" for r in readings)


# The first kept row, which starts a half day, can't have an empty cell.
day = [cells(minute % (MINUTES_PER_DAY // 2) > 0) for minute in range(MINUTES_PER_DAY)]
hot = ",18.00" + ",85.00" * (2 * racks)


def write_log(aside, contents):
    """`contents` gives the rest of each line that's written for a row that's set aside."""
    lines = (
        f"{unix_time(row)}{rest}"
        for row in range(rows)
        for rest in (contents() if row in aside else [day[row % MINUTES_PER_DAY]])
    )
    write_hall(racks, lines)


def check(periods):
    with open("skip.csv", "w") as out:
        out.write("from,to\n")
        out.writelines(f"{unix_time(first)},{unix_time(last)}\n" for first, last in periods)

    aside = {row for first, last in periods for row in range(first, last + 1)}
    write_log(aside, lambda: [])
    report = report_of(run(*SKIP))
    assert f"This report covers only the other {rows - len(aside):,} rows.\n" in report

    write_log(aside, lambda: [hot])
    assert report_of(run(*SKIP)) == report

    write_log(aside, lambda: rng.choices(["", ",NaN" * racks, hot, hot * 2], k=rng.randrange(3)))
    assert report_of(run(*SKIP)) == report
    assert report_of(run_on_pipe(*SKIP)) == report


starts = [rng.randrange(2, rows - rows // 200) for _ in range(200)]
check([(first, first + rng.randrange(rows // 200)) for first in starts])
check([(0, rows // 2 - 1)])
