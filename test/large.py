#!/usr/bin/env python3
"""Runs the built program on a large hall, and checks every rack against plain Python.

The log repeats one day of readings, a minute apart. The defaults are 1,000 racks for 30 days, and
`large.py RACKS DAYS` picks another size.
"""
import random

from harness import LIMIT_DEGREES, MINUTES_PER_DAY
from harness import hall_size, rack_table, report_of, run, run_on_pipe, unix_time, write_hall

racks, days = hall_size(1000, 30)
rows = days * MINUTES_PER_DAY
LIMIT = 100 * LIMIT_DEGREES
MARGIN = 50


def degrees(hundredths):
    return f"{hundredths / 100:.2f}"


rng = random.Random(1)
supply = [rng.randrange(1700, 1800) for _ in range(MINUTES_PER_DAY)]
columns = [supply]
expected, worst_at = {}, {}
for rack in range(racks):
    percent = rng.choice([0, 0, 10, 30, 45, 60])
    heat = [rng.randrange(800, 1400) for _ in supply]
    inlet = [s + rng.randrange(20) + h * percent // (100 - percent) for s, h in zip(supply, heat)]
    columns += [inlet, [i + h for i, h in zip(inlet, heat)]]
    excess = days * sum(max(i - LIMIT, 0) for i in inlet)
    lifts = [i - s for i, s in zip(inlet, supply)]
    ceiling = LIMIT - MARGIN - max(lifts)
    worst_at[f"R{rack}"] = "2027-01-01T%02d:%02d:00Z" % divmod(lifts.index(max(lifts)), 60)
    leak = f"{percent}%" if percent else "<2%"
    expected[f"R{rack}"] = [degrees(excess), "exhaust" if excess else "-", leak, degrees(ceiling)]

# Dropping trailing zeros, as a spreadsheet does, gives the cells uneven widths.
day = [",".join(f"{reading / 100:g}" for reading in row) for row in zip(*columns)]
write_hall(racks, (f"{unix_time(row)},{day[row % MINUTES_PER_DAY]}" for row in range(rows)))

report = report_of(run())
table = rack_table(report)
assert len(table) == racks
for row in table:
    assert row[3:7] == expected[row[1]], (row, expected[row[1]])
    assert row[8] == worst_at[row[1]], (row, worst_at[row[1]])

ceilings = [float(row[6]) for row in table]
assert ceilings == sorted(ceilings)

# A file is swept, and a pipe is read into memory. The two have to agree.
assert report_of(run_on_pipe()) == report
with open("log.csv") as log:
    assert report_of(run(stdin=log)) == report

# A sensor that falls silent makes the sweep read the file again.
silent_rows = 3 * MINUTES_PER_DAY
with open("log.csv", "a") as out:
    for row in range(rows, rows + silent_rows):
        out.write(f"{unix_time(row)},{day[row % MINUTES_PER_DAY].rpartition(',')[0]},\n")

silent = run()
assert silent.code == 1 and f"Stuck: R{racks - 1}.exhaust" in silent.stdout
assert silent == run_on_pipe()

with open("log.csv", "a") as out:
    out.write("1,2,3")

message = "the last line has no line ending, so it may be cut short"
assert run() == (2, "", f"hotrack: log.csv:{rows + silent_rows + 2}: {message}\n")
