#!/usr/bin/env python3
"""Runs the built program on a large hall, and checks every rack against plain Python.

The log repeats one day of readings, a minute apart. The defaults are 1,000 racks for 30 days, and
`large.py RACKS DAYS` picks another size.
"""
import os
import random
import subprocess
import sys
import time

racks, days = map(int, sys.argv[1:]) if sys.argv[1:] else (1000, 30)
LIMIT = 2700
MARGIN = 50
MINUTES = 1440


def degrees(hundredths):
    return f"{hundredths / 100:.2f}"


rng = random.Random(1)
supply = [rng.randrange(1700, 1800) for _ in range(MINUTES)]
columns = [supply]
expected, worst_at = {}, {}
for rack in range(racks):
    percent = rng.choice([0, 0, 10, 30, 45, 60])
    heat = [rng.randrange(800, 1400) for _ in supply]
    inlet = [s + rng.randrange(20) + h * percent // (100 - percent) for s, h in zip(supply, heat)]
    columns += [inlet, [i + h for i, h in zip(inlet, heat)]]
    excess = days * sum(max(i - LIMIT, 0) for i in inlet)
    lifts = [i - s for i, s in zip(inlet, supply)]
    ceiling = LIMIT - MARGIN - max(lifts)
    worst_at[f"R{rack}"] = "2027-01-01T%02d:%02d:00Z" % divmod(lifts.index(max(lifts)), 60)
    leak = f"{percent}%" if percent else "<2%"
    expected[f"R{rack}"] = [degrees(excess), "exhaust" if excess else "-", leak, degrees(ceiling)]

with open("racks.csv", "w") as out:
    out.write("rack,limit\n" + "".join(f"{name},{degrees(LIMIT)}\n" for name in expected))

# Dropping trailing zeros, as a spreadsheet does, gives the cells uneven widths.
day = [",".join(f"{reading / 100:g}" for reading in row) for row in zip(*columns)]
with open("log.csv", "w") as out:
    out.write("time,supply" + "".join(f",{name}.inlet,{name}.exhaust" for name in expected) + "\n")
    for minute in range(days * MINUTES):
        out.write(f"{1_798_761_600 + 60 * minute},{day[minute % MINUTES]}\n")

start = time.monotonic()
report = subprocess.check_output([os.environ["PROGRAM"], "racks.csv", "log.csv"], text=True)
print(f"{os.path.getsize('log.csv') / 1e6:.0f} MB in {time.monotonic() - start:.2f} s")

table = [line.split() for line in report.split("\n\n")[-1].splitlines()[1:]]
assert len(table) == racks
for row in table:
    assert row[3:7] == expected[row[1]], (row, expected[row[1]])
    assert row[8] == worst_at[row[1]], (row, worst_at[row[1]])

ceilings = [float(row[6]) for row in table]
assert ceilings == sorted(ceilings)


def run(log, **options):
    done = subprocess.run([os.environ["PROGRAM"], "racks.csv", log], capture_output=True, **options)
    return done.returncode, done.stdout.decode(), done.stderr.decode()


def run_on_pipe():
    with subprocess.Popen(["cat", "log.csv"], stdout=subprocess.PIPE) as cat:
        return run("-", stdin=cat.stdout)


# A file is swept, and a pipe is read into memory. The two have to agree.
assert run_on_pipe() == (0, report, "")
with open("log.csv") as log:
    assert run("-", stdin=log) == (0, report, "")

# A sensor that falls silent makes the sweep read the file again.
with open("log.csv", "a") as out:
    for minute in range(days * MINUTES, (days + 3) * MINUTES):
        out.write(f"{1_798_761_600 + 60 * minute},{day[minute % MINUTES].rpartition(',')[0]},\n")

silent = run("log.csv")
assert silent[0] == 1 and f"Stuck: R{racks - 1}.exhaust" in silent[1] and silent == run_on_pipe()

with open("log.csv", "a") as out:
    out.write("1,2,3")

last_line = (days + 3) * MINUTES + 2
message = "the last line has no line ending, so it may be cut short"
assert run("log.csv") == (2, "", f"hotrack: log.csv:{last_line}: {message}\n")
