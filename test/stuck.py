#!/usr/bin/env python3
"""Checks what the built program says of a stuck sensor, in a file that's large enough to be swept.

The stretch is just long enough or one reading short, and on a machine with several cores it
lies across the end of the first part.
"""
import os
import subprocess

RACKS, ROWS, RUN = 40, 8000, 61
FIRST_PART_BYTES = 1 << 20

names = ["supply"] + [f"R{rack}.{end}" for rack in range(RACKS) for end in ("inlet", "exhaust")]
with open("racks.csv", "w") as out:
    out.write("rack,limit\n" + "".join(f"R{rack},27\n" for rack in range(RACKS)))


def readings(row):
    supply, heat = 18 + row % 2 / 5, 8 + row % 5
    return [supply] + [supply + heat / 2, supply + heat * 3 / 2] * RACKS


lines = [
    [str(1_798_761_600 + 60 * row)] + [f"{reading:.2f}" for reading in readings(row)]
    for row in range(ROWS)
]
start = FIRST_PART_BYTES // (len(",".join(lines[0])) + 1) - RUN // 2


def run(sensor, size):
    with open("log.csv", "w") as out:
        out.write(",".join(["time"] + names) + "\n")
        column = 1 + names.index(sensor)
        for row, cells in enumerate(lines):
            if start <= row < start + size:
                cells = cells[:column] + ["19.99"] + cells[column + 1 :]
            out.write(",".join(cells) + "\n")

    assert os.path.getsize("log.csv") > 2 * FIRST_PART_BYTES
    command = [os.environ["PROGRAM"], "racks.csv", "log.csv"]
    done = subprocess.run(command, capture_output=True, text=True)
    return done.returncode, done.stdout


for sensor in ("supply", "R0.inlet", "R39.inlet", "R33.exhaust"):
    code, report = run(sensor, RUN - 1)
    assert code == 0 and "Stuck" not in report, sensor

    code, report = run(sensor, RUN)
    assert code == 1 and report.count("Stuck: ") == 1, sensor
    assert f"Stuck: {sensor} stayed at 19.99" in report, sensor
    assert ("No supply setting" in report) == (not sensor.endswith("exhaust")), sensor

    table = [line.split() for line in report.split("\n\n")[-1].splitlines()[1:]]
    withheld = {row[1] for row in table if row[6] == "?"}
    racks = {name.split(".")[0] for name in names[1:]}
    assert withheld == {rack for rack in racks if sensor in ("supply", f"{rack}.inlet")}, sensor
