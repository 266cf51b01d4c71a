#!/usr/bin/env python3
"""Checks what the built program says of a stuck sensor, in a file that's large enough to be swept.

The stretch is just long enough or one reading short, and on a machine with several cores it
lies across the end of the first part.
"""
import os

from harness import rack_table, run, sensor_names, unix_time, write_hall

RACKS, ROWS, RUN = 40, 8000, 61
FIRST_PART_BYTES = 1 << 20

names = sensor_names(RACKS)


def readings(row):
    supply, heat = 18 + row % 2 / 5, 8 + row % 5
    return [supply] + [supply + heat / 2, supply + heat * 3 / 2] * RACKS


lines = [
    [str(unix_time(row))] + [f"{reading:.2f}" for reading in readings(row)]
    for row in range(ROWS)
]
start = FIRST_PART_BYTES // (len(",".join(lines[0])) + 1) - RUN // 2


def run_frozen(sensor, size):
    column = 1 + names.index(sensor)
    frozen = [list(cells) for cells in lines]
    for cells in frozen[start : start + size]:
        cells[column] = "19.99"

    write_hall(RACKS, map(",".join, frozen))
    assert os.path.getsize("log.csv") > 2 * FIRST_PART_BYTES
    return run()


for sensor in ("supply", "R0.inlet", "R39.inlet", "R33.exhaust"):
    code, report, _ = run_frozen(sensor, RUN - 1)
    assert code == 0 and "Stuck" not in report, sensor

    code, report, _ = run_frozen(sensor, RUN)
    assert code == 1 and report.count("Stuck: ") == 1, sensor
    assert f"Stuck: {sensor} stayed at 19.99" in report, sensor
    assert ("No supply setting" in report) == (not sensor.endswith("exhaust")), sensor

    withheld = {row[1] for row in rack_table(report) if row[6] == "?"}
    racks = {name.split(".")[0] for name in names[1:]}
    assert withheld == {rack for rack in racks if sensor in ("supply", f"{rack}.inlet")}, sensor
