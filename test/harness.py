"""Writes a large hall's files, and runs the built program on them, for the scripts in this folder.

The racks are R0, R1 and so on, and the rows are a minute apart. model.py uses none of this, so that
it stays independent.
"""
import os
import subprocess
import sys
import time
from collections import namedtuple

START = 1_798_761_600
MINUTES_PER_DAY = 1440
LIMIT_DEGREES = 27

Result = namedtuple("Result", "code stdout stderr")


def hall_size(racks, days):
    """Returns the racks and the days that the command line gives, or else these."""
    return tuple(map(int, sys.argv[1:])) or (racks, days)


def unix_time(row):
    return START + 60 * row


def sensor_names(racks):
    return ["supply"] + [f"R{rack}.{end}" for rack in range(racks) for end in ("inlet", "exhaust")]


def write_hall(racks, lines):
    """Writes racks.csv, and log.csv with these lines below its header."""
    with open("racks.csv", "w") as out:
        out.write("rack,limit\n")
        out.writelines(f"R{rack},{LIMIT_DEGREES}\n" for rack in range(racks))
    with open("log.csv", "w") as out:
        out.write(",".join(["time"] + sensor_names(racks)) + "\n")
        out.writelines(f"{line}\n" for line in lines)


def run(*options, stdin=None):
    """Runs the program on log.csv, or on `stdin` if that's given, and prints how long it took."""
    log = "log.csv" if stdin is None else "-"
    command = [os.environ["PROGRAM"], "racks.csv", log, *options]
    start = time.monotonic()
    done = subprocess.run(command, stdin=stdin, capture_output=True)
    seconds = time.monotonic() - start
    print(f"{os.path.getsize('log.csv') / 1e6:.0f} MB from {log} in {seconds:.2f} s")
    return Result(done.returncode, done.stdout.decode(), done.stderr.decode())


def run_on_pipe(*options):
    """Pipes log.csv to the program, which then reads it into memory and can't sweep it."""
    with subprocess.Popen(["cat", "log.csv"], stdout=subprocess.PIPE) as cat:
        return run(*options, stdin=cat.stdout)


def report_of(result):
    """Returns the report of a run, which has to have exited with 0 and no message."""
    assert (result.code, result.stderr) == (0, ""), result
    return result.stdout


def rack_table(report):
    """Returns the cells of each rack's row."""
    return [line.split() for line in report.split("\n\n")[-1].splitlines()[1:]]
