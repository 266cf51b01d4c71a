#!/usr/bin/env python3
"""Checks every word of the report against a slow model of README.md and NOTES.md, on made-up halls.

The proofs end at the survey's numbers, and take a leak's fit as given. This goes from the text that
is read to the text that is printed. `model.py HALLS` tries more halls.
"""
import itertools
import math
import os
import random
import subprocess
import sys
import time
from collections import namedtuple
from fractions import Fraction

START = 1_798_761_600
UNIT_GAIN = 4096
SWEPT_BYTES = 3 << 20
GAPS = ["", "0", "0.0", "-0.00", "0.004", "00.00"]

# Temperatures are in hundredths of a degree, and times in seconds.
Hall = namedtuple("Hall", "limits sensors interval margin sealing stuck_after times periods dial")
Rack = namedtuple("Rack", "name excess cause leak now sealed worst")


def any_hall(rng):
    rows = rng.choice([4, 29, 30, 100, 100, 200])
    base, step = rng.choice([-10_00, 18_00, 18_00, 26_00]), rng.choice([1, 1, 10])
    wander = rng.choice([1_00, 1_00, 1_00, 2_00, 6_00])
    supply = [base + rng.randrange(wander) for _ in range(rows)]
    limits, sensors = {}, {"supply": supply}
    for name in (f"R{rack}" for rack in range(rng.choice([1, 3, 8, 40]))):
        # Some racks are copies of the one before, so that they tie.
        if not limits or rng.random() < 0.8:
            gain, offset = rng.choice([0, 0.02, 0.1, 0.5, 1, 3, 10]), rng.randrange(-2_00, 4_00)
            noise, swing = rng.choice([1, 20, 3_00]), rng.choice([10, 1_75, 6_00])
            heat = [3_00 + rng.randrange(swing) for _ in supply]
            if rng.random() < 0.1:
                # The heat varies just as much as the supply, or one reading tips the balance.
                heat = [3_00 + s - base for s in rng.sample(supply, rows)]
                heat[rng.randrange(rows)] += rng.choice([-1, 0, 1])
            lift = [offset + int(gain * h) + rng.randrange(noise) for h in heat]
            inlet = [s + each for s, each in zip(supply, lift)]
            limit = rng.choice([20_00, 27_00, 32_50])

        limits[name] = limit
        sensors[f"{name}.inlet"] = inlet
        sensors[f"{name}.exhaust"] = [i + h for i, h in zip(inlet, heat)]

    sensors = {name: [each // step * step for each in series] for name, series in sensors.items()}
    for _ in range(rng.choice([0, 0, 0, 0, 1, 2])):
        # An inlet copies the supply, or averages 2.00 or more below it. One reading may be off.
        below = rng.choice([0, 0, 2_00, 2_00, 9_00])
        series = [s - below for s in sensors["supply"]]
        if below:
            rng.shuffle(series)
        series[rng.choice([0, rows - 1, rng.randrange(rows)])] += rng.choice([-1, 0, 1])
        sensors[f"{rng.choice(list(limits))}.inlet"] = series

    for _ in range(rng.choice([0, 0, 1, 2])):
        # A sensor flickers, more or less widely. One reading, in any row, may stray further.
        series, width = rng.choice(list(sensors.values())), rng.choice([1, 9, 10, 10, 11])
        series[:] = [series[0] + rng.choice([0, width, rng.randrange(width)]) for _ in series]
        series[rng.choice([0, rows - 1, rng.randrange(rows)])] += rng.choice([0, 0, -11, 11])

    for _ in range(rng.choice([0, 0, 1, 4])):
        series, start = rng.choice(list(sensors.values())), rng.randrange(rows)
        end = min(start + rng.randrange(40), rows)
        series[start:end] = [series[start]] * (end - start)

    interval = rng.choice([7, 60, 600])
    stuck_after = interval * rng.randrange(1, 30) + rng.randrange(2)
    sealing = rng.choice([0, 33, 80, 80, 100])
    times = [START + interval * row for row in range(rows)]
    margin = rng.randrange(1_00)
    return Hall(limits, sensors, interval, margin, sealing, stuck_after, times, None, None)


def is_set_aside(periods, moment):
    return any(start <= moment <= end for start, end in periods)


def with_periods(rng, hall):
    """Returns the hall with its rows put off by some periods, none of which is in the first gap."""
    periods, rows = [], len(hall.times)
    for _ in range(rng.choice([0, 1, 3, 10])):
        start = START + rng.choice([1, hall.interval]) * rng.randrange(-rows, 2 * rows)
        end = start + rng.choice([0, hall.interval, rng.randrange(50 * hall.interval)])
        if end < START or start > START + hall.interval:
            periods.append((start, end))

    due = (at for at in itertools.count(START, hall.interval) if not is_set_aside(periods, at))
    return hall._replace(times=list(itertools.islice(due, rows)), periods=periods)


def with_rows_set_aside(rng, hall, kept):
    """Returns the kept lines with others among them, which are mostly where they belong."""
    lines = list(kept)
    for start, end in hall.periods or []:
        for _ in range(rng.choice([0, 1, 20])):
            moment = rng.choice([start, end, rng.randint(start, end)])
            rest = rng.choice(["", ",NaN", ',"', ",99" * len(hall.sensors), "," * len(hall.sensors)])
            place = sum(line < time_text(moment) for line in lines)
            place = rng.randint(0, len(lines)) if rng.random() < 0.1 else place
            lines.insert(place, time_text(moment) + rest)
    return lines


def with_outages(rng, hall):
    """Returns the hall as it's logged, with 0 for a gap in any row but the first."""
    sensors = {name: [series[0] or 1] + series[1:] for name, series in hall.sensors.items()}
    for _ in range(rng.choice([0, 1, 3])):
        start, size = rng.randrange(1, len(sensors["supply"])), rng.choice([1, 3, 12])
        for series in rng.sample(list(sensors.values()), rng.choice([1, 2, len(sensors)])):
            series[start : start + size] = [0] * len(series[start : start + size])
    return hall._replace(sensors=sensors)


def filled(series):
    return list(itertools.accumulate(series, lambda above, reading: reading or above))


def degrees(hundredths):
    return f"{hundredths / 100:.2f}"


def time_text(moment):
    return time.strftime("%Y-%m-%dT%H:%M:%SZ", time.gmtime(moment))


def time_of(hall, row):
    return time_text(hall.times[row])


def stuck_run(hall):
    return max(math.ceil(hall.stuck_after / hall.interval) + 1, 5)


def stuck(hall, sensor):
    """Returns where a stuck sensor stayed and for which rows, or None."""
    series = hall.sensors[sensor]
    for reading, group in itertools.groupby(range(len(series)), series.__getitem__):
        if len(rows := list(group)) >= stuck_run(hall):
            return f"at {degrees(reading)}", rows
    if len(series) >= stuck_run(hall) and max(series) - min(series) <= 10:
        return f"between {degrees(min(series))} and {degrees(max(series))}", range(len(series))
    return None


def can_compare(hall, name):
    is_stuck = stuck(hall, "supply") or stuck(hall, f"{name}.inlet")
    return len(hall.times) >= stuck_run(hall) and not is_stuck


def suspicion(hall, name):
    """Returns what's wrong with a suspect inlet, or None."""
    supply, inlet = hall.sensors["supply"], hall.sensors[f"{name}.inlet"]
    if not can_compare(hall, name):
        return None
    if Fraction(sum(supply), len(supply)) - Fraction(sum(inlet), len(inlet)) > 2_00:
        return "averages more than 2.00 C below the supply"
    return "equals the supply in every row" if inlet == supply else None


def covariance(xs, ys):
    mean_x, mean_y = Fraction(sum(xs), len(xs)), Fraction(sum(ys), len(ys))
    return Fraction(sum(x * y for x, y in zip(xs, ys)), len(xs)) - mean_x * mean_y


def fit(supply, heats, lifts):
    """Returns the gain, which is rounded toward zero, and how the leak is printed."""
    if len(heats) < 30 or covariance(heats, heats) < 50**2:
        return 0, "?"
    if covariance(heats, heats) < covariance(supply, supply):
        return 0, "?"
    gain = Fraction(int(covariance(heats, lifts) / covariance(heats, heats) * UNIT_GAIN), UNIT_GAIN)
    if abs(gain) / (1 + abs(gain)) < Fraction(2, 100):
        return 0, "<2%"
    if gain < 0 or gain * covariance(heats, lifts) < covariance(lifts, lifts) / 4:
        return 0, "?"
    gain = min(gain, Fraction(9))
    return gain, f"{math.floor(100 * gain / (1 + gain) + Fraction(1, 2))}%"


def diagnose(hall, name):
    limit, sensors = hall.limits[name], ["supply", f"{name}.inlet", f"{name}.exhaust"]
    supply, inlet, exhaust = (hall.sensors[sensor] for sensor in sensors)
    excess = sum(max(i - limit, 0) for i in inlet)
    if not can_compare(hall, name) or suspicion(hall, name):
        return Rack(name, excess, "unclear" if excess else "-", "?", math.inf, math.inf, "?")

    heats, lifts = [e - i for e, i in zip(exhaust, inlet)], [i - s for i, s in zip(inlet, supply)]
    gain, leak = (0, "?") if stuck(hall, sensors[2]) else fit(supply, heats, lifts)
    leaked = [max(min(int(gain * heat), lift), 0) for heat, lift in zip(heats, lifts)]
    cooled = [i - part for i, part in zip(inlet, leaked)]
    by_exhaust = excess - sum(max(i - limit, 0) for i in cooled)
    by_supply = sum(max(min(i, s + 2_00) - limit, 0) for i, s in zip(cooled, supply))
    shares = {"exhaust": by_exhaust, "supply": by_supply, "both": by_exhaust + by_supply}
    cause = next((cause for cause, share in shares.items() if 3 * share >= 2 * excess), "unclear")

    def ceiling(sealing):
        worst = max(max(lift, 0) - part * sealing // 100 for lift, part in zip(lifts, leaked))
        return limit - hall.margin - worst

    worst = time_of(hall, max(range(len(lifts)), key=lambda row: (max(lifts[row], 0), -row)))
    ceilings = ceiling(0), ceiling(hall.sealing)
    return Rack(name, excess, cause if excess else "-", leak, *ceilings, worst)


def with_dial(rng, logged):
    """Returns the hall with a dial, which often ends at or beside a setting that it needs."""
    hall = logged._replace(sensors={name: filled(each) for name, each in logged.sensors.items()})
    racks = [diagnose(hall, name) for name in hall.limits]
    best = min(rack.sealed for rack in racks)
    needs = [best, rng.randrange(20_00)] + [rack.now for rack in racks if 0 <= rack.now < best] * 3
    end = min(max(rng.choice(needs) + rng.choice([-1, 0, 0, 1]), 0), 50_00)
    step = rng.choice([1, 10, 50, 75, 3_00])
    below, above = rng.choice([0, end // step]), rng.choice([0, 3, 30])
    return logged._replace(dial=range(end - below * step, end + above * step + 1, step))


def plan(hall, racks):
    settings = [
        min(rack.sealed if rank < count else rack.now for rank, rack in enumerate(racks))
        for count in range(len(racks) + 1)
    ]
    limiting = min(racks, key=lambda rack: rack.sealed).name
    if hall.dial:
        settings = [max((s for s in hall.dial if s <= most), default=None) for most in settings]
    if settings[-1] is None:
        yield "No supply setting is suggested:"
        yield f"even with sealing, {limiting} needs colder air than the dial can give."
        return

    yield "Work Max supply Rise"
    for count, setting in enumerate(settings[: settings.index(settings[-1]) + 1]):
        work = f"{count}. seal {racks[count - 1].name}" if count else "none"
        if setting is None:
            yield f"{work} - -"
            continue
        rise = setting - max(hall.sensors["supply"])
        yield f"{work} {degrees(setting)} {'+' if rise > 0 else ''}{degrees(rise)}"

    if None in settings:
        yield "A step marked - has no safe setting: it needs colder air than the dial can give."
    if hall.dial:
        yield f"The dial runs from {degrees(hall.dial[0])} to {degrees(hall.dial[-1])} C,"
        yield f"in steps of {degrees(hall.dial.step)}."
        limiting = "The dial" if settings[-1] == hall.dial[-1] else limiting

    yield "Each step includes those above it, and keeps every predicted inlet"
    yield f"{degrees(hall.margin)} C under its limit. The rise is from the warmest logged supply."
    yield f"Sealing is taken to stop {hall.sealing}% of a leak."
    yield f"{limiting} limits the last step."


def report(logged):
    hall = logged._replace(sensors={name: filled(each) for name, each in logged.sensors.items()})

    def counted(count, noun="rack"):
        return f"{count} {noun}{'' if count == 1 else 's'}"

    def degree_minutes(excess):
        return degrees(math.ceil(Fraction(excess * hall.interval, 60)))

    supply = hall.sensors["supply"]
    racks = [diagnose(hall, name) for name in hall.limits]
    racks.sort(key=lambda rack: (rack.now, -rack.excess))
    yield f"Log: {counted(len(racks))}, every {hall.interval}s"
    yield f"from {time_of(hall, 0)} to {time_of(hall, len(supply) - 1)}"
    yield f"Supply air: {degrees(min(supply))} to {degrees(max(supply))} C"
    yield f"Overheating: {degree_minutes(sum(rack.excess for rack in racks))} degree-minutes,"
    yield f"at {counted(sum(rack.excess > 0 for rack in racks))}"
    if hall.periods is not None:
        yield f"Set aside: {counted(len(hall.periods), 'period')}."
        yield f"This report covers only the other {len(supply):,} rows."
    if gaps := sum(series.count(0) for series in logged.sensors.values()):
        yield f"Empty or zero cells: {gaps}, each taken to repeat the reading above it"

    sensors = [f"{rack.name}.{end}" for rack in racks for end in ("inlet", "exhaust")]
    for sensor in ["supply"] + sensors:
        if found := stuck(hall, sensor):
            where, rows = found
            yield f"Stuck: {sensor} stayed {where}"
            yield f"from {time_of(hall, rows[0])} to {time_of(hall, rows[-1])}"
        if sensor.endswith(".inlet") and (found := suspicion(hall, sensor.removesuffix(".inlet"))):
            yield f"Suspect: {sensor} {found}"

    if len(supply) < stuck_run(hall):
        yield f"No supply setting is suggested: it takes {stuck_run(hall)} rows"
        yield f"to rule out a stuck sensor, and the log has {len(supply)}."
    elif not all(can_compare(hall, rack.name) for rack in racks):
        yield "No supply setting is suggested:"
        yield "inlets can't be predicted from a stuck supply or inlet sensor."
    elif any(suspicion(hall, rack.name) for rack in racks):
        yield "No supply setting is suggested: check the supply sensor and each suspect inlet."
    else:
        yield from plan(hall, racks)

    yield "Rank Rack Limit Degree-min Cause Leak Max supply If sealed Worst at"
    ranks = itertools.count(1)
    for rack in racks:
        is_leaking = rack.leak not in ("?", "<2%")
        yield f"{next(ranks) if is_leaking else '-'} {rack.name} {degrees(hall.limits[rack.name])}"
        is_doubted = stuck(hall, f"{rack.name}.inlet") or suspicion(hall, rack.name)
        yield degree_minutes(rack.excess) + ("?" if is_doubted else "")
        yield f"{rack.cause} {rack.leak} {'?' if rack.now == math.inf else degrees(rack.now)}"
        yield degrees(rack.sealed) if is_leaking else "-"
        yield rack.worst


def check(seed, has_periods, has_dial):
    rng = random.Random(seed)
    hall = with_outages(rng, any_hall(rng))
    hall = with_periods(rng, hall) if has_periods else hall
    hall = with_dial(rng, hall) if has_dial else hall
    names = rng.sample(list(hall.sensors), len(hall.sensors))
    kept = [
        ",".join([time_of(hall, row)] + [degrees(r) if r else rng.choice(GAPS) for r in readings])
        for row, readings in enumerate(zip(*(hall.sensors[name] for name in names)))
    ]
    lines = [",".join(["time"] + names)] + with_rows_set_aside(rng, hall, kept)
    with open("racks.csv", "w") as out:
        out.write("rack,limit\n")
        out.writelines(f"{name},{degrees(limit)}\n" for name, limit in hall.limits.items())

    expected = " ".join(report(hall))
    exit_code = int("Stuck:" in expected or "No supply setting" in expected)
    command = [os.environ["PROGRAM"], "racks.csv", "log.csv", "--margin", degrees(hall.margin)]
    command += ["--sealing", str(hall.sealing), "--stuck-after", f"{hall.stuck_after}s"]
    if has_periods:
        with open("skip.csv", "w") as out:
            out.write("from,to\n")
            out.writelines(f"{start},{time_text(end)}\n" for start, end in hall.periods)
        command += ["--skip", "skip.csv"]
    if has_dial:
        command += ["--dial", ":".join(map(degrees, [hall.dial[0], hall.dial[-1], hall.dial.step]))]

    # Blank lines make the same log large enough to be swept, in several parts.
    for ending in ("\n", "\n" * (SWEPT_BYTES // len(lines))):
        with open("log.csv", "w") as out:
            out.writelines(line + ending for line in lines)
        done = subprocess.run(command, capture_output=True, text=True)
        printed = " ".join(done.stdout.split())
        assert (done.returncode, printed) == (exit_code, expected), (seed, done, expected)


for seed in range(int(sys.argv[1]) if sys.argv[1:] else 280):
    check(seed, has_periods=False, has_dial=False)
    check(seed, has_periods=True, has_dial=False)
    check(seed, has_periods=seed % 2 == 1, has_dial=True)
