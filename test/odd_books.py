#!/usr/bin/env python3
"""Checks book against its model, on shuffled and repeated rows and with every option varied.

The times crowd around the edges of days, slots and the reach, and are written in several zones.
Rows that are less than a second apart have to be refused, and are then dropped to book the rest.
"""
import random
import re
import subprocess
from collections import Counter
from pathlib import Path

from book_model import (
    COUNTS, MINUTE, SECOND, book, check_lines, crowded_lines, parse_time, time_text,
)
from model import Model, thousandths
from program import FILES, PROGRAM, SAMPLE, run

MODEL = Model(*SAMPLE)

# Two liquids and a gas, two uncertain readings, one with each caution, and a vent. Then
# three supercritical readings, one dense and two light.
POINTS = [
    "7000,10", "6500,15", "3000,20", "5730,20", "5090,15", "4491.5,10.31", "7700,33", "1500,20",
    "8800,32", "7450,37", "7700,38",
]
LITERS = [0, 1, 625, 15_499, 2**63 - 1]
ZONES = ["Z", "-05:00", "+01:00", "+05:45", "-00:30", "+23:59", "-23:59"]
STARTS = ["1969-12-31T12:00:00Z", "2028-02-28T23:00:00Z", "2026-12-31T10:00:00Z"]
BOOK = ["book", *FILES, "--max-volume", thousandths(max(LITERS))]


def make_rows(rng):
    minute, times = parse_time(rng.choice(STARTS)), set()
    for _ in range(rng.choice([0, 1, 5, 200, 200])):
        minute += rng.choices([0, 1, 10, 30, 60, 1440, 4320], [9, 9, 30, 20, 9, 2, 1])[0] * MINUTE
        times.add(minute + rng.choice([0, 0, 0, 0, 1, -1, 1000, SECOND // 2, -SECOND]))

    rows = []
    for time in sorted(times):
        figures = f"{rng.choice(POINTS)},{thousandths(rng.choice(LITERS))}"
        for _ in range(rng.choice([1, 1, 1, 2, 3])):
            rows.append(f"{time_text(time, rng.choice(ZONES))},{figures}")
    rng.shuffle(rows)
    return rows


def check_refused(pairs):
    result = subprocess.run([PROGRAM, *BOOK], capture_output=True, text=True)
    named = re.search(r"lines (\d+) and (\d+) are less than a second apart", result.stderr)
    assert result.returncode == 1 and result.stdout == "" and named, result
    assert (int(named[1]), int(named[2])) in pairs, result


seen = Counter()
for seed in range(150):
    rng = random.Random(seed)
    rows = ["time,pressure_kpa,temperature_c,volume_m3", *make_rows(rng)]
    Path("readings.csv").write_text("\n".join(rows))
    if pairs := crowded_lines("readings.csv"):
        check_refused(pairs)
        seen["refused"] += 1
        dropped = {line for _, line in pairs}
        kept = [row for line, row in enumerate(rows, start=1) if line not in dropped]
        Path("readings.csv").write_text("\n".join(kept))

    day_start = rng.choice(["00:00", "06:00", "07:30", "23:59"]) + rng.choice(ZONES)
    interval, reach = rng.choice([1, 10, 45, 1440]), rng.choice([0, 10, 30, 60, 1440])
    options = "--day-start", day_start, "--interval", str(interval), "--reach", str(reach)
    ledger, estimates = book(MODEL, "readings.csv", day_start, interval, reach)
    line_ledger, line_estimates = book(MODEL, "readings.csv", day_start, interval, reach, "line")
    try:
        check_lines(run(*BOOK, *options), ledger)
        check_lines(run(*BOOK, *options, "--estimates"), estimates)
        check_lines(run(*BOOK, *options, "--method", "line"), line_ledger)
        check_lines(run(*BOOK, *options, "--method", "line", "--estimates"), line_estimates)
    except AssertionError as error:
        raise SystemExit(f"seed {seed}: {error}")

    seen.update(dict(zip(COUNTS, map(int, ledger[-1].split(",")[1:]))))
    seen.update("on a line" if "/" in row else "kept off a line" for row in line_estimates[1:])

# The runs would show little if they missed one of these.
assert min(seen[kind] for kind in [*COUNTS, "on a line", "kept off a line"]) > 100, seen
assert seen["refused"] > 30, seen
