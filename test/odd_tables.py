#!/usr/bin/env python3
"""Checks compare's whole report against the model, on what the sample files never have.

The tables are uneven and shuffled, and so fine that the curve often hits an entry or a reading.
The readings are out of order, repeated, and on both sides of midnight in several time zones.
"""
import random
from collections import Counter
from decimal import Decimal
from itertools import accumulate
from pathlib import Path

from model import Model, boiling_pressure, check_report
from program import run

TIMES = [
    "1969-12-31T23:59:59.999Z", "1970-01-01T00:00:00Z", "2028-02-28T23:30:00-01:00",
    "2028-02-29T23:59:59Z", "2028-03-01T00:30:00+01:00", "2028-03-01T00:00:00Z",
    "9999-12-31T23:59:59Z",
]
LITERS = [0, 1, 1000, 15_499, 10**9, 2**63 - 1]


def decimal(units, places):
    return f"{Decimal(units).scaleb(-places):f}"


def write(rng, path, header, rows):
    rng.shuffle(rows)
    Path(path).write_text("\n".join([header, *rows]) + "\n")


def axis(rng, start, count):
    return list(accumulate([rng.randint(1, 6) for _ in range(count - 1)], initial=start))


def density(rng, curve, p, t):
    """Any density that the entry's phase allows."""
    boiling = boiling_pressure(curve, min(t, curve[-1][0]))
    if p < boiling:
        return rng.randint(0, 467_599)
    is_liquid = p > boiling and t <= curve[-1][0]
    return rng.randint(467_601 if is_liquid else 0, 2_000_000)


def densities(rng, curve, pressures, temperatures):
    """Sorting keeps them allowed, since gas is at one end of every line and liquid at the other."""
    rows = [
        sorted((density(rng, curve, p, t) for t in temperatures), reverse=True) for p in pressures
    ]
    columns = [sorted(column) for column in zip(*rows)]
    return {(p, t): d for t, column in zip(temperatures, columns) for p, d in zip(pressures, column)}


def write_files(rng):
    # The table lies across either 0 °C or the critical temperature.
    coldest = rng.choice([-8, 3085])
    pressures = axis(rng, 0, rng.randint(2, 7))
    temperatures = axis(rng, coldest, rng.randint(2, 7))
    curve = [(coldest - rng.randint(0, 2), rng.randint(0, 6))]
    while len(curve) < 2 or curve[-1][0] < min(temperatures[-1], 3090) or rng.random() < 0.5:
        curve.append((curve[-1][0] + rng.randint(1, 6), curve[-1][1] + rng.randint(1, 6)))

    write(rng, "curve.csv", "temperature_c,pressure_kpa", [
        f"{decimal(t, 2)},{decimal(p, 1)}" for t, p in curve
    ])
    write(rng, "table.csv", "pressure_kpa,temperature_c,density_kg_m3", [
        f"{decimal(p, 1)},{decimal(t, 2)},{decimal(d, 3)}"
        for (p, t), d in densities(rng, curve, pressures, temperatures).items()
    ])

    # With just one volume, and that 0, the cells tie for their rank.
    volumes = rng.sample(LITERS, rng.randint(1, 3))
    readings = []
    for _ in range(rng.choice([0, 1, 10, 300, 300])):
        p, t = rng.randint(-1, pressures[-1] + 1), rng.randint(coldest - 1, temperatures[-1] + 1)
        liters = rng.choice(volumes)
        readings.append(f"{rng.choice(TIMES)},{decimal(p, 1)},{decimal(t, 2)},{decimal(liters, 3)}")
    write(rng, "readings.csv", "time,pressure_kpa,temperature_c,volume_m3", readings + readings[:3])


seen = Counter()
for seed in range(150):
    rng = random.Random(seed)
    write_files(rng)
    tolerance = rng.randint(0, 2), rng.randint(0, 2)
    report = run(
        "compare", "table.csv", "curve.csv", "readings.csv",
        "--pressure-tolerance", decimal(tolerance[0], 1),
        "--temperature-tolerance", decimal(tolerance[1], 2),
        "--max-volume", decimal(max(LITERS), 3),
    )
    expected = Model("table.csv", "curve.csv", tolerance).report("readings.csv")
    try:
        check_report(report, expected)
    except AssertionError as error:
        raise SystemExit(f"seed {seed}: {error}")

    _, _, converted, uncertain, outside, *_ = expected[0][-1]
    seen.update(converted=int(converted), uncertain=int(uncertain), outside=int(outside))
    _, near_curve, mixed_cell, _ = expected[2][-1]
    seen.update(near_curve=int(near_curve), mixed_cell=int(mixed_cell), ranked=len(expected[3]))

# The runs would show little if they missed one of these.
assert min(seen.values()) > 100, seen
