#!/usr/bin/env python3
"""Checks the built program against the physics, which shares none of its arithmetic.

The files in sample/ were worked out by the same equations. They're for demonstration only.
"""
import csv
import math
import random

from model import Model
from program import SAMPLE, run

CRITICAL_KELVIN, CRITICAL_KPA, CRITICAL_DENSITY = 304.1282, 7377.3, 467.6
GAS_CONSTANT = 0.1889241  # kJ/(kg K)

# Span and Wagner's short equation of state. Each term is n * delta^d * tau^t * exp(-delta^c).
TERMS = [
    (0.89875108, 1, 0.25, 0), (-2.1281985, 1, 1.25, 0), (-0.068190320, 1, 1.5, 0),
    (0.076355306, 3, 0.25, 0), (0.00022053253, 7, 0.875, 0), (0.41541823, 1, 2.375, 1),
    (0.71335657, 2, 2.0, 1), (0.00030354234, 5, 2.125, 1), (-0.36643143, 1, 3.5, 2),
    (-0.0014407781, 1, 6.5, 2), (-0.089166707, 4, 4.75, 2), (-0.023699887, 2, 12.5, 3),
]


def boiling_kpa(celsius):
    kelvin = min(celsius + 273.15, CRITICAL_KELVIN)
    x = 1 - kelvin / CRITICAL_KELVIN
    series = -7.0602087 * x + 1.9391218 * x**1.5 - 1.6463597 * x**2 - 3.2995634 * x**4
    return CRITICAL_KPA * math.exp(series * CRITICAL_KELVIN / kelvin)


def pressure_kpa(density, celsius):
    kelvin = celsius + 273.15
    delta, tau = density / CRITICAL_DENSITY, CRITICAL_KELVIN / kelvin
    residual = sum(
        n * delta**d * tau**t * ((d - c * delta**c) * math.exp(-delta**c) if c else d)
        for n, d, t, c in TERMS
    )
    return density * GAS_CONSTANT * kelvin * (1 + residual)


def true_density(kpa, celsius):
    """Walks in from the dense end or the thin end, since the equation has a root for each phase."""
    density, step = (1300.0, -16.0) if kpa > boiling_kpa(celsius) else (0.0, 16.0)
    while abs(step) > 1e-5:
        if (pressure_kpa(density + step, celsius) - kpa) * step < 0:
            density += step
        else:
            step /= 2
    return density


def scattered(coldest, hottest):
    rng = random.Random(1)
    for _ in range(3000):
        celsius = rng.uniform(coldest, hottest)
        yield boiling_kpa(celsius) + rng.uniform(-600, 600), celsius


def closest(coldest, hottest):
    """The errors are largest where converted readings come closest to the curve. So for every
    temperature, this gives those just clear of the tolerances, and any cell's edge that's nearer.
    """
    model = Model(*SAMPLE)
    dp, dt = model.tolerance
    for t in range(round(coldest * 100), round(hottest * 100) + 1):
        below = math.ceil(model.boiling(t - dt) - dp) - 1
        above = math.floor(model.boiling(min(t + dt, model.curve[-1][0])) + dp) + 1
        edges = [p for line in model.pressures if below < line <= above for p in (line - 1, line)]
        for p in [below, above, *edges]:
            yield p / 10, t / 100


def worst_errors(points):
    """Converts readings near the curve, and returns the largest relative error in each phase."""
    readings = "time,pressure_kpa,temperature_c,volume_m3\n"
    for kpa, celsius in points:
        readings += f"2027-01-01T00:00:00Z,{kpa:.1f},{celsius:.2f},1\n"

    rows = list(csv.DictReader(run("convert", *SAMPLE, "-", input=readings).splitlines()))
    assert len(rows) == len(points)

    worst = {"liquid": 0, "gas": 0}
    for row in rows:
        kpa, celsius = float(row["pressure_kpa"]), float(row["temperature_c"])
        if row["status"] == "uncertain":
            # The default tolerances, and 1 kPa for the curve's straight pieces.
            assert boiling_kpa(celsius - 0.25) - 26 < kpa < boiling_kpa(celsius + 0.25) + 26, row
        else:
            error = abs(float(row["density_kg_m3"]) / true_density(kpa, celsius) - 1)
            worst[row["phase"]] = max(worst[row["phase"]], error)
    return worst


if __name__ == "__main__":
    # README.md quotes these limits. An entry of the wrong phase would be out by far more.
    worst = worst_errors([*scattered(-10, 25), *closest(-10, 25)])
    assert worst["liquid"] < 0.043 and worst["gas"] < 0.19, worst
    worst = worst_errors([*scattered(25, 30.9), *closest(25, 30.98)])
    assert worst["liquid"] < 0.17 and worst["gas"] < 0.22, worst
