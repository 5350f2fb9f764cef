#!/usr/bin/env python3
"""Runs ten years of made-up readings, and checks compare's report against a model and convert."""
import csv
from collections import Counter
from decimal import ROUND_HALF_UP, Decimal
from pathlib import Path

from model import Model, check_report
from program import FILES, SAMPLE, run

DAYS = 3650

Path("readings.csv").write_text(run("sample", "--days", str(DAYS)))

report = run("compare", *FILES)
check_report(report, Model(*SAMPLE).report("readings.csv"))

counts, kilograms = Counter(), Counter()
for row in csv.DictReader(run("convert", *FILES).splitlines()):
    for label in (row["time"][:10], "Total"):
        counts[label, row["status"]] += 1
        counts[label, row["caution"]] += 1
        if row["status"] == "converted":
            kilograms[label] += Decimal(row["volume_m3"]) * Decimal(row["density_kg_m3"])

tonnage, _, cautioned, cells, _ = (
    [line.split() for line in section.splitlines()[2:]]
    for section in report.split("\n\n")
)
assert len(tonnage) == DAYS + 1
for label, readings, *by_status, _, new, _ in tonnage:
    assert int(readings) == 144 * (DAYS if label == "Total" else 1), label
    expected = [counts[label, status] for status in ("converted", "uncertain", "outside")]
    assert [int(count) for count in by_status] == expected, label
    assert Decimal(new) * 1000 == Decimal(kilograms[label]).quantize(1, ROUND_HALF_UP), label

for label, *by_caution, _ in cautioned:
    expected = [counts[label, caution] for caution in ("near_curve", "mixed_cell")]
    assert [int(count) for count in by_caution] == expected, label

# Each printed change is rounded by at most half a kilogram.
unexplained = Decimal(tonnage[-1][-1]) - sum(Decimal(cell[-1]) for cell in cells)
assert abs(unexplained) <= Decimal("0.0005") * (len(cells) + 1), unexplained
