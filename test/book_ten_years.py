#!/usr/bin/env python3
"""Books ten years of made-up readings, and ten years that are nearly all uncertain."""
from pathlib import Path

from book_model import book, check_lines
from model import Model
from program import FILES, SAMPLE, run

DAYS = 3650
SECONDS = 30  # A run takes about one, and this limit is there to catch a quadratic search.

made_up = run("sample", "--days", str(DAYS), timeout=SECONDS)
Path("readings.csv").write_text(made_up)
model = Model(*SAMPLE)
for method in ("lighter", "line"):
    ledger, estimates = book(model, "readings.csv", day_start="06:00-05:00", method=method)
    options = "--day-start", "06:00-05:00", "--method", method
    check_lines(run("book", *FILES, *options, timeout=SECONDS), ledger)
    check_lines(run("book", *FILES, *options, "--estimates", timeout=SECONDS), estimates)

# The only sources are the first reading, the last, and the one that's a day before the last.
header, *rows = made_up.splitlines()
sources = {0, len(rows) - 145, len(rows) - 1}
rows = [
    f"{row.split(',')[0]},{'7000,10' if at in sources else '5730,20'},1"
    for at, row in enumerate(rows)
]
Path("readings.csv").write_text("\n".join([header, *reversed(rows)]))
total = run("book", *FILES, "--reach", "1440", timeout=SECONDS).splitlines()[-1]
assert total.startswith(f"total,3,143,{len(rows) - 146},0,0,0,"), total
