#!/usr/bin/env python3
"""Books ten years of made-up readings, and ten years that are nearly all uncertain."""
import os
import subprocess
from pathlib import Path

from book_model import book, check_lines
from model import Model

SAMPLE = Path(__file__).resolve().parent.parent / "sample"
FILES = [SAMPLE / "table.csv", SAMPLE / "boundary.csv", "readings.csv"]
DAYS = 3650


def run(*arguments):
    """A run takes about a second, and the time limit is there to catch a quadratic search."""
    return subprocess.check_output([os.environ["PROGRAM"], *arguments], text=True, timeout=30)


made_up = run("sample", "--days", str(DAYS))
Path("readings.csv").write_text(made_up)
model = Model(*FILES[:2])
for method in ("lighter", "line"):
    ledger, estimates = book(model, "readings.csv", day_start="06:00-05:00", method=method)
    options = "--day-start", "06:00-05:00", "--method", method
    check_lines(run("book", *FILES, *options), ledger)
    check_lines(run("book", *FILES, *options, "--estimates"), estimates)

# The only sources are the first reading, the last, and the one that's a day before the last.
header, *rows = made_up.splitlines()
sources = {0, len(rows) - 145, len(rows) - 1}
rows = [
    f"{row.split(',')[0]},{'7000,10' if at in sources else '5730,20'},1"
    for at, row in enumerate(rows)
]
Path("readings.csv").write_text("\n".join([header, *reversed(rows)]))
total = run("book", *FILES, "--reach", "1440").splitlines()[-1]
assert total.startswith(f"total,3,143,{len(rows) - 146},0,0,0,"), total
