"""The built program and the sample files, for the other scripts."""
import os
import subprocess
from pathlib import Path

PROGRAM = os.environ["PROGRAM"]
PROJECT = Path(__file__).resolve().parent.parent
SAMPLE = [PROJECT / "sample" / "table.csv", PROJECT / "sample" / "boundary.csv"]

# Each script starts in an empty folder, and writes its own readings there.
FILES = [*SAMPLE, "readings.csv"]


def run(*arguments, **options):
    """Returns what the program prints, and fails unless it exits with 0."""
    return subprocess.check_output([PROGRAM, *arguments], encoding="utf-8", **options)
