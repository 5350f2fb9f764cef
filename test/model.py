"""A plain model of compare's report, written from README.md and NOTES.md, for the other scripts.

It works in the program's whole units: 0.1 kPa, 0.01 °C, 0.001 kg/m³, liters and milligrams.
"""
import csv
from bisect import bisect_right
from collections import Counter, defaultdict, namedtuple
from datetime import datetime, timezone
from decimal import Decimal
from fractions import Fraction
from functools import cache

PLACES = {"pressure_kpa": 1, "temperature_c": 2, "density_kg_m3": 3, "volume_m3": 3}

Outcome = namedtuple("Outcome", "status cell density caution", defaults=[None] * 3)


def read(path, *columns):
    with open(path, encoding="utf-8") as file:
        for row in csv.DictReader(file):
            yield [parse(row[name], name) for name in columns]


@cache
def to_units(text, places):
    return int(Decimal(text).scaleb(places))


def parse(text, column):
    return to_units(text, PLACES[column]) if column in PLACES else text


def half_up(amount, divisor):
    return (2 * amount + divisor) // (2 * divisor)


class Model:
    def __init__(self, table, boundary, tolerance=(250, 25)):
        entries = read(table, "pressure_kpa", "temperature_c", "density_kg_m3")
        self.densities = {(p, t): density for p, t, density in entries}
        self.pressures = sorted({p for p, _ in self.densities})
        self.temperatures = sorted({t for _, t in self.densities})
        self.curve = sorted(read(boundary, "temperature_c", "pressure_kpa"))
        self.tolerance = tolerance

    @cache
    def boiling(self, t):
        return boiling_pressure(self.curve, t)

    def meets(self, low, high, cold, hot):
        cold, hot = max(cold, self.curve[0][0]), min(hot, self.curve[-1][0])
        return cold <= hot and self.boiling(cold) <= high and self.boiling(hot) >= low

    def may_meet(self, low, high, cold, hot):
        """Counts wherever a rising boundary could go past the curve's ends, too."""
        (first_t, first_p), (last_t, last_p) = self.curve[0], self.curve[-1]
        is_before = cold < first_t and low < first_p
        is_after = last_t < 3090 and hot > last_t and high > last_p
        return is_before or is_after or self.meets(low, high, cold, hot)

    @cache
    def is_touched(self, cell):
        return self.meets(*cell)

    def phase(self, p, t):
        if t > self.curve[-1][0]:
            return "gas" if p < self.curve[-1][1] else "supercritical"
        return "liquid" if p > self.boiling(t) else "gas" if p < self.boiling(t) else "saturated"

    def mean(self, cell, corners, p, t):
        low, high, cold, hot = cell
        weights = [(high - low - abs(p - cp)) * (hot - cold - abs(t - ct)) for cp, ct in corners]
        scaled = sum(weight * self.densities[corner] for weight, corner in zip(weights, corners))
        return half_up(scaled, sum(weights))

    def convert(self, p, t):
        """Returns what the new lookup makes of a point."""
        row, column = interval(self.pressures, p), interval(self.temperatures, t)
        if not row or not column:
            return Outcome("outside")

        cell = row + column
        corners, caution = corners_of(cell), None
        entries = [self.densities[corner] for corner in corners]
        dp, dt = self.tolerance
        is_near = self.may_meet(p - dp, p + dp, t - dt, t + dt)
        if self.is_touched(cell):
            phase = self.phase(p, t)
            if phase == "supercritical" or is_near:
                return Outcome("uncertain", cell)
            corners = [corner for corner in corners if self.phase(*corner) == phase]
        elif is_near or min(entries) <= 467_600 <= max(entries):
            caution = "near_curve" if is_near else "mixed_cell"
        return Outcome("converted", cell, self.mean(cell, corners, p, t), caution)

    def amounts(self, p, t, liters):
        """Returns the reading's cell, or None, and the amounts that it adds to the report."""
        status, cell, new, caution = self.convert(p, t)
        if status == "outside":
            return None, {"outside": 1, "outside liters": liters}

        corners = corners_of(cell)
        old = self.mean(cell, corners, p, t)
        if status == "uncertain":
            entries = [self.densities[corner] for corner in corners]
            return cell, {
                "uncertain": 1, "uncertain liters": liters, "uncertain old": liters * old,
                "low": liters * min(entries), "high": liters * max(entries),
            }
        cautioned = {caution: 1, "cautioned": liters * old} if caution else {}
        return cell, {"converted": 1, "old": liters * old, "new": liters * new, **cautioned}

    def report(self, readings):
        """Returns the sections of the report, each as the words of its rows."""
        days, cells, total = defaultdict(Counter), defaultdict(Counter), Counter()
        columns = "time", "pressure_kpa", "temperature_c", "volume_m3"
        for time, p, t, liters in read(readings, *columns):
            cell, amounts = self.amounts(p, t, liters)
            moment = datetime.fromisoformat(time.replace("Z", "+00:00"))
            day = days[moment.astimezone(timezone.utc).date()]
            for name, amount in amounts.items():
                day[name] += amount
                total[name] += amount
            if cell and self.is_touched(cell):
                cells[cell].update(amounts)

        rows = [(str(date), days[date]) for date in sorted(days)] + [("Total", total)]
        tables = tonnage_row, left_out_row, cautioned_row
        sections = [[table_row(*row) for row in rows] for table_row in tables]
        if not cells:
            return sections + [[]]

        sizes = {cell: abs(totals["new"] - totals["old"]) for cell, totals in cells.items()}
        ranked = sorted(cells, key=lambda cell: (-sizes[cell], cell))
        labels = {cell: f"#{rank}" for rank, cell in enumerate(ranked, 1)}
        ranking = [ranking_row(labels[cell], cell, cells[cell]) for cell in ranked]
        return sections + [ranking, self.map_rows(labels)]

    def map_rows(self, labels):
        touched = [
            (row, column)
            for row in zip(self.pressures, self.pressures[1:])
            for column in zip(self.temperatures, self.temperatures[1:])
            if self.is_touched(row + column)
        ]
        rows = sorted({row for row, _ in touched})
        columns = sorted({column for _, column in touched})
        lines = [["kPa", "\\", "°C"] + [span(column, 2) for column in columns]]
        for row in reversed(rows):
            cells = [row + column for column in columns]
            marks = [labels.get(cell, "/" if self.is_touched(cell) else ".") for cell in cells]
            lines.append([span(row, 1)] + marks)
        return lines


def corners_of(cell):
    return [(p, t) for p in cell[:2] for t in cell[2:]]


def boiling_pressure(curve, t):
    for (t0, p0), (t1, p1) in zip(curve, curve[1:]):
        if t0 <= t <= t1:
            return p0 + Fraction((p1 - p0) * (t - t0), t1 - t0)
    return None


def interval(axis, value):
    if not axis[0] <= value <= axis[-1]:
        return None
    above = min(bisect_right(axis, value), len(axis) - 1)
    return axis[above - 1], axis[above]


def span(ends, places):
    return "..".join(f"{Decimal(end).scaleb(-places).normalize():f}" for end in ends)


def thousandths(count):
    return f"{count // 1000}.{count % 1000:03}"


def tonnes(milligrams):
    return thousandths(half_up(milligrams, 10**6))


def masses(totals):
    change = totals["new"] - totals["old"]
    sign = "+" if change > 0 else "-" if change < 0 else ""
    return [tonnes(totals["old"]), tonnes(totals["new"]), sign + tonnes(abs(change))]


def tonnage_row(label, totals):
    counts = [totals[status] for status in ("converted", "uncertain", "outside")]
    return [label, str(sum(counts)), *map(str, counts), *masses(totals)]


def left_out_row(label, totals):
    return [
        label, thousandths(totals["uncertain liters"]),
        *(tonnes(totals[figure]) for figure in ("uncertain old", "low", "high")),
        thousandths(totals["outside liters"]),
    ]


def cautioned_row(label, totals):
    counts = [str(totals["near_curve"]), str(totals["mixed_cell"])]
    return [label, *counts, tonnes(totals["cautioned"])]


def ranking_row(label, cell, totals):
    counts = [str(totals["converted"]), str(totals["uncertain"])]
    return [label, span(cell[:2], 1), span(cell[2:], 2), *counts, *masses(totals)]


def check_report(printed, expected):
    """Compares every figure and mark. The titles, headings and legend are src/main.tests's job."""
    sections = [[line.split() for line in text.splitlines()] for text in printed.split("\n\n")]
    actual = [rows[2:] for rows in sections[:4]] + [rows[1:-1] for rows in sections[4:]]
    assert [len(rows) for rows in actual] == [len(rows) for rows in expected], printed[-2000:]
    for actual_rows, expected_rows in zip(actual, expected):
        for got, wanted in zip(actual_rows, expected_rows):
            assert got == wanted, f"the report has {got}, but the model has {wanted}"
