"""A plain model of what book prints, written from the tickets, on top of model.py's conversion."""
import re
from collections import Counter, defaultdict, namedtuple
from datetime import datetime, timedelta
from fractions import Fraction
from itertools import combinations
from math import floor

from model import half_up, read, thousandths

SECOND = 10**9
MINUTE = 60 * SECOND
EPOCH = datetime(1970, 1, 1)
COUNTS = ["measured", "estimated", "unbooked", "repeats", "cautioned", "missing"]
AMOUNTS = ["measured_t", "estimated_t", "booked_t", "unbooked_m3"]

Reading = namedtuple("Reading", "time liters status density is_cautioned repeats")


def clock_minutes(text):
    return int(text[:2]) * 60 + int(text[3:5])


def offset_minutes(zone):
    return 0 if zone == "Z" else int(zone[0] + "1") * clock_minutes(zone[1:])


def parse_time(text):
    """Returns nanoseconds since 1970."""
    whole, fraction, zone = re.fullmatch(r"(.{19})\.?(\d*)(.+)", text).groups()
    seconds = (datetime.fromisoformat(whole) - EPOCH) // timedelta(seconds=1)
    return seconds * SECOND + int(fraction.ljust(9, "0")) - offset_minutes(zone) * MINUTE


def time_text(time, zone="Z"):
    seconds, fraction = divmod(time + offset_minutes(zone) * MINUTE, SECOND)
    decimals = f".{fraction:09}".rstrip("0").rstrip(".")
    return (EPOCH + timedelta(seconds=seconds)).isoformat() + decimals + zone


def read_readings(model, path):
    rows = read(path, "time", "pressure_kpa", "temperature_c", "volume_m3")
    copies = Counter((parse_time(time), *figures) for time, *figures in rows)
    readings = []
    for (time, p, t, liters), count in sorted(copies.items()):
        status, _, density, caution = model.convert(p, t)
        readings.append(Reading(time, liters, status, density, caution is not None, count - 1))
    return readings


def crowded_lines(path):
    """Returns each pair of lines whose moments differ by less than a second, the lower first."""
    times = [parse_time(time) for time, in read(path, "time")]
    pairs = combinations(enumerate(times, start=2), 2)
    return {(a, b) for (a, one), (b, other) in pairs if 0 < abs(one - other) < SECOND}


def nearest_source(readings, at, step, reach):
    time = readings[at].time
    while 0 <= (at := at + step) < len(readings):
        if abs(readings[at].time - time) > reach * MINUTE:
            break
        if readings[at].status == "converted" and not readings[at].is_cautioned:
            return readings[at]
    return None


def estimate(method, before, time, after):
    """Returns the density, and the sources that it used."""
    lighter, denser = sorted([before.density, after.density])
    if method == "lighter" or lighter < 467_600 < denser:
        source = min(before, after, key=lambda source: (source.density, source.time))
        return source.density, [source]

    share = Fraction(time - before.time, after.time - before.time)
    exact = before.density + share * (after.density - before.density)
    return floor(exact + Fraction(1, 2)), [before, after]


def book(model, path, day_start="00:00Z", interval=10, reach=60, method="lighter"):
    """Returns the lines of the ledger, and those of the list of estimates."""
    shift = (offset_minutes(day_start[5:]) - clock_minutes(day_start)) * MINUTE
    readings = read_readings(model, path)
    days, filled = defaultdict(Counter), defaultdict(set)
    estimates = ["day,time,volume_m3,source_time,density_kg_m3,mass_kg"]
    for at, reading in enumerate(readings):
        number, since_start = divmod(reading.time + shift, 1440 * MINUTE)
        filled[number].add(since_start // (interval * MINUTE))
        day = days[number]
        day["repeats"] += reading.repeats
        if reading.status == "converted":
            day["measured"] += 1
            day["cautioned"] += reading.is_cautioned
            day["measured_t"] += reading.liters * reading.density
            continue

        before, after = (nearest_source(readings, at, step, reach) for step in (-1, 1))
        if reading.status == "uncertain" and before and after:
            density, used = estimate(method, before, reading.time, after)
            mass = reading.liters * density
            day["estimated"] += 1
            day["estimated_t"] += mass
            estimates.append(",".join([
                day_name(number), time_text(reading.time), thousandths(reading.liters),
                "/".join(time_text(source.time) for source in used), thousandths(density),
                thousandths(half_up(mass, 1000)),
            ]))
        else:
            day["unbooked"] += 1
            day["unbooked_m3"] += reading.liters

    ledger, total = [",".join(["day", *COUNTS, *AMOUNTS])], Counter()
    for number in range(min(days), max(days) + 1) if days else []:
        day = days[number]
        day["missing"] = 1440 // interval - len(filled[number])
        for column in ("measured_t", "estimated_t"):
            day[column] = half_up(day[column], 10**6)
        day["booked_t"] = day["measured_t"] + day["estimated_t"]
        total.update(day)
        ledger.append(ledger_row(day_name(number), day))
    return ledger + [ledger_row("total", total)], estimates


def day_name(number):
    return (EPOCH + timedelta(days=number)).date().isoformat()


def ledger_row(label, figures):
    counts = [str(figures[column]) for column in COUNTS]
    return ",".join([label, *counts, *(thousandths(figures[column]) for column in AMOUNTS)])


def check_lines(printed, expected):
    for got, wanted in zip(printed.splitlines(), expected):
        assert got == wanted, f"book printed {got}, but the model has {wanted}"
    assert printed.count("\n") == len(expected), printed[-2000:]
