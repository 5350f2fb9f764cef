// Makes up readings for a pipeline that usually carries liquid. Warm afternoons and sagging
// pressure take it across the boundary, and now and then it's vented, to below the sample table.
import math { tau }
import random
import time
import ./reading { Reading }
import ./units { Thousandths }

const first_day = time.Date { year: 2026, month: 6, day: 1 }
const last_day = time.Date { year: 9999, month: 12, day: 31 }
const max_days = time.days_between(first_day, last_day) + 1

pub type Days = Int where 1 <= it <= max_days

const readings_per_day = 144
const interval = 24h / readings_per_day
const chance_of_venting = 0.01

pub fn each_reading<E>(days: Days, seed: u64, handle: fn(Reading) fails E) {
  var rng = random.new(seed), drift = 0.0
  for index in 0..days * readings_per_day {
    drift = 0.97 * drift + 130.0 * rng.normal()
    hour = 24.0 * F64(index % readings_per_day) / F64(readings_per_day)
    warmth = ((hour - 15.0) / 24.0 * tau).cos()
    (pressure, volume) = if rng.chance(chance_of_venting) {
      (1500.0, 2.0)
    } else {
      (6100.0 + drift, 15.0)
    }

    handle(Reading {
      time: time.Timestamp.of(first_day.start_of_day() + interval * index),
      pressure: rounded(pressure),
      temperature: rounded(16.0 + 6.0 * warmth + 0.3 * rng.normal()),
      volume: rounded<Thousandths>(volume * (0.9 + 0.2 * rng.float())),
    })
  }
}

fn rounded<D: Decimal>(value: F64) -> D {
  D.from_float(value, :half_even) else panic("made-up values are small")
}
