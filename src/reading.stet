import csv
import time
import ./units { Point, Pressure, Temperature, Volume }

// What the meter recorded for one interval.
pub data Reading {
  time: time.Timestamp,
  pressure: Pressure,
  temperature: Temperature,
  volume: Volume,
}

pub Reading is csv.Csv {
  pressure as "pressure_kpa", temperature as "temperature_c", volume as "volume_m3"
}

pub fn Reading.point(self) -> Point { Point(@pressure, @temperature) }

// The time since 1970. A Moment would drop all but the microseconds, and so merge distinct times.
pub fn Reading.nanoseconds(self) -> i128 {
  claim result == @time.to_parts().0 * 1_000_000_000 + @time.to_parts().1

  (seconds, fraction) = @time.to_parts()
  i128(seconds) * 1_000_000_000 + fraction
}

// `compare`'s days run from midnight to midnight in UTC.
pub fn Reading.date(self) -> time.Date { time.date(@time.moment()) }
