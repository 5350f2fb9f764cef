import csv
import time
import ./units { Point, Pressure, Temperature, Volume }

// What the meter recorded for one interval.
pub data Reading {
  time: time.Timestamp,
  pressure: Pressure,
  temperature: Temperature,
  volume: Volume,
}

pub Reading is csv.Csv {
  pressure as "pressure_kpa", temperature as "temperature_c", volume as "volume_m3"
}

pub fn Reading.point(self) -> Point { Point(@pressure, @temperature) }

// Days run from midnight to midnight in UTC.
pub fn Reading.date(self) -> time.Date { time.date(@time.moment()) }
