// A small table and curve, with round numbers, for answers that can be worked out by hand.
//
//   8000 kPa   960  900  830  280
//   6000 kPa   940  880  780  150
//   5000 kPa   930  860  140  110
//   4000 kPa   920  110  100   80
//                0   10   20   40 °C
import time
import ./boundary { Boundary, CurvePoint }
import ./grid { Entry, Grid }
import ./lookup { Lookup, Tolerance }
import ./reading { Reading }
import ./units { Density, Pressure, TablePressure, TableTemperature, Volume }

const pressures: [TablePressure; 4] = [8000, 6000, 5000, 4000]
const temperatures: [TableTemperature; 4] = [0, 10, 20, 40]

const densities: [Density; 16] = [
  960, 900, 830, 280, 940, 880, 780, 150, 930, 860, 140, 110, 920, 110, 100, 80,
]

pub const entries: List<Entry> = List.filled_by(16, i => {
  Entry { pressure: pressures[i / 4], temperature: temperatures[i % 4], density: densities[i] }
})

// It bends only at 20 °C.
pub const curve: List<CurvePoint> = [
  CurvePoint { temperature: 0, pressure: 3500 },
  CurvePoint { temperature: 5, pressure: 4050 },
  CurvePoint { temperature: 10, pressure: 4600 },
  CurvePoint { temperature: 15, pressure: 5150 },
  CurvePoint { temperature: 20, pressure: 5700 },
  CurvePoint { temperature: 23.3, pressure: 6210 },
  CurvePoint { temperature: 26.6, pressure: 6720 },
  CurvePoint { temperature: 31, pressure: 7400 },
]

pub const curve_up_to_20: List<CurvePoint> = curve[..5]

pub fn small_lookup() -> Lookup {
  grid = Grid(entries)
  tolerance = Tolerance { pressure: 25, temperature: 0.25 }
  Lookup(grid, Boundary(curve, grid.region()), tolerance)
}

pub const second = 1_000_000_000

// A reading at 15 °C, on the first day of 1970.
pub fn reading_at(nanoseconds: Int, pressure: Pressure, volume: Volume = 1) -> Reading {
  Reading { time: time.Timestamp.from_nanos(nanoseconds), pressure, temperature: 15, volume }
}
