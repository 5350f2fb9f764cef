// The site's table of density by pressure and temperature, and the cells between its entries.
import csv
import ./units { Density, Point, Region, TablePressure, TableTemperature }

pub data Entry { pressure: TablePressure, temperature: TableTemperature, density: Density }

pub Entry is csv.Csv {
  pressure as "pressure_kpa", temperature as "temperature_c", density as "density_kg_m3"
}

pub fn Entry.point(self) -> Point { Point(@pressure, @temperature) }

// There's a row of densities for each pressure, and a column for each temperature.
pub type Grid {
  pub readonly pressures: List<TablePressure>,
  pub readonly temperatures: List<TableTemperature>,
  pub readonly rows: List<List<Density>>,
}
  where pressures.size >= 2 and temperatures.size >= 2,
    every i in 1..pressures.size { pressures[i - 1] < pressures[i] },
    every i in 1..temperatures.size { temperatures[i - 1] < temperatures[i] },
    rows.size == pressures.size and every row in rows { row.size == temperatures.size }
  claim are_densities_in_order(@rows, @temperatures.size)

// Density never falls with pressure, or rises with temperature.
pub spec fn are_densities_in_order(rows: [List<Density>], columns: Int) -> Bool {
  every row in 0..rows.size {
    every column in 0..columns {
      (row == 0 or rows[row - 1][column] <= rows[row][column])
        and (column == 0 or rows[row][column - 1] >= rows[row][column])
    }
  }
}

pub type GridProblem = too_small | repeated(Point) | missing(Point) | out_of_order(Entry, Entry)

pub GridProblem is Shown {
  fn text(self) -> Text {
    match self {
      :too_small => "the table needs at least two pressures and two temperatures"
      :repeated(point) => "the table has two entries for {point}"
      :missing(point) => "the table has no entry for {point}"
      :out_of_order(a, b) => "density can't fall with pressure or rise with temperature, "
        + "but the table has {a.density} kg/m³ at {a.point()}, and {b.density} kg/m³ at {b.point()}"
    }
  }
}

// Takes one entry for each pair of a pressure and a temperature, in any order.
pub fn Grid.new(entries: [Entry]) -> Grid {
  // Every density is at the pressure and temperature that it came with, and no entry is left out.
  claim if succeeds {
    every row in 0..result.pressures.size {
      every column in 0..result.temperatures.size {
        gives(
          entries,
          Point(result.pressures[row], result.temperatures[column]),
          result.rows[row][column],
        )
      }
    }
  }

  claim if succeeds {
    every entry in entries {
      result.pressures.has(entry.pressure) and result.temperatures.has(entry.temperature)
    }
  }

  claim if succeeds {
    every i in 0..entries.size {
      every j in 0..i { entries[i].point() != entries[j].point() }
    }
  }

  var densities = Map<Point, Density>()
  for entry in entries {
    invariant every point, density in densities { gives(entries, point, density) }

    if densities.has(entry.point()) { fail GridProblem.repeated(entry.point()) }
    densities[entry.point()] = entry.density
  }

  pressures = Set.of(entries.map(entry => entry.pressure)).keys().sorted()
  temperatures = Set.of(entries.map(entry => entry.temperature)).keys().sorted()
  if pressures.size < 2 or temperatures.size < 2 { fail GridProblem.too_small }

  rows = pressures.map(pressure => temperatures.map(temperature => {
    point = Point(pressure, temperature)
    densities.get(point) else fail GridProblem.missing(point)
  }))

  prove every row in 0..pressures.size {
    every column in 0..temperatures.size {
      densities.get(Point(pressures[row], temperatures[column])) == rows[row][column]
    }
  }

  check_order(pressures, temperatures, rows)
  Grid { pressures, temperatures, rows }
}

// Carbon dioxide never gets lighter as it's compressed or denser as it's warmed, so that's a typo.
fn check_order(
  pressures: [TablePressure],
  temperatures: [TableTemperature],
  rows: [List<Density>],
) {
  require rows.size == pressures.size and every row in rows { row.size == temperatures.size }

  claim succeeds == are_densities_in_order(rows, temperatures.size)

  for row, pressure in pressures {
    for column, temperature in temperatures {
      entry = Entry { pressure, temperature, density: rows[row][column] }
      if row > 0 and rows[row - 1][column] > entry.density {
        lower = Entry { pressure: pressures[row - 1], temperature, density: rows[row - 1][column] }
        fail GridProblem.out_of_order(lower, entry)
      }

      if column > 0 and rows[row][column - 1] < entry.density {
        colder = Entry {
          pressure,
          temperature: temperatures[column - 1],
          density: rows[row][column - 1],
        }

        fail GridProblem.out_of_order(colder, entry)
      }
    }
  }
}

pub spec fn gives(entries: [Entry], point: Point, density: Density) -> Bool {
  opaque
  any entry in entries { entry.point() == point and entry.density == density }
}

// A cell is named by its entry with the lowest pressure and temperature.
pub data CellId { row: Size, column: Size }

// The space between four neighboring entries.
pub data Cell {
  id: CellId,
  low: TablePressure,
  high: TablePressure,
  cold: TableTemperature,
  hot: TableTemperature,
  densities: [Density; 4],  // These are in the order of `corners`.
} where low < high and cold < hot

pub fn Cell.region(self) -> Region { Region { low: @low, high: @high, cold: @cold, hot: @hot } }

pub fn Cell.corners(self) -> [Entry; 4] {
  [
    Entry { pressure: @low, temperature: @cold, density: @densities[0] },
    Entry { pressure: @low, temperature: @hot, density: @densities[1] },
    Entry { pressure: @high, temperature: @cold, density: @densities[2] },
    Entry { pressure: @high, temperature: @hot, density: @densities[3] },
  ]
}

pub fn Grid.region(self) -> Region {
  Region {
    low: @pressures[0],
    high: @pressures[@pressures.size - 1],
    cold: @temperatures[0],
    hot: @temperatures[@temperatures.size - 1],
  }
}

pub fn Grid.cell(self, id: CellId) -> Cell {
  require id.row < @pressures.size - 1 and id.column < @temperatures.size - 1

  // Each corner is one of the table's entries, with its own pressure and temperature.
  claim every i in 0..4 {
    result.corners()[i].pressure == @pressures[id.row + i / 2]
      and result.corners()[i].temperature == @temperatures[id.column + i % 2]
      and result.corners()[i].density == @rows[id.row + i / 2][id.column + i % 2]
  }

  CellId { row, column } = id
  lower = @rows[row]
  upper = @rows[row + 1]
  Cell {
    id,
    low: @pressures[row],
    high: @pressures[row + 1],
    cold: @temperatures[column],
    hot: @temperatures[column + 1],
    densities: [lower[column], lower[column + 1], upper[column], upper[column + 1]],
  }
}

pub fn Grid.cell_at(self, point: Point) -> Cell? {
  claim (result is not none) == @region().holds(point)
  claim if result is some(cell) { cell.region().holds(point) and cell == @cell(cell.id) }

  // A point on the line between two cells belongs to the higher or hotter one.
  claim if result is some(cell) {
    (point.pressure < cell.high or cell.id.row == @pressures.size - 2)
      and (point.temperature < cell.hot or cell.id.column == @temperatures.size - 2)
  }

  if not @region().holds(point) { return none }

  // Only the inner lines divide one cell from another.
  row = @pressures[1..@pressures.size - 1].partition_point(line => line <= point.pressure)
  column =
    @temperatures[1..@temperatures.size - 1].partition_point(line => line <= point.temperature)
  @cell(CellId { row, column })
}
