// Calls the site's original lookup, in legacy/. old_lookup.c answers the port.
import ./grid { Grid }
import ./units { Density, Point, Thousandths }

// The C code's own copy of a table.
pub foreign type OldTable

// The numbers are in the units that legacy/density_lookup.h gives.
pub port OldLookup {
  OldTable.load(pressures: [i32], temperatures: [i32], densities: [i32]) -> OldTable
    require pressures.size >= 2 and temperatures.size >= 2
    require densities.size == pressures.size * temperatures.size

  OldTable.look_up(self, pressure: Int, temperature: Int) readonly -> i32?
}

pub fn OldTable.new(grid: Grid) -> OldTable {
  OldTable.load(
    grid.pressures.map(pressure => i32(pressure.units)),
    grid.temperatures.map(temperature => i32(temperature.units)),
    grid.rows.flat_map(row => row.map(density => i32(density.units))),
  )
}

// Returns none for a point outside the table.
pub fn OldTable.density_at(self, point: Point) -> Density? {
  Thousandths.units(try @look_up(point.pressure.units, point.temperature.units))
}
