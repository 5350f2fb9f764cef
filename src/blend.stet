// Bilinear interpolation between some or all of a cell's corners.
import ./grid { Cell }
import ./units { Density, Point, Thousandths }

// Which of a cell's corners to use, in the order of `Cell.corners`.
pub type Chosen = [Bool; 4]

pub const all_corners: Chosen = [true, true, true, true]

// A corner's weight is the area between the point and the opposite corner, or 0 if it's left out.
pub fn weights(cell: Cell, point: Point, chosen: Chosen) -> [Int; 4] {
  require cell.region().holds(point)

  claim every weight in result { weight >= 0 }
  claim every i in 0..4 {
    result[i] == if chosen[i] { area_opposite(cell, point, i) } else { 0 }
  }

  to_low = (point.pressure - cell.low).units
  to_high = (cell.high - point.pressure).units
  to_cold = (point.temperature - cell.cold).units
  to_hot = (cell.hot - point.temperature).units
  [
    if chosen[0] { to_high * to_hot } else { 0 },
    if chosen[1] { to_high * to_cold } else { 0 },
    if chosen[2] { to_low * to_hot } else { 0 },
    if chosen[3] { to_low * to_cold } else { 0 },
  ]
}

spec fn area_opposite(cell: Cell, point: Point, corner: Int) -> Int {
  opposite = cell.corners()[3 - corner]
  (point.pressure.units - opposite.pressure.units).abs()
    * (point.temperature.units - opposite.temperature.units).abs()
}

// The density is within half a unit of the weighted mean, and above it if that's a tie.
spec fn is_nearest_mean(density: Density, entries: [Density; 4], shares: [Int; 4]) -> Bool {
  total = shares[0] + shares[1] + shares[2] + shares[3]
  excess = (density.units - entries[0].units) * shares[0]
    + (density.units - entries[1].units) * shares[1]
    + (density.units - entries[2].units) * shares[2]
    + (density.units - entries[3].units) * shares[3]
  -total < 2 * excess <= total
}

// The mean is rounded to the nearest unit, halves up, as the old lookup rounds.
fn weighted_mean(densities: [Density; 4], shares: [Int; 4]) -> Density {
  require shares.all(share => share >= 0) and shares.any(share => share > 0)

  claim is_nearest_mean(result, densities, shares)
  claim any i in 0..4 { shares[i] > 0 and densities[i] <= result }
  claim any i in 0..4 { shares[i] > 0 and densities[i] >= result }

  total = shares[0] + shares[1] + shares[2] + shares[3]
  scaled = densities[0].units * shares[0]
    + densities[1].units * shares[1]
    + densities[2].units * shares[2]
    + densities[3].units * shares[3]
  Thousandths.units((scaled + total / 2) / total)
}

pub fn blend(cell: Cell, point: Point, chosen: Chosen) -> Density {
  require cell.region().holds(point)
  require weights(cell, point, chosen).any(weight => weight > 0)

  claim if chosen == all_corners { result.units == old_result(cell, point) }
  claim is_nearest_mean(result, cell.densities, weights(cell, point, chosen))

  // The result is within the range of the chosen entries.
  claim any i in 0..4 { chosen[i] and cell.densities[i] <= result }
  claim any i in 0..4 { chosen[i] and cell.densities[i] >= result }

  weighted_mean(cell.densities, weights(cell, point, chosen))
}

// The arithmetic of legacy/density_lookup.c, line for line.
pub spec fn old_result(cell: Cell, point: Point) -> Int {
  height = cell.high.units - cell.low.units
  width = cell.hot.units - cell.cold.units
  up = point.pressure.units - cell.low.units
  across = point.temperature.units - cell.cold.units

  entries = cell.densities
  bottom = entries[0].units * width + (entries[1].units - entries[0].units) * across
  top = entries[2].units * width + (entries[3].units - entries[2].units) * across
  scaled = bottom * height + (top - bottom) * up

  area = width * height
  (scaled + area / 2) / area
}

// An entry that isn't chosen has no effect at all.
pub proof fn ignores_the_rest(a: Cell, b: Cell, point: Point, chosen: Chosen) {
  require a.region() == b.region() and a.region().holds(point)
  require weights(a, point, chosen).any(weight => weight > 0)
  require every i in 0..4 {
    if chosen[i] { a.densities[i] == b.densities[i] }
  }

  claim blend(a, point, chosen) == blend(b, point, chosen)
}
