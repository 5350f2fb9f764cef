// The new density lookup, which keeps to one side of the boundary.
part lookup_rules, lookup_steps

import ./blend { Chosen, all_corners }
import ./boundary { Boundary, Phase, critical_density }
import ./grid { Cell, CellId, Grid }
import ./units { Density, Point, Region, TablePressure, Temperature }

pub type TemperatureTolerance = Temperature where 0 <= it <= 1000

// How far a gauge may be off, either way.
pub data Tolerance { pressure: TablePressure, temperature: TemperatureTolerance }

fn Tolerance.around(self, point: Point) -> Region {
  claim every other: Point {
    result.holds(other)
      == ((other.pressure.units - point.pressure.units).abs() <= @pressure.units
        and (other.temperature.units - point.temperature.units).abs() <= @temperature.units)
  }

  Region {
    low: point.pressure - @pressure,
    high: point.pressure + @pressure,
    cold: point.temperature - @temperature,
    hot: point.temperature + @temperature,
  }
}

pub type Lookup {
  pub readonly grid: Grid,
  pub readonly boundary: Boundary,
  pub readonly tolerance: Tolerance,
}
  claim agree(@grid, @boundary)
  claim @boundary.covers(@grid.region())
  // The lookup doesn't need this. It's here to prove that no curve with a gap is ever used. On
  // Boundary, it would also narrow the real boundaries that `survives_gauge_error` covers.
  claim @boundary.has_no_gap()

// No entry that the curve calls gas has a liquid's density, nor the reverse.
pub spec fn agree(grid: Grid, curve: Boundary) -> Bool {
  every row in 0..grid.pressures.size {
    every column in 0..grid.temperatures.size {
      suits(
        grid.rows[row][column],
        curve.phase(Point(grid.pressures[row], grid.temperatures[column])),
      )
    }
  }
}

// 467.6 kg/m³ is carbon dioxide's critical density. It's repeated here to check the code's figure.
pub spec fn suits(density: Density, phase: Phase) -> Bool {
  not (phase is :liquid and density <= 467.6) and not (phase is :gas and density >= 467.6)
}

// The entry is on the other side of the curve from the reading, or right on it.
spec fn clashes(reading: Phase, entry: Phase) -> Bool {
  (reading, entry) is (:liquid, :gas) | (:gas, :liquid) | (_, :saturated)
}

// An entry whose density belongs on the other side of the curve.
pub data Misplaced { point: Point, phase: Phase, density: Density }

pub Misplaced is Shown {
  fn text(self) -> Text {
    "the curve makes {@point} {@phase.name}, but the table has {@density} kg/m³ there"
  }
}

// The curve alone decides an entry's phase. One that's too coarse, or in the wrong units, would
// pass a liquid's density off as a gas's, so it has to agree with the table.
pub fn Lookup.new(take grid: Grid, take curve: Boundary, tolerance: Tolerance) -> Lookup {
  proved require curve.covers(grid.region()) and curve.has_no_gap()

  claim succeeds == agree(old grid, old curve)
  claim if succeeds {
    result.grid == old grid and result.boundary == old curve and result.tolerance == tolerance
  }

  for row, pressure in grid.pressures {
    for column, temperature in grid.temperatures {
      point = Point(pressure, temperature)
      phase = curve.phase(point)
      density = grid.rows[row][column]
      if not phase.allows(density) { fail Misplaced { point, phase, density } }
    }
  }

  Lookup { grid, boundary: curve, tolerance }
}

// Why a reading in an untouched cell is doubtful, though it keeps the old result.
pub type Caution = near_curve | mixed_cell

pub type Outcome = converted(Cell, Density, Caution?) | uncertain(Cell) | outside

pub fn Lookup.convert(self, point: Point) -> Outcome {
  // Every reading gets an outcome, however wild its figures are.
  claim never panics
  claim (result is :outside) == not @grid.region().holds(point)

  // A density is always a blend of the chosen entries of the reading's own cell.
  claim if result is :converted(cell, density, _) {
    @grid.cell_at(point) == cell
      and @chosen_entries(cell, point) is some(chosen)
      and density == blend.blend(cell, point, chosen)
  }

  // A liquid reading never gets a gas's density, nor the reverse. The exception is an untouched
  // cell that reaches past the critical point, whose old result uses supercritical entries too.
  claim if result is :converted(cell, density, _) {
    suits(density, @boundary.phase(point))
      or (not @is_touched(cell) and any i in 0..4 { @corner_phase(cell, i) is :supercritical })
  }

  // There's no exception for a reading that has no caution.
  claim if result is :converted(_, density, none) { suits(density, @boundary.phase(point)) }

  // Such a density is never exactly 467.6 kg/m³, and it suits the phase of each entry that it uses.
  claim if result is :converted(_, density, none) { density != 467.6 }
  claim if result is :converted(cell, density, none)
      and @chosen_entries(cell, point) is some(chosen) {
    every i in 0..4 {
      if chosen[i] { suits(density, @corner_phase(cell, i)) }
    }
  }

  // Cells that the boundary doesn't touch give exactly the old result.
  claim if @grid.cell_at(point) is some(cell) and not @is_touched(cell) {
    result is :converted(_, density, _) and density.units == blend.old_result(cell, point)
  }

  claim (result is :uncertain(_))
    == (@grid.cell_at(point) is some(cell) and @is_touched(cell) and @is_too_close(point))
  claim if result is :uncertain(cell) { @grid.cell_at(point) == cell }

  cell = @grid.cell_at(point) else return :outside
  chosen = @chosen_entries(cell, point) else return :uncertain(cell)
  proof corners_suit(self, cell.id)
  :converted(cell, blend.blend(cell, point, chosen), @caution(cell, point))
}

pub fn Lookup.is_touched(self, cell: Cell) -> Bool { @boundary.touches(cell.region()) }

// This is only asked in a touched cell. A supercritical reading there is beside the critical point,
// where density changes fastest and the curve no longer says which entries are like it.
fn Lookup.is_too_close(self, point: Point) -> Bool {
  @is_near_curve(point) or @boundary.phase(point) is :supercritical
}

fn Lookup.is_near_curve(self, point: Point) -> Bool {
  possible = @tolerance.around(point)
  @boundary.touches(possible) or @boundary.could_continue_into(possible)
}

// A touched cell needs no caution, since its doubtful readings are uncertain.
fn Lookup.caution(self, cell: Cell, point: Point) -> Caution? {
  if @is_touched(cell) { return none }
  if @is_near_curve(point) { return :near_curve }
  if is_mixed(cell) { :mixed_cell } else { none }
}

// Just past the critical point, a cell can hold both light and dense entries without being touched.
fn is_mixed(cell: Cell) -> Bool {
  cell.densities.any(density => density <= critical_density)
    and cell.densities.any(density => density >= critical_density)
}

fn Lookup.corner_phase(self, cell: Cell, corner: Int) -> Phase {
  @boundary.phase(cell.corners()[corner].point())
}

// The entries that a reading's density comes from, or none if it's too close to call.
fn Lookup.chosen_entries(self, cell: Cell, point: Point) -> Chosen? {
  require cell.region().holds(point)

  claim (result is none) == (@is_touched(cell) and @is_too_close(point))
  claim if not @is_touched(cell) { result == all_corners }

  // Liquid and gas entries are never used together.
  claim if result is some(chosen) {
    not ((any i in 0..4 { chosen[i] and @corner_phase(cell, i) is :liquid })
      and (any i in 0..4 { chosen[i] and @corner_phase(cell, i) is :gas }))
  }

  // No entry is from the wrong side, or right on the curve.
  claim if result is some(chosen) {
    every i in 0..4 {
      if chosen[i] { not clashes(@boundary.phase(point), @corner_phase(cell, i)) }
    }
  }

  // A touched cell uses the entries of the reading's own phase, and any other uses all four.
  claim if result is some(chosen) {
    every i in 0..4 {
      chosen[i] == (not @is_touched(cell) or @corner_phase(cell, i) == @boundary.phase(point))
    }
  }

  // There's always an entry on the right side to use.
  claim if result is some(chosen) { blend.weights(cell, point, chosen).any(weight => weight > 0) }

  if not @is_touched(cell) {
    prove every a: Point, b: Point {
      if cell.region().holds(a) and cell.region().holds(b) {
        not clashes(@boundary.phase(a), @boundary.phase(b))
      }
    } by {
      boundary.untouched_is_unmixed(@boundary, cell.region(), a, b)
      boundary.untouched_is_unmixed(@boundary, cell.region(), b, a)
    }

    return all_corners
  }

  if @is_too_close(point) { return none }

  proof boundary.untouched_is_unmixed(@boundary, @tolerance.around(point), point, point)
  proof has_a_like_corner(self, cell, point)
  phase = @boundary.phase(point)
  var chosen: Chosen = [false; 4]
  for corner in 0..4 { chosen[corner] = @corner_phase(cell, corner) == phase }
  chosen
}
