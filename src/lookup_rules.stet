// What README.md calls proved of the lookup, beyond the claims on its own functions. Nothing calls
// these proofs, so removing one would break no other, but would make README.md untrue.
part of lookup

// One of the table's cells is called touched exactly when the curve meets it.
pub proof fn touched_means_met(lookup: Lookup, id: CellId) {
  require id.row < lookup.grid.pressures.size - 1 and id.column < lookup.grid.temperatures.size - 1

  spec cell = lookup.grid.cell(id)
  claim lookup.is_touched(cell) == lookup.boundary.meets(cell.region())

  // No cell is colder than the table, and so none is colder than the curve.
  prove lookup.grid.temperatures[0] <= lookup.grid.temperatures[id.column + 1]
  boundary.touches_means_meets(lookup.boundary, cell.region())
}

// A reading in the table is too close to call exactly when errors within the tolerances could put
// it on the curve, or past an end where the boundary might go on, or when it's supercritical.
pub proof fn too_close_means_within_tolerance(lookup: Lookup, point: Point) {
  require lookup.grid.region().holds(point)

  spec possible = lookup.tolerance.around(point)
  claim lookup.is_too_close(point)
    == (lookup.boundary.might_meet(possible) or lookup.boundary.phase(point) is :supercritical)

  boundary.touches_means_meets(lookup.boundary, possible)
}

// A reading in an untouched cell gets the first caution that applies, and no other reading gets
// one.
pub proof fn cautions_are_exact(lookup: Lookup, point: Point) {
  spec is_near = lookup.boundary.might_meet(lookup.tolerance.around(point))
  claim if lookup.convert(point) is :converted(cell, _, caution) {
    (caution is some(:near_curve)) == (not lookup.is_touched(cell) and is_near)
      and (caution is some(:mixed_cell))
        == (not lookup.is_touched(cell) and not is_near and spans_critical_density(cell))
  }

  if lookup.grid.region().holds(point) {
    boundary.touches_means_meets(lookup.boundary, lookup.tolerance.around(point))
  }
}

spec fn spans_critical_density(cell: Cell) -> Bool {
  [a, b, c, d] = cell.densities
  min(min(a, b), min(c, d)) <= 467.6 <= max(max(a, b), max(c, d))
}

// If a reading is converted without `near_curve`, no error within the tolerances could have put it
// on the wrong side, however the real boundary goes on past the ends of the curve that was given.
pub proof fn survives_gauge_error(
  lookup: Lookup,
  real: Boundary,
  skipped: Int,
  measured: Point,
  actual: Point,
) {
  require real.extends(lookup.boundary, skipped)
  require (actual.pressure - measured.pressure).abs() <= lookup.tolerance.pressure
  require (actual.temperature - measured.temperature).abs() <= lookup.tolerance.temperature

  claim if lookup.convert(measured) is :converted(_, _, caution)
      and caution is not some(:near_curve) {
    not clashes(lookup.boundary.phase(measured), real.phase(actual))
  }

  if lookup.grid.region().holds(measured) and not lookup.is_near_curve(measured) {
    possible = lookup.tolerance.around(measured)
    boundary.untouched_is_unmixed(lookup.boundary, possible, measured, actual)
    boundary.untouched_is_unmixed(lookup.boundary, possible, actual, measured)
    boundary.extending_keeps_phase(lookup.boundary, real, skipped, possible, actual)
  }
}

// Whether an entry of this phase has any weight in a reading's density. The reading's own phase
// doesn't settle that, since a supercritical one's cell may have liquid entries or gas ones.
// booking_rules.stet uses it to say that no line joins liquid and gas entries.
pub spec fn Lookup.draws_on(self, point: Point, phase: Phase) -> Bool {
  // A liquid or a gas that's converted always draws on entries of its own phase.
  claim if @convert(point) is :converted(_, _, _)
      and phase is :liquid | :gas
      and @boundary.phase(point) == phase {
    result
  } by {
    // One of the cell's entries is of the reading's phase, and has some weight.
    if @convert(point) is :converted(cell, _, _) { has_a_like_corner(self, cell, point) }
  }

  claim if result and @convert(point) is :converted(_, density, none) { suits(density, phase) }

  @convert(point) is :converted(cell, _, _)
    and @chosen_entries(cell, point) is some(chosen)
    and any i in 0..4 {
      @corner_phase(cell, i) == phase and blend.weights(cell, point, chosen)[i] > 0
    }
}
