// Steps that the lookup's claims are proved by. They promise nothing themselves, and may be
// changed or dropped so long as those claims still pass.
part of lookup

// What a Lookup claims of every entry holds of one cell's four.
proof fn corners_suit(lookup: Lookup, id: CellId) {
  require id.row < lookup.grid.pressures.size - 1 and id.column < lookup.grid.temperatures.size - 1

  spec cell = lookup.grid.cell(id)
  claim every i in 0..4 { suits(cell.densities[i], lookup.corner_phase(cell, i)) }
}

// Of the corners that have any weight, the one farthest toward liquid is liquid if the point is,
// and likewise for gas.
proof fn has_a_like_corner(lookup: Lookup, cell: Cell, point: Point) {
  require cell.region().holds(point) and lookup.boundary.phase(point) is :liquid | :gas

  claim any i in 0..4 {
    lookup.corner_phase(cell, i) == lookup.boundary.phase(point)
      and blend.weights(cell, point, all_corners)[i] > 0
  }

  if lookup.boundary.phase(point) is :liquid {
    row = if point.pressure == cell.low { 0 } else { 1 }
    column = if point.temperature == cell.hot { 1 } else { 0 }
    boundary.stays_above(lookup.boundary, point, cell.corners()[2 * row + column].point())
  } else {
    row = if point.pressure == cell.high { 1 } else { 0 }
    column = if point.temperature == cell.cold { 0 } else { 1 }
    boundary.stays_above(lookup.boundary, cell.corners()[2 * row + column].point(), point)
  }
}
