import ./grid { CellId }

const cell = Cell {
  id: CellId { row: 0, column: 0 },
  low: 5000,
  high: 6000,
  cold: 10,
  hot: 20,
  densities: [160, 140, 840, 780.002],
}

test "all four corners blend as they did in the old lookup" {
  expect blend(cell, Point(5500, 15), all_corners) == 480.001
  expect blend(cell, Point(6000, 10), all_corners) == 840
}

test "the chosen corners share out the weight of the others" {
  point = Point(5750, 12.5)  // The four weights are in the ratio 3 : 1 : 9 : 3.
  expect blend(cell, point, [true, true, false, false]) == 155
  expect blend(cell, point, [false, false, true, false]) == 840
  expect blend(cell, point, [true, true, true, false]) == 629.231
}
