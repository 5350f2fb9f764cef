// Three pressures by two temperatures, unevenly spaced and out of order.
const entries: List<Entry> = [
  Entry { pressure: 4000, temperature: 10, density: 5 },
  Entry { pressure: 1000, temperature: -5, density: 2 },
  Entry { pressure: 1500, temperature: 10, density: 3 },
  Entry { pressure: 1000, temperature: 10, density: 1 },
  Entry { pressure: 4000, temperature: -5, density: 6 },
  Entry { pressure: 1500, temperature: -5, density: 4 },
]

test "a point finds the four entries around it" {
  expect Grid(entries).cell_at(Point(1200, 0)) == Cell {
    id: CellId { row: 0, column: 0 },
    low: 1000,
    high: 1500,
    cold: -5,
    hot: 10,
    densities: [2, 1, 4, 3],
  }
}

test "a point on a line belongs to the higher cell, and the table includes its edges" {
  grid = Grid(entries)
  expect grid.cell_at(Point(1000, -5))?.id == CellId { row: 0, column: 0 }
  expect grid.cell_at(Point(1500, 0))?.id == CellId { row: 1, column: 0 }
  expect grid.cell_at(Point(4000, 10))?.id == CellId { row: 1, column: 0 }
}

test "a point just past an edge has no cell" {
  point = each(Point(999.9, 0), Point(4000.1, 0), Point(2000, -5.01), Point(2000, 10.01))
  expect Grid(entries).cell_at(point) is none
}

test "a table has to be a whole grid" {
  expect Grid([]) fails :too_small
  expect Grid([entries[1], entries[3]]) fails :too_small
  expect Grid(entries[1..]) fails GridProblem.missing(Point { pressure: 4000, temperature: 10 })
  expect Grid(entries + [entries[0]]) fails GridProblem.repeated(_)
}
