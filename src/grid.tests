import ./units { Pressure, Temperature, Thousandths }

// Three pressures by two temperatures, unevenly spaced and out of order.
const entries: List<Entry> = [
  Entry { pressure: 4000, temperature: 10, density: 5 },
  Entry { pressure: 1000, temperature: -5, density: 2 },
  Entry { pressure: 1500, temperature: 10, density: 3 },
  Entry { pressure: 1000, temperature: 10, density: 1 },
  Entry { pressure: 4000, temperature: -5, density: 6 },
  Entry { pressure: 1500, temperature: -5, density: 4 },
]

test "a point finds the four entries around it" {
  expect Grid(entries).cell_at(Point(1200, 0)) == Cell {
    id: CellId { row: 0, column: 0 },
    low: 1000,
    high: 1500,
    cold: -5,
    hot: 10,
    densities: [2, 1, 4, 3],
  }
}

test "a point on a line belongs to the higher cell, and the table includes its edges" {
  grid = Grid(entries)
  expect grid.cell_at(Point(1000, -5))?.id == CellId { row: 0, column: 0 }
  expect grid.cell_at(Point(1500, 0))?.id == CellId { row: 1, column: 0 }
  expect grid.cell_at(Point(4000, 10))?.id == CellId { row: 1, column: 0 }
}

test "a point just past an edge has no cell" {
  point = each(Point(999.9, 0), Point(4000.1, 0), Point(2000, -5.01), Point(2000, 10.01))
  expect Grid(entries).cell_at(point) is none
}

test "a table has to be a whole grid" {
  expect Grid([]) fails :too_small
  expect Grid([entries[1], entries[3]]) fails :too_small
  expect Grid(entries[1..]) fails GridProblem.missing(Point { pressure: 4000, temperature: 10 })
  expect Grid(entries + [entries[0]]) fails GridProblem.repeated(_)
}

// `a` is at least as compressed and as cold as `b`, and yet it's lighter.
fn is_too_light(a: Entry, b: Entry) -> Bool {
  a.pressure >= b.pressure and a.temperature <= b.temperature and a.density < b.density
}

test "a table is refused just when it's out of order, and two neighbors that show it are named" {
  // This is every table of three by two, or two by three, with three densities.
  (width, code) = (each(2, 3), each(0..729))
  table_entries = List.filled_by(6, at => Entry {
    pressure: Pressure.units(at / width),
    temperature: Temperature.units(at % width),
    density: Thousandths.units(code / 3.pow(at) % 3),
  })

  if table_entries.any(a => table_entries.any(b => is_too_light(a, b))) {
    expect Grid(table_entries) fails GridProblem.out_of_order(a, b)
      and table_entries.has(a)
      and table_entries.has(b)
      and (is_too_light(a, b) or is_too_light(b, a))
      and (a.pressure - b.pressure).units.abs() + (a.temperature - b.temperature).units.abs() == 1
  } else {
    expect Grid(table_entries) succeeds
  }
}
