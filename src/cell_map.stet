// Shows which of the table's cells the differences come from.
import ./comparison { Comparison }
import ./figures { ReportRow, signed_tonnes, tonnes }
import ./grid { CellId, Grid }
import ./lookup { Lookup }

pub fn report(lookup: Lookup, comparison: Comparison) -> Text {
  ranked = responsible_cells(comparison)
  if ranked.is_empty() { return "No cell makes a difference.\n" }
  "{ranking(lookup.grid, comparison, ranked)}\n{draw(lookup, ranked)}"
}

// The touched cells that had readings, with the largest change first. One whose change comes to 0
// is still listed, since it may have added to one day what it took from another.
fn responsible_cells(comparison: Comparison) -> List<CellId> {
  claim is_permutation(result, comparison.touched_cells.keys())
  claim result.sum(id => change_in(comparison, id))
    == comparison.total.new_mass - comparison.total.old_mass
  claim every i in 1..result.size {
    change_in(comparison, result[i - 1]).abs() >= change_in(comparison, result[i]).abs()
  }

  cells = comparison.touched_cells
  cells.keys().sorted_by(id => (-cells[id].change().abs(), id.row, id.column))
}

spec fn change_in(comparison: Comparison, id: CellId) -> Int {
  cell = comparison.touched_cells.get(id) else return 0
  cell.new_mass - cell.old_mass
}

fn ranking(grid: Grid, comparison: Comparison, ranked: [CellId]) -> Text {
  var rows: List<ReportRow> = [
    ("Cell", ["kPa", "°C", "Converted", "Uncertain", "Old t", "New t", "Change t"]),
  ]
  for rank, id in ranked {
    cell = comparison.touched_cells[id]
    rows.push(
      (
        label(rank),
        [
          span(grid.pressures, id.row),
          span(grid.temperatures, id.column),
          "{cell.converted}",
          "{cell.uncertain}",
          tonnes(cell.old_mass),
          tonnes(cell.new_mass),
          signed_tonnes(cell.change()),
        ],
      )
    )
  }

  "Cells responsible, with the largest change first\n{figures.tabulate(rows)}"
}

// Draws just the rows and columns that the boundary passes through.
fn draw(lookup: Lookup, ranked: [CellId]) -> Text {
  grid = lookup.grid
  var marks = Map<CellId, Text>()
  for row in 0..grid.pressures.size - 1 {
    for column in 0..grid.temperatures.size - 1 {
      id = CellId { row, column }
      if lookup.is_touched(grid.cell(id)) { marks[id] = "/" }
    }
  }

  for rank, id in ranked { marks[id] = label(rank) }

  rows = Set.of(marks.map((id, _) => id.row)).keys().sorted()
  columns = Set.of(marks.map((id, _) => id.column)).keys().sorted()
  var lines: List<ReportRow> = [
    ("kPa \\ °C", columns.map(column => span(grid.temperatures, column))),
  ]
  for row in reverse rows {
    line: List<Text> = columns.map(column => marks.get(CellId { row, column }) else ".")
    lines.push((span(grid.pressures, row), line))
  }

  "Map of the table along the boundary, with liquid above and gas below\n"
    + figures.tabulate(lines)
    + "#N is listed above, / is touched by the boundary but had no readings, and . is untouched.\n"
}

fn label(rank: Int) -> Text { "#{rank + 1}" }

fn span<T: Shown>(axis: [T], index: Int) -> Text {
  axis[index..index + 2].map(line => "{line}".without_trailing_zeros()).join("..")
}
