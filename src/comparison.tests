import sim
import tasks
import ./fixtures { small_lookup }
import ./old_lookup { OldTable }
import ./units { Pressure, Temperature, Thousandths }

fn june(day: Int) -> time.Date { time.Date { year: 2026, month: 6, day } }

fn reading_on(day: Int, pressure: Pressure, temperature: Temperature, volume: Volume) -> Reading {
  Reading { time: time.Timestamp.of(june(day).start_of_day()), pressure, temperature, volume }
}

fn compare(readings: [Reading]) -> Comparison {
  lookup = small_lookup()
  old_table = OldTable(lookup.grid)
  var comparison = Comparison()
  for reading in readings {
    comparison.add(lookup, reading, old_table.density_at(reading.point()))
  }

  comparison
}

test "each reading goes to its own day, and only touched cells are kept" {
  untouched = reading_on(2, 5500, 5, 1)
  liquid = reading_on(1, 5500, 15, 1)
  uncertain = reading_on(1, 5150, 15, 1)
  outside = reading_on(2, 100, 15, 3)
  comparison = compare([untouched, liquid, uncertain, outside, uncertain, liquid, outside])

  first_day = Totals {
    converted: 2,
    old_mass: 2 * 665_000_000,
    new_mass: 2 * 840_000_000,
    uncertain: 2,
    uncertain_volume: 2000,
    uncertain_old_mass: 2 * 549_500_000,
    uncertain_low_mass: 2 * 140_000_000,
    uncertain_high_mass: 2 * 880_000_000,
  }

  second_day = Totals {
    converted: 1,
    old_mass: 902_500_000,
    new_mass: 902_500_000,
    outside: 2,
    outside_volume: 6000,
  }

  expect comparison.days == Map.of_pairs([(june(1), first_day), (june(2), second_day)])
  expect comparison.touched_cells == Map.of_pairs([(CellId { row: 1, column: 1 }, first_day)])
}

test "the largest volumes add up exactly" {
  huge = reading_on(1, 5500, 5, Thousandths.units(Int.max_value()))
  expect compare([huge, huge]).total.new_mass == i128(Int.max_value()) * 902_500 * 2
}

test "a wrong answer from the C code stops the comparison, wherever the reading is" {
  sim.allow_panics(1)
  (reading, nearly_right) = each(
    (reading_on(1, 5500, 5, 1), Thousandths.units(902_501)),   // untouched
    (reading_on(1, 5500, 15, 1), Thousandths.units(665_001)),  // converted, in a touched cell
    (reading_on(1, 5150, 15, 1), Thousandths.units(549_499)),  // uncertain
  )
  wrong: Density? = if each(true, false) { nearly_right } else { none }
  expect_stops(reading, wrong)
}

test "a density from the C code for a reading outside the table stops the comparison" {
  sim.allow_panics(1)
  expect_stops(reading_on(1, 3999.9, 0, 1), 920)
}

fn expect_stops(reading: Reading, old_density: Density?) {
  expect tasks.isolated(() => {
    var comparison = Comparison()
    comparison.add(small_lookup(), reading, old_density)
  }) fails tasks.StopReport { .. }
}
