// These tests call the real C code.
import ./grid { Entry }

test "the old lookup blends liquid with gas" {
  old_table = OldTable(Grid([
    Entry { pressure: 5000, temperature: 15, density: 160 },
    Entry { pressure: 5000, temperature: 20, density: 140 },
    Entry { pressure: 6000, temperature: 15, density: 840 },
    Entry { pressure: 6000, temperature: 20, density: 780.002 },
  ]))
  expect old_table.density_at(Point(5000, 20)) == 140
  expect old_table.density_at(Point(5500, 17.5)) == 480.001  // A half rounds up.
  expect old_table.density_at(Point(6000.1, 20)) is none

  // This would be 5000 kPa if it were cut down to 32 bits.
  expect old_table.density_at(Point(429_501_729.6, 20)) is none
}

test "the largest cell doesn't overflow" {
  old_table = OldTable(Grid([
    Entry { pressure: 0, temperature: -273.15, density: 0 },
    Entry { pressure: 0, temperature: 1000, density: 0 },
    Entry { pressure: 1_000_000, temperature: -273.15, density: 2000 },
    Entry { pressure: 1_000_000, temperature: 1000, density: 2000 },
  ]))
  expect old_table.density_at(Point(1_000_000, 1000)) == 2000
  expect old_table.density_at(Point(750_000, 0)) == 1500
}
