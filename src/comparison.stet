// Adds up what the two lookups make of the readings, by day and by cell.
import time
import ./blend { all_corners }
import ./grid { CellId }
import ./lookup { Lookup, Outcome }
import ./reading { Reading }
import ./totals { Totals }
import ./units { Density, Point, Volume, mass }

pub type Comparison {
  pub readonly total: Totals = Totals {},
  pub readonly days: Map<time.Date, Totals> = Map(),
  pub readonly touched_cells: Map<CellId, Totals> = Map(),
}
  // The days' counts add up to the total's.
  claim @total.converted == @days.values().sum(day => day.converted)
  claim @total.uncertain == @days.values().sum(day => day.uncertain)
  claim @total.outside == @days.values().sum(day => day.outside)

  // So do their masses.
  claim @total.old_mass == @days.values().sum(day => day.old_mass)
  claim @total.new_mass == @days.values().sum(day => day.new_mass)

  // The touched cells account for the whole change, and for every uncertain reading.
  claim @total.new_mass - @total.old_mass
    == @touched_cells.values().sum(cell => cell.new_mass - cell.old_mass)
  claim @total.uncertain == @touched_cells.values().sum(cell => cell.uncertain)

pub fn Comparison.new() -> Comparison { Comparison {} }

// `old_density` is the C lookup's answer for this reading.
pub fn Comparison.add(edit self, lookup: Lookup, reading: Reading, old_density: Density?) {
  // The reading is counted once, under the outcome that it had.
  spec kind = lookup.convert(reading.point())
  claim @total.converted == old @total.converted + Int(kind is :converted(_, _))
  claim @total.uncertain == old @total.uncertain + Int(kind is :uncertain(_))
  claim @total.outside == old @total.outside + Int(kind is :outside)
  claim every date: time.Date {
    date == reading.date() or @days.get(date) == (old @days).get(date)
  }

  outcome = lookup.convert(reading.point())

  // Nothing is proved about the C code itself, so this is checked for every reading.
  if old_density != by_old_formula(outcome, reading.point()) {
    panic("the old lookup's C code disagrees with its formula")
  }

  share = totals_for(reading.volume, outcome, old_density)
  @total.add(share)
  @days.get_or_insert(reading.date(), Totals {}).add(share)
  if outcome is :converted(cell, _) | :uncertain(cell) and lookup.is_touched(cell) {
    @touched_cells.get_or_insert(cell.id, Totals {}).add(share)
  }
}

fn by_old_formula(outcome: Outcome, point: Point) -> Density? {
  match outcome {
    :converted(cell, _) | :uncertain(cell) => blend.blend(cell, point, all_corners)
    :outside => none
  }
}

fn totals_for(volume: Volume, outcome: Outcome, old_density: Density?) -> Totals {
  match (outcome, old_density) {
    (:converted(_, density), some(before)) => Totals {
      converted: 1,
      old_mass: mass(volume, before),
      new_mass: mass(volume, density),
    }
    (:uncertain(cell), some(before)) => {
      densities = cell.densities.sorted()
      Totals {
        uncertain: 1,
        uncertain_volume: volume.units,
        uncertain_old_mass: mass(volume, before),
        uncertain_low_mass: mass(volume, densities[0]),
        uncertain_high_mass: mass(volume, densities[3]),
      }
    }
    (:outside, none) => Totals { outside: 1, outside_volume: volume.units }
    else => panic("the two lookups were checked to agree about the table's edges")
  }
}
