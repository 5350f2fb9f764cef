// Adds up what the two lookups make of the readings, by day and by cell.
import time
import ./blend { all_corners }
import ./grid { CellId }
import ./lookup { Lookup, Outcome }
import ./reading { Reading }
import ./totals { Totals }
import ./units { Density, Point, Volume, mass }

pub type Comparison {
  pub readonly total: Totals = Totals {},
  pub readonly days: Map<time.Date, Totals> = Map(),
  pub readonly touched_cells: Map<CellId, Totals> = Map(),
}
  // The days' counts add up to the total's.
  claim @total.converted == @days.values().sum(day => day.converted)
  claim @total.uncertain == @days.values().sum(day => day.uncertain)
  claim @total.outside == @days.values().sum(day => day.outside)

  // So do their masses.
  claim @total.old_mass == @days.values().sum(day => day.old_mass)
  claim @total.new_mass == @days.values().sum(day => day.new_mass)

  // And so do the figures that were left out.
  claim @total.uncertain_volume == @days.values().sum(day => day.uncertain_volume)
  claim @total.uncertain_old_mass == @days.values().sum(day => day.uncertain_old_mass)
  claim @total.uncertain_low_mass == @days.values().sum(day => day.uncertain_low_mass)
  claim @total.uncertain_high_mass == @days.values().sum(day => day.uncertain_high_mass)
  claim @total.outside_volume == @days.values().sum(day => day.outside_volume)

  // And those of the cautions, which are a part of what was converted, in both tonnages.
  claim @total.near_curve == @days.values().sum(day => day.near_curve)
  claim @total.mixed_cell == @days.values().sum(day => day.mixed_cell)
  claim @total.cautioned_mass == @days.values().sum(day => day.cautioned_mass)
  claim includes_cautioned(@total)
  claim every _, day in @days { includes_cautioned(day) }

  // What the old lookup booked for uncertain readings is between their low and high figures.
  claim is_bracketed(@total)
  claim every _, day in @days { is_bracketed(day) }

  // The touched cells account for the whole change, and for every uncertain reading.
  claim @total.new_mass - @total.old_mass
    == @touched_cells.values().sum(cell => cell.new_mass - cell.old_mass)
  claim @total.uncertain == @touched_cells.values().sum(cell => cell.uncertain)

pub spec fn includes_cautioned(totals: Totals) -> Bool {
  totals.near_curve + totals.mixed_cell <= totals.converted
    and totals.cautioned_mass <= min(totals.old_mass, totals.new_mass)
}

pub spec fn is_bracketed(totals: Totals) -> Bool {
  0 <= totals.uncertain_low_mass <= totals.uncertain_old_mass <= totals.uncertain_high_mass
}

pub fn Comparison.new() -> Comparison {
  claim result.total == Totals {} and result.days.is_empty() and result.touched_cells.is_empty()

  Comparison {}
}

// `old_density` is the C lookup's answer for this reading.
pub fn Comparison.add(edit self, lookup: Lookup, reading: Reading, old_density: Density?) {
  // The reading is counted once, under the outcome that it had.
  spec kind = lookup.convert(reading.point())
  claim @total.converted == old @total.converted + Int(kind is :converted(_, _, _))
  claim @total.uncertain == old @total.uncertain + Int(kind is :uncertain(_))
  claim @total.outside == old @total.outside + Int(kind is :outside)

  // Its masses go to the total, to its own day, and to its own cell if that's touched.
  spec due = amounts_due(reading, kind)
  spec home = lookup.grid.cell_at(reading.point())
  claim growth(old @total, @total) == due
  claim @days.get(reading.date()) is some(day)
    and growth((old @days).get(reading.date()), day) == due
  claim if home is some(cell) and lookup.is_touched(cell) {
    @touched_cells.get(cell.id) is some(totals)
      and growth((old @touched_cells).get(cell.id), totals) == due
  }

  // No other day or cell changes.
  claim every date: time.Date {
    date == reading.date() or @days.get(date) == (old @days).get(date)
  }

  claim every id: CellId {
    (home is some(cell) and lookup.is_touched(cell) and id == cell.id)
      or @touched_cells.get(id) == (old @touched_cells).get(id)
  }

  outcome = lookup.convert(reading.point())

  // Nothing is proved about the C code itself, so this is checked for every reading.
  if old_density != by_old_formula(outcome, reading.point()) {
    panic("the old lookup's C code disagrees with its formula")
  }

  share = totals_for(reading.volume, outcome, old_density)
  prove is_bracketed(share)
  prove includes_cautioned(share)
  @total.add(share)
  @days.get_or_insert(reading.date(), Totals {}).add(share)
  if outcome is :converted(cell, _, _) | :uncertain(cell) and lookup.is_touched(cell) {
    @touched_cells.get_or_insert(cell.id, Totals {}).add(share)
  }
}

fn by_old_formula(outcome: Outcome, point: Point) -> Density? {
  match outcome {
    :converted(cell, _, _) | :uncertain(cell) => blend.blend(cell, point, all_corners)
    :outside => none
  }
}

fn totals_for(volume: Volume, outcome: Outcome, old_density: Density?) -> Totals {
  match (outcome, old_density) {
    (:converted(_, density, caution), some(before)) => Totals {
      converted: 1,
      old_mass: mass(volume, before),
      new_mass: mass(volume, density),
      near_curve: Int(caution is some(:near_curve)),
      mixed_cell: Int(caution is some(:mixed_cell)),
      cautioned_mass: if caution is none { 0 } else { mass(volume, density) },
    }
    (:uncertain(cell), some(before)) => {
      densities = cell.densities.sorted()
      Totals {
        uncertain: 1,
        uncertain_volume: volume.units,
        uncertain_old_mass: mass(volume, before),
        uncertain_low_mass: mass(volume, densities[0]),
        uncertain_high_mass: mass(volume, densities[3]),
      }
    }
    (:outside, none) => Totals { outside: 1, outside_volume: volume.units }
    else => panic("the two lookups were checked to agree about the table's edges")
  }
}

// The figures of a Totals, without its limits.
spec data Amounts {
  converted: Int = 0,
  old_mass: Int = 0,
  new_mass: Int = 0,
  near_curve: Int = 0,
  mixed_cell: Int = 0,
  cautioned_mass: Int = 0,
  uncertain: Int = 0,
  uncertain_volume: Int = 0,
  uncertain_old_mass: Int = 0,
  uncertain_low_mass: Int = 0,
  uncertain_high_mass: Int = 0,
  outside: Int = 0,
  outside_volume: Int = 0,
}

// What a reading should add. A liter at one gram per cubic meter is a milligram.
spec fn amounts_due(reading: Reading, outcome: Outcome) -> Amounts {
  liters = reading.volume.units
  match outcome {
    :converted(cell, density, caution) => Amounts {
      converted: 1,
      old_mass: liters * blend.old_result(cell, reading.point()),
      new_mass: liters * density.units,
      near_curve: if caution is some(:near_curve) { 1 } else { 0 },
      mixed_cell: if caution is some(:mixed_cell) { 1 } else { 0 },
      cautioned_mass: if caution is not none { liters * density.units } else { 0 },
    }
    :uncertain(cell) => {
      [a, b, c, d] = cell.densities
      Amounts {
        uncertain: 1,
        uncertain_volume: liters,
        uncertain_old_mass: liters * blend.old_result(cell, reading.point()),
        uncertain_low_mass: liters * min(min(a, b), min(c, d)).units,
        uncertain_high_mass: liters * max(max(a, b), max(c, d)).units,
      }
    }
    :outside => Amounts { outside: 1, outside_volume: liters }
  }
}

// A day or a cell that had no totals yet starts from zero.
spec fn growth(earlier: Totals?, after: Totals) -> Amounts {
  before = earlier else Totals {}
  Amounts {
    converted: after.converted - before.converted,
    old_mass: after.old_mass - before.old_mass,
    new_mass: after.new_mass - before.new_mass,
    near_curve: after.near_curve - before.near_curve,
    mixed_cell: after.mixed_cell - before.mixed_cell,
    cautioned_mass: after.cautioned_mass - before.cautioned_mass,
    uncertain: after.uncertain - before.uncertain,
    uncertain_volume: after.uncertain_volume - before.uncertain_volume,
    uncertain_old_mass: after.uncertain_old_mass - before.uncertain_old_mass,
    uncertain_low_mass: after.uncertain_low_mass - before.uncertain_low_mass,
    uncertain_high_mass: after.uncertain_high_mass - before.uncertain_high_mass,
    outside: after.outside - before.outside,
    outside_volume: after.outside_volume - before.outside_volume,
  }
}
