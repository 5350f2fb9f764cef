// What a set of readings adds up to.
import ./units { Liters, Milligrams }

pub data Totals {
  converted: Size = 0,
  old_mass: Milligrams = 0,  // Both masses are of the converted readings alone.
  new_mass: Milligrams = 0,

  // The readings with a caution are among the converted ones, and in both of their masses.
  near_curve: Size = 0,
  mixed_cell: Size = 0,
  cautioned_mass: Milligrams = 0,

  uncertain: Size = 0,
  uncertain_volume: Liters = 0,
  uncertain_old_mass: Milligrams = 0,
  uncertain_low_mass: Milligrams = 0,   // at the lightest entry of each reading's cell
  uncertain_high_mass: Milligrams = 0,  // at the densest

  outside: Size = 0,
  outside_volume: Liters = 0,
}

pub fn Totals.readings(self) -> Int { @converted + @uncertain + @outside }

pub fn Totals.change(self) -> Milligrams { @new_mass - @old_mass }

pub fn Totals.add(edit self, other: Totals) {
  @converted += other.converted
  @old_mass += other.old_mass
  @new_mass += other.new_mass
  @near_curve += other.near_curve
  @mixed_cell += other.mixed_cell
  @cautioned_mass += other.cautioned_mass
  @uncertain += other.uncertain
  @uncertain_volume += other.uncertain_volume
  @uncertain_old_mass += other.uncertain_old_mass
  @uncertain_low_mass += other.uncertain_low_mass
  @uncertain_high_mass += other.uncertain_high_mass
  @outside += other.outside
  @outside_volume += other.outside_volume
}
