// Adds up the bookings by day. The ledger holds the figures that are printed, already rounded, so
// that its sums are the ones an auditor would get.
import ./booking { Booking }
import ./calendar { Calendar, Day }
import ./reading { Reading }
import ./units { Kilograms, Liters, Milligrams }

pub data Line {
  measured: Int = 0,
  estimated: Int = 0,
  unbooked: Int = 0,
  repeats: Int = 0,
  cautioned: Int = 0,  // These are among the measured readings.
  missing: Int = 0,
  measured_mass: Kilograms = 0,
  estimated_mass: Kilograms = 0,
  unbooked_volume: Liters = 0,
}

pub fn Line.booked_mass(self) -> Kilograms { @measured_mass + @estimated_mass }

// `days` has a line for `first_day`, and for each day after it up to the last.
pub type Ledger { pub readonly first_day: Day, pub readonly days: List<Line> }

// The bookings are in time order.
pub fn Ledger.new(calendar: Calendar, bookings: [Booking], repeats: [Reading]) -> Ledger {
  if bookings.is_empty() { return Ledger { first_day: 0, days: [] } }

  first_day = calendar.day(bookings[0].reading.time)
  last_day = calendar.day(bookings[bookings.size - 1].reading.time)
  bookings_by_day = bookings.group_by(booking => calendar.day(booking.reading.time))
  repeats_by_day = repeats.group_by(reading => calendar.day(reading.time))
  days = List.filled_by(last_day - first_day + 1, offset => {
    day = first_day + offset
    line_for(calendar, bookings_by_day.get(day) else [], repeats_by_day.get(day)?.size else 0)
  })

  Ledger { first_day, days }
}

pub fn Ledger.total(self) -> Line {
  Line {
    measured: @days.sum(day => day.measured),
    estimated: @days.sum(day => day.estimated),
    unbooked: @days.sum(day => day.unbooked),
    repeats: @days.sum(day => day.repeats),
    cautioned: @days.sum(day => day.cautioned),
    missing: @days.sum(day => day.missing),
    measured_mass: @days.sum(day => day.measured_mass),
    estimated_mass: @days.sum(day => day.estimated_mass),
    unbooked_volume: @days.sum(day => day.unbooked_volume),
  }
}

fn line_for(calendar: Calendar, bookings: [Booking], repeats: Int) -> Line {
  measured = bookings.filter(booking => booking.status is :measured(_, _))
  estimated = bookings.filter(booking => booking.status is :estimated(_))
  unbooked = bookings.filter(booking => booking.status is :unbooked)
  filled_slots = Set.of(bookings.map(booking => calendar.slot(booking.reading.time)))
  Line {
    measured: measured.size,
    estimated: estimated.size,
    unbooked: unbooked.size,
    repeats,
    cautioned: bookings.count(booking => booking.status is :measured(_, some(_))),
    missing: calendar.slots_per_day() - filled_slots.size,
    measured_mass: rounded(measured.sum(booking => booking.mass())),
    estimated_mass: rounded(estimated.sum(booking => booking.mass())),
    unbooked_volume: unbooked.sum(booking => Liters(booking.reading.volume.units)),
  }
}

fn rounded(mass: Milligrams) -> Kilograms { (mass + 500_000) / 1_000_000 }
