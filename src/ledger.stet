// Adds up the bookings by day. The ledger holds the figures that are printed, already rounded, so
// that its sums are the ones an auditor would get.
part ledger_rules

import ./booking { Booking, Method, Reach, book }
import ./calendar { Calendar, Day }
import ./lookup { Lookup }
import ./reading { Reading }
import ./series { FileRow, Series, are_in_time_order }
import ./units { Kilograms, Liters, Milligrams }

// The figures for one day, or for all of them.
pub data Tally {
  measured: Int = 0,
  estimated: Int = 0,
  unbooked: Int = 0,
  repeats: Int = 0,
  cautioned: Int = 0,  // These are among the measured readings.
  missing: Int = 0,
  measured_mass: Kilograms = 0,
  estimated_mass: Kilograms = 0,
  unbooked_volume: Liters = 0,
}

pub fn Tally.booked_mass(self) -> Kilograms {
  claim result == @measured_mass + @estimated_mass

  @measured_mass + @estimated_mass
}

// `days` has a tally for `first_day`, and for each day after it up to the last.
pub type Ledger { pub readonly first_day: Day, pub readonly days: List<Tally> }

pub fn ledger_for(
  lookup: Lookup,
  series: Series,
  reach: Reach,
  method: Method,
  calendar: Calendar,
) -> Ledger {
  Ledger(calendar, book(lookup, series, reach, method), series.repeats)
}

fn Ledger.new(calendar: Calendar, bookings: [Booking], repeats: [Reading]) -> Ledger {
  proved require are_in_time_order(bookings.map(booking => booking.reading))

  // The days run from the earliest reading's to the latest's.
  claim result.days.is_empty() == bookings.is_empty()
  claim if not bookings.is_empty() {
    result.first_day == calendar.day(bookings[0].reading.time)
      and result.first_day + result.days.size - 1
        == calendar.day(bookings[bookings.size - 1].reading.time)
  }

  claim every booking in bookings {
    0 <= calendar.day(booking.reading.time) - result.first_day < result.days.size
  }

  // Each tally is made from its own day's bookings and repeats.
  claim every offset, tally in result.days {
    day = result.first_day + offset
    tally == Tally {
      ..tally_for(calendar, bookings.filter(booking => calendar.day(booking.reading.time) == day)),
      repeats: repeats.count(reading => calendar.day(reading.time) == day),
    }
  }

  // No day's sums overflowed, which a proof that compares two ledgers has to know.
  claim every offset in 0..result.days.size {
    day = result.first_day + offset
    tally_for(
      calendar,
      bookings.filter(booking => calendar.day(booking.reading.time) == day),
    ) returns _
  }

  // Each booking is counted once, on its own day.
  claim every offset, tally in result.days {
    tally.measured + tally.estimated + tally.unbooked
      == bookings.count(booking => calendar.day(booking.reading.time) == result.first_day + offset)
  }

  if bookings.is_empty() { return Ledger { first_day: 0, days: [] } }

  first_day = calendar.day(bookings[0].reading.time)
  last_day = calendar.day(bookings[bookings.size - 1].reading.time)
  bookings_by_day = bookings.group_by(booking => calendar.day(booking.reading.time))
  repeats_by_day = repeats.group_by(reading => calendar.day(reading.time))
  days = List.filled_by(last_day - first_day + 1, offset => {
    day = first_day + offset
    Tally {
      ..tally_for(calendar, bookings_by_day.get(day) else []),
      repeats: repeats_by_day.get(day)?.size else 0,
    }
  })

  Ledger { first_day, days }
}

pub fn Ledger.total(self) -> Tally {
  claim result.measured == @days.sum(day => day.measured)
  claim result.estimated == @days.sum(day => day.estimated)
  claim result.unbooked == @days.sum(day => day.unbooked)
  claim result.repeats == @days.sum(day => day.repeats)
  claim result.cautioned == @days.sum(day => day.cautioned)
  claim result.missing == @days.sum(day => day.missing)
  claim result.measured_mass == @days.sum(day => day.measured_mass)
  claim result.estimated_mass == @days.sum(day => day.estimated_mass)
  claim result.unbooked_volume == @days.sum(day => day.unbooked_volume)

  // The booked tonnes add up down their column, as well as across the total.
  claim result.booked_mass() == @days.sum(day => day.measured_mass + day.estimated_mass)

  Tally {
    measured: @days.sum(day => day.measured),
    estimated: @days.sum(day => day.estimated),
    unbooked: @days.sum(day => day.unbooked),
    repeats: @days.sum(day => day.repeats),
    cautioned: @days.sum(day => day.cautioned),
    missing: @days.sum(day => day.missing),
    measured_mass: @days.sum(day => day.measured_mass),
    estimated_mass: @days.sum(day => day.estimated_mass),
    unbooked_volume: @days.sum(day => day.unbooked_volume),
  }
}

fn tally_for(calendar: Calendar, bookings: [Booking]) -> Tally {
  claim result.measured == bookings.count(booking => booking.status is :measured(_, _))
  claim result.estimated == bookings.count(booking => booking.status is :estimated(_, _))
  claim result.unbooked == bookings.count(booking => booking.status is :unbooked)
  claim result.measured + result.estimated + result.unbooked == bookings.size
  claim result.missing == empty_slots(calendar, bookings)
  claim result.cautioned == bookings.count(booking => booking.status is :measured(_, some(_)))
  claim is_rounded(result.measured_mass, bookings.sum(booking => {
    if booking.status is :measured(density, _) {
      booking.reading.volume.units * density.units
    } else {
      0
    }
  }))

  claim is_rounded(result.estimated_mass, bookings.sum(booking => {
    if booking.status is :estimated(density, _) {
      booking.reading.volume.units * density.units
    } else {
      0
    }
  }))

  claim result.unbooked_volume == bookings.sum(booking => {
    if booking.status is :unbooked { booking.reading.volume.units } else { 0 }
  })

  measured = bookings.filter(booking => booking.status is :measured(_, _))
  estimated = bookings.filter(booking => booking.status is :estimated(_, _))
  unbooked = bookings.filter(booking => booking.status is :unbooked)
  Tally {
    measured: measured.size,
    estimated: estimated.size,
    unbooked: unbooked.size,
    cautioned: bookings.count(booking => booking.status is :measured(_, some(_))),
    missing: empty_slots(calendar, bookings),
    measured_mass: rounded(measured.sum(booking => booking.mass())),
    estimated_mass: rounded(estimated.sum(booking => booking.mass())),
    unbooked_volume: unbooked.sum(booking => Liters(booking.reading.volume.units)),
  }
}

fn empty_slots(calendar: Calendar, bookings: [Booking]) -> Int {
  spec slots = range_list(0, calendar.slots_per_day())
  claim result
    == slots.count(slot => not bookings.any(booking => calendar.slot(booking.reading.time) == slot))

  var filled = Set<Int>()
  for at, booking in bookings {
    invariant slots.count(slot => not filled.has(slot)) == slots.size - filled.size
    invariant every slot in slots {
      filled.has(slot) == bookings[..at].any(done => calendar.slot(done.reading.time) == slot)
    }

    spec before = filled
    own_slot = calendar.slot(booking.reading.time)
    filled.add(own_slot)
    proof count_differs_at(
      slots,
      own_slot,
      slot => not before.has(slot),
      slot => not filled.has(slot),
    )
  }

  calendar.slots_per_day() - filled.size
}

// To the nearest kilogram, with halves going up.
spec fn is_rounded(kilograms: Int, milligrams: Int) -> Bool {
  -500_000 <= milligrams - kilograms * 1_000_000 < 500_000
}

fn rounded(mass: Milligrams) -> Kilograms { (mass + 500_000) / 1_000_000 }
