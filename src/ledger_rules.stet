// What holds of the whole ledger, from the rows that were read to the figures that are printed.
// README.md relies on the public proofs, which come first. The steps toward them are at the end.
part of ledger

pub proof fn every_row_is_counted_once(
  lookup: Lookup,
  rows: List<FileRow>,
  reach: Reach,
  method: Method,
  calendar: Calendar,
) {
  claim if Series(rows) returns series {
    total = ledger_for(lookup, series, reach, method, calendar).total()
    total.measured + total.estimated + total.unbooked + total.repeats == rows.size
  }

  if Series(rows) returns series {
    bookings = book(lookup, series, reach, method)
    ledger = ledger_for(lookup, series, reach, method, calendar)
    days_add_up(
      bookings,
      booking => calendar.day(booking.reading.time),
      ledger.first_day,
      ledger.days,
      tally => tally.measured + tally.estimated + tally.unbooked,
    )
    days_add_up(
      series.repeats,
      reading => calendar.day(reading.time),
      ledger.first_day,
      ledger.days,
      tally => tally.repeats,
    )
    prove ledger.days.sum(tally => tally.measured + tally.estimated + tally.unbooked)
      == series.readings.size
    prove every repeat in series.repeats {
      0 <= calendar.day(repeat.time) - ledger.first_day < ledger.days.size
    }

    prove ledger.days.sum(tally => tally.measured + tally.estimated + tally.unbooked)
      == ledger.total().measured + ledger.total().estimated + ledger.total().unbooked
  }
}

// The rows' line numbers may differ too.
pub proof fn order_is_ignored(
  lookup: Lookup,
  a: List<FileRow>,
  b: List<FileRow>,
  reach: Reach,
  method: Method,
  calendar: Calendar,
) {
  require is_permutation(a.map(row => row.reading), b.map(row => row.reading))

  claim if Series(a) returns first and Series(b) returns second {
    ledger_for(lookup, first, reach, method, calendar)
      == ledger_for(lookup, second, reach, method, calendar)
  }

  if Series(a) returns first and Series(b) returns second {
    same_readings(a, b)
    prove is_permutation(first.repeats, second.repeats)
  }
}

pub proof fn repeating_changes_only_repeats(
  lookup: Lookup,
  a: List<FileRow>,
  b: List<FileRow>,
  reach: Reach,
  method: Method,
  calendar: Calendar,
) {
  require have_same_readings(a, b)

  claim if Series(a) returns first and Series(b) returns second {
    one = ledger_for(lookup, first, reach, method, calendar)
    other = ledger_for(lookup, second, reach, method, calendar)
    one.first_day == other.first_day
      and one.days.size == other.days.size
      and every offset, tally in one.days {
        other.days[offset] == Tally { ..tally, repeats: other.days[offset].repeats }
      }
  }

  same_readings(a, b)
}

// Nor does either change whether the rows are refused.
pub proof fn refusal_is_the_same(a: List<FileRow>, b: List<FileRow>) {
  require have_same_readings(a, b)

  claim (Series(a) succeeds) == (Series(b) succeeds)
}

// Each may be there any number of times, and in any order.
pub spec fn have_same_readings(a: [FileRow], b: [FileRow]) -> Bool {
  (every row in a { b.any(other => other.reading == row.reading) })
    and every row in b { a.any(other => other.reading == row.reading) }
}

// `booked_t` follows from the estimated mass.
pub proof fn method_changes_only_estimated_mass(
  lookup: Lookup,
  series: Series,
  reach: Reach,
  calendar: Calendar,
) {
  claim if ledger_for(lookup, series, reach, :lighter, calendar) returns one
      and ledger_for(lookup, series, reach, :line, calendar) returns other {
    differ_only_in_estimated_mass(one, other)
      and other.total() == Tally { ..one.total(), estimated_mass: other.total().estimated_mass }
  }

  if ledger_for(lookup, series, reach, :lighter, calendar) returns one
      and ledger_for(lookup, series, reach, :line, calendar) returns other {
    a = book(lookup, series, reach, :lighter)
    b = book(lookup, series, reach, :line)
    estimates_change_only_their_mass(calendar, a, b, series.repeats)
    prove differ_only_in_estimated_mass(one, other)
  }
}

pub spec fn differ_only_in_estimated_mass(one: Ledger, other: Ledger) -> Bool {
  one.first_day == other.first_day
    and one.days.size == other.days.size
    and every offset, tally in one.days {
      other.days[offset] == Tally { ..tally, estimated_mass: other.days[offset].estimated_mass }
    }
}

// The rest are only steps, and may be changed or dropped so long as the proofs above still pass.

// They're for the same readings, and the same ones are estimated.
spec fn differ_only_in_estimates(a: [Booking], b: [Booking]) -> Bool {
  a.size == b.size and every i in 0..a.size {
    a[i].reading == b[i].reading
      and (a[i].status == b[i].status
        or (a[i].status, b[i].status) is (:estimated(_, _), :estimated(_, _)))
  }
}

proof fn estimates_change_only_their_mass(
  calendar: Calendar,
  a: [Booking],
  b: [Booking],
  repeats: [Reading],
) {
  require differ_only_in_estimates(a, b)
  require are_in_time_order(a.map(booking => booking.reading))
    and are_in_time_order(b.map(booking => booking.reading))

  claim if Ledger(calendar, a, repeats) returns one and Ledger(calendar, b, repeats) returns other {
    differ_only_in_estimated_mass(one, other)
  }

  if Ledger(calendar, a, repeats) returns one and Ledger(calendar, b, repeats) returns other {
    prove every offset, tally in one.days {
      other.days[offset] == Tally { ..tally, estimated_mass: other.days[offset].estimated_mass }
    } by {
      day = one.first_day + offset
      of_a = a.filter(booking => calendar.day(booking.reading.time) == day)
      of_b = b.filter(booking => calendar.day(booking.reading.time) == day)
      days_differ_only_in_estimates(calendar, a, b, day)
      tallies_are_alike(calendar, of_a, of_b)
    }
  }
}

proof fn tallies_are_alike(calendar: Calendar, a: [Booking], b: [Booking]) {
  require differ_only_in_estimates(a, b)

  claim tally_for(calendar, b)
    == Tally { ..tally_for(calendar, a), estimated_mass: tally_for(calendar, b).estimated_mass }

  prove every slot: Int {
    a.any(booking => calendar.slot(booking.reading.time) == slot)
      == b.any(booking => calendar.slot(booking.reading.time) == slot)
  }

  prove empty_slots(calendar, a) == empty_slots(calendar, b)
  prove tally_for(calendar, a).measured == tally_for(calendar, b).measured
  prove tally_for(calendar, a).estimated == tally_for(calendar, b).estimated
  prove tally_for(calendar, a).unbooked == tally_for(calendar, b).unbooked
  prove tally_for(calendar, a).cautioned == tally_for(calendar, b).cautioned
  prove tally_for(calendar, a).unbooked_volume == tally_for(calendar, b).unbooked_volume
  prove tally_for(calendar, a).measured_mass == tally_for(calendar, b).measured_mass
}

proof fn days_differ_only_in_estimates(calendar: Calendar, a: [Booking], b: [Booking], day: Day) {
  require differ_only_in_estimates(a, b)

  claim differ_only_in_estimates(
    a.filter(booking => calendar.day(booking.reading.time) == day),
    b.filter(booking => calendar.day(booking.reading.time) == day),
  )

  if a.size > 0 {
    days_differ_only_in_estimates(calendar, a[..a.size - 1], b[..b.size - 1], day)
  }
}

proof fn days_add_up<T: Exact>(
  items: [T],
  day_of: fn(T) -> Int,
  first_day: Int,
  days: [Tally],
  figure: fn(Tally) -> Int,
) {
  require every offset, tally in days {
    figure(tally) == items.count(item => day_of(item) == first_day + offset)
  }

  claim days.sum(figure) == items.count(item => first_day <= day_of(item) < first_day + days.size)

  if days.size > 0 {
    days_add_up(items, day_of, first_day, days[..days.size - 1], figure)
  }
}

proof fn same_readings(a: List<FileRow>, b: List<FileRow>) {
  require have_same_readings(a, b)

  claim if Series(a) returns first and Series(b) returns second {
    identical(first.readings, second.readings)
  }

  if Series(a) returns first and Series(b) returns second {
    same_members_sorted(
      first.readings,
      second.readings,
      (x, y) => x.nanoseconds() < y.nanoseconds(),
    )
  }
}
