// What holds of the whole ledger, from the rows that were read to the figures that are printed.
import ./booking { Method, Reach, book }
import ./calendar { Calendar }
import ./ledger {
  Ledger, Line, differ_only_in_estimated_mass, estimates_change_only_their_mass, ledger_for,
}
import ./lookup { Lookup }
import ./series { Row, Series }

pub proof fn every_row_is_counted_once(
  lookup: Lookup,
  rows: List<Row>,
  reach: Reach,
  method: Method,
  calendar: Calendar,
) {
  claim if Series(rows) returns series {
    total = ledger_for(lookup, series, reach, method, calendar).total()
    total.measured + total.estimated + total.unbooked + total.repeats == rows.size
  }

  if Series(rows) returns series {
    bookings = book(lookup, series, reach, method)
    ledger = ledger_for(lookup, series, reach, method, calendar)
    days_add_up(
      bookings,
      booking => calendar.day(booking.reading.time),
      ledger.first_day,
      ledger.days,
      line => line.measured + line.estimated + line.unbooked,
    )
    days_add_up(
      series.repeats,
      reading => calendar.day(reading.time),
      ledger.first_day,
      ledger.days,
      line => line.repeats,
    )
    prove ledger.days.sum(line => line.measured + line.estimated + line.unbooked)
      == series.readings.size
    prove every repeat in series.repeats {
      0 <= calendar.day(repeat.time) - ledger.first_day < ledger.days.size
    }

    prove ledger.days.sum(line => line.measured + line.estimated + line.unbooked)
      == ledger.total().measured + ledger.total().estimated + ledger.total().unbooked
  }
}

proof fn days_add_up<T: Exact>(
  items: [T],
  day_of: fn(T) -> Int,
  first_day: Int,
  days: [Line],
  figure: fn(Line) -> Int,
) {
  require every offset, line in days {
    figure(line) == items.count(item => day_of(item) == first_day + offset)
  }

  claim days.sum(figure) == items.count(item => first_day <= day_of(item) < first_day + days.size)

  if days.size > 0 {
    days_add_up(items, day_of, first_day, days[..days.size - 1], figure)
  }
}

// The rows' line numbers may differ too.
pub proof fn order_is_ignored(
  lookup: Lookup,
  a: List<Row>,
  b: List<Row>,
  reach: Reach,
  method: Method,
  calendar: Calendar,
) {
  require is_permutation(a.map(row => row.reading), b.map(row => row.reading))

  claim if Series(a) returns first and Series(b) returns second {
    ledger_for(lookup, first, reach, method, calendar)
      == ledger_for(lookup, second, reach, method, calendar)
  }

  if Series(a) returns first and Series(b) returns second {
    same_readings(a, b)
    prove is_permutation(first.repeats, second.repeats)
  }
}

pub proof fn repeating_changes_only_repeats(
  lookup: Lookup,
  a: List<Row>,
  b: List<Row>,
  reach: Reach,
  method: Method,
  calendar: Calendar,
) {
  require have_same_readings(a, b)

  claim if Series(a) returns first and Series(b) returns second {
    one = ledger_for(lookup, first, reach, method, calendar)
    other = ledger_for(lookup, second, reach, method, calendar)
    one.first_day == other.first_day
      and one.days.size == other.days.size
      and every offset, line in one.days {
        other.days[offset] == Line { ..line, repeats: other.days[offset].repeats }
      }
  }

  same_readings(a, b)
}

// Nor does either change whether the rows are refused.
pub proof fn refusal_is_the_same(a: List<Row>, b: List<Row>) {
  require have_same_readings(a, b)

  claim (Series(a) succeeds) == (Series(b) succeeds)
}

// Each may be there any number of times, and in any order.
pub spec fn have_same_readings(a: [Row], b: [Row]) -> Bool {
  (every row in a { b.any(other => other.reading == row.reading) })
    and every row in b { a.any(other => other.reading == row.reading) }
}

proof fn same_readings(a: List<Row>, b: List<Row>) {
  require have_same_readings(a, b)

  claim if Series(a) returns first and Series(b) returns second {
    identical(first.readings, second.readings)
  }

  if Series(a) returns first and Series(b) returns second {
    same_members_sorted(
      first.readings,
      second.readings,
      (x, y) => x.nanoseconds() < y.nanoseconds(),
    )
  }
}

// `booked_t` follows from the estimated mass.
pub proof fn method_changes_only_estimated_mass(
  lookup: Lookup,
  series: Series,
  reach: Reach,
  calendar: Calendar,
) {
  claim if ledger_for(lookup, series, reach, :lighter, calendar) returns one
      and ledger_for(lookup, series, reach, :line, calendar) returns other {
    differ_only_in_estimated_mass(one, other)
      and other.total() == Line { ..one.total(), estimated_mass: other.total().estimated_mass }
  }

  if ledger_for(lookup, series, reach, :lighter, calendar) returns one
      and ledger_for(lookup, series, reach, :line, calendar) returns other {
    a = book(lookup, series, reach, :lighter)
    b = book(lookup, series, reach, :line)
    estimates_change_only_their_mass(calendar, a, b, series.repeats)
    prove differ_only_in_estimated_mass(one, other)
    prove one.days.sum(day => day.measured_mass) == other.days.sum(day => day.measured_mass)
  }
}
