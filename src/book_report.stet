// The CSV that `book` prints. No cell needs quotes.
import io
import ./booking { Booking }
import ./calendar { Calendar, day_name }
import ./figures { cubic_meters, kilograms, whole_kilograms_as_tonnes }
import ./ledger { Ledger, Tally }
import ./reading { Reading }

const ledger_header = "day,measured,estimated,unbooked,repeats,cautioned,missing,"
  + "measured_t,estimated_t,booked_t,unbooked_m3\n"

pub fn print_ledger(ledger: Ledger, print: fn([u8]) fails io.Error) {
  print(ledger_header)
  for offset, tally in ledger.days {
    print(ledger_row(day_name(ledger.first_day + offset), tally))
  }

  print(ledger_row("total", ledger.total()))
}

fn ledger_row(label: Str, tally: Tally) -> Text {
  counts = [
    tally.measured,
    tally.estimated,
    tally.unbooked,
    tally.repeats,
    tally.cautioned,
    tally.missing,
  ]
  masses = [tally.measured_mass, tally.estimated_mass, tally.booked_mass()]
  cells = counts.map(count => "{count}") + masses.map(mass => whole_kilograms_as_tonnes(mass))
  "{label},{cells.join(",")},{cubic_meters(tally.unbooked_volume)}\n"
}

pub fn print_estimates(calendar: Calendar, bookings: [Booking], print: fn([u8]) fails io.Error) {
  print("day,time,volume_m3,source_time,density_kg_m3,mass_kg\n")
  for booking in bookings {
    :estimated(density, times) = booking.status else continue
    Reading { time, volume, .. } = booking.reading
    day = day_name(calendar.day(time))
    mass = kilograms(booking.mass())
    source_time = match times {
      :one(only) => "{only}"
      :both(earlier, later) => "{earlier}/{later}"
    }

    print("{day},{time},{volume},{source_time},{density},{mass}\n")
  }
}
