// The CSV that `book` prints. No cell needs quotes.
import io
import ./calendar { day_name }
import ./figures { cubic_meters, whole_kilograms_as_tonnes }
import ./ledger { Ledger, Line }

const ledger_header = "day,measured,estimated,unbooked,repeats,cautioned,missing,"
  + "measured_t,estimated_t,booked_t,unbooked_m3\n"

pub fn print_ledger(ledger: Ledger, print: fn([u8]) fails io.Error) {
  print(ledger_header)
  for offset, line in ledger.days { print(ledger_row(day_name(ledger.first_day + offset), line)) }
  print(ledger_row("total", ledger.total()))
}

fn ledger_row(label: Str, line: Line) -> Text {
  counts = [
    line.measured,
    line.estimated,
    line.unbooked,
    line.repeats,
    line.cautioned,
    line.missing,
  ]
  masses = [line.measured_mass, line.estimated_mass, line.booked_mass()]
  cells = counts.map(count => "{count}") + masses.map(mass => whole_kilograms_as_tonnes(mass))
  "{label},{cells.join(",")},{cubic_meters(line.unbooked_volume)}\n"
}
