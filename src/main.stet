// The command line. It exits with 1 if a file's contents are wrong, and with 2 if the arguments are
// wrong, a file can't be read or the output can't be written.
import cli
import csv
import io
import system
import ./book_report
import ./booking { Method, Reach }
import ./calendar { Calendar, DayStart, Interval }
import ./cell_map
import ./comparison { Comparison }
import ./daily_report
import ./inputs { BadInput }
import ./ledger { ledger_for }
import ./listing
import ./lookup { Lookup, TemperatureTolerance, Tolerance }
import ./made_up
import ./old_lookup { OldTable }
import ./reading { Reading }
import ./units { TablePressure }
import ./volume_limit { VolumeLimit }

// A plain print can't fail, so it would leave a full disk unreported. cli prints only the help.
claim never uses Console except [io.with_stdout, cli.read, cli.report]

// No volume above the command line's limit is ever converted, compared or booked.
claim before listing.row(_, reading) { is_within_limit(reading) }
claim before Comparison.add(_, _, reading, _) { is_within_limit(reading) }

claim before booking.book(_, series, _, _) {
  every reading in series.readings { is_within_limit(reading) }
}

// Nothing else turns a volume into a mass. A Booking is one of those that `booking.book` returned.
claim never uses units.mass except [listing.row, Comparison.add, booking.Booking.mass]

spec fn is_within_limit(reading: Reading) -> Bool {
  any cli.read<Command>(_, _, _, _, _) returned command {
    command is :book(common, _) | :compare(common) | :convert(common)
      and reading.volume <= common.max_volume.volume
  }
}

// Turns metered volumes of carbon dioxide into mass, without blending liquid and gas densities.
type Command =
  | book(Common, Book)  // print a ledger of each day's tonnage for one meter, as CSV
  | compare(Common)  // compare daily tonnage with the old lookup's, and map the cells responsible
  | convert(Common)  // list each reading with its status, density and mass, as CSV
  | sample(Sample)  // print made-up readings, one for every ten minutes

Command is cli.Cli

// The arguments that `book`, `compare` and `convert` have in common.
data Common {
  densities: cli.File,  // CSV of pressure_kpa, temperature_c and density_kg_m3
  boundary: cli.File,  // CSV of temperature_c and pressure_kpa, up to the critical point
  readings: cli.FileOrDash,  // CSV of time, pressure_kpa, temperature_c and volume_m3, or -
  pressure_tolerance: TablePressure = 25,  // how far the pressure gauge may be off
  temperature_tolerance: TemperatureTolerance = 0.25,  // how far the thermometer may be off
  max_volume: VolumeLimit = VolumeLimit { volume: 5000 },  // a larger volume stops the run
}

Common is cli.Cli {
  densities as "TABLE",
  boundary as "BOUNDARY",
  readings as "READINGS",
  pressure_tolerance as "--pressure-tolerance KPA",
  temperature_tolerance as "--temperature-tolerance DEGREES",
  max_volume as "--max-volume M3"
}

data Book {
  day_start: DayStart = DayStart {},  // when the site's day begins, such as 06:00-05:00
  interval: Interval = 10,            // the slot that should have a reading, which must divide 1440
  reach: Reach = 60,                  // how far an estimate's sources may be from it
  method: Method = :lighter,          // use the lighter source's density, or a line between the two
  estimates: Bool,                    // list the estimated readings in place of the ledger
}

Book is cli.Cli {
  day_start as "--day-start TIME",
  interval as "--interval MINUTES",
  reach as "--reach MINUTES",
  method as "--method"
}

data Sample {
  days: made_up.Days = 7,  // how many days to make up
  seed: u64 = 1,           // the same seed gives the same readings
}

fn Common.read_lookup(self) -> Lookup {
  tolerance = Tolerance { pressure: @pressure_tolerance, temperature: @temperature_tolerance }
  inputs.read_lookup(@densities, @boundary, tolerance)
}

fn book(common: Common, options: Book) {
  lookup = common.read_lookup()
  series = inputs.read_series(common.readings, common.max_volume)
  calendar = Calendar { start: options.day_start, interval: options.interval }
  io.with_stdout(print => {
    if options.estimates {
      bookings = booking.book(lookup, series, options.reach, options.method)
      book_report.print_estimates(calendar, bookings, print)
    } else {
      ledger = ledger_for(lookup, series, options.reach, options.method, calendar)
      book_report.print_ledger(ledger, print)
    }
  })
}

fn compare(common: Common) {
  lookup = common.read_lookup()
  old_table = OldTable(lookup.grid)
  var comparison = Comparison()
  inputs.each_reading(common.readings, common.max_volume, reading => {
    comparison.add(lookup, reading, old_table.density_at(reading.point()))
  })

  sections = [
    daily_report.tonnage(comparison),
    daily_report.left_out(comparison),
    daily_report.cautioned(comparison),
    cell_map.report(lookup, comparison),
  ]
  io.with_stdout(print => print(sections.join("\n")))
}

fn convert(common: Common) {
  lookup = common.read_lookup()
  io.with_stdout(print => {
    print(listing.header)
    inputs.each_reading(
      common.readings,
      common.max_volume,
      reading => print(listing.row(lookup, reading)),
    )
  })
}

fn print_sample(sample: Sample) {
  var writer = csv.Writer.for_programs(',', line_ending: :lf)
  writer.write_header<Reading>()
  io.with_stdout(print => made_up.each_reading(sample.days, sample.seed, reading => {
    writer.write_record(reading) catch _ { panic("a reading fits its own header") }
    print(writer.take_text())
  }))
}

fn run() -> u8 {
  // Left to itself, cli.read would print the help and exit, without reporting a full disk.
  command = cli.read<Command>("density", prints_help: false) catch e {
    code = cli.report(e)
    io.with_stdout(_ => {})  // This fails if the help couldn't be written.
    return code
  }

  match command {
    :book(common, options) => book(common, options)
    :compare(common) => compare(common)
    :convert(common) => convert(common)
    :sample(sample) => print_sample(sample)
  }

  0
}

fn main() -> u8 {
  run() catch failure {
    match failure {
      BadInput(e) => io.report(1, "density: {system.unquoted_line("{e.file}: {e.problem}")}")
      io.Error(e) => io.report(2, "density: {e}")
    }
  }
}
