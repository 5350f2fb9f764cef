// Decides what's booked for each reading, and estimates the uncertain ones from their neighbors.
part booking_rules

import time { Timestamp }
import ./boundary { critical_density }
import ./lookup { Caution, Lookup, suits }
import ./reading { Reading }
import ./series { Series, are_a_second_apart, are_in_time_order }
import ./units { Density, Milligrams, Thousandths, mass }

// How far a source may be from the reading that it's used for, in minutes.
pub type Reach = Int where 0 <= it <= 1440

// An estimate takes its lighter source's density, or one on the straight line between the two.
pub type Method = lighter | line

// A reading that was converted without a caution.
pub data Source { reading: Reading, density: Density }

// The time of each source whose density an estimate used, earlier first.
pub type SourceTimes = one(Timestamp) | both(Timestamp, Timestamp)

pub type Status = measured(Density, Caution?) | estimated(Density, SourceTimes) | unbooked

pub data Booking { reading: Reading, status: Status }

pub fn Booking.mass(self) -> Milligrams {
  claim if @status is :estimated(density, _) { result == @reading.volume.units * density.units }

  match @status {
    :measured(density, _) | :estimated(density, _) => mass(@reading.volume, density)
    :unbooked => 0
  }
}

// `estimate_keeps_to_its_sources`, in booking_rules.stet, has more rules that follow from these.
pub fn book(lookup: Lookup, series: Series, reach: Reach, method: Method) -> List<Booking> {
  claim result.map(booking => booking.reading) == series.readings
  claim are_a_second_apart(result.map(booking => booking.reading))
  claim every booking in result {
    match lookup.convert(booking.reading.point()) {
      :converted(_, density, caution) => booking.status == :measured(density, caution)
      :uncertain(_) => follows_its_neighbors(find_sources(lookup, series), booking, reach, method)
      :outside => booking.status is :unbooked
    }
  }

  // An estimate is on the same side of 467.6 kg/m³ as every source that it lists.
  claim every booking in result {
    keeps_to_one_side(find_sources(lookup, series), booking.status)
  }

  sources = find_sources(lookup, series)
  series.readings.map(reading => {
    Booking { reading, status: status_of(lookup, sources, reading, reach, method) }
  })
}

fn find_sources(lookup: Lookup, series: Series) -> List<Source> {
  // They're exactly the readings that are converted without a caution, at their own densities.
  claim every source in result {
    series.readings.has(source.reading)
      and lookup.convert(source.reading.point()) is :converted(_, density, none)
      and density == source.density
  }

  claim every reading in series.readings {
    if lookup.convert(reading.point()) is :converted(_, density, none) {
      result.has(Source { reading, density })
    }
  }

  claim are_in_time_order(result.map(source => source.reading))

  // Each is on one side of 467.6 kg/m³, which is that of its phase and of the entries it draws on.
  claim every source in result { source.density != 467.6 }
  claim every source in result {
    suits(source.density, lookup.boundary.phase(source.reading.point()))
  }

  claim every source in result {
    point = source.reading.point()
    (if lookup.draws_on(point, :liquid) { source.density > 467.6 })
      and if lookup.draws_on(point, :gas) { source.density < 467.6 }
  }

  var sources = List<Source>()
  for at, reading in series.readings {
    invariant every source in sources { series.readings[..at].has(source.reading) }

    :converted(_, density, none) = lookup.convert(reading.point()) else continue
    sources.push(Source { reading, density })
  }

  sources
}

fn status_of(
  lookup: Lookup,
  sources: [Source],
  reading: Reading,
  reach: Reach,
  method: Method,
) -> Status {
  claim match lookup.convert(reading.point()) {
    :converted(_, density, caution) => result == :measured(density, caution)
    :uncertain(_) => if are_in_time_order(sources.map(source => source.reading))
        and every source in sources { source.reading.nanoseconds() != reading.nanoseconds() } {
      follows_its_neighbors(sources, Booking { reading, status: result }, reach, method)
    }
    :outside => result is :unbooked
  }

  match lookup.convert(reading.point()) {
    :converted(_, density, caution) => :measured(density, caution)
    :uncertain(_) => estimate(sources, reading, reach, method)
    :outside => :unbooked
  }
}

// A binary search keeps a long run of uncertain readings cheap.
fn estimate(sources: [Source], reading: Reading, reach: Reach, method: Method) -> Status {
  claim if are_in_time_order(sources.map(source => source.reading))
      and every source in sources { source.reading.nanoseconds() != reading.nanoseconds() } {
    follows_its_neighbors(sources, Booking { reading, status: result }, reach, method)
  }

  claim if are_in_time_order(sources.map(source => source.reading))
      and every source in sources { source.density != 467.6 } {
    keeps_to_one_side(sources, result)
  }

  now = reading.nanoseconds()
  next = sources.partition_point(source => source.reading.nanoseconds() < now)
  before = sources.get(next - 1) else return :unbooked
  after = sources.get(next) else return :unbooked
  farthest = max(now - before.reading.nanoseconds(), after.reading.nanoseconds() - now)
  if farthest > reach * 60_000_000_000 { return :unbooked }

  if method is :line and not are_on_opposite_sides(before, after) {
    times = SourceTimes.both(before.reading.time, after.reading.time)
    return :estimated(density_on_line(before, now, after), times)
  }

  lighter = if after.density < before.density { after } else { before }
  :estimated(lighter.density, :one(lighter.reading.time))
}

// A line from one side of the critical density to the other has densities that neither phase has.
fn are_on_opposite_sides(before: Source, after: Source) -> Bool {
  (before.density > critical_density) != (after.density > critical_density)
}

// Rounding the whole density, and not its rise, sends halves up even where the line falls.
fn density_on_line(before: Source, now: i128, after: Source) -> Density {
  require before.reading.nanoseconds() < now <= after.reading.nanoseconds()

  claim min(before.density, after.density) <= result <= max(before.density, after.density)

  elapsed = now - before.reading.nanoseconds()
  remaining = after.reading.nanoseconds() - now
  span = elapsed + remaining
  scaled = remaining * before.density.units + elapsed * after.density.units
  Thousandths.units(Int((scaled + span / 2) / span))
}
