// Decides what's booked for each reading, and estimates the uncertain ones from their neighbors.
import time { Timestamp }
import ./lookup { Caution, Lookup }
import ./reading { Reading }
import ./series { Series }
import ./units { Density, Milligrams, mass }

// How far a source may be from the reading that it's used for, in minutes.
pub type Reach = Int where 0 <= it <= 1440

// A reading that was converted without a caution.
pub data Source { reading: Reading, density: Density }

// The time of the source whose density an estimate used.
pub type SourceTimes = one(Timestamp)

pub type Status = measured(Density, Caution?) | estimated(Density, SourceTimes) | unbooked

pub data Booking { reading: Reading, status: Status }

pub fn Booking.mass(self) -> Milligrams {
  match @status {
    :measured(density, _) | :estimated(density, _) => mass(@reading.volume, density)
    :unbooked => 0
  }
}

pub fn book(lookup: Lookup, series: Series, reach: Reach) -> List<Booking> {
  claim result.map(booking => booking.reading) == series.readings
  claim every booking in result {
    match lookup.convert(booking.reading.point()) {
      :converted(_, density, caution) => booking.status == :measured(density, caution)
      :uncertain(_) => follows_its_neighbors(find_sources(lookup, series), booking, reach)
      :outside => booking.status is :unbooked
    }
  }

  // An estimate is never denser than either of its sources.
  spec all_sources = find_sources(lookup, series)
  claim every booking in result {
    every before in all_sources {
      every after in all_sources {
        if booking.status is :estimated(_, _)
            and are_neighbors(all_sources, before, booking.reading, after) {
          booking.mass() <= booking.reading.volume.units * min(before.density, after.density).units
        }
      }
    }
  }

  sources = find_sources(lookup, series)
  series.readings.map(reading => {
    Booking { reading, status: status_of(lookup, sources, reading, reach) }
  })
}

// An uncertain reading is estimated from the lighter of its neighbors, or the earlier if they tie,
// if it has both and they're within reach. Otherwise it's unbooked.
pub spec fn follows_its_neighbors(sources: [Source], booking: Booking, reach: Int) -> Bool {
  reading = booking.reading
  (booking.status is :unbooked or any before in sources {
    any after in sources { are_neighbors(sources, before, reading, after) }
  })
    and every before in sources {
      every after in sources {
        if are_neighbors(sources, before, reading, after) {
          if is_within(reach, before.reading, reading)
              and is_within(reach, reading, after.reading) {
            lighter = if before.density <= after.density { before } else { after }
            booking.status == :estimated(lighter.density, :one(lighter.reading.time))
          } else {
            booking.status is :unbooked
          }
        }
      }
    }
}

// The reading is between the two, and no other source is.
pub spec fn are_neighbors(
  sources: [Source],
  before: Source,
  reading: Reading,
  after: Source,
) -> Bool {
  before.reading.nanoseconds() < reading.nanoseconds() < after.reading.nanoseconds()
    and every other in sources {
      not (before.reading.nanoseconds() < other.reading.nanoseconds() < after.reading.nanoseconds())
    }
}

spec fn is_within(minutes: Int, earlier: Reading, later: Reading) -> Bool {
  later.nanoseconds() - earlier.nanoseconds() <= minutes * 60 * 1_000_000_000
}

spec fn are_in_order(sources: [Source]) -> Bool {
  every j in 0..sources.size {
    every i in 0..j {
      sources[i].reading.nanoseconds() < sources[j].reading.nanoseconds()
    }
  }
}

fn find_sources(lookup: Lookup, series: Series) -> List<Source> {
  // They're exactly the readings that are converted without a caution, at their own densities.
  claim every source in result {
    series.readings.has(source.reading)
      and lookup.convert(source.reading.point()) is :converted(_, density, none)
      and density == source.density
  }

  claim every reading in series.readings {
    if lookup.convert(reading.point()) is :converted(_, density, none) {
      result.has(Source { reading, density })
    }
  }

  claim are_in_order(result)

  var sources = List<Source>()
  for at, reading in series.readings {
    invariant every source in sources { series.readings[..at].has(source.reading) }

    :converted(_, density, none) = lookup.convert(reading.point()) else continue
    sources.push(Source { reading, density })
  }

  sources
}

fn status_of(lookup: Lookup, sources: [Source], reading: Reading, reach: Reach) -> Status {
  match lookup.convert(reading.point()) {
    :converted(_, density, caution) => :measured(density, caution)
    :uncertain(_) => estimate(sources, reading, reach)
    :outside => :unbooked
  }
}

// A binary search keeps a long run of uncertain readings cheap.
fn estimate(sources: [Source], reading: Reading, reach: Reach) -> Status {
  claim if are_in_order(sources)
      and every source in sources { source.reading.nanoseconds() != reading.nanoseconds() } {
    follows_its_neighbors(sources, Booking { reading, status: result }, reach)
  }

  now = reading.nanoseconds()
  next = sources.partition_point(source => source.reading.nanoseconds() < now)
  before = sources.get(next - 1) else return :unbooked
  after = sources.get(next) else return :unbooked
  farthest = max(now - before.reading.nanoseconds(), after.reading.nanoseconds() - now)
  if farthest > reach * 60_000_000_000 { return :unbooked }
  lighter = if after.density < before.density { after } else { before }
  :estimated(lighter.density, :one(lighter.reading.time))
}
