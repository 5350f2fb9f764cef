// Decides what's booked for each reading, and estimates the uncertain ones from their neighbors.
import ./lookup { Caution, Lookup }
import ./reading { Reading }
import ./series { Series }
import ./units { Density, Milligrams, mass }

// How far a source may be from the reading that it's used for, in minutes.
pub type Reach = Int where 0 <= it <= 1440

// A reading that was converted without a caution.
pub data Source { reading: Reading, density: Density }

pub type Status = measured(Density, Caution?) | estimated(Source) | unbooked

pub data Booking { reading: Reading, status: Status }

pub fn Booking.mass(self) -> Milligrams {
  match @status {
    :measured(density, _) => mass(@reading.volume, density)
    :estimated(source) => mass(@reading.volume, source.density)
    :unbooked => 0
  }
}

pub fn book(lookup: Lookup, series: Series, reach: Reach) -> List<Booking> {
  sources = series.readings.filter_map(reading => as_source(lookup, reading))
  series.readings.map(reading => {
    Booking { reading, status: status_of(lookup, sources, reading, reach) }
  })
}

fn as_source(lookup: Lookup, reading: Reading) -> Source? {
  :converted(_, density, none) = lookup.convert(reading.point()) else return none
  Source { reading, density }
}

fn status_of(lookup: Lookup, sources: [Source], reading: Reading, reach: Reach) -> Status {
  match lookup.convert(reading.point()) {
    :converted(_, density, caution) => :measured(density, caution)
    :uncertain(_) => :estimated(lighter_source(sources, reading, reach) else return :unbooked)
    :outside => :unbooked
  }
}

// The sources are in time order. A binary search keeps a long run of uncertain readings cheap.
fn lighter_source(sources: [Source], reading: Reading, reach: Reach) -> Source? {
  now = reading.nanoseconds()
  next = sources.partition_point(source => source.reading.nanoseconds() < now)
  before = try sources.get(next - 1)
  after = try sources.get(next)
  farthest = max(now - before.reading.nanoseconds(), after.reading.nanoseconds() - now)
  if farthest > reach * 60_000_000_000 { return none }
  if after.density < before.density { after } else { before }
}
