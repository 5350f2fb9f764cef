// The rules that an estimate keeps, and the terms that booking.stet's claims are written in. The
// terms check the code there, so they have to stay separate from it, however alike they look.
part of booking

// What holds of any estimate that's booked, and of the two sources on either side of it.
pub proof fn estimate_keeps_to_its_sources(
  lookup: Lookup,
  series: Series,
  reach: Reach,
  method: Method,
  before: Source,
  booking: Booking,
  after: Source,
) {
  require book(lookup, series, reach, method).has(booking)
  require find_sources(lookup, series).has(before) and find_sources(lookup, series).has(after)
  require are_neighbors(find_sources(lookup, series), before, booking.reading, after)

  // With `lighter`, it's never denser than either of its sources.
  spec least = min(before.density, after.density)
  claim if method is :lighter and booking.status is :estimated(density, _) { density <= least }

  // With either method, it's no lighter than its lighter source, and no denser than its denser one.
  spec most = max(before.density, after.density)
  claim if booking.status is :estimated(density, _) { least <= density <= most }

  // Between a liquid reading and a gas one, it has the gas's own density, and no blend.
  spec first = lookup.boundary.phase(before.reading.point())
  spec second = lookup.boundary.phase(after.reading.point())
  claim if booking.status is :estimated(density, _) {
    (if first is :gas and second is :liquid { density == before.density })
      and if first is :liquid and second is :gas { density == after.density }
  }

  // Nor does a line join liquid and gas entries by way of a supercritical source.
  claim if booking.status is :estimated(_, :both(_, _)) {
    not draw_on_liquid_and_gas(lookup, before, after)
  }

  // Each rule follows from the method. Saying so first keeps the search short.
  if booking.status is :estimated(density, _) {
    prove follows_the_method(before, booking, after, method)
    rounding_stays_between(density, before, booking.reading, after)
  }
}

// This is only a step toward the proof above.
proof fn rounding_stays_between(density: Density, before: Source, reading: Reading, after: Source) {
  require before.reading.nanoseconds() < reading.nanoseconds() < after.reading.nanoseconds()

  claim if is_nearest_to_line(density, before, reading, after) {
    min(before.density, after.density) <= density <= max(before.density, after.density)
  }
}

spec fn draw_on_liquid_and_gas(lookup: Lookup, a: Source, b: Source) -> Bool {
  (lookup.draws_on(a.reading.point(), :liquid) or lookup.draws_on(b.reading.point(), :liquid))
    and (lookup.draws_on(a.reading.point(), :gas) or lookup.draws_on(b.reading.point(), :gas))
}

// An uncertain reading is estimated from its neighbors, if it has both and they're within reach.
// Otherwise it's unbooked.
pub spec fn follows_its_neighbors(
  sources: [Source],
  booking: Booking,
  reach: Int,
  method: Method,
) -> Bool {
  reading = booking.reading
  (booking.status is :unbooked or any before in sources {
    any after in sources { are_neighbors(sources, before, reading, after) }
  })
    and every before in sources {
      every after in sources {
        if are_neighbors(sources, before, reading, after) {
          if is_within(reach, before.reading, reading)
              and is_within(reach, reading, after.reading) {
            follows_the_method(before, booking, after, method)
          } else {
            booking.status is :unbooked
          }
        }
      }
    }
}

// A line uses both sources, unless just one of them is denser than 467.6 kg/m³. Any other estimate
// uses the lighter source, or the earlier if they tie.
spec fn follows_the_method(
  before: Source,
  booking: Booking,
  after: Source,
  method: Method,
) -> Bool {
  if method is :line
      and not (min(before.density, after.density) <= 467.6 < max(before.density, after.density)) {
    booking.status is :estimated(density, times)
      and times == :both(before.reading.time, after.reading.time)
      and is_nearest_to_line(density, before, booking.reading, after)
  } else {
    lighter = if before.density <= after.density { before } else { after }
    booking.status == :estimated(lighter.density, :one(lighter.reading.time))
  }
}

// The density is within half a unit of the line, and above it if that's a tie.
spec fn is_nearest_to_line(
  density: Density,
  before: Source,
  reading: Reading,
  after: Source,
) -> Bool {
  span = after.reading.nanoseconds() - before.reading.nanoseconds()
  elapsed = reading.nanoseconds() - before.reading.nanoseconds()
  rise = after.density.units - before.density.units
  excess = (density.units - before.density.units) * span - rise * elapsed
  -span < 2 * excess <= span
}

// The reading is between the two, and no other source is.
pub spec fn are_neighbors(
  sources: [Source],
  before: Source,
  reading: Reading,
  after: Source,
) -> Bool {
  before.reading.nanoseconds() < reading.nanoseconds() < after.reading.nanoseconds()
    and every other in sources {
      not (before.reading.nanoseconds() < other.reading.nanoseconds() < after.reading.nanoseconds())
    }
}

spec fn is_within(minutes: Int, earlier: Reading, later: Reading) -> Bool {
  later.nanoseconds() - earlier.nanoseconds() <= minutes * 60 * 1_000_000_000
}

spec fn keeps_to_one_side(sources: [Source], status: Status) -> Bool {
  every source in sources {
    if status is :estimated(density, times) and times.has(source.reading.time) {
      (density < 467.6 and source.density < 467.6) or (density > 467.6 and source.density > 467.6)
    }
  }
}

spec fn SourceTimes.has(self, time: Timestamp) -> Bool {
  match self {
    :one(only) => time == only
    :both(earlier, later) => time == earlier or time == later
  }
}
