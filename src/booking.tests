import ./fixtures { reading_at, second, small_lookup }
import ./series { FileRow }

const minute = 60 * second

fn liquid(seconds: Int) -> Reading { reading_at(seconds * second, 5500) }
fn gas(seconds: Int) -> Reading { reading_at(seconds * second, 4500) }
fn uncertain(seconds: Int) -> Reading { reading_at(seconds * second, 5150) }
fn outside(seconds: Int) -> Reading { reading_at(seconds * second, 100) }

fn taken_from(source: Reading, density: Density) -> Status {
  :estimated(density, :one(source.time))
}

fn statuses(readings: [Reading], reach: Reach, method: Method = :lighter) -> List<Status> {
  series = Series(readings.map(reading => FileRow { line: 0, reading }))
  book(small_lookup(), series, reach, method).map(booking => booking.status)
}

test "an estimate takes the lighter source, on either side, and the earlier on a tie" {
  (before, after, estimated) = each(
    (liquid(0), gas(2), taken_from(gas(2), 116.667)),
    (gas(0), liquid(2), taken_from(gas(0), 116.667)),
    (liquid(0), liquid(2), taken_from(liquid(0), 840)),
  )
  expect statuses([before, uncertain(1), after], 1)[1] == estimated
}

test "only the nearest sources count, and an outside reading is never estimated" {
  readings = [gas(0), liquid(1), uncertain(2), outside(3), uncertain(4), liquid(5), gas(6)]
  estimated = taken_from(liquid(1), 840)
  expect statuses(readings, 1)[2..5] == [estimated, :unbooked, estimated]
}

test "an estimate needs a source on both sides" {
  expect statuses([uncertain(0), liquid(1), uncertain(2)], 1440)
    == [:unbooked, :measured(840, none), :unbooked]
  expect statuses([uncertain(0)], 1440) == [:unbooked]
}

test "the reach includes its last nanosecond, and estimates don't extend it" {
  estimated = taken_from(gas(0), 116.667)
  (beyond, at_edge) = each((0, estimated), (1, Status.unbooked))
  readings = [
    gas(0),
    reading_at(10 * minute - beyond, 5150),
    uncertain(20 * 60),
    reading_at(30 * minute + beyond, 5150),
    liquid(40 * 60),
  ]
  expect statuses(readings, 30)[1..4] == [at_edge, estimated, at_edge]
  expect statuses([gas(0), uncertain(1), gas(2)], 0)[1] == :unbooked
}

test "a line is rounded once, halves up, whether it rises or falls" {
  (first, last, at, expected) = each(
    (Density(780), Density(800), 6, Density(785)),
    (800, 780, 6, 795),
    (780, 780.001, 11, 780),
    (780, 780.001, 12, 780.001),
    (780.001, 780, 12, 780.001),
    (780.001, 780, 13, 780),
    (0, 2000, 23, 1916.667),
  )

  // The longest line is two days, which overflows 64 bits when it's multiplied by a density.
  step = each(1, 120 * minute)
  before = Source { reading: liquid(0), density: first }
  after = Source { reading: reading_at(24 * step, 5500), density: last }
  expect density_on_line(before, at * step, after) == expected
}

test "a line never joins a liquid and a gas, so the estimate takes the lighter" {
  expect statuses([liquid(0), uncertain(1), gas(2), uncertain(3), liquid(4)], 1, :line)
      .filter(status => status is not :measured(_, _))
    == [taken_from(gas(2), 116.667), taken_from(gas(2), 116.667)]
}
