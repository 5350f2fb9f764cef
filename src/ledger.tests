import ./booking { Status }
import ./calendar { DayStart }
import ./fixtures { reading_at }
import ./units { Thousandths, Volume }

const hour = 3_600_000_000_000
const quarters = Calendar { start: DayStart {}, interval: 360 }
const measured = Status.measured(100, none)

fn estimated() -> Status { :estimated(100, :one(reading_at(0, 4500).time)) }

fn at_hour(hours: Int, status: Status, volume: Volume = 1) -> Booking {
  Booking { reading: reading_at(hours * hour, 5500, volume), status }
}

test "every day has a tally, and a reading of any kind fills its slot" {
  bookings = [
    at_hour(-24, measured),
    at_hour(-19, :measured(800, :mixed_cell)),
    at_hour(-18, estimated(), 3),
    at_hour(47, :unbooked, 2.5),
  ]
  ledger = Ledger(quarters, bookings, [bookings[3].reading, bookings[3].reading])
  expect ledger.first_day == -1
  expect ledger.days == [
    Tally {
      measured: 2,
      estimated: 1,
      cautioned: 1,
      missing: 2,
      measured_mass: 900,
      estimated_mass: 300,
    },
    Tally { missing: 4 },
    Tally { unbooked: 1, repeats: 2, missing: 3, unbooked_volume: 2500 },
  ]
  expect ledger.total()
    == Tally { ..ledger.days[0], unbooked: 1, repeats: 2, missing: 9, unbooked_volume: 2500 }
}

test "a day's masses are rounded once, halves up, and the sums are of the rounded figures" {
  bookings = [
    at_hour(0, measured, 0.002),
    at_hour(1, measured, 0.003),
    at_hour(2, estimated(), 0.005),
    at_hour(24, measured, 0.005),
    at_hour(25, estimated(), 0.004),
  ]
  ledger = Ledger(quarters, bookings, [])
  expect ledger.days.map(day => day.booked_mass()) == [2, 1]
  expect ledger.total().measured_mass == 2 and ledger.total().booked_mass() == 3
}

test "the largest volumes add up exactly" {
  most = Thousandths.units(Int.max_value())
  statuses = [Status.measured(1000, none), :measured(1000, none), :unbooked, :unbooked]
  total = Ledger(quarters, List.filled_by(4, at => at_hour(at, statuses[at], most)), []).total()
  twice = i128(Int.max_value()) * 2
  expect total.measured_mass == twice and total.unbooked_volume == twice
}

test "with no readings there are no days" {
  ledger = Ledger(quarters, [], [])
  expect ledger.days.is_empty() and ledger.total() == Tally {}
}
