import ./fixtures { reading_at }

fn numbered(readings: [Reading]) -> List<Row> {
  List.filled_by(readings.size, at => Row { line: at + 2, reading: readings[at] })
}

test "rows are put in order, and a nanosecond is enough to tell two apart" {
  (a, b, c) = (reading_at(-1, 5500), reading_at(0, 5500), reading_at(1, 4500))
  series = Series(numbered([c, a, c, b, a, c]))
  expect series.readings == [a, b, c] and series.repeats == [a, c, c]
}

test "rows for one moment conflict if any figure differs" {
  usual = reading_at(0, 5500)
  odd = each(
    Reading { ..usual, pressure: 5500.1 },
    Reading { ..usual, temperature: 15.01 },
    Reading { ..usual, volume: 1.001 },
  )
  expect Series(numbered([usual, usual, reading_at(-1, 5500), odd])) fails Conflict {
    first: Row { line: 3, .. },
    second: Row { line: 5, .. },
  }
}
