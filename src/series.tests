import ./fixtures { reading_at, second }

fn numbered(readings: [Reading]) -> List<FileRow> {
  List.filled_by(readings.size, at => FileRow { line: at + 2, reading: readings[at] })
}

test "rows are put in order, and a second is enough to tell two apart" {
  (a, b, c) = (reading_at(1 - second, 5500), reading_at(1, 5500), reading_at(1 + second, 4500))
  series = Series(numbered([c, a, c, b, a, c]))
  expect series.readings == [a, b, c] and series.repeats == [a, c, c]
}

test "rows for one moment conflict if any figure differs" {
  usual = reading_at(0, 5500)
  odd = each(
    Reading { ..usual, pressure: 5500.1 },
    Reading { ..usual, temperature: 15.01 },
    Reading { ..usual, volume: 1.001 },
  )
  expect Series(numbered([usual, usual, reading_at(-second, 5500), odd])) fails Conflict {
    first: FileRow { line: 3, .. },
    second: FileRow { line: 5, .. },
  }
}

test "rows conflict if they're less than a second apart, whatever their figures or order" {
  early = reading_at(-1, 5500)
  late = reading_at(each(0, 1_000_000, second - 2), each(5500, 4500, 100))
  far = reading_at(5 * second, 5500)
  rows = numbered(each([early, far, late], [late, far, early], [late, early, far, late, early]))
  expect Series(rows) fails Conflict { first: a, second: b }
    and (a.reading, b.reading) == (early, late)
}
