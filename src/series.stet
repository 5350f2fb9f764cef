// Puts one meter's rows in time order, and sets aside those that repeat a reading.
import ./reading { Reading }

const least_gap = 1_000_000_000  // nanoseconds

// A reading, and the line of the file that it's on.
pub data FileRow { line: Int, reading: Reading }

pub type Series { pub readonly readings: List<Reading>, pub readonly repeats: List<Reading> }
  claim are_a_second_apart(@readings)
  claim every repeat in @repeats { @readings.has(repeat) }

// No two share a moment, either.
pub spec fn are_in_time_order(readings: [Reading]) -> Bool {
  every j in 0..readings.size {
    every i in 0..j { readings[i].nanoseconds() < readings[j].nanoseconds() }
  }
}

// They're in time order too, with at least a second from each to the next.
pub spec fn are_a_second_apart(readings: [Reading]) -> Bool {
  every j in 0..readings.size {
    every i in 0..j {
      readings[j].nanoseconds() - readings[i].nanoseconds() >= 1_000_000_000
    }
  }
}

// Two rows that give different figures for one moment, or two moments that are less than a second
// apart, as overlapping exports have if their clocks differ.
pub data Conflict { first: FileRow, second: FileRow }

pub Conflict is Shown {
  fn text(self) -> Text {
    lines = "lines {min(@first.line, @second.line)} and {max(@first.line, @second.line)}"
    if @first.reading.time != @second.reading.time { return "{lines} are less than a second apart" }

    "{lines} have different figures for {@first.reading.time}"
  }
}

spec fn conflict(a: Reading, b: Reading) -> Bool {
  if a.time == b.time {
    a.pressure != b.pressure or a.temperature != b.temperature or a.volume != b.volume
  } else {
    -1_000_000_000 < a.nanoseconds() - b.nanoseconds() < 1_000_000_000
  }
}

pub fn Series.new(take rows: List<FileRow>) -> Series {
  // Each row becomes either a reading or a repeat.
  claim if succeeds {
    is_permutation(result.readings + result.repeats, (old rows).map(row => row.reading))
  }

  // It fails just when two rows conflict, and names two that do.
  claim if succeeds {
    every a in old rows {
      every b in old rows { not conflict(a.reading, b.reading) }
    }
  }

  claim if fails Conflict { first, second } {
    (old rows).has(first) and (old rows).has(second) and conflict(first.reading, second.reading)
  }

  rows.sort_by(row => row.reading.nanoseconds())
  var readings = List<Reading>(), repeats = List<Reading>()
  for at, row in rows {
    invariant is_permutation(readings + repeats, rows[..at].map(done => done.reading))
    invariant every j in 0..at {
      every i in 0..at { not conflict(rows[i].reading, rows[j].reading) }
    }

    if at == 0 or row.reading.nanoseconds() - rows[at - 1].reading.nanoseconds() >= least_gap {
      readings.push(row.reading)
    } else if rows[at - 1].reading == row.reading {
      repeats.push(row.reading)
    } else {
      fail Conflict { first: rows[at - 1], second: row }
    }
  }

  Series { readings, repeats }
}
