// Puts one meter's rows in time order, and sets aside those that repeat a reading.
import ./reading { Reading }

// A reading, and the line of the file that it's on.
pub data Row { line: Int, reading: Reading }

pub type Series { pub readonly readings: List<Reading>, pub readonly repeats: List<Reading> }

// Two rows that give different figures for one moment.
pub data Conflict { first: Row, second: Row }

pub Conflict is Shown {
  fn text(self) -> Text {
    "lines {@first.line} and {@second.line} have different figures for {@first.reading.time}"
  }
}

pub fn Series.new(take rows: List<Row>) -> Series {
  rows.sort_by(row => row.reading.nanoseconds())
  var readings = List<Reading>(), repeats = List<Reading>()
  for at, row in rows {
    if at == 0 or rows[at - 1].reading.nanoseconds() < row.reading.nanoseconds() {
      readings.push(row.reading)
    } else if rows[at - 1].reading == row.reading {
      repeats.push(row.reading)
    } else {
      fail Conflict { first: rows[at - 1], second: row }
    }
  }

  Series { readings, repeats }
}
