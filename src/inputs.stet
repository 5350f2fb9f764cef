// Reads the three CSV files. A row that can't be read stops the run, so none is ever skipped.
import cli
import csv
import io
import ./boundary { Boundary, CurvePoint, CurveProblem }
import ./grid { Entry, Grid, GridProblem }
import ./lookup { Lookup, Tolerance }
import ./reading { Reading }
import ./series { FileRow, Series }
import ./volume_limit { VolumeLimit }

pub data BadInput { file: Text, problem: Text }

pub fn read_lookup(table_file: cli.File, curve_file: cli.File, tolerance: Tolerance) -> Lookup {
  grid = Grid(read_records<Entry>(table_file)) catch GridProblem(e) {
    fail BadInput { file: table_file.text(), problem: "{e}" }
  }

  boundary = Boundary(read_records<CurvePoint>(curve_file), grid.region()) catch CurveProblem(e) {
    fail BadInput { file: curve_file.text(), problem: "{e}" }
  }

  Lookup(grid, boundary, tolerance) catch e {
    fail BadInput { file: curve_file.text(), problem: "{e}" }
  }
}

// Holds only one reading in memory at a time.
pub fn each_reading<E>(file: cli.FileOrDash, limit: VolumeLimit, handle: fn(Reading) fails E) {
  each_row(io.reader_or_stdin(file.path()), limit, row => handle(row.reading))
}

pub fn read_series(file: cli.FileOrDash, limit: VolumeLimit) -> Series {
  claim if succeeds {
    every reading in result.readings { reading.volume <= limit.volume }
  }

  input = io.reader_or_stdin(file.path())
  name = copy input.name
  var rows = List<FileRow>()
  each_row(input, limit, row => rows.push(row))
  Series(rows) catch e { fail BadInput { file: name, problem: "{e}" } }
}

fn each_row<E>(take input: io.Reader, limit: VolumeLimit, handle: fn(FileRow) fails E) {
  name = copy input.name
  each_record(input, (reading: Reading, line: Int) => {
    if reading.volume > limit.volume {
      problem = "volume_m3: must be at most {limit} (--max-volume), on line {line}"
      fail BadInput { file: name, problem }
    }

    handle(FileRow { line, reading })
  })
}

fn read_records<T: csv.Csv + Owned + Copy>(file: cli.File) -> List<T> {
  var records = List<T>()
  each_record(io.reader(file.path()), (record: T, _: Int) => records.push(record))
  records
}

// Passes on each record with the number of its line.
fn each_record<T: csv.Csv + Owned, E>(take input: io.Reader, handle: fn(T, Int) fails E) {
  // Extra columns may share a name, and check_header sees that those we need don't.
  var rows = csv.named_line_reader_with(csv.Options {
    header_rules: csv.HeaderRules { duplicate_names: :first },
  })

  // The header is checked even with no rows, since it might really be a lone reading.
  var has_row = next_row(edit input, edit rows)
  check_header<T>(input.name, rows.names)
  while has_row {
    record = rows.decode<T>(csv.RecordOptions { trim_cells: true }) catch e {
      fail BadInput { file: input.name, problem: "{e}" }
    }

    handle(record, rows.line)
    has_row = next_row(edit input, edit rows)
  }
}

// Returns false at the end of the input. A quoted cell may not hold a line break, though CSV allows
// it, since two stray quotes would make one cell of all the rows between them.
fn next_row(edit input: io.Reader, edit rows: csv.LineReader) -> Bool {
  loop {
    line = input.read_line() else return false
    step = rows.add_line(line)
    problem: csv.ErrorKind = match step {
      :invalid(kind) => kind
      _ if rows.is_mid_row() => :unclosed_quote
      _ if line.has('\r') => :bare_cr  // The reader only refuses one that's outside quotes.
      :row => return true
      :need_input => continue
    }

    fail BadInput { file: input.name, problem: "line {rows.line}: {problem.message()}" }
  }
}

fn check_header<T: csv.Csv + Owned>(file: Str, names: [Text]) {
  for column in csv.column_names<T>() {
    count = names.count(name => name.trim() == column)
    if count == 0 {
      fail BadInput { file, problem: "the header has no column {column}" }
    }

    if count > 1 {
      fail BadInput { file, problem: "the header repeats the column {column}" }
    }
  }
}
