// How the three files are read: their columns, their rows, and their quotes and line endings.
import server/scenarios { CommandResult, read_file, run_command, write_file }
import ../main {
  expect_refused, readings_header, with_coarse_table, with_files, with_fine_table, with_small_table,
  write_readings,
}

test "columns are found by name, in a spreadsheet's export" with scenarios {
  with_small_table(() => {
    input = "\u{feff}volume_m3,note, time,temperature_c,pressure_kpa\r\n\r\n"
      + "2,\"a, b\", 2027-01-01T00:00:00Z,5,5500\r\n"
    expect run_command("convert table curve -", input: input).stdout.ends_with(",1805.000,\n")
  })
}

test "an export may have a byte-order mark, padding, offsets and no last line ending"
    with scenarios {
  input = "\u{feff}volume_m3,quality, time,temperature_c,quality,pressure_kpa\r\n\r\n"
    + "12.5,\"good, checked\", 2026-06-01T08:00:00+02:00,17.5,ok,5500\r\n"
    + "12.5,\"good, checked\", 2026-06-01T08:10:00+02:00,17.5,ok,5515\r\n"
    + "12.5,\"good, checked\", 2026-06-01T08:20:00+02:00,17.5,ok,5515.1"
  stdout = """
    time,pressure_kpa,temperature_c,volume_m3,status,phase,density_kg_m3,mass_kg,caution
    2026-06-01T06:00:00Z,5500.0,17.50,12.500,uncertain,,,,
    2026-06-01T06:10:00Z,5515.0,17.50,12.500,uncertain,,,,
    2026-06-01T06:20:00Z,5515.1,17.50,12.500,converted,liquid,811.500,10143.750,

    """
  with_coarse_table(() => {
    expect run_command("convert table curve - --temperature-tolerance 1", input: input)
      == CommandResult { stdout }
  })
}

test "extra columns may share a name, as in a logger's export" with scenarios {
  with_small_table(() => {
    input = "time,pressure_kpa,quality,temperature_c,quality,volume_m3,quality\n"
      + "2027-01-01T00:00:00Z,5500,good,5,good,2,good\n"
    result = run_command("convert table curve -", input: input)
    expect result.stderr == "" and result.stdout.ends_with(",1805.000,\n")
  })
}

table Heading | text: Str {
  empty       | ""
  blank       | " "
  quality     | "quality"
  padded      | " quality"
  similar     | "pressure"
}

data Extra { heading: Heading, place: u8 }
type Extras = List<Extra> where it.size <= 5

// Adds a column of 7s to a file, which would pass for a figure if it were read.
fn add_column(file: Str, heading: Str, place: Int) {
  contents = read_file(file) else panic("with_files wrote it")
  var widened = ""
  for index, line in contents.lines() {
    var cells = line.split(',').list()
    cells.insert(place % (cells.size + 1), if index == 0 { heading } else { "7" })
    widened.add("{cells.join(",")}\n")
  }

  write_file(file, widened)
}

test "extra columns change nothing, in any of the files" (extras: Extras) with scenarios {
  with_small_table(() => {
    plain = run_command("convert table curve readings")
    for file in ["table", "curve", "readings"] {
      for extra in extras { add_column(file, extra.heading.text, extra.place) }
    }

    expect run_command("convert table curve readings") == plain
  })
}

test "a column that's needed can't be given twice" with scenarios {
  file = each("table", "curve", "readings")
  heading = each("pressure_kpa", " pressure_kpa")
  place = each(0..3)
  with_small_table(() => {
    add_column(file, heading, place)
    result = run_command("convert table curve readings")
    expect result.exit_code == 1 and result.stdout.lines().size <= 1
    expect result.stderr == "density: {file}: the header repeats the column pressure_kpa\n"
  })
}

test "a file without a header isn't taken for one without readings" with scenarios {
  contents = each("", "2027-01-01T00:00:00Z,5500,5,1\n")
  expect_refused("readings", contents, "the header has no column time")
}

test "a bad reading stops the run, and its line is named" with scenarios {
  (row, problem) = each(
    (
      "2027-01-01T00:00:00Z,,5,1",
      "pressure_kpa: is empty, but must be a number with at most 1 decimal places, on line 2",
    ),
    (
      "2027-01-01T00:00:00Z,5500.25,5,1",
      "pressure_kpa: must be a number with at most 1 decimal places, on line 2",
    ),
    ("2027-01-01T00:00:00Z,5500,5,-1", "volume_m3: must be at least 0, on line 2"),
    (
      "2027-02-30T00:00:00Z,5500,5,1",
      "time: must be a date and time, such as 2026-01-02T03:04:05Z, on line 2",
    ),
    (
      "2027-01-01T00:00:00Z,5500,5",
      "line 2: a row has a different number of cells than the header",
    ),
    ("2027-01-01T00:00:00Z,5500,5,\"1", "line 2: a quote isn't closed"),
  )
  expect_refused("readings", readings_header + row, problem)
}

test "a bad row after good ones leaves no report, and only the rows before it" with scenarios {
  with_small_table(() => {
    good = "2027-01-01T08:00:00Z,5500,5,10\n"
    input = readings_header + good + "2027-01-01T09:00:00Z,5500,5,-1\n" + good
    stderr = "density: standard input: volume_m3: must be at least 0, on line 3\n"
    for command in ["compare", "book"] {
      expect run_command("{command} table curve -", input: input)
        == CommandResult { exit_code: 1, stderr }
    }

    stdout = run_command("convert table curve -", input: readings_header + good).stdout
    expect run_command("convert table curve -", input: input)
      == CommandResult { exit_code: 1, stdout, stderr }
  })
}

test "ditto marks stop the run, and don't merge the rows between them" with scenarios {
  with_fine_table(() => {
    write_file(
      "readings",
      """
        time,pressure_kpa,temperature_c,volume_m3,note
        2026-06-01T00:00:00Z,5900,19.5,15,"pump 2, ""B\"\"\"
        2026-06-01T00:10:00Z,5900,19.5,15,"
        2026-06-01T00:20:00Z,5900,19.5,15,
        2026-06-01T00:30:00Z,5900,19.5,15,"

        """,
    )
    expect run_command("convert table curve readings") == CommandResult {
      exit_code: 1,
      stdout: """
        time,pressure_kpa,temperature_c,volume_m3,status,phase,density_kg_m3,mass_kg,caution
        2026-06-01T00:00:00Z,5900.0,19.50,15.000,converted,liquid,787.162,11807.430,

        """,
      stderr: "density: readings: line 3: a quote isn't closed\n",
    }
  })
}

test "a line break in a quoted cell is refused even if it's meant" with scenarios {
  with_fine_table(() => {
    write_file(
      "curve",
      """
        temperature_c,pressure_kpa,source
        18,5465.2,handbook
        19,5596,"handbook,
        second edition"
        20,5729.2,
        21,5864.9,

        """,
    )
    write_readings("2026-06-01T00:00:00Z,5900,19.5,15\n")
    expect run_command("compare table curve readings")
      == CommandResult { exit_code: 1, stderr: "density: curve: line 3: a quote isn't closed\n" }
  })
}

// What a row ends with: its note, and then whatever comes before the next row.
table RowEnd | text: Str {
  plain      | "ok\n"
  windows    | "\r\n"
  blank_line | "\n\n"
  quoted     | "\"a, \"\"b\"\"\"\n"
  quoted_row | "\"see 2027-01-01T00:00:00Z,5500,5,1,\"\r\n"
}

type RowEnds = List<RowEnd> where it.size <= 8

test "each row is counted once, however it ends" (ends: RowEnds, is_trimmed: Bool) with scenarios {
  rows = ends.map(end => "2027-01-01T00:00:00Z,5500,5,1,{end.text}")
  whole = "{readings_header.trim()},note\n{rows.join("")}"
  input = if is_trimmed { whole.trim() } else { whole[..] }
  with_small_table(() => {
    expect run_command("convert table curve -", input: input).stdout.lines().size == 1 + ends.size
    report = run_command("compare table curve -", input: input).stdout
    total = report.lines().first_where(line => line.starts_with("Total")) else ""
    expect total.words().get(1) == "{ends.size}"
  })
}

// Notes as people type them, whose quotes may or may not pair up.
table Note | text: Str {
  ditto    | "\""
  opening  | "\"see"
  closing  | "3\""
  quoted   | "\"a, b\""
  empty    | ""
}

table LineEnd | text: Str {
  unix        | "\n"
  windows     | "\r\n"
  old_mac     | "\r"
}

// The first of these ends the header.
type NotedLines = List<(Note, LineEnd)> where 1 <= it.size <= 5

test "whatever the notes hold, every row is listed or the run fails" (lines: NotedLines)
    with scenarios {
  var input = ""
  for index, (note, end) in lines {
    cells = if index == 0 { readings_header.trim() } else { "2027-01-01T00:00:00Z,5500,5,1" }
    input.add("{cells},{note.text}{end.text}")
  }

  with_small_table(() => {
    result = run_command("convert table curve -", input: input)
    if lines.all(((note, end)) => note is :quoted | :empty and end is not :old_mac) {
      expect result.exit_code == 0
    }

    if result.exit_code == 0 {
      expect result.stdout.lines().size == lines.size
    } else {
      expect result.exit_code == 1 and result.stderr.starts_with("density: standard input: line ")
    }
  })
}

test "a quoted line break is refused where it opens, in any line of any file" with scenarios {
  file = each("table", "curve", "readings")
  line_number = each(1, 2, 4)
  end = each(LineEnd.all)
  problem: Str = if end is :old_mac {
    "a CR isn't followed by an LF"
  } else {
    "a quote isn't closed"
  }

  with_small_table(() => {
    contents = read_file(file) else panic("with_files wrote it")
    var noted = ""
    for index, line in contents.lines() {
      gap = if index + 1 == line_number { end.text } else { " " }
      noted.add("\"two{gap}lines\",{line}\n")
    }

    write_file(file, noted)
    expect run_command("compare table curve readings")
      == CommandResult { exit_code: 1, stderr: "density: {file}: line {line_number}: {problem}\n" }
  })
}
