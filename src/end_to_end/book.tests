// The ledger and the estimates that `book` prints, and the rows and options that it refuses.
import server/scenarios { CommandResult, run_command, write_file }
import ../main {
  expect_booked, ledger_header, readings_header, with_coarse_table, with_fine_table,
  with_sample_table, with_small_table, write_readings,
}

// The reading at 23:40 has a caution, so it's no source for the two after it.
const across_midnight = """
  2026-06-01T21:50:00Z,5660,19.5,7
  2026-06-01T22:00:00Z,6000,19,10
  2026-06-01T22:10:00Z,5660,19.5,12
  2026-06-01T22:20:00Z,5500,19,10
  2026-06-01T22:30:00Z,1500,19.5,2
  2026-06-01T23:30:00Z,6000,20,10
  2026-06-01T23:40:00Z,5745,19.9,10
  2026-06-01T23:50:00Z,5660,19.5,5
  2026-06-02T00:00:00Z,5670,19.5,4
  2026-06-02T00:10:00Z,1500,19.5,1.5
  2026-06-02T00:20:00Z,6000,19,10
  2026-06-02T00:30:00Z,5660,19.5,3
  2026-06-02T00:40:00Z,6000,19,10
  2026-06-02T00:50:00Z,5000,20,10
  """

test "book prints each day's measured, estimated and unbooked readings" with scenarios {
  expect_booked(across_midnight, """
    2026-06-01,4,2,2,0,1,136,25.348,6.050,31.398,9.000
    2026-06-02,3,2,1,0,0,138,17.342,5.525,22.867,1.500
    total,7,4,3,0,1,274,42.690,11.575,54.265,10.500
    """)
}

test "--estimates lists each estimate with its source, in time order" with scenarios {
  rows = each(across_midnight, across_midnight.lines().reversed().join("\n"))
  expect_booked(
    rows,
    """
      2026-06-01,2026-06-01T22:10:00Z,12.000,2026-06-01T22:20:00Z,177.600,2131.200
      2026-06-01,2026-06-01T23:50:00Z,5.000,2026-06-01T23:30:00Z,783.700,3918.500
      2026-06-02,2026-06-02T00:00:00Z,4.000,2026-06-01T23:30:00Z,783.700,3134.800
      2026-06-02,2026-06-02T00:30:00Z,3.000,2026-06-02T00:20:00Z,796.700,2390.100
      """,
    options: "--estimates",
  )
}

test "both of an estimate's sources have to be within --reach" with scenarios {
  expect_booked(
    """
      2026-06-01T00:00:00Z,6000,19,10
      2026-06-01T00:09:59Z,5660,19.5,1
      2026-06-01T00:10:00Z,5660,19.5,2
      2026-06-01T00:30:00Z,5660,19.5,4
      2026-06-01T00:30:01Z,5660,19.5,8
      2026-06-01T00:40:00Z,6000,20,10
      """,
    """
      2026-06-01,2,2,2,0,0,140,15.804,4.702,20.506,9.000
      total,2,2,2,0,0,140,15.804,4.702,20.506,9.000
      """,
    options: "--reach 30",
  )
}

test "the site sets its days and slots, and a repeat may be written differently" with scenarios {
  expect_booked(
    """
      2026-06-04T06:00:00-05:00,6000,20,5
      2026-06-01T10:59:59Z,6000,19,10
      2026-06-01T11:00:00Z,6000,19,20
      2026-06-01T16:59:59Z,5000,19,10
      2026-06-02T05:59:00-05:00,5745,19.9,10
      2026-06-01T13:00:00+02:00,6000.0,19.00,20.000
      2026-06-02T10:59:00Z,5745,19.9,10
      2026-06-01T11:00:00Z,6000,19,20
      2026-06-02T17:00:00Z,1500,19,2
      2026-06-02T17:00:00Z,1500,19,2
      """,
    """
      2026-05-31,1,0,0,0,0,3,7.967,0.000,7.967,0.000
      2026-06-01,3,0,0,3,1,2,25.132,0.000,25.132,0.000
      2026-06-02,0,0,1,1,0,3,0.000,0.000,0.000,2.000
      2026-06-03,0,0,0,0,0,4,0.000,0.000,0.000,0.000
      2026-06-04,1,0,0,0,0,3,3.919,0.000,3.919,0.000
      total,5,0,1,4,1,15,37.018,0.000,37.018,2.000
      """,
    options: "--day-start 06:00-05:00 --interval 360",
  )
}

test "a leap second is the second after it, and a reading just before its mark misses its slot"
    with scenarios {
  with_coarse_table(() => {
    write_readings("""
      2016-12-31T23:59:60Z,6500,12,10
      2017-01-01T00:00:00Z,6500,12,10
      2017-01-01T05:59:59Z,6500,12,10
      2017-01-01T12:00:00Z,6500,12,10
      2017-01-01T18:00:01Z,6500,12,10
      """)
    expect run_command("book table curve readings --interval 360") == CommandResult {
      stdout: """
        day,measured,estimated,unbooked,repeats,cautioned,missing,measured_t,estimated_t,booked_t,unbooked_m3
        2017-01-01,4,0,0,1,0,1,34.860,0.000,34.860,0.000
        total,4,0,0,1,0,1,34.860,0.000,34.860,0.000

        """,
    }
  })
}

test "the ledger adds up as it's printed" with scenarios {
  expect_booked(
    """
      2026-06-01T00:00:00Z,5000,19,0.75
      2026-06-01T00:10:00Z,5660,19.5,1.5
      2026-06-01T00:20:00Z,5000,19,0.75
      2026-06-02T00:00:00Z,5000,19,0.75
      2026-06-02T00:10:00Z,5660,19.5,1.5
      2026-06-02T00:20:00Z,5000,19,0.75
      """,
    """
      2026-06-01,2,1,0,0,0,0,0.215,0.215,0.430,0.000
      2026-06-02,2,1,0,0,0,0,0.215,0.215,0.430,0.000
      total,4,2,0,0,0,0,0.430,0.430,0.860,0.000
      """,
    options: "--day-start 00:00+05:30 --interval 1440",
  )
}

test "with no readings, the ledger is a total of zeros" with scenarios {
  with_fine_table(() => {
    expect run_command("book table curve -", input: readings_header)
      == CommandResult { stdout: "{ledger_header}total,0,0,0,0,0,0,0.000,0.000,0.000,0.000\n" }
  })
}

test "book takes the tolerances" with scenarios {
  expect_booked(
    "2026-06-01T00:00:00Z,5660,19.5,10",
    "2026-06-01,1,0,0,0,0,143,1.753,0.000,1.753,0.000\ntotal,1,0,0,0,0,143,1.753,0.000,1.753,0.000",
    options: "--pressure-tolerance 0 --temperature-tolerance 0",
  )
}

test "rows that differ about one moment are named by their lines" with scenarios {
  (gap, last_line) = each(("", 4), ("\r\n\n", 6))
  rows = """
    2026-06-01T00:00:00Z,6000,19,10
    2026-06-01T00:10:00Z,6000,19,10
    {gap}2026-06-01T02:00:00+02:00,6000,19,10.001
    """
  problem = "lines 2 and {last_line} have different figures for 2026-06-01T00:00:00Z"
  with_fine_table(() => {
    write_readings(rows)
    expect run_command("book table curve readings")
      == CommandResult { exit_code: 1, stderr: "density: readings: {problem}\n" }
    expect run_command("book table curve - --estimates", input: readings_header + rows)
      == CommandResult { exit_code: 1, stderr: "density: standard input: {problem}\n" }
  })
}

test "book refuses a week that's overlapped by a copy 1 ms later" with scenarios {
  with_sample_table(() => {
    week = run_command("sample --days 7").stdout
    expect run_command("book table curve -", input: week).stdout.ends_with(",11312.962,17.943\n")

    write_file("readings", week + week[readings_header.size..].replace("Z,", ".001Z,"))
    expect run_command("book table curve readings") == CommandResult {
      exit_code: 1,
      stderr: "density: readings: lines 2 and 1010 are less than a second apart\n",
    }
  })
}

test "only book refuses rows that are less than a second apart" with scenarios {
  last = each("2026-06-01T01:59:59.001+02:00,6000,19,15", "2026-06-01T00:00:00.25Z,5660,19.5,1")
  rows = "2026-06-01T00:00:00Z,6000,19,15\n2026-06-01T00:10:00Z,6000,19,15\n{last}"
  stderr = "density: readings: lines 2 and 4 are less than a second apart\n"
  with_fine_table(() => {
    write_readings(rows)
    for options in ["", "--method line --estimates"] {
      expect run_command("book table curve readings {options}")
        == CommandResult { exit_code: 1, stderr }
    }

    for command in ["convert", "compare"] {
      expect run_command("{command} table curve readings").exit_code == 0
    }
  })
}

test "an option of book's that's malformed or out of range is named" with scenarios {
  (option, value) = each(
    ("--interval", each("7", "0", "-10", "2880", "1.5")),
    ("--reach", each("-1", "1441", "1h")),
    ("--day-start", each("06:00", "24:00Z")),
    ("--method", each("mean", "Line", "lin")),
  )
  with_small_table(() => {
    result = run_command("book table curve readings {option} {value}")
    expect result.exit_code == 2 and result.stdout == "" and result.stderr.contains(option)
  })
}

test "book exits with 2 if its readings can't be found" with scenarios {
  with_coarse_table(() => {
    expect run_command("book table curve absent")
      == CommandResult { exit_code: 2, stderr: "density: \"absent\": no such file or folder\n" }
  })
}
