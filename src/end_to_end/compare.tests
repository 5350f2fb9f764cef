// The report that `compare` prints.
import server/scenarios { CommandResult, run_command }
import ../main {
  readings_header, with_coarse_table, with_critical_table, with_small_table, write_readings,
}

test "compare reports each day's tonnage, what it left out, and the cells responsible"
    with scenarios {
  with_small_table(() => {
    expect run_command("compare table curve readings") == CommandResult {
      stdout: """
        Tonnes injected, over the converted readings
        Day (UTC)   Readings  Converted  Uncertain  Outside   Old t   New t  Change t
        2027-01-01         3          2          1        0  15.675  17.425    +1.750
        2027-01-02         2          1          0        1   9.075   3.500    -5.575
        Total              5          3          1        1  24.750  20.925    -3.825

        Left out of both the old and the new tonnage
        Day (UTC)   Uncertain m³  Old t  Low t  High t  Outside m³
        2027-01-01        10.000  5.495  1.400   8.800       0.000
        2027-01-02         0.000  0.000  0.000   0.000       7.500
        Total             10.000  5.495  1.400   8.800       7.500

        Converted with a caution, and included in both tonnages
        Day (UTC)   Near curve  Mixed cell  Tonnes
        2027-01-01           0           0   0.000
        2027-01-02           0           0   0.000
        Total                0           0   0.000

        Cells responsible, with the largest change first
        Cell         kPa      °C  Converted  Uncertain  Old t  New t  Change t
        #1    4000..5000  10..20          1          0  9.075  3.500    -5.575
        #2    5000..6000  10..20          1          1  6.650  8.400    +1.750

        Map of the table along the boundary, with liquid above and gas below
        kPa \\ °C    0..10  10..20  20..40
        6000..8000      .       .       /
        5000..6000      .      #2       /
        4000..5000      /      #1       .
        #N is listed above, / is touched by the boundary but had no readings, and . is untouched.

        """,
    }
  })
}

test "there's no map without a reading in a touched cell" with scenarios {
  input = readings_header + each("", "2027-01-01T08:00:00Z,5500,5,10")
  with_small_table(() => {
    result = run_command("compare table curve -", input: input)
    expect result.stdout.ends_with("\n\nNo cell makes a difference.\n")
  })
}

test "compare counts each day's cautions, and gives their mass" with scenarios {
  entries = """
    7000,30,266.9
    7000,35,220.4
    7500,30,660.8
    7500,35,273.7
    8000,30,702.1
    8000,35,425.1
    8500,30,726.6
    8500,35,608.5
    """
  with_critical_table(entries, () => {
    write_readings("""
      2026-06-01T00:00:00Z,7500,30.9,10.5
      2026-06-01T00:05:00Z,7700,33,12.25
      2026-06-01T00:10:00Z,7600,30.5,9
      2026-06-02T00:15:00Z,7300,30.5,8
      2026-06-02T00:20:00Z,7100,34,20
      2026-06-02T00:25:00Z,1500,20,2
      2026-06-03T00:30:00Z,8200,31,11.111
      """)
    expect run_command("compare table curve readings --pressure-tolerance 150") == CommandResult {
      stdout: """
        Tonnes injected, over the converted readings
        Day (UTC)   Readings  Converted  Uncertain  Outside   Old t   New t  Change t
        2026-06-01         3          3          0        0  17.675  17.675     0.000
        2026-06-02         3          1          1        1   5.080   4.594    -0.486
        2026-06-03         1          1          0        0   7.436   7.436     0.000
        Total              7          5          1        1  30.191  29.705    -0.486

        Left out of both the old and the new tonnage
        Day (UTC)   Uncertain m³  Old t  Low t  High t  Outside m³
        2026-06-01         0.000  0.000  0.000   0.000       0.000
        2026-06-02         8.000  3.825  1.763   5.286       2.000
        2026-06-03         0.000  0.000  0.000   0.000       0.000
        Total              8.000  3.825  1.763   5.286       2.000

        Converted with a caution, and included in both tonnages
        Day (UTC)   Near curve  Mixed cell  Tonnes
        2026-06-01           1           2  17.675
        2026-06-02           0           0   0.000
        2026-06-03           0           1   7.436
        Total                1           3  25.111

        Cells responsible, with the largest change first
        Cell         kPa      °C  Converted  Uncertain  Old t  New t  Change t
        #1    7000..7500  30..35          1          1  5.080  4.594    -0.486

        Map of the table along the boundary, with liquid above and gas below
        kPa \\ °C    30..35
        7000..7500      #1
        #N is listed above, / is touched by the boundary but had no readings, and . is untouched.

        """,
    }
  })
}

test "compare counts identical rows twice, and has no row for a day without readings"
    with scenarios {
  with_coarse_table(() => {
    write_readings("""
      2026-06-04T09:00:00Z,5250,19,20
      2026-06-02T00:30:00+01:00,6200,22,10
      2026-06-01T12:00:00Z,5500,16,10
      2026-06-01T12:00:00Z,5500,16,10
      2026-06-01T19:00:00-05:00,5700,20,4
      2026-06-04T10:00:00Z,6500,12,10
      """)
    expect run_command("compare table curve readings") == CommandResult {
      stdout: """
        Tonnes injected, over the converted readings
        Day (UTC)   Readings  Converted  Uncertain  Outside   Old t   New t  Change t
        2026-06-01         3          3          0        0  18.500  24.401    +5.901
        2026-06-02         1          0          1        0   0.000   0.000     0.000
        2026-06-04         2          2          0        0  15.879  11.535    -4.344
        Total              6          5          1        0  34.379  35.936    +1.557

        Left out of both the old and the new tonnage
        Day (UTC)   Uncertain m³  Old t  Low t  High t  Outside m³
        2026-06-01         0.000  0.000  0.000   0.000       0.000
        2026-06-02         4.000  2.362  0.524   3.132       0.000
        2026-06-04         0.000  0.000  0.000   0.000       0.000
        Total              4.000  2.362  0.524   3.132       0.000

        Converted with a caution, and included in both tonnages
        Day (UTC)   Near curve  Mixed cell  Tonnes
        2026-06-01           0           0   0.000
        2026-06-02           0           0   0.000
        2026-06-04           0           0   0.000
        Total                0           0   0.000

        Cells responsible, with the largest change first
        Cell         kPa      °C  Converted  Uncertain   Old t   New t  Change t
        #1    6000..7000  20..25          1          0   5.932   7.829    +1.897
        #2    5000..6000  15..20          3          0  19.732  19.392    -0.340
        #3    5000..6000  20..25          0          1   0.000   0.000     0.000

        Map of the table along the boundary, with liquid above and gas below
        kPa \\ °C    10..15  15..20  20..25
        6000..7000       .       .      #1
        5000..6000       /      #2      #3
        4000..5000       /       /       .
        #N is listed above, / is touched by the boundary but had no readings, and . is untouched.

        """,
    }
  })
}

test "compare leaves a failed gauge's volume out of both tonnages" with scenarios {
  with_coarse_table(() => {
    write_readings("""
      2026-06-01T00:00:00Z,6500,12,10
      2026-06-01T00:10:00Z,-9999,12,2.5
      """)
    expect run_command("compare table curve readings") == CommandResult {
      stdout: """
        Tonnes injected, over the converted readings
        Day (UTC)   Readings  Converted  Uncertain  Outside  Old t  New t  Change t
        2026-06-01         2          1          0        1  8.715  8.715     0.000
        Total              2          1          0        1  8.715  8.715     0.000

        Left out of both the old and the new tonnage
        Day (UTC)   Uncertain m³  Old t  Low t  High t  Outside m³
        2026-06-01         0.000  0.000  0.000   0.000       2.500
        Total              0.000  0.000  0.000   0.000       2.500

        Converted with a caution, and included in both tonnages
        Day (UTC)   Near curve  Mixed cell  Tonnes
        2026-06-01           0           0   0.000
        Total                0           0   0.000

        No cell makes a difference.

        """,
    }
  })
}
