// What `convert` lists for each reading, with its cautions.
import server/scenarios { CommandResult, run_command }
import ../listing
import ../main {
  curve_header, fine_table, readings_header, table_header, with_coarse_table, with_critical_table,
  with_files, with_fine_table, with_small_table, write_readings,
}

test "convert lists every reading, in order" with scenarios {
  with_small_table(() => {
    expect run_command("convert table curve readings") == CommandResult {
      stdout: """
        time,pressure_kpa,temperature_c,volume_m3,status,phase,density_kg_m3,mass_kg,caution
        2027-01-02T00:00:00Z,4500.0,15.00,30.000,converted,gas,116.667,3500.010,
        2027-01-01T08:00:00Z,5500.0,5.00,10.000,converted,liquid,902.500,9025.000,
        2027-01-01T23:30:00Z,5500.0,15.00,10.000,converted,liquid,840.000,8400.000,
        2027-01-01T10:00:00Z,5150.0,15.00,10.000,uncertain,,,,
        2027-01-02T11:00:00Z,-9999.0,15.00,7.500,outside,,,,

        """,
    }
  })
}

test "an entry on the curve isn't used, and the table includes its edges" with scenarios {
  with_coarse_table(() => {
    write_readings("""
      2026-06-01T00:00:00Z,5500,12.5,10
      2026-06-01T01:00:00Z,5250,19,10
      2026-06-01T02:00:00Z,5500,16,10
      2026-06-01T03:00:00Z,6000,20,10
      2026-06-01T04:00:00Z,5999.9,19.99,10
      2026-06-01T05:00:00Z,4000,10,10
      2026-06-01T06:00:00Z,7000,25,10
      2026-06-01T07:00:00Z,7000,25.01,10
      2026-06-01T08:00:00Z,5000,15,10
      """)
    expect run_command("convert table curve readings") == CommandResult {
      stdout: """
        time,pressure_kpa,temperature_c,volume_m3,status,phase,density_kg_m3,mass_kg,caution
        2026-06-01T00:00:00Z,5500.0,12.50,10.000,converted,liquid,863.333,8633.330,
        2026-06-01T01:00:00Z,5250.0,19.00,10.000,converted,gas,141.000,1410.000,
        2026-06-01T02:00:00Z,5500.0,16.00,10.000,converted,liquid,828.600,8286.000,
        2026-06-01T03:00:00Z,6000.0,20.00,10.000,converted,liquid,783.000,7830.000,
        2026-06-01T04:00:00Z,5999.9,19.99,10.000,converted,liquid,783.114,7831.140,
        2026-06-01T05:00:00Z,4000.0,10.00,10.000,converted,gas,108.000,1080.000,
        2026-06-01T06:00:00Z,7000.0,25.00,10.000,converted,liquid,743.000,7430.000,
        2026-06-01T07:00:00Z,7000.0,25.01,10.000,outside,,,,
        2026-06-01T08:00:00Z,5000.0,15.00,10.000,uncertain,,,,

        """,
    }
  })
}

test "each tolerance widens what's uncertain" with scenarios {
  with_small_table(() => {
    input = readings_header + "2027-01-01T00:00:00Z,5300,15,1"
    expect run_command("convert table curve -", input: input).stdout.contains(",converted,")
    for option in ["--pressure-tolerance 125", "--temperature-tolerance 1.2"] {
      result = run_command("convert table curve - {option}", input: input)
      expect result.stdout.ends_with(",uncertain,,,,\n")
    }
  })
}

// The real boundary is at 2629.8 kPa at -10.25 °C, and at 3066.7 kPa at -4.75 °C.
test "a reading is uncertain if the boundary is near it just past an end of the curve"
    with scenarios {
  input = readings_header + "2027-01-01T00:00:00Z,{each("2620,-10", "3080,-5")},1"
  entries = "2500,-10,65.6\n2500,-5,62.7\n3500,-10,987.6\n3500,-5,958.9"
  with_files(table_header + entries, curve_header + "-10,2648.6\n-5,3045.8", () => {
    expect run_command("convert table curve -", input: input).stdout.ends_with(",uncertain,,,,\n")
  })
}

// Converts the readings that these rows begin with, and expects to get the whole rows.
fn expect_listed(rows: Str, options: Str = "") {
  input = readings_header + rows.lines().map(row => row.split(',').list()[..4].join(",")).join("\n")
  expect run_command("convert table curve - {options}", input: input)
    == CommandResult { stdout: "{listing.header}{rows}\n" }
}

test "a reading in an untouched cell is cautioned as far as the tolerances reach" with scenarios {
  with_fine_table(() => {
    expect_listed("""
      2026-06-01T00:00:00Z,5745.0,19.90,10.000,converted,liquid,776.781,7767.810,near_curve
      2026-06-01T00:05:00Z,5754.2,19.75,10.000,converted,liquid,779.198,7791.980,near_curve
      2026-06-01T00:10:00Z,5754.3,19.75,10.000,converted,liquid,779.201,7792.010,
      2026-06-01T00:15:00Z,5739.9,19.90,10.000,uncertain,,,,
      2026-06-01T00:20:00Z,5700.0,19.10,10.000,converted,liquid,787.980,7879.800,
      2026-06-01T00:25:00Z,5499.9,19.00,10.000,converted,gas,177.593,1775.930,
      2026-06-01T00:30:00Z,6000.1,19.90,10.000,outside,,,,
      """)
  })
}

test "a reading is cautioned if the tolerances reach where the boundary might go on"
    with scenarios {
  with_files(fine_table, curve_header + "19,5596\n20,5729.2\n", () => {
    expect_listed("""
      2026-06-01T00:00:00Z,5700.0,19.00,10.000,converted,liquid,789.400,7894.000,
      2026-06-01T00:05:00Z,5520.0,19.10,10.000,uncertain,,,,
      2026-06-01T00:10:00Z,5200.0,19.24,10.000,converted,gas,156.082,1560.820,near_curve
      2026-06-01T00:15:00Z,5200.0,19.25,10.000,converted,gas,156.050,1560.500,
      2026-06-01T00:20:00Z,5900.0,19.00,10.000,converted,liquid,793.892,7938.920,
      2026-06-01T00:25:00Z,5900.0,19.75,10.000,converted,liquid,783.796,7837.960,
      2026-06-01T00:30:00Z,5900.0,19.76,10.000,converted,liquid,783.662,7836.620,near_curve
      """)
  })
}

test "past the critical point, near_curve comes before mixed_cell" with scenarios {
  entries = """
    7500,30,660.8
    7500,35,273.7
    7500,40,231.8
    8000,30,702.1
    8000,35,425.1
    8000,40,278.5
    8500,30,726.6
    8500,35,608.5
    8500,40,356.0
    9000,30,744.8
    9000,35,661.3
    9000,40,483.8
    """
  with_critical_table(entries, () => {
    expect_listed(
      """
        2026-06-01T00:00:00Z,7500.0,30.90,10.000,converted,liquid,591.122,5911.220,near_curve
        2026-06-01T00:05:00Z,7600.0,30.50,10.000,converted,liquid,632.552,6325.520,mixed_cell
        2026-06-01T00:10:00Z,7700.0,33.00,10.000,converted,supercritical,471.484,4714.840,mixed_cell
        2026-06-01T00:15:00Z,7700.0,38.00,10.000,converted,supercritical,283.992,2839.920,
        2026-06-01T00:20:00Z,8200.0,37.00,10.000,converted,supercritical,422.876,4228.760,mixed_cell
        2026-06-01T00:25:00Z,8800.0,32.00,10.000,converted,supercritical,698.584,6985.840,
        """,
      options: "--pressure-tolerance 150",
    )
  })
}

test "an entry of exactly 467.6 kg/m³ makes a cell mixed, and so does one with no weight"
    with scenarios {
  entries = """
    8000,35,467.6
    8000,36,400
    8000,37,350
    8200,35,467.6
    8200,36,467.599
    8200,37,420
    8400,35,600
    8400,36,560
    8400,37,467.601
    8600,35,640
    8600,36,600
    8600,37,550
    """
  with_critical_table(entries, () => {
    expect_listed("""
      2026-06-01T00:00:00Z,8100.0,35.50,10.000,converted,supercritical,450.700,4507.000,mixed_cell
      2026-06-01T00:05:00Z,8100.0,36.50,10.000,converted,supercritical,409.400,4094.000,
      2026-06-01T00:10:00Z,8200.0,37.00,10.000,converted,supercritical,420.000,4200.000,mixed_cell
      2026-06-01T00:15:00Z,8500.0,36.50,10.000,converted,supercritical,544.400,5444.000,
      """)
  })
}
