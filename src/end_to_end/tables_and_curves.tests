// The tables and curves that are refused, and what the errors say.
import server/scenarios { CommandResult, run_command, write_file }
import ../fixtures
import ../main {
  coarse_table, curve_header, expect_refused, fine_table, readings_header, sample_curve,
  sample_table, table_header, with_coarse_table, with_fine_table, with_sample_table, write_readings,
}

test "a table with a missing entry is refused" with scenarios {
  contents = table_header + "4000,0,920\n4000,10,110\n5000,0,930\n"
  expect_refused("table", contents, "the table has no entry for 5000.0 kPa and 10.00 °C")
}

test "compare prints nothing if an entry is missing from the middle of the table" with scenarios {
  with_coarse_table(() => {
    write_file("table", coarse_table.replace("6000,15,840\n", ""))
    write_readings("2026-06-01T00:00:00Z,6500,12,10\n")
    expect run_command("compare table curve readings") == CommandResult {
      exit_code: 1,
      stderr: "density: table: the table has no entry for 6000.0 kPa and 15.00 °C\n",
    }
  })
}

test "a table that's too small, repeats an entry or could overflow the C code is refused"
    with scenarios {
  (rows, problem) = each(
    ("4000,0,920", "the table needs at least two pressures and two temperatures"),
    ("4000,0,920\n4000.0,0,921", "the table has two entries for 4000.0 kPa and 0.00 °C"),
    ("-0.1,0,920", "pressure_kpa: must be 0 to 1000000, on line 2"),
    ("1000000.1,0,920", "pressure_kpa: must be 0 to 1000000, on line 2"),
    ("4000,-273.16,920", "temperature_c: must be -273.15 to 1000, on line 2"),
    ("4000,1000.01,920", "temperature_c: must be -273.15 to 1000, on line 2"),
    ("4000,0,-0.001", "density_kg_m3: must be 0 to 2000, on line 2"),
    ("4000,0,2000.001", "density_kg_m3: must be 0 to 2000, on line 2"),
  )
  expect_refused("table", table_header + rows, problem)
}

test "a typo that puts the table out of order is refused" with scenarios {
  (right, typo, problem) = each(
    (
      "6500,20,797.420",
      "6500,20,977.420",
      "847.549 kg/m³ at 6500.0 kPa and 15.00 °C, and 977.420 kg/m³ at 6500.0 kPa and 20.00 °C",
    ),
    (
      "8000,45,241.255",
      "8000,45,24.125",
      "209.414 kg/m³ at 7500.0 kPa and 45.00 °C, and 24.125 kg/m³ at 8000.0 kPa and 45.00 °C",
    ),
    (
      "10000,20,856.088",
      "10000,20,889.740",
      "889.739 kg/m³ at 10000.0 kPa and 15.00 °C, and 889.740 kg/m³ at 10000.0 kPa and 20.00 °C",
    ),
  )
  stderr = "density: table: density can't fall with pressure or rise with temperature, "
    + "but the table has {problem}\n"
  with_sample_table(() => {
    write_file("table", sample_table.replace(right, typo))
    for command in ["convert", "compare", "book"] {
      expect run_command("{command} table curve readings") == CommandResult { exit_code: 1, stderr }
    }
  })
}

test "a table may have equal densities, but can't be out of order by 0.001 kg/m³" with scenarios {
  with_fine_table(() => {
    write_file("table", fine_table.replace("783.7", "796.7").replace("140.8", "143.0"))
    expect run_command("compare table curve readings").exit_code == 0

    write_file("table", fine_table.replace("783.7", "796.701"))
    result = run_command("compare table curve readings")
    expect result.exit_code == 1 and result.stdout == ""
    expect result.stderr.starts_with("density: table: density can't fall")
  })
}

test "a curve that's a lone point, falls or starts late is refused" with scenarios {
  (points, problem) = each(
    ("0,3500", "the curve needs at least two points"),
    ("0,3500\n20,3400\n31,7400", "pressure and temperature don't both rise at 20.00 °C"),
    ("0.01,3500\n20,5700\n31,7400", "the curve starts above the table's lowest temperature"),
  )
  expect_refused("curve", curve_header + points, problem)
}

test "a curve that's cut short is refused" with scenarios {
  contents = curve_header + "0,3500\n20,5700\n"
  expect_refused("curve", contents, "the curve stops short of the critical point, at 30.98 °C")
}

test "a curve with rows missing is refused, and doesn't turn liquid into gas" with scenarios {
  gap = sample_curve.cut_text("\n11,").0 + "\n25," + (sample_curve.cut_text("\n25,").1 else "")
  input = readings_header + "2026-06-01T00:00:00Z,5340,17,15"
  problem = "the curve has no point between 10.00 and 25.00 °C, which are more than 5 °C apart"
  with_sample_table(() => {
    expect run_command("convert table curve -", input: input).stdout.ends_with(",uncertain,,,,\n")

    write_file("curve", gap)
    for command in ["convert", "compare", "book"] {
      expect run_command("{command} table curve -", input: input)
        == CommandResult { exit_code: 1, stderr: "density: curve: {problem}\n" }
    }
  })
}

test "a curve that puts an entry on the wrong side is refused" with scenarios {
  in_bar = fixtures.curve.map(point => "{point.temperature},{point.pressure.div(100, :half_up)}")
  too_high = fixtures.curve.map(point => "{point.temperature},{point.pressure + 600}")
  (points, problem) = each(
    (in_bar, "4000.0 kPa and 10.00 °C liquid, but the table has 110.000"),
    (too_high, "4000.0 kPa and 0.00 °C gas, but the table has 920.000"),
  )
  contents = curve_header + points.join("\n")
  expect_refused("curve", contents, "the curve makes {problem} kg/m³ there")
}

test "convert prints nothing if the curve is in bar" with scenarios {
  problem = "the curve makes 4000.0 kPa and 10.00 °C liquid, but the table has 108.000 kg/m³ there"
  with_coarse_table(() => {
    write_file("curve", curve_header + "5,39.5\n10,45\n15,50\n20,57\n25,64\n30,72\n")
    write_readings("2026-06-01T00:00:00Z,6500,12,10\n")
    expect run_command("convert table curve readings")
      == CommandResult { exit_code: 1, stderr: "density: curve: {problem}\n" }
  })
}
