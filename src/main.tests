// Sets up a simulated machine to run the real main on. The tests in end_to_end/ share these
// helpers, with a file for each subject. Those here are of `sample` and of the command line itself.
import server/scenarios { CommandResult, run_command, write_file }
import ./fixtures

pub const table_header = "pressure_kpa,temperature_c,density_kg_m3\n"
pub const curve_header = "temperature_c,pressure_kpa\n"
pub const readings_header = "time,pressure_kpa,temperature_c,volume_m3\n"

const usual_readings = """
  2027-01-02T00:00:00Z,4500,15,30
  2027-01-01T08:00:00Z,5500,5,10
  2027-01-02T00:30:00+01:00,5500,15,10
  2027-01-01T10:00:00Z,5150,15,10
  2027-01-02T11:00:00Z,-9999,15,7.5
  """

// Runs the scene on a machine that has the files `table`, `curve` and `readings`.
pub fn with_files(densities: Str, curve: Str, scene: fn()) {
  scenarios.run(main, autostart: false, () => {
    write_file("table", densities)
    write_file("curve", curve)
    write_readings(usual_readings)
    scene()
  })
}

pub fn write_readings(rows: Str) { write_file("readings", readings_header + rows) }

// The table and the curve in fixtures.tests.
pub fn with_small_table(scene: fn()) {
  entries = fixtures.entries.map(entry => "{entry.pressure},{entry.temperature},{entry.density}")
  curve = fixtures.curve.map(point => "{point.temperature},{point.pressure}")
  with_files(table_header + entries.join("\n"), curve_header + curve.join("\n"), scene)
}

// Liquid in the two upper rows and gas in the two lower, with the curve in the cell between them.
pub const fine_table = table_header + """
  5000,19,143.0
  5000,20,140.8
  5500,19,177.6
  5500,20,173.0
  5740,19,789.4
  5740,20,775.2
  6000,19,796.7
  6000,20,783.7
  """

pub fn with_fine_table(scene: fn()) {
  with_files(fine_table, curve_header + "18,5465.2\n19,5596\n20,5729.2\n21,5864.9\n", scene)
}

// The curve passes exactly through the entry at 5000 kPa and 15 °C.
pub const coarse_table = table_header
  + "4000,10,108\n4000,15,102\n4000,20,97\n4000,25,93\n"
  + "5000,10,868\n5000,15,500\n5000,20,141\n5000,25,131\n"
  + "6000,10,882\n6000,15,840\n6000,20,783\n6000,25,190\n"
  + "7000,10,893\n7000,15,855\n7000,20,809\n7000,25,743\n"

pub fn with_coarse_table(scene: fn()) {
  curve = "5,3950\n10,4500\n15,5000\n20,5700\n25,6400\n30,7200\n"
  with_files(coarse_table, curve_header + curve, scene)
}

// A table of these entries, with a curve that ends at the critical point.
pub fn with_critical_table(entries: Str, scene: fn()) {
  with_files(table_header + entries, curve_header + "29,7050.8\n30,7213.6\n30.98,7377.3\n", scene)
}

pub const sample_table: Str = embed "../sample/table.csv"
pub const sample_curve: Str = embed "../sample/boundary.csv"

pub fn with_sample_table(scene: fn()) { with_files(sample_table, sample_curve, scene) }

pub fn expect_refused(file: Str, contents: Str, problem: Str) {
  with_small_table(() => {
    write_file(file, contents)
    result = run_command("convert table curve readings")
    expect (result.exit_code, result.stderr) == (1, "density: {file}: {problem}\n")
    expect run_command("book table curve readings") == CommandResult { ..result, stdout: "" }
  })
}

pub const ledger_header = "day,measured,estimated,unbooked,repeats,cautioned,missing,"
  + "measured_t,estimated_t,booked_t,unbooked_m3\n"

pub const estimates_header = "day,time,volume_m3,source_time,density_kg_m3,mass_kg\n"

// Books the rows by the fine table, and expects this output below the header that the options ask
// for.
pub fn expect_booked(rows: Str, output: Str, options: Str = "") {
  header = if options.contains("--estimates") { estimates_header } else { ledger_header }
  with_fine_table(() => {
    write_readings(rows)
    expect run_command("book table curve readings {options}")
      == CommandResult { stdout: "{header}{output}\n" }
  })
}

test "made-up readings repeat with their seed, and are of every kind" with scenarios {
  with_small_table(() => {
    input = run_command("sample --days 3").stdout
    expect input.lines().size == 1 + 3 * 144
    expect run_command("sample --days 3 --seed 1").stdout == input
    expect run_command("sample --days 3 --seed 2").stdout != input

    listed = run_command("convert table curve -", input: input).stdout
    for kind in [",liquid,", ",gas,", ",uncertain,", ",outside,"] { expect listed.contains(kind) }
  })
}

test "wrong arguments and missing files exit with 2" with scenarios {
  with_small_table(() => {
    expect run_command("convert x curve readings")
      == CommandResult { exit_code: 2, stderr: "density: \"x\": no such file or folder\n" }
    expect run_command("convert table curve").exit_code == 2
    expect run_command("convert table curve readings --temperature-tolerance -1").exit_code == 2
  })
}
