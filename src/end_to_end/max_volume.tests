// The limit on a reading's volume, which `convert`, `compare` and `book` share.
import server/scenarios { CommandResult, run_command }
import ../listing
import ../main {
  readings_header, with_fine_table, with_sample_table, with_small_table, write_readings,
}

test "a failed meter's 999999 stops the run, though a volume at the limit doesn't" with scenarios {
  rows = """
    2026-06-01T00:00:00Z,6500,20,{each("15", "5000")}
    2026-06-01T00:10:00Z,6500,20,{each("999999", "5000.001")}
    2026-06-01T00:20:00Z,6500,20,15
    """
  with_sample_table(() => {
    write_readings(rows)
    expect run_command("book table curve readings") == CommandResult {
      exit_code: 1,
      stderr: "density: readings: volume_m3: must be at most 5000.000 (--max-volume), on line 3\n",
    }
  })
}

test "--max-volume sets every command's limit, even for a reading outside the table"
    with scenarios {
  rows = """
    2026-06-01T00:00:00Z,6000,19,6000
    2026-06-01T00:10:00Z,{each("1500,19", "5660,19.5", "6000,19")},6000.001
    2026-06-01T00:20:00Z,6000,19,15
    """
  first = "2026-06-01T00:00:00Z,6000.0,19.00,6000.000,converted,liquid,796.700,4780200.000,\n"
  stderr = "density: readings: volume_m3: must be at most 6000.000 (--max-volume), on line 3\n"
  with_fine_table(() => {
    write_readings(rows)
    for command in ["convert", "compare", "book", "book --estimates"] {
      stdout = if command == "convert" { listing.header + first } else { "" }
      expect run_command("{command} table curve readings --max-volume 6000")
        == CommandResult { exit_code: 1, stdout, stderr }
      expect run_command("{command} table curve readings --max-volume 6000.001").exit_code == 0
    }
  })
}

fn convert_volume(volume: Str, limit: Str) -> CommandResult {
  input = "{readings_header}2027-01-01T00:00:00Z,5500,5,\"{volume}\""
  run_command("convert table curve - '--max-volume={limit}'", input: input)
}

const largest_volume = "9223372036854775.807"

test "--max-volume takes what the volume column takes" with scenarios {
  volume = each("0", "-0", "+15", ".5", "5.", "15.0000", "1500e-2", " 15\t", largest_volume)
  with_small_table(() => { expect convert_volume(volume, limit: volume).exit_code == 0 })
}

test "--max-volume refuses what the volume column refuses, and the error names it" with scenarios {
  volume = each("", " ", "-1", "-0.001", "0.0001", "1e3", "1,5", "1\n", "x", "9223372036854775.808")
  with_small_table(() => {
    expect convert_volume(volume, limit: largest_volume).exit_code == 1
    result = convert_volume("0", limit: volume)
    expect result.exit_code == 2 and result.stdout == "" and result.stderr.contains("--max-volume")
  })
}
