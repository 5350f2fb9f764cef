// How `book --method line` estimates, and how that differs from the default.
import server/scenarios { CommandResult, run_command }
import ../main {
  estimates_header, expect_booked, readings_header, with_critical_table, with_sample_table,
}

// Three uncertain readings between two liquid sources, and then one between two of gas.
const two_gaps = """
  2026-06-01T23:30:00Z,6000,19,10
  2026-06-01T23:40:00Z,5660,19.5,12
  2026-06-01T23:50:00Z,5660,19.5,5
  2026-06-02T00:00:00Z,5670,19.5,4
  2026-06-02T00:10:00Z,6000,20,10
  2026-06-02T00:20:00Z,5000,20,10
  2026-06-02T00:30:00Z,5660,19.5,6
  2026-06-02T00:50:00Z,5500,19,10
  """

test "--method line books each estimate on the line between its sources" with scenarios {
  expect_booked(
    two_gaps,
    """
      2026-06-01,1,2,0,0,0,141,7.967,13.472,21.439,0.000
      2026-06-02,3,2,0,0,0,139,11.021,4.066,15.087,0.000
      total,4,4,0,0,0,280,18.988,17.538,36.526,0.000
      """,
    options: "--method line",
  )
}

test "a line lists both of its sources" with scenarios {
  expect_booked(
    two_gaps,
    """
      2026-06-01,2026-06-01T23:40:00Z,12.000,2026-06-01T23:30:00Z/2026-06-02T00:10:00Z,793.450,9521.400
      2026-06-01,2026-06-01T23:50:00Z,5.000,2026-06-01T23:30:00Z/2026-06-02T00:10:00Z,790.200,3951.000
      2026-06-02,2026-06-02T00:00:00Z,4.000,2026-06-01T23:30:00Z/2026-06-02T00:10:00Z,786.950,3147.800
      2026-06-02,2026-06-02T00:30:00Z,6.000,2026-06-02T00:20:00Z/2026-06-02T00:50:00Z,153.067,918.402
      """,
    options: "--method line --estimates",
  )
}

test "--method lighter is the default" with scenarios {
  expect_booked(
    two_gaps,
    """
      2026-06-01,2026-06-01T23:40:00Z,12.000,2026-06-02T00:10:00Z,783.700,9404.400
      2026-06-01,2026-06-01T23:50:00Z,5.000,2026-06-02T00:10:00Z,783.700,3918.500
      2026-06-02,2026-06-02T00:00:00Z,4.000,2026-06-02T00:10:00Z,783.700,3134.800
      2026-06-02,2026-06-02T00:30:00Z,6.000,2026-06-02T00:20:00Z,140.800,844.800
      """,
    options: each("--method lighter --estimates", "--estimates"),
  )
}

test "a line may fall, rise or be level, and fractions of a second count" with scenarios {
  expect_booked(
    """
      2026-06-01T00:00:00Z,6000,19,10
      2026-06-01T00:01:00Z,5660,19.5,100
      2026-06-01T00:16:00Z,6000,20,10
      2026-06-01T00:17:00Z,5660,19.5,100
      2026-06-01T00:32:00Z,6000,19,10
      2026-06-01T00:40:00Z,5660,19.5,2
      2026-06-01T00:50:00Z,6000,19,10
      2026-06-01T00:50:01.25Z,5660,19.5,1
      2026-06-01T00:50:12.5Z,6000,20,10
      2026-06-01T00:50:13.5Z,6000,20,5000
      """,
    """
      2026-06-01,2026-06-01T00:01:00Z,100.000,2026-06-01T00:00:00Z/2026-06-01T00:16:00Z,795.888,79588.800
      2026-06-01,2026-06-01T00:17:00Z,100.000,2026-06-01T00:16:00Z/2026-06-01T00:32:00Z,784.513,78451.300
      2026-06-01,2026-06-01T00:40:00Z,2.000,2026-06-01T00:32:00Z/2026-06-01T00:50:00Z,796.700,1593.400
      2026-06-01,2026-06-01T00:50:01.25Z,1.000,2026-06-01T00:50:00Z/2026-06-01T00:50:12.5Z,795.400,795.400
      """,
    options: "--method line --estimates",
  )
}

// The sources are at 00:00 and 01:00 in UTC, with a vent and a cautioned reading between them.
const interrupted_gap = """
  2026-06-01T03:00:00+02:00,6000,19,10
  2026-06-01T00:30:00Z,5745,19.9,10
  2026-06-01T00:20:00Z,5660,19.5,3
  2026-06-01T00:10:00Z,1500,19.5,2
  2026-06-01T00:55:00Z,5660,19.5,8
  2026-06-01T00:00:00Z,6000,20,10
  2026-05-31T19:50:00-05:00,5660,19.5,4
  2026-06-01T00:20:00Z,5660,19.5,3
  2026-06-01T01:10:00Z,5660,19.5,16
  """

test "a line's sources have to be within --reach" with scenarios {
  expect_booked(
    interrupted_gap,
    """
      2026-06-01,3,2,3,1,1,137,23.572,5.542,29.114,26.000
      total,3,2,3,1,1,137,23.572,5.542,29.114,26.000
      """,
    options: "--method line --reach 50",
  )
}

test "a line runs past a vent and a cautioned reading" with scenarios {
  expect_booked(
    interrupted_gap,
    """
      2026-06-01,2026-06-01T00:20:00Z,3.000,2026-06-01T00:00:00Z/2026-06-01T01:00:00Z,788.033,2364.099
      2026-06-01,2026-06-01T00:50:00Z,4.000,2026-06-01T00:00:00Z/2026-06-01T01:00:00Z,794.533,3178.132
      """,
    options: "--method line --reach 50 --estimates",
  )
}

test "it's a supercritical source's density that decides whether a line may use it" with scenarios {
  // The first two sources draw on liquid entries, the next two on gas ones and the last on neither.
  (liquid, dense, gas, light, neither) = ("8000,30", "8000,32.5", "7000,40", "7450,40", "8000,40")
  (start, end) = ("2026-06-01T00:00:00Z", "2026-06-01T00:20:00Z")
  (before, after, expected) = each(
    (each(liquid, dense), gas, "{end},200.000,200.000"),
    (light, each(liquid, dense), "{start},236.000,236.000"),
    (liquid, dense, "{start}/{end},675.000,675.000"),
    (gas, light, "{start}/{end},218.000,218.000"),
    (liquid, neither, "{end},280.000,280.000"),
    (neither, gas, "{start}/{end},240.000,240.000"),
  )
  input = "{readings_header}{start},{before},1\n2026-06-01T00:10:00Z,7213.6,30,1\n{end},{after},1"
  entries = "7000,30,260\n7000,35,220\n7000,40,200\n7000,45,180\n"
    + "7500,30,660\n7500,35,500\n7500,40,240\n7500,45,220\n"
    + "8000,30,700\n8000,35,600\n8000,40,280\n8000,45,260\n"
  with_critical_table(entries, () => {
    expect run_command("book table curve - --method line --estimates", input: input)
      == CommandResult {
        stdout: "{estimates_header}2026-06-01,2026-06-01T00:10:00Z,1.000,{expected}\n",
      }
  })
}

test "a line never crosses 467.6 kg/m³, but joins sources on one side of it" with scenarios {
  input = readings_header + """
    2026-06-01T00:00:00Z,8000,20,15
    2026-06-01T00:10:00Z,5729,20,15
    2026-06-01T00:20:00Z,7500,44,15
    2026-06-01T00:30:00Z,5729,20,15
    2026-06-01T00:40:00Z,6000,28,15
    2026-06-01T00:50:00Z,6892,28,15
    2026-06-01T01:00:00Z,9500,36,15
    2026-06-01T01:10:00Z,5729,20,15
    2026-06-01T01:20:00Z,8000,20,15
    """
  stdout = estimates_header + """
    2026-06-01,2026-06-01T00:10:00Z,15.000,2026-06-01T00:20:00Z,213.894,3208.410
    2026-06-01,2026-06-01T00:30:00Z,15.000,2026-06-01T00:20:00Z/2026-06-01T00:40:00Z,196.588,2948.820
    2026-06-01,2026-06-01T00:50:00Z,15.000,2026-06-01T00:40:00Z,179.282,2689.230
    2026-06-01,2026-06-01T01:10:00Z,15.000,2026-06-01T01:00:00Z/2026-06-01T01:20:00Z,748.118,11221.770

    """
  with_sample_table(() => {
    expect run_command("book table curve - --method line --estimates", input: input)
      == CommandResult { stdout }
  })
}
