// The three daily tables that `compare` prints.
import ./comparison { Comparison }
import ./figures { cubic_meters, signed_tonnes, tonnes }
import ./totals { Totals }

pub fn tonnage(comparison: Comparison) -> Text {
  headings: List<Text> = [
    "Readings", "Converted", "Uncertain", "Outside", "Old t", "New t", "Change t",
  ]
  "Tonnes injected, over the converted readings\n" + by_day(comparison, headings, day => [
    "{day.readings()}",
    "{day.converted}",
    "{day.uncertain}",
    "{day.outside}",
    tonnes(day.old_mass),
    tonnes(day.new_mass),
    signed_tonnes(day.change()),
  ])
}

pub fn left_out(comparison: Comparison) -> Text {
  headings: List<Text> = ["Uncertain m³", "Old t", "Low t", "High t", "Outside m³"]
  "Left out of both the old and the new tonnage\n" + by_day(comparison, headings, day => [
    cubic_meters(day.uncertain_volume),
    tonnes(day.uncertain_old_mass),
    tonnes(day.uncertain_low_mass),
    tonnes(day.uncertain_high_mass),
    cubic_meters(day.outside_volume),
  ])
}

pub fn cautioned(comparison: Comparison) -> Text {
  headings: List<Text> = ["Near curve", "Mixed cell", "Tonnes"]
  "Converted with a caution, and included in both tonnages\n"
    + by_day(comparison, headings, day => [
      "{day.near_curve}",
      "{day.mixed_cell}",
      tonnes(day.cautioned_mass),
    ])
}

fn by_day(comparison: Comparison, headings: [Text], columns: fn(Totals) -> List<Text>) -> Text {
  var rows: List<figures.ReportRow> = [("Day (UTC)", copy headings)]
  for date in comparison.days.keys().sorted() {
    rows.push(("{date}", columns(comparison.days[date])))
  }

  rows.push(("Total", columns(comparison.total)))
  figures.tabulate(rows)
}
