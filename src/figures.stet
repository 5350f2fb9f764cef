// Prints exact amounts in the units that people use, and lines them up.
import unicode
import ./units { Kilograms, Liters, Milligrams }

pub fn kilograms(mass: Milligrams) -> Text { three_places(mass, 1_000_000) }
pub fn tonnes(mass: Milligrams) -> Text { three_places(mass, 1_000_000_000) }
pub fn whole_kilograms_as_tonnes(mass: Kilograms) -> Text { three_places(mass, 1000) }
pub fn cubic_meters(volume: Liters) -> Text { three_places(volume, 1000) }

pub fn signed_tonnes(change: Milligrams) -> Text {
  if change > 0 { "+{tonnes(change)}" } else { tonnes(change) }
}

// A Decimal has only 64 bits, so it can't hold every amount. Halves round away from zero.
fn three_places(amount: i128, per_unit: i128) -> Text {
  step = per_unit / 1000
  thousandths = (amount.abs() + step / 2) / step
  sign = if amount < 0 { "-" } else { "" }
  "{sign}{thousandths / 1000}.{Int(thousandths % 1000).zero_pad(3)}"
}

expect kilograms(0) == "0.000"
expect kilograms(12_004_499) == "12.004"
expect kilograms(999_500) == "1.000"
expect kilograms(-1500) == "-0.002"
expect signed_tonnes(2_500_000_000) == "+2.500"
expect signed_tonnes(0) == "0.000"
expect signed_tonnes(-1) == "-0.000"

// A row of a table: its label, and then its figures.
pub type ReportRow = (Text, List<Text>)

pub fn tabulate(rows: [ReportRow]) -> Text {
  require not rows.is_empty()

  var alignments = List.filled(rows[0].1.size + 1, unicode.Align.right)
  alignments[0] = :left
  unicode.format_table(rows.map(((label, cells)) => [label] + cells), alignments)
}
