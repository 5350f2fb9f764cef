// Prints exact amounts in the units that people use, to three decimal places.
import ./units { Milligrams }

pub fn kilograms(mass: Milligrams) -> Text { three_places(mass, 1_000_000) }

// A Decimal has only 64 bits, so it can't hold every amount. Halves round away from zero.
fn three_places(amount: i128, per_unit: i128) -> Text {
  step = per_unit / 1000
  thousandths = (amount.abs() + step / 2) / step
  sign = if amount < 0 { "-" } else { "" }
  "{sign}{thousandths / 1000}.{Int(thousandths % 1000).zero_pad(3)}"
}

expect kilograms(0) == "0.000"
expect kilograms(12_004_499) == "12.004"
expect kilograms(999_500) == "1.000"
expect kilograms(-1500) == "-0.002"
