// The quantities that the program handles. Each is a whole number of small units, as in the old C
// lookup, so that the two can agree to the last digit.

pub type Pressure = Decimal(1)     // kPa, absolute
pub type Temperature = Decimal(2)  // °C
pub type Thousandths = Decimal(3)

// The old lookup multiplies a span of pressure, a span of temperature and a density in 64 bits,
// and these ranges make that fit. A reading may be beyond them: it's then outside the table.
pub type TablePressure = Pressure where 0 <= it <= 1_000_000
pub type TableTemperature = Temperature where -273.15 <= it <= 1000
pub type Density = Thousandths where 0 <= it <= 2000  // kg/m³

pub type Volume = Thousandths where it >= 0  // m³, at the meter's pressure and temperature

// Masses and totals are exact, and are rounded only to be printed.
pub type Milligrams = i128
pub type Liters = i128

// A mass in `book`'s ledger, which has been rounded already.
pub type Kilograms = i128

pub fn mass(volume: Volume, density: Density) -> Milligrams { i128(volume.units) * density.units }

pub data Point { pressure: Pressure, temperature: Temperature }

pub fn Point.new(pressure: Pressure, temperature: Temperature) -> Point {
  Point { pressure, temperature }
}

pub Point is Shown {
  fn text(self) -> Text { "{@pressure} kPa and {@temperature} °C" }
}

// A rectangle of pressures and temperatures, which includes its edges.
pub data Region { low: Pressure, high: Pressure, cold: Temperature, hot: Temperature }

pub fn Region.holds(self, point: Point) -> Bool {
  @low <= point.pressure <= @high and @cold <= point.temperature <= @hot
}
