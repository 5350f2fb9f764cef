import ./fixtures { curve_up_to_20 }

const table_region = Region { low: 3000, high: 9000, cold: 0, hot: 50 }
const points = fixtures.curve

fn curve() -> Boundary { Boundary(points.reversed(), table_region) }

test "liquid is above the curve, and gas below" {
  expect curve().phase(Point(4600.1, 10)) == :liquid
  expect curve().phase(Point(4600, 10)) == :saturated
  expect curve().phase(Point(4599.9, 10)) == :gas

  // Here the curve is at 5854.54… kPa, which isn't rounded.
  expect curve().phase(Point(5854.6, 21)) == :liquid
  expect curve().phase(Point(5854.5, 21)) == :gas
}

test "there's no liquid past the critical point" {
  expect curve().phase(Point(8000, 31)) == :liquid
  expect curve().phase(Point(7400, 31)) == :saturated
  expect curve().phase(Point(7400, 31.01)) == :supercritical
  expect curve().phase(Point(7399.9, 31.01)) == :gas
}

test "the curve touches a region that it meets at just a corner" {
  expect curve().touches(Region { low: 4600, high: 5000, cold: 5, hot: 10 })
  expect not curve().touches(Region { low: 4600.1, high: 5000, cold: 5, hot: 10 })
  expect curve().touches(Region { low: 4000, high: 4600, cold: 10, hot: 15 })
  expect not curve().touches(Region { low: 4000, high: 4599.9, cold: 10, hot: 15 })
}

test "the curve touches nothing past the critical point" {
  expect curve().touches(Region { low: 7000, high: 8000, cold: 31, hot: 35 })
  expect not curve().touches(Region { low: 7000, high: 8000, cold: 31.01, hot: 35 })
  expect not curve().touches(Region { low: 7400.1, high: 8000, cold: 30, hot: 35 })
}

test "the boundary could continue lower and colder than the curve's first point" {
  region = Region { low: 3499.9, high: 3499.9, cold: -0.01, hot: 0 }
  expect curve().could_continue_into(region)
  expect not curve().could_continue_into(Region { ..region, cold: 0 })
  expect not curve().could_continue_into(Region { ..region, low: 3500, high: 3500 })
}

test "the boundary could continue past the curve's last point, unless that's the critical point" {
  short = Boundary(curve_up_to_20, Region { ..table_region, hot: 20 })
  region = Region { low: 5700.1, high: 5700.1, cold: 20, hot: 20.01 }
  expect short.could_continue_into(region)
  expect not short.could_continue_into(Region { ..region, hot: 20 })
  expect not short.could_continue_into(Region { ..region, low: 5700, high: 5700 })
  expect not curve().could_continue_into(Region { low: 7500, high: 8000, cold: 30, hot: 35 })
}

test "a curve has to rise" {
  extra = each(
    CurvePoint { temperature: 20, pressure: 5800 },
    CurvePoint { temperature: 21, pressure: 5700 },
    CurvePoint { temperature: 21, pressure: 5600 },
  )
  expect Boundary(points + [extra], table_region) fails CurveProblem.falls(_)
}

test "a curve that's cut short is refused, unless the table stops there too" {
  expect Boundary([], table_region) fails :too_short
  expect Boundary(points[1..], table_region) fails :starts_late
  expect Boundary(curve_up_to_20, table_region) fails :ends_early
  expect Boundary(curve_up_to_20, Region { ..table_region, hot: 20 }).points == curve_up_to_20
}

test "30.9 °C counts as the critical point, and anything less doesn't" {
  last = CurvePoint { temperature: 30.9, pressure: 7400 }
  rest = points[..points.size - 1]
  expect Boundary(rest + [last], table_region) succeeds
  expect Boundary(
    rest + [CurvePoint { ..last, temperature: 30.89 }],
    table_region,
  ) fails :ends_early
}

test "points may be 5 °C apart and no more, wherever they are, even beyond the table" {
  at = each(1..points.size)
  region = each(table_region, Region { ..table_region, cold: 12, hot: 13 })
  hotter = points[at].temperature
  expect Boundary(with_step(at, 5), region) succeeds
  expect Boundary(with_step(at, 5.01).reversed(), region) fails CurveProblem.gap(from, to)
    and (from, to) == (hotter - 5.01, hotter)
}

// Moves the points before this one, to leave that step up to it.
fn with_step(at: Int, step: Temperature) -> List<CurvePoint> {
  shift = step - (points[at].temperature - points[at - 1].temperature)
  points[..at].map(point => CurvePoint { ..point, temperature: point.temperature - shift })
    + points[at..]
}
