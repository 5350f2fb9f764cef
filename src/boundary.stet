// The curve that divides liquid from gas. It runs straight from each of its points to the next, and
// ends at the critical point.
part on_curve

import csv
import ./units { Density, Point, Pressure, Region, TablePressure, TableTemperature, Temperature }

pub data CurvePoint { temperature: TableTemperature, pressure: TablePressure }

pub CurvePoint is csv.Csv { temperature as "temperature_c", pressure as "pressure_kpa" }

fn rises(from: CurvePoint, to: CurvePoint) -> Bool {
  from.temperature < to.temperature and from.pressure < to.pressure
}

pub type Boundary { pub readonly points: List<CurvePoint> }
  where points.size >= 2, every i in 1..points.size { rises(points[i - 1], points[i]) }

// Carbon dioxide's critical temperature is 30.98 °C. This allows for a source that rounds it down.
const least_critical_temperature: Temperature = 30.9

// The real boundary bends, so a longer straight piece would put readings on the wrong side.
const largest_step: Temperature = 5

pub type CurveProblem =
  | too_short
  | falls(CurvePoint)
  | starts_late
  | ends_early
  | gap(Temperature, Temperature)

pub CurveProblem is Shown {
  fn text(self) -> Text {
    match self {
      :too_short => "the curve needs at least two points"
      :falls(point) => "pressure and temperature don't both rise at {point.temperature} °C"
      :starts_late => "the curve starts above the table's lowest temperature"
      :ends_early => "the curve stops short of the critical point, at 30.98 °C"
      :gap(colder, hotter) =>
        "the curve has no point between {colder} and {hotter} °C, which are more than 5 °C apart"
    }
  }
}

// Takes the points in any order. The curve has to span the table, or end at the critical point,
// since the cells beyond a curve that was cut short would look safe to blend.
pub fn Boundary.new(unsorted: [CurvePoint], covering: Region) -> Boundary {
  claim if succeeds {
    is_permutation(result.points, unsorted) and result.covers(covering) and result.has_no_gap()
  }

  points = unsorted.sorted_by(point => point.temperature)
  if points.size < 2 { fail CurveProblem.too_short }
  for i in 1..points.size {
    if not rises(points[i - 1], points[i]) { fail CurveProblem.falls(points[i]) }
  }

  boundary = Boundary { points }
  if boundary.points[0].temperature > covering.cold { fail CurveProblem.starts_late }
  if boundary.end().temperature < min(covering.hot, least_critical_temperature) {
    fail CurveProblem.ends_early
  }

  for i in 1..boundary.points.size {
    (colder, hotter) = (boundary.points[i - 1].temperature, boundary.points[i].temperature)
    if hotter - colder > largest_step { fail CurveProblem.gap(colder, hotter) }
  }

  boundary
}

// The curve runs from the region's cold edge to its hot edge, or else to the critical point.
pub spec fn Boundary.covers(self, region: Region) -> Bool {
  last = @points[@points.size - 1].temperature
  @points[0].temperature <= region.cold and (last >= region.hot or last >= 30.9)
}

// No two neighboring points are more than 5 °C apart.
pub spec fn Boundary.has_no_gap(self) -> Bool {
  every i in 1..@points.size { @points[i].temperature - @points[i - 1].temperature <= 5 }
}

fn Boundary.end(self) -> CurvePoint { @points[@points.size - 1] }

// Positive if the point is above the line through `from` and `to`, and zero if it's on it.
fn height_above_line(point: Point, from: CurvePoint, to: CurvePoint) -> i128 {
  run = to.temperature.units - from.temperature.units
  rise = to.pressure.units - from.pressure.units
  up = i128(point.pressure.units) - from.pressure.units
  across = i128(point.temperature.units) - from.temperature.units
  up * run - across * rise
}

// The number of the curve's points that are no hotter than this.
fn Boundary.points_up_to(self, temperature: Temperature) -> Int {
  @points.partition_point(point => point.temperature <= temperature)
}

// Positive above the curve, zero on it and negative below. Only the sign means anything, since it's
// worked out without dividing, to be exact. Beyond each of its ends, the curve counts as level.
fn Boundary.height_above(self, point: Point) -> i128 {
  next = @points_up_to(point.temperature)
  if next == 0 {
    return i128(point.pressure.units) - @points[0].pressure.units
  }

  if next == @points.size { return i128(point.pressure.units) - @end().pressure.units }
  height_above_line(point, @points[next - 1], @points[next])
}

// A saturated point is right on the curve, so it could be liquid or gas.
pub type Phase = liquid | gas | saturated | supercritical

pub fn Boundary.phase(self, point: Point) -> Phase {
  // Liquid is straight above a spot on the curve, and gas is straight below one.
  claim every spot: Spot {
    if @has(spot) and @hotter_by(spot, point.temperature) == 0 {
      (result is :liquid) == (@higher_by(spot, point.pressure) < 0)
        and (result is :saturated) == (@higher_by(spot, point.pressure) == 0)
        and (result is :gas) == (@higher_by(spot, point.pressure) > 0)
    }
  } by {
    height_agrees_with_spot(self, spot, point)
  }

  // Past the curve's last point, there's no liquid.
  claim if point.temperature > @points[@points.size - 1].temperature {
    result
      == if point.pressure < @points[@points.size - 1].pressure { :gas } else { :supercritical }
  }

  height = @height_above(point)
  if height < 0 { return :gas }
  if point.temperature > @end().temperature { return :supercritical }
  if height == 0 { :saturated } else { :liquid }
}

// Liquid carbon dioxide is always denser than this, and the gas is always lighter.
pub const critical_density: Density = 467.6

pub fn Phase.allows(self, density: Density) -> Bool {
  match self {
    :liquid => density > critical_density
    :gas => density < critical_density
    :saturated | :supercritical => true
  }
}

// Whether the curve meets the region, if only at an edge or a corner.
pub fn Boundary.touches(self, region: Region) -> Bool {
  // The curve rises, so these two corners are the farthest toward liquid and toward gas.
  region.cold <= @end().temperature
    and @height_above(Point(region.high, region.cold)) >= 0
    and @height_above(Point(region.low, region.hot)) <= 0
}

// Whether the real boundary could meet the region past an end of the curve. All that's known of it
// there is that it rises, and that it stops at the critical point.
pub fn Boundary.could_continue_into(self, region: Region) -> Bool {
  claim if region.low <= region.high and region.cold <= region.hot {
    result == any point: Point { region.holds(point) and @could_go_on_to(point) }
  } by {
    // If any of the region is past an end, one of these two corners is.
    spec lowest = Point(region.low, region.cold)
    spec highest = Point(region.high, region.hot)
    prove if result { @could_go_on_to(lowest) or @could_go_on_to(highest) }
  }

  start = @points[0]
  end = @end()
  (region.cold < start.temperature and region.low < start.pressure)
    or (end.temperature < least_critical_temperature
      and region.hot > end.temperature
      and region.high > end.pressure)
}

// `touches` looks at just two corners, but it's true exactly when some spot on the curve is in the
// region. That leaves out a region that's wholly colder than the curve.
pub proof fn touches_means_meets(boundary: Boundary, region: Region) {
  require region.low <= region.high and region.cold <= region.hot
  require region.hot >= boundary.points[0].temperature

  claim boundary.touches(region) == boundary.meets(region)

  if boundary.touches(region) {
    enters(boundary, region)
  } else {
    prove every spot: Spot { not (boundary.has(spot) and boundary.is_in(spot, region)) } by {
      if boundary.has(spot) {
        height_agrees_with_spot(boundary, spot, Point(region.high, region.cold))
        height_agrees_with_spot(boundary, spot, Point(region.low, region.hot))
      }
    }
  }
}

// A region that the curve doesn't touch never holds both liquid and gas, or a saturated point.
pub proof fn untouched_is_unmixed(boundary: Boundary, region: Region, a: Point, b: Point) {
  require not boundary.touches(region) and region.holds(a) and region.holds(b)

  claim not (boundary.phase(a) is :liquid and boundary.phase(b) is :gas)
  claim boundary.phase(a) is not :saturated

  stays_above(boundary, a, Point(region.high, region.cold))
  stays_above(boundary, Point(region.low, region.hot), a)
  stays_above(boundary, Point(region.low, region.hot), b)
}

// Cooling a point or compressing it never takes it below the curve.
pub proof fn stays_above(boundary: Boundary, from: Point, to: Point) {
  require to.pressure >= from.pressure and to.temperature <= from.temperature

  claim if boundary.height_above(from) >= 0 { boundary.height_above(to) >= 0 }
  claim if boundary.height_above(from) > 0 { boundary.height_above(to) > 0 }

  // Two points over the same piece of the curve need no steps.
  colder = boundary.points_up_to(to.temperature)
  hotter = boundary.points_up_to(from.temperature)
  if colder < hotter {
    // The pressure of one of the curve's points lies between the two.
    points_rise(boundary, colder, hotter - 1)
    is_between_neighbors(boundary, from)  // It's no higher than the curve is at `from`,
    is_between_neighbors(boundary, to)    // and no lower than the curve is at `to`.
  } else if hotter < colder {
    points_rise(boundary, hotter, colder - 1)  // This can't happen.
  }
}

proof fn points_rise(boundary: Boundary, first: Int, last: Int) {
  require 0 <= first <= last < boundary.points.size

  claim first == last or rises(boundary.points[first], boundary.points[last])

  if first < last { points_rise(boundary, first, last - 1) }
}

// The curve's pressure is between those of its points on either side.
proof fn is_between_neighbors(boundary: Boundary, point: Point) {
  spec next = boundary.points_up_to(point.temperature)
  spec height = boundary.height_above(point)
  claim if next > 0 and height >= 0 { point.pressure >= boundary.points[next - 1].pressure }
  claim if next > 0 and height > 0 { point.pressure > boundary.points[next - 1].pressure }
  claim if next < boundary.points.size and height <= 0 {
    point.pressure <= boundary.points[next].pressure
  }

  claim if next < boundary.points.size and height < 0 {
    point.pressure < boundary.points[next].pressure
  }
}
