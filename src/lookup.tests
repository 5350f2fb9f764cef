import random
import ./boundary { CurvePoint }
import ./fixtures { small_lookup }
import ./grid { Entry }
import ./old_lookup { OldTable }
import ./units { Pressure, Thousandths }

fn Outcome.summary(self) -> Text {
  match self {
    :converted(_, density, none) => "{density}"
    :converted(_, density, some(caution)) => "{density} {caution.name}"
    :uncertain(_) => "uncertain"
    :outside => "outside"
  }
}

fn at(pressure: Pressure, temperature: Temperature) -> Text {
  small_lookup().convert(Point(pressure, temperature)).summary()
}

test "a reading uses the entries on its own side" {
  expect at(5500, 5) == "902.500"   // All four are liquid.
  expect at(5500, 15) == "840.000"  // 860, 880 and 780, without 140
  expect at(4500, 15) == "116.667"  // 110, 100 and 140, without 860
  expect at(4900, 11) == "860.000"
  expect at(5100, 19) == "140.000"
  expect at(3999.9, 15) == "outside"
}

// At 15 °C the curve is at 5150 kPa, and it rises by 27.5 kPa in 0.25 °C.
test "a reading is uncertain as far as the two tolerances reach together" {
  expect at(each(5097.5, 5150, 5202.5), 15) == "uncertain"
  expect at(5097.4, 15) == "140.000"
  expect at(5202.6, 15) == "849.892"
}

test "an untouched cell gives the old result, with a caution, however close the curve is" {
  usual = small_lookup()
  wide = Lookup(usual.grid, usual.boundary, Tolerance { pressure: 2000, temperature: 10 })
  expect wide.convert(Point(5500, 5)).summary() == "902.500 near_curve"
  expect wide.convert(Point(5500, 15)).summary() == "uncertain"
}

test "in the critical point's cell, liquid and gas keep apart, and the rest is uncertain" {
  expect at(7000, 22) == "805.000"
  expect at(6500, 35) == "150.000"
  expect at(7900, 35) == "uncertain"
}

test "a failed gauge's reading is outside the table" {
  extreme = each(Int.min_value(), Int.max_value())
  expect at(Pressure.units(extreme), 15) == "outside"
  expect at(5000, Temperature.units(extreme)) == "outside"
}

spec fn draws_on_just(lookup: Lookup, point: Point, phases: [Phase]) -> Bool {
  every phase in Phase.all { lookup.draws_on(point, phase) == phases.has(phase) }
}

test "a reading draws on just the entries that it's converted from" {
  lookup = small_lookup()
  (point, phases) = each<(Point, List<Phase>)>(
    (Point(5500, each(5, 15)), [:liquid]),
    (Point(4500, each(15, 30)), [:gas]),
    (Point(each(5150, 100), 15), []),
  )
  claim draws_on_just(lookup, point, phases)
}

test "a supercritical reading draws on its cell's liquid entries, if they have any weight" {
  // With the critical point at 5800 kPa and 31 °C, the curve misses the cell above 6000 kPa.
  grid = small_lookup().grid
  points = fixtures.curve_up_to_20 + [
    CurvePoint { temperature: 23.3, pressure: 5730 },
    CurvePoint { temperature: 26.6, pressure: 5760 },
    CurvePoint { temperature: 31, pressure: 5800 },
  ]
  lookup = Lookup(grid, Boundary(points, grid.region()), small_lookup().tolerance)
  claim draws_on_just(lookup, Point(7000, 39.99), [:liquid, :supercritical])
  claim draws_on_just(lookup, Point(7000, 40), [:supercritical])
}

// Rising numbers that start at 0.
fn random_axis(edit rng: random.Rng, max_step: Int) -> List<Int> {
  var axis: List<Int> = [0]
  for i in 0..rng.between(1, 4) { axis.push(axis[i] + rng.between(1, max_step)) }
  axis
}

// A long stretch of the curve is cut into pieces of at most 5 °C.
fn random_curve(
  edit rng: random.Rng,
  pressure_step: Int,
  temperature_step: Int,
) -> List<(Int, Int)> {
  var curve: List<(Int, Int)> = [(rng.below(pressure_step), 3100)]
  for _ in 0..rng.between(1, 4) {
    (p, t) = curve[curve.size - 1]
    run = rng.between(1, temperature_step)
    pieces = run.ceil_div(500)
    rise = rng.between(pieces, pressure_step)
    for i in 1..=pieces { curve.push((p + rise * i / pieces, t + run * i / pieces)) }
  }

  curve
}

// A table and a curve in plain units, for a model that shares no code with the lookup.
data World {
  pressures: List<Int>,
  temperatures: List<Int>,
  densities: Map<(Int, Int), Int>,
  curve: List<(Int, Int)>,
  tolerance: (Int, Int),
}

// With small steps, the curve often passes exactly through an entry or a reading. Temperatures
// start at 31 °C, so that the curve may end anywhere.
fn World.new(edit rng: random.Rng, pressure_step: Int, temperature_step: Int) -> World {
  pressures = random_axis(edit rng, pressure_step)
  temperatures = random_axis(edit rng, temperature_step).map(t => t + 3100)
  curve = random_curve(edit rng, pressure_step, temperature_step)
  tolerance = (rng.below(pressure_step / 2), rng.below(temperature_step / 2))
  var world = World { pressures, temperatures, densities: Map(), curve, tolerance }
  for p in pressures {
    for t in temperatures {
      world.densities[(p, t)] = match world.phase(p, t) {
        :liquid => rng.between(467_601, 2_000_000)
        :gas => rng.between(0, 467_599)
        :saturated | :supercritical => rng.between(0, 2_000_000)
      }
    }
  }

  // Sorting leaves each entry a density that its phase allows, since gas is at one end of every
  // line and liquid at the other.
  for p in pressures {
    world.sort_densities(temperatures.reversed().map(t => (p, t)))
  }

  for t in temperatures { world.sort_densities(pressures.map(p => (p, t))) }
  world
}

fn World.sort_densities(edit self, line: [(Int, Int)]) {
  sorted = line.map(point => @densities[point]).sorted()
  for at, point in line { @densities[point] = sorted[at] }
}

fn World.lookup(self) -> Lookup {
  grid = Grid(@densities.map(((p, t), density) => Entry {
    pressure: Pressure.units(p),
    temperature: Temperature.units(t),
    density: Thousandths.units(density),
  }))

  curve = @curve.map(((p, t)) => {
    CurvePoint { pressure: Pressure.units(p), temperature: Temperature.units(t) }
  })

  (p, t) = @tolerance
  tolerance = Tolerance { pressure: Pressure.units(p), temperature: Temperature.units(t) }
  Lookup(grid, Boundary(curve, grid.region()), tolerance)
}

fn World.boiling_pressure(self, t: Int) -> F64? {
  for i in 1..@curve.size {
    (p0, t0) = @curve[i - 1]
    (p1, t1) = @curve[i]
    if t0 <= t <= t1 { return F64(p0) + F64((p1 - p0) * (t - t0)) / F64(t1 - t0) }
  }

  none
}

fn World.phase(self, p: Int, t: Int) -> Phase {
  boiling = @boiling_pressure(t) else {
    return if p < @curve[@curve.size - 1].0 { :gas } else { :supercritical }
  }

  if F64(p) > boiling { :liquid } else if F64(p) < boiling { :gas } else { :saturated }
}

// Clips each piece of the curve to the rectangle's temperatures.
fn World.meets(self, low: Int, high: Int, cold: Int, hot: Int) -> Bool {
  for i in 1..@curve.size {
    from = max(cold, @curve[i - 1].1)
    to = min(hot, @curve[i].1)
    if from <= to and @boiling_pressure(from) is some(a) and @boiling_pressure(to) is some(b) {
      if a <= F64(high) and b >= F64(low) { return true }
    }
  }

  false
}

fn interval(axis: [Int], value: Int) -> (Int, Int)? {
  for i in reverse 1..axis.size {
    if axis[i - 1] <= value <= axis[i] { return (axis[i - 1], axis[i]) }
  }

  none
}

fn World.summary(self, p: Int, t: Int) -> Text {
  (low, high) = interval(@pressures, p) else return "outside"
  (cold, hot) = interval(@temperatures, t) else return "outside"
  is_touched = @meets(low, high, cold, hot)
  (dp, dt) = @tolerance

  // These curves all end at the critical point, so only the boundary's colder part is unknown.
  is_near =
    @meets(p - dp, p + dp, t - dt, t + dt) or (p - dp < @curve[0].0 and t - dt < @curve[0].1)
  if is_touched and (is_near or @phase(p, t) is :supercritical) { return "uncertain" }

  var sum = 0, total = 0, lightest = Int.max_value(), densest = 0
  for row in [low, high] {
    for column in [cold, hot] {
      if is_touched and @phase(row, column) != @phase(p, t) { continue }
      weight = (high - low - (p - row).abs()) * (hot - cold - (t - column).abs())
      sum += weight * @densities[(row, column)]
      total += weight
      lightest = min(lightest, @densities[(row, column)])
      densest = max(densest, @densities[(row, column)])
    }
  }

  density = Thousandths.units(sum).div(total, :half_up)
  if not is_touched and is_near { return "{density} near_curve" }
  if not is_touched and lightest <= 467_600 <= densest { return "{density} mixed_cell" }
  "{density}"
}

fn check_point(world: World, lookup: Lookup, old_table: OldTable, p: Int, t: Int) {
  point = Point(Pressure.units(p), Temperature.units(t))
  outcome = lookup.convert(point)
  expect outcome.summary() == world.summary(p, t)

  old_density = old_table.density_at(point)
  expect (outcome is :outside) == (old_density is none)
  if outcome is :converted(cell, density, _) and not lookup.is_touched(cell) {
    expect old_density == density
  }
}

test "every point of a tiny table agrees with the model, and with the C code" (seed: u64) {
  set_time_limit(120s)
  var rng = random.new(seed)
  world = World(edit rng, 4, 4)
  lookup = world.lookup()
  old_table = OldTable(lookup.grid)
  for p in -1..=17 {
    for t in 3099..=3117 { check_point(world, lookup, old_table, p, t) }
  }
}

test "one entry at the critical density gets a table refused, if it's liquid or gas" (seed: u64) {
  var rng = random.new(seed)
  var world = World(edit rng, 4, 4)
  (p, t) = world.densities.keys()[rng.below(world.densities.size)]

  // Other entries move only as far as they must, to keep the table in order.
  for (row, column) in world.densities.keys() {
    edit density = world.densities[(row, column)]
    if row <= p and column >= t { density = min(density, 467_600) }
    if row >= p and column <= t { density = max(density, 467_600) }
  }

  if world.phase(p, t) is :liquid | :gas {
    expect world.lookup() fails Misplaced { density: 467.6, .. }
  } else {
    expect world.lookup() succeeds
  }
}

test "points of a table with huge cells agree with the model, and with the C code" (seed: u64) {
  var rng = random.new(seed)
  world = World(edit rng, 2_000_000, 24_000)
  lookup = world.lookup()
  old_table = OldTable(lookup.grid)
  Region { low, high, cold, hot } = lookup.grid.region()
  for _ in 0..100 {
    p = rng.between(low.units, high.units)
    check_point(world, lookup, old_table, p, rng.between(cold.units, hot.units))
  }
}
