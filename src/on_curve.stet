// What it means to be on the curve. Claims use these definitions, which share nothing with the code
// that they judge.
part of boundary

// The place that's `along / out_of` of the way from one of the curve's points to the next. It may
// be between the whole units that a Point is limited to.
pub spec data Spot { piece: Int, along: Int, out_of: Int }

pub spec fn Boundary.has(self, spot: Spot) -> Bool {
  0 <= spot.piece < @points.size - 1 and 0 <= spot.along <= spot.out_of and spot.out_of > 0
}

// How far the spot is above this pressure, times `out_of`.
pub spec fn Boundary.higher_by(self, spot: Spot, pressure: Pressure) -> Int {
  from = @points[spot.piece].pressure.units
  to = @points[spot.piece + 1].pressure.units
  (from - pressure.units) * spot.out_of + (to - from) * spot.along
}

// How far the spot is above this temperature, times `out_of`.
pub spec fn Boundary.hotter_by(self, spot: Spot, temperature: Temperature) -> Int {
  from = @points[spot.piece].temperature.units
  to = @points[spot.piece + 1].temperature.units
  (from - temperature.units) * spot.out_of + (to - from) * spot.along
}

spec fn Boundary.is_in(self, spot: Spot, region: Region) -> Bool {
  @higher_by(spot, region.low) >= 0
    and @higher_by(spot, region.high) <= 0
    and @hotter_by(spot, region.cold) >= 0
    and @hotter_by(spot, region.hot) <= 0
}

pub spec fn Boundary.meets(self, region: Region) -> Bool {
  any spot: Spot { @has(spot) and @is_in(spot, region) }
}

// The boundary could rise from this point to the curve's start, or from the curve's end to this
// point. It goes no further than the critical point.
spec fn Boundary.could_go_on_to(self, point: Point) -> Bool {
  first = @points[0]
  last = @points[@points.size - 1]
  (point.temperature < first.temperature and point.pressure < first.pressure)
    or (last.temperature < 30.9
      and last.temperature < point.temperature
      and last.pressure < point.pressure)
}

// The region holds some of the curve, or a place past its ends where the boundary might go on.
pub spec fn Boundary.might_meet(self, region: Region) -> Bool {
  @meets(region) or any point: Point { region.holds(point) and @could_go_on_to(point) }
}

// This curve has `skipped` points of its own, and then all of the given one's. It may have more
// after those, unless they've reached the critical point.
pub spec fn Boundary.extends(self, given: Boundary, skipped: Int) -> Bool {
  size = given.points.size
  0 <= skipped <= @points.size - size
    and (every i in 0..size { @points[skipped + i] == given.points[i] })
    and (given.points[size - 1].temperature < 30.9 or skipped + size == @points.size)
}

// A point that's higher and colder than a spot is above the curve, and one that's lower and hotter
// is below it.
proof fn height_agrees_with_spot(boundary: Boundary, spot: Spot, point: Point) {
  require boundary.has(spot)

  spec higher = boundary.higher_by(spot, point.pressure)
  spec hotter = boundary.hotter_by(spot, point.temperature)
  spec height = boundary.height_above(point)
  claim if higher <= 0 and hotter >= 0 { height >= 0 }
  claim if higher < 0 and hotter >= 0 { height > 0 }
  claim if higher >= 0 and hotter <= 0 { height <= 0 }
  claim if higher > 0 and hotter <= 0 { height < 0 }
  claim if higher <= 0 and hotter > 0 and point.temperature >= boundary.points[0].temperature {
    height > 0
  }

  claim if hotter >= 0 { point.temperature <= boundary.end().temperature }

  from = boundary.points[spot.piece]
  to = boundary.points[spot.piece + 1]
  next = boundary.points_up_to(point.temperature)

  // The spot is between the two ends of its piece.
  prove rises(from, to)
  is_between_neighbors(boundary, point)
  prove if higher <= 0 { point.pressure >= from.pressure }  // So its ends bound the point too.
  prove if hotter >= 0 { point.temperature <= to.temperature }
  if next == spot.piece + 1 {
    // The point is over the same piece, where its height can be worked out from the spot.
    run = to.temperature.units - from.temperature.units
    rise = to.pressure.units - from.pressure.units
    prove height * spot.out_of == hotter * rise - higher * run
  } else if next <= spot.piece {
    points_rise(boundary, next, spot.piece)  // The point is over a colder piece,
  } else {
    points_rise(boundary, spot.piece + 1, next - 1)  // or over a hotter one.
  }
}

// The curve starts in a region that it touches, or comes in by the cold edge or the low one.
proof fn enters(boundary: Boundary, region: Region) {
  require region.low <= region.high and region.cold <= region.hot
  require region.hot >= boundary.points[0].temperature and boundary.touches(region)

  claim boundary.meets(region)

  start = boundary.points[0]
  top = Point(region.high, region.cold)
  bottom = Point(region.low, region.cold)
  far = Point(region.low, region.hot)
  spot = if region.cold < start.temperature and region.low <= start.pressure {
    Spot { piece: 0, along: 0, out_of: 1 }
  } else if boundary.height_above(bottom) <= 0 {
    boundary.spot_at_temperature(region.cold)
  } else {
    boundary.spot_at_pressure(region.low)
  }

  is_between_neighbors(boundary, bottom)
  is_between_neighbors(boundary, far)
  points_rise(boundary, 0, max(boundary.points_up_to(region.cold) - 1, 0))
  points_rise(
    boundary,
    min(boundary.points_up_to(region.hot), boundary.points.size - 1),
    boundary.points.size - 1,
  )

  // These three corners' heights keep the spot within all four edges.
  height_agrees_with_spot(boundary, spot, top)
  height_agrees_with_spot(boundary, spot, bottom)
  height_agrees_with_spot(boundary, spot, far)
}

// If the curve neither touches a region nor could continue into it, a longer curve changes no
// phase there.
pub proof fn extending_keeps_phase(
  given: Boundary,
  longer: Boundary,
  skipped: Int,
  region: Region,
  point: Point,
) {
  require longer.extends(given, skipped) and region.holds(point)
  require region.cold <= given.end().temperature or given.end().temperature >= 30.9
  require not given.touches(region) and not given.could_continue_into(region)

  claim longer.phase(point) == given.phase(point)

  if point.temperature < given.points[0].temperature {
    // The point is higher than the curve's start, so it's liquid by either curve.
    start = Spot { piece: 0, along: 0, out_of: 1 }
    untouched_is_unmixed(given, region, point, point)
    prove point.pressure > given.points[0].pressure
    curves_share_spot(given, longer, skipped, start, point)
  } else if point.temperature <= given.end().temperature {
    curves_share_spot(given, longer, skipped, given.spot_at_temperature(point.temperature), point)
  } else if given.end().temperature < 30.9 {
    // The region is lower than the curve's end, or it would hold it. So it's gas by either curve.
    end = Spot { piece: given.points.size - 2, along: 1, out_of: 1 }
    height_agrees_with_spot(given, end, Point(region.high, region.cold))
    height_agrees_with_spot(given, end, Point(region.low, region.hot))
    prove point.pressure < given.end().pressure
    curves_share_spot(given, longer, skipped, end, point)
  } else {
    prove longer.end() == given.end()
  }
}

// A spot on a curve is on any longer one too, so it puts a point on the same side of both.
proof fn curves_share_spot(
  given: Boundary,
  longer: Boundary,
  skipped: Int,
  spot: Spot,
  point: Point,
) {
  require longer.extends(given, skipped) and given.has(spot)

  spec higher = given.higher_by(spot, point.pressure)
  spec hotter = given.hotter_by(spot, point.temperature)
  claim if hotter == 0 or (higher < 0 and hotter > 0) or (higher > 0 and hotter < 0) {
    longer.phase(point) == given.phase(point)
  }

  same = Spot { ..spot, piece: skipped + spot.piece }
  height_agrees_with_spot(given, spot, point)
  height_agrees_with_spot(longer, same, point)
}

spec fn Boundary.spot_at_temperature(self, temperature: Temperature) -> Spot {
  claim if @points[0].temperature <= temperature <= @points[@points.size - 1].temperature {
    @has(result) and @hotter_by(result, temperature) == 0
  }

  piece = @points[1..].find_where(point => point.temperature >= temperature) else 0
  from = @points[piece].temperature.units
  to = @points[piece + 1].temperature.units
  Spot { piece, along: temperature.units - from, out_of: to - from }
}

spec fn Boundary.spot_at_pressure(self, pressure: Pressure) -> Spot {
  claim if @points[0].pressure <= pressure <= @points[@points.size - 1].pressure {
    @has(result) and @higher_by(result, pressure) == 0
  }

  piece = @points[1..].find_where(point => point.pressure >= pressure) else 0
  from = @points[piece].pressure.units
  to = @points[piece + 1].pressure.units
  Spot { piece, along: pressure.units - from, out_of: to - from }
}
