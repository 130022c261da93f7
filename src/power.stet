// A turbine's power curve.
import ./weather { Period, Wind }

pub type Kilowatts = Decimal(3)
pub type Power = Kilowatts where it >= 0

// In microjoules, which are watts times microseconds. Whole numbers add up exactly, so rounding in
// a sum never decides which limits are cheaper.
pub type Energy = i128

pub fn kilowatt_hours(energy: Energy) -> F64 { F64(energy) / 3.6e12 }

pub data Point { wind: Wind, power: Power }

pub type Curve { points: List<Point> } where points.size >= 2
  claim every later in 0..@points.size {
    every earlier in 0..later { @points[earlier].wind < @points[later].wind }
  }

pub type InvalidCurve = too_few_points | conflicting_points(Wind)

pub fn Curve.new(given: [Point]) -> Curve {
  claim if succeeds {
    every point: Point { result.points.has(point) == given.has(point) }
  }

  var points = given.sorted_by(point => point.wind)
  points.dedup()
  if points.size < 2 { fail InvalidCurve.too_few_points }
  for at in 1..points.size {
    if points[at].wind == points[at - 1].wind {
      fail InvalidCurve.conflicting_points(points[at].wind)
    }
  }

  Curve { points }
}

pub fn Curve.start(self) -> Point {
  claim @points.has(result) and every point in @points { result.wind <= point.wind }

  @points[0]
}

pub fn Curve.cut_out(self) -> Wind { @points[@points.size - 1].wind }

// A turbine makes next to nothing at cut-in, so a curve that starts at more than 5% of its highest
// power has probably lost some points.
pub fn Curve.lacks_low_end(self) -> Bool {
  claim never panics
  claim result == every point in @points { 100 * @start().power.units > 5 * point.power.units }

  @points.all(point => i128(@start().power.units) * 20 > point.power.units)
}

// Whether the power is within half a watt of the straight line between two points.
spec fn is_on_line(watts: Int, wind: Wind, low: Point, high: Point) -> Bool {
  width = high.wind.units - low.wind.units
  rise = high.power.units - low.power.units
  error = (watts - low.power.units) * width - rise * (wind.units - low.wind.units)
  2 * error.abs() <= width
}

// Follows a straight line between points. Outside them, the turbine is stopped.
pub fn Curve.watts(self, wind: Wind) -> Int {
  claim never panics
  claim if wind < @points[0].wind or wind > @points[@points.size - 1].wind { result == 0 }
  claim every at in 1..@points.size {
    if @points[at - 1].wind <= wind <= @points[at].wind {
      is_on_line(result, wind, @points[at - 1], @points[at])
    }
  }

  // Pausing never gains energy.
  claim result >= 0

  if wind < @points[0].wind or wind > @cut_out() { return 0 }
  above = max(@points.partition_point(point => point.wind < wind), 1)
  low = @points[above - 1]
  high = @points[above]

  // A part of the rise fits in an Int, since the whole rise does.
  spec part = wind.units - low.wind.units
  prove (high.power.units - low.power.units) * part <= Int.max_value() * part
  rise = (high.power.units - low.power.units).mul_div(
    wind.units - low.wind.units,
    high.wind.units - low.wind.units,
    :half_up,
  ) else panic("a part of the rise is no larger than the whole")
  low.power.units + rise
}

pub fn Curve.energy(self, period: Period) -> Energy {
  i128(@watts(period.conditions.wind)) * period.span.length().micros()
}
