// A turbine's power curve.
import ./weather { Period, Wind }

pub type Kilowatts = Decimal(3)
pub type Power = Kilowatts where it >= 0

// In microjoules, which are watts times microseconds. Whole numbers add up exactly, so rounding in
// a sum never decides which limits are cheaper.
pub type Energy = i128

pub fn kilowatt_hours(energy: Energy) -> F64 { F64(energy) / 3.6e12 }

pub data Point { wind: Wind, power: Power }

pub type Curve { points: List<Point> } where points.size >= 2

pub type InvalidCurve = too_few_points | conflicting_points(Wind)

pub fn Curve.new(given: [Point]) -> Curve {
  var points = given.sorted_by(point => point.wind)
  points.dedup()
  if points.size < 2 { fail InvalidCurve.too_few_points }
  for at in 1..points.size {
    if points[at].wind == points[at - 1].wind {
      fail InvalidCurve.conflicting_points(points[at].wind)
    }
  }

  Curve { points }
}

pub fn Curve.cut_out(self) -> Wind { @points[@points.size - 1].wind }

// Follows a straight line between points. Outside them, the turbine is stopped.
fn Curve.watts(self, wind: Wind) -> Int {
  if wind < @points[0].wind or wind > @cut_out() { return 0 }
  above = max(@points.partition_point(point => point.wind < wind), 1)
  low = @points[above - 1]
  high = @points[above]
  rise = (high.power.units - low.power.units).mul_div(
    wind.units - low.wind.units,
    high.wind.units - low.wind.units,
    :half_up,
  ) else panic("a part of the rise is no larger than the whole")
  low.power.units + rise
}

pub fn Curve.energy(self, period: Period) -> Energy {
  i128(@watts(period.conditions.wind)) * period.span.length().micros()
}
