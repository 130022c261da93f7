import ./helpers { minutes }
import ./weather { Conditions }

fn curve_of(points: [(Wind, Power)]) -> Curve {
  Curve(points.map(((wind, power)) => Point { wind, power }))
}

test "power follows the points, and is zero outside them" {
  curve = curve_of([(12, 2000), (3, 20), (4, 100), (25, 700), (4, 100)])
  winds: List<Wind> = [2.999, 3, 3.25, 4, 12, 13, 25, 25.001]
  expect winds.map(wind => curve.watts(wind))
    == [0, 20_000, 40_000, 100_000, 2_000_000, 1_900_000, 700_000, 0]
}

test "half an hour at 500 kW is 250 kWh" {
  period = Period { span: minutes(0, 30), conditions: Conditions { wind: 5, temperature: 0 } }
  expect kilowatt_hours(curve_of([(0, 0), (10, 1000)]).energy(period)) == 250
}

test "a curve needs two points, and one power for each wind" {
  expect curve_of([(3, 20), (3, 20)]) fails :too_few_points
  expect curve_of([(3, 20), (4, 50), (3, 21)]) fails :conflicting_points(_)
}

test "a curve lacks its low end if it starts above 5% of its highest power, wherever that is" {
  expect not curve_of([(25, 1000), (4.5, 115), (12, 2300)]).lacks_low_end()
  expect curve_of([(25, 1000), (4.5, 115.001), (12, 2300)]).lacks_low_end()
  expect not curve_of([(3, 0), (25, 0)]).lacks_low_end()
  expect curve_of([(3, 9_000_000_000_000_000), (25, 0)]).lacks_low_end()
}
