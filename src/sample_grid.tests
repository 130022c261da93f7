// Short ways to fill a grid in tests.
import ./grid { Cell, Grid, Steps }
import ./power { Energy }
import ./weather { Conditions, Measure }

pub fn kwh(count: Int) -> Energy { i128(count) * 3_600_000_000_000 }

pub const whole_steps = Steps { wind: 1, temperature: 1 }

pub fn weather_of(wind: Int, temperature: Int) -> Conditions {
  Conditions { wind: Measure(wind), temperature: Measure(temperature) }
}

// Returns the smallest grid that holds each of these amounts in the cell for its weather.
pub fn grid_of(amounts: [(Conditions, Cell)], steps: Steps = whole_steps) -> Grid {
  var totals = Grid.covering(amounts.map(each => each.0), steps) else panic("there's an amount")
  for (conditions, amount) in amounts { totals.add(conditions, amount) }
  totals
}

// Returns a grid with this many bands each way, on which an edge's number is also its value.
pub fn square_grid(bands: Int, amounts: [(Conditions, Cell)]) -> Grid {
  corners = [0, bands - 1].map(level => (weather_of(level, level), Cell {}))
  grid_of(corners + amounts)
}
