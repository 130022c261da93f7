// Short ways to fill a grid in tests.
import ./calendar { Month }
import ./grid { Cell, Grid, Steps }
import ./power { Energy }
import ./weather { Conditions, Measure }

pub fn kwh(count: Int) -> Energy { i128(count) * 3_600_000_000_000 }

pub const whole_steps = Steps { wind: 1, temperature: 1 }

pub fn weather_of(wind: Int, temperature: Int) -> Conditions {
  Conditions { wind: Measure(wind), temperature: Measure(temperature) }
}

// Returns the smallest grid that holds each of these amounts in the cell for its weather.
pub fn grid_of(amounts: [(Conditions, Cell)], steps: Steps = whole_steps) -> Grid {
  var totals = Grid.covering(amounts.map(each => each.0), steps) else panic("there's an amount")
  for (conditions, amount) in amounts { totals.add(conditions, amount) }
  totals
}

// Returns a grid with this many bands each way, on which an edge's number is also its value.
pub fn square_grid(bands: Int, amounts: [(Conditions, Cell)]) -> Grid {
  corners = [0, bands - 1].map(level => (weather_of(level, level), Cell {}))
  grid_of(corners + amounts)
}

pub type WholeWind = Int where 0 <= it <= 12
pub type MildTemperature = Measure where -7 <= it <= 11
pub type Minutes = Int where 1 <= it <= 2000

// A time of listening in one kind of weather.
pub data Spell {
  month: Month = 0,
  wind: WholeWind = 3,
  temperature: MildTemperature = 10,
  passes: u16,
  minutes: Minutes = 600,
  kwh: u16 = 10,
}

pub fn Spell.conditions(self) -> Conditions {
  Conditions { wind: Measure(@wind), temperature: Measure(@temperature) }
}

pub fn Spell.cell(self) -> Cell {
  Cell { passes: @passes, listening_micros: (1m * @minutes).micros(), energy: kwh(@kwh) }
}

pub fn grid_of_spells(spells: [Spell], steps: Steps) -> Grid {
  grid_of(spells.map(each => (each.conditions(), each.cell())), steps)
}
