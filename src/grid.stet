// Totals for each band of wind speed and temperature.
import ./power { Energy }
import ./weather { Conditions, Measure }

// The width of a band. Weather stations aren't accurate to less than a tenth.
pub type Step = Measure where 0.1 <= it <= 100, "must be from 0.1 to 100"

pub data Steps { wind: Step, temperature: Step }

// Bands of equal width, whose edges are multiples of the step. Each includes its lower edge.
pub type Axis { step: Step, first: Int, pub readonly bands: Size }

fn Axis.covering(low: Measure, high: Measure, step: Step) -> Axis {
  first = low.units.floor_div(step.units)
  Axis { step, first, bands: high.units.floor_div(step.units) - first + 1 }
}

// Edge 0 is the bottom of the first band, and edge `bands` is the top of the last.
pub fn Axis.edge(self, index: Int) -> Measure { @step * (@first + index) }

fn Axis.band_of(self, value: Measure) -> Int {
  claim @step.units * (@first + result) <= value.units < @step.units * (@first + result + 1)

  value.units.floor_div(@step.units) - @first
}

pub data Cell {
  passes: Size = 0,
  listening_micros: i128 = 0,  // added up over all the detectors
  energy: Energy = 0,          // what the turbine would have made while any of them listened
}

const micros_per_hour = 3.6e9

pub fn Cell.hours(self) -> F64 { F64(@listening_micros) / micros_per_hour }

pub type Activity = never_monitored | no_bats | passes_per_hour(F64)

pub fn Cell.activity(self) -> Activity {
  claim (result is :never_monitored) == (@listening_micros == 0)
  claim (result is :no_bats) == (@listening_micros != 0 and @passes == 0)

  if @listening_micros == 0 { return :never_monitored }
  if @passes == 0 { return :no_bats }

  // Dividing just once keeps a round rate exact, so it gets the shade that the legend shows.
  :passes_per_hour(F64(@passes) * micros_per_hour / F64(@listening_micros))
}

// There's a column for each band of wind, from calm upward. Its cells go from cold to warm.
pub type Grid {
  pub readonly winds: Axis,
  pub readonly temperatures: Axis,
  pub readonly columns: List<List<Cell>>,
}
  claim @columns.size == @winds.bands
  claim every column in @columns { column.size == @temperatures.bands }

pub spec fn Grid.passes(self) -> Int { @columns.sum(column => column.sum(cell => cell.passes)) }

// Returns the smallest empty grid that starts at calm and has a cell for all these conditions.
pub fn Grid.covering(seen: [Conditions], steps: Steps) -> Grid? {
  claim if result is some(grid) { grid.passes() == 0 }

  windiest = try seen.max_by(each => each.wind)
  coldest = try seen.min_by(each => each.temperature)
  warmest = try seen.max_by(each => each.temperature)
  winds = Axis.covering(0, windiest.wind, steps.wind)
  temperatures = Axis.covering(coldest.temperature, warmest.temperature, steps.temperature)
  Grid {
    winds,
    temperatures,
    columns: List.filled(winds.bands, List.filled(temperatures.bands, Cell {})),
  }
}

pub fn Cell.add(edit self, more: Cell) {
  @passes += more.passes
  @listening_micros += more.listening_micros
  @energy += more.energy
}

// The conditions have to be on the grid.
pub fn Grid.add(edit self, conditions: Conditions, more: Cell) {
  claim @passes() == (old self).passes() + more.passes

  @columns[@winds.band_of(conditions.wind)][@temperatures.band_of(conditions.temperature)].add(more)
}

pub fn Grid.total(self) -> Cell {
  claim result.passes == @passes()

  var total = Cell {}
  for column in @columns {
    for cell in column { total.add(cell) }
  }

  total
}
