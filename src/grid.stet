// Totals for each band of wind speed and temperature.
import ./power { Energy }
import ./running_time { micros_per_hour, to_hours }
import ./weather { Conditions, Measure }

// The width of a band. Weather stations aren't accurate to less than a tenth.
pub type Step = Measure where 0.1 <= it <= 100, "must be from 0.1 to 100"

pub data Steps { wind: Step, temperature: Step }

// Bands of equal width, whose edges are multiples of the step. Each includes its lower edge.
pub type Axis { step: Step, first: Int, pub readonly bands: Size }

fn Axis.covering(low: Measure, high: Measure, step: Step) -> Axis {
  first = low.units.floor_div(step.units)
  Axis { step, first, bands: high.units.floor_div(step.units) - first + 1 }
}

// Edge 0 is the bottom of the first band, and edge `bands` is the top of the last.
pub fn Axis.edge(self, index: Int) -> Measure {
  claim result.units == @edge_units(index)

  @step * (@first + index)
}

pub spec fn Axis.edge_units(self, index: Int) -> Int { @step.units * (@first + index) }

pub spec fn Axis.has(self, band: Int, value: Measure) -> Bool {
  @edge_units(band) <= value.units < @edge_units(band + 1)
}

spec fn Axis.reaches(self, value: Measure) -> Bool {
  @edge_units(0) <= value.units < @edge_units(@bands)
}

fn Axis.band_of(self, value: Measure) -> Int {
  // A value lies between the edges of this band, and of no other.
  claim @has(result, value)
  claim every band: Int { @has(band, value) == (band == result) }

  value.units.floor_div(@step.units) - @first
}

// Keeps the bands that start below `end`, and never crops off any of the first `kept`.
pub fn Axis.cropped(self, end: Measure, kept: Size) -> Axis {
  claim result.bands <= @bands
  claim every index: Int { result.edge_units(index) == @edge_units(index) }
  claim every band in 0..@bands {
    (band < result.bands) == (band < kept or @edge_units(band) < end.units)
  }

  Axis { ..self, bands: min(@bands, max(kept, end.units.ceil_div(@step.units) - @first)) }
}

pub data Cell {
  passes: Size = 0,
  listening_micros: i128 = 0,  // added up over all the detectors
  energy: Energy = 0,          // what the turbine would have made while any of them listened
}

pub fn Cell.hours(self) -> F64 { to_hours(@listening_micros) }

pub type Activity = never_monitored | no_bats | passes_per_hour(F64)

pub fn Cell.activity(self) -> Activity {
  claim (result is :never_monitored) == (@listening_micros == 0)
  claim (result is :no_bats) == (@listening_micros != 0 and @passes == 0)

  if @listening_micros == 0 { return :never_monitored }
  if @passes == 0 { return :no_bats }

  // Dividing just once keeps a round rate exact, so it gets the shade that the legend shows.
  :passes_per_hour(F64(@passes) * F64(micros_per_hour) / F64(@listening_micros))
}

// There's a column for each band of wind, from calm upward. Its cells go from cold to warm.
pub type Grid {
  pub readonly winds: Axis,
  pub readonly temperatures: Axis,
  pub readonly columns: List<List<Cell>>,
}
  claim @columns.size == @winds.bands
  claim every column in @columns { column.size == @temperatures.bands }

pub spec fn Grid.passes(self) -> Int { @columns.sum(column => column.sum(cell => cell.passes)) }

pub spec fn Grid.listening_micros(self) -> Int {
  @columns.sum(column => column.sum(cell => cell.listening_micros))
}

pub spec fn Grid.energy(self) -> Int { @columns.sum(column => column.sum(cell => cell.energy)) }

// The weather that one cell stands for, or all weather.
pub spec type Bin = cell(winds: Axis, column: Int, temperatures: Axis, row: Int) | any_weather

pub spec fn Bin.has(self, conditions: Conditions) -> Bool {
  opaque
  :cell(winds, column, temperatures, row) = self else return true
  winds.has(column, conditions.wind) and temperatures.has(row, conditions.temperature)
}

// Counts an amount only if its weather belongs to this bin.
pub spec fn Bin.only(self, conditions: Conditions, amount: Int) -> Int {
  if @has(conditions) { amount } else { 0 }
}

pub spec fn Grid.bin(self, column: Int, row: Int) -> Bin {
  :cell(@winds, column, @temperatures, row)
}

// These three say that each cell has the amount for its own weather, and that together they have
// the amount for all weather.
pub spec fn Grid.has_passes(self, amount: fn(Bin) -> Int) -> Bool {
  @passes() == amount(:any_weather) and @every_cell((cell, bin) => cell.passes == amount(bin))
}

pub spec fn Grid.has_listening(self, amount: fn(Bin) -> Int) -> Bool {
  @listening_micros() == amount(:any_weather)
    and @every_cell((cell, bin) => cell.listening_micros == amount(bin))
}

pub spec fn Grid.has_energy(self, amount: fn(Bin) -> Int) -> Bool {
  @energy() == amount(:any_weather) and @every_cell((cell, bin) => cell.energy == amount(bin))
}

pub spec fn Grid.every_cell(self, holds: fn(Cell, Bin) -> Bool) -> Bool {
  every column, cells in @columns {
    every row, cell in cells { holds(cell, @bin(column, row)) }
  }
}

spec fn Grid.has_room_for(self, conditions: Conditions) -> Bool {
  @winds.reaches(conditions.wind) and @temperatures.reaches(conditions.temperature)
}

// Returns the smallest empty grid that starts at calm and has a cell for all these conditions.
pub fn Grid.covering(seen: [Conditions], steps: Steps) -> Grid? {
  claim if result is some(grid) {
    grid.passes() == 0 and grid.listening_micros() == 0 and grid.energy() == 0
  }

  claim (result is none) == seen.is_empty()
  claim if result is some(grid) {
    every cells in grid.columns {
      every cell in cells { cell == (Cell {}) }
    }
  }

  claim if result is some(grid) {
    every conditions in seen { grid.has_room_for(conditions) }
  }

  windiest = try seen.max_by(each => each.wind)
  coldest = try seen.min_by(each => each.temperature)
  warmest = try seen.max_by(each => each.temperature)
  winds = Axis.covering(0, windiest.wind, steps.wind)
  temperatures = Axis.covering(coldest.temperature, warmest.temperature, steps.temperature)
  Grid {
    winds,
    temperatures,
    columns: List.filled(winds.bands, List.filled(temperatures.bands, Cell {})),
  }
}

// Returns a grid that has the same axes, and nothing in its cells.
pub fn Grid.emptied(self) -> Grid {
  claim result.winds == @winds and result.temperatures == @temperatures
  claim result.every_cell((cell, _) => cell == (Cell {}))

  Grid { ..self, columns: List.filled(@winds.bands, List.filled(@temperatures.bands, Cell {})) }
}

pub fn Cell.add(edit self, more: Cell) {
  @passes += more.passes
  @listening_micros += more.listening_micros
  @energy += more.energy
}

spec fn Cell.is_sum_of(self, one: Cell, other: Cell) -> Bool {
  @passes == one.passes + other.passes
    and @listening_micros == one.listening_micros + other.listening_micros
    and @energy == one.energy + other.energy
}

pub spec fn Grid.has_gained(self, before: Grid, gain: fn(Bin) -> Cell) -> Bool {
  @winds == before.winds
    and @temperatures == before.temperatures
    and @passes() == before.passes() + gain(:any_weather).passes
    and @listening_micros() == before.listening_micros() + gain(:any_weather).listening_micros
    and @energy() == before.energy() + gain(:any_weather).energy
    and every column, cells in @columns {
      every row, cell in cells {
        cell.is_sum_of(before.columns[column][row], gain(@bin(column, row)))
      }
    }
}

// The conditions have to be on the grid.
pub fn Grid.add(edit self, conditions: Conditions, more: Cell) {
  // It all goes in the cell for these conditions, and no other cell changes.
  claim @has_gained(old self, bin => if bin.has(conditions) { more } else { Cell {} })

  @columns[@winds.band_of(conditions.wind)][@temperatures.band_of(conditions.temperature)].add(more)
}

pub fn Grid.total(self) -> Cell {
  claim result.passes == @passes()
  claim result.listening_micros == @listening_micros()
  claim result.energy == @energy()

  total_of(@columns)
}

pub fn total_of(columns: [List<Cell>]) -> Cell {
  claim result.passes == columns.sum(column => column.sum(cell => cell.passes))
  claim result.listening_micros == columns.sum(column => column.sum(cell => cell.listening_micros))
  claim result.energy == columns.sum(column => column.sum(cell => cell.energy))

  var total = Cell {}
  for column in columns {
    for cell in column { total.add(cell) }
  }

  total
}
