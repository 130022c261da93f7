// Totals for each band of wind speed and temperature.
import ./power { Energy }
import ./weather { Conditions, Measure }

// The width of a band. Weather stations aren't accurate to less than a tenth.
pub type Step = Measure where 0.1 <= it <= 100, "must be from 0.1 to 100"

pub data Steps { wind: Step, temperature: Step }

// Bands of equal width, whose edges are multiples of the step. Each includes its lower edge.
pub type Axis { step: Step, first: Int, pub readonly bands: Size }

fn Axis.covering(low: Measure, high: Measure, step: Step) -> Axis {
  first = low.units.floor_div(step.units)
  Axis { step, first, bands: high.units.floor_div(step.units) - first + 1 }
}

// Edge 0 is the bottom of the first band, and edge `bands` is the top of the last.
pub fn Axis.edge(self, index: Int) -> Measure {
  claim result.units == @edge_units(index)

  @step * (@first + index)
}

pub spec fn Axis.edge_units(self, index: Int) -> Int { @step.units * (@first + index) }

pub spec fn Axis.has(self, band: Int, value: Measure) -> Bool {
  @edge_units(band) <= value.units < @edge_units(band + 1)
}

spec fn Axis.reaches(self, value: Measure) -> Bool {
  @edge_units(0) <= value.units < @edge_units(@bands)
}

fn Axis.band_of(self, value: Measure) -> Int {
  // A value lies between the edges of this band, and of no other.
  claim @has(result, value)
  claim every band: Int { @has(band, value) == (band == result) }

  value.units.floor_div(@step.units) - @first
}

pub data Cell {
  passes: Size = 0,
  listening_micros: i128 = 0,  // added up over all the detectors
  energy: Energy = 0,          // what the turbine would have made while any of them listened
}

const micros_per_hour = 3.6e9

pub fn Cell.hours(self) -> F64 { F64(@listening_micros) / micros_per_hour }

pub type Activity = never_monitored | no_bats | passes_per_hour(F64)

pub fn Cell.activity(self) -> Activity {
  claim (result is :never_monitored) == (@listening_micros == 0)
  claim (result is :no_bats) == (@listening_micros != 0 and @passes == 0)

  if @listening_micros == 0 { return :never_monitored }
  if @passes == 0 { return :no_bats }

  // Dividing just once keeps a round rate exact, so it gets the shade that the legend shows.
  :passes_per_hour(F64(@passes) * micros_per_hour / F64(@listening_micros))
}

// There's a column for each band of wind, from calm upward. Its cells go from cold to warm.
pub type Grid {
  pub readonly winds: Axis,
  pub readonly temperatures: Axis,
  pub readonly columns: List<List<Cell>>,
}
  claim @columns.size == @winds.bands
  claim every column in @columns { column.size == @temperatures.bands }

pub spec fn Grid.passes(self) -> Int { @columns.sum(column => column.sum(cell => cell.passes)) }

// The weather that one cell stands for.
pub spec data Bin { winds: Axis, column: Int, temperatures: Axis, row: Int }

pub spec fn Bin.has(self, conditions: Conditions) -> Bool {
  opaque
  @winds.has(@column, conditions.wind) and @temperatures.has(@row, conditions.temperature)
}

pub spec fn Grid.bin(self, column: Int, row: Int) -> Bin {
  Bin { winds: @winds, column, temperatures: @temperatures, row }
}

spec fn Grid.has_room_for(self, conditions: Conditions) -> Bool {
  @winds.reaches(conditions.wind) and @temperatures.reaches(conditions.temperature)
}

// Returns the smallest empty grid that starts at calm and has a cell for all these conditions.
pub fn Grid.covering(seen: [Conditions], steps: Steps) -> Grid? {
  claim if result is some(grid) { grid.passes() == 0 }
  claim (result is none) == seen.is_empty()
  claim if result is some(grid) {
    every cells in grid.columns {
      every cell in cells { cell == (Cell {}) }
    }
  }

  claim if result is some(grid) {
    every conditions in seen { grid.has_room_for(conditions) }
  }

  windiest = try seen.max_by(each => each.wind)
  coldest = try seen.min_by(each => each.temperature)
  warmest = try seen.max_by(each => each.temperature)
  winds = Axis.covering(0, windiest.wind, steps.wind)
  temperatures = Axis.covering(coldest.temperature, warmest.temperature, steps.temperature)
  Grid {
    winds,
    temperatures,
    columns: List.filled(winds.bands, List.filled(temperatures.bands, Cell {})),
  }
}

pub fn Cell.add(edit self, more: Cell) {
  @passes += more.passes
  @listening_micros += more.listening_micros
  @energy += more.energy
}

spec fn Cell.is_sum_of(self, one: Cell, other: Cell) -> Bool {
  @passes == one.passes + other.passes
    and @listening_micros == one.listening_micros + other.listening_micros
    and @energy == one.energy + other.energy
}

// The conditions have to be on the grid.
pub fn Grid.add(edit self, conditions: Conditions, more: Cell) {
  claim @passes() == (old self).passes() + more.passes
  claim @winds == old @winds and @temperatures == old @temperatures

  // It all goes in the cell for these conditions, and no other cell changes.
  claim every column, cells in @columns {
    every row, cell in cells {
      cell.is_sum_of(
        (old @columns)[column][row],
        if @bin(column, row).has(conditions) { more } else { Cell {} },
      )
    }
  }

  @columns[@winds.band_of(conditions.wind)][@temperatures.band_of(conditions.temperature)].add(more)
}

pub fn Grid.total(self) -> Cell {
  claim result.passes == @passes()

  var total = Cell {}
  for column in @columns {
    for cell in column { total.add(cell) }
  }

  total
}
