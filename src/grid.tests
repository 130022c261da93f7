fn grid_for(seen: [Conditions]) -> Grid {
  Grid.covering(seen, Steps { wind: 0.1, temperature: 2 }) else panic("there are conditions")
}

test "the grid runs from calm to just past the conditions" {
  grid = grid_for([
    Conditions { wind: 0.3, temperature: -0.1 },
    Conditions { wind: 0.2, temperature: 4 },
  ])
  expect (grid.winds.edge(0), grid.winds.edge(grid.winds.bands)) == (0, 0.4)
  expect (grid.temperatures.edge(0), grid.temperatures.edge(grid.temperatures.bands)) == (-2, 6)
}

test "a value on an edge goes in the band above it" {
  on_edges = Conditions { wind: 0.3, temperature: -2 }
  var grid = grid_for([on_edges, Conditions { wind: 0, temperature: -2.001 }])
  grid.add(on_edges, Cell { passes: 1 })
  expect grid.columns[3][1].passes == 1
}

test "the grid has a cell for whatever it was made to cover" (a: Conditions, b: Conditions) {
  var grid = grid_for([a, b])
  grid.add(a, Cell { passes: 1, energy: 5 })
  grid.add(b, Cell { passes: 2, listening_micros: 7 })
  expect grid.total() == Cell { passes: 3, listening_micros: 7, energy: 5 }
}

test "a cropped axis ends at the next edge up, and never grows" {
  winds = grid_for([Conditions { wind: 0.7, temperature: 0 }]).winds
  ends: [Measure; 7] = [0.1, 0.299, 0.3, 0.301, 0.7, 0.701, 120]
  expect ends.map(end => winds.cropped(end, kept: 0).bands) == [1, 3, 3, 4, 7, 8, 8]
  expect ends.map(end => winds.cropped(end, kept: 5).bands) == [5, 5, 5, 5, 7, 8, 8]
}

test "a rate needs listening time" {
  half_hour = i128(30m.micros())
  expect Cell {}.activity() == :never_monitored
  expect Cell { listening_micros: half_hour }.activity() == :no_bats
  expect Cell { passes: 3, listening_micros: half_hour }.activity() == :passes_per_hour(6)
}
