import ./grid { Cell }
import ./sample_grid { grid_of, kwh, weather_of }
import ./survey { Tally }
import ./viewer { Page }

// Takes the passes and the kilowatt-hours in each band of wind, from calm upward.
fn svg_of(bands: [(Size, Int)]) -> Text {
  amounts = List.filled_by(bands.size, wind => {
    (passes, kilowatt_hours) = bands[wind]
    (weather_of(wind, 12), Cell { passes, energy: kwh(kilowatt_hours) })
  })

  draw(Findings(Tally { grid: grid_of(amounts) }, 70)).into_text()
}

test "the curve steps up through the chosen plan" {
  svg = svg_of([(2, 0), (1, 1000), (1, 3000)])
  expect svg.contains("d='M870.00 570.00H870.00V360.00H960.00V255.00H1230.00V150.00'")
  expect svg.contains("<circle id='chosen' cx='960.00' cy='255.00'")
  expect svg.contains(">75% for 1 MWh<") and svg.contains(">Lost energy (MWh)<")
  expect svg.contains("dasharray='5 4'><line x1='870.00' y1='276.00'")
}

test "each point's tooltip has its own numbers and limits" {
  expect Page(svg_of([(2, 10), (1, 1000)])).all("title").map(each => each.text) == [
    "0% for 0 kWh: pause when wind is below 0 m/s and temperature is at least 13 °C",
    "66.6% for 10 kWh: pause when wind is below 1 m/s and temperature is at least 12 °C",
    "100% for 1.01 MWh: pause when wind is below 2 m/s and temperature is at least 12 °C",
    // The chosen point's mark repeats it.
    "100% for 1.01 MWh: pause when wind is below 2 m/s and temperature is at least 12 °C",
  ]
}

test "hovering over the large point gives the chosen numbers and limits" {
  expect viewer.hover_text(svg_of([(2, 0), (1, 1000), (1, 3000)]), 960, 255)
    == "75% for 1 MWh: pause when wind is below 2 m/s and temperature is at least 12 °C"
}

test "full coverage may cost nothing" {
  expect svg_of([(2, 0), (0, 10)]).contains("<circle id='chosen' cx='870.00' cy='150.00'")
}

test "there's no curve without passes" {
  svg = svg_of([(0, 10)])
  expect svg.contains("No matched passes") and not svg.contains("<circle")
}
