import ./findings { Findings }
import ./sample_grid { grid_of, weather_of }
import ./survey { Tally }
import ./viewer { Page }
import ./weather { Conditions }

fn heard(passes: Size, listening: Duration) -> Cell {
  Cell { passes, listening_micros: listening.micros(), energy: 1 }
}

fn svg_of(cells: [(Conditions, Cell)]) -> Text {
  draw(PairFindings(Findings(Tally { grid: grid_of(cells) }, 90))).into_text()
}

// Returns the attributes of the first rectangle that follows the marker.
fn rect_after(svg: Str, marker: Str) -> Str? {
  (try (try svg.cut_text(marker).1).cut_text("<rect ").1).cut_text("/>").0
}

test "never monitored, no bats and any rate all look different" (rate: F64) {
  palette = Palette { lowest_position: -3 }
  expect palette.fill(:never_monitored) != palette.fill(:no_bats)
  expect palette.fill(:passes_per_hour(rate)) != palette.fill(:no_bats)
  expect palette.fill(:passes_per_hour(rate)) != palette.fill(:never_monitored)
}

test "only monitored cells cover the hatching, and the outline fits the paused ones" {
  svg = svg_of([(weather_of(1, 11), heard(6, 2h)), (weather_of(2, 10), heard(0, 1h))])
  expect rect_after(svg, "</defs>")
    == "x='80.00' y='150.00' width='690.00' height='420.00' fill='url(#hatching)'"
  expect svg.count("<title>") == 2
  expect rect_after(svg, "1 to 2 m/s, 11 to 12 °C: 6 passes in 2 h")
    == "x='310.00' y='150.00' width='230.00' height='210.00' fill='#45145e'"
  expect rect_after(svg, "2 to 3 m/s, 10 to 11 °C: 0 passes in 1 h")
    == "x='540.00' y='360.00' width='230.00' height='210.00' fill='#d3dfe8'"
  expect svg.contains(">3.0</text>")
  expect svg.contains("<g id='paused'><rect x='80.00' y='150.00' width='460.00' height='210.00'")
}

test "nothing is outlined if there are no passes" {
  expect not svg_of([(weather_of(1, 11), heard(0, 2h))]).contains("id='paused'")
}

test "a brief cell is marked, and doesn't set the scale" {
  steady = heard(6, 2h)
  expect Palette([grid_of([(weather_of(0, 0), steady), (weather_of(1, 0), heard(1, 2s))])])
    == Palette([grid_of([(weather_of(0, 0), steady)])])
  expect svg_of([(weather_of(0, 0), heard(1, 59m))]).count("<circle")
    == svg_of([(weather_of(0, 0), heard(1, 1h))]).count("<circle") + 1
}

test "a rate that's on a threshold gets the darker shade" {
  palette = Palette { lowest_position: 0 }
  passes = each(1..40)
  expect palette.threshold(4) == 20
  expect palette.fill(heard(passes, 3m * passes).activity()) == shades[4]
}

test "a rate is written in white on a dark cell, and in ink on a pale one" {
  page = Page(svg_of([(weather_of(0, 0), heard(100, 1h)), (weather_of(1, 0), heard(1, 2h))]))
  expect page.label("100").has("fill", "white") and page.label("0.5").has("fill", ink)
}
