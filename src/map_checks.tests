// What any heat map has to show, whether it's the whole survey's or a month's.
import ./drawing { Frame }
import ./grid { Axis, Grid }
import ./pausing { Limits }
import ./sample_grid { Spell }
import ./viewer { Chart, Page, coincide, legend_shades, number_in, place_on }

// Expects the map to span these axes, and each cell, read against the legend, to show the activity
// of the spells in its weather.
pub fn expect_cells(page: Page, map: Chart, spells: [Spell], winds: Axis, temperatures: Axis) {
  never_monitored = page.fill_of(page.swatch("Never monitored").frame())
  no_bats = page.fill_of(page.swatch("Monitored, no bats").frame())
  shades = legend_shades(page)
  expect shades[0].0 == 0 and shades.map(each => each.0).is_sorted()
  expect Set.of(shades.map(each => each.1) + [never_monitored, no_bats, none]).size
    == shades.size + 3

  (coldest, warmest) = (temperatures.edge(0), temperatures.edge(temperatures.bands))
  expect coincide(map.frame, place_on(map, 0, winds.edge(winds.bands), coldest, warmest))
  for column in 0..winds.bands {
    for row in 0..temperatures.bands {
      (calm, windy) = (winds.edge(column), winds.edge(column + 1))
      (cold, warm) = (temperatures.edge(row), temperatures.edge(row + 1))
      place = place_on(map, calm, windy, cold, warm)
      own = spells.filter(each => {
        seen = each.conditions()
        calm <= seen.wind < windy and cold <= seen.temperature < warm
      })

      if own.is_empty() {
        expect page.fill_of(place) == never_monitored
        continue
      }

      minutes = own.sum(each => Int(each.minutes))
      rate = F64(60 * own.sum(each => Int(each.passes))) / F64(minutes)
      shade = shades.last_where(each => each.0 <= rate) else panic("the first is from 0")
      expect page.fill_of(place) == if rate == 0 { no_bats } else { shade.1 }
      expect page.has_dot_in(place) == (minutes < 60)
      expect page.labels_in(place).all(each => stands_for(each.text, rate))
    }
  }
}

// Whether a number is right to the places that it shows.
fn stands_for(text: Str, value: F64) -> Bool {
  if text == "<.1" { return 0 < value < 0.1 }
  places = (text.cut('.').1 else "").size
  (number_in(text) - value).abs() <= 0.501 / 10.0.powi(places)
}

// Expects the outline to be on the map, around just the weather in which these limits pause.
pub fn expect_outline(outline: Frame, map: Chart, totals: Grid, limits: Limits) {
  wind = totals.winds.edge(limits.wind_edge)
  temperature = totals.temperatures.edge(limits.temperature_edge)
  warmest = totals.temperatures.edge(totals.temperatures.bands)
  expect coincide(outline, place_on(map, 0, wind, temperature, warmest))
  expect outline.right() <= map.frame.right()
}
