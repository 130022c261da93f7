import ./cropping { CropWind }
import ./drawing { Frame }
import ./findings { Findings }
import ./formats
import ./grid { Cell, Steps }
import ./map_checks { expect_cells, expect_outline }
import ./pausing { Target }
import ./sample_grid { Spell, grid_of, grid_of_spells }
import ./survey { Tally }
import ./viewer { Page, coincide, is_near, legend_shades, microjoules_in_unit, number_in, place_on }
import ./weather { Conditions, Measure }

data Entry { conditions: Conditions, passes: u32, listening_micros: u64, energy: u64 }

test "any totals can be drawn, however lopsided" (
  first: Entry,
  others: List<Entry>,
  target: Target,
) {
  entries = others + [first]
  amounts = entries.map(each => {
    cell = Cell {
      passes: each.passes,
      listening_micros: each.listening_micros,
      energy: each.energy,
    }

    (each.conditions, cell)
  })

  totals = grid_of(amounts, Steps { wind: 7.5, temperature: 20 })
  svg = draw(PairFindings(Findings(Tally { grid: totals }, target)))
  has_passes = entries.any(each => each.passes > 0)
  expect svg.contains("id='paused'") == has_passes and svg.contains("id='chosen'") == has_passes
  expect not svg.lower_ascii().contains("nan") and not svg.lower_ascii().contains("inf")
}

// With the finest step, both axes can have too many edges to label them all.
table Fineness | step: Measure {
  fine         | 0.5
  medium       | 2
  coarse       | 5
}

type Spells = List<Spell> where 1 <= it.size <= 12
type Crop = CropWind where it <= 15
data Sample { spells: Spells, wind: Fineness, temperature: Fineness, target: Target }

fn Sample.findings(self, crop: CropWind? = none) -> PairFindings {
  steps = Steps { wind: @wind.step, temperature: @temperature.step }
  PairFindings(Findings(Tally { grid: grid_of_spells(@spells, steps) }, @target), crop)
}

const map_heading = "Passes per listening hour"

test "read against the axes, the outline shows the chosen limits" (sample: Sample, crop: Crop) {
  found = each(sample.findings(), sample.findings(crop))
  page = Page(draw(found))
  map = page.chart(map_heading)
  expect (map.across.name, map.up.name) == ("Wind speed (m/s)", "Temperature (°C)")
  expect map.across.is_even() and map.up.is_even()

  outlines = page.outlines()
  expect outlines.size == if found.whole.total.passes > 0 { 1 } else { 0 }
  for outline in outlines {
    (totals, limits) = (found.whole.tally.grid, found.whole.chosen.limits)
    expect_outline(outline, map, totals, limits)
    wind = totals.winds.edge(limits.wind_edge)
    temperature = totals.temperatures.edge(limits.temperature_edge)
    advice =
      "Pause when wind is below {F64(wind)} m/s and temperature is at least {F64(temperature)} °C."
    expect page.all("text").any(each => each.text == advice)
  }
}

test "read against the axes and the legend, each cell shows its own activity" (sample: Sample) {
  expect_own_activity(sample, sample.findings())
}

fn expect_own_activity(sample: Sample, found: PairFindings) {
  page = Page(draw(found))
  temperatures = found.whole.tally.grid.temperatures
  expect_cells(page, page.chart(map_heading), sample.spells, found.crop.winds, temperatures)
}

const one_spell = Sample {
  spells: [Spell { wind: 3, temperature: 5.5, passes: 30, minutes: 120, kwh: 40 }],
  wind: :medium,
  temperature: :medium,
  target: 90,
}

test "what was never monitored is filled with a pattern that has visible stripes" {
  page = Page(draw(one_spell.findings()))
  fill = page.fill_of(page.swatch("Never monitored").frame()) else panic("it has no fill")
  id = fill.trim_prefix("url(#").trim_suffix(")")
  expect page.elements.filter(each => each.has("id", id)).map(each => each.name) == ["pattern"]

  at = page.elements.find_where(each => each.has("id", id)) else panic("there's one")
  (tile, stripe) = (page.elements[at], page.elements[at + 1])
  expect tile.has("patternUnits", "userSpaceOnUse")
  expect stripe.name == "line" and 0 < stripe.number("x1") < tile.number("width")
  expect stripe.number("y2") - stripe.number("y1") == tile.number("height")
  color = stripe.attributes.get("stroke") else panic("a line with no stroke isn't drawn")
  expect color.starts_with("#") and color != "#fff" and color != "#ffffff"
}

test "the legend has a dot for brief cells, and a rate for each shade" {
  page = Page(draw(one_spell.findings()))
  expect page.has_dot_in(page.swatch("Under 1 h of listening").frame())
  expect legend_shades(page).map(each => each.0) == [0, 0.2, 0.5, 1, 2, 5, 10]
}

const curve_heading = "Best coverage for the energy lost"

test "read against the axes, the curve shows each plan's coverage and cost" (sample: Sample) {
  found = sample.findings()
  if found.whole.total.passes == 0 { return }
  page = Page(draw(found))
  curve = page.chart(curve_heading)
  expect curve.across.is_even() and curve.up.is_even() and curve.up.name == "Matched passes covered"

  best = pausing.frontier(found.whole.tally.grid)
  marks = page.all("circle").filter(each => each.number("cx") >= curve.frame.left)
  expect marks.size == best.size + 1 and marks[best.size].has("id", "chosen")
  for at, plan in best + [found.whole.chosen] {
    (x, y) = (marks[at].number("cx"), marks[at].number("cy"))
    expect is_near(x, curve.across.pixel(F64(plan.lost) / microjoules_in_unit(curve.across.name)))
    expect is_near(y, curve.up.pixel(100 * F64(plan.covered) / F64(found.whole.total.passes)))
    expect viewer.is_inside(x, y, curve.frame)
  }

  matched = found.whole.total.passes
  viewer.expect_hover_texts(
    draw(found),
    marks,
    (best + [found.whole.chosen]).map(
      plan => "{formats.coverage(plan.covered, matched)} for {formats.energy(plan.lost)}"
        + ": pause when {summary.describe(found.whole, plan.limits)}"
    ),
  )

  dashed = page.elements.find_where(each => each.attributes.has("stroke-dasharray"))
    else panic("there's no target line")
  expect is_near(page.elements[dashed + 1].number("y1"), curve.up.pixel(F64(sample.target)))
  expect page.labels_in(curve.frame).any(each => each.text == "Target {F64(sample.target)}%")
}

test "the picture shows each line of the summary" {
  found = one_spell.findings()
  shown = Page(draw(found)).all("text").map(each => each.text)
  expect summary.of_pair(found).lines().count(line => shown.has(line)) == 3
}

test "the background is painted first, and nothing is placed off the page" (sample: Sample) {
  page = Page(draw(sample.findings()))
  root = page.elements[0]
  whole = Frame { left: 0, top: 0, width: root.number("width"), height: root.number("height") }
  expect root.has("viewBox", "0 0 {whole.width} {whole.height}")
  expect root.has("xmlns", "http://www.w3.org/2000/svg")

  drawn = page.elements.filter(each => each.name is not "svg" | "title" | "desc")
  expect drawn[0].has("width", "100%") and drawn[0].has("fill", "white")
  for rect in page.all("rect")[1..] {
    frame = rect.frame()
    expect viewer.is_inside(frame.left, frame.top, whole)
    expect viewer.is_inside(frame.right(), frame.bottom(), whole)
  }

  // The two upright names are placed before they're turned.
  expect page.labels_in(whole).size == page.all("text").size - 2
}

// Where the map should end, going by README.md and NOTES.md alone.
fn Sample.map_end(self, crop: Crop) -> Measure {
  plain = @findings().whole
  var end = plain.tally.grid.winds.edge(plain.chosen.limits.wind_edge)
  while end < crop and @spells.any(each => each.conditions().wind >= end) { end += @wind.step }
  end
}

test "a cropped map fills the same space with the cells below its end" (
  sample: Sample,
  crop: Crop,
) {
  (found, end) = (sample.findings(crop), sample.map_end(crop))
  (page, plain) = (Page(draw(found)), Page(draw(sample.findings())))
  (map, whole) = (page.chart(map_heading), plain.chart(map_heading))
  expect map.frame == whole.frame and map.up == whole.up and map.across.is_even()
  expect is_near(map.across.pixel(0), map.frame.left)
  expect is_near(map.across.pixel(F64(end)), map.frame.right())
  expect legend_shades(page) == legend_shades(plain)
  expect coverage_curve.draw(found.whole).xml()
    == coverage_curve.draw(sample.findings().whole).xml()
  expect_own_activity(sample, found)

  // Hovering finds just the cells that start below the end.
  expect cell_titles(page)
    == cell_titles(plain).filter(text => number_in(text.cut(' ').0) < F64(end))

  rest = sample.spells.filter(each => each.conditions().wind >= end)
  if rest.is_empty() {
    expect draw(found) == draw(sample.findings())
    return
  }

  passes = formats.pass_count(rest.sum(each => Int(each.passes)))
  hours = formats.rounded(F64(rest.sum(each => Int(each.minutes))) / 60)
  expect page.shows_clearly(
    "Not drawn: {passes} in {hours} h of listening, at {F64(end)} m/s or more."
  )
}

fn cell_titles(page: Page) -> List<Text> {
  page.all("title").map(each => each.text).filter(text => text.ends_with(" h"))
}

test "the outline is closed at the wind limit, whether the crop is below, at or above it" {
  // The wind limit is 4 m/s.
  storm = Spell { ..one_spell.spells[0], wind: 12, temperature: 0.5, passes: 0 }
  sample = Sample { ..one_spell, spells: one_spell.spells + [storm] }
  (crop, end) = each((2, 4), (3, 4), (4, 4), (6, 6))
  page = Page(draw(sample.findings(Measure(crop))))
  map = page.chart(map_heading)
  [outline] = page.outlines() else panic("there isn't just one outline")
  expect coincide(outline, place_on(map, 0, 4, 4, 6))
  expect is_near(map.across.pixel(F64(end)), map.frame.right())
}
