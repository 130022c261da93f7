import ./cropping { CropWind }
import ./formats
import ./map_checks { expect_cells, expect_outline }
import ./pausing { Target }
import ./sample_grid { Spell }
import ./sample_year { findings_of }
import ./viewer { Chart, Element, Page, coincide, is_inside, is_near, legend_shades, place_on }
import ./year_plan { Floor }

type Spells = List<Spell> where 1 <= it.size <= 8
data Sample { spells: Spells, target: Target, floor: Floor? }

fn Sample.findings(self, crop: CropWind? = none) -> MonthlyFindings {
  findings_of(@spells, @target, @floor else 0, crop)
}

fn heading_of(page: Page, month: Month) -> Element? {
  page.elements.first_where(
    each => each.name == "text" and each.text.starts_with(calendar.name(month))
  )
}

fn map_of(page: Page, month: Month) -> Chart? { page.chart((try heading_of(page, month)).text) }

test "read against its axes and the one legend, each map shows its own month" (sample: Sample) {
  expect_own_months(sample, sample.findings())
}

type Crop = CropWind where it <= 12

test "every month's map is cropped alike, and the schedule and the curve stay" (
  sample: Sample,
  crop: Crop,
) {
  plain = sample.findings()
  found = sample.findings(crop)
  expect found.chosen == plain.chosen and found.curve == plain.curve
  expect_own_months(sample, found)
}

fn expect_own_months(sample: Sample, found: MonthlyFindings) {
  page = Page(draw(found))
  (winds, temperatures) = (found.crop.winds, found.whole.tally.grid.temperatures)
  for month in calendar.months {
    spells = sample.spells.filter(each => each.month == month)
    expect (heading_of(page, month) is none) == spells.is_empty()
    map = map_of(page, month) else continue
    expect_cells(page, map, spells, winds, temperatures)
  }
}

test "read against its axes, each month that pauses has its own outline" (
  sample: Sample,
  crop: Crop,
) {
  found = each(sample.findings(), sample.findings(crop))
  page = Page(draw(found))
  outlines = page.outlines()
  paused = calendar.months.filter(month => found.chosen.plans[month].covered > 0)
  expect outlines.size == paused.size
  for at, month in paused {
    map = map_of(page, month) else panic("it was monitored")
    expect_outline(outlines[at], map, found.whole.tally.grid, found.chosen.plans[month].limits)
  }
}

fn words_above(page: Page, month: Month) -> List<Text> {
  frame = (map_of(page, month) else panic("it was monitored")).frame
  page.labels_in(Frame { ..frame, top: frame.top - 50, height: 45 }).map(each => each.text)
}

const summer = [
  Spell { month: 5, passes: 0 },
  Spell { month: 6, passes: 900, minutes: 60 },
  Spell { month: 7, passes: 1 },
]

test "a map is headed by its month's name, limits, coverage and cost, and has its own hover text" {
  page = Page(draw(findings_of(summer)))
  expect words_above(page, 5) == ["June: no pause", "0 passes, 0 kWh"]
  expect words_above(page, 6) == [
    "July: pause when wind is below 4 m/s and temperature is at least 10 °C",
    "100% of 900 passes, 10 kWh",
  ]
  expect words_above(page, 7) == ["August: no pause", "0% of 1 pass, 0 kWh"]
  expect page.all("title").map(each => each.text).filter(text => text.contains("m/s")) == [
    "2 to 4 m/s, 10 to 15 °C: 0 passes in 10 h",
    "2 to 4 m/s, 10 to 15 °C: 900 passes in 1 h",
    "2 to 4 m/s, 10 to 15 °C: 1 pass in 10 h",
  ]
}

test "the color scale reaches the busiest month's rate, and the hatching is defined once" {
  page = Page(draw(findings_of(summer)))
  expect legend_shades(page).map(each => each.0) == [0, 10, 20, 50, 100, 200, 500]
  expect page.all("pattern").size == 1
}

test "the picture shows the summary's other lines" {
  found = findings_of(summer)
  shown = Page(draw(found)).all("text").map(each => each.text)
  expect summary.of_months(found).lines().map(line => shown.has(line))
    == [true, false, false, false, true, true, true]
}

test "with no matched passes, the maps have just their names, and there's no curve" {
  found = findings_of([Spell { month: 2, passes: 0 }, Spell { month: 3, passes: 0 }])
  page = Page(draw(found))
  expect words_above(page, 2) == ["March"] and words_above(page, 3) == ["April"]
  expect page.all("path").is_empty() and not page.has_dot_in(page.chart(curve_heading).frame)
  expect summary.of_months(found)
    .lines()
    .all(line => page.all("text").any(each => each.text == line))
}

const curve_heading = "The cheapest schedule for each target"

test "read against the axes, the curve shows each schedule's coverage and cost" (sample: Sample) {
  found = sample.findings()
  if found.whole.total.passes == 0 { return }
  page = Page(draw(found))
  curve = page.chart(curve_heading)
  unit = viewer.microjoules_in_unit(curve.across.name)
  marks =
    page.all("circle").filter(each => is_inside(each.number("cx"), each.number("cy"), curve.frame))
  expect marks.size == found.curve.size + 1 and marks[found.curve.size].has("id", "chosen")
  for at, year in found.curve + [found.chosen] {
    share = F64(year.covered) / F64(found.whole.total.passes)
    expect is_near(marks[at].number("cx"), curve.across.pixel(F64(year.lost) / unit))
    expect is_near(marks[at].number("cy"), curve.up.pixel(100 * share))
  }

  matched = found.whole.total.passes
  viewer.expect_hover_texts(
    draw(found),
    marks,
    (found.curve + [found.chosen]).map(
      year => "{formats.coverage(year.covered, matched)} for {formats.energy(year.lost)}"
    ),
  )
}

test "hovering gives each point's coverage and cost, even on the chosen one's mark" {
  titles = Page(draw(findings_of(summer))).all("title").map(each => each.text)
  expect titles.filter(text => text.contains("%"))
    == ["99.8% for 10 kWh", "100% for 20 kWh", "99.8% for 10 kWh"]
}

test "from one month to twelve, no labels or charts overlap or leave the page" {
  months = calendar.months[..each(1..=12)]
  target: Target = each(0.1, 100)
  crop: CropWind? = each(none, 2)
  spells = months.map(month => Spell { month, wind: month, passes: 60_000, kwh: 65_000 })
  page = Page(draw(findings_of(spells, target, floor: 50, crop: crop)))
  maps = months.filter_map(month => map_of(page, month)).map(map => map.frame)

  // The rates that are written in the cells are the only labels inside a chart.
  labels = page.all("text").filter(each => each.text != "6000").map(viewer.space_for)
  parts = labels + maps + [page.chart(curve_heading).frame]
  root = page.elements[0]
  expect maps.size == months.size
  expect root.has("viewBox", "0 0 {root.number("width")} {root.number("height")}")
  for at, part in parts {
    expect part.left >= 0 and part.right() <= root.number("width")
    expect part.top >= 0 and part.bottom() <= root.number("height")
    expect not parts[..at].any(earlier => viewer.overlap(earlier, part))
  }
}

test "a month that's all cropped off keeps its map, and still sets the scale" {
  spells = summer[..] + [Spell { month: 10, wind: 11, passes: 9000, minutes: 60, kwh: 500 }]
  page = Page(draw(findings_of(spells, target: 5, crop: 5)))
  map = map_of(page, 10) else panic("it was monitored")
  expect coincide(map.frame, place_on(map, 0, 6, 10, 15))
  expect page.paint.count(((frame, _)) => viewer.overlap(frame, map.frame)) == 1
  expect not page.all("title").any(each => each.text.starts_with("10 to 12 m/s"))
  [outline] = page.outlines() else panic("only July pauses")
  expect not viewer.overlap(outline, map.frame)
  expect legend_shades(page) == legend_shades(Page(draw(findings_of(spells))))
}

test "the months' limits set the maps' end, whether one pair's would be higher or lower" {
  // A dear spell in June steers one pair away from the month that's cheapest to pause in.
  (dear, july_kwh, one_pair, end) = each((4, 20, 8, 4), (6, 5, 4, 8))
  may = Spell { month: 4, wind: 3, temperature: 0, passes: 1 }
  july = Spell { month: 6, wind: 7, temperature: 10, passes: 1, kwh: u16(july_kwh) }
  june = Spell { ..if dear == may.month { may } else { july }, month: 5, passes: 0, kwh: 500 }
  found = findings_of([may, june, july, Spell { ..june, wind: 11 }], target: 50, crop: 1)
  expect summary.advice(found.whole).contains("below {one_pair} m/s")
  expect summary.of_months(found).ends_with("at {end} m/s or more.")

  page = Page(draw(found))
  expect page.all("text").any(each => each.text.ends_with("at {end} m/s or more."))
  for month in found.monitored() {
    map = map_of(page, month) else panic("it was monitored")
    expect is_near(map.across.pixel(F64(end)), map.frame.right())
  }
}

test "the line for what's not drawn is clear of the rest, with or without passes" {
  passes: u16 = each(0, 2)
  spells = [Spell { month: 2, passes }, Spell { month: 2, wind: 0, passes: 9 * passes }]
  page = Page(draw(findings_of(spells, crop: 2)))
  expect page.shows_clearly("Not drawn: {passes} passes in 10 h of listening, at 2 m/s or more.")
  expect draw(findings_of(spells, crop: 2.001)) == draw(findings_of(spells))
}
