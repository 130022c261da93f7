import ./drawing { Frame }
import ./grid { Cell, Grid, Steps }
import ./pausing { Target }
import ./survey { Tally }
import ./viewer { Chart, Page, is_near }
import ./weather { Conditions, Measure }

data Entry { conditions: Conditions, passes: u32, listening_micros: u64, energy: u64 }

test "any totals can be drawn, however lopsided" (
  first: Entry,
  others: List<Entry>,
  target: Target,
) {
  entries = others + [first]
  var totals = Grid.covering(entries.map(each => each.conditions), Steps {
    wind: 7.5,
    temperature: 20,
  }) else panic("there's an entry")

  for entry in entries {
    totals.add(entry.conditions, Cell {
      passes: entry.passes,
      listening_micros: entry.listening_micros,
      energy: entry.energy,
    })
  }

  svg = draw(Findings(Tally { grid: totals }, target))
  has_passes = entries.any(each => each.passes > 0)
  expect svg.contains("id='paused'") == has_passes and svg.contains("id='chosen'") == has_passes
  expect not svg.lower_ascii().contains("nan") and not svg.lower_ascii().contains("inf")
}

// With the finest step, both axes can have too many edges to label them all.
table Fineness | step: Measure {
  fine         | 0.5
  medium       | 2
  coarse       | 5
}

type WholeWind = Int where 0 <= it <= 12
type WholeTemperature = Int where -7 <= it <= 7
type Minutes = Int where 1 <= it <= 2000

data Spell {
  wind: WholeWind,
  temperature: WholeTemperature,
  passes: u8,
  minutes: Minutes,
  kwh: u16,
}

type Spells = List<Spell> where 1 <= it.size <= 12
data Sample { spells: Spells, wind: Fineness, temperature: Fineness, target: Target }

fn Spell.conditions(self) -> Conditions {
  Conditions { wind: Measure(@wind), temperature: Measure(@temperature) + 0.5 }
}

fn Sample.findings(self) -> Findings {
  steps = Steps { wind: @wind.step, temperature: @temperature.step }
  var totals =
    Grid.covering(@spells.map(each => each.conditions()), steps) else panic("there's a spell")
  for spell in @spells {
    totals.add(spell.conditions(), Cell {
      passes: spell.passes,
      listening_micros: spell.minutes * 60_000_000,
      energy: Int(spell.kwh) * 3_600_000_000_000,
    })
  }

  Findings(Tally { grid: totals }, @target)
}

const map_heading = "Passes per listening hour"

// Returns where the heat map's axes put the weather between two winds and two temperatures.
fn place_on(map: Chart, calm: Measure, windy: Measure, cold: Measure, warm: Measure) -> Frame {
  (left, top) = (map.across.pixel(F64(calm)), map.up.pixel(F64(warm)))
  Frame {
    left,
    top,
    width: map.across.pixel(F64(windy)) - left,
    height: map.up.pixel(F64(cold)) - top,
  }
}

fn coincide(one: Frame, other: Frame) -> Bool {
  is_near(one.left, other.left)
    and is_near(one.top, other.top)
    and is_near(one.width, other.width)
    and is_near(one.height, other.height)
}

test "read against the axes, the outline shows the chosen limits" (sample: Sample) {
  found = sample.findings()
  page = Page(draw(found))
  map = page.chart(map_heading)
  expect (map.across.name, map.up.name) == ("Wind speed (m/s)", "Temperature (°C)")
  expect map.across.is_even() and map.up.is_even()

  key = page.swatch("Blades paused")
  color = key.attributes.get("stroke") else panic("the key has no outline")
  outlines = page.all("rect").filter(each => each.has("stroke", color) and each != key)
  expect outlines.size == if found.total.passes > 0 { 1 } else { 0 }
  for outline in outlines {
    (totals, limits) = (found.tally.grid, found.chosen.limits)
    wind = totals.winds.edge(limits.wind_edge)
    temperature = totals.temperatures.edge(limits.temperature_edge)
    warmest = totals.temperatures.edge(totals.temperatures.bands)
    expect coincide(outline.frame(), place_on(map, 0, wind, temperature, warmest))
    expect outline.has("fill", "none") and outline.number("stroke-width") >= 1
    advice =
      "Pause when wind is below {F64(wind)} m/s and temperature is at least {F64(temperature)} °C."
    expect page.all("text").any(each => each.text == advice)
  }
}
