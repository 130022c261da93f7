// What a survey shows, and the words for it.
import ./grid { Axis, Cell }
import ./pausing { Percent, Plan, Target }
import ./power { Energy }
import ./survey { Tally }
import ./weather { Measure }
import ./formats { coverage, energy, pass_count, percent, rounded }

pub type CropWind = Measure where 0.1 <= it <= 120, "must be from 0.1 to 120"

pub data Findings {
  tally: Tally,
  total: Cell,
  target: Target,
  crop: CropWind?,
  chosen: Plan,
  drawn_winds: Axis,  // as much of the grid's wind axis as the map of these limits shows
}

pub fn Findings.new(take tally: Tally, target: Target, crop: CropWind? = none) -> Findings {
  // What's reported comes from this tally, this target and this crop.
  claim result.tally == old tally and result.target == target and result.crop == crop
  claim result.total.passes == result.tally.grid.passes()
  claim result.total.listening_micros == result.tally.grid.listening_micros()
  claim result.total.energy == result.tally.grid.energy()
  claim result.chosen.is_cheapest_for(target, result.tally.grid)

  // No cell in which the blades pause is left off the map.
  claim result.chosen.limits.wind_edge <= result.drawn_winds.bands
  claim is_cropped(result.drawn_winds, result.tally.grid.winds, crop, [result.chosen])

  chosen = pausing.cheapest(tally.grid, target)
  Findings {
    total: tally.grid.total(),
    target,
    crop,
    chosen,
    drawn_winds: winds_to_draw(tally.grid.winds, crop, [chosen]),
    tally,
  }
}

// Whether the maps keep the grid's edges, and have just those bands that start below the crop or
// that one of the plans pauses in.
pub spec fn is_cropped(drawn: Axis, winds: Axis, crop: CropWind?, plans: [Plan]) -> Bool {
  drawn.bands <= winds.bands
    and (every index: Int { drawn.edge_units(index) == winds.edge_units(index) })
    and every band in 0..winds.bands {
      (band >= drawn.bands)
        == (crop is some(end)
          and winds.edge_units(band) >= end.units
          and every plan in plans { band >= plan.limits.wind_edge })
    }
}

pub fn winds_to_draw(winds: Axis, crop: CropWind?, plans: [Plan]) -> Axis {
  claim is_cropped(result, winds, crop, plans)

  end = crop else return winds
  winds.cropped(end, kept: plans.map(plan => plan.limits.wind_edge).max() else 0)
}

pub proof fn cropping_keeps_the_plan(tally: Tally, target: Target, crop: CropWind) {
  claim if Findings(tally, target) returns plain and Findings(tally, target, crop) returns cropped {
    cropped.chosen == plain.chosen and cropped.total == plain.total
  }
}

pub fn Findings.advice(self) -> Text {
  if @total.passes == 0 { return "No passes were matched, so no limits were chosen." }
  "Pause when {@describe(@chosen.limits)}."
}

pub fn Findings.describe(self, limits: pausing.Limits) -> Text {
  wind = weather.show(@tally.grid.winds.edge(limits.wind_edge))
  temperature = weather.show(@tally.grid.temperatures.edge(limits.temperature_edge))
  "wind is below {wind} m/s and temperature is at least {temperature} °C"
}

pub fn Findings.outcome(self) -> Text? {
  if @total.passes == 0 { return none }
  @outcome_of(@chosen.covered, @chosen.lost)
}

pub fn Findings.outcome_of(self, covered: Size, lost: Energy) -> Text {
  share = if lost == 0 { 0.0 } else { 100 * F64(lost) / F64(@total.energy) }
  "That covers {coverage(covered, @total.passes)} of matched passes (target {percent(@target)}) "
    + "and loses {energy(lost)}, {rounded(share)}% of the energy in the monitored time."
}

pub fn Findings.accounting(self) -> Text {
  all = @total.passes + @tally.unmatched()
  "{pass_count(all)}: {@total.passes.with_commas()} matched in {rounded(@total.hours())} h of listening, "
    + "{@tally.unmatched().with_commas()} unmatched ({@tally.detector_off.with_commas()} outside "
    + "running times, {@tally.no_weather.with_commas()} without weather)."
}

spec fn Findings.drawn(self, winds: Axis, amount: fn(Cell) -> Int) -> Int {
  @tally.grid.columns[..winds.bands].sum(column => column.sum(cell => amount(cell)))
}

// The total of the cells that are past the end of this axis, if there are any.
fn Findings.left_off(self, winds: Axis) -> Cell? {
  claim (result is none) == (winds.bands == @tally.grid.winds.bands)

  // With the drawn cells, they make up all the matched passes and all the listening time.
  claim (result?.passes else 0) + @drawn(winds, cell => cell.passes) == @tally.grid.passes()
  claim (result?.listening_micros else 0) + @drawn(winds, cell => cell.listening_micros)
    == @tally.grid.listening_micros()

  columns = @tally.grid.columns[winds.bands..]
  if columns.is_empty() { none } else { grid.total_of(columns) }
}

pub fn Findings.not_drawn(self) -> Text? { @not_drawn_on(@drawn_winds) }

pub fn Findings.not_drawn_on(self, winds: Axis) -> Text? {
  rest = try @left_off(winds)
  "Not drawn: {pass_count(rest.passes)} in {rounded(rest.hours())} h of listening, "
    + "at {weather.show(winds.edge(winds.bands))} m/s or more."
}

pub fn Findings.summary(self) -> Text {
  var lines: List<Text> = [@accounting(), @advice()]
  if @outcome() is some(line) { lines.push(line) }
  if @not_drawn() is some(line) { lines.push(line) }
  lines.join("\n")
}
