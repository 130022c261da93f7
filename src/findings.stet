// What a survey shows, and the words for it.
import ./cropping { Crop, CropWind }
import ./formats { coverage, energy, pass_count, percent, rounded }
import ./grid { Cell }
import ./pausing { Plan, Target }
import ./power { Energy }
import ./survey { Tally }
import ./weather

// The whole survey's totals, and the cheapest pair of limits for all of it.
pub data Findings { tally: Tally, total: Cell, target: Target, chosen: Plan }

pub fn Findings.new(take tally: Tally, target: Target) -> Findings {
  // What's reported comes from this tally and this target.
  claim result.tally == old tally and result.target == target
  claim result.total.passes == result.tally.grid.passes()
  claim result.total.listening_micros == result.tally.grid.listening_micros()
  claim result.total.energy == result.tally.grid.energy()
  claim result.chosen.is_cheapest_for(target, result.tally.grid)

  chosen = pausing.cheapest(tally.grid, target)
  Findings { total: tally.grid.total(), target, chosen, tally }
}

// What's reported without --monthly. The crop isn't in Findings, since it depends on which limits
// are outlined.
pub data PairFindings { whole: Findings, crop: Crop }

pub fn PairFindings.new(take whole: Findings, crop_wind: CropWind? = none) -> PairFindings {
  claim result.whole == old whole

  // No cell in which the blades pause is left off the map.
  claim result.crop.has_bands_for(result.whole.tally.grid, crop_wind, [result.whole.chosen])

  PairFindings { crop: Crop(whole.tally.grid, crop_wind, [whole.chosen]), whole }
}

// A crop changes nothing that was found, and the map always reaches the chosen wind limit.
pub proof fn cropping_keeps_the_plan(tally: Tally, target: Target, crop_wind: CropWind?) {
  claim if Findings(tally, target) returns plain
      and PairFindings(plain, crop_wind) returns cropped {
    cropped.whole == plain and plain.chosen.limits.wind_edge <= cropped.crop.winds.bands
  }
}

pub fn Findings.advice(self) -> Text {
  if @total.passes == 0 { return "No passes were matched, so no limits were chosen." }
  "Pause when {@describe(@chosen.limits)}."
}

pub fn Findings.describe(self, limits: pausing.Limits) -> Text {
  wind = weather.show(@tally.grid.winds.edge(limits.wind_edge))
  temperature = weather.show(@tally.grid.temperatures.edge(limits.temperature_edge))
  "wind is below {wind} m/s and temperature is at least {temperature} °C"
}

pub fn Findings.outcome(self) -> Text? {
  if @total.passes == 0 { return none }
  @outcome_of(@chosen.covered, @chosen.lost)
}

pub fn Findings.outcome_of(self, covered: Size, lost: Energy) -> Text {
  share = if lost == 0 { 0.0 } else { 100 * F64(lost) / F64(@total.energy) }
  "That covers {coverage(covered, @total.passes)} of matched passes (target {percent(@target)}) "
    + "and loses {energy(lost)}, {rounded(share)}% of the energy in the monitored time."
}

pub fn Findings.accounting(self) -> Text {
  all = @total.passes + @tally.unmatched()
  "{pass_count(all)}: {@total.passes.with_commas()} matched in {rounded(@total.hours())} h of listening, "
    + "{@tally.unmatched().with_commas()} unmatched ({@tally.detector_off.with_commas()} outside "
    + "running times, {@tally.no_weather.with_commas()} without weather)."
}

// Returns the summary's last line, or no line if nothing is left off.
pub fn not_drawn(crop: Crop) -> List<Text> {
  rest = crop.left_off else return []
  [
    "Not drawn: {pass_count(rest.passes)} in {rounded(rest.hours())} h of listening, "
      + "at {weather.show(crop.winds.edge(crop.winds.bands))} m/s or more.",
  ]
}

pub fn PairFindings.summary(self) -> Text {
  var lines: List<Text> = [@whole.accounting(), @whole.advice()]
  if @whole.outcome() is some(line) { lines.push(line) }
  (lines + not_drawn(@crop)).join("\n")
}
