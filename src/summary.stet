// Puts the findings into words, for standard error and for the picture.
import ./calendar { Month }
import ./cropping { Crop }
import ./findings { Findings, PairFindings }
import ./formats { coverage, energy, pass_count, percent, rounded }
import ./monthly_findings { MonthlyFindings }
import ./pausing { Limits }
import ./power { Energy }
import ./weather

pub fn of_pair(found: PairFindings) -> Text {
  var lines: List<Text> = [accounting(found.whole), advice(found.whole)]
  if outcome(found.whole) is some(line) { lines.push(line) }
  (lines + not_drawn(found.crop)).join("\n")
}

pub fn of_months(found: MonthlyFindings) -> Text {
  var lines: List<Text> = [accounting(found.whole)]
  if found.whole.total.passes > 0 {
    lines += found.monitored().map(month => month_line(found, month))
  }

  (lines + conclusions(found) + not_drawn(found.crop)).join("\n")
}

pub fn accounting(whole: Findings) -> Text {
  (matched, unmatched) = (whole.total.passes, whole.tally.unmatched())
  "{pass_count(matched + unmatched)}: {matched.with_commas()} matched in "
    + "{rounded(whole.total.hours())} h of listening, {unmatched.with_commas()} unmatched "
    + "({whole.tally.detector_off.with_commas()} outside running times, "
    + "{whole.tally.no_weather.with_commas()} without weather)."
}

pub fn advice(whole: Findings) -> Text {
  if whole.total.passes == 0 { return "No passes were matched, so no limits were chosen." }
  "Pause when {describe(whole, whole.chosen.limits)}."
}

pub fn describe(whole: Findings, limits: Limits) -> Text {
  wind = weather.show(whole.tally.grid.winds.edge(limits.wind_edge))
  temperature = weather.show(whole.tally.grid.temperatures.edge(limits.temperature_edge))
  "wind is below {wind} m/s and temperature is at least {temperature} °C"
}

pub fn outcome(whole: Findings) -> Text? {
  if whole.total.passes == 0 { return none }
  outcome_of(whole, whole.chosen.covered, whole.chosen.lost)
}

fn outcome_of(whole: Findings, covered: Size, lost: Energy) -> Text {
  share = if lost == 0 { 0.0 } else { 100 * F64(lost) / F64(whole.total.energy) }
  "That covers {coverage(covered, whole.total.passes)} of matched passes "
    + "(target {percent(whole.target)}) and loses {energy(lost)}, "
    + "{rounded(share)}% of the energy in the monitored time."
}

fn month_line(found: MonthlyFindings, month: Month) -> Text {
  detail = if found.chosen.plans[month].limits.never_pause() {
    pass_count(found.months[month].total().passes)
  } else {
    coverage_and_cost(found, month)
  }

  "{month_advice(found, month)} ({detail})."
}

pub fn month_advice(found: MonthlyFindings, month: Month) -> Text {
  limits = found.chosen.plans[month].limits
  if limits.never_pause() { return "{calendar.name(month)}: no pause" }
  "{calendar.name(month)}: pause when {describe(found.whole, limits)}"
}

pub fn coverage_and_cost(found: MonthlyFindings, month: Month) -> Text {
  (plan, passes) = (found.chosen.plans[month], found.months[month].total().passes)
  share: Text = if passes == 0 { "" } else { "{coverage(plan.covered, passes)} of " }
  "{share}{pass_count(passes)}, {energy(plan.lost)}"
}

// The lines of the summary that follow the months.
pub fn conclusions(found: MonthlyFindings) -> List<Text> {
  if found.whole.total.passes == 0 { return [advice(found.whole)] }
  var lines = List<Text>()
  missed = calendar.months.filter(month => not found.is_monitored(month)).map(calendar.name)
  if not missed.is_empty() { lines.push("Not monitored: {missed.join(", ")}.") }
  lines.push(outcome_of(found.whole, found.chosen.covered, found.chosen.lost))
  lines.push("One pair for all months would lose {energy(found.whole.chosen.lost)}.")
  lines
}

// Returns the summary's last line, or no line if nothing is left off.
pub fn not_drawn(crop: Crop) -> List<Text> {
  rest = crop.left_off else return []
  [
    "Not drawn: {pass_count(rest.passes)} in {rounded(rest.hours())} h of listening, "
      + "at {weather.show(crop.winds.edge(crop.winds.bands))} m/s or more.",
  ]
}
