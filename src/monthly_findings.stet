// What a survey shows month by month, and the words for it.
import ./calendar { Month }
import ./cropping { Crop, CropWind }
import ./findings { Findings }
import ./formats { coverage, energy, pass_count }
import ./grid { Grid }
import ./pausing { Percent, Target }
import ./survey { Tally }
import ./year_plan { Floor, Shortlist, YearPlan }

pub data MonthlyFindings {
  whole: Findings,     // with one pair of limits for all months
  months: List<Grid>,  // all twelve, January first
  chosen: YearPlan,
  curve: List<YearPlan>,  // from the cheapest up
  crop: Crop,             // for every month's map
}

pub fn MonthlyFindings.new(
  take whole: Findings,
  take months: List<Grid>,
  floor: Floor,
  crop_wind: CropWind? = none,
) -> MonthlyFindings {
  // What's reported comes from these months, this target and this floor.
  claim result.whole == old whole and result.months == old months
  claim result.chosen.is_cheapest_for(result.whole.target, result.months, floor)

  // No cell in which any month pauses is left off the maps.
  claim result.crop.has_bands_for(result.whole.tally.grid, crop_wind, result.chosen.plans)

  shortlist = Shortlist(months, floor)
  targets = List.filled_by(100, at => Percent(at + 1)) + [whole.target]
  var curve = targets.sorted().map(target => shortlist.cheapest(target))
  curve.dedup()
  chosen = shortlist.cheapest(whole.target)
  crop = Crop(whole.tally.grid, crop_wind, chosen.plans)
  MonthlyFindings { chosen, curve, crop, whole, months }
}

pub proof fn cropping_keeps_the_schedule(
  tally: Tally,
  months: List<Grid>,
  target: Target,
  floor: Floor,
  crop_wind: CropWind,
) {
  claim if MonthlyFindings(Findings(tally, target), months, floor) returns plain
      and MonthlyFindings(Findings(tally, target), months, floor, crop_wind) returns cropped {
    cropped.chosen == plain.chosen
  }
}

fn MonthlyFindings.is_monitored(self, month: Month) -> Bool {
  @months[month].total().listening_micros > 0
}

pub fn MonthlyFindings.monitored(self) -> List<Month> {
  calendar.months.filter(month => @is_monitored(month))
}

pub fn MonthlyFindings.advice(self, month: Month) -> Text {
  limits = @chosen.plans[month].limits
  if limits.never_pause() { return "{calendar.name(month)}: no pause" }
  "{calendar.name(month)}: pause when {@whole.describe(limits)}"
}

pub fn MonthlyFindings.coverage_and_cost(self, month: Month) -> Text {
  (plan, passes) = (@chosen.plans[month], @months[month].total().passes)
  share: Text = if passes == 0 { "" } else { "{coverage(plan.covered, passes)} of " }
  "{share}{pass_count(passes)}, {energy(plan.lost)}"
}

fn MonthlyFindings.month_line(self, month: Month) -> Text {
  detail = if @chosen.plans[month].limits.never_pause() {
    pass_count(@months[month].total().passes)
  } else {
    @coverage_and_cost(month)
  }

  "{@advice(month)} ({detail})."
}

// The lines of the summary that follow the months.
pub fn MonthlyFindings.conclusions(self) -> List<Text> {
  if @whole.total.passes == 0 { return [@whole.advice()] }
  var lines = List<Text>()
  missed = calendar.months.filter(month => not @is_monitored(month)).map(calendar.name)
  if not missed.is_empty() { lines.push("Not monitored: {missed.join(", ")}.") }
  lines.push(@whole.outcome_of(@chosen.covered, @chosen.lost))
  lines.push("One pair for all months would lose {energy(@whole.chosen.lost)}.")
  lines
}

pub fn MonthlyFindings.summary(self) -> Text {
  var lines: List<Text> = [@whole.accounting()]
  if @whole.total.passes > 0 { lines += @monitored().map(month => @month_line(month)) }
  (lines + @conclusions() + findings.not_drawn(@crop)).join("\n")
}
