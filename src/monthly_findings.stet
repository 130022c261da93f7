// What a survey shows month by month, and the words for it.
import ./calendar { Month }
import ./findings { CropWind, Findings }
import ./grid { Axis, Grid }
import ./pausing { Percent, Target }
import ./survey { Tally }
import ./year_plan { Floor, Shortlist, YearPlan }
import ./formats { coverage, energy, pass_count }

pub data MonthlyFindings {
  whole: Findings,     // with one pair of limits for all months
  months: List<Grid>,  // all twelve, January first
  chosen: YearPlan,
  curve: List<YearPlan>,  // from the cheapest up
  drawn_winds: Axis,      // as much of the grid's wind axis as the months' maps show
}

pub fn MonthlyFindings.new(
  take whole: Findings,
  take months: List<Grid>,
  floor: Floor,
) -> MonthlyFindings {
  // What's reported comes from these months, this target and this floor.
  claim result.whole == old whole and result.months == old months
  claim result.chosen.is_cheapest_for(result.whole.target, result.months, floor)

  // No cell in which any month pauses is left off the maps.
  claim findings.is_cropped(
    result.drawn_winds, result.whole.tally.grid.winds, result.whole.crop, result.chosen.plans,
  )

  shortlist = Shortlist(months, floor)
  targets = List.filled_by(100, at => Percent(at + 1)) + [whole.target]
  var curve = targets.sorted().map(target => shortlist.cheapest(target))
  curve.dedup()
  chosen = shortlist.cheapest(whole.target)
  drawn_winds = findings.winds_to_draw(whole.tally.grid.winds, whole.crop, chosen.plans)
  MonthlyFindings { chosen, curve, drawn_winds, whole, months }
}

pub proof fn cropping_keeps_the_schedule(
  tally: Tally,
  months: List<Grid>,
  target: Target,
  floor: Floor,
  crop: CropWind,
) {
  claim if MonthlyFindings(Findings(tally, target), months, floor) returns plain
      and MonthlyFindings(Findings(tally, target, crop), months, floor) returns cropped {
    cropped.chosen == plain.chosen
  }
}

fn MonthlyFindings.is_monitored(self, month: Month) -> Bool {
  @months[month].total().listening_micros > 0
}

pub fn MonthlyFindings.monitored(self) -> List<Month> {
  calendar.months.filter(month => @is_monitored(month))
}

pub fn MonthlyFindings.advice(self, month: Month) -> Text {
  limits = @chosen.plans[month].limits
  if limits.never_pause() { return "{calendar.name(month)}: no pause" }
  "{calendar.name(month)}: pause when {@whole.describe(limits)}"
}

pub fn MonthlyFindings.coverage_and_cost(self, month: Month) -> Text {
  (plan, passes) = (@chosen.plans[month], @months[month].total().passes)
  share: Text = if passes == 0 { "" } else { "{coverage(plan.covered, passes)} of " }
  "{share}{pass_count(passes)}, {energy(plan.lost)}"
}

fn MonthlyFindings.month_line(self, month: Month) -> Text {
  detail = if @chosen.plans[month].limits.never_pause() {
    pass_count(@months[month].total().passes)
  } else {
    @coverage_and_cost(month)
  }

  "{@advice(month)} ({detail})."
}

// The lines of the summary that follow the months.
pub fn MonthlyFindings.conclusions(self) -> List<Text> {
  if @whole.total.passes == 0 { return [@whole.advice()] }
  var lines = List<Text>()
  missed = calendar.months.filter(month => not @is_monitored(month)).map(calendar.name)
  if not missed.is_empty() { lines.push("Not monitored: {missed.join(", ")}.") }
  lines.push(@whole.outcome_of(@chosen.covered, @chosen.lost))
  lines.push("One pair for all months would lose {energy(@whole.chosen.lost)}.")
  lines
}

pub fn MonthlyFindings.not_drawn(self) -> Text? { @whole.not_drawn_on(@drawn_winds) }

pub fn MonthlyFindings.summary(self) -> Text {
  if @whole.total.passes == 0 { return @whole.summary() }
  month_lines = @monitored().map(month => @month_line(month))
  var lines = [@whole.accounting()] + month_lines + @conclusions()
  if @not_drawn() is some(line) { lines.push(line) }
  lines.join("\n")
}
