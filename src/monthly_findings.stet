// What a survey shows month by month.
import ./calendar { Month }
import ./cropping { Crop, CropWind }
import ./findings { Findings }
import ./grid { Grid }
import ./pausing { Percent, Target }
import ./survey { Tally }
import ./year_plan { Floor, Shortlist, YearPlan }

pub data MonthlyFindings {
  whole: Findings,     // with one pair of limits for all months
  months: List<Grid>,  // all twelve, January first
  chosen: YearPlan,
  curve: List<YearPlan>,  // from the cheapest up
  crop: Crop,             // for every month's map
}

pub fn MonthlyFindings.new(
  take whole: Findings,
  take months: List<Grid>,
  floor: Floor,
  crop_wind: CropWind? = none,
) -> MonthlyFindings {
  // What's reported comes from these months, this target and this floor.
  claim result.whole == old whole and result.months == old months
  claim result.chosen.is_cheapest_for(result.whole.target, result.months, floor)

  // No cell in which any month pauses is left off the maps.
  claim result.crop.has_bands_for(result.whole.tally.grid, crop_wind, result.chosen.plans)

  shortlist = Shortlist(months, floor)
  targets = List.filled_by(100, at => Percent(at + 1)) + [whole.target]
  var curve = targets.sorted().map(target => shortlist.cheapest(target))
  curve.dedup()
  chosen = shortlist.cheapest(whole.target)
  crop = Crop(whole.tally.grid, crop_wind, chosen.plans)
  MonthlyFindings { chosen, curve, crop, whole, months }
}

pub proof fn cropping_keeps_the_schedule(
  tally: Tally,
  months: List<Grid>,
  target: Target,
  floor: Floor,
  crop_wind: CropWind,
) {
  claim if MonthlyFindings(Findings(tally, target), months, floor) returns plain
      and MonthlyFindings(Findings(tally, target), months, floor, crop_wind) returns cropped {
    cropped.chosen == plain.chosen
  }
}

pub fn MonthlyFindings.is_monitored(self, month: Month) -> Bool {
  @months[month].total().listening_micros > 0
}

pub fn MonthlyFindings.monitored(self) -> List<Month> {
  calendar.months.filter(month => @is_monitored(month))
}
