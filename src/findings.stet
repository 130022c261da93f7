// What a survey shows.
import ./cropping { Crop, CropWind }
import ./grid { Cell }
import ./pausing { Plan, Target }
import ./survey { Tally }

// The whole survey's totals, and the cheapest pair of limits for all of it.
pub data Findings { tally: Tally, total: Cell, target: Target, chosen: Plan }

pub fn Findings.new(take tally: Tally, target: Target) -> Findings {
  // What's reported comes from this tally and this target.
  claim result.tally == old tally and result.target == target
  claim result.total.passes == result.tally.grid.passes()
  claim result.total.listening_micros == result.tally.grid.listening_micros()
  claim result.total.energy == result.tally.grid.energy()
  claim result.chosen.is_cheapest_for(target, result.tally.grid)

  chosen = pausing.cheapest(tally.grid, target)
  Findings { total: tally.grid.total(), target, chosen, tally }
}

// What's reported without --monthly. The crop isn't in Findings, since it depends on which limits
// are outlined.
pub data PairFindings { whole: Findings, crop: Crop }

pub fn PairFindings.new(take whole: Findings, crop_wind: CropWind? = none) -> PairFindings {
  claim result.whole == old whole

  // No cell in which the blades pause is left off the map.
  claim result.crop.has_bands_for(result.whole.tally.grid, crop_wind, [result.whole.chosen])

  PairFindings { crop: Crop(whole.tally.grid, crop_wind, [whole.chosen]), whole }
}

// A crop changes nothing that was found, and the map always reaches the chosen wind limit.
pub proof fn cropping_keeps_the_plan(tally: Tally, target: Target, crop_wind: CropWind?) {
  claim if Findings(tally, target) returns plain
      and PairFindings(plain, crop_wind) returns cropped {
    cropped.whole == plain and plain.chosen.limits.wind_edge <= cropped.crop.winds.bands
  }
}
