// A short way to write a survey's months in tests.
import ./cropping { CropWind }
import ./findings { Findings }
import ./grid { Steps }
import ./monthly_findings { MonthlyFindings }
import ./pausing { Target }
import ./sample_grid { Spell, grid_of_spells }
import ./survey { Tally }
import ./year_plan { Floor }

pub fn findings_of(
  spells: [Spell],
  target: Target = 90,
  floor: Floor = 0,
  crop: CropWind? = none,
) -> MonthlyFindings {
  whole = grid_of_spells(spells, Steps { wind: 2, temperature: 5 })
  var months = List.filled(12, whole.emptied())
  for spell in spells { months[spell.month].add(spell.conditions(), spell.cell()) }
  MonthlyFindings(Findings(Tally { grid: whole }, target), months, floor, crop)
}
