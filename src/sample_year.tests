// A short way to write a survey's months in tests.
import ./calendar { Month }
import ./findings { CropWind, Findings }
import ./grid { Cell, Grid, Steps }
import ./monthly_findings { MonthlyFindings }
import ./pausing { Target }
import ./survey { Tally }
import ./weather { Conditions, Measure }
import ./year_plan { Floor }

pub type Level = Int where 0 <= it <= 11
pub type Minutes = Int where 1 <= it <= 600

pub data Night {
  month: Month,
  wind: Level = 3,
  temperature: Level = 10,
  passes: u16,
  minutes: Minutes = 600,
  kwh: u16 = 10,
}

pub fn Night.conditions(self) -> Conditions {
  Conditions { wind: Measure(@wind), temperature: Measure(@temperature) }
}

pub fn findings_of(
  nights: [Night],
  target: Target = 90,
  floor: Floor = 0,
  crop: CropWind? = none,
) -> MonthlyFindings {
  var whole = Grid.covering(nights.map(each => each.conditions()), Steps {
    wind: 2,
    temperature: 5,
  }) else panic("there's a night")

  var months = List.filled(12, whole)
  for night in nights {
    cell = Cell {
      passes: night.passes,
      listening_micros: night.minutes * 60_000_000,
      energy: Int(night.kwh) * 3_600_000_000_000,
    }

    whole.add(night.conditions(), cell)
    months[night.month].add(night.conditions(), cell)
  }

  MonthlyFindings(Findings(Tally { grid: whole }, target, crop), months, floor)
}
