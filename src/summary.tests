import ./cropping { CropWind }
import ./sample_grid { Spell }
import ./sample_year { findings_of }

test "a whole year has a line for each month, and none for those not monitored" {
  spells = calendar.months.map(month => Spell { month, passes: u16(100 * month), kwh: 1200 })
  lines = of_months(findings_of(spells, target: 20)).lines().map(line => Text(line))
  expect lines.size == 15
  expect lines[1..3] == ["January: no pause (0 passes).", "February: no pause (100 passes)."]
  expect lines[12..] == [
    "December: pause when wind is below 4 m/s and temperature is at least 10 °C (100% of 1,100 passes, 1.2 MWh).",
    "That covers 31.8% of matched passes (target 20%) and loses 2.4 MWh, 16.7% of the energy in the monitored time.",
    "One pair for all months would lose 14.4 MWh.",
  ]
}

test "a month's coverage is rounded down" {
  spells = [Spell { month: 4, passes: 2 }, Spell { month: 4, wind: 8, passes: 1 }]
  expect coverage_and_cost(findings_of(spells, target: 50), 4) == "66.6% of 3 passes, 10 kWh"
}

test "with no matched passes, the summary is the whole survey's" {
  crop: CropWind? = each(none, 1)
  found = findings_of([Spell { month: 4, passes: 0 }], floor: 50, crop: crop)
  expect of_months(found) == of_pair(PairFindings(found.whole, crop))
}

test "what's cropped off gets one last line, for all the months together" {
  spells = [
    Spell { month: 4, wind: 5, passes: 7 },
    Spell { month: 4, wind: 6, passes: 1000 },
    Spell { month: 5, wind: 11, passes: 234, minutes: 20, kwh: 20 },
  ]

  // The target is low, so that the limits stay below the crop.
  (plain, cropped) = (findings_of(spells, target: 0.5), findings_of(spells, target: 0.5, crop: 4.5))
  line = "Not drawn: 1,234 passes in 10.3 h of listening, at 6 m/s or more."
  expect of_months(cropped) == "{of_months(plain)}\n{line}"
  expect of_pair(PairFindings(cropped.whole, 4.5)) == "{of_pair(PairFindings(plain.whole))}\n{line}"
}
