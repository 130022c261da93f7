import ./sample_grid { Spell }
import ./sample_year { findings_of }

test "the curve has the schedules for the whole-number targets and the given one, once each" {
  spells = [
    Spell { month: 0, passes: 500, kwh: 1 },
    Spell { month: 1, passes: 5, kwh: 2 },
    Spell { month: 2, passes: 495, kwh: 100 },
  ]

  expect findings_of(spells).curve.map(year => year.covered) == [500, 995, 1000]
  expect findings_of(spells, target: 50.5).curve.map(year => year.covered) == [500, 505, 995, 1000]
  expect findings_of(spells, floor: 0.1).curve.map(year => year.covered) == [1000]
}

test "the curve runs from a target of 1% to one of 100%" {
  // Some of these add up to any number from 1 to 100.
  counts: [u16; 7] = [1, 2, 4, 8, 16, 32, 37]
  spells = List.filled_by(7, month => Spell { month, passes: counts[month], kwh: counts[month] })
  expect findings_of(spells).curve.map(year => Int(year.covered))
    == List.filled_by(100, at => at + 1)
}
