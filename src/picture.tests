import ./grid { Cell, Grid, Steps }
import ./pausing { Target }
import ./survey { Tally }
import ./weather { Conditions }

data Entry { conditions: Conditions, passes: u32, listening_micros: u64, energy: u64 }

test "any totals can be drawn, however lopsided" (
  first: Entry,
  others: List<Entry>,
  target: Target,
) {
  entries = others + [first]
  var totals = Grid.covering(entries.map(each => each.conditions), Steps {
    wind: 7.5,
    temperature: 20,
  }) else panic("there's an entry")

  for entry in entries {
    totals.add(entry.conditions, Cell {
      passes: entry.passes,
      listening_micros: entry.listening_micros,
      energy: entry.energy,
    })
  }

  svg = draw(Findings(Tally { grid: totals }, target))
  has_passes = entries.any(each => each.passes > 0)
  expect svg.contains("id='paused'") == has_passes and svg.contains("id='chosen'") == has_passes
  expect not svg.lower_ascii().contains("nan") and not svg.lower_ascii().contains("inf")
}
