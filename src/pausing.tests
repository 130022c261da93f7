import ./sample_grid { square_grid, weather_of }

type Level = Int where 0 <= it <= 3
data Entry { wind: Level, temperature: Level, passes: u8, energy: u8 }

fn four_by_four(entries: [Entry]) -> Grid {
  square_grid(4, entries.map(each => {
    (weather_of(each.wind, each.temperature), Cell { passes: each.passes, energy: each.energy })
  }))
}

fn plan_of(wind_edge: Size, temperature_edge: Size, covered: Size, lost: Energy) -> Plan {
  Plan { limits: Limits { wind_edge, temperature_edge }, covered, lost }
}

test "the limits widen the cheap way, and only when the target needs it" {
  totals = four_by_four([
    Entry { wind: 0, temperature: 3, passes: 8, energy: 1 },
    Entry { wind: 0, temperature: 0, passes: 1, energy: 2 },
    Entry { wind: 1, temperature: 3, passes: 1, energy: 50 },
  ])
  expect cheapest(totals, 80) == plan_of(1, 3, covered: 8, lost: 1)
  expect cheapest(totals, 80.1) == plan_of(1, 0, covered: 9, lost: 3)
  expect cheapest(totals, 100) == plan_of(2, 0, covered: 10, lost: 53)
}

test "passes that cost nothing more are covered too" {
  totals = four_by_four([
    Entry { wind: 0, temperature: 3, passes: 9, energy: 0 },
    Entry { wind: 1, temperature: 2, passes: 1, energy: 0 },
  ])
  expect cheapest(totals, 50) == plan_of(2, 2, covered: 10, lost: 0)
}

test "with no passes, nothing is paused" {
  expect cheapest(four_by_four([]), 100) == plan_of(0, 4, covered: 0, lost: 0)
}

test "the curve rises, goes through the chosen plan, and has no plan above it" (
  entries: List<Entry>,
  target: Target,
) {
  totals = four_by_four(entries)
  best = frontier(totals)
  expect best.has(cheapest(totals, target))
  for at in 1..best.size {
    expect best[at - 1].lost < best[at].lost and best[at - 1].covered < best[at].covered
  }

  for plan in all_plans(totals) {
    expect best.any(each => each.lost <= plan.lost and each.covered >= plan.covered)
  }
}
