import ./grid { Cell }
import ./pausing { Limits }
import ./sample_grid { square_grid, weather_of }
import ./weather { Conditions }

// With so few values, ties are common.
type Level = Int where 0 <= it <= 1
type Few = Int where 0 <= it <= 2
data Entry { month: Few, wind: Level = 0, temperature: Level = 1, passes: Size, energy: Size }

fn Entry.amount(self) -> (Conditions, Cell) {
  (weather_of(@wind, @temperature), Cell { passes: @passes, energy: @energy })
}

// Makes three months of two cells by two.
fn months_of(entries: [Entry]) -> List<Grid> {
  List.filled_by(3, month => {
    own = entries.filter(each => each.month == month)
    square_grid(2, own.map(each => each.amount()))
  })
}

fn edges_for(entries: [Entry], target: Target, floor: Floor = 0) -> List<(Int, Int)> {
  Shortlist(months_of(entries), floor)
    .cheapest(target).plans
    .map(plan => (Int(plan.limits.wind_edge), Int(plan.limits.temperature_edge)))
}

const no_pause = (0, 2)

test "the month with the best value is left out if the others are enough" {
  entries = [
    Entry { month: 0, passes: 4, energy: 150 },
    Entry { month: 1, passes: 3, energy: 125 },
    Entry { month: 2, passes: 3, energy: 125 },
  ]

  expect edges_for(entries, 60) == [no_pause, (1, 1), (1, 1)]
}

test "a floor is rounded up to whole passes, may exceed the target, and spares a month with none" {
  entries = [
    Entry { month: 0, passes: 8, energy: 1 },
    Entry { month: 1, passes: 1, energy: 5 },
    Entry { month: 1, wind: 1, passes: 1, energy: 5 },
    Entry { month: 2, passes: 0, energy: 0 },
  ]

  expect edges_for(entries, 10) == [(1, 1), no_pause, no_pause]
  expect edges_for(entries, 10, floor: 50) == [(1, 1), (1, 1), no_pause]
  expect edges_for(entries, 10, floor: 50.1) == [(1, 1), (2, 1), no_pause]
}

test "a tie goes to the earliest month's lowest wind limit, even if that month then loses more" {
  entries = [
    Entry { month: 0, wind: 1, passes: 2, energy: 2 },
    Entry { month: 0, temperature: 0, passes: 5, energy: 5 },
    Entry { month: 2, passes: 3, energy: 3 },
  ]

  expect edges_for(entries, 50) == [(1, 0), no_pause, no_pause]
}

fn model_plans(own: [Entry], floor: Floor) -> List<Plan> {
  var plans = List<Plan>()
  for wind_edge in 0..=2 {
    for temperature_edge in reverse 0..=2 {
      paused = own.filter(each => each.wind < wind_edge and each.temperature >= temperature_edge)
      plans.push(Plan {
        limits: Limits { wind_edge, temperature_edge },
        covered: paused.sum(each => each.passes),
        lost: paused.sum(each => each.energy),
      })
    }
  }

  plans.filter(plan => plan.covered * 1000 >= own.sum(each => each.passes) * floor.units)
}

// Lists every schedule that meets the floor, in the order in which they win a tie.
fn model_schedules(entries: [Entry], floor: Floor) -> List<YearPlan> {
  var years: List<YearPlan> = [YearPlan {}]
  for month in 0..3 {
    plans = model_plans(entries.filter(each => each.month == month), floor)
    years = years.flat_map(year => plans.map(plan => YearPlan {
      plans: year.plans + [plan],
      covered: year.covered + plan.covered,
      lost: year.lost + plan.lost,
    }))
  }

  years
}

test "matches a search of every schedule" (cells: [(Few, Few); 12], target: Target, given: Floor) {
  entries = List.filled_by(12, at => Entry {
    month: at / 4,
    wind: at / 2 % 2,
    temperature: at % 2,
    passes: cells[at].0,
    energy: cells[at].1,
  })

  passes = entries.sum(each => each.passes)
  floors: List<Floor> = [0, given]
  targets: List<Target> = [target, 25, 50, 75, 100]
  for floor in floors {
    (shortlist, all) = (Shortlist(months_of(entries), floor), model_schedules(entries, floor))
    for share in targets {
      enough = all.filter(year => year.covered * 1000 >= passes * share.units)
      expect shortlist.cheapest(share) == enough.sorted_by(year => (year.lost, -year.covered))[0]
    }
  }
}
