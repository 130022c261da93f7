// Tests every pair of limits on the grid, and chooses the cheapest that meets the target.
import ./grid { Cell, Grid }
import ./power { Energy }
import ./weather { Conditions }

pub type Percent = Decimal(1)
pub type Target = Percent where 0 < it <= 100, "must be above 0 and at most 100"

// The blades pause when the wind is below one edge of the grid, and the temperature is at or above
// another.
pub data Limits { wind_edge: Size, temperature_edge: Size }

// No wind is below calm.
pub fn Limits.never_pause(self) -> Bool { @wind_edge == 0 }

pub data Plan { limits: Limits, covered: Size, lost: Energy }

spec fn Limits.are_on(self, totals: Grid) -> Bool {
  @wind_edge <= totals.winds.bands and @temperature_edge <= totals.temperatures.bands
}

// The cells that limits pause have just the weather that their two edges describe.
pub proof fn limits_match_their_cells(
  limits: Limits,
  totals: Grid,
  column: Size,
  row: Size,
  seen: Conditions,
) {
  require totals.bin(column, row).has(seen)
  claim if totals.winds.edge(limits.wind_edge) returns wind
      and totals.temperatures.edge(limits.temperature_edge) returns temperature {
    (column < limits.wind_edge and row >= limits.temperature_edge)
      == (seen.wind < wind and seen.temperature >= temperature)
  }
}

spec fn Limits.passes_covered(self, totals: Grid) -> Int {
  totals.columns[..@wind_edge].sum(column => column[@temperature_edge..].sum(cell => cell.passes))
}

spec fn Limits.energy_lost(self, totals: Grid) -> Int {
  totals.columns[..@wind_edge].sum(column => column[@temperature_edge..].sum(cell => cell.energy))
}

spec fn Limits.meet(self, target: Target, totals: Grid) -> Bool {
  @passes_covered(totals) * 1000 >= totals.passes() * target.units
}

pub spec fn Plan.is_true_of(self, totals: Grid) -> Bool {
  @limits.are_on(totals)
    and @covered == @limits.passes_covered(totals)
    and @lost == @limits.energy_lost(totals)
}

// Among equally cheap plans, the best covers the most passes, and then has the narrowest limits.
pub spec fn Plan.beats(self, other: Plan) -> Bool {
  if @lost != other.lost { return @lost < other.lost }
  if @covered != other.covered { return @covered > other.covered }
  if @limits.wind_edge != other.limits.wind_edge {
    return @limits.wind_edge < other.limits.wind_edge
  }

  @limits.temperature_edge > other.limits.temperature_edge
}

fn Plan.rank(self) -> (Energy, Int, Int, Int) {
  (@lost, -@covered, @limits.wind_edge, -@limits.temperature_edge)
}

// It covers at least the target share of matched passes, and no other limits on the grid do so for
// less energy, or win a tie by the rule in NOTES.md.
pub spec fn Plan.is_cheapest_for(self, target: Target, totals: Grid) -> Bool {
  @is_true_of(totals)
    and @limits.meet(target, totals)
    and (every other: Limits {
      if other.are_on(totals) and other.meet(target, totals) { @lost <= other.energy_lost(totals) }
    })
    and every other: Plan {
      if other.is_true_of(totals) and other.limits.meet(target, totals) { not other.beats(self) }
    }
}

pub spec fn is_share(covered: Int, passes: Int, share: Percent) -> Bool {
  covered * 1000 >= passes * share.units
}

// The fewest of these passes that make up at least this share of them.
pub fn passes_needed(passes: Size, share: Percent) -> i128 {
  require share >= 0
  claim is_share(result, passes, share) and not is_share(result - 1, passes, share)

  (i128(passes) * share.units + 999) / 1000
}

pub fn cheapest(totals: Grid, target: Target) -> Plan {
  claim result.is_cheapest_for(target, totals)

  // If there are bats, rounding never leaves them all unprotected.
  claim if totals.passes() > 0 { result.covered > 0 and result.limits.wind_edge > 0 }

  needed = passes_needed(totals.total().passes, target)
  all_plans(totals).filter(plan => plan.covered >= needed).min_by(plan => plan.rank())
    else panic("pausing in every cell covers every pass")
}

spec fn are_rising(plans: [Plan]) -> Bool {
  every at in 1..plans.size {
    plans[at - 1].lost < plans[at].lost and plans[at - 1].covered < plans[at].covered
  }
}

// Whether one of these plans covers as much for no more energy, and wouldn't lose a tie.
pub spec fn Plan.is_matched_in(self, plans: [Plan]) -> Bool {
  any other in plans { other.covered >= @covered and not @beats(other) }
}

// Returns the plans that cover more than any cheaper one does, from the cheapest up.
pub fn frontier(totals: Grid) -> List<Plan> {
  claim every point in result { point.is_true_of(totals) }
  claim are_rising(result)

  // No limits on the grid lie above the curve.
  claim every plan: Plan {
    if plan.is_true_of(totals) { plan.is_matched_in(result) }
  }

  ranked = all_plans(totals).sorted_by(plan => plan.rank())
  var best = List<Plan>()
  for at, plan in ranked {
    invariant at == ranked.size or every point in best { not ranked[at].beats(point) }
    invariant every done in 0..at { ranked[done].is_matched_in(best) }

    if best.last() is some(cheaper) and cheaper.covered >= plan.covered { continue }
    best.push(plan)
  }

  best
}

pub proof fn chosen_plan_is_on_the_curve(totals: Grid, target: Target) {
  claim if cheapest(totals, target) returns chosen and frontier(totals) returns curve {
    curve.has(chosen)
  }
}

fn all_plans(totals: Grid) -> List<Plan> {
  claim every plan in result { plan.is_true_of(totals) }
  claim every limits: Limits {
    if limits.are_on(totals) { limits.are_in(result) }
  }

  var latest = List.filled_by(totals.temperatures.bands + 1, temperature_edge => Plan {
    limits: Limits { wind_edge: 0, temperature_edge },
    covered: 0,
    lost: 0,
  })

  var plans = List<Plan>()
  for wind_edge in 0..totals.winds.bands + 1 {
    invariant are_plans_at(latest, max(wind_edge - 1, 0), totals)

    // Every pair with a lower wind limit has been listed.
    invariant every limits: Limits {
      if limits.are_on(totals) and limits.wind_edge < wind_edge { limits.are_in(plans) }
    }

    if wind_edge > 0 { raise_wind_limit(edit latest, wind_edge - 1, totals) }
    prove every limits: Limits {
      if limits.are_on(totals) and limits.wind_edge == wind_edge {
        latest[limits.temperature_edge].limits == limits and limits.are_in(latest)
      }
    }

    plans.extend(latest)
  }

  plans
}

spec fn Limits.are_in(self, plans: [Plan]) -> Bool {
  any plan in plans { plan.limits == self }
}

// Whether these are the plans for one wind limit, in order of their temperature limits.
spec fn are_plans_at(plans: [Plan], wind_edge: Int, totals: Grid) -> Bool {
  plans.size == totals.temperatures.bands + 1
    and every row in 0..plans.size { plans[row].is_at(wind_edge, row, totals) }
}

spec fn Plan.is_at(self, wind_edge: Int, temperature_edge: Int, totals: Grid) -> Bool {
  @is_true_of(totals)
    and @limits.wind_edge == wind_edge
    and @limits.temperature_edge == temperature_edge
}

// Adds the next column to each plan. Going from warm to cold visits each cell just once.
fn raise_wind_limit(edit plans: List<Plan>, wind_edge: Size, totals: Grid) {
  proved require wind_edge < totals.winds.bands and are_plans_at(plans, wind_edge, totals)
  claim are_plans_at(plans, wind_edge + 1, totals)

  column = totals.columns[wind_edge]
  var warmer = Cell {}
  for row in reverse 0..plans.size {
    invariant plans.size == column.size + 1
    invariant warmer.passes == column[min(row, column.size)..].sum(cell => cell.passes)
    invariant warmer.energy == column[min(row, column.size)..].sum(cell => cell.energy)
    invariant every at in 0..row { plans[at].is_at(wind_edge, at, totals) }
    invariant every at in row..plans.size { plans[at].is_at(wind_edge + 1, at, totals) }

    if row < column.size { warmer.add(column[row]) }
    plans[row] = Plan {
      limits: Limits { wind_edge: wind_edge + 1, temperature_edge: row },
      covered: plans[row].covered + warmer.passes,
      lost: plans[row].lost + warmer.energy,
    }
  }
}
