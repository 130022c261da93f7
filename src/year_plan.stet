// Chooses limits for each month, so that together they meet the target for the least energy.
part proofs/year_plan

import ./grid { Grid }
import ./pausing { Percent, Plan, Target, is_share, passes_needed }
import ./power { Energy }

// The share of its own passes that each month has to cover.
pub type Floor = Percent where 0 <= it <= 100, "must be from 0 to 100"

// A plan for each month, and their totals. Users know it as a schedule.
pub data YearPlan { plans: List<Plan> = [], covered: Size = 0, lost: Energy = 0 }

spec fn total_covered(plans: [Plan]) -> Int { plans.sum(plan => plan.covered) }

spec fn total_lost(plans: [Plan]) -> Int { plans.sum(plan => plan.lost) }

// Whether the plan has the true numbers for some limits on the grid, and they meet the floor.
spec fn is_allowed(plan: Plan, month: Grid, floor: Floor) -> Bool {
  opaque
  plan.is_true_of(month) and is_share(plan.covered, month.passes(), floor)
}

spec fn are_allowed(plans: [Plan], months: [Grid], floor: Floor) -> Bool {
  plans.size == months.size and every at, plan in plans { is_allowed(plan, months[at], floor) }
}

spec fn YearPlan.adds_up(self) -> Bool {
  @covered == total_covered(@plans) and @lost == total_lost(@plans)
}

spec fn is_narrower(one: pausing.Limits, other: pausing.Limits) -> Bool {
  if one.wind_edge != other.wind_edge { return one.wind_edge < other.wind_edge }
  one.temperature_edge > other.temperature_edge
}

// The earliest month that differs decides.
spec fn wins_tie(one: [Plan], other: [Plan]) -> Bool {
  if one.is_empty() or other.is_empty() { return false }
  if one[0].limits != other[0].limits { return is_narrower(one[0].limits, other[0].limits) }
  wins_tie(one[1..], other[1..])
}

spec fn beats(one: [Plan], other: [Plan]) -> Bool {
  if total_lost(one) != total_lost(other) { return total_lost(one) < total_lost(other) }
  if total_covered(one) != total_covered(other) { return total_covered(one) > total_covered(other) }
  wins_tie(one, other)
}

spec fn meet(plans: [Plan], target: Target, months: [Grid], floor: Floor) -> Bool {
  are_allowed(plans, months, floor)
    and is_share(total_covered(plans), months.sum(month => month.passes()), target)
}

// It meets the target and every month's floor, and no other schedule on the grid does so for less
// energy, or wins a tie.
pub spec fn YearPlan.is_cheapest_for(self, target: Target, months: [Grid], floor: Floor) -> Bool {
  @adds_up() and meet(@plans, target, months, floor) and every other: List<Plan> {
    if meet(other, target, months, floor) {
      @lost <= total_lost(other) and not beats(other, @plans)
    }
  }
}

// The schedules that some target could call for. One search serves every target.
pub type Shortlist {
  best: List<YearPlan>,
  passes: Size,
  months: ProofOnly<List<Grid>>,
  floor: Floor,
}
  claim is_frontier(@best, @months, @floor)
  claim @passes == @months.sum(month => month.passes())

pub fn Shortlist.new(months: [Grid], floor: Floor) -> Shortlist {
  claim result.months == months and result.floor == floor

  Shortlist {
    best: frontier(months, floor),
    passes: months.sum(month => month.total().passes),
    months: proof_only(months),
    floor,
  }
}

pub fn Shortlist.cheapest(self, target: Target) -> YearPlan {
  claim result.is_cheapest_for(target, @months, @floor)

  // Rounding never leaves all the bats unprotected, nor all of a month's if there's a floor.
  claim if @passes > 0 { result.covered > 0 }
  claim every at, month in @months {
    if @floor > 0 and month.passes() > 0 { not result.plans[at].limits.never_pause() }
  }

  needed = passes_needed(@passes, target)
  @best.last_where(year => year.covered >= needed)
    else panic("pausing in every cell covers every pass")
}

// Of the schedules that meet the floor, returns those that cost less than any with more passes,
// from the dearest down. Such a schedule's first month can't be bettered, and nor can the rest of
// it, so only the best of each need to be tried together.
fn frontier(months: [Grid], floor: Floor) -> List<YearPlan> {
  claim is_frontier(result, months, floor)

  if months.is_empty() { return [YearPlan {}] }
  needed = passes_needed(months[0].total().passes, floor)
  firsts = pausing.frontier(months[0]).filter(plan => plan.covered >= needed)
  rests = frontier(months[1..], floor)
  best = best_joins(firsts, rests)
  proof frontier_grows(best, firsts, rests, months, floor)
  best
}

fn best_joins(firsts: [Plan], rests: [YearPlan]) -> List<YearPlan> {
  claim are_best_joins(result, firsts, rests)

  by_passes = best_pairs(firsts, rests)
  worthwhile(by_passes).map(pair => joined(firsts[pair.first], rests[pair.rest]))
}

fn joined(first: Plan, rest: YearPlan) -> YearPlan {
  YearPlan {
    plans: [first] + rest.plans,
    covered: first.covered + rest.covered,
    lost: first.lost + rest.lost,
  }
}

// The positions of a plan for one month and a schedule for the later ones, and their totals.
data Pair { first: Size, rest: Size, covered: Size, lost: Energy }

fn Pair.rank(self, firsts: [Plan]) -> (Energy, Int, Int) {
  limits = firsts[@first].limits
  (@lost, limits.wind_edge, -limits.temperature_edge)
}

// Item n is the best pair that covers exactly n passes, if any does.
fn best_pairs(firsts: [Plan], rests: [YearPlan]) -> List<Pair?> {
  claim are_filed(result, firsts, rests)
  claim every later in rests {
    every plan in firsts { is_weighed(plan, later, result, firsts) }
  }

  var best = List<Pair?>()
  for rest, later in rests {
    for first, plan in firsts {
      covered = plan.covered + later.covered
      pair = Pair { first, rest, covered, lost: plan.lost + later.lost }
      best.grow_to(covered + 1, none)
      if best[covered] is some(held) and held.rank(firsts) <= pair.rank(firsts) { continue }
      best[covered] = pair
    }
  }

  best
}

// Keeps the pairs that cost less than every later one, and lists them from the last back.
fn worthwhile(by_passes: [Pair?]) -> List<Pair> {
  proved require every at, slot in by_passes {
    if slot is some(pair) { pair.covered == at }
  }

  claim every pair in result {
    pair.covered < by_passes.size and by_passes[pair.covered] == pair
  }

  claim pairs_fall(result)
  claim every slot in by_passes { is_outdone_or_kept(slot, result) }

  var kept = List<Pair>()
  for at, slot in reverse by_passes {
    invariant every pair in kept {
      at <= pair.covered < by_passes.size and by_passes[pair.covered] == pair
    }

    pair = slot else continue
    if kept.last() is some(wider) and wider.lost <= pair.lost { continue }
    kept.push(pair)
  }

  kept
}
