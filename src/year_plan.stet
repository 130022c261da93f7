// Chooses limits for each month, so that together they meet the target for the least energy.
import ./grid { Grid }
import ./pausing { Percent, Plan, Target, passes_needed }
import ./power { Energy }

// The share of its own passes that each month has to cover.
pub type Floor = Percent where 0 <= it <= 100, "must be from 0 to 100"

// A plan for each month, and their totals. Users know it as a schedule.
pub data YearPlan { plans: List<Plan> = [], covered: Size = 0, lost: Energy = 0 }

// The schedules that some target could call for. One search serves every target.
pub type Shortlist { best: List<YearPlan>, passes: Size }

pub fn Shortlist.new(months: [Grid], floor: Floor) -> Shortlist {
  Shortlist { best: frontier(months, floor), passes: months.sum(month => month.total().passes) }
}

pub fn Shortlist.cheapest(self, target: Target) -> YearPlan {
  needed = passes_needed(@passes, target)
  @best.last_where(year => year.covered >= needed)
    else panic("pausing in every cell covers every pass")
}

// Of the schedules that meet the floor, returns those that cost less than any with more passes,
// from the dearest down. Such a schedule's first month can't be bettered, and nor can the rest of
// it, so only the best of each need to be tried together.
fn frontier(months: [Grid], floor: Floor) -> List<YearPlan> {
  if months.is_empty() { return [YearPlan {}] }
  needed = passes_needed(months[0].total().passes, floor)
  firsts = pausing.frontier(months[0]).filter(plan => plan.covered >= needed)
  rests = frontier(months[1..], floor)
  worthwhile(best_pairs(firsts, rests)).map(pair => joined(firsts[pair.first], rests[pair.rest]))
}

fn joined(first: Plan, rest: YearPlan) -> YearPlan {
  YearPlan {
    plans: [first] + rest.plans,
    covered: first.covered + rest.covered,
    lost: first.lost + rest.lost,
  }
}

// The positions of a plan for one month and a schedule for the later ones, and what both lose.
data Pair { first: Size, rest: Size, lost: Energy }

fn Pair.rank(self, firsts: [Plan]) -> (Energy, Int, Int) {
  limits = firsts[@first].limits
  (@lost, limits.wind_edge, -limits.temperature_edge)
}

// Item n is the best pair that covers exactly n passes, if any does.
fn best_pairs(firsts: [Plan], rests: [YearPlan]) -> List<Pair?> {
  var best = List<Pair?>()
  for rest, later in rests {
    for first, plan in firsts {
      pair = Pair { first, rest, lost: plan.lost + later.lost }
      covered = plan.covered + later.covered
      best.grow_to(covered + 1, none)
      if best[covered] is some(held) and held.rank(firsts) <= pair.rank(firsts) { continue }
      best[covered] = pair
    }
  }

  best
}

// Keeps the pairs that cost less than every later one, and lists them from the last back.
fn worthwhile(by_passes: [Pair?]) -> List<Pair> {
  var kept = List<Pair>()
  for slot in reverse by_passes {
    pair = slot else continue
    if kept.last() is some(wider) and wider.lost <= pair.lost { continue }
    kept.push(pair)
  }

  kept
}
