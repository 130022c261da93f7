// Why joining the best plans for one month to the best for the rest misses no schedule.
part of year_plan

spec fn are_falling(years: [YearPlan]) -> Bool {
  every later in 0..years.size {
    every earlier in 0..later {
      years[earlier].covered > years[later].covered and years[earlier].lost > years[later].lost
    }
  }
}

// Whether it covers as much as these plans for no more energy, and wouldn't lose a tie.
spec fn YearPlan.matches(self, plans: [Plan]) -> Bool {
  @covered >= total_covered(plans) and not beats(plans, @plans)
}

spec fn is_matched(plans: [Plan], years: [YearPlan]) -> Bool {
  any year in years { year.matches(plans) }
}

spec fn is_frontier(years: [YearPlan], months: [Grid], floor: Floor) -> Bool {
  are_falling(years)
    and (every year in years { year.adds_up() and are_allowed(year.plans, months, floor) })
    and every other: List<Plan> {
      if are_allowed(other, months, floor) { is_matched(other, years) }
    }
}

spec fn Pair.is_true_of(self, firsts: [Plan], rests: [YearPlan]) -> Bool {
  @first < firsts.size
    and @rest < rests.size
    and @covered == firsts[@first].covered + rests[@rest].covered
    and @lost == firsts[@first].lost + rests[@rest].lost
}

spec fn are_filed(by_passes: [Pair?], firsts: [Plan], rests: [YearPlan]) -> Bool {
  every at, slot in by_passes {
    if slot is some(pair) { pair.covered == at and pair.is_true_of(firsts, rests) }
  }
}

// Whether a pair that covers as many passes as these two is at least as good.
spec fn is_weighed(first: Plan, rest: YearPlan, by_passes: [Pair?], firsts: [Plan]) -> Bool {
  covered = first.covered + rest.covered
  covered < by_passes.size
    and by_passes[covered] is some(held)
    and held.first < firsts.size
    and held.lost <= first.lost + rest.lost
    and (held.lost < first.lost + rest.lost
      or not is_narrower(first.limits, firsts[held.first].limits))
}

spec fn pairs_fall(pairs: [Pair]) -> Bool {
  every later in 0..pairs.size {
    every earlier in 0..later {
      pairs[earlier].covered > pairs[later].covered and pairs[earlier].lost > pairs[later].lost
    }
  }
}

spec fn is_outdone_or_kept(slot: Pair?, kept: [Pair]) -> Bool {
  pair = slot else return true
  any other in kept { other.covered >= pair.covered and other.lost <= pair.lost }
}

spec fn YearPlan.joins(self, first: Plan, rest: YearPlan) -> Bool {
  @plans == [first] + rest.plans
    and @covered == first.covered + rest.covered
    and @lost == first.lost + rest.lost
}

// Whether it's as good as these two together, as far as the totals and the first month can tell.
spec fn YearPlan.rivals(self, first: Plan, rest: YearPlan) -> Bool {
  (covered, lost) = (first.covered + rest.covered, first.lost + rest.lost)
  @plans.size > 0
    and @covered >= covered
    and @lost <= lost
    and (@covered > covered or @lost < lost or not is_narrower(first.limits, @plans[0].limits))
}

spec fn YearPlan.is_a_join_of(self, firsts: [Plan], rests: [YearPlan]) -> Bool {
  any first in firsts {
    any rest in rests { @joins(first, rest) }
  }
}

spec fn has_rival(years: [YearPlan], first: Plan, rest: YearPlan) -> Bool {
  any year in years { year.rivals(first, rest) }
}

spec fn are_best_joins(years: [YearPlan], firsts: [Plan], rests: [YearPlan]) -> Bool {
  are_falling(years)
    and (every year in years { year.is_a_join_of(firsts, rests) })
    and every rest in rests {
      every first in firsts { has_rival(years, first, rest) }
    }
}

proof fn frontier_grows(
  years: [YearPlan],
  firsts: [Plan],
  rests: [YearPlan],
  months: [Grid],
  floor: Floor,
) {
  require months.size > 0
  require every first in firsts { is_allowed(first, months[0], floor) }
  require every plan: Plan {
    if is_allowed(plan, months[0], floor) { plan.is_matched_in(firsts) }
  }

  require is_frontier(rests, months[1..], floor)
  require are_best_joins(years, firsts, rests)
  claim is_frontier(years, months, floor)

  prove every other: List<Plan> {
    if are_allowed(other, months, floor) { is_matched(other, years) }
  } by {
    parts_match_whole(other, years, firsts, rests, months[0], floor)
  }
}

// Matches for a schedule's first month and for the rest of it have a rival, which matches it all.
proof fn parts_match_whole(
  other: [Plan],
  years: [YearPlan],
  firsts: [Plan],
  rests: [YearPlan],
  month: Grid,
  floor: Floor,
) {
  require other.size > 0 and other[0].is_matched_in(firsts) and is_matched(other[1..], rests)
  require every first in firsts { is_allowed(first, month, floor) }
  require are_falling(rests) and every rest in rests { rest.adds_up() }
  require are_best_joins(years, firsts, rests)
  claim is_matched(other, years)

  if firsts.first_where(each => each.covered >= other[0].covered and not other[0].beats(each))
        is some(first)
      and rests.first_where(each => each.matches(other[1..])) is some(rest)
      and years.first_where(each => each.rivals(first, rest)) is some(year) {
    prove every own_first in firsts {
      every own_rest in rests {
        if year.joins(own_first, own_rest) { year.matches(other) }
      }
    } by {
      prove if own_first.limits == first.limits { own_first == first }
      prove if own_rest.covered == rest.covered { own_rest == rest }
      rival_matches(other, first, rest, year, own_first, own_rest)
    }
  }
}

// A rival with the same totals and the same first month has the same rest too. That's why a pair's
// rank needn't look past its first month.
proof fn rival_matches(
  other: [Plan],
  first: Plan,
  rest: YearPlan,
  year: YearPlan,
  own_first: Plan,
  own_rest: YearPlan,
) {
  require other.size > 0 and first.covered >= other[0].covered and not other[0].beats(first)
  require rest.adds_up() and rest.matches(other[1..])
  require year.rivals(first, rest) and year.joins(own_first, own_rest) and own_rest.adds_up()
  require own_first.limits != first.limits or own_first == first
  require own_rest.covered != rest.covered or own_rest == rest
  claim year.matches(other)
}
