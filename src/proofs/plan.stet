// Why a plan's solutions are exactly the acceptable sets of its stock.
part of plan

// **Solutions.** A choice is a solution exactly when its parts are an acceptable set.
pub proof fn solutions_are_acceptable_sets(plan: Plan, choice: [Size], picks: [Pick]) {
  require plan.stands_for(choice, picks)
  claim plan.search.problem.is_solution(choice) == plan.query.accepts(picks, plan.state)

  spec problem = plan.search.problem
  spec design = plan.query.design
  prove every slot, pick in picks { plan.query.suits(slot, pick) }

  // The levels are the slots in another order, so each total is its tolerance's error.
  prove every t, tolerance in design.tolerances {
    problem.total(choice, t) == drafts.exact_error(tolerance, picks)
      and drafts.is_measured(tolerance, picks)
  } by {
    totals_add_up(plan, choice, picks, t, choice.size)
    prove every term in tolerance.terms {
      term.slot < picks.size and plan.depths[term.slot] < choice.size
    }
  }

  parts_differ(plan, choice, picks)
}

proof fn a_solution_is_a_set(plan: Plan, choice: [Size], stamps: [Stamp]) {
  require plan.search.problem.is_solution(choice), plan.names(choice, stamps)
  claim any picks: List<Pick> {
    plan.query.accepts(picks, plan.state) and drafts.stamps_of(picks) == stamps
  }

  solutions_are_acceptable_sets(
    plan,
    choice,
    stamps.filter_map(stamp => plan.state.pick_for(stamp)),
  )
}

// A choice uses a number twice just when its set has a serial number twice.
proof fn parts_differ(plan: Plan, choice: [Size], picks: [Pick]) {
  require plan.stands_for(choice, picks)
  claim plan.search.problem.is_choice(choice) == every slot, pick in picks {
    every earlier in 0..slot { picks[earlier].serial != pick.serial }
  }

  spec problem = plan.search.problem
  prove every one, first in plan.depths {
    every other, second in plan.depths {
      (problem.part_at(first, choice[first]) == problem.part_at(second, choice[second]))
        == (picks[one].serial == picks[other].serial)
    }
  }
}

// The first levels add up to the terms of the slots that they stand for.
proof fn totals_add_up(plan: Plan, choice: [Size], picks: [Pick], t: Int, depth: Int) {
  require plan.stands_for(choice, picks), 0 <= depth <= choice.size
  require 0 <= t < plan.query.design.tolerances.size

  spec terms = plan.query.design.tolerances[t].terms
  claim plan.search.problem.total(choice[..depth], t) == error_above(plan, terms, picks, depth)

  decreases depth

  if plan.depths.find_where(each => each == depth - 1) is some(slot) {
    totals_add_up(plan, choice, picks, t, depth - 1)
    one_more_level(plan, terms, picks, slot)
  }
}

proof fn one_more_level(plan: Plan, terms: [Term], picks: [Pick], slot: Int) {
  require 0 <= slot < picks.size, picks.size == plan.depths.size

  spec depth = plan.depths[slot]
  claim error_above(plan, terms, picks, depth + 1)
    == error_above(plan, terms, picks, depth)
      + weights.effect(terms, slot, picks[slot].part.deviations)
}

// The sum of the terms whose slots are filled before this depth.
spec fn error_above(plan: Plan, terms: [Term], picks: [Pick], depth: Int) -> Int {
  terms.sum(term => {
    is_filled = plan.depths.get(term.slot) is some(level) and level < depth
    if is_filled { term.weight * (drafts.deviation_for(term, picks) else 0) } else { 0 }
  })
}

// **No set is left out.** Each acceptable set of the stock is one of the solutions.
pub proof fn acceptable_sets_are_solutions(plan: Plan, picks: [Pick]) {
  require plan.query.accepts(picks, plan.state)
  require every slot, depth in plan.depths {
    has_every_needed_part(
      plan.search.problem.levels[depth],
      plan.query,
      slot,
      plan.state,
      plan.stamps.value,
    )
  }

  claim any choice: List<Size> {
    plan.stands_for(choice, picks) and plan.search.problem.is_solution(choice)
  }

  spec choice = range_list(0, picks.size).map(depth => position_for(plan, picks, depth))

  // Each of the set's parts is a candidate at its slot's level, and the choice names it.
  prove every slot, depth in plan.depths {
    plan.stamp_of(depth, position_for(plan, picks, depth)) == picks[slot].stamp()
  } by {
    // Only this slot has that depth.
    prove plan.depths.find_where(each => each == depth) == slot

    // Narrowing kept the part, since this set has it.
    prove has_candidate(plan.search.problem.levels[depth], picks[slot], plan.stamps.value)
  }

  solutions_are_acceptable_sets(plan, choice, picks)
}

// Where in a level the set's part for that level is.
spec fn position_for(plan: Plan, picks: [Pick], depth: Int) -> Size {
  slot = plan.depths.find_where(each => each == depth) else return 0
  pick = picks.get(slot) else return 0
  level = plan.search.problem.levels.get(depth) else return 0
  Size.of(level.find_where(each => plan.stamps.value.get(each.part) == pick.stamp()) else 0) else 0
}
