// Why a SetSearch's solutions are exactly the acceptable sets of its stock.
part of set_search

// **Solutions.** A choice is a solution exactly when its parts are an acceptable set.
pub proof fn solutions_are_acceptable_sets(sets: SetSearch, choice: [Size], picks: [Pick]) {
  require sets.stands_for(choice, picks)
  claim sets.search.problem.is_solution(choice) == sets.query.accepts(picks, sets.state)

  spec problem = sets.search.problem
  spec design = sets.query.design
  prove every slot, pick in picks { sets.query.suits(slot, pick) }

  // The levels are the slots in another order, so each total is its tolerance's error.
  prove every t, tolerance in design.tolerances {
    problem.total(choice, t) == drafts.exact_error(tolerance, picks)
      and drafts.is_measured(tolerance, picks)
  } by {
    totals_add_up(sets, choice, picks, t, choice.size)
    prove every term in tolerance.terms {
      term.slot < picks.size and sets.depths[term.slot] < choice.size
    }
  }

  parts_differ(sets, choice, picks)
}

proof fn a_solution_is_a_set(sets: SetSearch, choice: [Size], stamps: [Stamp]) {
  require sets.search.problem.is_solution(choice), sets.names(choice, stamps)
  claim any picks: List<Pick> {
    sets.query.accepts(picks, sets.state) and drafts.stamps_of(picks) == stamps
  }

  solutions_are_acceptable_sets(
    sets,
    choice,
    stamps.filter_map(stamp => sets.state.pick_for(stamp)),
  )
}

// A choice uses a number twice just when its set has a serial number twice.
proof fn parts_differ(sets: SetSearch, choice: [Size], picks: [Pick]) {
  require sets.stands_for(choice, picks)
  claim sets.search.problem.is_choice(choice) == every slot, pick in picks {
    every earlier in 0..slot { picks[earlier].serial != pick.serial }
  }

  spec problem = sets.search.problem
  prove every one, first in sets.depths {
    every other, second in sets.depths {
      (problem.part_at(first, choice[first]) == problem.part_at(second, choice[second]))
        == (picks[one].serial == picks[other].serial)
    }
  }
}

// The first levels add up to the terms of the slots that they stand for.
proof fn totals_add_up(sets: SetSearch, choice: [Size], picks: [Pick], t: Int, depth: Int) {
  require sets.stands_for(choice, picks), 0 <= depth <= choice.size
  require 0 <= t < sets.query.design.tolerances.size

  spec terms = sets.query.design.tolerances[t].terms
  claim sets.search.problem.total(choice[..depth], t) == error_above(sets, terms, picks, depth)

  decreases depth

  if sets.depths.find_where(each => each == depth - 1) is some(slot) {
    totals_add_up(sets, choice, picks, t, depth - 1)
    one_more_level(sets, terms, picks, slot)
  }
}

proof fn one_more_level(sets: SetSearch, terms: [Term], picks: [Pick], slot: Int) {
  require 0 <= slot < picks.size, picks.size == sets.depths.size

  spec depth = sets.depths[slot]
  claim error_above(sets, terms, picks, depth + 1)
    == error_above(sets, terms, picks, depth)
      + weights.effect(terms, slot, picks[slot].part.deviations)
}

// The sum of the terms whose slots are filled before this depth.
spec fn error_above(sets: SetSearch, terms: [Term], picks: [Pick], depth: Int) -> Int {
  terms.sum(term => {
    is_filled = sets.depths.get(term.slot) is some(level) and level < depth
    if is_filled { term.weight * (drafts.deviation_for(term, picks) else 0) } else { 0 }
  })
}

// **No set is left out.** Each acceptable set of the stock is one of the solutions.
pub proof fn acceptable_sets_are_solutions(sets: SetSearch, picks: [Pick]) {
  require sets.query.accepts(picks, sets.state)
  require every slot, depth in sets.depths {
    has_every_needed_part(
      sets.search.problem.levels[depth],
      sets.query,
      slot,
      sets.state,
      sets.stamps.value,
    )
  }

  claim any choice: List<Size> {
    sets.stands_for(choice, picks) and sets.search.problem.is_solution(choice)
  }

  spec choice = range_list(0, picks.size).map(depth => position_for(sets, picks, depth))

  // Each of the set's parts is a candidate at its slot's level, and the choice names it.
  prove every slot, depth in sets.depths {
    sets.stamp_of(depth, position_for(sets, picks, depth)) == picks[slot].stamp()
  } by {
    // Only this slot has that depth.
    prove sets.depths.find_where(each => each == depth) == slot

    // Narrowing kept the part, since this set has it.
    prove has_candidate(sets.search.problem.levels[depth], picks[slot], sets.stamps.value)
  }

  solutions_are_acceptable_sets(sets, choice, picks)
}

// Where in a level the set's part for that level is.
spec fn position_for(sets: SetSearch, picks: [Pick], depth: Int) -> Size {
  slot = sets.depths.find_where(each => each == depth) else return 0
  pick = picks.get(slot) else return 0
  level = sets.search.problem.levels.get(depth) else return 0
  Size.of(level.find_where(each => sets.stamps.value.get(each.part) == pick.stamp()) else 0) else 0
}
