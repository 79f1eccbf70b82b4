// Why a stray that has no place is in no solution.
part of placing

spec fn solves(chosen: [Candidate], levels: [List<Candidate>], limits: [Range]) -> Bool {
  is_selection(chosen, levels) and every t, limit in limits { meets(chosen, t, limit) }
}

spec fn are_spreads(spreads: [Range], strays: [Size], level: [Candidate], count: Int) -> Bool {
  spreads.size == count and every t, spread in spreads {
    spread.low <= spread.high and every candidate in level {
      strays.has(candidate.part) or spread.low <= effect_on(candidate, t) <= spread.high
    }
  }
}

spec fn low_of(spreads: [Range], t: Int) -> Int { spreads.get(t)?.low else 0 }
spec fn high_of(spreads: [Range], t: Int) -> Int { spreads.get(t)?.high else 0 }

spec fn are_windows(windows: [Range], limits: [Range], spreads: [List<Range>]) -> Bool {
  windows.size == limits.size and every t, window in windows {
    window.low == limits[t].low - spreads.sum(each => high_of(each, t))
      and window.high == limits[t].high - spreads.sum(each => low_of(each, t))
  }
}

// How much more a stray adds to total t at this depth than the least of the other parts.
spec fn extra(stray: Candidate, depth: Int, spreads: [List<Range>], t: Int) -> Int {
  effect_on(stray, t) - if 0 <= depth < spreads.size { low_of(spreads[depth], t) } else { 0 }
}

spec fn is_place(
  place: Place,
  depth: Int,
  stray: Candidate,
  spreads: [List<Range>],
  count: Int,
) -> Bool {
  place.depth == depth
    and every t in 0..count { place.extras.get(t) == extra(stray, depth, spreads, t) }
}

// It's the option of taking the stray's place at this depth.
spec fn goes_to(
  option: Candidate,
  depth: Int,
  stray: Candidate,
  spreads: [List<Range>],
  count: Int,
) -> Bool {
  option.part == depth
    and every t in 0..count { effect_on(option, t) == extra(stray, depth, spreads, t) }
}

spec fn stays_out(option: Candidate, number: Int, count: Int) -> Bool {
  option.part == number and every t in 0..count { effect_on(option, t) == 0 }
}

spec fn are_options(
  options: [Candidate],
  stray: Size,
  levels: [List<Candidate>],
  spreads: [List<Range>],
  count: Int,
) -> Bool {
  options.size > 0
    and stays_out(options[0], levels.size + stray, count)
    and every depth, level in levels {
      every candidate in level {
        candidate.part != stray
          or any option in options { goes_to(option, depth, candidate, spreads, count) }
      }
    }
}

spec fn depth_of(stray: Size, chosen: [Candidate]) -> Int? {
  chosen.find_where(candidate => candidate.part == stray)
}

// It's the option that a selection takes for this stray.
spec fn is_option_in(
  chosen: [Candidate],
  option: Candidate,
  stray: Size,
  spreads: [List<Range>],
  count: Int,
) -> Bool {
  depth = depth_of(stray, chosen) else return stays_out(option, chosen.size + stray, count)
  goes_to(option, depth, chosen[depth], spreads, count)
}

spec fn option_in(
  chosen: [Candidate],
  stray: Size,
  spreads: [List<Range>],
  options: [Candidate],
  count: Int,
) -> Candidate {
  claim if any option in options { is_option_in(chosen, option, stray, spreads, count) } {
    options.has(result) and is_option_in(chosen, result, stray, spreads, count)
  }

  at = options.find_where(option => is_option_in(chosen, option, stray, spreads, count))
    else return Candidate { part: 0, effects: [] }
  options[at]
}

spec fn options_in(
  chosen: [Candidate],
  strays: [Size],
  spreads: [List<Range>],
  options: [List<Candidate>],
  count: Int,
) -> [Candidate] {
  require options.size == strays.size

  range_list(0, strays.size).map(i => option_in(chosen, strays[i], spreads, options[i], count))
}

// **Places.** The options that a solution's strays take are a solution of the smaller problem.
proof fn a_solution_places_its_strays(
  chosen: [Candidate],
  levels: [List<Candidate>],
  limits: [Range],
  strays: [Size],
  spreads: [List<Range>],
  windows: [Range],
  options: [List<Candidate>],
) {
  require solves(chosen, levels, limits), strays.all_distinct(stray => stray)
  require spreads.size == levels.size, options.size == strays.size
  require every depth, each in spreads { are_spreads(each, strays, levels[depth], limits.size) }
  require every i, each in options { are_options(each, strays[i], levels, spreads, limits.size) }
  require are_windows(windows, limits, spreads)

  spec taken = options_in(chosen, strays, spreads, options, limits.size)
  claim solves(taken, options, windows)
  claim every i, option in taken {
    is_option_in(chosen, option, strays[i], spreads, limits.size)
  }

  prove every i, option in taken {
    options[i].has(option) and is_option_in(chosen, option, strays[i], spreads, limits.size)
  }

  // Two strays are never at the same depth, so their options differ.
  prove is_selection(taken, options)
  prove every t, window in windows { meets(taken, t, window) } by {
    extras_add_up(chosen, strays, taken, spreads, t)
    the_rest_is_in_the_spreads(chosen, strays, spreads, t, chosen.size)
  }
}

// The extras of the strays that are in the first few levels.
spec fn sum_of_extras(
  chosen: [Candidate],
  strays: [Size],
  spreads: [List<Range>],
  t: Int,
  count: Int,
) -> Int {
  if not 0 < count <= chosen.size { return 0 }
  last = chosen[count - 1]
  sum_of_extras(chosen, strays, spreads, t, count - 1)
    + if strays.has(last.part) { extra(last, count - 1, spreads, t) } else { 0 }
}

proof fn the_rest_is_in_the_spreads(
  chosen: [Candidate],
  strays: [Size],
  spreads: [List<Range>],
  t: Int,
  count: Int,
) {
  require 0 <= count <= chosen.size, chosen.size == spreads.size
  require every each in spreads { low_of(each, t) <= high_of(each, t) }
  require every depth, each in chosen {
    strays.has(each.part)
      or low_of(spreads[depth], t) <= effect_on(each, t) <= high_of(spreads[depth], t)
  }

  claim spreads[..count].sum(each => low_of(each, t))
    <= total(chosen[..count], t) - sum_of_extras(chosen, strays, spreads, t, count)
    <= spreads[..count].sum(each => high_of(each, t))

  if count > 0 {
    the_rest_is_in_the_spreads(chosen, strays, spreads, t, count - 1)
  }
}

// Adding the extras up by stray gives the same as adding them up by level.
proof fn extras_add_up(
  chosen: [Candidate],
  strays: [Size],
  taken: [Candidate],
  spreads: [List<Range>],
  t: Int,
) {
  require chosen.all_distinct(each => each.part), strays.all_distinct(stray => stray)
  require taken.size == strays.size
  require every i, option in taken {
    effect_on(option, t)
      == if depth_of(strays[i], chosen) is some(depth) {
        extra(chosen[depth], depth, spreads, t)
      } else {
        0
      }
  }

  claim total(taken, t) == sum_of_extras(chosen, strays, spreads, t, chosen.size)

  one_more_stray(chosen, strays, spreads, t, chosen.size)
  if strays.size > 0 {
    extras_add_up(chosen, strays[..strays.size - 1], taken[..taken.size - 1], spreads, t)
  }
}

proof fn one_more_stray(
  chosen: [Candidate],
  strays: [Size],
  spreads: [List<Range>],
  t: Int,
  count: Int,
) {
  require chosen.all_distinct(each => each.part), strays.all_distinct(stray => stray)
  require 0 <= count <= chosen.size
  claim sum_of_extras(chosen, strays, spreads, t, count)
    == if strays.last() is some(stray) {
      sum_of_extras(chosen, strays[..strays.size - 1], spreads, t, count)
        + if depth_of(stray, chosen) is some(depth) and depth < count {
          extra(chosen[depth], depth, spreads, t)
        } else {
          0
        }
    } else {
      0
    }

  if count > 0 { one_more_stray(chosen, strays, spreads, t, count - 1) }
}

proof fn a_selection_has_a_choice(small: Problem, chosen: [Candidate]) {
  require solves(chosen, small.levels, small.limits)
  claim any choice: List<Size> { small.is_solution(choice) }

  spec choice =
    range_list(0, chosen.size).map(depth => position_of(chosen[depth], small.levels[depth]))
  prove every depth, position in choice { small.levels[depth].get(position) == chosen[depth] }
  prove every t, limit in small.limits { limit.low <= small.total(choice, t) <= limit.high }
}

spec fn position_of(candidate: Candidate, level: [Candidate]) -> Size {
  Size.of(level.find(candidate) else 0) else 0
}
