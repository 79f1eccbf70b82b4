// Why a stray that has no place is in no solution.
part of placing

spec fn solves(chosen: [Candidate], levels: [List<Candidate>], limits: [Range]) -> Bool {
  is_selection(chosen, levels) and every t, limit in limits { meets(chosen, t, limit) }
}

spec fn are_spreads(spreads: [Range], strays: [Size], level: [Candidate], count: Int) -> Bool {
  spreads.size == count and every t, spread in spreads {
    spread.low <= spread.high and every candidate in level {
      strays.has(candidate.part) or spread.low <= effect_on(candidate, t) <= spread.high
    }
  }
}

spec fn low_of(spreads: [Range], t: Int) -> Int { spreads.get(t)?.low else 0 }
spec fn high_of(spreads: [Range], t: Int) -> Int { spreads.get(t)?.high else 0 }

spec fn are_windows(windows: [Range], limits: [Range], spreads: [List<Range>]) -> Bool {
  windows.size == limits.size and every t, window in windows {
    window.low == limits[t].low - spreads.sum(each => high_of(each, t))
      and window.high == limits[t].high - spreads.sum(each => low_of(each, t))
  }
}

// How much more a stray adds to total t at this depth than the least of the other parts.
spec fn extra(stray: Candidate, depth: Int, spreads: [List<Range>], t: Int) -> Int {
  effect_on(stray, t) - if 0 <= depth < spreads.size { low_of(spreads[depth], t) } else { 0 }
}

spec fn is_place(
  place: Candidate,
  depth: Int,
  stray: Candidate,
  spreads: [List<Range>],
  count: Int,
) -> Bool {
  place.part == depth
    and every t in 0..count { effect_on(place, t) == extra(stray, depth, spreads, t) }
}

spec fn is_nowhere(place: Candidate, number: Int, count: Int) -> Bool {
  place.part == number and every t in 0..count { effect_on(place, t) == 0 }
}

spec fn are_places(
  places: [Candidate],
  stray: Size,
  levels: [List<Candidate>],
  spreads: [List<Range>],
  count: Int,
) -> Bool {
  places.size > 0
    and is_nowhere(places[0], levels.size + stray, count)
    and every depth, level in levels {
      every candidate in level {
        candidate.part != stray
          or any place in places { is_place(place, depth, candidate, spreads, count) }
      }
    }
}

spec fn depth_of(stray: Size, chosen: [Candidate]) -> Int? {
  chosen.find_where(candidate => candidate.part == stray)
}

// It's where a selection puts this stray.
spec fn is_place_in(
  chosen: [Candidate],
  place: Candidate,
  stray: Size,
  spreads: [List<Range>],
  count: Int,
) -> Bool {
  depth = depth_of(stray, chosen) else return is_nowhere(place, chosen.size + stray, count)
  is_place(place, depth, chosen[depth], spreads, count)
}

spec fn place_in(
  chosen: [Candidate],
  stray: Size,
  spreads: [List<Range>],
  places: [Candidate],
  count: Int,
) -> Candidate {
  claim if any place in places { is_place_in(chosen, place, stray, spreads, count) } {
    places.has(result) and is_place_in(chosen, result, stray, spreads, count)
  }

  at = places.find_where(place => is_place_in(chosen, place, stray, spreads, count))
    else return Candidate { part: 0, effects: [] }
  places[at]
}

spec fn places_in(
  chosen: [Candidate],
  strays: [Size],
  spreads: [List<Range>],
  places: [List<Candidate>],
  count: Int,
) -> [Candidate] {
  require places.size == strays.size

  range_list(0, strays.size).map(i => place_in(chosen, strays[i], spreads, places[i], count))
}

// **Places.** The places of a solution's strays are a solution of the smaller problem.
proof fn a_solution_places_its_strays(
  chosen: [Candidate],
  levels: [List<Candidate>],
  limits: [Range],
  strays: [Size],
  spreads: [List<Range>],
  windows: [Range],
  places: [List<Candidate>],
) {
  require solves(chosen, levels, limits), strays.all_distinct(stray => stray)
  require spreads.size == levels.size, places.size == strays.size
  require every depth, each in spreads { are_spreads(each, strays, levels[depth], limits.size) }
  require every i, each in places { are_places(each, strays[i], levels, spreads, limits.size) }
  require are_windows(windows, limits, spreads)

  spec placed = places_in(chosen, strays, spreads, places, limits.size)
  claim solves(placed, places, windows)
  claim every i, place in placed { is_place_in(chosen, place, strays[i], spreads, limits.size) }

  prove every i, place in placed {
    places[i].has(place) and is_place_in(chosen, place, strays[i], spreads, limits.size)
  }

  // Two strays are never at the same depth, so their places differ.
  prove is_selection(placed, places)
  prove every t, window in windows { meets(placed, t, window) } by {
    extras_add_up(chosen, strays, placed, spreads, t)
    the_rest_is_in_the_spreads(chosen, strays, spreads, t, chosen.size)
  }
}

// The extras of the strays that are in the first few levels.
spec fn extras(
  chosen: [Candidate],
  strays: [Size],
  spreads: [List<Range>],
  t: Int,
  count: Int,
) -> Int {
  if not 0 < count <= chosen.size { return 0 }
  last = chosen[count - 1]
  extras(chosen, strays, spreads, t, count - 1)
    + if strays.has(last.part) { extra(last, count - 1, spreads, t) } else { 0 }
}

proof fn the_rest_is_in_the_spreads(
  chosen: [Candidate],
  strays: [Size],
  spreads: [List<Range>],
  t: Int,
  count: Int,
) {
  require 0 <= count <= chosen.size, chosen.size == spreads.size
  require every each in spreads { low_of(each, t) <= high_of(each, t) }
  require every depth, each in chosen {
    strays.has(each.part)
      or low_of(spreads[depth], t) <= effect_on(each, t) <= high_of(spreads[depth], t)
  }

  claim spreads[..count].sum(each => low_of(each, t))
    <= total(chosen[..count], t) - extras(chosen, strays, spreads, t, count)
    <= spreads[..count].sum(each => high_of(each, t))

  if count > 0 {
    the_rest_is_in_the_spreads(chosen, strays, spreads, t, count - 1)
  }
}

// Adding the extras up by stray gives the same as adding them up by level.
proof fn extras_add_up(
  chosen: [Candidate],
  strays: [Size],
  placed: [Candidate],
  spreads: [List<Range>],
  t: Int,
) {
  require chosen.all_distinct(each => each.part), strays.all_distinct(stray => stray)
  require placed.size == strays.size
  require every i, place in placed {
    effect_on(place, t)
      == if depth_of(strays[i], chosen) is some(depth) {
        extra(chosen[depth], depth, spreads, t)
      } else {
        0
      }
  }

  claim total(placed, t) == extras(chosen, strays, spreads, t, chosen.size)

  one_more_stray(chosen, strays, spreads, t, chosen.size)
  if strays.size > 0 {
    extras_add_up(chosen, strays[..strays.size - 1], placed[..placed.size - 1], spreads, t)
  }
}

proof fn one_more_stray(
  chosen: [Candidate],
  strays: [Size],
  spreads: [List<Range>],
  t: Int,
  count: Int,
) {
  require chosen.all_distinct(each => each.part), strays.all_distinct(stray => stray)
  require 0 <= count <= chosen.size
  claim extras(chosen, strays, spreads, t, count)
    == if strays.last() is some(stray) {
      extras(chosen, strays[..strays.size - 1], spreads, t, count)
        + if depth_of(stray, chosen) is some(depth) and depth < count {
          extra(chosen[depth], depth, spreads, t)
        } else {
          0
        }
    } else {
      0
    }

  if count > 0 { one_more_stray(chosen, strays, spreads, t, count - 1) }
}

proof fn a_selection_has_a_choice(small: Problem, chosen: [Candidate]) {
  require solves(chosen, small.levels, small.limits)
  claim any choice: List<Size> { small.is_solution(choice) }

  spec choice =
    range_list(0, chosen.size).map(depth => position_of(chosen[depth], small.levels[depth]))
  prove every depth, position in choice { small.levels[depth].get(position) == chosen[depth] }
  prove every t, limit in small.limits { limit.low <= small.total(choice, t) <= limit.high }
}

spec fn position_of(candidate: Candidate, level: [Candidate]) -> Size {
  Size.of(level.find(candidate) else 0) else 0
}
