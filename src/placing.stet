// Drops the strays that nothing can make up for. Narrowing keeps a stray that suits two levels,
// since it seems to cancel itself, and the search would then try it with every set of the rest.
//
// So this searches a much smaller problem, which has a level for each stray. Its *options* are to
// take one of its places, or to stay out. The other parts count only by their spreads.
part proofs/placing

import ./narrowing { effect_on, is_narrowed, meets, total }
import ./problem { Candidate, Problem, Range, is_selection }
import ./search { Search }

// A stray is kept if this many steps can't rule it out.
const steps_per_stray = 10_000

// A level that a stray could go in. For each total, `extras` has how much more the stray adds there
// than the least of the level's other parts.
data Place { depth: Size, extras: List<Int> }

// The strays are in order, with the nearest first.
pub fn drop_unplaceable(edit levels: [List<Candidate>], limits: [Range], strays: [Size]) {
  // **Placing.** It adds no candidate, and drops none that a solution has.
  claim is_narrowed(levels, old levels, limits)

  if strays.is_empty() { return }
  unplaceable = find_unplaceable(levels, limits, strays.reversed())
  if unplaceable.is_empty() { return }
  for edit level in levels {
    level.retain(candidate => not unplaceable.has(candidate.part))
  }

  narrowing.narrow(edit levels, limits)
}

fn find_unplaceable(levels: [List<Candidate>], limits: [Range], strays: [Size]) -> List<Size> {
  require every i, stray in strays { not strays[..i].has(stray) }
  claim every chosen: List<Candidate> {
    if solves(chosen, levels, limits) {
      every candidate in chosen { not result.has(candidate.part) }
    }
  }

  spreads = levels.map(level => spreads_without(strays, level, limits.size))
  windows = windows_for(limits, spreads)
  var options = List<List<Candidate>>(), unplaceable = List<Size>()
  for stray in strays {
    options.push(options_for(stray, levels, spreads, limits.size))
  }

  for i, stray in strays {
    var somewhere = copy options
    _ = somewhere[i].remove(0)  // This one mustn't stay out.
    if is_impossible(somewhere, windows) {
      prove every chosen: List<Candidate> {
        if solves(chosen, levels, limits) { depth_of(stray, chosen) is none }
      } by {
        a_solution_places_its_strays(chosen, levels, limits, strays, spreads, windows, options)
        spec taken = options_in(chosen, strays, spreads, options, limits.size)
        prove if depth_of(stray, chosen) is not none { solves(taken, somewhere, windows) }
      }

      unplaceable.push(stray)
    }
  }

  unplaceable
}

// For each total, the least and the greatest effect of a level's other parts.
fn spreads_without(strays: [Size], level: [Candidate], total_count: Size) -> List<Range> {
  claim are_spreads(result, strays, level, total_count)

  rest = level.filter(candidate => not strays.has(candidate.part))
  var spreads = List<Range>()
  for t in 0..total_count { spreads.push(problem.spread_of(rest, t)) }

  spreads
}

// What the extras have to add to each total, if the other parts are to bring it within its limits.
fn windows_for(limits: [Range], spreads: [List<Range>]) -> List<Range> {
  claim are_windows(result, limits, spreads)

  var windows = List<Range>()
  for t, limit in limits {
    var window = limit
    for each in spreads { window = window.widened_by(each[t]) }

    windows.push(window)
  }

  windows
}

// Staying out comes first. A search takes each candidate's number at most once, so numbering an
// option by its depth keeps two strays from the same level. Staying out gets a number of its own.
fn options_for(
  stray: Size,
  levels: [List<Candidate>],
  spreads: [List<Range>],
  total_count: Size,
) -> List<Candidate> {
  claim are_options(result, stray, levels, spreads, total_count)

  stay_out = Candidate { part: levels.size + stray, effects: List.filled(total_count, 0) }
  var options: List<Candidate> = [stay_out]
  for place in places_for(stray, levels, spreads, total_count) {
    options.push(Candidate { part: place.depth, effects: place.extras })
  }

  options
}

fn places_for(
  stray: Size,
  levels: [List<Candidate>],
  spreads: [List<Range>],
  total_count: Size,
) -> List<Place> {
  claim every depth, level in levels {
    every candidate in level {
      candidate.part != stray
        or any place in result { is_place(place, depth, candidate, spreads, total_count) }
    }
  }

  var places = List<Place>()
  for depth, level in levels {
    for candidate in level {
      if candidate.part == stray {
        places.push(place_at(depth, candidate, spreads, total_count))
      }
    }
  }

  places
}

fn place_at(depth: Size, stray: Candidate, spreads: [List<Range>], total_count: Size) -> Place {
  claim is_place(result, depth, stray, spreads, total_count)

  var extras = List<Int>()
  for t in 0..total_count { extras.push(stray.effects[t] - spreads[depth][t].low) }

  Place { depth, extras }
}

// Returns false if it can't tell in time.
fn is_impossible(levels: [List<Candidate>], limits: [Range]) -> Bool {
  claim every chosen: List<Candidate> { not (result and solves(chosen, levels, limits)) }

  var search = Search(Problem(levels, limits)), steps_left: Size = steps_per_stray
  prove every chosen: List<Candidate> {
    if solves(chosen, levels, limits) {
      any choice: List<Size> { search.is_pending(choice) }
    }
  } by {
    a_selection_has_a_choice(search.problem, chosen)
  }

  search.resume(edit steps_left) is :exhausted
}
