// A search of the stock as it was at one moment.
import cores
import ./parts { Revision, Stamp }
import ./queries { Query }
import ./search { Search }
import ./set_search { Outcome, SetSearch }
import ./shortlist { Shortlist }
import ./state { State }
import ./strays

pub type Plan {
  pub readonly made_at: Revision,
  pub readonly candidate_counts: List<Size>,  // how many parts can go in each slot
  pub readonly whole: SetSearch,              // the search that misses no set
  scout: SetSearch?,                          // the search without the strays, if there are any
  scout_steps: Size = 0,                      // what's left of the scout's turn
}
  claim @made_at == @whole.state.latest_revision
  claim if @scout is some(scout) {
    identical(scout.query, @whole.query) and identical(scout.state, @whole.state)
  }

pub fn Plan.new(query: Query, state: State) -> Plan {
  claim result.whole.is_new(query) and identical(result.whole.state, state)

  var shortlist = Shortlist(query, state)
  candidate_counts = shortlist.by_slot.map(level => Size(level.size))
  stray_parts = strays.find(shortlist, query.pinned)
  scout = strays.scout_for(shortlist, stray_parts)
  shortlist.narrow()
  strays.drop_useless(edit shortlist, stray_parts)
  Plan { made_at: state.latest_revision, candidate_counts, whole: SetSearch(shortlist), scout }
}

// Returns none if the server is shutting down.
pub fn make_plan(query: Query, state: State) -> Plan? {
  claim if result is some(plan) {
    plan.whole.is_new(query) and identical(plan.whole.state, state)
  }

  cores.compute(() => Plan(query, state))
}

// Looks for the next set, and takes 1 from `steps_left` for each step. If those find nothing, the
// scout gets as many again, since either may be the one that can find a set. A set may be found
// twice, once by each.
pub fn Plan.resume(edit self, edit steps_left: Size) -> Outcome {
  claim @whole.has_advanced((old self).whole, result)
  claim if result is :exhausted { last Search.resume returned :exhausted }
  claim if result is :out_of_steps { steps_left == 0 }

  loop {
    if edit @scout is some(scout) and scout.resume(edit @scout_steps) is :found(stamps) {
      return :found(stamps)
    }

    if steps_left == 0 { return :out_of_steps }
    turn = steps_left
    outcome = @whole.resume(edit steps_left)
    if outcome is not :out_of_steps { return outcome }
    @scout_steps = turn
  }
}

// The parts that the search and its scout have chosen so far.
pub fn Plan.stamps_on_path(self) -> List<Stamp> {
  scout = @scout else return @whole.stamps_on_path()
  @whole.stamps_on_path() + scout.stamps_on_path()
}
