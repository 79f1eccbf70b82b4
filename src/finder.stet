// One session's search. It works through the stock as it was when the search began, while other
// sessions go on changing it.
import ./drafts { Draft, Pick }
import ./parts { Revision, Stamp }
import ./queries { Plan, Query }
import ./search { Search }
import ./state { State }

pub type Answer =
  | offer(Draft)
  | out_of_steps   // There may be more sets.
  | none_exists    // The stock has no acceptable set.
  | all_offered    // The stock has no acceptable set besides those that were offered.
  | stock_changed  // The search is over, but there are parts that it hasn't seen.

pub type Finder {
  pub readonly query: Query,
  began_at: Revision,
  depths: List<Size>,
  stamps: List<Stamp>,
  search: Search,
  has_offered: Bool = false,
}

pub fn Finder.new(state: State, take query: Query) -> Finder {
  Plan { problem, depths, stamps } = query.plan(state)
  Finder { query, began_at: state.latest_revision, depths, stamps, search: Search(problem) }
}

// How many parts can go in each slot.
pub fn Finder.candidate_counts(self) -> List<Size> {
  @depths.map(depth => @search.problem.levels[depth].size)
}

pub fn Finder.next(edit self, state: State, edit steps_left: Size) -> Answer {
  // Every set has the pinned parts, so there's no use in going on once one of them has changed.
  for pin in @query.pinned {
    if pin is some(serial) and state.part_in_stock(serial).revision > @began_at {
      return :stock_changed
    }
  }

  loop {
    match @search.resume(edit steps_left) {
      :found(choice) => {
        picks = @current_picks(state, choice) else continue
        draft = Draft.of(@query.design_name, @query.design, picks)
          else panic("the search finds only acceptable sets")
        @has_offered = true
        return :offer(draft)
      }
      :out_of_steps => return :out_of_steps
      :exhausted => {
        if @has_unseen_parts(state) { return :stock_changed }
        return if @has_offered { :all_offered } else { :none_exists }
      }
    }
  }
}

// Returns none if a chosen part has left the stock or been remeasured, and withdraws that part.
fn Finder.current_picks(edit self, state: State, choice: [Size]) -> List<Pick>? {
  var picks = List<Pick>()
  for depth in @depths {
    number = @search.problem.levels[depth][choice[depth]].part
    part = state.part_if_unchanged(@stamps[number]) else {
      @search.withdraw(number)
      return none
    }

    picks.push(Pick { serial: @stamps[number].serial, part })
  }

  picks
}

// Returns whether a part that could go in a slot has been measured since the search began.
fn Finder.has_unseen_parts(self, state: State) -> Bool {
  for row in state.measured_after(@began_at) {
    for slot in 0..@query.design.slots.size {
      if @query.effects_in(slot, row.key(), row.value()) is not none { return true }
    }
  }

  false
}
