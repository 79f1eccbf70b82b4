// Searches one shortlist for acceptable sets. It turns the shortlist into a Problem, and the
// solutions back into parts.
part proofs/set_search

import ./designs { Term }
import ./drafts { Draft, Pick }
import ./names { Serial }
import ./ordering
import ./parts { Revision, Stamp }
import ./problem { Problem }
import ./queries { Query }
import ./search { Search }
import ./shortlist {
  Shortlist, are_distinct, has_candidate, has_every_needed_part, has_only_suitable_parts, limits_of,
}
import ./state { State }
import ./weights

pub type Outcome = found(stamps: List<Stamp>) | out_of_steps | exhausted

pub type SetSearch {
  search: Search,
  depths: List<Size>,           // the level of the Problem that each slot became
  stamps: Frozen<List<Stamp>>,  // the part that each Candidate's number stands for
  pub readonly query: ProofOnly<Query>,
  pub readonly state: ProofOnly<State>,
}
  claim @search.problem.limits == limits_of(@query.design)
  claim @search.problem.levels.size == @depths.size and @depths.size == @query.design.slots.size
  claim ordering.is_order(@depths)
  claim are_distinct(@stamps.value)
  // **Candidates.** Each slot's level has only parts that suit it, with their true effects.
  claim every slot, depth in @depths {
    has_only_suitable_parts(@search.problem.levels[depth], @query, slot, @state, @stamps.value)
  }

pub fn SetSearch.new(take shortlist: Shortlist) -> SetSearch {
  claim (old shortlist).is_for(result.query, result.state)

  // **No set is lost,** if the shortlist has lost none.
  spec is_complete = (old shortlist).is_complete()
  claim if is_complete { result.is_new(result.query) }

  depths = depths_in(shortlist.order)
  limits = copy shortlist.limits
  (stamps, query, state) = (copy shortlist.stamps, shortlist.query, shortlist.state)
  var levels = shortlist.into_levels()
  ordering.order_candidates(edit levels, limits)
  prove every slot, depth in depths {
    has_only_suitable_parts(levels[depth], query, slot, state, stamps.value)
      and if is_complete {
        has_every_needed_part(levels[depth], query, slot, state, stamps.value)
      }
  }

  sets = SetSearch { search: Search(Problem(levels, limits)), depths, stamps, query, state }
  prove every picks: List<Pick> {
    if is_complete and query.accepts(picks, state) { sets.is_pending(picks) }
  } by {
    acceptable_sets_are_solutions(sets, picks)
  }

  sets
}

// Returns where each slot comes in the order.
fn depths_in(order: [Size]) -> List<Size> {
  proved require ordering.is_order(order)
  claim result.size == order.size and ordering.is_order(result)
  claim every slot, depth in result { depth < order.size and order[depth] == slot }

  var depths = List.filled(order.size, Size(0))
  for depth, slot in order {
    invariant depths.size == order.size and every done in 0..depth { depths[order[done]] == done }

    depths[slot] = depth
  }

  depths
}

// Looks for the next set, and takes 1 from `steps_left` for each step.
pub fn SetSearch.resume(edit self, edit steps_left: Size) -> Outcome {
  claim @has_advanced(old self, result)

  match @search.resume(edit steps_left) {
    :found(choice) => {
      stamps = @stamps_by_slot(choice)
      proof a_solution_is_a_set(self, choice, stamps)
      :found(stamps)
    }
    :out_of_steps => :out_of_steps
    :exhausted => :exhausted
  }
}

fn SetSearch.stamps_by_slot(self, choice: [Size]) -> List<Stamp> {
  proved require @search.problem.is_solution(choice)
  claim @names(choice, result)

  @depths.map(depth => @stamp_at(depth, choice[depth]))
}

// Whether there are too few parts to fill the slots.
pub fn SetSearch.is_hopeless(self) -> Bool { @search.is_hopeless() }

// The parts that it has chosen so far.
pub fn SetSearch.stamps_on_path(self) -> List<Stamp> {
  path = @search.path()
  List.filled_by(path.size, depth => @stamp_at(depth, path[depth]))
}

pub fn SetSearch.problem(self) -> read Problem { @search.problem }

pub fn SetSearch.serial_of(self, part: Size) -> Serial { @stamps.value[part].serial }

// Turns a part for each level into a stamp for each slot.
pub fn SetSearch.stamps_of(self, parts: [Size]) -> List<Stamp> {
  @depths.map(depth => @stamps.value[parts[depth]])
}

// Does the reverse for several sets, whose parts have to be among its candidates.
pub fn SetSearch.parts_of(self, sets: [Draft]) -> List<List<Size>> {
  var numbers = Map<Revision, Size>()  // A revision names its part too.
  for part, stamp in @stamps.value { numbers[stamp.revision] = part }

  sets.map(draft => {
    var parts = List.filled(@depths.size, Size(0))
    for slot, depth in @depths {
      parts[depth] = numbers.get(draft.stamps[slot].revision) else panic("the part is a candidate")
    }

    parts
  })
}

// Adds each part that an acceptable set could have in this slot.
pub fn SetSearch.add_usable_parts(self, slot: Size, edit serials: Set<Serial>) {
  proved require slot < @query.design.slots.size
  claim every serial in old serials { serials.has(serial) }
  claim every picks: List<Pick> {
    if @is_new(@query) and @query.accepts(picks, @state) { serials.has(picks[slot].serial) }
  }

  for candidate in @search.problem.levels[@depths[slot]] {
    serials.add(@stamps.value[candidate.part].serial)
  }
}

fn SetSearch.stamp_at(self, depth: Size, position: Size) -> Stamp {
  @stamps.value[@search.problem.levels[depth][position].part]
}

// ## What the claims mean

// It's for this query, and every acceptable set of its stock is still to come.
pub spec fn SetSearch.is_new(self, query: Query) -> Bool {
  opaque
  identical(@query, query) and every picks: List<Pick> {
    if query.accepts(picks, @state) { @is_pending(picks) }
  }
}

// It has gone on from `before` to this outcome. What it found is an acceptable set of its stock. It
// passed over no other set, and is exhausted only if none was left.
pub spec fn SetSearch.has_advanced(self, before: SetSearch, outcome: Outcome) -> Bool {
  identical(@query, before.query)
    and identical(@state, before.state)
    and (if outcome is :found(stamps) {
      any picks: List<Pick> {
        @query.accepts(picks, @state) and drafts.stamps_of(picks) == stamps
      }
    })
    and every picks: List<Pick> {
      if before.is_pending(picks) {
        outcome is not :exhausted
          and (@is_pending(picks)
            or (outcome is :found(stamps) and stamps == drafts.stamps_of(picks)))
      }
    }
}

// The search has yet to reach this set.
pub spec fn SetSearch.is_pending(self, picks: [Pick]) -> Bool {
  any choice: List<Size> { @search.is_pending(choice) and @stands_for(choice, picks) }
}

// The choice's candidates are these parts of its stock.
spec fn SetSearch.stands_for(self, choice: [Size], picks: [Pick]) -> Bool {
  @names(choice, drafts.stamps_of(picks)) and @state.has_all(picks)
}

spec fn SetSearch.names(self, choice: [Size], stamps: [Stamp]) -> Bool {
  choice.size == @depths.size and stamps.size == @depths.size and every slot, depth in @depths {
    depth < choice.size and @stamp_of(depth, choice[depth]) == stamps[slot]
  }
}

spec fn SetSearch.stamp_of(self, depth: Int, position: Int) -> Stamp? {
  @stamps.value.get(@search.problem.part_at(depth, position))
}
