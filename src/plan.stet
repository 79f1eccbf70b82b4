// Turns a query and the stock into a Problem for the search, and its solutions back into parts.
part proofs/plan

import cores
import ./designs { Term }
import ./drafts { Draft, Pick }
import ./names { Serial }
import ./ordering
import ./parts { Revision, Stamp }
import ./problem { Problem }
import ./queries { Query }
import ./search { Search }
import ./shortlist {
  Shortlist, are_distinct, has_candidate, has_every_needed_part, has_only_suitable_parts, limits_of,
}
import ./state { State }
import ./strays
import ./weights

// How many of the nearest strays a scout may keep, if there's plainly no set with fewer.
const strays_to_keep = [0, 1, 2, 4]

// A connection's memory has no room for a scout as large as the largest plan. See test/memory.py.
const max_scout_candidates = 20_000

pub type Outcome = found(stamps: List<Stamp>) | out_of_steps | exhausted

// A search of the stock as it was at one moment.
pub type Plan {
  search: Search,
  pub readonly made_at: Revision,
  pub readonly candidate_counts: List<Size>,  // how many parts can go in each slot
  depths: List<Size>,                         // the level of the Problem that each slot became
  stamps: Frozen<List<Stamp>>,                // the part that each Candidate's number stands for
  pub readonly query: ProofOnly<Query>,
  pub readonly state: ProofOnly<State>,

  // Strays draw a search's first choices off center, and keep it from pruning, since one of them
  // could always make up for the rest. So a *scout* searches the stock without them. Either may be
  // the one that can find a set, so they take turns.
  scout: Box<Plan>? = none,
  scout_steps: Size = 0,  // what's left of the scout's turn
}
  claim @made_at == @state.latest_revision
  claim @search.problem.limits == limits_of(@query.design)
  claim @search.problem.levels.size == @depths.size and @depths.size == @query.design.slots.size
  claim ordering.is_order(@depths)
  claim are_distinct(@stamps.value)
  // **Candidates.** Each slot's level has only parts that suit it, with their true effects.
  claim every slot, depth in @depths {
    has_only_suitable_parts(@search.problem.levels[depth], @query, slot, @state, @stamps.value)
  }

  claim if @scout is some(scout) {
    identical(scout.query, @query) and identical(scout.state, @state)
  }

pub fn Plan.new(query: Query, state: State) -> Plan {
  claim result.is_new(query) and identical(result.state, state)

  var shortlist = Shortlist(query, state)
  candidate_counts = shortlist.by_slot.map(level => Size(level.size))
  stray_parts = strays.find(shortlist.by_slot, shortlist.limits.size)
    .filter(part => not query.pinned.has(shortlist.stamps.value[part].serial))
  scout = scout_for(shortlist, stray_parts, state.latest_revision)
  shortlist.narrow()
  shortlist.drop_useless(stray_parts)
  Plan.of(shortlist, state.latest_revision, candidate_counts, scout)
}

// The strays are in order, with the nearest first.
fn scout_for(shortlist: Shortlist, stray_parts: [Size], made_at: Revision) -> Box<Plan>? {
  claim if result is some(scout) { shortlist.is_for(scout.query, scout.state) }

  for kept in strays_to_keep {
    if kept >= stray_parts.size { break }
    var sample = shortlist.sample(Set.of(stray_parts[kept..]), max_scout_candidates)
    sample.narrow()
    sample.drop_useless(stray_parts[..kept])
    scout = Plan.of(sample, made_at, [], none)
    if not scout.search.is_hopeless() { return Box.of(scout) }
  }

  none
}

fn Plan.of(
  take shortlist: Shortlist,
  made_at: Revision,
  take candidate_counts: List<Size>,
  take scout: Box<Plan>?,
) -> Plan {
  proved require if scout is some(it) { shortlist.is_for(it.query, it.state) }
  claim (old shortlist).is_for(result.query, result.state)

  // **No set is lost,** if the shortlist has lost none.
  spec is_complete = (old shortlist).is_complete()
  claim if is_complete { result.is_new(result.query) }

  depths = depths_in(shortlist.order)
  limits = copy shortlist.limits
  (stamps, query, state) = (copy shortlist.stamps, shortlist.query, shortlist.state)
  var levels = shortlist.into_levels()
  spec unsorted = levels
  ordering.order_candidates(edit levels, limits)
  prove every slot, depth in depths {
    has_only_suitable_parts(levels[depth], query, slot, state, stamps.value)
      and if is_complete {
        has_every_needed_part(levels[depth], query, slot, state, stamps.value)
      }
  } by {
    prove unsorted[depth] == (old shortlist).by_slot[slot]
    prove has_only_suitable_parts(unsorted[depth], query, slot, state, stamps.value)
  }

  plan = Plan {
    search: Search(Problem(levels, limits)),
    made_at,
    candidate_counts,
    depths,
    stamps,
    query,
    state,
    scout,
  }

  prove every picks: List<Pick> {
    if is_complete and query.accepts(picks, state) { plan.is_pending(picks) }
  } by {
    acceptable_sets_are_solutions(plan, picks)
  }

  plan
}

// Returns where each slot comes in the order.
fn depths_in(order: [Size]) -> List<Size> {
  proved require ordering.is_order(order)
  claim result.size == order.size and ordering.is_order(result)
  claim every slot, depth in result { depth < order.size and order[depth] == slot }

  var depths = List.filled(order.size, Size(0))
  for depth, slot in order {
    invariant depths.size == order.size and every done in 0..depth { depths[order[done]] == done }

    depths[slot] = depth
  }

  prove every slot, depth in depths { depth < order.size and order[depth] == slot }
  depths
}

// Returns none if the server is shutting down.
pub fn make_plan(query: Query, state: State) -> Plan? {
  claim if result is some(plan) { plan.is_new(query) and identical(plan.state, state) }

  cores.compute(() => Plan(query, state))
}

// Looks for the next set, and takes 1 from `steps_left` for each step. If those find nothing, the
// scout gets as many again. A set may be found twice, once by each.
pub fn Plan.resume(edit self, edit steps_left: Size) -> Outcome {
  // What it finds is an acceptable set of the plan's stock.
  claim if result is :found(stamps) {
    any picks: List<Pick> {
      @query.accepts(picks, @state) and drafts.stamps_of(picks) == stamps
    }
  }

  // It passes over no other set, and is exhausted only if none was left.
  claim every picks: List<Pick> {
    if (old self).is_pending(picks) {
      result is not :exhausted
        and (@is_pending(picks) or (result is :found(stamps) and stamps == drafts.stamps_of(picks)))
    }
  }

  claim if result is :exhausted { last Search.resume returned :exhausted }
  claim if result is :out_of_steps { steps_left == 0 }
  claim identical(@query, old @query) and identical(@state, old @state)

  loop {
    if edit @scout is some(scout) and scout.resume_alone(edit @scout_steps) is :found(stamps) {
      return :found(stamps)
    }

    if steps_left == 0 { return :out_of_steps }
    turn = steps_left
    outcome = @resume_alone(edit steps_left)
    if outcome is not :out_of_steps { return outcome }
    @scout_steps = turn
  }
}

fn Plan.resume_alone(edit self, edit steps_left: Size) -> Outcome {
  // What it finds is an acceptable set of the plan's stock.
  claim if result is :found(stamps) {
    any picks: List<Pick> {
      @query.accepts(picks, @state) and drafts.stamps_of(picks) == stamps
    }
  }

  // It passes over no other set, and is exhausted only if none was left.
  claim every picks: List<Pick> {
    if (old self).is_pending(picks) {
      result is not :exhausted
        and (@is_pending(picks) or (result is :found(stamps) and stamps == drafts.stamps_of(picks)))
    }
  }

  claim if result is :exhausted { last Search.resume returned :exhausted }
  claim if result is :out_of_steps { steps_left == 0 }
  claim identical(@query, old @query) and identical(@state, old @state)

  match @search.resume(edit steps_left) {
    :found(choice) => {
      stamps = @stamps_by_slot(choice)
      proof a_solution_is_a_set(self, choice, stamps)
      :found(stamps)
    }
    :out_of_steps => :out_of_steps
    :exhausted => :exhausted
  }
}

fn Plan.stamps_by_slot(self, choice: [Size]) -> List<Stamp> {
  proved require @search.problem.is_solution(choice)
  claim @names(choice, result)

  @depths.map(depth => @stamp_at(depth, choice[depth]))
}

// The parts that the search and its scout have chosen so far.
pub fn Plan.stamps_on_path(self) -> List<Stamp> {
  if @scout is some(scout) { @chosen_stamps() + scout.chosen_stamps() } else { @chosen_stamps() }
}

fn Plan.chosen_stamps(self) -> List<Stamp> {
  path = @search.path()
  List.filled_by(path.size, depth => @stamp_at(depth, path[depth]))
}

pub fn Plan.problem(self) -> read Problem { @search.problem }

pub fn Plan.serial_of(self, part: Size) -> Serial { @stamps.value[part].serial }

// Turns a part for each level into a stamp for each slot.
pub fn Plan.stamps_of(self, parts: [Size]) -> List<Stamp> {
  @depths.map(depth => @stamps.value[parts[depth]])
}

// Does the reverse for several sets, whose parts have to be in the plan.
pub fn Plan.parts_of(self, sets: [Draft]) -> List<List<Size>> {
  var numbers = Map<Revision, Size>()  // A revision names its part too.
  for part, stamp in @stamps.value { numbers[stamp.revision] = part }

  sets.map(draft => {
    var parts = List.filled(@depths.size, Size(0))
    for slot, depth in @depths {
      parts[depth] = numbers.get(draft.stamps[slot].revision) else panic("the part is in the plan")
    }

    parts
  })
}

// Adds each part that an acceptable set could have in this slot.
pub fn Plan.add_usable_parts(self, slot: Size, edit serials: Set<Serial>) {
  proved require slot < @query.design.slots.size
  claim every serial in old serials { serials.has(serial) }
  claim every picks: List<Pick> {
    if @is_new(@query) and @query.accepts(picks, @state) { serials.has(picks[slot].serial) }
  }

  for candidate in @search.problem.levels[@depths[slot]] {
    serials.add(@stamps.value[candidate.part].serial)
  }
}

fn Plan.stamp_at(self, depth: Size, position: Size) -> Stamp {
  @stamps.value[@search.problem.levels[depth][position].part]
}

// ## What the claims mean

// It's for this query, and every acceptable set of its stock is still to come.
pub spec fn Plan.is_new(self, query: Query) -> Bool {
  opaque
  identical(@query, query) and every picks: List<Pick> {
    if query.accepts(picks, @state) { @is_pending(picks) }
  }
}

// The search has yet to reach this set.
pub spec fn Plan.is_pending(self, picks: [Pick]) -> Bool {
  any choice: List<Size> { @search.is_pending(choice) and @stands_for(choice, picks) }
}

// The choice's candidates are these parts of the plan's stock.
spec fn Plan.stands_for(self, choice: [Size], picks: [Pick]) -> Bool {
  @names(choice, drafts.stamps_of(picks)) and @state.has_all(picks)
}

spec fn Plan.names(self, choice: [Size], stamps: [Stamp]) -> Bool {
  choice.size == @depths.size and stamps.size == @depths.size and every slot, depth in @depths {
    depth < choice.size and @stamp_of(depth, choice[depth]) == stamps[slot]
  }
}

spec fn Plan.stamp_of(self, depth: Int, position: Int) -> Stamp? {
  @stamps.value.get(@search.problem.part_at(depth, position))
}
