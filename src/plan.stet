// Turns a query and the stock into a Problem for the search, and its solutions back into parts.
part proofs/plan

import cores
import ./designs { Design, Term }
import ./drafts { Draft, Pick }
import ./names { Serial }
import ./narrowing
import ./ordering
import ./parts { Revision, Stamp }
import ./problem { Candidate, Problem, Range, is_selection }
import ./queries { Query }
import ./search { Search }
import ./state { State }
import ./weights

pub type Outcome = found(stamps: List<Stamp>) | out_of_steps | exhausted

// A search of the stock as it was at one moment.
pub type Plan {
  search: Search,
  pub readonly made_at: Revision,
  pub readonly candidate_counts: List<Size>,  // how many parts can go in each slot
  depths: List<Size>,                         // the level of the Problem that each slot became
  stamps: List<Stamp>,                        // the part that each Candidate's number stands for
  pub readonly query: ProofOnly<Query>,
  pub readonly state: ProofOnly<State>,
}
  claim @made_at == @state.latest_revision
  claim @search.problem.limits == limits_of(@query.design)
  claim @search.problem.levels.size == @depths.size and @depths.size == @query.design.slots.size
  claim ordering.is_order(@depths)
  claim are_distinct(@stamps)
  // **Candidates.** Each slot's level has only parts that suit it, with their true effects, and
  // has each one that an acceptable set puts there.
  claim every slot, depth in @depths {
    is_level(@search.problem.levels[depth], @query, slot, @state, @stamps)
  }

pub fn Plan.new(query: Query, state: State) -> Plan {
  claim result.is_new(query) and identical(result.state, state)

  var by_slot = List<List<Candidate>>(), numbers = Numbers {}
  for slot in 0..query.design.slots.size {
    invariant by_slot.size == slot
    invariant every done, level in by_slot {
      is_whole_level(level, query, done, state, numbers.stamps())
    }

    by_slot.push(candidates(query, slot, state, edit numbers))
  }

  limits = limits_of(query.design)
  candidate_counts = by_slot.map(level => Size(level.size))
  order = ordering.order_slots(by_slot, limits)
  spec whole = by_slot
  narrowing.narrow(edit by_slot, limits)
  proof narrowing_loses_no_set(by_slot, whole, limits, query, state, numbers.stamps())

  var levels = List<List<Candidate>>(), depths = List.filled(by_slot.size, Size(0))
  spec unordered = by_slot
  for depth, slot in order {
    invariant levels.size == depth and depths.size == order.size and by_slot.size == order.size
    invariant every done in 0..depth {
      levels[done] == unordered[order[done]] and depths[order[done]] == done
    }

    invariant every later in depth..order.size { by_slot[order[later]] == unordered[order[later]] }

    levels.push(replace(edit by_slot[slot], []))
    depths[slot] = depth
  }

  prove every slot, depth in depths { depth < order.size and order[depth] == slot }
  prove ordering.is_order(depths)
  spec unsorted = levels
  ordering.order_candidates(edit levels, limits)
  prove every slot, depth in depths {
    is_level(levels[depth], query, slot, state, numbers.stamps())
  } by {
    prove is_level(unsorted[depth], query, slot, state, numbers.stamps())
    prove ordering.has_same_candidates(levels[depth], unsorted[depth])
  }

  plan = Plan {
    search: Search(Problem(levels, limits)),
    made_at: state.latest_revision,
    candidate_counts,
    depths,
    stamps: numbers.by_stamp.keys(),
    query: proof_only(query),
    state: proof_only(state),
  }

  prove every picks: List<Pick> {
    if query.accepts(picks, state) { plan.is_pending(picks) }
  } by {
    acceptable_sets_are_solutions(plan, picks)
  }

  plan
}

// Returns none if the server is shutting down.
pub fn make_plan(query: Query, state: State) -> Plan? {
  claim if result is some(plan) { plan.is_new(query) and identical(plan.state, state) }

  cores.compute(() => Plan(query, state))
}

fn limits_of(design: Design) -> List<Range> {
  design.tolerances.map(tolerance => Range { low: tolerance.low, high: tolerance.high })
}

fn candidates(query: Query, slot: Size, state: State, edit numbers: Numbers) -> List<Candidate> {
  proved require slot < query.design.slots.size
  claim is_whole_level(result, query, slot, state, numbers.stamps())
  claim (old numbers).stamps().is_prefix_of(numbers.stamps())

  var level = List<Candidate>()
  stock = state.stock_of_kind(query.design.slots[slot].kind)
  for done, (serial, part) in stock {
    invariant every each in level { is_candidate(each, query, slot, state, numbers.stamps()) }
    invariant every i in 0..done {
      pick = Pick { serial: stock[i].0, part: stock[i].1 }
      not query.suits(slot, pick) or has_candidate(level, pick, numbers.stamps())
    }

    effects = query.effects_in(slot, serial, part) else continue
    number = numbers.number_of(Stamp { serial, revision: part.revision })
    level.push(Candidate { part: number, effects })
  }

  level
}

// A part has the same number in every slot, which is how the search avoids using it twice.
type Numbers { by_stamp: Map<Stamp, Size> = Map() }
  claim every number, entry in @by_stamp.entry_list() { entry.value == number }

fn Numbers.number_of(edit self, stamp: Stamp) -> Size {
  claim @stamps().get(result) == stamp and (old self).stamps().is_prefix_of(@stamps())

  @by_stamp.get_or_insert(stamp, @by_stamp.size)
}

// Looks for the next set, and takes 1 from `steps_left` for each step.
pub fn Plan.resume(edit self, edit steps_left: Size) -> Outcome {
  // What it finds is an acceptable set of the plan's stock.
  claim if result is :found(stamps) {
    any picks: List<Pick> {
      @query.accepts(picks, @state) and drafts.stamps_of(picks) == stamps
    }
  }

  // It passes over no other set, and is exhausted only if none was left.
  claim every picks: List<Pick> {
    if (old self).is_pending(picks) {
      result is not :exhausted
        and (@is_pending(picks) or (result is :found(stamps) and stamps == drafts.stamps_of(picks)))
    }
  }

  claim if result is :exhausted { last Search.resume returned :exhausted }
  claim if result is :out_of_steps { steps_left == 0 }
  claim identical(@query, old @query) and identical(@state, old @state)

  match @search.resume(edit steps_left) {
    :found(choice) => {
      stamps = @stamps_by_slot(choice)
      proof a_solution_is_a_set(self, choice, stamps)
      :found(stamps)
    }
    :out_of_steps => :out_of_steps
    :exhausted => :exhausted
  }
}

fn Plan.stamps_by_slot(self, choice: [Size]) -> List<Stamp> {
  proved require @search.problem.is_solution(choice)
  claim @names(choice, result)

  @depths.map(depth => @stamp_at(depth, choice[depth]))
}

// The parts that the search has chosen so far.
pub fn Plan.stamps_on_path(self) -> List<Stamp> {
  path = @search.path()
  List.filled_by(path.size, depth => @stamp_at(depth, path[depth]))
}

pub fn Plan.problem(self) -> read Problem { @search.problem }

pub fn Plan.serial_of(self, part: Size) -> Serial { @stamps[part].serial }

// Turns a part for each level into a stamp for each slot.
pub fn Plan.stamps_of(self, parts: [Size]) -> List<Stamp> {
  @depths.map(depth => @stamps[parts[depth]])
}

// Does the reverse for several sets, whose parts have to be in the plan.
pub fn Plan.parts_of(self, sets: [Draft]) -> List<List<Size>> {
  var numbers = Map<Revision, Size>()  // A revision names its part too.
  for part, stamp in @stamps { numbers[stamp.revision] = part }

  sets.map(draft => {
    var parts = List.filled(@depths.size, Size(0))
    for slot, depth in @depths {
      parts[depth] = numbers.get(draft.stamps[slot].revision) else panic("the part is in the plan")
    }

    parts
  })
}

// Adds each part that an acceptable set could have in this slot.
pub fn Plan.add_usable_parts(self, slot: Size, edit serials: Set<Serial>) {
  proved require slot < @query.design.slots.size
  claim every serial in old serials { serials.has(serial) }
  claim every picks: List<Pick> {
    if @query.accepts(picks, @state) { serials.has(picks[slot].serial) }
  }

  for candidate in @search.problem.levels[@depths[slot]] {
    serials.add(@stamps[candidate.part].serial)
  }
}

fn Plan.stamp_at(self, depth: Size, position: Size) -> Stamp {
  @stamps[@search.problem.levels[depth][position].part]
}

// ## What the claims mean

// It's for this query, and every acceptable set of its stock is still to come.
pub spec fn Plan.is_new(self, query: Query) -> Bool {
  opaque
  identical(@query, query) and every picks: List<Pick> {
    if query.accepts(picks, @state) { @is_pending(picks) }
  }
}

// The search has yet to reach this set.
pub spec fn Plan.is_pending(self, picks: [Pick]) -> Bool {
  any choice: List<Size> { @search.is_pending(choice) and @stands_for(choice, picks) }
}

// The choice's candidates are these parts of the plan's stock.
spec fn Plan.stands_for(self, choice: [Size], picks: [Pick]) -> Bool {
  @names(choice, drafts.stamps_of(picks)) and @state.has_all(picks)
}

spec fn Plan.names(self, choice: [Size], stamps: [Stamp]) -> Bool {
  choice.size == @depths.size and stamps.size == @depths.size and every slot, depth in @depths {
    depth < choice.size and @stamp_of(depth, choice[depth]) == stamps[slot]
  }
}

spec fn Plan.stamp_of(self, depth: Int, position: Int) -> Stamp? {
  @stamps.get(@search.problem.part_at(depth, position))
}

spec fn is_level(
  level: [Candidate],
  query: Query,
  slot: Int,
  state: State,
  stamps: [Stamp],
) -> Bool {
  (every each in level { is_candidate(each, query, slot, state, stamps) })
    and every picks: List<Pick> {
      if query.accepts(picks, state) and 0 <= slot < picks.size {
        has_candidate(level, picks[slot], stamps)
      }
    }
}

// It has just the parts that suit the slot, as it does before it's narrowed.
spec fn is_whole_level(
  level: [Candidate],
  query: Query,
  slot: Int,
  state: State,
  stamps: [Stamp],
) -> Bool {
  (every each in level { is_candidate(each, query, slot, state, stamps) }) and every pick: Pick {
    if state.has_in_stock(pick) and query.suits(slot, pick) { has_candidate(level, pick, stamps) }
  }
}

// It stands for a part in stock that suits the slot, and has that part's effects there.
spec fn is_candidate(
  candidate: Candidate,
  query: Query,
  slot: Int,
  state: State,
  stamps: [Stamp],
) -> Bool {
  stamps.get(candidate.part) is some(stamp)
    and state.pick_for(stamp) is some(pick)
    and query.suits(slot, pick)
    and query.are_effects(candidate.effects, slot, pick.part)
}

spec fn has_candidate(level: [Candidate], pick: Pick, stamps: [Stamp]) -> Bool {
  any candidate in level { stamps.get(candidate.part) == pick.stamp() }
}

spec fn are_distinct(stamps: [Stamp]) -> Bool {
  every number, stamp in stamps {
    every earlier in 0..number { stamps[earlier] != stamp }
  }
}

spec fn Numbers.stamps(self) -> [Stamp] { @by_stamp.entry_list().map(entry => entry.key) }
