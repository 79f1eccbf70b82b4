// Turns a query and the stock into a Problem for the search, and its solutions back into parts.
part proofs/plan

import cores
import ./designs { Design, Term }
import ./drafts { Draft, Pick }
import ./names { Serial }
import ./narrowing
import ./ordering
import ./parts { Revision, Stamp }
import ./placing
import ./problem { Candidate, Problem, Range, is_selection }
import ./queries { Query }
import ./search { Search }
import ./state { State }
import ./strays
import ./weights

// How many of the nearest strays a scout may keep, if there's plainly no set with fewer.
const strays_to_keep = [0, 1, 2, 4]

// A connection's memory has no room for a scout as large as the largest plan. See test/memory.py.
const max_scout_candidates = 20_000

pub type Outcome = found(stamps: List<Stamp>) | out_of_steps | exhausted

// A search of the stock as it was at one moment.
pub type Plan {
  search: Search,
  pub readonly made_at: Revision,
  pub readonly candidate_counts: List<Size>,  // how many parts can go in each slot
  depths: List<Size>,                         // the level of the Problem that each slot became
  stamps: Frozen<List<Stamp>>,                // the part that each Candidate's number stands for
  pub readonly query: ProofOnly<Query>,
  pub readonly state: ProofOnly<State>,

  // Strays draw a search's first choices off center, and keep it from pruning, since one of them
  // could always make up for the rest. So a *scout* searches the stock without them. Either may be
  // the one that can find a set, so they take turns.
  scout: Box<Plan>? = none,
  scout_steps: Size = 0,  // what's left of the scout's turn
}
  claim @made_at == @state.latest_revision
  claim @search.problem.limits == limits_of(@query.design)
  claim @search.problem.levels.size == @depths.size and @depths.size == @query.design.slots.size
  claim ordering.is_order(@depths)
  claim are_distinct(@stamps.value)
  // **Candidates.** Each slot's level has only parts that suit it, with their true effects.
  claim every slot, depth in @depths {
    are_candidates(@search.problem.levels[depth], @query, slot, @state, @stamps.value)
  }

  claim if @scout is some(scout) {
    identical(scout.query, @query) and identical(scout.state, @state)
  }

pub fn Plan.new(query: Query, state: State) -> Plan {
  claim result.is_new(query) and identical(result.state, state)

  (by_slot, stamps) = all_candidates(query, state)
  stray_parts = strays.find(by_slot, query.design.tolerances.size)
    .filter(part => not query.pinned.has(stamps.value[part].serial))
  scout = scout_for(by_slot, stray_parts, stamps, query, state)
  Plan.of(by_slot, stray_parts, scout, stamps, query, state)
}

// The strays are in order, with the nearest first.
fn scout_for(
  by_slot: [List<Candidate>],
  stray_parts: [Size],
  stamps: Frozen<List<Stamp>>,
  query: Query,
  state: State,
) -> Box<Plan>? {
  proved require are_levels_for(by_slot, query, state, stamps.value)
  claim if result is some(scout) {
    identical(scout.query, query) and identical(scout.state, state)
  }

  for kept in strays_to_keep {
    if kept >= stray_parts.size { break }
    left_out = Set.of(stray_parts[kept..])
    levels = by_slot.map(level => sample(level, left_out, max_scout_candidates / by_slot.size))
    scout = Plan.of(levels, stray_parts[..kept], none, stamps, query, state)
    if not scout.search.is_hopeless() { return Box.of(scout) }
  }

  none
}

fn sample(level: [Candidate], left_out: Set<Size>, most: Size) -> List<Candidate> {
  claim every candidate in result { level.has(candidate) }

  level.first_items(most).filter(candidate => not left_out.has(candidate.part))
}

fn Plan.of(
  take by_slot: List<List<Candidate>>,
  stray_parts: [Size],
  take scout: Box<Plan>?,
  stamps: Frozen<List<Stamp>>,
  query: Query,
  state: State,
) -> Plan {
  proved require are_levels_for(by_slot, query, state, stamps.value)
  proved require if scout is some(it) { identical(it.query, query) and identical(it.state, state) }
  claim identical(result.query, query) and identical(result.state, state)

  // **No set is lost,** if it's given every part that suits each slot.
  spec is_whole = every slot, level in old by_slot {
    is_whole_level(level, query, slot, state, stamps.value)
  }

  claim if is_whole { result.is_new(query) }

  limits = limits_of(query.design)
  candidate_counts = by_slot.map(level => Size(level.size))
  order = ordering.order_slots(by_slot, limits)
  spec whole = by_slot
  narrowing.narrow(edit by_slot, limits)
  placing.drop_useless(edit by_slot, limits, stray_parts)
  prove if is_whole {
    every slot, level in by_slot { is_level(level, query, slot, state, stamps.value) }
  } by {
    narrowing_loses_no_set(by_slot, whole, limits, query, state, stamps.value)
  }

  var levels = List<List<Candidate>>(), depths = List.filled(by_slot.size, Size(0))
  spec unordered = by_slot
  for depth, slot in order {
    invariant levels.size == depth and depths.size == order.size and by_slot.size == order.size
    invariant every done in 0..depth {
      levels[done] == unordered[order[done]] and depths[order[done]] == done
    }

    invariant every later in depth..order.size { by_slot[order[later]] == unordered[order[later]] }

    levels.push(replace(edit by_slot[slot], []))
    depths[slot] = depth
  }

  prove every slot, depth in depths { depth < order.size and order[depth] == slot }
  prove ordering.is_order(depths)
  spec unsorted = levels
  ordering.order_candidates(edit levels, limits)
  prove every slot, depth in depths {
    are_candidates(levels[depth], query, slot, state, stamps.value)
      and if is_whole { is_level(levels[depth], query, slot, state, stamps.value) }
  } by {
    prove are_candidates(unsorted[depth], query, slot, state, stamps.value)
  }

  plan = Plan {
    search: Search(Problem(levels, limits)),
    made_at: state.latest_revision,
    candidate_counts,
    depths,
    stamps,
    query: proof_only(query),
    state: proof_only(state),
    scout,
  }

  prove every picks: List<Pick> {
    if is_whole and query.accepts(picks, state) { plan.is_pending(picks) }
  } by {
    acceptable_sets_are_solutions(plan, picks)
  }

  plan
}

// Returns none if the server is shutting down.
pub fn make_plan(query: Query, state: State) -> Plan? {
  claim if result is some(plan) { plan.is_new(query) and identical(plan.state, state) }

  cores.compute(() => Plan(query, state))
}

fn limits_of(design: Design) -> List<Range> {
  design.tolerances.map(tolerance => Range { low: tolerance.low, high: tolerance.high })
}

// Returns each slot's candidates, and the part that each of their numbers stands for.
fn all_candidates(query: Query, state: State) -> (List<List<Candidate>>, Frozen<List<Stamp>>) {
  claim are_levels_for(result.0, query, state, result.1.value)
  claim every slot, level in result.0 { is_whole_level(level, query, slot, state, result.1.value) }

  var by_slot = List<List<Candidate>>(), numbers = Numbers {}
  for slot in 0..query.design.slots.size {
    invariant by_slot.size == slot
    invariant every done, level in by_slot {
      is_whole_level(level, query, done, state, numbers.stamps())
    }

    by_slot.push(candidates(query, slot, state, edit numbers))
  }

  (by_slot, Frozen.of(numbers.by_stamp.keys()))
}

fn candidates(query: Query, slot: Size, state: State, edit numbers: Numbers) -> List<Candidate> {
  proved require slot < query.design.slots.size
  claim is_whole_level(result, query, slot, state, numbers.stamps())
  claim (old numbers).stamps().is_prefix_of(numbers.stamps())

  var level = List<Candidate>()
  stock = state.stock_of_kind(query.design.slots[slot].kind)
  for done, (serial, part) in stock {
    invariant every each in level { is_candidate(each, query, slot, state, numbers.stamps()) }
    invariant every i in 0..done {
      pick = Pick { serial: stock[i].0, part: stock[i].1 }
      not query.suits(slot, pick) or has_candidate(level, pick, numbers.stamps())
    }

    effects = query.effects_in(slot, serial, part) else continue
    number = numbers.number_of(Stamp { serial, revision: part.revision })
    level.push(Candidate { part: number, effects })
  }

  level
}

// A part has the same number in every slot, which is how the search avoids using it twice.
type Numbers { by_stamp: Map<Stamp, Size> = Map() }
  claim every number, entry in @by_stamp.entry_list() { entry.value == number }

fn Numbers.number_of(edit self, stamp: Stamp) -> Size {
  claim @stamps().get(result) == stamp and (old self).stamps().is_prefix_of(@stamps())

  @by_stamp.get_or_insert(stamp, @by_stamp.size)
}

// Looks for the next set, and takes 1 from `steps_left` for each step. If those find nothing, the
// scout gets as many again. A set may be found twice, once by each.
pub fn Plan.resume(edit self, edit steps_left: Size) -> Outcome {
  // What it finds is an acceptable set of the plan's stock.
  claim if result is :found(stamps) {
    any picks: List<Pick> {
      @query.accepts(picks, @state) and drafts.stamps_of(picks) == stamps
    }
  }

  // It passes over no other set, and is exhausted only if none was left.
  claim every picks: List<Pick> {
    if (old self).is_pending(picks) {
      result is not :exhausted
        and (@is_pending(picks) or (result is :found(stamps) and stamps == drafts.stamps_of(picks)))
    }
  }

  claim if result is :exhausted { last Search.resume returned :exhausted }
  claim if result is :out_of_steps { steps_left == 0 }
  claim identical(@query, old @query) and identical(@state, old @state)

  loop {
    if edit @scout is some(scout) and scout.resume_alone(edit @scout_steps) is :found(stamps) {
      return :found(stamps)
    }

    if steps_left == 0 { return :out_of_steps }
    turn = steps_left
    outcome = @resume_alone(edit steps_left)
    if outcome is not :out_of_steps { return outcome }
    @scout_steps = turn
  }
}

fn Plan.resume_alone(edit self, edit steps_left: Size) -> Outcome {
  // What it finds is an acceptable set of the plan's stock.
  claim if result is :found(stamps) {
    any picks: List<Pick> {
      @query.accepts(picks, @state) and drafts.stamps_of(picks) == stamps
    }
  }

  // It passes over no other set, and is exhausted only if none was left.
  claim every picks: List<Pick> {
    if (old self).is_pending(picks) {
      result is not :exhausted
        and (@is_pending(picks) or (result is :found(stamps) and stamps == drafts.stamps_of(picks)))
    }
  }

  claim if result is :exhausted { last Search.resume returned :exhausted }
  claim if result is :out_of_steps { steps_left == 0 }
  claim identical(@query, old @query) and identical(@state, old @state)

  match @search.resume(edit steps_left) {
    :found(choice) => {
      stamps = @stamps_by_slot(choice)
      proof a_solution_is_a_set(self, choice, stamps)
      :found(stamps)
    }
    :out_of_steps => :out_of_steps
    :exhausted => :exhausted
  }
}

fn Plan.stamps_by_slot(self, choice: [Size]) -> List<Stamp> {
  proved require @search.problem.is_solution(choice)
  claim @names(choice, result)

  @depths.map(depth => @stamp_at(depth, choice[depth]))
}

// The parts that the search and its scout have chosen so far.
pub fn Plan.stamps_on_path(self) -> List<Stamp> {
  if @scout is some(scout) { @chosen_stamps() + scout.chosen_stamps() } else { @chosen_stamps() }
}

fn Plan.chosen_stamps(self) -> List<Stamp> {
  path = @search.path()
  List.filled_by(path.size, depth => @stamp_at(depth, path[depth]))
}

pub fn Plan.problem(self) -> read Problem { @search.problem }

pub fn Plan.serial_of(self, part: Size) -> Serial { @stamps.value[part].serial }

// Turns a part for each level into a stamp for each slot.
pub fn Plan.stamps_of(self, parts: [Size]) -> List<Stamp> {
  @depths.map(depth => @stamps.value[parts[depth]])
}

// Does the reverse for several sets, whose parts have to be in the plan.
pub fn Plan.parts_of(self, sets: [Draft]) -> List<List<Size>> {
  var numbers = Map<Revision, Size>()  // A revision names its part too.
  for part, stamp in @stamps.value { numbers[stamp.revision] = part }

  sets.map(draft => {
    var parts = List.filled(@depths.size, Size(0))
    for slot, depth in @depths {
      parts[depth] = numbers.get(draft.stamps[slot].revision) else panic("the part is in the plan")
    }

    parts
  })
}

// Adds each part that an acceptable set could have in this slot.
pub fn Plan.add_usable_parts(self, slot: Size, edit serials: Set<Serial>) {
  proved require slot < @query.design.slots.size
  claim every serial in old serials { serials.has(serial) }
  claim every picks: List<Pick> {
    if @is_new(@query) and @query.accepts(picks, @state) { serials.has(picks[slot].serial) }
  }

  for candidate in @search.problem.levels[@depths[slot]] {
    serials.add(@stamps.value[candidate.part].serial)
  }
}

fn Plan.stamp_at(self, depth: Size, position: Size) -> Stamp {
  @stamps.value[@search.problem.levels[depth][position].part]
}

// ## What the claims mean

// It's for this query, and every acceptable set of its stock is still to come.
pub spec fn Plan.is_new(self, query: Query) -> Bool {
  opaque
  identical(@query, query) and every picks: List<Pick> {
    if query.accepts(picks, @state) { @is_pending(picks) }
  }
}

// The search has yet to reach this set.
pub spec fn Plan.is_pending(self, picks: [Pick]) -> Bool {
  any choice: List<Size> { @search.is_pending(choice) and @stands_for(choice, picks) }
}

// The choice's candidates are these parts of the plan's stock.
spec fn Plan.stands_for(self, choice: [Size], picks: [Pick]) -> Bool {
  @names(choice, drafts.stamps_of(picks)) and @state.has_all(picks)
}

spec fn Plan.names(self, choice: [Size], stamps: [Stamp]) -> Bool {
  choice.size == @depths.size and stamps.size == @depths.size and every slot, depth in @depths {
    depth < choice.size and @stamp_of(depth, choice[depth]) == stamps[slot]
  }
}

spec fn Plan.stamp_of(self, depth: Int, position: Int) -> Stamp? {
  @stamps.value.get(@search.problem.part_at(depth, position))
}

spec fn are_levels_for(
  by_slot: [List<Candidate>],
  query: Query,
  state: State,
  stamps: [Stamp],
) -> Bool {
  by_slot.size == query.design.slots.size
    and are_distinct(stamps)
    and every slot, level in by_slot { are_candidates(level, query, slot, state, stamps) }
}

spec fn are_candidates(
  level: [Candidate],
  query: Query,
  slot: Int,
  state: State,
  stamps: [Stamp],
) -> Bool {
  every each in level { is_candidate(each, query, slot, state, stamps) }
}

// It has each part that an acceptable set puts in the slot.
spec fn is_level(
  level: [Candidate],
  query: Query,
  slot: Int,
  state: State,
  stamps: [Stamp],
) -> Bool {
  are_candidates(level, query, slot, state, stamps) and every picks: List<Pick> {
    if query.accepts(picks, state) and 0 <= slot < picks.size {
      has_candidate(level, picks[slot], stamps)
    }
  }
}

// It has just the parts that suit the slot, as it does before it's narrowed.
spec fn is_whole_level(
  level: [Candidate],
  query: Query,
  slot: Int,
  state: State,
  stamps: [Stamp],
) -> Bool {
  are_candidates(level, query, slot, state, stamps) and every pick: Pick {
    if state.has_in_stock(pick) and query.suits(slot, pick) { has_candidate(level, pick, stamps) }
  }
}

// It stands for a part in stock that suits the slot, and has that part's effects there.
spec fn is_candidate(
  candidate: Candidate,
  query: Query,
  slot: Int,
  state: State,
  stamps: [Stamp],
) -> Bool {
  stamps.get(candidate.part) is some(stamp)
    and state.pick_for(stamp) is some(pick)
    and query.suits(slot, pick)
    and query.are_effects(candidate.effects, slot, pick.part)
}

spec fn has_candidate(level: [Candidate], pick: Pick, stamps: [Stamp]) -> Bool {
  any candidate in level { stamps.get(candidate.part) == pick.stamp() }
}

spec fn are_distinct(stamps: [Stamp]) -> Bool {
  every number, stamp in stamps {
    every earlier in 0..number { stamps[earlier] != stamp }
  }
}

spec fn Numbers.stamps(self) -> [Stamp] { @by_stamp.entry_list().map(entry => entry.key) }
