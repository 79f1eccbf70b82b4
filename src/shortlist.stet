// The parts that a search will try in each slot, as numbers and effects.
part proofs/shortlist

import ./designs { Design, Term }
import ./drafts { Pick }
import ./narrowing
import ./ordering
import ./parts { Stamp }
import ./placing
import ./problem { Candidate, Range, is_selection }
import ./queries { Query }
import ./state { State }

pub type Shortlist {
  pub readonly by_slot: List<List<Candidate>>,
  pub readonly limits: List<Range>,
  pub readonly order: List<Size>,  // the slots in the order to fill them, chosen before narrowing
  pub readonly stamps: Frozen<List<Stamp>>,  // the part that each Candidate's number stands for
  pub readonly query: ProofOnly<Query>,
  pub readonly state: ProofOnly<State>,
}
  claim @by_slot.size == @query.design.slots.size and @limits == limits_of(@query.design)
  claim @order.size == @by_slot.size and ordering.is_order(@order)
  claim are_distinct(@stamps.value)
  claim every slot, level in @by_slot {
    has_only_suitable_parts(level, @query, slot, @state, @stamps.value)
  }

// It has every part in stock that suits each slot.
pub fn Shortlist.new(query: Query, state: State) -> Shortlist {
  claim result.is_for(query, state) and result.is_complete()
  claim every slot, level in result.by_slot {
    has_every_suitable_part(level, query, slot, state, result.stamps.value)
  }

  var by_slot = List<List<Candidate>>(), numbers = Numbers {}
  for slot in 0..query.design.slots.size {
    invariant by_slot.size == slot
    invariant every done, level in by_slot {
      has_only_suitable_parts(level, query, done, state, numbers.stamps())
        and has_every_suitable_part(level, query, done, state, numbers.stamps())
    }

    by_slot.push(level_for(query, slot, state, edit numbers))
  }

  limits = limits_of(query.design)
  order = ordering.order_slots(by_slot, limits)
  stamps = Frozen.of(numbers.by_stamp.keys())
  Shortlist { by_slot, limits, order, stamps, query: proof_only(query), state: proof_only(state) }
}

pub fn limits_of(design: Design) -> List<Range> {
  design.tolerances.map(tolerance => Range { low: tolerance.low, high: tolerance.high })
}

fn level_for(query: Query, slot: Size, state: State, edit numbers: Numbers) -> List<Candidate> {
  proved require slot < query.design.slots.size
  claim has_only_suitable_parts(result, query, slot, state, numbers.stamps())
  claim has_every_suitable_part(result, query, slot, state, numbers.stamps())
  claim (old numbers).stamps().is_prefix_of(numbers.stamps())

  var level = List<Candidate>()
  stock = state.stock_of_kind(query.design.slots[slot].kind)
  for done, (serial, part) in stock {
    invariant every i in 0..done {
      pick = Pick { serial: stock[i].0, part: stock[i].1 }
      not query.suits(slot, pick) or has_candidate(level, pick, numbers.stamps())
    }

    effects = query.effects_in(slot, serial, part) else continue
    number = numbers.number_of(Stamp { serial, revision: part.revision })
    level.push(Candidate { part: number, effects })
  }

  level
}

// A part has the same number in every slot, which is how the search avoids using it twice.
type Numbers { by_stamp: Map<Stamp, Size> = Map() }
  claim every number, entry in @by_stamp.entry_list() { entry.value == number }

fn Numbers.number_of(edit self, stamp: Stamp) -> Size {
  claim @stamps().get(result) == stamp and (old self).stamps().is_prefix_of(@stamps())

  @by_stamp.get_or_insert(stamp, @by_stamp.size)
}

// Returns a shortlist without these parts. Each slot has an equal share of `room`, and only that
// many of its first candidates are looked at.
pub fn Shortlist.sample(self, left_out: Set<Size>, room: Size) -> Shortlist {
  claim result.is_for(@query, @state)

  by_slot = @by_slot.map(level => sample_of(level, left_out, room / @by_slot.size))
  order = ordering.order_slots(by_slot, @limits)
  Shortlist { by_slot, limits: @limits, order, stamps: @stamps, query: @query, state: @state }
}

fn sample_of(level: [Candidate], left_out: Set<Size>, most: Size) -> List<Candidate> {
  claim every candidate in result { level.has(candidate) }

  level.first_items(most).filter(candidate => not left_out.has(candidate.part))
}

// Drops the candidates that plainly can't be in an acceptable set.
pub fn Shortlist.narrow(edit self) {
  claim @keeps_sets_of(old self)

  narrowing.narrow(edit @by_slot, @limits)
  proof narrowing_loses_no_set(@by_slot, old self)
}

// Drops those of these strays that have no place in any acceptable set, as far as it can soon tell.
pub fn Shortlist.drop_unplaceable(edit self, strays: [Size]) {
  claim @keeps_sets_of(old self)

  placing.drop_unplaceable(edit @by_slot, @limits, strays)
  proof narrowing_loses_no_set(@by_slot, old self)
}

// Returns each slot's candidates, in the order to fill the slots.
pub fn Shortlist.into_levels(take self) -> List<List<Candidate>> {
  claim result.size == (old @order).size
  claim every depth, slot in old @order { result[depth] == (old @by_slot)[slot] }

  order = take @order
  var left = take @by_slot, levels = List<List<Candidate>>()
  spec unordered = left
  for depth, slot in order {
    invariant every later in depth..order.size { left[order[later]] == unordered[order[later]] }

    levels.push(replace(edit left[slot], []))
  }

  levels
}

// ## What the claims mean

pub spec fn Shortlist.is_for(self, query: Query, state: State) -> Bool {
  identical(@query, query) and identical(@state, state)
}

// Every acceptable set can be made from its candidates.
pub spec fn Shortlist.is_complete(self) -> Bool {
  every slot, level in @by_slot {
    has_every_needed_part(level, @query, slot, @state, @stamps.value)
  }
}

pub spec fn Shortlist.keeps_sets_of(self, before: Shortlist) -> Bool {
  @is_for(before.query, before.state) and if before.is_complete() { @is_complete() }
}

// A part is *suitable* if it's in stock and can go in the slot, whatever is in the others.
pub spec fn has_only_suitable_parts(
  level: [Candidate],
  query: Query,
  slot: Int,
  state: State,
  stamps: [Stamp],
) -> Bool {
  every each in level { is_candidate(each, query, slot, state, stamps) }
}

spec fn has_every_suitable_part(
  level: [Candidate],
  query: Query,
  slot: Int,
  state: State,
  stamps: [Stamp],
) -> Bool {
  every pick: Pick {
    if state.has_in_stock(pick) and query.suits(slot, pick) { has_candidate(level, pick, stamps) }
  }
}

// A part is *needed* if some acceptable set has it in the slot.
pub spec fn has_every_needed_part(
  level: [Candidate],
  query: Query,
  slot: Int,
  state: State,
  stamps: [Stamp],
) -> Bool {
  every picks: List<Pick> {
    if query.accepts(picks, state) and 0 <= slot < picks.size {
      has_candidate(level, picks[slot], stamps)
    }
  }
}

// It stands for a part in stock that suits the slot, and has that part's effects there.
spec fn is_candidate(
  candidate: Candidate,
  query: Query,
  slot: Int,
  state: State,
  stamps: [Stamp],
) -> Bool {
  stamps.get(candidate.part) is some(stamp)
    and state.pick_for(stamp) is some(pick)
    and query.suits(slot, pick)
    and query.are_effects(candidate.effects, slot, pick.part)
}

pub spec fn has_candidate(level: [Candidate], pick: Pick, stamps: [Stamp]) -> Bool {
  any candidate in level { stamps.get(candidate.part) == pick.stamp() }
}

pub spec fn are_distinct(stamps: [Stamp]) -> Bool {
  every number, stamp in stamps {
    every earlier in 0..number { stamps[earlier] != stamp }
  }
}

spec fn Numbers.stamps(self) -> [Stamp] { @by_stamp.entry_list().map(entry => entry.key) }
