// Looks for as large a lot as it can, while other sessions go on changing the stock.
import cores
import ./ceilings
import ./drafts { Pick }
import ./lots { Lot, Packing }
import ./pairing
import ./parts { Stamp }
import ./plan { Plan, make_plan }
import ./queries { Query }
import ./set_search { Outcome, SetSearch }
import ./state { State, database, is_latest }
import ./trading
import ./work {
  Budget, Work, max_parts_to_catch_up, max_restarts, plain_next_steps, steps_per_turn,
  steps_to_plan_a_part,
}

// It works on the stock as it was at one moment. If that has cost it a set, or a part has come that
// might make another, it starts over with the sets that are still good.
pub fn find_lot(query: Query, count: Size, allowed: Budget) -> Lot {
  // The lot is for this request, and is what could be said of the stock as the store last gave it.
  claim last Packing.lot returned lot and identical(lot, result)
  claim result.drafts.size <= count and lots.share_no_part(result.drafts)
  claim before Packing.lot(packing, now) {
    identical(packing.query, query) and packing.count == count and is_latest(now)
  }

  var packing = Packing(query, database.state(), count), budget = allowed, restarts = 0
  loop {
    pack(edit packing, edit budget)
    now = database.state()
    lot = packing.lot(now)
    if lot.verdict is not :limit or restarts == max_restarts or budget.main.left == 0 { return lot }
    if lot.drafts.size == packing.drafts.size and not packing.has_unseen_parts(now) { return lot }

    restarts += 1
    packing = Packing(query, now, count)
    budget.main.spend(plan_cost(packing.query, packing.state.value))
    for draft in lot.drafts {
      packing.add(draft.stamps)
      budget.main.give_turn()
    }
  }
}

// The stages of a lot, and what each may spend. They do nothing once the packing is finished.
fn pack(edit packing: Packing, edit budget: Budget) {
  claim packing.is_like(old packing)

  // 1. Make a plan, and count its parts for a ceiling. Like a SEARCH, this spends nothing.
  var planned = plan_with_ceiling(edit packing)
  if edit planned is some(plan) {
    // 2. Find one set, or that there's none. This may spend as much as a plain NEXT.
    add_first_set(edit packing, edit plan, edit budget.main)

    // 3. Make as many sets as it can. Pairing may spend all that's left, and trading all but
    // a reserve for stage 4.
    if packing.query.design.slots is [one, other] and one.kind != other.kind {
      pack_pairs(edit packing, plan.whole, edit budget.main)
    } else {
      pack_by_trading(edit packing, plan.whole, edit budget.main)
    }
  }

  planned = none  // This leaves memory for the plans that the later stages make.

  // 4. Add sets from the parts that are left over. Each may cost a plan and a plain NEXT.
  fill(edit packing, edit budget.main)
  if not can_catch_up(packing) { return }

  // 5. Where tolerances are tight, trading can do far worse than a plain NEXT and a COMMIT in turn.
  // So make the very lot that those would, from no sets, and with a budget of its own.
  var one_at_a_time = copy packing
  one_at_a_time.clear()
  fill(edit one_at_a_time, edit budget.catch_up)

  // 6. Stage 4 may have run out of work, so finish it with what 5 has left. Keep the larger lot.
  fill(edit packing, edit budget.catch_up)
  if one_at_a_time.drafts.size > packing.drafts.size { packing = one_at_a_time }
}

// ## The stages

// Returns none if the server is shutting down.
fn plan_with_ceiling(edit packing: Packing) -> Plan? {
  claim packing.is_like(old packing)
  claim if result is some(plan) { is_new_for(plan, packing) }

  plan = try make_plan(packing.query, packing.state.value)
  packing.lower_ceiling(try count_parts(plan.whole, packing.query))
  plan
}

// Returns none if the server is shutting down.
fn count_parts(search: SetSearch, query: Query) -> Size? {
  proved require identical(search.query, query)
  claim if search.is_new(query) and result is some(most) {
    lots.is_ceiling(most, query, search.state)
  }

  cores.compute(() => ceilings.by_counting(search, query))
}

fn add_first_set(edit packing: Packing, edit plan: Plan, edit work: Work) {
  proved require is_new_for(plan, packing)
  claim packing.is_like(old packing)

  if packing.is_finished() or not packing.drafts.is_empty() { return }
  match search_in_turns(edit plan, plain_next_steps, edit work) {
    :found(stamps) => packing.add(stamps)
    :exhausted => {
      proof ceilings.by_no_set(packing.query, packing.state.value)
      packing.lower_ceiling(0)
    }
    :out_of_steps => {}
  }
}

fn pack_pairs(edit packing: Packing, search: SetSearch, edit work: Work) {
  claim packing.is_like(old packing)

  if packing.is_finished() { return }
  found = pairing.pair_up(search.problem(), packing.goal(), edit work)
  adopt_if_larger(edit packing, search, found.pairs, edit work)
  if packing.is_finished() { return }

  // The cover is only believed once a search has found that there's no set without it.
  cover = Set.of((found.cover else return).map(part => search.serial_of(part)))
  rest = (copy packing.state.value).without(cover)
  if plan_and_search(packing.query, rest, work.left, edit work) is :exhausted {
    proof ceilings.by_cover(cover, packing.query, packing.state.value)
    packing.lower_ceiling(cover.size)
  }
}

fn pack_by_trading(edit packing: Packing, search: SetSearch, edit work: Work) {
  claim packing.is_like(old packing)

  if packing.is_finished() { return }
  start = search.parts_of(packing.drafts)
  reserve = reserve_for_fill(packing, work)
  sets = trading.trade(search.problem(), start, packing.goal(), reserve, edit work)
  adopt_if_larger(edit packing, search, sets, edit work)
}

// Each set has a part for each of the search's levels.
fn adopt_if_larger(edit packing: Packing, search: SetSearch, sets: [List<Size>], edit work: Work) {
  claim packing.is_like(old packing)

  if sets.size <= packing.drafts.size { return }
  packing.clear()
  for parts in sets {
    packing.add(search.stamps_of(parts))
    work.give_turn()
  }
}

// Adds one set at a time, for as long as a plain NEXT would find one among the parts left over.
fn fill(edit packing: Packing, edit work: Work) {
  claim packing.is_like(old packing)

  if packing.is_finished() or work.left == 0 { return }
  var rest = copy packing.state.value
  for draft in packing.drafts {
    rest = without_set(rest, draft.stamps)
    work.give_turn()
  }

  while not packing.is_finished() {
    :found(stamps) = plan_and_search(packing.query, rest, plain_next_steps, edit work) else return
    packing.add(stamps)
    rest = without_set(rest, stamps)
  }
}

fn without_set(take state: State, stamps: [Stamp]) -> State {
  state.without(Set.of(stamps.map(stamp => stamp.serial)))
}

// ## What they cost

// Trading leaves enough work for `fill` to finish, unless that could take over half of the limit. A
// plain LOT can afford it with 16 slots and 100 parts of a kind. One search more makes up for the
// last swap's overrun.
fn reserve_for_fill(packing: Packing, work: Work) -> Size {
  needed = (packing.goal() - packing.drafts.size + 1)
    * (plan_cost(packing.query, packing.state.value) + plain_next_steps)
  if needed <= work.limit / 2 { needed } else { 0 }
}

fn can_catch_up(packing: Packing) -> Bool {
  not packing.is_finished()
    and not packing.drafts.is_empty()
    and plan_size(packing.query, packing.state.value) <= max_parts_to_catch_up
}

fn plan_cost(query: Query, state: State) -> Size { steps_to_plan_a_part * plan_size(query, state) }

// A part counts once for each slot of its kind.
fn plan_size(query: Query, state: State) -> Size {
  query.design.slots.sum(slot => state.count_of_kind(slot.kind))
}

// ## Searching for one set

// Looks for a set just as a new SEARCH and a NEXT would, and pays for the plan.
fn plan_and_search(query: Query, state: State, step_limit: Size, edit work: Work) -> Outcome {
  claim if result is :exhausted {
    every picks: List<Pick> { not query.accepts(picks, state) }
  }

  cost = plan_cost(query, state)
  if work.left < cost { return :out_of_steps }
  var plan = make_plan(query, state) else return :out_of_steps
  work.spend(cost)
  search_in_turns(edit plan, step_limit, edit work)
}

// Runs a search a turn at a time, as NEXT does.
fn search_in_turns(edit plan: Plan, step_limit: Size, edit work: Work) -> Outcome {
  claim if result is :exhausted {
    every picks: List<Pick> { not (old plan).whole.is_pending(picks) }
  }

  var steps_left = step_limit
  while steps_left > 0 and work.left > 0 {
    // No turn so far has passed over a set.
    invariant every picks: List<Pick> {
      if (old plan).whole.is_pending(picks) { plan.whole.is_pending(picks) }
    }

    turn: Size = min(min(steps_left, work.left), steps_per_turn)
    var unused = turn
    outcome = plan.resume(edit unused)
    steps_left -= turn
    work.spend(turn - unused)
    if outcome is not :out_of_steps { return outcome }
  }

  :out_of_steps
}

// ## What the claims mean

spec fn is_new_for(plan: Plan, packing: Packing) -> Bool {
  plan.whole.is_new(packing.query) and identical(plan.whole.state, packing.state.value)
}
