// One session's search. It follows a plan that was made from the stock at one moment, while other
// sessions go on changing that stock.
import ./drafts { Draft, Pick }
import ./parts { Revision }
import ./plan { Plan }
import ./queries { Query }
import ./rejection { Rejection }
import ./search { Search }
import ./state { State }

const max_offers = 100_000

pub type Answer =
  | offer(Draft)
  | out_of_steps  // There may be more sets.
  | none_exists   // The stock has no acceptable set.
  | all_offered   // The stock has no acceptable set besides those that were offered.
  | outdated      // The stock has changed, and the search needs a new plan.

pub type Finder {
  pub readonly query: Query,
  plan: Plan,

  // These are kept so that a new plan doesn't offer them again. A revision names its part too.
  offered: Set<List<Revision>> = Set(),

  // The plan found a set with a part that had gone. That set wasn't offered, so the plan's end
  // would prove nothing.
  is_outdated: Bool = false,
}
  claim identical(@plan.whole.query, @query)
  // Each acceptable set of the plan's stock has been offered, or is still to come.
  claim @is_outdated or every picks: List<Pick> {
    if @query.accepts(picks, @plan.whole.state) {
      @has_offered(picks) or @plan.whole.is_pending(picks)
    }
  }

pub fn Finder.new(take query: Query, take plan: Plan) -> Finder {
  proved require plan.whole.is_new(query)
  claim identical(result.query, old query) and result.offered.is_empty()
  claim identical(result.plan.whole.state, old plan.whole.state)

  Finder { query, plan }
}

pub fn Finder.start_over(edit self, take plan: Plan) {
  proved require plan.whole.is_new(@query)
  claim identical(@query, old @query) and @offered == old @offered
  claim identical(@plan.whole.state, old plan.whole.state)

  @plan = plan
  @is_outdated = false
}

pub fn Finder.next(edit self, state: State, edit steps_left: Size) -> Answer {
  // **Offers.** An offer is an acceptable set of parts in stock, as they're measured now.
  claim if succeeds and result is :offer(draft) { @query.may_offer(draft, state) }
  claim identical(@query, old @query) and identical(@plan.whole.state, old @plan.whole.state)

  // **No repeats.** An offer hadn't been made before, and only offers are recorded as made.
  claim every picks: List<Pick> {
    if succeeds and result is :offer(draft) and revisions_of(picks) == revisions_of(draft.picks) {
      @has_offered(picks) and not (old self).has_offered(picks)
    } else {
      @has_offered(picks) == (old self).has_offered(picks)
    }
  }

  // **The end.** These are true of the stock as it is now, and not just as it was for the plan.
  claim every picks: List<Pick> {
    if succeeds and (old self).has_planned_before(state) and @query.accepts(picks, state) {
      result is not :none_exists and (result is not :all_offered or @has_offered(picks))
    }
  }

  // It says that no set is left only if the search was exhausted, and not if it ran out of steps.
  claim if succeeds and result is :none_exists | :all_offered {
    last Search.resume returned :exhausted
  }

  claim if succeeds and result is :out_of_steps { steps_left == 0 }
  claim fails == (old @offered.size == 100_000)

  if @offered.size == max_offers { fail Rejection(:too_many, "sets") }

  if @is_outdated { return :outdated }

  // The search could go on without a part that has gone, but its later slots were ordered to cancel
  // that very part, and it would seldom find another set in time.
  if @plan.stamps_on_path().any(stamp => state.part_if_unchanged(stamp) is none) {
    return :outdated
  }

  loop {
    match @plan.resume(edit steps_left) {
      :found(stamps) => {
        revisions = stamps.map(stamp => stamp.revision)
        if @offered.has(revisions) { continue }

        picks = state.picks_if_unchanged(stamps) else {
          @is_outdated = true
          return :outdated
        }

        draft = Draft.of(@query.design_name, @query.design, @query.pinned, picks)
          else panic("the search finds only acceptable sets")
        @offered.add(revisions)
        return :offer(draft)
      }
      :out_of_steps => return :out_of_steps
      :exhausted => {
        if @query.has_parts_after(state, @plan.made_at) { return :outdated }
        return if @offered.is_empty() { :none_exists } else { :all_offered }
      }
    }
  }
}

// ## What the claims mean

spec fn Finder.has_offered(self, picks: [Pick]) -> Bool {
  any revisions in @offered { revisions == revisions_of(picks) }
}

spec fn revisions_of(picks: [Pick]) -> [Revision] { picks.map(pick => pick.part.revision) }

// The store only ever moves on, so this is true of any State that's read from it.
spec fn Finder.has_planned_before(self, state: State) -> Bool { state.follows(@plan.whole.state) }
