// One session's search. It follows a plan that was made from the stock at one moment, while other
// sessions go on changing that stock.
import ./drafts { Draft, Pick }
import ./parts { Revision, Stamp }
import ./plan { Plan }
import ./queries { Query }
import ./rejection { Rejection }
import ./search { Search }
import ./state { State }

const max_offers = 100_000

pub type Answer =
  | offer(Draft)
  | out_of_steps  // There may be more sets.
  | none_exists   // The stock has no acceptable set.
  | all_offered   // The stock has no acceptable set besides those that were offered.
  | outdated      // The stock has changed, and the search needs a new plan.

pub type Finder {
  pub readonly query: Query,
  plan: Plan,

  // These are kept so that a new plan doesn't offer them again. A revision names its part too.
  offered: Set<List<Revision>> = Set(),
}

pub fn Finder.new(take query: Query, take plan: Plan) -> Finder { Finder { query, plan } }

pub fn Finder.start_over(edit self, take plan: Plan) { @plan = plan }

pub fn Finder.next(edit self, state: State, edit steps_left: Size) -> Answer {
  // **Offers.** An offer is an acceptable set of parts in stock, as they're measured now.
  claim if succeeds and result is :offer(draft) { @query.may_offer(draft, state) }
  claim identical(@query, old @query)

  // It says that no set is left only if the search was exhausted, and not if it ran out of steps.
  claim if succeeds and result is :none_exists | :all_offered {
    last Search.resume returned :exhausted
  }

  if @offered.size == max_offers { fail Rejection(:too_many, "sets") }

  // The search could go on without a part that has gone, but its later slots were ordered to cancel
  // that very part, and it would seldom find another set in time.
  if @plan.stamps_on_path().any(stamp => state.part_if_unchanged(stamp) is none) {
    return :outdated
  }

  loop {
    match @plan.resume(edit steps_left) {
      :found(choice) => {
        stamps = @plan.stamps_by_slot(choice)
        revisions = stamps.map(stamp => stamp.revision)
        if @offered.has(revisions) { continue }

        picks = current_picks(state, stamps) else return :outdated
        draft = Draft.of(@query.design_name, @query.design, @query.pinned, picks)
          else panic("the search finds only acceptable sets")
        @offered.add(revisions)
        return :offer(draft)
      }
      :out_of_steps => return :out_of_steps
      :exhausted => {
        if @has_unseen_parts(state) { return :outdated }
        return if @offered.is_empty() { :none_exists } else { :all_offered }
      }
    }
  }
}

// Returns none if a part has left the stock or been remeasured.
fn current_picks(state: State, stamps: [Stamp]) -> List<Pick>? {
  claim if result is some(picks) { state.has_all(picks) }

  var picks = List<Pick>()
  for stamp in stamps {
    picks.push(Pick { serial: stamp.serial, part: try state.part_if_unchanged(stamp) })
  }

  picks
}

// Returns whether a part that could go in a slot has been measured since the plan was made.
fn Finder.has_unseen_parts(self, state: State) -> Bool {
  for row in state.measured_after(@plan.made_at) {
    for slot in 0..@query.design.slots.size {
      if @query.effects_in(slot, row.key(), row.value()) is not none { return true }
    }
  }

  false
}
