// Looks for as large a lot as it can, while other sessions go on changing the stock.
import cores
import ./lots { Lot, Packing }
import ./names { Serial }
import ./parts { Stamp }
import ./plan { Plan }
import ./protocol { plain_next_steps }
import ./queries { Query }
import ./state { State, database }
import ./work { Work, tries_per_turn }

// What a plan costs for each part that it looks at for each slot, in the largest design.
const tries_to_plan_a_part = 600

pub fn find_lot(query: Query, count: Size, step_limit: Size) -> Lot {
  var work = Work(step_limit), packing = Packing(query, database.state(), count)
  fill(edit packing, edit work)
  packing.lot(database.state())
}

// Adds one set at a time, for as long as a plain NEXT would find one among the parts left over.
fn fill(edit packing: Packing, edit work: Work) {
  claim packing.is_like(old packing)

  while not packing.is_finished() {
    packing.add(
      search_without(edit packing, copy packing.used, plain_next_steps, edit work) else break
    )
  }
}

// Looks for a set just as a new search would if these parts had gone.
fn search_without(
  edit packing: Packing,
  serials: Set<Serial>,
  try_limit: Size,
  edit work: Work,
) -> List<Stamp>? {
  claim packing.is_like(old packing)

  cost = plan_cost(packing)
  if work.left < cost { return none }
  var plan = try cores.compute(() => Plan(packing.query, packing.state.without(serials)))
  work.spend(cost)
  match first_outcome(edit plan, try_limit, edit work) {
    :found(stamps) => return stamps
    :exhausted => if serials.is_empty() { packing.lower_ceiling(0) }
    :out_of_steps => {}
  }

  none
}

fn plan_cost(packing: Packing) -> Size {
  tries_to_plan_a_part
    * packing.query.design.slots.sum(slot => packing.state.count_of_kind(slot.kind))
}

fn first_outcome(edit plan: Plan, try_limit: Size, edit work: Work) -> plan.Outcome {
  var tries_left = try_limit
  while tries_left > 0 and work.left > 0 {
    turn: Size = min(min(tries_left, work.left), tries_per_turn)
    var unused = turn
    outcome = plan.resume(edit unused)
    tries_left -= turn
    work.spend(turn - unused)
    if outcome is not :out_of_steps { return outcome }
  }

  :out_of_steps
}
