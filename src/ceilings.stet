// Reasons to be certain that the stock has no lot above some size.
import ./lots { is_ceiling }
import ./names { Serial }
import ./plan { Plan }
import ./queries { Query }

// A lot needs a part of its own for each slot of each set. This counts the parts that could fill
// each slot, and those that could fill all the slots of each kind.
pub fn by_counting(plan: Plan, query: Query) -> Size {
  proved require identical(plan.query, query)
  claim is_ceiling(result, query, plan.state)

  slots = query.design.slots
  var most = for_slots(plan, [0])
  for slot, each in slots {
    most = min(most, for_slots(plan, [slot]))
    alike = List.filled_by(slots.size, i => Size(i)).filter(i => slots[i].kind == each.kind)
    if alike.size > 1 and alike[0] == slot { most = min(most, for_slots(plan, alike)) }
  }

  most
}

fn for_slots(plan: Plan, slots: [Size]) -> Size {
  proved require slots.size > 0 and slots.all_distinct(slot => slot)
  proved require every slot in slots { slot < plan.query.design.slots.size }
  claim is_ceiling(result, plan.query, plan.state)

  var usable = Set<Serial>()
  for slot in slots { plan.add_usable_parts(slot, edit usable) }

  usable.size / slots.size
}
