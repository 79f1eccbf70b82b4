// Finds out before a search whether there are too few parts to fill its levels. The search would
// notice that only on reaching those levels, and again for every choice at the levels before them.
import ./problem { Problem }

pub fn is_short(problem: Problem) -> Bool {
  // **Shortage.** A problem is given up only if it has no solution.
  claim if result {
    every choice: List<Size> { not problem.is_solution(choice) }
  }

  options = List.filled_by(problem.levels.size, depth => problem.usable_parts(depth))
  scarce = find_scarce_parts(options) else return false

  // Each of these levels needs one of the scarce parts to itself.
  depths = List.filled_by(options.size, depth => Size(depth))
  rivals = depths.filter(depth => options[depth].all(part => scarce.has(part)))
  prove every choice: List<Size> {
    if problem.is_solution(choice) { rivals.size <= scarce.size }
  } by {
    each_takes_a_part(problem, choice, rivals, scarce)
  }

  rivals.size > scarce.size
}

// Tries to give each level one of its options to itself, which is a bipartite matching. If it
// can't, it returns some parts that are the only options of more levels than they can fill.
fn find_scarce_parts(options: [List<Size>]) -> List<Size>? {
  var holders = Map<Size, Size>()
  for depth in 0..options.size {
    var tried = Set<Size>()
    if not give_part(depth, options, edit holders, edit tried) { return tried.keys() }
  }

  none
}

// Gives a level a part that's free, or whose holder can be given another.
// allow(may-not-terminate): each nested call is for the holder of another part, and a level holds one.
fn give_part(
  depth: Size,
  options: [List<Size>],
  edit holders: Map<Size, Size>,
  edit tried: Set<Size>,
) -> Bool {
  for part in options[depth] {
    if not tried.add(part) { continue }
    if holders.get(part) is some(holder)
        and not give_part(holder, options, edit holders, edit tried) {
      continue
    }

    holders[part] = depth
    return true
  }

  false
}

// Different levels take different parts.
proof fn each_takes_a_part(problem: Problem, choice: [Size], depths: [Size], parts: [Size]) {
  require problem.is_choice(choice), depths.all_distinct(depth => depth)
  require every depth in depths {
    depth < choice.size and parts.has(problem.part_at(depth, choice[depth]))
  }

  claim depths.size <= parts.size

  spec taken = depths.map(depth => problem.part_at(depth, choice.get(depth) else 0))
  spec keys = parts.map(part => Int(part))
  pigeonhole(taken, part => part, keys)
}
