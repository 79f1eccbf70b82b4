// Keeps a different part for each level, which is a bipartite matching. A level may take another's
// part only if the others can still have one each. Without that, a search would notice that it had
// used up a level's parts only on reaching that level, and again for every choice in between.
import ./problem { Candidate, is_selection }

pub type Matching {
  parts: List<Size?>,    // the part that each level holds
  holders: List<Size?>,  // the level that holds each part
}
  claim every part, holder in @holders {
    if holder is some(depth) { depth < @parts.size and @parts[depth] == part }
  }

// Returns none if there are too few parts to fill the levels.
pub fn Matching.of(levels: [List<Candidate>]) -> Matching? {
  // **Shortage.** It gives up only if the levels can't each have a part of their own.
  claim if result is none {
    every chosen: List<Candidate> { not is_selection(chosen, levels) }
  }

  var holders = List<Size?>()
  for level in levels {
    for candidate in level { holders.grow_to(candidate.part + 1, none) }
  }

  var matching = Matching { parts: List.filled(levels.size, none), holders }
  for depth in 0..levels.size { _ = try matching.give_first(levels, depth, 0) }

  matching
}

// Gives a level the first of its candidates that it can have, and returns that one's position.
pub fn Matching.give_first(
  edit self,
  levels: [List<Candidate>],
  depth: Size,
  settled: Size,
) -> Size? {
  proved require settled <= depth < levels.size
  claim if result is none {
    every chosen: List<Candidate> { not (old self).begins(chosen, levels, settled) }
  }

  for position, candidate in levels[depth] {
    invariant every chosen: List<Candidate> {
      if @begins(chosen, levels, settled) { not levels[depth][..position].has(chosen[depth]) }
    }

    if @give(levels, depth, candidate.part, settled) { return position }
  }

  none
}

// Gives a level this part, unless that would leave the others too few. The first `settled` levels
// keep the parts that they hold, and the rest may be moved to others.
pub fn Matching.give(
  edit self,
  levels: [List<Candidate>],
  depth: Size,
  part: Size,
  settled: Size,
) -> Bool {
  proved require settled <= depth < levels.size
  claim if result { @holds(depth, part) } else { identical(self, old self) }
  claim every each in 0..settled { @is_unmoved(each, old self) }

  // **Refusing.** A part is refused only if no selection has it after the settled ones.
  claim result or every chosen: List<Candidate> {
    if @begins(chosen, levels, settled) { chosen.get(depth)?.part != part }
  }

  if @holders[part] is some(holder) and holder != depth {
    prove @holds(holder, part)
    if holder < settled { return false }

    var is_stuck = List.filled_by(levels.size, each => each < settled)
    if not @move(levels, holder, depth, edit is_stuck) {
      prove every chosen: List<Candidate> {
        if @begins(chosen, levels, settled) { chosen.get(depth)?.part != part }
      } by {
        stuck_levels_need_their_parts(self, levels, is_stuck, settled, chosen, depth)
      }

      return false
    }
  }

  @hold(depth, part)
  true
}

// Moves a level to another part: one that's free, that `taker` is giving up, or whose holder can be
// moved in turn. A level counts as stuck once it has been tried.
// allow(may-not-terminate): each nested call marks one more level as stuck.
fn Matching.move(
  edit self,
  levels: [List<Candidate>],
  depth: Size,
  taker: Size,
  edit is_stuck: [Bool],
) -> Bool {
  proved require depth != taker and is_stuck.get(depth) != true and is_stuck.get(taker) != true
  claim is_stuck.size == old is_stuck.size
  claim every each, was_stuck in old is_stuck {
    if was_stuck { is_stuck[each] and @is_unmoved(each, old self) }
  }

  claim result
    or (identical(self, old self) and is_stuck.get(depth) == true and is_stuck.get(taker) != true)
  claim result or every each, was_stuck in old is_stuck {
    if is_stuck[each] and not was_stuck {
      each < levels.size and @are_stuck(levels[each], is_stuck)
    }
  }

  is_stuck[depth] = true

  // Looking for a free part first keeps this quick, since there usually is one.
  for candidate in levels[depth] {
    if @holders[candidate.part] is some(holder) and holder != taker { continue }
    @hold(depth, candidate.part)
    return true
  }

  for candidate in levels[depth] {
    invariant identical(self, old self) and is_stuck[depth] and is_stuck.get(taker) != true
    invariant every each, was_stuck in old is_stuck {
      if was_stuck {
        is_stuck[each]
      } else if is_stuck[each] and each != depth {
        each < levels.size and @are_stuck(levels[each], is_stuck)
      }
    }

    if @holders[candidate.part] is some(holder)
        and not is_stuck[holder]
        and @move(levels, holder, taker, edit is_stuck) {
      @hold(depth, candidate.part)
      return true
    }
  }

  false
}

fn Matching.hold(edit self, depth: Size, part: Size) {
  if @parts[depth] is some(held) and @holders[held] == depth { @holders[held] = none }
  @parts[depth] = part
  @holders[part] = depth
}

// ## What the claims mean

pub spec fn Matching.holds(self, depth: Int, part: Int) -> Bool { @holder_of(part) == depth }

// It's a selection, and has the parts that the first `settled` levels hold.
pub spec fn Matching.begins(
  self,
  chosen: [Candidate],
  levels: [List<Candidate>],
  settled: Int,
) -> Bool {
  is_selection(chosen, levels)
    and settled <= chosen.size
    and every depth in 0..settled { @holds(depth, chosen[depth].part) }
}

spec fn Matching.holder_of(self, part: Int) -> Int {
  if 0 <= part < @holders.size and @holders[part] is some(depth) { depth } else { -1 }
}

spec fn Matching.is_unmoved(self, depth: Int, before: Matching) -> Bool {
  every part: Size { @holds(depth, part) == before.holds(depth, part) }
}

// Each of these parts is held by a level that's stuck.
spec fn Matching.are_stuck(self, candidates: [Candidate], is_stuck: [Bool]) -> Bool {
  every candidate in candidates { is_stuck.get(@holder_of(candidate.part)) == true }
}

// The stuck levels can only swap parts among themselves, so they have none to spare.
proof fn stuck_levels_need_their_parts(
  matching: Matching,
  levels: [List<Candidate>],
  is_stuck: [Bool],
  settled: Int,
  chosen: [Candidate],
  taker: Int,
) {
  require matching.begins(chosen, levels, settled), is_stuck.size == levels.size
  require 0 <= settled, is_stuck.get(taker) != true
  require every depth in settled..levels.size {
    if is_stuck[depth] { matching.are_stuck(levels[depth], is_stuck) }
  }

  claim if chosen.get(taker) is some(taken) { is_stuck.get(matching.holder_of(taken.part)) != true }

  if chosen.get(taker) is some(taken) and is_stuck.get(matching.holder_of(taken.part)) == true {
    spec stuck = range_list(0, levels.size).filter(depth => is_stuck[depth])
    spec holders = chosen.map(candidate => matching.holder_of(candidate.part))
    prove every depth in stuck { is_stuck.get(holders[depth]) == true }
    prove every depth in 0..levels.size {
      if is_stuck[depth] { stuck.has(depth) }
    }

    prove every depth in stuck + [taker] {
      0 <= depth < chosen.size
        and stuck.has(holders[depth])
        and matching.parts[holders[depth]] == chosen[depth].part
    }

    prove (stuck + [taker]).all_distinct(depth => depth)
    pigeonhole(stuck + [taker], depth => holders.get(depth) else -1, stuck)
  }
}
