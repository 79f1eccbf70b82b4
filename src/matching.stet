// Keeps a different part for each level, which is a bipartite matching. A level may take another's
// part only if the others can still have one each. Without that, a search would notice that it had
// used up a level's parts only on reaching that level, and again for every choice in between.
import ./problem { Candidate }

pub type Matching {
  parts: List<Size?>,    // the part that each level holds
  holders: List<Size?>,  // the level that holds each part
}

// Returns none if there are too few parts to fill the levels.
pub fn Matching.of(levels: [List<Candidate>]) -> Matching? {
  var holders = List<Size?>()
  for level in levels {
    for candidate in level { holders.grow_to(candidate.part + 1, none) }
  }

  var matching = Matching { parts: List.filled(levels.size, none), holders }
  for depth in 0..levels.size { _ = try matching.give_first(levels, depth, 0) }

  matching
}

// Gives a level the first of its candidates that it can have, and returns that one's position.
pub fn Matching.give_first(
  edit self,
  levels: [List<Candidate>],
  depth: Size,
  settled: Size,
) -> Size? {
  for position, candidate in levels[depth] {
    if @give(levels, depth, candidate.part, settled) { return position }
  }

  none
}

// Gives a level this part, unless that would leave the others too few. The first `settled` levels
// keep the parts that they hold, and the rest may be moved to others.
pub fn Matching.give(
  edit self,
  levels: [List<Candidate>],
  depth: Size,
  part: Size,
  settled: Size,
) -> Bool {
  if @holders[part] is some(holder) and holder != depth {
    if holder < settled { return false }
    var is_stuck = List.filled_by(levels.size, each => each < settled)
    if not @move(levels, holder, depth, edit is_stuck) { return false }
  }

  @hold(depth, part)
  true
}

// Moves a level to another part: one that's free, that `taker` is giving up, or whose holder can be
// moved in turn. A level counts as stuck once it has been tried.
// allow(may-not-terminate): each nested call marks one more level as stuck.
fn Matching.move(
  edit self,
  levels: [List<Candidate>],
  depth: Size,
  taker: Size,
  edit is_stuck: [Bool],
) -> Bool {
  is_stuck[depth] = true

  // Looking for a free part first keeps this quick, since there usually is one.
  for candidate in levels[depth] {
    if @holders[candidate.part] is some(holder) and holder != taker { continue }
    @hold(depth, candidate.part)
    return true
  }

  for candidate in levels[depth] {
    if @holders[candidate.part] is some(holder)
        and not is_stuck[holder]
        and @move(levels, holder, taker, edit is_stuck) {
      @hold(depth, candidate.part)
      return true
    }
  }

  false
}

fn Matching.hold(edit self, depth: Size, part: Size) {
  if @parts[depth] is some(held) and @holders[held] == depth { @holders[held] = none }
  @parts[depth] = part
  @holders[part] = depth
}
