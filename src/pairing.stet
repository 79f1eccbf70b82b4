// Finds the largest lot for two levels that share no part, which is a maximum bipartite matching.
// The first level is called the left, and the second the right.
import ./problem { Candidate, Problem }
import ./work { Work }

pub data Pairing {
  pairs: List<List<Size>>,  // the parts of each, by level

  // If it stopped because there are no more pairs to be had, this has one part of each, chosen so
  // that every solution has one of them. König's theorem says that there's always such a choice.
  cover: List<Size>?,
}

// Candidates are named by their positions in their levels.
data Couples {
  partners: List<List<u16>>,  // for each left one that's been paired, the right ones that fit it
  holders: List<Size?>,       // for each right one, the left one that it's paired with
}

pub fn pair_up(problem: Problem, goal: Size, edit work: Work) -> Pairing {
  require problem.levels.size == 2

  lefts = problem.levels[0]
  rights = problem.levels[1]
  var couples = Couples {
    partners: List.filled(lefts.size, []),
    holders: List.filled(rights.size, none),
  }

  // These right ones were in the way of a left one that couldn't be paired, and can never be freed.
  var is_scarce = List.filled(rights.size, false), paired = 0, tried = 0
  while tried < lefts.size and paired < goal and work.left > 0 {
    couples.partners[tried] = partners_of(lefts[tried], problem)
    work.spend(rights.size)

    var is_seen = copy is_scarce
    if couples.pair(tried, edit is_seen, edit work) {
      paired += 1
    } else {
      is_scarce = is_seen
      couples.partners[tried] = []
    }

    tried += 1
  }

  var pairs = List<List<Size>>(), cover = List<Size>()
  for right, holder in couples.holders {
    left = holder else continue
    pairs.push([lefts[left].part, rights[right].part])
    cover.push(if is_scarce[right] { rights[right].part } else { lefts[left].part })
  }

  Pairing { pairs, cover: if tried == lefts.size { cover } else { none } }
}

fn partners_of(left: Candidate, problem: Problem) -> List<u16> {
  var partners = List<u16>()
  for position, right in problem.levels[1] {
    if fit(left, right, problem.limits) { partners.push(u16(position)) }
  }

  partners
}

fn fit(left: Candidate, right: Candidate, limits: [problem.Range]) -> Bool {
  for t, limit in limits {
    if not limit.low <= left.effects[t] + right.effects[t] <= limit.high { return false }
  }

  true
}

// Gives a left one a partner that's free, or whose holder can be given another in turn.
// allow(may-not-terminate): each nested call has seen one more right one.
fn Couples.pair(edit self, left: Size, edit is_seen: [Bool], edit work: Work) -> Bool {
  work.spend(@partners[left].size)

  // Looking for a free one first keeps the chains short.
  if @partners[left].first_where(right => @holders[right] is none) is some(right) {
    @holders[right] = left
    return true
  }

  for i in 0..@partners[left].size {
    right = @partners[left][i]
    if is_seen[right] { continue }
    is_seen[right] = true
    if @holders[right] is some(holder) and @pair(holder, edit is_seen, edit work) {
      @holders[right] = left
      return true
    }
  }

  false
}
