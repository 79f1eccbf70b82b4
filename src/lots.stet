// A lot is several acceptable sets that share no part. The searches only propose sets, and this
// module judges them, and decides what the client is told.
import ./drafts { Draft, Pick }
import ./names { Serial }
import ./parts { Stamp }
import ./queries { Query }
import ./state { State }

pub type SetCount = Size where 1 <= it <= 500

pub table Verdict | word: Str {
  full            | "FULL"   // It has as many sets as were asked for.
  most            | "MOST"   // The stock has no larger lot.
  limit           | "LIMIT"  // A larger lot may exist.
}

pub data Lot { drafts: List<Draft>, verdict: Verdict }

// A lot that's being put together from the stock as it was at one moment.
pub type Packing {
  pub readonly query: Query,
  pub readonly state: Frozen<State>,
  pub readonly count: Size,  // how many sets were asked for
  pub readonly drafts: List<Draft> = [],
  pub readonly used: Set<Serial> = Set(),
  ceiling: Size? = none,
}
  claim @drafts.size <= @count
  claim every draft in @drafts { @query.may_offer(draft, @state.value) }
  claim every draft in @drafts {
    every pick in draft.picks { @used.has(pick.serial) }
  }
  claim share_no_part(@drafts)
  claim if @ceiling is some(most) { is_ceiling(most, @query, @state.value) }

pub fn Packing.new(query: Query, state: Frozen<State>, count: Size) -> Packing {
  claim identical(result.query, query) and identical(result.state, state) and result.count == count

  Packing { query, state, count }
}

// The number of sets at which there's no point in looking further.
pub fn Packing.goal(self) -> Size { min(@count, @ceiling else @count) }

pub fn Packing.is_finished(self) -> Bool { @drafts.size >= @goal() }

pub fn Packing.add(edit self, stamps: [Stamp]) {
  require @drafts.size < @count
  claim @is_like(old self)

  picks = @state.picks_if_unchanged(stamps) else panic("the parts are from this stock")
  draft = Draft.of(@query.design_name, @query.design, @query.pinned, picks)
    else panic("only acceptable sets are proposed")
  if picks.any(pick => @used.has(pick.serial)) { panic("no part is proposed for two sets") }

  for pick in picks { @used.add(pick.serial) }

  at = @drafts.partition_point(each => each.stamps[0].serial < stamps[0].serial)
  @drafts.insert(at, draft)
}

pub fn Packing.clear(edit self) {
  claim @is_like(old self)

  @drafts.clear()
  @used.clear()
}

pub fn Packing.lower_ceiling(edit self, most: Size) {
  proved require is_ceiling(most, @query, @state.value)
  claim @is_like(old self)

  @ceiling = min(most, @ceiling else most)
}

// Returns what can be said of the stock as it is now, which may have changed since the packing
// began.
pub fn Packing.lot(self, now: State) -> Lot {
  // **Lots.** Each set is acceptable, with its parts in stock and as they're measured now, and no
  // part is in two of them.
  claim every draft in result.drafts {
    if @state.is_valid() and now.follows(@state.value) { @query.may_offer(draft, now) }
  }

  claim share_no_part(result.drafts)

  // **Verdicts.** MOST covers the parts that have come since.
  claim result.drafts.size <= @count and (result.verdict is :full) == (result.drafts.size == @count)
  claim if result.verdict is :most and now.follows(@state.value) {
    is_ceiling(result.drafts.size, @query, now)
  }

  good = @drafts.filter(draft => now.has_unchanged(draft.stamps))
  prove every draft in good {
    if @state.is_valid() and now.follows(@state.value) { now.has_all(draft.picks) }
  } by {
    prove every slot, pick in draft.picks { now.has_in_stock(pick) } by {
      prove @state.has_in_stock(pick) and now.pick_for(draft.stamps[slot]) is not none
    }
  }

  if good.size == @count { return Lot { drafts: good, verdict: :full } }
  is_most = @ceiling is some(most) and good.size >= most and not @has_unseen_parts(now)
  Lot { drafts: good, verdict: if is_most { :most } else { :limit } }
}

pub fn Packing.has_unseen_parts(self, now: State) -> Bool {
  @query.has_parts_after(now, @state.latest_revision)
}

// ## What the claims mean

// The stock has no lot of more than this many sets.
pub spec fn is_ceiling(most: Int, query: Query, state: State) -> Bool {
  every sets: List<List<Pick>> {
    if is_lot(sets, query, state) { sets.size <= most }
  }
}

pub spec fn is_lot(sets: [List<Pick>], query: Query, state: State) -> Bool {
  every at, picks in sets {
    query.accepts(picks, state) and every earlier in 0..at { are_apart(sets[earlier], picks) }
  }
}

pub spec fn share_no_part(lot: [Draft]) -> Bool {
  every at, draft in lot {
    every earlier in 0..at { are_apart(lot[earlier].picks, draft.picks) }
  }
}

pub spec fn are_apart(one: [Pick], other: [Pick]) -> Bool {
  every pick in one {
    every rival in other { pick.serial != rival.serial }
  }
}

// It's for the same request and the same stock.
pub spec fn Packing.is_like(self, other: Packing) -> Bool {
  identical(@query, other.query) and identical(@state, other.state) and @count == other.count
}
