// Why narrowing a shortlist loses no acceptable set.
part of shortlist

// **Narrowing.** An acceptable set's candidates meet the limits, so none of them is dropped.
proof fn narrowing_loses_no_set(levels: [List<Candidate>], before: Shortlist) {
  spec whole = before.by_slot
  spec limits = before.limits
  spec query = before.query
  spec state = before.state
  spec stamps = before.stamps.value

  require narrowing.is_narrowed(levels, whole, limits)

  claim if before.is_complete() {
    every slot, level in levels { has_every_needed_part(level, query, slot, state, stamps) }
  }

  prove every picks: List<Pick> {
    if before.is_complete() and query.accepts(picks, state) {
      every slot, pick in picks { has_candidate(levels[slot], pick, stamps) }
    }
  } by {
    spec chosen =
      range_list(0, picks.size).map(slot => candidate_for(whole[slot], picks[slot], stamps))
    prove every slot, pick in picks { query.suits(slot, pick) }
    prove every slot, pick in picks {
      whole[slot].has(chosen[slot])
        and stamps.get(chosen[slot].part) == pick.stamp()
        and query.are_effects(chosen[slot].effects, slot, pick.part)
    } by {
      prove has_candidate(whole[slot], pick, stamps)
      prove is_candidate(chosen[slot], query, slot, state, stamps)
    }

    prove is_selection(chosen, whole)
    prove every t, limit in limits { narrowing.meets(chosen, t, limit) } by {
      effects_add_up(query, chosen, picks, t, picks.size)
      prove narrowing.total(chosen, t) == drafts.exact_error(query.design.tolerances[t], picks)
    }

    prove is_selection(chosen, levels)
  }
}

spec fn candidate_for(level: [Candidate], pick: Pick, stamps: [Stamp]) -> Candidate {
  claim if has_candidate(level, pick, stamps) {
    level.has(result) and stamps.get(result.part) == pick.stamp()
  }

  position = level.find_where(each => stamps.get(each.part) == pick.stamp())
    else return Candidate { part: 0, effects: [] }
  level[position]
}

// The effects of the first few slots add up to their terms.
proof fn effects_add_up(query: Query, chosen: [Candidate], picks: [Pick], t: Int, count: Int) {
  require chosen.size == picks.size, 0 <= count <= picks.size, 0 <= t < query.design.tolerances.size
  require every slot, pick in picks { query.are_effects(chosen[slot].effects, slot, pick.part) }

  spec terms = query.design.tolerances[t].terms
  claim narrowing.total(chosen[..count], t) == error_before(terms, picks, count)

  if count > 0 { effects_add_up(query, chosen, picks, t, count - 1) }
}

// The sum of the terms of the slots before this one.
spec fn error_before(terms: [Term], picks: [Pick], slot: Int) -> Int {
  terms.sum(term => if term.slot < slot {
    term.weight * (drafts.deviation_for(term, picks) else 0)
  } else {
    0
  })
}
