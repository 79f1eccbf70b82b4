// What the claims of the changes mean, and what follows from the store's rules.
part of state

// ## What a change does

spec fn State.has_measured(self, serial: Serial, kind: Name, deviations: Deviations) -> Bool {
  @has_in_stock(Pick { serial, part: Part { kind, deviations, revision: @latest_revision } })
}

spec fn State.is_current(self, stamp: Stamp) -> Bool {
  @stock.row(stamp.serial) is some(part)
    and part.revision == stamp.revision
    and @assembly_of.row(stamp.serial) is none
}

// The part has gone from stock into this assembly if `is_used`, and otherwise is where it was.
spec fn State.has_moved_if(self, is_used: Bool, before: State, serial: Serial, name: Name) -> Bool {
  if is_used {
    before.assembly_of.row(serial) is none
      and @assembly_of.row(serial) == name
      and @stock.row(serial) is none
  } else {
    @is_unmoved(before, serial)
  }
}

// The assembly is new, and has the draft's design and parts, which had been in stock as they were
// offered.
spec fn State.has_built(self, before: State, name: Name, draft: Draft) -> Bool {
  before.assemblies.row(name) is none
    and @assemblies.row(name) is some(made)
    and made.design == draft.design
    and made.picks.size == draft.stamps.size
    and every slot, pick in made.picks {
      pick.stamp() == draft.stamps[slot]
        and before.has_in_stock(pick)
        and @stock.row(pick.serial) is none
    }
}

spec fn State.is_unmoved(self, before: State, serial: Serial) -> Bool {
  @assembly_of.row(serial) == before.assembly_of.row(serial)
    and identical(@stock.row(serial), before.stock.row(serial))
}

// Nothing has happened but that parts have gone from stock into new assemblies.
spec fn State.has_only_assembled(self, before: State) -> Bool {
  (every serial: Serial {
    @is_unmoved(before, serial)
      or (before.assembly_of.row(serial) is none and @stock.row(serial) is none)
  })
    and every name: Name {
      identical(@assemblies.row(name), before.assemblies.row(name))
        or (before.assemblies.row(name) is none
          and @assemblies.row(name) is some(made)
          and every pick in made.picks {
            before.has_in_stock(pick) and @assembly_of.row(pick.serial) == name
          })
    }
}

// ## What always holds

// This is true of a new State, and every change keeps it true.
pub spec fn State.is_valid(self) -> Bool {
  (every serial: Serial {
    if @stock.row(serial) is some(part) { part.revision <= @latest_revision }
  })
    and @has_distinct_revisions()
    and every name: Name {
      if @assemblies.row(name) is some(assembly) {
        every pick in assembly.picks { @assembly_of.row(pick.serial) == name }
      }
    }
}

spec fn State.has_distinct_revisions(self) -> Bool {
  every first: Serial {
    every second: Serial {
      if @stock.row(first) is some(one) and @stock.row(second) is some(other) {
        one.revision != other.revision or first == second
      }
    }
  }
}

pub proof fn following_is_transitive(first: State, second: State, third: State) {
  claim first.follows(first)
  claim if second.follows(first) and third.follows(second) { third.follows(first) }
}

// **Revisions.** A revision names one measuring of one part, for good. So a draft whose parts
// still have their revisions is committed with the very measurements that were judged.
pub proof fn a_revision_names_one_measuring(earlier: State, later: State, was: Pick, now: Pick) {
  require earlier.is_valid(), later.follows(earlier)
  require earlier.has_in_stock(was), later.has_in_stock(now)
  claim if was.part.revision == now.part.revision { identical(was, now) }
}

// **Stale for good.** Once a measuring has been replaced or removed, it's never current again.
pub proof fn a_stale_stamp_stays_stale(offered: State, changed: State, later: State, stamp: Stamp) {
  require offered.is_valid(), changed.follows(offered), later.follows(changed)
  require offered.is_current(stamp), changed.stock.row(stamp.serial)?.revision != stamp.revision
  claim not later.is_current(stamp)
}

pub proof fn new_state_is_valid() { claim State {}.is_valid() }

// **One assembly.** No serial number is in two assemblies.
pub proof fn no_part_is_in_two_assemblies(state: State, first: Name, second: Name) {
  require state.is_valid(), first != second
  claim if state.assemblies.row(first) is some(one)
      and state.assemblies.row(second) is some(other) {
    every pick in one.picks {
      every rival in other.picks { pick.serial != rival.serial }
    }
  }
}
