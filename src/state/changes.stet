// Every way to change the saved data. A change edits a copy of the State, which is discarded if the
// change fails.
part of state

const max_designs = 10_000
const max_stock = 250_000
const max_stock_of_a_kind = 5_000  // This bounds the memory of a search.

// ## Designs

pub fn State.add_design(edit self, name: Name, design: Design) {
  claim if succeeds { @has_design(name, design) }

  if @designs.has(name) { fail Rejection(:exists, name) }
  if @designs.size() >= max_designs { fail Rejection(:too_many, "designs") }
  @designs.insert(name, design)
}

// ## Stock

pub fn State.add_part(edit self, serial: Serial, kind: Name, deviations: Deviations) {
  claim if succeeds {
    @has_measured(serial, kind, deviations) and @stock.differs_only_at(old @stock, serial)
  }

  if @assembly_of.has(serial) { fail Rejection(:assembled, serial) }
  if @stock.has(serial) { fail Rejection(:exists, serial) }
  if @stock.size() >= max_stock { fail Rejection(:too_many, "parts") }
  if @count_of_kind(kind) >= max_stock_of_a_kind { fail Rejection(:too_many, kind) }
  @latest_revision += 1
  @stock.insert(serial, Part { kind, deviations, revision: @latest_revision })
}

// The new deviations replace the old ones, and have to include each of their measurements.
pub fn State.remeasure(edit self, serial: Serial, deviations: Deviations) {
  // **Remeasuring.** No earlier measuring of this part is current any more.
  claim if succeeds and (old self).is_valid() {
    every stamp: Stamp {
      if stamp.serial == serial and (old self).is_current(stamp) { not @is_current(stamp) }
    }
  }

  claim succeeds
    == ((old @stock).row(serial) is some(earlier)
      and (old @assembly_of).row(serial) is none
      and every name, _ in earlier.deviations { deviations.has(name) })
  claim if succeeds {
    (old @stock).row(serial) is some(earlier)
      and @has_measured(serial, earlier.kind, deviations)
      and @stock.differs_only_at(old @stock, serial)
  }

  part = @part_in_stock(serial)
  for name, _ in part.deviations {
    if not deviations.has(name) { fail Rejection(:missing, name) }
  }

  @latest_revision += 1
  @stock.put(serial, Part { ..part, deviations, revision: @latest_revision })
}

pub fn State.remove_part(edit self, serial: Serial) {
  claim if succeeds {
    @stock.row(serial) is none and @stock.differs_only_at(old @stock, serial)
  }

  _ = @part_in_stock(serial)
  @stock.remove(serial)
}

// ## Assemblies

pub fn State.commit(edit self, name: Name, draft: Draft) {
  // **Committing.** It succeeds exactly when the name is free and every part is as it was offered.
  spec is_draft_current = every stamp in draft.stamps { (old self).is_current(stamp) }
  claim succeeds == ((old @assemblies).row(name) is none and is_draft_current)

  // Just the draft's parts leave the stock. They become an assembly of the draft's design, each in
  // its slot and with the measurements that it had.
  spec serials = draft.stamps.map(stamp => stamp.serial)
  claim if succeeds {
    @assemblies.row(name) is some(made)
      and made.design == draft.design
      and made.picks.map(pick => pick.serial) == serials
      and (old self).has_all(made.picks)
  }

  // Those are the measurements that were judged when the draft was offered.
  claim every offered: State {
    if succeeds
        and offered.is_valid()
        and offered.has_all(draft.picks)
        and (old self).follows(offered) {
      @assemblies.row(name) is some(made) and identical(made.picks, draft.picks)
    }
  }

  claim if succeeds {
    every serial: Serial { @has_moved_if(serials.has(serial), old self, serial, name) }
  }

  claim if succeeds { @assemblies.differs_only_at(old @assemblies, name) }

  if @assemblies.has(name) { fail Rejection(:exists, name) }
  picks = @check_stamps(draft.stamps)
  prove every pick in picks { serials.has(pick.serial) }
  for done, pick in picks {
    invariant every serial: Serial {
      @has_moved_if(serials[..done].has(serial), old self, serial, name)
    }

    @stock.remove(pick.serial)
    @assembly_of.put(pick.serial, name)
  }

  @assemblies.insert(name, Assembly { design: draft.design, picks })
}

// Commits each draft, as name-1, name-2 and so on.
pub fn State.build(edit self, name: Name, lot: [Draft]) {
  // **Building.** Each set becomes the assembly with its number, and its parts leave the stock.
  claim if succeeds {
    every at, draft in lot {
      numbered_name(name, at) is some(each) and @has_built(old self, each, draft)
    }
  }

  // No other part does.
  claim if succeeds {
    every serial: Serial { @is_unmoved(old self, serial) or has_part(lot, serial) }
  }

  var names = List<Name>()
  for at in 0..lot.size {
    invariant names.size == at and every done, each in names { numbered_name(name, done) == each }

    names.push(numbered_name(name, at) else fail Rejection(:bad, name))
  }

  if names.first_where(each => @assemblies.has(each)) is some(taken) {
    fail Rejection(:exists, taken)
  }

  for at, draft in lot {
    invariant @has_only_assembled(old self)
    invariant every done in 0..at { @has_built(old self, names[done], lot[done]) }
    invariant every serial: Serial { @is_unmoved(old self, serial) or has_part(lot, serial) }

    @commit(names[at], draft)
  }
}

// Returns none if it would be too long.
fn numbered_name(name: Name, position: Size) -> Name? { Name.of("{name}-{position + 1}") }
