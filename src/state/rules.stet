// The rules of the store, which every change has to keep to.
part of state

pub State is saved_state.Stored {
  // This runs after every change, and nothing is saved if a rule is broken.
  fn rules(before: State, after: State, edit tx: saved_state.Tx) {
    is_history_kept = after.designs.all_old_rows(before.designs, _ => false)
      and after.assemblies.all_old_rows(before.assemblies, _ => false)
      and after.assembly_of.all_old_rows(before.assembly_of, _ => false)
    kept_history = tx.keeps_rule("designs and assemblies never change", is_history_kept)
    proved require kept_history

    kept_records = tx.keeps_rule(
      "each used part is recorded as in its assembly",
      are_parts_recorded(before, after),
    )
    proved require kept_records

    kept_measurements = tx.keeps_rule(
      "a new assembly has its parts as they were in stock",
      are_parts_from_stock(before, after),
    )
    proved require kept_measurements

    tx.guard_rule("a new assembly meets its design", are_assemblies_acceptable(before, after))

    kept_apart =
      tx.keeps_rule("a part in an assembly isn't in stock", are_used_parts_gone(before, after))
    proved require kept_apart

    kept_revisions =
      tx.keeps_rule("each measuring gets a new revision", are_revisions_new(before, after))
    proved require kept_revisions

    kept_names =
      tx.keeps_rule("a part in stock never loses a measurement", is_nothing_dropped(before, after))
    proved require kept_names

    if not tx.skips_proof {
      proved require if before.is_valid() { after.is_valid() }
      proved require after.follows(before)
    }
  }
}

fn are_parts_recorded(before: State, after: State) -> Bool {
  after.assemblies.all_changes(before.assemblies, (name, _, assembly) => {
    assembly is not some(made) or made.picks.all(pick => after.assembly_of.get(pick.serial) == name)
  })
}

fn are_parts_from_stock(before: State, after: State) -> Bool {
  after.assemblies.all_changes(before.assemblies, (_, _, assembly) => {
    assembly is not some(made) or made.picks.all(pick => before.stock.get(pick.serial) == pick.part)
  })
}

fn are_assemblies_acceptable(before: State, after: State) -> Bool {
  after.assemblies.all_changes(before.assemblies, (_, _, assembly) => {
    made = assembly else return true
    design = after.designs.get(made.design) else return false
    Draft.of(made.design, design, [], made.picks) is not none
  })
}

fn are_used_parts_gone(before: State, after: State) -> Bool {
  after.assembly_of.all_changes(before.assembly_of, (serial, _, _) => not after.stock.has(serial))
    and after.stock.all_changes(before.stock, (serial, _, part) => {
      part is none or not after.assembly_of.has(serial)
    })
}

fn are_revisions_new(before: State, after: State) -> Bool {
  after.latest_revision >= before.latest_revision
    and after.stock.all_changes(before.stock, (_, _, part) => {
      part is not some(measured)
        or before.latest_revision < measured.revision <= after.latest_revision
    })
}

fn is_nothing_dropped(before: State, after: State) -> Bool {
  after.stock.all_changes(before.stock, (_, old_part, new_part) => {
    (some(was), some(now)) = (old_part, new_part) else return true
    was.deviations.all((name, _) => now.deviations.has(name))
  })
}
