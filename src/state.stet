// The saved data, and every way to change it. A change edits a draft of the State, which is
// discarded if the change fails.
import server/saved_state
import server/store
import ./designs { Design }
import ./drafts { Draft, Pick, has_part }
import ./names { Name, Serial }
import ./parts { Deviations, Part, Revision, Stamp }
import ./rejection { Rejection }

const max_designs = 10_000
const max_stock = 250_000
const max_stock_of_a_kind = 5_000  // This bounds the memory of a search.

// An assembly keeps its parts' measurements as they were when it was committed.
pub data Assembly { design: Name, picks: List<Pick> }

data StockIndexes { kind: store.Index<Text>, revision: store.Index<Revision> }

StockIndexes is store.Indexes<Serial, Part> {
  fn add_keys(edit self, _serial: Serial, part: Part) {
    @kind.add(part.kind)
    @revision.add(part.revision)
  }
}

pub type State {
  designs: store.Table<Name, Design> = store.Table(),
  stock: store.Table<Serial, Part, store.InMemory, StockIndexes> = store.Table(),
  assemblies: store.Table<Name, Assembly> = store.Table(),
  assembly_of: store.Table<Serial, Name> = store.Table(),  // where each used part went
  pub readonly latest_revision: Revision = 0,
}

pub State is store.Tables

pub fn State.new() -> State { State {} }

pub const database = saved_state.Database<State>.new()

pub State is saved_state.Stored {
  // This runs after every change, and nothing is saved if a rule is broken.
  fn rules(before: State, after: State, edit tx: saved_state.Tx) {
    is_history_kept = after.designs.all_old_rows(before.designs, _ => false)
      and after.assemblies.all_old_rows(before.assemblies, _ => false)
      and after.assembly_of.all_old_rows(before.assembly_of, _ => false)
    kept_history = tx.keeps_rule("designs and assemblies never change", is_history_kept)
    proved require kept_history

    kept_records = tx.keeps_rule(
      "each used part is recorded as in its assembly",
      are_parts_recorded(before, after),
    )
    proved require kept_records

    kept_measurements = tx.keeps_rule(
      "a new assembly has its parts as they were in stock",
      are_parts_from_stock(before, after),
    )
    proved require kept_measurements

    tx.guard_rule("a new assembly meets its design", are_assemblies_acceptable(before, after))

    kept_apart =
      tx.keeps_rule("a part in an assembly isn't in stock", are_used_parts_gone(before, after))
    proved require kept_apart

    kept_revisions =
      tx.keeps_rule("each measuring gets a new revision", are_revisions_new(before, after))
    proved require kept_revisions

    kept_names =
      tx.keeps_rule("a part in stock never loses a measurement", is_nothing_dropped(before, after))
    proved require kept_names

    if not tx.skips_proof {
      proved require if before.is_valid() { after.is_valid() }
      proved require after.follows(before)
    }
  }
}

fn are_parts_recorded(before: State, after: State) -> Bool {
  after.assemblies.all_changes(before.assemblies, (name, _, assembly) => {
    assembly is not some(made) or made.picks.all(pick => after.assembly_of.get(pick.serial) == name)
  })
}

fn are_parts_from_stock(before: State, after: State) -> Bool {
  after.assemblies.all_changes(before.assemblies, (_, _, assembly) => {
    assembly is not some(made) or made.picks.all(pick => before.stock.get(pick.serial) == pick.part)
  })
}

fn are_assemblies_acceptable(before: State, after: State) -> Bool {
  after.assemblies.all_changes(before.assemblies, (_, _, assembly) => {
    made = assembly else return true
    design = after.designs.get(made.design) else return false
    Draft.of(made.design, design, [], made.picks) is not none
  })
}

fn are_used_parts_gone(before: State, after: State) -> Bool {
  after.assembly_of.all_changes(before.assembly_of, (serial, _, _) => not after.stock.has(serial))
    and after.stock.all_changes(before.stock, (serial, _, part) => {
      part is none or not after.assembly_of.has(serial)
    })
}

fn are_revisions_new(before: State, after: State) -> Bool {
  after.latest_revision >= before.latest_revision
    and after.stock.all_changes(before.stock, (_, _, part) => {
      part is not some(measured)
        or before.latest_revision < measured.revision <= after.latest_revision
    })
}

fn is_nothing_dropped(before: State, after: State) -> Bool {
  after.stock.all_changes(before.stock, (_, old_part, new_part) => {
    (some(was), some(now)) = (old_part, new_part) else return true
    was.deviations.all((name, _) => now.deviations.has(name))
  })
}

// ## Designs

pub fn State.design(self, name: Name) -> Design {
  @designs.get(name) else fail Rejection(:no_design, name)
}

pub fn State.add_design(edit self, name: Name, design: Design) {
  claim if succeeds { @has_design(name, design) }

  if @designs.has(name) { fail Rejection(:exists, name) }
  if @designs.size() >= max_designs { fail Rejection(:too_many, "designs") }
  @designs.insert(name, design)
}

// ## Stock

pub fn State.part_in_stock(self, serial: Serial) -> Part {
  if @assembly_of.has(serial) { fail Rejection(:assembled, serial) }
  @stock.get(serial) else fail Rejection(:no_part, serial)
}

// Returns none if the part has left the stock, or has been measured again.
pub fn State.part_if_unchanged(self, stamp: Stamp) -> Part? {
  part = try @stock.get(stamp.serial)
  if part.revision == stamp.revision { part } else { none }
}

pub fn State.has_unchanged(self, stamps: [Stamp]) -> Bool {
  claim result == every stamp in stamps { @pick_for(stamp) is not none }

  stamps.all(stamp => @part_if_unchanged(stamp) is not none)
}

// Returns none if any of the parts has left the stock, or has been measured again.
pub fn State.picks_if_unchanged(self, stamps: [Stamp]) -> List<Pick>? {
  claim if result is some(picks) { @has_all(picks) and drafts.stamps_of(picks) == stamps }

  var picks = List<Pick>()
  for stamp in stamps {
    picks.push(Pick { serial: stamp.serial, part: try @part_if_unchanged(stamp) })
  }

  picks
}

pub fn State.measured_after(
  self,
  revision: Revision,
) -> store.Iter<Serial, Part, store.InMemory, store.ByIndex<Revision>> {
  claim not result.plan.is_limited and every pick: Pick {
    if @has_in_stock(pick) and pick.part.revision > revision {
      identical(result.rows_left().get(pick.serial), some(pick.part))
    }
  }

  @stock.all_by(it => it.revision).after(revision)
}

// The parts are in the order of their serial numbers.
pub fn State.stock_of_kind(self, kind: Name) -> List<(Serial, Part)> {
  claim every (serial, part) in result {
    part.kind == kind and @has_in_stock(Pick { serial, part })
  }

  claim every pick: Pick {
    if @has_in_stock(pick) and pick.part.kind == kind {
      any row in result { row.0 == pick.serial }
    }
  }

  claim every at, row in result {
    every earlier in 0..at { result[earlier].0 < row.0 }
  }

  @stock.all_with_key(it => it.kind, kind).to_list()
}

pub fn State.count_of_kind(self, kind: Name) -> Size { @stock.count_by(it => it.kind, kind) }

// Returns a State in which these parts have left the stock, for searching what would be left.
pub fn State.without(take self, serials: Set<Serial>) -> State {
  claim every pick: Pick {
    result.has_in_stock(pick) == ((old self).has_in_stock(pick) and not serials.has(pick.serial))
  }

  for serial in serials {
    invariant every each: Serial {
      identical(
        @stock.row(each),
        if serials.has(each) and not _rest.has(each) { none } else { (old @stock).row(each) },
      )
    }

    @stock.remove(serial)
  }

  self
}

pub fn State.add_part(edit self, serial: Serial, kind: Name, deviations: Deviations) {
  claim if succeeds {
    @has_measured(serial, kind, deviations) and @stock.differs_only_at(old @stock, serial)
  }

  if @assembly_of.has(serial) { fail Rejection(:assembled, serial) }
  if @stock.has(serial) { fail Rejection(:exists, serial) }
  if @stock.size() >= max_stock { fail Rejection(:too_many, "parts") }
  if @count_of_kind(kind) >= max_stock_of_a_kind { fail Rejection(:too_many, kind) }
  @latest_revision += 1
  @stock.insert(serial, Part { kind, deviations, revision: @latest_revision })
}

// The new deviations replace the old ones, and have to include each of their measurements.
pub fn State.remeasure(edit self, serial: Serial, deviations: Deviations) {
  // **Remeasuring.** No earlier measuring of this part is current any more.
  claim if succeeds and (old self).is_valid() {
    every stamp: Stamp {
      if stamp.serial == serial and (old self).is_current(stamp) { not @is_current(stamp) }
    }
  }

  claim succeeds
    == ((old @stock).row(serial) is some(earlier)
      and (old @assembly_of).row(serial) is none
      and every name, _ in earlier.deviations { deviations.has(name) })
  claim if succeeds {
    (old @stock).row(serial) is some(earlier)
      and @has_measured(serial, earlier.kind, deviations)
      and @stock.differs_only_at(old @stock, serial)
  }

  part = @part_in_stock(serial)
  for name, _ in part.deviations {
    if not deviations.has(name) { fail Rejection(:missing, name) }
  }

  @latest_revision += 1
  @stock.put(serial, Part { ..part, deviations, revision: @latest_revision })
}

pub fn State.remove_part(edit self, serial: Serial) {
  claim if succeeds {
    @stock.row(serial) is none and @stock.differs_only_at(old @stock, serial)
  }

  _ = @part_in_stock(serial)
  @stock.remove(serial)
}

// ## Assemblies

pub fn State.assembly(self, name: Name) -> Assembly {
  @assemblies.get(name) else fail Rejection(:no_assembly, name)
}

// Fails unless each of these parts is in stock, and hasn't been measured since it was offered.
pub fn State.check_stamps(self, stamps: [Stamp]) -> List<Pick> {
  claim succeeds == every stamp in stamps { @is_current(stamp) }
  claim if succeeds {
    result.map(pick => pick.serial) == stamps.map(stamp => stamp.serial) and @has_all(result)
  }

  var picks = List<Pick>()
  for stamp in stamps {
    part = @part_in_stock(stamp.serial)
    if part.revision != stamp.revision { fail Rejection(:stale, stamp.serial) }
    picks.push(Pick { serial: stamp.serial, part })
  }

  picks
}

pub fn State.commit(edit self, name: Name, draft: Draft) {
  // **Committing.** It succeeds exactly when the name is free and every part is as it was offered.
  spec is_draft_current = every stamp in draft.stamps { (old self).is_current(stamp) }
  claim succeeds == ((old @assemblies).row(name) is none and is_draft_current)

  // Just the draft's parts leave the stock. They become an assembly of the draft's design, each in
  // its slot and with the measurements that it had.
  spec serials = draft.stamps.map(stamp => stamp.serial)
  claim if succeeds {
    @assemblies.row(name) is some(made)
      and made.design == draft.design
      and made.picks.map(pick => pick.serial) == serials
      and (old self).has_all(made.picks)
  }

  // Those are the measurements that were judged when the draft was offered.
  claim every offered: State {
    if succeeds
        and offered.is_valid()
        and offered.has_all(draft.picks)
        and (old self).follows(offered) {
      @assemblies.row(name) is some(made) and identical(made.picks, draft.picks)
    }
  }

  claim if succeeds {
    every serial: Serial { @has_moved_if(serials.has(serial), old self, serial, name) }
  }

  claim if succeeds { @assemblies.differs_only_at(old @assemblies, name) }

  if @assemblies.has(name) { fail Rejection(:exists, name) }
  picks = @check_stamps(draft.stamps)
  prove every pick in picks { serials.has(pick.serial) }
  for done, pick in picks {
    invariant every serial: Serial {
      @has_moved_if(serials[..done].has(serial), old self, serial, name)
    }

    @stock.remove(pick.serial)
    @assembly_of.put(pick.serial, name)
  }

  @assemblies.insert(name, Assembly { design: draft.design, picks })
}

// Commits each draft, as name-1, name-2 and so on.
pub fn State.build(edit self, name: Name, lot: [Draft]) {
  // **Building.** Each set becomes the assembly with its number, and its parts leave the stock.
  claim if succeeds {
    every at, draft in lot {
      numbered_name(name, at) is some(each) and @has_built(old self, each, draft)
    }
  }

  // No other part does.
  claim if succeeds {
    every serial: Serial { @is_unmoved(old self, serial) or has_part(lot, serial) }
  }

  var names = List<Name>()
  for at in 0..lot.size {
    invariant names.size == at and every done, each in names { numbered_name(name, done) == each }

    names.push(numbered_name(name, at) else fail Rejection(:bad, name))
  }

  if names.first_where(each => @assemblies.has(each)) is some(taken) {
    fail Rejection(:exists, taken)
  }

  for at, draft in lot {
    invariant @has_only_assembled(old self)
    invariant every done in 0..at { @has_built(old self, names[done], lot[done]) }
    invariant every serial: Serial { @is_unmoved(old self, serial) or has_part(lot, serial) }

    @commit(names[at], draft)
  }
}

// Returns none if it would be too long.
fn numbered_name(name: Name, position: Size) -> Name? { Name.of("{name}-{position + 1}") }

// ## What the claims mean

// It's the State that the store last gave.
pub spec fn is_latest(state: State) -> Bool {
  last saved_state.Database<State>.state returned latest and identical(latest.value, state)
}

// The part is in stock, with just these measurements.
pub spec fn State.has_in_stock(self, pick: Pick) -> Bool {
  @stock.row(pick.serial) is some(part) and identical(part, pick.part)
}

// The part in stock that the stamp names, if it hasn't been measured again.
pub spec fn State.pick_for(self, stamp: Stamp) -> Pick? {
  part = try @stock.row(stamp.serial)
  if part.revision == stamp.revision { Pick { serial: stamp.serial, part } } else { none }
}

pub spec fn State.has_all(self, picks: [Pick]) -> Bool {
  every pick in picks { @has_in_stock(pick) }
}

pub spec fn State.has_design(self, name: Name, design: Design) -> Bool {
  @designs.row(name) == design
}

spec fn State.has_measured(self, serial: Serial, kind: Name, deviations: Deviations) -> Bool {
  @has_in_stock(Pick { serial, part: Part { kind, deviations, revision: @latest_revision } })
}

spec fn State.is_current(self, stamp: Stamp) -> Bool {
  @stock.row(stamp.serial) is some(part)
    and part.revision == stamp.revision
    and @assembly_of.row(stamp.serial) is none
}

// The part has gone from stock into this assembly if `is_used`, and otherwise is where it was.
spec fn State.has_moved_if(self, is_used: Bool, before: State, serial: Serial, name: Name) -> Bool {
  if is_used {
    before.assembly_of.row(serial) is none
      and @assembly_of.row(serial) == name
      and @stock.row(serial) is none
  } else {
    @is_unmoved(before, serial)
  }
}

// The assembly is new, and has the draft's design and parts, which had been in stock as they were
// offered.
spec fn State.has_built(self, before: State, name: Name, draft: Draft) -> Bool {
  before.assemblies.row(name) is none
    and @assemblies.row(name) is some(made)
    and made.design == draft.design
    and made.picks.size == draft.stamps.size
    and every slot, pick in made.picks {
      pick.stamp() == draft.stamps[slot]
        and before.has_in_stock(pick)
        and @stock.row(pick.serial) is none
    }
}

spec fn State.is_unmoved(self, before: State, serial: Serial) -> Bool {
  @assembly_of.row(serial) == before.assembly_of.row(serial)
    and identical(@stock.row(serial), before.stock.row(serial))
}

// Nothing has happened but that parts have gone from stock into new assemblies.
spec fn State.has_only_assembled(self, before: State) -> Bool {
  (every serial: Serial {
    @is_unmoved(before, serial)
      or (before.assembly_of.row(serial) is none and @stock.row(serial) is none)
  })
    and every name: Name {
      identical(@assemblies.row(name), before.assemblies.row(name))
        or (before.assemblies.row(name) is none
          and @assemblies.row(name) is some(made)
          and every pick in made.picks {
            before.has_in_stock(pick) and @assembly_of.row(pick.serial) == name
          })
    }
}

// This is true of a new State, and every change keeps it true.
pub spec fn State.is_valid(self) -> Bool {
  (every serial: Serial {
    if @stock.row(serial) is some(part) { part.revision <= @latest_revision }
  })
    and @has_distinct_revisions()
    and every name: Name {
      if @assemblies.row(name) is some(assembly) {
        every pick in assembly.picks { @assembly_of.row(pick.serial) == name }
      }
    }
}

spec fn State.has_distinct_revisions(self) -> Bool {
  every first: Serial {
    every second: Serial {
      if @stock.row(first) is some(one) and @stock.row(second) is some(other) {
        one.revision != other.revision or first == second
      }
    }
  }
}

// Each part in stock has been measured since the earlier State, or else is just as it was there.
// Every change keeps to this, so a State follows all those before it.
pub spec fn State.follows(self, earlier: State) -> Bool {
  @latest_revision >= earlier.latest_revision and every serial: Serial {
    if @stock.row(serial) is some(part) and part.revision <= earlier.latest_revision {
      earlier.has_in_stock(Pick { serial, part })
    }
  }
}

pub proof fn following_is_transitive(first: State, second: State, third: State) {
  claim first.follows(first)
  claim if second.follows(first) and third.follows(second) { third.follows(first) }
}

// **Revisions.** A revision names one measuring of one part, for good. So a draft whose parts
// still have their revisions is committed with the very measurements that were judged.
pub proof fn a_revision_names_one_measuring(earlier: State, later: State, was: Pick, now: Pick) {
  require earlier.is_valid(), later.follows(earlier)
  require earlier.has_in_stock(was), later.has_in_stock(now)
  claim if was.part.revision == now.part.revision { identical(was, now) }
}

// **Stale for good.** Once a measuring has been replaced or removed, it's never current again.
pub proof fn a_stale_stamp_stays_stale(offered: State, changed: State, later: State, stamp: Stamp) {
  require offered.is_valid(), changed.follows(offered), later.follows(changed)
  require offered.is_current(stamp), changed.stock.row(stamp.serial)?.revision != stamp.revision
  claim not later.is_current(stamp)
}

pub proof fn new_state_is_valid() { claim State {}.is_valid() }

// **One assembly.** No serial number is in two assemblies.
pub proof fn no_part_is_in_two_assemblies(state: State, first: Name, second: Name) {
  require state.is_valid(), first != second
  claim if state.assemblies.row(first) is some(one)
      and state.assemblies.row(second) is some(other) {
    every pick in one.picks {
      every rival in other.picks { pick.serial != rival.serial }
    }
  }
}
