// The saved data, and every way to change it. A change edits a draft of the State, which is
// discarded if the change fails.
import server/saved_state
import server/store
import ./designs { Design }
import ./drafts { Draft, Pick }
import ./names { Name, Serial }
import ./parts { Deviations, Part, Revision, Stamp }
import ./rejection { Rejection }

const max_designs = 10_000
const max_stock = 250_000
const max_stock_of_a_kind = 5_000  // This bounds the memory of a search.

// An assembly keeps its parts' measurements as they were when it was committed.
pub data Assembly { design: Name, picks: List<Pick> }

data StockIndexes { kind: store.Index<Text>, revision: store.Index<Revision> }

StockIndexes is store.Indexes<Serial, Part> {
  fn add_keys(edit self, _serial: Serial, part: Part) {
    @kind.add(part.kind)
    @revision.add(part.revision)
  }
}

pub type State {
  designs: store.Table<Name, Design> = store.Table(),
  stock: store.Table<Serial, Part, store.InMemory, StockIndexes> = store.Table(),
  assemblies: store.Table<Name, Assembly> = store.Table(),
  assembly_of: store.Table<Serial, Name> = store.Table(),  // where each used part went
  pub readonly latest_revision: Revision = 0,
}

pub State is store.Tables

pub fn State.new() -> State { State {} }

pub const database = saved_state.Database<State>.new()

pub State is saved_state.Stored {
  // This runs after every change, and nothing is saved if a rule is broken.
  fn rules(before: State, after: State, edit tx: saved_state.Tx) {
    tx.guard_rule("a design never changes", after.designs.all_old_rows(before.designs, _ => false))

    is_history_kept = after.assemblies.all_old_rows(before.assemblies, _ => false)
      and after.assembly_of.all_old_rows(before.assembly_of, _ => false)
    tx.guard_rule("an assembly and its parts' records never change", is_history_kept)

    are_parts_recorded = after.assemblies.all_changes(before.assemblies, (name, _, assembly) => {
      assembly is not some(made)
        or made.picks.all(pick => after.assembly_of.get(pick.serial) == name)
    })

    tx.guard_rule("each part of an assembly is recorded as in that one", are_parts_recorded)

    are_used_parts_gone = after.assembly_of.all_changes(
      before.assembly_of,
      (serial, _, _) => not after.stock.has(serial),
    )
      and after.stock.all_changes(
        before.stock,
        (serial, _, part) => part is none or not after.assembly_of.has(serial),
      )
    tx.guard_rule("a part in an assembly isn't in stock", are_used_parts_gone)
  }
}

// ## Designs

pub fn State.design(self, name: Name) -> Design {
  @designs.get(name) else fail Rejection(:no_design, name)
}

pub fn State.add_design(edit self, name: Name, design: Design) {
  if @designs.has(name) { fail Rejection(:exists, name) }
  if @designs.size() >= max_designs { fail Rejection(:too_many, "designs") }
  @designs.insert(name, design)
}

// ## Stock

pub fn State.part_in_stock(self, serial: Serial) -> Part {
  if @assembly_of.has(serial) { fail Rejection(:assembled, serial) }
  @stock.get(serial) else fail Rejection(:no_part, serial)
}

// Returns none if the part has left the stock, or has been measured again.
pub fn State.part_if_unchanged(self, stamp: Stamp) -> Part? {
  part = try @stock.get(stamp.serial)
  if part.revision == stamp.revision { part } else { none }
}

pub fn State.measured_after(
  self,
  revision: Revision,
) -> store.Iter<Serial, Part, store.InMemory, store.ByIndex<Revision>> {
  @stock.all_by(it => it.revision).after(revision)
}

// The parts are in the order of their serial numbers.
pub fn State.stock_of_kind(self, kind: Name) -> List<(Serial, Part)> {
  @stock.all_with_key(it => it.kind, kind).to_list()
}

pub fn State.add_part(edit self, serial: Serial, kind: Name, deviations: Deviations) {
  if @assembly_of.has(serial) { fail Rejection(:assembled, serial) }
  if @stock.has(serial) { fail Rejection(:exists, serial) }
  if @stock.size() >= max_stock { fail Rejection(:too_many, "parts") }
  if @stock.count_by(it => it.kind, kind) >= max_stock_of_a_kind { fail Rejection(:too_many, kind) }
  @latest_revision += 1
  @stock.insert(serial, Part { kind, deviations, revision: @latest_revision })
}

// The new deviations replace all of the old ones.
pub fn State.remeasure(edit self, serial: Serial, deviations: Deviations) {
  part = @part_in_stock(serial)
  @latest_revision += 1
  @stock.put(serial, Part { ..part, deviations, revision: @latest_revision })
}

pub fn State.remove_part(edit self, serial: Serial) {
  _ = @part_in_stock(serial)
  @stock.remove(serial)
}

// ## Assemblies

pub fn State.assembly(self, name: Name) -> Assembly {
  @assemblies.get(name) else fail Rejection(:no_assembly, name)
}

// Fails unless every part of the draft is in stock, and hasn't been measured since it was offered.
pub fn State.check_draft(self, draft: Draft) -> List<Pick> {
  var picks = List<Pick>()
  for stamp in draft.stamps {
    part = @part_in_stock(stamp.serial)
    if part.revision != stamp.revision { fail Rejection(:stale, stamp.serial) }
    picks.push(Pick { serial: stamp.serial, part })
  }

  picks
}

pub fn State.commit(edit self, name: Name, draft: Draft) {
  if @assemblies.has(name) { fail Rejection(:exists, name) }
  picks = @check_draft(draft)
  for pick in picks {
    @stock.remove(pick.serial)
    @assembly_of.put(pick.serial, name)
  }

  @assemblies.insert(name, Assembly { design: draft.design, picks })
}
