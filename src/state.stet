// The saved data, and how to read it. state/changes.stet has every way to change it, and
// state/rules.stet has what each change has to keep to.
part state/changes, state/rules, proofs/state

import server/saved_state
import server/store
import ./designs { Design }
import ./drafts { Draft, Pick, has_part }
import ./names { Name, Serial }
import ./parts { Deviations, Part, Revision, Stamp }
import ./rejection { Rejection }

// An assembly keeps its parts' measurements as they were when it was committed.
pub data Assembly { design: Name, picks: List<Pick> }

data StockIndexes { kind: store.Index<Text>, revision: store.Index<Revision> }

StockIndexes is store.Indexes<Serial, Part> {
  fn add_keys(edit self, _serial: Serial, part: Part) {
    @kind.add(part.kind)
    @revision.add(part.revision)
  }
}

pub type State {
  designs: store.Table<Name, Design> = store.Table(),
  stock: store.Table<Serial, Part, store.InMemory, StockIndexes> = store.Table(),
  assemblies: store.Table<Name, Assembly> = store.Table(),
  assembly_of: store.Table<Serial, Name> = store.Table(),  // where each used part went
  pub readonly latest_revision: Revision = 0,
}

pub State is store.Tables

pub fn State.new() -> State { State {} }

pub const database = saved_state.Database<State>.new()

// ## Designs

pub fn State.design(self, name: Name) -> Design {
  @designs.get(name) else fail Rejection(:no_design, name)
}

// ## Stock

pub fn State.part_in_stock(self, serial: Serial) -> Part {
  if @assembly_of.has(serial) { fail Rejection(:assembled, serial) }
  @stock.get(serial) else fail Rejection(:no_part, serial)
}

pub fn State.part_if_in_stock(self, serial: Serial) -> Part? { @stock.get(serial) }

// Returns none if the part has left the stock, or has been measured again.
pub fn State.part_if_unchanged(self, stamp: Stamp) -> Part? {
  part = try @stock.get(stamp.serial)
  if part.revision == stamp.revision { part } else { none }
}

pub fn State.has_unchanged(self, stamps: [Stamp]) -> Bool {
  claim result == every stamp in stamps { @pick_for(stamp) is not none }

  stamps.all(stamp => @part_if_unchanged(stamp) is not none)
}

// Returns none if any of the parts has left the stock, or has been measured again.
pub fn State.picks_if_unchanged(self, stamps: [Stamp]) -> List<Pick>? {
  claim if result is some(picks) { @has_all(picks) and drafts.stamps_of(picks) == stamps }

  var picks = List<Pick>()
  for stamp in stamps {
    picks.push(Pick { serial: stamp.serial, part: try @part_if_unchanged(stamp) })
  }

  picks
}

pub fn State.measured_after(
  self,
  revision: Revision,
) -> store.Iter<Serial, Part, store.InMemory, store.ByIndex<Revision>> {
  claim not result.plan.is_limited and every pick: Pick {
    if @has_in_stock(pick) and pick.part.revision > revision {
      identical(result.rows_left().get(pick.serial), some(pick.part))
    }
  }

  @stock.all_by(it => it.revision).after(revision)
}

// The parts are in the order of their serial numbers.
pub fn State.stock_of_kind(self, kind: Name) -> List<(Serial, Part)> {
  claim every (serial, part) in result {
    part.kind == kind and @has_in_stock(Pick { serial, part })
  }

  claim every pick: Pick {
    if @has_in_stock(pick) and pick.part.kind == kind {
      any row in result { row.0 == pick.serial }
    }
  }

  claim every at, row in result {
    every earlier in 0..at { result[earlier].0 < row.0 }
  }

  @stock.all_with_key(it => it.kind, kind).to_list()
}

pub fn State.count_of_kind(self, kind: Name) -> Size { @stock.count_by(it => it.kind, kind) }

// Returns a State in which these parts have left the stock, for searching what would be left. It's
// never saved.
pub fn State.without(take self, serials: Set<Serial>) -> State {
  claim every pick: Pick {
    result.has_in_stock(pick) == ((old self).has_in_stock(pick) and not serials.has(pick.serial))
  }

  for serial in serials {
    invariant every each: Serial {
      identical(
        @stock.row(each),
        if serials.has(each) and not _rest.has(each) { none } else { (old @stock).row(each) },
      )
    }

    @stock.remove(serial)
  }

  self
}

// ## Assemblies

pub fn State.assembly(self, name: Name) -> Assembly {
  @assemblies.get(name) else fail Rejection(:no_assembly, name)
}

// Fails unless each of these parts is in stock, and hasn't been measured since it was offered.
pub fn State.check_stamps(self, stamps: [Stamp]) -> List<Pick> {
  claim succeeds == every stamp in stamps { @is_current(stamp) }
  claim if succeeds {
    result.map(pick => pick.serial) == stamps.map(stamp => stamp.serial) and @has_all(result)
  }

  var picks = List<Pick>()
  for stamp in stamps {
    part = @part_in_stock(stamp.serial)
    if part.revision != stamp.revision { fail Rejection(:stale, stamp.serial) }
    picks.push(Pick { serial: stamp.serial, part })
  }

  picks
}

// ## What the claims mean

// It's the State that the store last gave.
pub spec fn is_latest(state: State) -> Bool {
  last saved_state.Database<State>.state returned latest and identical(latest.value, state)
}

// The part is in stock, with just these measurements.
pub spec fn State.has_in_stock(self, pick: Pick) -> Bool {
  @stock.row(pick.serial) is some(part) and identical(part, pick.part)
}

// The part in stock that the stamp names, if it hasn't been measured again.
pub spec fn State.pick_for(self, stamp: Stamp) -> Pick? {
  part = try @stock.row(stamp.serial)
  if part.revision == stamp.revision { Pick { serial: stamp.serial, part } } else { none }
}

pub spec fn State.has_all(self, picks: [Pick]) -> Bool {
  every pick in picks { @has_in_stock(pick) }
}

pub spec fn State.has_design(self, name: Name, design: Design) -> Bool {
  @designs.row(name) == design
}

// Each part in stock has been measured since the earlier State, or else is just as it was there.
// Every change keeps to this, so a State follows all those before it.
pub spec fn State.follows(self, earlier: State) -> Bool {
  @latest_revision >= earlier.latest_revision and every serial: Serial {
    if @stock.row(serial) is some(part) and part.revision <= earlier.latest_revision {
      earlier.has_in_stock(Pick { serial, part })
    }
  }
}
