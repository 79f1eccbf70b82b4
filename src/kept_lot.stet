// The lot that a session keeps for REPLACE and BUILD, however old its drafts are.
import ./drafts { Draft, has_part }
import ./lots
import ./names { Serial }
import ./parts { Revision, Stamp }

pub type KeptLot {
  pub readonly sets: List<Draft> = [],

  // A part that has been taken out may be chipped, so it's passed over until it's measured again.
  // For each, this has the stock's latest revision at the time that it left.
  taken_out: Map<Serial, Revision> = Map(),
}
  claim lots.share_no_part(@sets)

// Where a part is in a lot.
pub data SetSlot { set: Size, slot: Size }

pub fn KeptLot.new(take sets: List<Draft> = []) -> KeptLot {
  proved require lots.share_no_part(sets)
  claim result.is_new(old sets)

  KeptLot { sets }
}

pub fn KeptLot.find(self, serial: Serial) -> SetSlot? {
  claim (result is not none) == has_part(@sets, serial)
  claim if result is some(at) { @stamp_at(at)?.serial == serial }

  for set, draft in @sets {
    if draft.stamps.find_where(stamp => stamp.serial == serial) is some(slot) {
      return SetSlot { set, slot }
    }
  }

  none
}

pub fn KeptLot.serials(self) -> Set<Serial> {
  claim every serial: Serial { result.has(serial) == has_part(@sets, serial) }

  var serials = Set<Serial>()
  for draft in @sets {
    for stamp in draft.stamps { serials.add(stamp.serial) }
  }

  serials
}

// Puts a mended set in the old one's place. If the slot has another part now, the old one has been
// taken out.
pub fn KeptLot.put(edit self, at: SetSlot, take mended: Draft, latest_revision: Revision) {
  proved require @has_room_for(mended, at.set)
  claim @has_put(old self, at, old mended, latest_revision)

  serial = @sets[at.set].stamps[at.slot].serial
  if mended.stamps[at.slot].serial != serial { @taken_out[serial] = latest_revision }
  @sets[at.set] = mended
}

// Whether a part has been taken out, and hasn't been measured since.
pub fn KeptLot.passes_over(self, serial: Serial, revision: Revision) -> Bool {
  @taken_out.get(serial) is some(then) and revision <= then
}

// ## What the claims mean

// It has these sets, and no part has been taken out of it.
pub spec fn KeptLot.is_new(self, sets: [Draft]) -> Bool {
  identical(@sets, sets) and @taken_out.is_empty()
}

pub spec fn KeptLot.stamp_at(self, at: SetSlot) -> Stamp? {
  (try @sets.get(at.set)).stamps.get(at.slot)
}

// The part isn't in the lot, and if it was taken out, it has been measured since.
pub spec fn KeptLot.is_spare(self, stamp: Stamp) -> Bool {
  not has_part(@sets, stamp.serial)
    and if @taken_out.get(stamp.serial) is some(then) { stamp.revision > then }
}

// The draft shares no part with any set but this one.
pub spec fn KeptLot.has_room_for(self, draft: Draft, set: Int) -> Bool {
  every other, each in @sets { other == set or lots.are_apart(each.picks, draft.picks) }
}

// **Taking out.** The mended set has taken the old one's place. The slot's old part is recorded if
// it has left, and no other part is recorded or forgotten.
pub spec fn KeptLot.has_put(
  self,
  before: KeptLot,
  at: SetSlot,
  mended: Draft,
  latest_revision: Revision,
) -> Bool {
  named = before.stamp_at(at)?.serial
  @sets.size == before.sets.size
    and (every set, each in before.sets {
      identical(@sets[set], if set == at.set { mended } else { each })
    })
    and every serial: Serial {
      if serial == named and mended.stamps.get(at.slot)?.serial != serial {
        @taken_out.get(serial) == latest_revision
      } else {
        @taken_out.get(serial) == before.taken_out.get(serial)
      }
    }
}
