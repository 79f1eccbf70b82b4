// A design says which parts go into an assembly, and how their deviations add up to errors.
import ./names { Name }
import ./rejection { Rejection }

pub const max_slots = 32
pub const max_tolerances = 16
pub const max_terms = 512  // This is enough to weigh every measurement of every slot.

pub type Weight = Int where -1_000_000 <= it <= 1_000_000
pub type Limit = Int where -1_000_000_000_000_000 <= it <= 1_000_000_000_000_000

// A place for one part of a kind. Several slots may take the same kind.
pub data Slot { name: Name, kind: Name }

// One cell of the design's table: each unit of this deviation adds `weight` units of error.
pub data Term { slot: Size, measurement: Name, weight: Weight }

// A set meets a tolerance if the sum of the terms is from `low` to `high`, inclusive.
pub data Tolerance { name: Name, low: Limit, high: Limit, terms: List<Term> }
  where low <= high and terms.size <= max_terms

pub data Design { slots: List<Slot>, tolerances: List<Tolerance> }
  where 1 <= slots.size <= max_slots
    and 1 <= tolerances.size <= max_tolerances
    and tolerances.all(tolerance => tolerance.terms.all(term => term.slot < slots.size))

pub fn find_slot(slots: [Slot], name: Name) -> Size {
  slots.find_where(slot => slot.name == name) else fail Rejection(:no_slot, name)
}
