// The *strays* are the few parts that are far outside the rest of a level. They draw a search's
// first choices off center, and keep it from pruning, since one of them could always make up for
// the rest. This module has all that's done about them, as a plan is made:
// 1. `find` picks them out.
// 2. `scout_for` makes a second search without them, which takes turns with the whole one.
// 3. `drop_useless` takes out of either search those that nothing can make up for.
// The others stay in the whole search, so none of this loses a set.
import ./names { Serial }
import ./problem { Candidate, Range }
import ./set_search { SetSearch }
import ./shortlist { Shortlist }

// A level can have this many strays, or a tenth of its parts if that's more, but never half.
const few = 10

// A stray is more than this many times as far from the rest as they are from each other.
const far = 3

// How many of the nearest strays a scout may keep, if there's plainly no set with fewer.
const counts_to_keep = [0, 1, 2, 4]

// A connection's memory has no room for a scout as large as the largest plan. See test/memory.py.
const max_scout_candidates = 20_000

// Only this many of the farthest strays can be dropped, since each takes a small search.
const max_to_drop = 16

// Returns the strays' numbers, with the nearest first, as the functions below expect them. A pinned
// part is never a stray.
pub fn find(shortlist: Shortlist, pinned: [Serial?]) -> List<Size> {
  find_in(shortlist.by_slot, shortlist.limits.size)
    .filter(part => not pinned.has(shortlist.stamps.value[part].serial))
}

// Returns none if there are no strays, or if there's plainly no set without most of them.
pub fn scout_for(shortlist: Shortlist, strays: [Size]) -> SetSearch? {
  claim if result is some(scout) { shortlist.is_for(scout.query, scout.state) }

  for kept in counts_to_keep {
    if kept >= strays.size { break }
    var sample = shortlist.sample(Set.of(strays[kept..]), max_scout_candidates)
    sample.narrow()
    drop_useless(edit sample, strays[..kept])
    scout = SetSearch(sample)
    if not scout.is_hopeless() { return scout }
  }

  none
}

// Without this, a stray that's in no set could keep a search from ever reaching its end.
pub fn drop_useless(edit shortlist: Shortlist, strays: [Size]) {
  claim shortlist.keeps_sets_of(old shortlist)

  shortlist.drop_unplaceable(strays.last_items(max_to_drop))
}

// Those that can put a total the least far out come first.
fn find_in(levels: [List<Candidate>], total_count: Size) -> List<Size> {
  var harms = Map<Size, F64>()
  for t in 0..total_count {
    bulks = levels.map(level => bulk_of(level, t))
    sway = bulks.sum(bulk => bulk.width())
    for depth, bulk in bulks {
      for candidate in levels[depth] {
        distance = max(bulk.low - candidate.effects[t], candidate.effects[t] - bulk.high)
        if distance <= far * bulk.width() { continue }
        edit harm = harms.get_or_insert(candidate.part, 0.0)
        harm = max(harm, F64(distance) / F64(sway + 1))
      }
    }
  }

  harms.entry_list().sorted_by(entry => entry.value).map(entry => entry.key)
}

// The narrowest range that has the effects on total t of all but a few of the candidates.
fn bulk_of(level: [Candidate], t: Size) -> Range {
  if level.is_empty() { return Range { low: 0, high: 0 } }
  var effects = level.map(candidate => candidate.effects[t])
  effects.sort_by_int(effect => effect)

  left_out = min(max(few, level.size / 10), (level.size - 1) / 2)
  ranges = List.filled_by(left_out + 1, below => {
    Range { low: effects[below], high: effects[level.size - 1 - left_out + below] }
  })

  ranges.min_by(range => range.width()) else panic("there's at least one")
}
