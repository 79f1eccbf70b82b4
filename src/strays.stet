// Finds the *strays*, which are the few parts that are far outside the rest of a level. That only
// decides how soon a search ends, and never what it finds.
import ./problem { Candidate, Range }

// A level can have this many strays, or a tenth of its parts if that's more, but never half.
const few = 10

// A stray is more than this many times as far from the rest as they are from each other.
const far = 3

// Returns the strays' numbers. Those that can put a total the least far out come first.
pub fn find(levels: [List<Candidate>], total_count: Size) -> List<Size> {
  var harms = Map<Size, F64>()
  for t in 0..total_count {
    bulks = levels.map(level => bulk_of(level, t))
    sway = bulks.sum(bulk => bulk.width())
    for depth, bulk in bulks {
      for candidate in levels[depth] {
        distance = max(bulk.low - candidate.effects[t], candidate.effects[t] - bulk.high)
        if distance <= far * bulk.width() { continue }
        edit harm = harms.get_or_insert(candidate.part, 0.0)
        harm = max(harm, F64(distance) / F64(sway + 1))
      }
    }
  }

  harms.entry_list().sorted_by(entry => entry.value).map(entry => entry.key)
}

// The narrowest range that has the effects on total t of all but a few of the candidates.
fn bulk_of(level: [Candidate], t: Size) -> Range {
  if level.is_empty() { return Range { low: 0, high: 0 } }
  var effects = level.map(candidate => candidate.effects[t])
  effects.sort_by_int(effect => effect)

  left_out = min(max(few, level.size / 10), (level.size - 1) / 2)
  ranges = List.filled_by(left_out + 1, below => {
    Range { low: effects[below], high: effects[level.size - 1 - left_out + below] }
  })

  ranges.min_by(range => range.width()) else panic("there's at least one")
}
