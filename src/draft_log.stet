// The drafts that a session has been offered. They're numbered from 1, and the latest are kept.
import ./designs { Design }
import ./drafts { Draft }
import ./rejection { Rejection }

const max_drafts = 1_000

pub type DraftLog {
  latest: Deque<Draft> = Deque(),
  pub readonly count: Size = 0,  // how many have been offered
}
  claim @latest.size == min(@count, max_drafts)

pub fn DraftLog.new() -> DraftLog { DraftLog {} }

// Keeps the draft under the next number, and returns the line that shows it.
pub fn DraftLog.offer(edit self, take draft: Draft, design: Design) -> Text {
  claim @has_offered(old self, old draft, design, result) and @keeps_numbers_of(old self)

  line = "SET {@count + 1} {describe(draft, design)}"
  if @latest.size == max_drafts { _ = @latest.pop_front() }
  @latest.push_back(draft)
  @count += 1
  line
}

pub fn DraftLog.get(self, number: Size) -> Draft {
  claim succeeds == (@numbered(number) is not none)
  claim if succeeds { identical(@numbered(number), some(result)) }

  forgotten = @count - @latest.size
  @latest.get(number - forgotten - 1) else fail Rejection(:no_draft, "{number}")
}

fn describe(draft: Draft, design: Design) -> Text {
  var text = ""
  for slot, stamp in draft.stamps { text.add("{design.slots[slot].name}={stamp.serial} ") }

  text.add("|")
  for t, error in draft.errors { text.add(" {design.tolerances[t].name}={error}") }

  text
}

// ## What the claims mean

pub spec fn DraftLog.numbered(self, number: Int) -> Draft? {
  newer_count = @count - number
  if 0 <= newer_count < @latest.size {
    @latest.items()[@latest.size - 1 - newer_count]
  } else {
    none
  }
}

// This is the only new draft, and the line shows it with the number that it's kept under.
pub spec fn DraftLog.has_offered(
  self,
  before: DraftLog,
  draft: Draft,
  design: Design,
  line: Str,
) -> Bool {
  @count == before.count + 1
    and identical(@numbered(@count), some(draft))
    and line == "SET {@count} {describe(draft, design)}"
}

// A number names the same draft until 1,000 newer ones are kept, and then none.
pub spec fn DraftLog.keeps_numbers_of(self, before: DraftLog) -> Bool {
  @count >= before.count and every number in 1..=before.count {
    identical(
      @numbered(number),
      if number > @count - 1_000 { before.numbered(number) } else { none },
    )
  }
}
