// What one connection keeps between requests. None of it is saved.
import tasks
import server/saved_state
import ./draft_log { DraftLog }
import ./finder { Finder }
import ./kept_lot { KeptLot }
import ./lots { SetCount }
import ./mending
import ./names { Name, Serial }
import ./packer
import ./plan { make_plan }
import ./queries { Pin, Query }
import ./rejection { Rejection }
import ./state { State, database, is_latest }
import ./work { Budget, max_restarts, steps_per_turn }

pub type Session {
  finder: Finder? = none,
  pub readonly drafts: DraftLog = DraftLog(),
  pub readonly lot: KeptLot = KeptLot(),
}
  // **Numbers.** A draft's number never comes to name another.
  claim every pub method { @drafts.keeps_numbers_of(old @drafts) }

pub fn Session.new() -> Session { Session {} }

pub fn Session.search(edit self, design_name: Name, pins: [Pin]) -> Text {
  claim if succeeds {
    @finder is some(finder)
      and last saved_state.Database<State>.state returned state
      and finder.query.asks_for(state, design_name, pins)
  }

  claim if fails { identical(self, old self) }

  state = database.state()
  query = Query(state, design_name, pins)
  plan = make_plan(query, state) else fail Rejection(:busy, "server")

  var reply = "OK"
  for slot, count in plan.candidate_counts { reply.add(" {query.design.slots[slot].name}={count}") }

  @finder = Finder(query, plan)
  reply
}

// Each turn reads the state afresh, so the answer is true of the stock at the time that it's given.
pub fn Session.next(edit self, step_limit: Size) -> Text {
  // **Work limit.** These two replies come only from a search that reached its end.
  claim if succeeds and result == "NONE" { last Finder.next returned :none_exists }
  claim if succeeds and result == "DONE" { last Finder.next returned :all_offered }

  // **Offering.** Any other reply shows the finder's offer, with the new number that it's kept
  // under.
  claim if succeeds and result is not "NONE" | "DONE" | "LIMIT" {
    last Finder.next returned :offer(draft)
      and @finder is some(finder)
      and @drafts.has_offered(old @drafts, draft, finder.query.design, result)
  }

  // No offer is dropped, and the record of what was offered isn't started afresh.
  claim before Finder.next(_, _, _) { Finder.next never returned :offer(_) }
  claim if Finder.next returned :offer(_) { succeeds and result is not "NONE" | "DONE" | "LIMIT" }
  claim never uses Finder.new

  // Each turn and each plan is given the stock as the store last gave it.
  claim before Finder.next(_, state, _) { is_latest(state) }
  claim before make_plan(_, state) { is_latest(state) }
  claim identical(@finder?.query, old @finder?.query)

  edit finder = @finder else fail Rejection(:no_search, "session")
  var steps_left = step_limit, restarts_left = max_restarts
  while steps_left > 0 and tasks.yield_now() {
    var turn: Size = min(steps_left, steps_per_turn)
    steps_left -= turn
    state = database.state()
    finder.query.check_pins(state)
    match finder.next(state, edit turn) {
      :offer(draft) => return @drafts.offer(draft, finder.query.design)
      :none_exists => return "NONE"
      :all_offered => return "DONE"
      :out_of_steps => {}
      :outdated => {
        if restarts_left == 0 { break }
        finder.start_over(make_plan(finder.query, state) else break)
        restarts_left -= 1
        steps_left += turn
      }
    }
  }

  "LIMIT"
}

// Returns the lines of the reply.
pub fn Session.find_lot(
  edit self,
  design_name: Name,
  count: SetCount,
  budget: Budget,
) -> List<Text> {
  // **Lots.** The lot is for the design and the count that were asked for, with no pins.
  claim before packer.find_lot(query, wanted, _) {
    wanted == count
      and last saved_state.Database<State>.state returned state
      and query.asks_for(state, design_name, [])
  }

  // The session keeps its sets, and each is the draft with the next number.
  claim if succeeds {
    last packer.find_lot returned lot
      and @lot.is_new(lot.drafts)
      and result.size == lot.drafts.size + 1
      and result[0] == "LOT {lot.drafts.size} {lot.verdict.word}"
      and @drafts.count == (old @drafts).count + lot.drafts.size
      and every at, draft in lot.drafts {
        identical(@drafts.numbered((old @drafts).count + at + 1), some(draft))
      }
  }

  claim identical(@finder, old @finder)
  claim if fails { identical(self, old self) }

  query = Query(database.state(), design_name, [])
  lot = packer.find_lot(query, count, budget)
  var lines: List<Text> = ["LOT {lot.drafts.size} {lot.verdict.word}"]
  spec first_line = lines[0]
  for at, draft in lot.drafts {
    invariant lines.size == at + 1
      and lines[0] == first_line
      and @drafts.count == (old @drafts).count + at
    invariant every done in 0..at {
      identical(@drafts.numbered((old @drafts).count + done + 1), some(lot.drafts[done]))
    }

    lines.push(@drafts.offer(draft, query.design))
  }

  @lot = KeptLot(lot.drafts)
  lines
}

// It never waits, so the reply is true of the stock at the time that it's given.
pub fn Session.replace_part(edit self, serial: Serial) -> Text {
  // **Replacing.** It mends the slot that has this part, from the stock as the store last gave it.
  claim before mending.mend(lot, at, query, state) {
    identical(lot, old @lot)
      and lot.stamp_at(at)?.serial == serial
      and is_latest(state)
      and query.asks_for(state, lot.sets[at.set].design, [])
  }

  // The new set takes the old one's place, and is the draft with the next number.
  claim if succeeds {
    last mending.mend(_, at, query, now) returned draft
      and @lot.has_put(old @lot, at, draft, now.latest_revision)
      and @drafts.has_offered(old @drafts, draft, query.design, result)
  }

  claim identical(@finder, old @finder)
  claim if fails { identical(self, old self) }

  if @lot.sets.is_empty() { fail Rejection(:no_lot, "session") }
  at = @lot.find(serial) else fail Rejection(:not_in_lot, serial)
  state = database.state()
  query = Query(state, @lot.sets[at.set].design, [])
  draft = mending.mend(@lot, at, query, state)
  @lot.put(at, draft, state.latest_revision)
  @drafts.offer(draft, query.design)
}
