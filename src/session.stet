// What one connection keeps between requests. None of it is saved.
import cores
import tasks
import ./designs { Design }
import ./drafts { Draft }
import ./finder { Answer, Finder }
import ./names { Name }
import ./queries { Pin, Query }
import ./rejection { Rejection }
import ./state { database }

// Other connections get a turn after this many steps of a search.
const steps_per_turn = 20_000

const max_drafts = 1_000

// Drafts are numbered from 1, and only the latest are kept.
pub type Session { finder: Finder? = none, drafts: Deque<Draft> = Deque(), draft_count: Size = 0 }

pub fn Session.new() -> Session { Session {} }

pub fn Session.search(edit self, design_name: Name, pins: [Pin]) -> Text {
  state = database.state()
  query = Query(state, design_name, pins)
  @finder = none  // This frees the last search's memory before the next needs its own.
  finder = cores.compute(() => Finder(state, query)) else fail Rejection(:busy, "server")

  var reply = "OK"
  for slot, count in finder.candidate_counts() {
    reply.add(" {query.design.slots[slot].name}={count}")
  }

  @finder = finder
  reply
}

pub fn Session.next(edit self, step_limit: Size) -> Text {
  edit finder = @finder else fail Rejection(:no_search, "session")
  match search_in_turns(edit finder, step_limit) {
    :offer(draft) => {
      if @drafts.size == max_drafts { _ = @drafts.pop_front() }
      @drafts.push_back(draft)
      @draft_count += 1
      "SET {@draft_count} {describe_draft(draft, finder.query.design)}"
    }
    :out_of_steps => "LIMIT"
    :none_exists => "NONE"
    :all_offered => "DONE"
    :stock_changed => "CHANGED"
  }
}

pub fn Session.draft(self, number: Size) -> Draft {
  forgotten = @draft_count - @drafts.size
  @drafts.get(number - forgotten - 1) else fail Rejection(:no_draft, "{number}")
}

// Each turn reads the state afresh, so the answer is true of the stock at the time that it's given.
fn search_in_turns(edit finder: Finder, step_limit: Size) -> Answer {
  var steps_left = step_limit
  loop {
    var turn: Size = min(steps_left, steps_per_turn)
    steps_left -= turn
    answer = finder.next(database.state(), edit turn)
    if answer is not :out_of_steps or steps_left == 0 or not tasks.yield_now() { return answer }
  }
}

fn describe_draft(draft: Draft, design: Design) -> Text {
  var text = ""
  for slot, stamp in draft.stamps { text.add("{design.slots[slot].name}={stamp.serial} ") }

  text.add("|")
  for t, error in draft.errors { text.add(" {design.tolerances[t].name}={error}") }

  text
}
