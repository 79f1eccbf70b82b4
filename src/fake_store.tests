// A read-only store whose stock a test sets, even between the reads of one request.
import sim
import server/saved_state
import ./state { State }

// What a read finds, and whether its reader is canceled just then.
pub data Read { state: State, is_canceled: Bool = false }

pub shared type FakeStock { state: State = State(), coming: Deque<Read> = Deque() }

pub fn FakeStock.new() -> FakeStock { FakeStock {} }

pub fn FakeStock.set(edit self, take state: State) { @state = state }

// Each read takes the next of these. Once they've run out, the stock stays as it is.
pub fn FakeStock.queue(edit self, take read: Read) { @coming.push_back(read) }

pub fn FakeStock.read(edit self) -> Frozen<State> {
  if @coming.pop_front() is some(next) {
    if next.is_canceled { Sim.disconnect(Sim.caller()) }
    @state = next.state
  }

  Frozen.of(copy @state)
}

pub shared port Stock = FakeStock { set, queue, read }

pub data FakeStore {}

pub FakeStore is saved_state.Store<State> {
  fn state(self) -> Frozen<State> { Stock.read() }
  forward members, jobs, upload_folder, number, turn, take_step, tend_engine
}
