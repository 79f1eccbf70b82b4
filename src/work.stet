// The work limit of one LOT. Spending from it is also what gives other connections their turns.
import tasks

// Work is counted in *tries*. A try is a step of NEXT, or anything else that takes about as long.
const tries_per_step = 25

// Other connections get a turn after this many tries. NEXT uses it too, since the length of a turn
// decides whether a search or its scout finds a set first, and a LOT has to find the same one.
pub const tries_per_turn = 20_000

pub type Work {
  pub readonly limit: Size,
  pub readonly left: Size,
  since_turn: Size = 0,
  is_canceled: Bool = false,
}

pub fn Work.new(step_limit: Size) -> Work {
  Work { limit: step_limit * tries_per_step, left: step_limit * tries_per_step }
}

// Counts work that has been done, which may be a little more than was left.
pub fn Work.spend(edit self, tries: Size) {
  @left -= min(tries, @left)
  @since_turn += tries
  if @since_turn >= tries_per_turn { @give_turn() }
}

// Lets other connections run. Once the server is shutting down, no work is left.
pub fn Work.give_turn(edit self) {
  @since_turn = 0
  if @is_canceled or tasks.yield_now() { return }
  @is_canceled = true
  @left = 0
}
