// The limits on the work of a NEXT or a LOT. Work is counted in *steps*, each of which is a step of
// a search, or anything else that takes about as long.
import tasks

// The number that a client may give to NEXT or to LOT.
pub type AskedLimit = Size where 1 <= it <= 100_000_000

pub const plain_next_steps = 1_000_000

// A LOT's number counts *units* of this many steps, though README.md calls them steps too.
const steps_per_unit = 25
pub const plain_lot_units = 20_000_000

// Other connections get a turn after this many steps. The length of a turn decides whether a search
// or its scout finds a set first, so NEXT and LOT have to agree on it to find the same set.
pub const steps_per_turn = 20_000

// How often one request may start over. This keeps it short while the stock keeps changing, however
// many steps it has left.
pub const max_restarts = 3

// What a LOT pays for a plan, for each part that it looks at for each slot. It's what that takes in
// the largest design.
pub const steps_to_plan_a_part = 600

// A LOT catches up with one set at a time only if its plans have up to this many parts, which is 8
// slots with 500 parts each. With more, a plan for each set could take over ten seconds.
pub const max_parts_to_catch_up = 8 * 500

// At that size there may be 500 sets. Each takes up to a plain NEXT's 1,000,000 steps, and a plan
// of 2,004 parts on average, which costs 1,202,400. That comes to just over 44,000,000 units.
const plain_catch_up_units = 45_000_000

// What one LOT may spend, however often it starts over. packer.pack shows which stage spends which.
// Catching up has a limit of its own, so that neither it nor trading can take the other's work.
pub data Budget { main: Work, catch_up: Work }

pub fn Budget.new(units: AskedLimit) -> Budget {
  catch_up_units = units * plain_catch_up_units / plain_lot_units
  Budget { main: Work(units * steps_per_unit), catch_up: Work(catch_up_units * steps_per_unit) }
}

// Some steps to spend. Spending them is also what gives other connections their turns.
pub type Work {
  pub readonly limit: Size,
  pub readonly left: Size,
  since_turn: Size = 0,
  is_canceled: Bool = false,
}

pub fn Work.new(limit: Size) -> Work { Work { limit, left: limit } }

// Counts work that has been done, which may be a little more than was left.
pub fn Work.spend(edit self, steps: Size) {
  @left -= min(steps, @left)
  @since_turn += steps
  if @since_turn >= steps_per_turn { @give_turn() }
}

// Lets other connections run. Once the server is shutting down, no work is left.
pub fn Work.give_turn(edit self) {
  @since_turn = 0
  if @is_canceled or tasks.yield_now() { return }
  @is_canceled = true
  @left = 0
}
