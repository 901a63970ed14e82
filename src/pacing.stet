// Decides how much work the search does at a time. It examines settings in batches, a round of them
// at once, and only notices an exact plan when the round ends. So every round has to be short.
import ./tree { Tree }

pub const batches_per_round = 64
pub const settings_per_batch = 1 << 12
const moves_per_batch = 1 << 14
const tunings_per_batch = 1 << 15

// However many ports there are, a batch can afford to tune each of them this often.
const least_tunings_per_port = 8

// A batch is cheap if its budget would have paid for it this many times over.
const cheap_margin = 4

pub type BatchSize = Int where 1 <= it <= 1 << 20

// Batches begin at a safe size, whose budget can tune every port at every setting. They grow while
// they need far fewer tunings than that, and shrink if one then overspends.
pub type Pace { pub readonly batch_size: BatchSize, safe_size: BatchSize, largest_size: BatchSize }

pub fn Pace.new(tree: Tree, largest_size: BatchSize) -> Pace {
  safe_size = min(largest_size, max(tunings_per_batch / tree.ports.size, 1))
  Pace { batch_size: safe_size, safe_size, largest_size }
}

pub fn Pace.grow(edit self) { @batch_size = min(2 * @batch_size, @largest_size) }

pub fn Pace.shrink(edit self) {
  proved require @batch_size > 1

  @batch_size = min(@safe_size, @batch_size / 2)
}

// How many moves the walk may make to find one batch's settings. A batch begins with a copy of the
// walk, so in a very long chain it needs more moves to pay off.
pub fn move_limit(tree: Tree) -> Size { max(moves_per_batch, tree.stages.size) }

pub type Tunings = Int where it >= 0

// Limits the tunings in one batch. A setting may need one port tuned or all of them, so the batch's
// size doesn't say how long it will take.
pub type Budget { total: Tunings, left: Tunings }

// The batch's settings have to be tried again in smaller batches.
pub data Overspent {}

pub fn Budget.new(total: Tunings) -> Budget { Budget { total, left: total } }

pub fn Budget.for_batch(tree: Tree) -> Budget {
  Budget(max(tunings_per_batch, least_tunings_per_port * tree.ports.size))
}

pub fn Budget.spend(edit self, tunings: Size) { @left = max(@left - tunings, 0) }

// Asks to go on after `done` settings. The first is always allowed, so a batch of one never fails.
pub fn Budget.check(self, done: Size) {
  if done > 0 and @left == 0 { fail Overspent {} }
}

pub fn Budget.was_cheap(self) -> Bool { @total - @left <= @total / cheap_margin }
