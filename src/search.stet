// Searches the shared settings for the one with the smallest worst error.
import parallel
import ./frequency { Frequency }
import ./score { Score }
import ./setting
import ./stage { Factor }
import ./tree { Tree }
import ./walk { Walk }

const batches_per_round = 64

pub type BatchSize = Int where 1 <= it <= 1 << 20

// The winning setting has a factor for each stage.
pub data Choice { factors: List<Factor>, examined: Size }

// The stages can all stay within their limits, but then some port always has no allowed divider.
pub data NoDivider {}

// Examines every allowed setting, unless it meets one with no error at all, which nothing can beat.
//
// The batches of a round run on all cores, and each has the record from earlier rounds to beat.
// Their winners are then compared in order, so the choice is the same on any machine.
pub fn choose(tree: Tree, batch_size: BatchSize = 4096) -> Choice {
  var walk = Walk.start(tree), has_more = true, examined = 0
  var record: Score? = none, factors = List<Factor>()
  while has_more {
    invariant is_at(tree, walk, has_more, examined) and 0 <= examined <= setting.all(tree).size

    spec first = examined
    var starts = List<Walk>()
    while has_more and starts.size < batches_per_round {
      invariant is_at(tree, walk, has_more, first + starts.size * batch_size)
      invariant every at, start in starts { start.position(tree) == first + at * batch_size }

      starts.push(walk)
      has_more = walk.advance(tree, batch_size)
    }

    batches = parallel.map(starts, start => examine(tree, start, batch_size, record))
    for at, batch in batches {
      invariant examined == min(first + at * batch_size, setting.all(tree).size)

      if batch.winner is some(winner) and winner.score.beats(record) {
        record = winner.score
        factors = factors_after(tree, starts[at], winner.at)
        if winner.score.worst_error.numerator == 0 {
          return Choice { factors, examined: examined + winner.at + 1 }
        }
      }

      examined += batch.size
    }
  }

  if record is none { fail NoDivider {} }
  Choice { factors, examined }
}

// The walk is at this position, or else it's over and there are no settings from there on.
spec fn is_at(tree: Tree, walk: Walk, has_more: Bool, position: Int) -> Bool {
  if has_more { walk.position(tree) == position } else { position >= setting.all(tree).size }
}

data Batch { size: Size, winner: score.Winner? }

fn examine(tree: Tree, start: Walk, count: BatchSize, record: Score?) -> Batch {
  proved require start.position(tree) is not none
  spec first = start.position(tree) else 0
  claim never panics
  claim result.size == min(count, setting.all(tree).size - first)
  claim if result.winner is some(winner) { winner.at < result.size }

  clocks = clocks_from(tree, start, count)
  Batch { size: clocks.size, winner: score.best_clock(tree.ports, clocks, record) }
}

// Returns the clocks of the next `count` settings, or of as many as there are.
fn clocks_from(tree: Tree, start: Walk, count: BatchSize) -> List<Frequency> {
  proved require start.position(tree) is not none
  spec first = start.position(tree) else 0
  claim never panics
  claim result.size == min(count, setting.all(tree).size - first)
  claim every at, clock in result { setting.output(tree, setting.all(tree)[first + at]) == clock }

  var walk = copy start, clocks: List<Frequency> = [start.clock(tree)]
  while clocks.size < count {
    invariant 1 <= clocks.size <= count and walk.position(tree) == first + clocks.size - 1
    invariant every at, clock in clocks {
      setting.output(tree, setting.all(tree)[first + at]) == clock
    }

    if not walk.advance(tree) { break }
    clocks.push(walk.clock(tree))
  }

  clocks
}

fn factors_after(tree: Tree, start: Walk, count: Size) -> List<Factor> {
  proved require start.position(tree) is some(first) and first + count < setting.all(tree).size
  claim never panics
  claim if start.position(tree) is some(first) { result == setting.all(tree)[first + count] }

  var walk = copy start
  if count > 0 and not walk.advance(tree, count) { panic("the walk reached this setting before") }
  walk.factors(tree)
}
