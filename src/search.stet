// Searches the shared settings for the one with the smallest worst error.
import parallel
import ./frequency { Frequency }
import ./score { Score }
import ./stage { Factor }
import ./tree { Tree }
import ./walk { Walk }

const batches_per_round = 64

pub type BatchSize = Int where 1 <= it <= 1 << 20

// The winning setting has a factor for each stage.
pub data Choice { factors: List<Factor>, examined: Size }

// The stages can all stay within their limits, but then some port always has no allowed divider.
pub data NoDivider {}

// Examines every allowed setting, unless it meets one with no error at all, which nothing can beat.
//
// The batches of a round run on all cores, and each has the record from earlier rounds to beat.
// Their winners are then compared in order, so the choice is the same on any machine.
pub fn choose(tree: Tree, batch_size: BatchSize = 4096) -> Choice {
  var walk = Walk.start(tree), has_more = true, examined = 0
  var record: Score? = none, factors = List<Factor>()
  while has_more {
    var starts = List<Walk>()
    while has_more and starts.size < batches_per_round {
      starts.push(walk)
      has_more = walk.advance(tree, batch_size)
    }

    batches = parallel.map(starts, start => examine(tree, start, batch_size, record))
    for at, batch in batches {
      if batch.winner is some(winner) and winner.score.beats(record) {
        record = winner.score
        factors = factors_after(tree, starts[at], winner.at)
        if winner.score.worst_error.numerator == 0 {
          return Choice { factors, examined: examined + winner.at + 1 }
        }
      }

      examined += batch.size
    }
  }

  if record is none { fail NoDivider {} }
  Choice { factors, examined }
}

data Batch { size: Size, winner: score.Winner? }

fn examine(tree: Tree, start: Walk, count: BatchSize, record: Score?) -> Batch {
  clocks = clocks_from(tree, start, count)
  Batch { size: clocks.size, winner: score.best_clock(tree.ports, clocks, record) }
}

// Returns the clocks of the next `count` settings, or of as many as there are.
fn clocks_from(tree: Tree, start: Walk, count: BatchSize) -> List<Frequency> {
  var walk = copy start, clocks: List<Frequency> = [start.clock(tree)]
  while clocks.size < count and walk.advance(tree) { clocks.push(walk.clock(tree)) }
  clocks
}

fn factors_after(tree: Tree, start: Walk, count: Size) -> List<Factor> {
  var walk = copy start
  if count > 0 and not walk.advance(tree, count) { panic("the walk reached this setting before") }
  walk.factors()
}
