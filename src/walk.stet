// Visits each shared setting that keeps every stage within its limits. It counts like an odometer:
// the last stage's factor changes fastest.
import ./frequency { Frequency }
import ./stage { Factor }
import ./tree { Tree }

// A position in the walk, with one level for each stage. A copy goes on independently.
pub type Walk { levels: List<Level> = [], furthest_stage: Size = 0 }

data Level { factor: Factor, last_factor: Factor, input: Frequency }

// No setting gets this stage within its limits while the stages before it are within theirs.
pub data Blocked { stage: Size }

// Returns a walk that's at the first setting.
pub fn Walk.start(tree: Tree) -> Walk {
  var walk = Walk {}
  if not walk.fill(tree) { fail Blocked { stage: walk.furthest_stage } }
  walk
}

pub fn Walk.factors(self) -> List<Factor> { @levels.map(level => level.factor) }

// Returns the output of the last stage that has a factor.
pub fn Walk.clock(self, tree: Tree) -> Frequency {
  level = @levels.last() else return tree.source()
  tree.stages[@levels.size - 1].output(level.input, level.factor)
}

// Moves on by `count` settings, and passes over a run of the last stage's factors in one step.
// Returns false if there weren't that many, and then the walk is over.
pub fn Walk.advance(edit self, tree: Tree, count: Size = 1) -> Bool {
  var left = count
  while edit @levels.last() is some(level) {
    rest_of_run = level.last_factor - level.factor
    if left <= rest_of_run {
      level.factor += left
      return true
    }

    left -= rest_of_run + 1
    _ = @levels.pop()
    if not (@carry() and @fill(tree)) { break }
  }

  false
}

// Gives each remaining stage its first allowed factor, and backs up from one that has none.
fn Walk.fill(edit self, tree: Tree) -> Bool {
  while tree.stages.get(@levels.size) is some(next) {
    @furthest_stage = max(@furthest_stage, @levels.size)
    input = @clock(tree)
    if next.allowed_factors(input) is some(factors) {
      @levels.push(Level { factor: factors.first, last_factor: factors.last, input })
    } else if not @carry() {
      return false
    }
  }

  true
}

// Steps the last level that has a factor left, and drops the levels after it.
fn Walk.carry(edit self) -> Bool {
  while edit @levels.last() is some(level) {
    if level.factor < level.last_factor {
      level.factor += 1
      return true
    }

    _ = @levels.pop()
  }

  false
}
