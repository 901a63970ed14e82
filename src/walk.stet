// Visits each shared setting that keeps every stage within its limits. It counts like an odometer:
// the last stage's factor changes fastest.
part proofs/walk

import ./frequency { Frequency }
import ./setting
import ./stage { Factor }
import ./tree { Tree }

// A position in the walk, with one level for each stage. A copy goes on independently.
pub type Walk { levels: List<Level> = [] }

data Level { factor: Factor, last_factor: Factor, input: Frequency }

// No setting keeps every stage within its limits.
pub data NoSetting {}

// Returns a walk that's at the first setting.
pub fn Walk.start(tree: Tree) -> Walk {
  claim never panics
  claim terminates
  claim fails == (setting.all(tree).size == 0)
  claim if succeeds { result.position(tree) == 0 }

  var walk = Walk {}
  if not walk.fill(tree) { fail NoSetting {} }
  walk
}

// Where the walk is in `setting.all(tree)`. It's none if the walk is over, or is another tree's.
pub spec fn Walk.position(self, tree: Tree) -> Int? {
  opaque

  claim if result is some(at) { 0 <= at < setting.all(tree).size }

  at = setting.all(tree).size - ahead(tree, @levels).size
  is_at_setting = is_path(tree, @levels) and @levels.size == tree.stages.size
  if is_at_setting
      and 0 <= at < setting.all(tree).size
      and ahead(tree, @levels) == setting.all(tree)[at..] {
    at
  } else {
    none
  }
}

pub fn Walk.factors(self, tree: Tree) -> List<Factor> {
  claim if @position(tree) is some(at) { result == setting.all(tree)[at] }

  proof if @position(tree) is not none { at_setting(tree, @levels) }
  @levels.map(level => level.factor)
}

// Returns the clock that the ports share at this setting.
pub fn Walk.clock(self, tree: Tree) -> Frequency {
  proved require @position(tree) is not none
  claim never panics
  claim if @position(tree) is some(at) { setting.output(tree, setting.all(tree)[at]) == result }

  @output(tree)
}

// Returns the output of the last stage that has a factor.
fn Walk.output(self, tree: Tree) -> Frequency {
  proved require is_path(tree, @levels)
  claim never panics
  claim setting.output(tree, factors_of(@levels)) == result

  level = @levels.last() else return tree.source()

  // A Tree's bound on its dividers is what keeps this from overflowing.
  proof tree.divisor_fits(@levels.size - 1, level.input.divisor, level.factor)
  tree.stages[@levels.size - 1].output(level.input, level.factor)
}

// Moves on by `count` settings, and passes over a run of the last stage's factors in one step.
// Returns false if there weren't that many, and then the walk is over.
pub fn Walk.advance(edit self, tree: Tree, count: Size = 1) -> Bool {
  proved require count > 0 and @position(tree) is not none
  spec target = ((old self).position(tree) else 0) + count
  claim never panics
  claim terminates
  claim result == (target < setting.all(tree).size)
  claim if result { @position(tree) == target }

  var left = count
  while edit @levels.last() is some(level) {
    invariant is_path(tree, @levels) and @levels.size == tree.stages.size
    invariant ahead(tree, @levels) == setting.all(tree)[target - left..]
    decreases left

    spec before = @levels
    rest_of_run = level.last_factor - level.factor
    proof leave_run(tree, before, rest_of_run)
    if left <= rest_of_run {
      level.factor += left
      proof pass_over(tree, before, @levels, left)
      return true
    }

    left -= rest_of_run + 1
    _ = @levels.pop()
    if not (@carry(tree) and @fill(tree)) { break }
  }

  false
}

// Gives each remaining stage its first allowed factor, and backs up from one that has none.
fn Walk.fill(edit self, tree: Tree) -> Bool {
  proved require is_path(tree, @levels)
  claim never panics
  claim terminates
  claim if result {
    is_path(tree, @levels)
      and @levels.size == tree.stages.size
      and ahead(tree, @levels) == ahead(tree, old @levels)
  } else {
    ahead(tree, old @levels).size == 0
  }

  while tree.stages.get(@levels.size) is some(next) {
    invariant is_path(tree, @levels) and ahead(tree, @levels) == ahead(tree, old @levels)
    decreases tries_left(tree, @levels)

    input = @output(tree)
    allowed = next.allowed_factors(input)
    proof add_level(tree, @levels, input, allowed)
    if allowed is some(factors) {
      @levels.push(Level { factor: factors.first, last_factor: factors.last, input })
    } else if not @carry(tree) {
      return false
    }
  }

  true
}

// Steps the last level that has a factor left, and drops the levels after it.
fn Walk.carry(edit self, tree: Tree) -> Bool {
  proved require is_path(tree, @levels)
  claim never panics
  claim terminates
  claim if result { tries_left(tree, @levels) == tries_later(tree, old @levels) }
  claim if result {
    is_path(tree, @levels) and ahead(tree, @levels) == later(tree, old @levels)
  } else {
    later(tree, old @levels).size == 0
  }

  while edit @levels.last() is some(level) {
    invariant is_path(tree, @levels) and later(tree, @levels) == later(tree, old @levels)
    invariant tries_later(tree, @levels) == tries_later(tree, old @levels)

    spec before = @levels
    proof last_level(tree, before)
    if level.factor < level.last_factor {
      level.factor += 1
      proof step_last(tree, before, @levels)
      return true
    }

    _ = @levels.pop()
  }

  false
}
