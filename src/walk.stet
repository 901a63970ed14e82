// Visits each shared setting that keeps every stage within its limits. It counts like an odometer:
// the last stage's factor changes fastest.
part proofs/walk

import ./frequency { Frequency }
import ./setting
import ./stage { Factor }
import ./tree { Tree }

// A position in the walk. At a setting it has a level for each stage, and on the way to the next
// it has fewer. A copy goes on independently.
pub type Walk { levels: List<Level> = [], is_over: Bool = false }

data Level { factor: Factor, last_factor: Factor, input: Frequency }

// No setting keeps every stage within its limits.
pub data NoSetting {}

// Returns a walk that's at the first setting.
pub fn Walk.start(tree: Tree) -> Walk {
  claim never panics
  claim terminates
  claim fails == (setting.all(tree).size == 0)
  claim if succeeds { result.position(tree) == 0 and result.is_at_setting(tree) }

  var walk = Walk {}
  if not walk.seek(tree) { fail NoSetting {} }
  walk
}

// How many of `setting.all(tree)` the walk has left behind. It's none if it's another tree's walk.
pub spec fn Walk.position(self, tree: Tree) -> Int? {
  opaque

  claim if result is some(at) { 0 <= at <= setting.all(tree).size }

  if @is_over { return setting.all(tree).size }
  at = setting.all(tree).size - ahead(tree, @levels).size
  if is_path(tree, @levels) and at >= 0 and ahead(tree, @levels) == setting.all(tree)[at..] {
    at
  } else {
    none
  }
}

pub spec fn Walk.is_at_setting(self, tree: Tree) -> Bool {
  not @is_over
    and @levels.size == tree.stages.size
    and @position(tree) is some(at)
    and at < setting.all(tree).size
}

pub fn Walk.factors(self, tree: Tree) -> List<Factor> {
  proved require @is_at_setting(tree)
  claim if @position(tree) is some(at) { result == setting.all(tree)[at] }

  proof at_setting(tree, @levels)
  @levels.map(level => level.factor)
}

// Returns the clock that the ports share at this setting.
pub fn Walk.clock(self, tree: Tree) -> Frequency {
  proved require @is_at_setting(tree)
  claim never panics
  claim if @position(tree) is some(at) { setting.output(tree, setting.all(tree)[at]) == result }

  @output(tree)
}

// Returns the output of the last stage that has a factor.
fn Walk.output(self, tree: Tree) -> Frequency {
  proved require is_path(tree, @levels)
  claim never panics
  claim setting.output(tree, factors_of(@levels)) == result

  level = @levels.last() else return tree.source()

  // A Tree's bound on its dividers is what keeps this from overflowing.
  proof tree.divisor_fits(@levels.size - 1, level.input.divisor, level.factor)
  tree.stages[@levels.size - 1].output(level.input, level.factor)
}

// Goes on to the next setting, unless it's at one, however far that is. Returns false if there's
// none left.
pub fn Walk.seek(edit self, tree: Tree) -> Bool {
  proved require @position(tree) is not none
  claim never panics
  claim terminates
  claim @position(tree) == (old self).position(tree)
  claim if result { @is_at_setting(tree) } else { @position(tree) == setting.all(tree).size }

  while not @is_over and @levels.size < tree.stages.size {
    decreases if @is_over { 0 } else { tries_left(tree, @levels) }

    @try_stage(tree)
  }

  proof if not @is_over { at_setting(tree, @levels) }
  not @is_over
}

// Leaves `count` settings behind, and goes on to the next, which has to exist.
pub fn Walk.advance(edit self, tree: Tree, count: Size) {
  proved require @position(tree) is some(at) and at + count < setting.all(tree).size
  spec target = ((old self).position(tree) else 0) + count
  claim never panics
  claim terminates
  claim @position(tree) == target and @is_at_setting(tree)

  var left = count
  while @seek(tree) and left > 0 {
    invariant @position(tree) == target - left
    decreases left

    left -= @pass_run(tree, left)
  }
}

// Leaves up to `count` settings behind, and returns how many. Any number of dead ends may lie
// between two settings, so it stops after `moves` moves, wherever it is.
pub fn Walk.scout(edit self, tree: Tree, count: Size, moves: Size) -> Size {
  proved require @position(tree) is not none
  spec first = (old self).position(tree) else 0
  claim never panics
  claim terminates
  claim result <= count and @position(tree) == first + result
  claim if (old self).is_at_setting(tree) and count > 0 and moves > 0 { result > 0 }

  var passed: Size = 0
  for move in 0..moves {
    invariant if (old self).is_at_setting(tree) and passed == 0 {
      move == 0 and @is_at_setting(tree)
    }

    if @is_over or passed == count { break }
    if @levels.size < tree.stages.size {
      @try_stage(tree)
    } else {
      passed += @pass_run(tree, count - passed)
    }
  }

  passed
}

// Leaves up to `count` settings behind in one move, as far as the last stage's factors run, and
// returns how many.
fn Walk.pass_run(edit self, tree: Tree, count: Size) -> Size {
  proved require @position(tree) is not none and not @is_over
  proved require @levels.size == tree.stages.size and count > 0
  claim never panics
  claim terminates
  claim 0 < result <= count and @position(tree) == ((old self).position(tree) else 0) + result

  spec before = @levels
  edit level = @levels.last() else {
    @is_over = true
    return 1
  }

  rest_of_run = level.last_factor - level.factor
  proof leave_run(tree, before, rest_of_run)
  if count <= rest_of_run {
    level.factor += count
    proof pass_over(tree, before, @levels, count)
    return count
  }

  _ = @levels.pop()
  @is_over = not @carry(tree)
  rest_of_run + 1
}

// Gives the next stage its first allowed factor, or backs up if it has none.
fn Walk.try_stage(edit self, tree: Tree) {
  proved require @position(tree) is not none and not @is_over and @levels.size < tree.stages.size
  claim never panics
  claim terminates
  claim @position(tree) == (old self).position(tree)
  claim @is_over or tries_left(tree, @levels) < tries_left(tree, old @levels)

  input = @output(tree)
  allowed = tree.stages[@levels.size].allowed_factors(input)
  proof add_level(tree, @levels, input, allowed)
  if allowed is some(factors) {
    @levels.push(Level { factor: factors.first, last_factor: factors.last, input })
  } else {
    @is_over = not @carry(tree)
  }
}

// Steps the last level that has a factor left, and drops the levels after it.
fn Walk.carry(edit self, tree: Tree) -> Bool {
  proved require is_path(tree, @levels)
  claim never panics
  claim terminates
  claim if result { tries_left(tree, @levels) == tries_later(tree, old @levels) }
  claim if result {
    is_path(tree, @levels) and ahead(tree, @levels) == later(tree, old @levels)
  } else {
    later(tree, old @levels).size == 0
  }

  while edit @levels.last() is some(level) {
    invariant is_path(tree, @levels) and later(tree, @levels) == later(tree, old @levels)
    invariant tries_later(tree, @levels) == tries_later(tree, old @levels)

    spec before = @levels
    proof last_level(tree, before)
    if level.factor < level.last_factor {
      level.factor += 1
      proof step_last(tree, before, @levels)
      return true
    }

    _ = @levels.pop()
  }

  false
}
