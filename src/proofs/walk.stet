// Why the walk goes through `setting.all` in order. Its levels stand for the settings that are
// still ahead of it, and each of its moves either keeps those, or drops some from the front.
part of walk

spec fn factors_of(levels: [Level]) -> [Factor] { levels.map(level => level.factor) }

// Each level has the output of those before it, and from its factor on, its stage allows just the
// factors up to its last.
spec fn is_path(tree: Tree, levels: [Level]) -> Bool {
  claim if result { levels.size <= tree.stages.size }

  level = levels.last() else return true
  earlier = levels[..levels.size - 1]
  levels.size <= tree.stages.size
    and is_path(tree, earlier)
    and setting.output(tree, factors_of(earlier)) == level.input
    and is_run(tree.stages[earlier.size], level)
}

spec fn is_run(part: stage.Stage, level: Level) -> Bool {
  level.factor <= level.last_factor
    and stage.allows(part, level.input, level.factor)
    and every factor: Factor {
      if factor >= level.factor {
        stage.allows(part, level.input, factor) == (factor <= level.last_factor)
      }
    }
}

// The settings that begin with these levels' factors, and all that come after those.
spec fn ahead(tree: Tree, levels: [Level]) -> [[Factor]] {
  setting.completions(tree, factors_of(levels), 1) + later(tree, levels)
}

spec fn later(tree: Tree, levels: [Level]) -> [[Factor]] {
  level = levels.last() else return []
  earlier = levels[..levels.size - 1]
  setting.completions(tree, factors_of(earlier), level.factor + 1) + later(tree, earlier)
}

// What the last level adds to those before it.
proof fn last_level(tree: Tree, levels: [Level]) {
  require levels.size > 0, is_path(tree, levels)

  spec earlier = levels[..levels.size - 1]
  spec level = levels[levels.size - 1]
  claim factors_of(levels) == factors_of(earlier) + [level.factor]
  claim setting.output(tree, factors_of(levels)) is not none
  claim ahead(tree, levels)
    == setting.completions(tree, factors_of(earlier), level.factor) + later(tree, earlier)
  claim if level.factor == level.last_factor { later(tree, levels) == later(tree, earlier) }

  if level.factor == level.last_factor {
    setting.skip_factors(tree, factors_of(earlier), level.input, level.factor + 1, 1 << 33)
  }
}

// `after` is `before` with the last factor raised, within its run.
spec fn is_raised(before: [Level], after: [Level], steps: Int) -> Bool {
  at = before.size - 1
  after.size == before.size > 0
    and after[..at] == before[..at]
    and after[at].input == before[at].input
    and after[at].last_factor == before[at].last_factor
    and after[at].factor == before[at].factor + steps
    and before[at].factor <= after[at].factor <= after[at].last_factor
}

proof fn step_last(tree: Tree, before: [Level], after: [Level]) {
  require is_path(tree, before), is_raised(before, after, 1)
  claim is_path(tree, after) and ahead(tree, after) == later(tree, before)
  claim tries_left(tree, after) == tries_later(tree, before)

  last_level(tree, after)
}

// In the last stage, each factor of a run is one setting.
proof fn pass_over(tree: Tree, before: [Level], after: [Level], steps: Int) {
  require is_path(tree, before), before.size == tree.stages.size, is_raised(before, after, steps)
  claim is_path(tree, after)
  claim steps < ahead(tree, before).size and ahead(tree, after) == ahead(tree, before)[steps..]
  decreases steps

  at_setting(tree, before)
  if steps > 0 {
    next = raised(before, 1)
    step_last(tree, before, next)
    pass_over(tree, next, after, steps - 1)
  }
}

spec fn raised(levels: [Level], steps: Int) -> [Level] {
  require levels.size > 0,
    0 <= steps <= levels[levels.size - 1].last_factor - levels[levels.size - 1].factor
  claim is_raised(levels, result, steps)

  level = levels[levels.size - 1]
  levels[..levels.size - 1] + [Level { ..level, factor: level.factor + steps }]
}

proof fn leave_run(tree: Tree, levels: [Level], rest_of_run: Int) {
  require is_path(tree, levels), levels.size == tree.stages.size > 0
  require rest_of_run == levels[levels.size - 1].last_factor - levels[levels.size - 1].factor
  claim 0 <= rest_of_run < ahead(tree, levels).size
  claim later(tree, levels[..levels.size - 1]) == ahead(tree, levels)[rest_of_run + 1..]

  end = raised(levels, rest_of_run)
  pass_over(tree, levels, end, rest_of_run)
  last_level(tree, end)
}

proof fn at_setting(tree: Tree, levels: [Level]) {
  require is_path(tree, levels), levels.size == tree.stages.size
  claim ahead(tree, levels) == [factors_of(levels)] + later(tree, levels)
}

// A new level that starts at its stage's first allowed factor passes over no setting.
proof fn add_level(tree: Tree, levels: [Level], input: Frequency, allowed: stage.Factors?) {
  require is_path(tree, levels), levels.size < tree.stages.size
  require setting.output(tree, factors_of(levels)) == input
  require every factor: Factor {
    stage.allows(tree.stages[levels.size], input, factor)
      == (allowed is some(found) and found.first <= factor <= found.last)
  }

  claim if allowed is none { ahead(tree, levels) == later(tree, levels) }
  claim if allowed is some(found) {
    longer = levels + [Level { factor: found.first, last_factor: found.last, input }]
    is_path(tree, longer) and ahead(tree, longer) == ahead(tree, levels)
  }

  if allowed is some(found) {
    setting.skip_factors(tree, factors_of(levels), input, 1, found.first)
  } else {
    setting.skip_factors(tree, factors_of(levels), input, 1, 1 << 33)
  }
}

// Why `seek` ends, although it backs up. This bounds the levels that the walk may still try.
spec fn tries_left(tree: Tree, levels: [Level]) -> Int {
  tries_below(tree.stages.size - levels.size) + tries_later(tree, levels)
}

spec fn tries_below(stages: Int) -> Int {
  claim result >= 1

  if stages <= 0 { 1 } else { 1 + (1 << 33) * tries_below(stages - 1) }
}

spec fn tries_later(tree: Tree, levels: [Level]) -> Int {
  claim result >= 0

  level = levels.last() else return 0
  max(level.last_factor - level.factor, 0) * tries_below(tree.stages.size - levels.size)
    + tries_later(tree, levels[..levels.size - 1])
}
