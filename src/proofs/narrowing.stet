// Why narrowing a tree's limits leaves it the same settings.
part of narrowing

// These are the tree's first stages, with limits that are no wider.
spec fn is_narrower(tree: Tree, stages: [Stage]) -> Bool {
  stages.size <= tree.stages.size and every at, stage in stages {
    stage.operation == tree.stages[at].operation
      and stage.factors == tree.stages[at].factors
      and tree.stages[at].limits.contains(stage.limits)
  }
}

// If the tree allows these factors, each stage's output is also within its narrower limits.
spec fn keeps(tree: Tree, stages: [Stage], factors: [Factor]) -> Bool {
  if factors.size == stages.size and setting.output(tree, factors) is not none {
    every at, stage in stages { passes(tree, factors[..at + 1], stage.limits) }
  }
}

spec fn passes(tree: Tree, factors: [Factor], limits: Limits) -> Bool {
  setting.output(tree, factors) is some(clock)
    and frequency.is_within(limits, clock.numerator, clock.divisor)
}

proof fn own_limits_keep(tree: Tree, count: Int, factors: [Factor]) {
  require 0 <= count <= tree.stages.size
  claim keeps(tree, tree.stages[..count], factors)

  if factors.size == count and setting.output(tree, factors) is not none {
    prove every at in 0..count { passes(tree, factors[..at + 1], tree.stages[at].limits) } by {
      setting.start_is_allowed(tree, factors, at + 1)
    }
  }
}

// If the tree allows these `count` factors, the first `depth` give an output in one of the ranges.
spec fn covers(tree: Tree, count: Int, depth: Int, ranges: [Limits], factors: [Factor]) -> Bool {
  if 0 <= depth <= factors.size == count and setting.output(tree, factors) is not none {
    setting.output(tree, factors[..depth]) is some(clock) and frequency.is_covered(ranges, clock)
  }
}

// `found` has each of `inputs` that the stage can take into one of `targets`.
spec fn are_all_inputs(stage: Stage, inputs: Limits, targets: [Limits], found: [Limits]) -> Bool {
  every outputs in targets {
    every input: Frequency, factor: Factor {
      if links(stage, input, factor, inputs, outputs) { frequency.is_covered(found, input) }
    }
  }
}

// An allowed setting gives each stage an input that it can use.
proof fn input_is_usable(
  tree: Tree,
  stages: [Stage],
  at: Int,
  targets: [Limits],
  inputs: [Limits],
  factors: [Factor],
) {
  require is_narrower(tree, stages), keeps(tree, stages, factors), 0 < at < stages.size
  require covers(tree, stages.size, at + 1, targets, factors)
  require are_all_inputs(stages[at], stages[at - 1].limits, targets, inputs)
  claim covers(tree, stages.size, at, inputs, factors)

  if factors.size == stages.size and setting.output(tree, factors) is not none {
    prove passes(tree, factors[..at], stages[at - 1].limits)
  }
}

proof fn same_output(tree: Tree, narrowed: Tree, factors: [Factor], count: Int) {
  require narrowed.crystal == tree.crystal, is_narrower(tree, narrowed.stages)
  require keeps(tree, narrowed.stages, factors), 0 <= count <= factors.size == narrowed.stages.size

  spec start = factors[..count]
  claim if setting.output(narrowed, start) is not none
      or setting.output(tree, factors) is not none {
    setting.output(narrowed, start) == setting.output(tree, start)
  }

  if count > 0 {
    same_output(tree, narrowed, factors, count - 1)
    prove if setting.output(tree, factors) is not none {
      passes(tree, start, narrowed.stages[count - 1].limits)
    }
  }
}

// A tree's list of settings depends only on which whole settings it allows.
proof fn same_completions(tree: Tree, narrowed: Tree, start: [Factor], least: Int) {
  require narrowed.stages.size == tree.stages.size, agrees(tree, narrowed)
  claim setting.completions(narrowed, start, least) == setting.completions(tree, start, least)
  decreases (tree.stages.size - start.size, (1 << 33) - least)

  if start.size < tree.stages.size and 1 <= least < 1 << 33 {
    longer = start + [Factor(least)]
    same_completions(tree, narrowed, longer, 1)
    same_completions(tree, narrowed, start, least + 1)
    dead_end_is_empty(tree, longer, 1)
  }
}

proof fn dead_end_is_empty(tree: Tree, start: [Factor], least: Int) {
  claim if setting.output(tree, start) is none { setting.completions(tree, start, least).size == 0 }
  decreases (1 << 33) - least

  if 1 <= least < 1 << 33 { dead_end_is_empty(tree, start, least + 1) }
}

proof fn ranges_meet(slow: Limits, fast: Limits, top: Int, bottom: Int, factor: Factor) {
  require bottom > 0
  claim if frequency.is_within(slow, top, bottom)
      and frequency.is_within(fast, top * factor, bottom) {
    fast.low <= slow.high * factor and slow.low * factor <= fast.high
  }
}
