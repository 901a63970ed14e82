// Narrows each stage's limits to the outputs that the stages after it can use. The walk only looks
// at one stage at a time, so it would otherwise try every factor that leads to a dead end.
part proofs/narrowing

import ./frequency { Frequency, Limits }
import ./setting
import ./stage { Factor, Stage }
import ./tree { Tree, bound_grows, divisor_bound }
import ./walk { Walk }

// Narrowing handles about this many parts of ranges at most, over all the stages.
const most_parts = 1 << 20

// Returns the tree with just its first `count` stages, and their limits narrowed. If it's none,
// those stages have no allowed setting.
pub fn narrow(tree: Tree, count: Size) -> Tree? {
  require count <= tree.stages.size
  claim never panics
  claim terminates
  claim if result is some(narrowed) {
    narrowed.stages.size == count and narrowed.ports == tree.ports and agrees(tree, narrowed)
  } else {
    is_blocked(tree, count)
  }

  var stages = copy tree.stages[..count]
  prove every factors: List<Factor> { keeps(tree, stages, factors) } by {
    own_limits_keep(tree, count, factors)
  }

  // These are the parts of a stage's range that the later stages can use. The walk only needs their
  // span, but an end of an earlier range may be useless because it leads into a gap between them.
  var usable: List<Limits> = [stages.last()?.limits else frequency.no_limits]
  for at in reverse 1..count {
    // Narrower limits gain no setting.
    invariant stages.size == count and is_narrower(tree, stages)

    // And they lose none.
    invariant every factors: List<Factor> { keeps(tree, stages, factors) }
    invariant every factors: List<Factor> { covers(tree, count, at, usable, factors) }

    // Each stage may add parts, and each of those may be carried through all the others.
    most = most_parts / count / count
    spec outputs = usable
    usable = usable_inputs(stages[at], stages[at - 1].limits, usable, most)
    prove every factors: List<Factor> { covers(tree, count, at, usable, factors) } by {
      input_is_usable(tree, stages, at, outputs, usable, factors)
    }

    stages[at - 1].limits = try frequency.span(usable)
  }

  proof bound_grows(tree.stages, count, tree.stages.size)
  narrowed = Tree { ..tree, stages }
  prove every factors: List<Factor> {
    if factors.size == count {
      setting.output(narrowed, factors) == setting.output(tree, factors)
    }
  } by {
    same_output(tree, narrowed, factors, count)
  }

  narrowed
}

// Returns the parts of `inputs` that the stage can take into any of `outputs`. After `most` parts,
// it gives just one for each output. Small factors come first, and they have the widest gaps.
fn usable_inputs(part: Stage, inputs: Limits, outputs: [Limits], most: Size) -> List<Limits> {
  claim never panics
  claim terminates
  claim every range in result { inputs.contains(range) }
  claim are_all_inputs(part, inputs, outputs, result)

  var found = List<Limits>()
  for range in outputs {
    found.append(part.usable_inputs(inputs, range, max(most - found.size, 0)))
  }

  found
}

// No setting is lost or gained, and each gives the same clock.
pub spec fn agrees(tree: Tree, narrowed: Tree) -> Bool {
  every factors: List<Factor> {
    if factors.size == narrowed.stages.size {
      setting.output(narrowed, factors) == setting.output(tree, factors)
    }
  }
}

pub proof fn same_settings(tree: Tree, narrowed: Tree) {
  require narrowed.stages.size == tree.stages.size, agrees(tree, narrowed)
  claim setting.all(narrowed) == setting.all(tree)

  same_completions(tree, narrowed, [], 1)
}

pub proof fn blocked_means_no_settings(tree: Tree) {
  claim is_blocked(tree, tree.stages.size) == (setting.all(tree).size == 0)

  if setting.all(tree).first() is some(first) { setting.all_are_listed(tree, first) }
  prove every factors: List<Factor> {
    setting.all(tree).has(factors) == setting.is_allowed(tree, factors)
  }
}

// No setting keeps all of the first `count` stages within their limits.
pub spec fn is_blocked(tree: Tree, count: Int) -> Bool {
  every factors: List<Factor> {
    if factors.size == count { setting.output(tree, factors) is none }
  }
}

// Returns the stage that no setting keeps within its limits while those before it are within
// theirs.
pub fn blocked_stage(tree: Tree) -> Size {
  proved require is_blocked(tree, tree.stages.size)
  claim never panics
  claim terminates
  claim result < tree.stages.size and is_blocked(tree, result + 1) and not is_blocked(tree, result)

  prove setting.output(tree, List<Factor>()) is not none
  var open: Size = 0, blocked = tree.stages.size
  while blocked - open > 1 {
    // The first `open` stages have a setting, and the first `blocked` have none.
    invariant is_blocked(tree, blocked) and not is_blocked(tree, open)

    middle = open + (blocked - open) / 2
    if has_setting(tree, middle) { open = middle } else { blocked = middle }
  }

  open
}

fn has_setting(tree: Tree, count: Size) -> Bool {
  require count <= tree.stages.size
  claim result == not is_blocked(tree, count)

  narrowed = narrow(tree, count) else return false
  proof blocked_means_no_settings(narrowed)
  _ = Walk.start(narrowed) catch _ { return false }
  true
}
