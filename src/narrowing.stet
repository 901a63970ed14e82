// Narrows each stage's limits to the outputs that the stages after it can use. The walk only looks
// at one stage at a time, so it would otherwise try every factor that leads to a dead end.
part proofs/narrowing

import ./frequency { Frequency, Limits }
import ./setting
import ./stage { Factor, Factors, Stage, ceil_div, leads_into }
import ./tree { Tree, bound_grows, divisor_bound }
import ./walk { Walk }

// Narrowing handles about this many ranges at most, over all the stages.
const max_total_ranges = 1 << 20

// Returns the tree with just its first `count` stages, and their limits narrowed. If it's none,
// those stages have no allowed setting.
pub fn narrow(tree: Tree, count: Size) -> Tree? {
  require count <= tree.stages.size
  claim never panics
  claim terminates
  claim if result is some(narrowed) {
    narrowed.stages.size == count and narrowed.ports == tree.ports and agrees(tree, narrowed)
  } else {
    is_blocked(tree, count)
  }

  var stages = copy tree.stages[..count]
  prove every factors: List<Factor> { keeps(tree, stages, factors) } by {
    own_limits_keep(tree, count, factors)
  }

  // These are the ranges of a stage's output that the later stages can use. The walk only needs
  // their span, but an earlier stage's limit may be useless because it leads into a gap in them.
  var usable: List<Limits> = [stages.last()?.limits else frequency.no_limits]
  for at in reverse 1..count {
    // Narrower limits gain no setting.
    invariant stages.size == count and is_narrower(tree, stages)

    // And they lose none.
    invariant every factors: List<Factor> { keeps(tree, stages, factors) }
    invariant every factors: List<Factor> { covers(tree, count, at, usable, factors) }

    // Each stage may add parts, and each of those may be carried through all the others.
    max_ranges = max_total_ranges / count / count
    spec targets = usable
    usable = usable_inputs(stages[at], stages[at - 1].limits, usable, max_ranges)
    prove every factors: List<Factor> { covers(tree, count, at, usable, factors) } by {
      input_is_usable(tree, stages, at, targets, usable, factors)
    }

    stages[at - 1].limits = try frequency.span(usable)
  }

  proof bound_grows(tree.stages, count, tree.stages.size)
  narrowed = Tree { ..tree, stages }
  prove every factors: List<Factor> {
    if factors.size == count {
      setting.output(narrowed, factors) == setting.output(tree, factors)
    }
  } by {
    same_output(tree, narrowed, factors, count)
  }

  narrowed
}

// Returns the ranges of `inputs` that the stage can take into any of `targets`. After `max_ranges`,
// it gives just one for each target. Small factors come first, and they have the widest gaps.
fn usable_inputs(
  stage: Stage,
  inputs: Limits,
  targets: [Limits],
  max_ranges: Size,
) -> List<Limits> {
  claim never panics
  claim terminates
  claim every range in result { inputs.contains(range) }
  claim are_all_inputs(stage, inputs, targets, result)

  var ranges = List<Limits>()
  for outputs in targets {
    ranges.append(linked_inputs(stage, inputs, outputs, max(max_ranges - ranges.size, 0)))
  }

  ranges
}

// Returns the ranges of `inputs` that some factor takes into the one range `outputs`. It rounds
// outward, and joins any past `max_ranges`, so no input that can be used is left out.
fn linked_inputs(stage: Stage, inputs: Limits, outputs: Limits, max_ranges: Size) -> List<Limits> {
  claim never panics
  claim terminates
  claim every range in result { inputs.contains(range) }
  claim every input: Frequency, factor: Factor {
    if links(stage, input, factor, inputs, outputs) { frequency.is_covered(result, input) }
  }

  factors = linking_factors(stage, inputs, outputs) else return []
  var ranges = List<Limits>(), first = factors.first
  loop {
    invariant every input: Frequency, factor: Factor {
      if factor < first and links(stage, input, factor, inputs, outputs) {
        frequency.is_covered(ranges, input)
      }
    }

    decreases factors.last - first

    // Once two neighboring factors' inputs meet, those of all larger factors do.
    has_gap = i128(outputs.high) * first < i128(outputs.low) * (first + 1)
    last = if has_gap and ranges.size + 1 < max_ranges { first } else { factors.last }
    if input_span(stage, Factors { first, last }, inputs, outputs) is some(range) {
      ranges.push(range)
    }

    if last == factors.last { return ranges }
    first = last + 1
  }
}

// The input is one of `inputs`, and this factor takes it into `outputs`.
spec fn links(
  stage: Stage,
  input: Frequency,
  factor: Int,
  inputs: Limits,
  outputs: Limits,
) -> Bool {
  frequency.is_within(inputs, input.numerator, input.divisor)
    and leads_into(stage, input, factor, outputs)
}

// Returns the factors that take any of `inputs` into `outputs`.
fn linking_factors(stage: Stage, inputs: Limits, outputs: Limits) -> Factors? {
  claim never panics
  claim every input: Frequency, factor: Factor {
    if links(stage, input, factor, inputs, outputs) {
      result is some(found) and found.first <= factor <= found.last
    }
  }

  (slow, fast) = match stage.operation {
    :multiply => (inputs, outputs)
    :divide => (outputs, inputs)
  }

  prove every input: Frequency, factor: Factor {
    if links(stage, input, factor, inputs, outputs) {
      fast.low <= slow.high * factor and slow.low * factor <= fast.high
    }
  } by {
    match stage.operation {
      :multiply => ranges_meet(slow, fast, input.numerator, input.divisor, factor)
      :divide => ranges_meet(slow, fast, input.numerator, input.divisor * factor, factor)
    }
  }

  first = max(fast.low.ceil_div(slow.high), stage.factors.first)
  last = if slow.low == 0 {
    stage.factors.last
  } else {
    min(fast.high / slow.low, stage.factors.last)
  }

  if first <= last { Factors { first, last } } else { none }
}

// Narrows `inputs`, by what even the furthest of these factors can't take into `outputs`.
fn input_span(stage: Stage, factors: Factors, inputs: Limits, outputs: Limits) -> Limits? {
  claim never panics
  claim if result is some(usable) { inputs.contains(usable) }
  claim every input: Frequency, factor: Factor {
    if factors.first <= factor <= factors.last and links(stage, input, factor, inputs, outputs) {
      result is some(usable) and frequency.is_within(usable, input.numerator, input.divisor)
    }
  }

  (slowest, fastest) = match stage.operation {
    :multiply => (i128(outputs.low) / factors.last, ceil_div(outputs.high, factors.first))
    :divide => (i128(outputs.low) * factors.first, i128(outputs.high) * factors.last)
  }

  prove every input: Frequency, factor: Factor {
    if factors.first <= factor <= factors.last and leads_into(stage, input, factor, outputs) {
      slowest * input.divisor <= input.numerator <= fastest * input.divisor
    }
  }

  (low, high) = (max(slowest, inputs.low), min(fastest, inputs.high))
  if low <= high { Limits { low: Int(low), high: Int(high) } } else { none }
}

// No setting is lost or gained, and each gives the same clock.
pub spec fn agrees(tree: Tree, narrowed: Tree) -> Bool {
  every factors: List<Factor> {
    if factors.size == narrowed.stages.size {
      setting.output(narrowed, factors) == setting.output(tree, factors)
    }
  }
}

pub proof fn same_settings(tree: Tree, narrowed: Tree) {
  require narrowed.stages.size == tree.stages.size, agrees(tree, narrowed)
  claim setting.all(narrowed) == setting.all(tree)

  same_completions(tree, narrowed, [], 1)
}

pub proof fn blocked_means_no_settings(tree: Tree) {
  claim is_blocked(tree, tree.stages.size) == (setting.all(tree).size == 0)

  if setting.all(tree).first() is some(first) { setting.all_are_listed(tree, first) }
  prove every factors: List<Factor> {
    setting.all(tree).has(factors) == setting.is_allowed(tree, factors)
  }
}

// No setting keeps all of the first `count` stages within their limits.
pub spec fn is_blocked(tree: Tree, count: Int) -> Bool {
  every factors: List<Factor> {
    if factors.size == count { setting.output(tree, factors) is none }
  }
}

// Returns the stage that no setting keeps within its limits while those before it are within
// theirs.
pub fn blocked_stage(tree: Tree) -> Size {
  proved require is_blocked(tree, tree.stages.size)
  claim never panics
  claim terminates
  claim result < tree.stages.size and is_blocked(tree, result + 1) and not is_blocked(tree, result)

  prove setting.output(tree, List<Factor>()) is not none
  var open: Size = 0, blocked = tree.stages.size
  while blocked - open > 1 {
    // The first `open` stages have a setting, and the first `blocked` have none.
    invariant is_blocked(tree, blocked) and not is_blocked(tree, open)

    middle = open + (blocked - open) / 2
    if has_setting(tree, middle) { open = middle } else { blocked = middle }
  }

  open
}

fn has_setting(tree: Tree, count: Size) -> Bool {
  require count <= tree.stages.size
  claim result == not is_blocked(tree, count)

  narrowed = narrow(tree, count) else return false
  proof blocked_means_no_settings(narrowed)
  _ = Walk.start(narrowed) catch _ { return false }
  true
}
