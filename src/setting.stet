// What a shared setting is, for claims to use. None of this is built.
part proofs/setting

import ./frequency { Frequency }
import ./stage { Factor }
import ./tree { Tree, divisor_bound }

// The frequency that comes out of the chain's first stages when they have these factors. It's none
// if one of them doesn't have its factor, or leaves its limits.
//
// The arithmetic here has no bounds, and the prover has to show that the result fits a Frequency.
pub spec fn output(tree: Tree, factors: [Factor]) -> Frequency? {
  claim if result is some(clock) {
    factors.size <= tree.stages.size and clock.divisor <= divisor_bound(tree.stages, factors.size)
  }

  factor = factors.last() else return Frequency { numerator: tree.crystal, divisor: 1 }
  part = try tree.stages.get(factors.size - 1)
  input = try output(tree, factors[..factors.size - 1])
  if not stage.allows(part, input, factor) { return none }
  proof tree.divisor_fits(factors.size - 1, input.divisor, factor)
  match part.operation {
    :multiply => Frequency { numerator: input.numerator * factor, divisor: input.divisor }
    :divide => Frequency { numerator: input.numerator, divisor: input.divisor * factor }
  }
}

// Whether there's a factor for each stage, and every stage can use its own.
pub spec fn is_allowed(tree: Tree, factors: [Factor]) -> Bool {
  factors.size == tree.stages.size and output(tree, factors) is not none
}

pub proof fn start_is_allowed(tree: Tree, factors: [Factor], count: Int) {
  require 0 <= count <= factors.size
  claim if output(tree, factors) is not none { output(tree, factors[..count]) is not none }

  if count < factors.size { start_is_allowed(tree, factors[..factors.size - 1], count) }
}

// Every allowed setting, in order of their register values, first stage first.
pub spec fn all(tree: Tree) -> [[Factor]] { completions(tree, [], 1) }

// The clock that each of those gives the ports.
pub spec fn clocks(tree: Tree) -> [Frequency] {
  opaque

  claim result.size == all(tree).size
  claim every at, clock in result { output(tree, all(tree)[at]) == clock }

  prove every factors in all(tree) { is_allowed(tree, factors) } by {
    all_are_listed(tree, factors)
  }

  all(tree).map(factors => output(tree, factors) else tree.source())
}

// The allowed settings that begin with `start`, and whose next factor is at least `least`.
pub spec fn completions(tree: Tree, start: [Factor], least: Int) -> [[Factor]] {
  decreases (tree.stages.size - start.size, (1 << 33) - least)

  if start.size >= tree.stages.size {
    return if is_allowed(tree, start) { [start] } else { [] }
  }

  if not 1 <= least < 1 << 33 { return [] }
  longer = start + [Factor(least)]
  rest = completions(tree, start, least + 1)
  if output(tree, longer) is none { rest } else { completions(tree, longer, 1) + rest }
}

pub proof fn all_are_listed(tree: Tree, factors: [Factor]) {
  claim all(tree).has(factors) == is_allowed(tree, factors)

  if is_allowed(tree, factors) { is_listed(tree, factors, 0, 1) }
  only_allowed(tree, [], 1, factors)
}

// So none is listed twice, and of two that tie, the earlier has the lower register values.
pub proof fn all_are_in_order(tree: Tree) {
  claim is_rising(all(tree))

  completions_rise(tree, [], 1)
}

pub spec fn is_rising(settings: [[Factor]]) -> Bool {
  every later in 0..settings.size {
    every at in 0..later { is_lower(settings[at], settings[later]) }
  }
}

// At the first stage where they differ, `a` has the smaller factor.
pub spec fn is_lower(a: [Factor], b: [Factor]) -> Bool {
  opaque
  any at in 0..min(a.size, b.size) { a[..at] == b[..at] and a[at] < b[at] }
}

// Factors that the next stage can't use begin no setting.
pub proof fn skip_factors(tree: Tree, start: [Factor], input: Frequency, from: Int, to: Int) {
  require start.size < tree.stages.size, output(tree, start) == input, 1 <= from <= to <= 1 << 33
  require every factor: Factor {
    if from <= factor < to { not stage.allows(tree.stages[start.size], input, factor) }
  }

  claim completions(tree, start, from) == completions(tree, start, to)
  decreases to - from

  if from < to { skip_factors(tree, start, input, from + 1, to) }
}
