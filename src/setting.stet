// What a shared setting is, for claims to use. None of this is built.
import ./frequency { Frequency }
import ./stage { Factor }
import ./tree { Tree, divisor_bound }

// The frequency that comes out of the chain's first stages when they have these factors. It's none
// if one of them doesn't have its factor, or leaves its limits.
//
// The arithmetic here has no bounds, and the prover has to show that the result fits a Frequency.
pub spec fn output(tree: Tree, factors: [Factor]) -> Frequency? {
  claim if result is some(clock) {
    factors.size <= tree.stages.size and clock.divisor <= divisor_bound(tree.stages, factors.size)
  }

  factor = factors.last() else return Frequency { numerator: tree.crystal, divisor: 1 }
  part = try tree.stages.get(factors.size - 1)
  input = try output(tree, factors[..factors.size - 1])
  if not stage.allows(part, input, factor) { return none }
  proof tree.divisor_fits(factors.size - 1, input.divisor, factor)
  match part.operation {
    :multiply => Frequency { numerator: input.numerator * factor, divisor: input.divisor }
    :divide => Frequency { numerator: input.numerator, divisor: input.divisor * factor }
  }
}

// Whether there's a factor for each stage, and every stage can use its own.
pub spec fn is_allowed(tree: Tree, factors: [Factor]) -> Bool {
  factors.size == tree.stages.size and output(tree, factors) is not none
}

pub proof fn start_is_allowed(tree: Tree, factors: [Factor], count: Int) {
  require 0 <= count <= factors.size
  claim if output(tree, factors) is not none { output(tree, factors[..count]) is not none }

  if count < factors.size { start_is_allowed(tree, factors[..factors.size - 1], count) }
}
