// Why `all` lists just the allowed settings, in order.
part of setting

proof fn only_allowed(tree: Tree, start: [Factor], least: Int, factors: [Factor]) {
  claim if completions(tree, start, least).has(factors) { is_allowed(tree, factors) }
  decreases (tree.stages.size - start.size, (1 << 33) - least)

  if start.size < tree.stages.size and 1 <= least < 1 << 33 {
    only_allowed(tree, start + [Factor(least)], 1, factors)
    only_allowed(tree, start, least + 1, factors)
  }
}

proof fn is_listed(tree: Tree, factors: [Factor], at: Int, least: Int) {
  require is_allowed(tree, factors), 0 <= at <= factors.size
  require 1 <= least, if at < factors.size { least <= factors[at] }
  claim completions(tree, factors[..at], least).has(factors)
  decreases (factors.size - at, (1 << 33) - least)

  if at < factors.size {
    if least < factors[at] {
      is_listed(tree, factors, at, least + 1)
    } else {
      start_is_allowed(tree, factors, at + 1)
      is_listed(tree, factors, at + 1, 1)
    }
  }
}

spec fn follows(start: [Factor], least: Int, factors: [Factor]) -> Bool {
  start.size < factors.size and factors[..start.size] == start and factors[start.size] >= least
}

proof fn completions_rise(tree: Tree, start: [Factor], least: Int) {
  claim is_rising(completions(tree, start, least))
  claim every factors in completions(tree, start, least) {
    if start.size < tree.stages.size { follows(start, least, factors) } else { factors == start }
  }

  decreases (tree.stages.size - start.size, (1 << 33) - least)

  if start.size < tree.stages.size and 1 <= least < 1 << 33 {
    longer = start + [Factor(least)]
    (front, back) = (completions(tree, longer, 1), completions(tree, start, least + 1))
    completions_rise(tree, longer, 1)
    completions_rise(tree, start, least + 1)
    prove every factors in front {
      follows(start, least, factors) and factors[start.size] == least
    }
  }
}
