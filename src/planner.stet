// Finds a tree's best plan. The claim that it's unbeaten is about registers and frequencies, and
// doesn't rely on how the search lists, scores or ranks the settings.
part proofs/planner, proofs/best_fit

import ./continued_fraction { Ratio }
import ./fit
import ./fraction { Fraction }
import ./frequency { Frequency }
import ./narrowing { is_blocked }
import ./plan { Plan }
import ./score { Goal, Score, score_of_clock, score_of_position }
import ./search
import ./serial { SerialPort }
import ./setting
import ./stage { Factor }
import ./tally { Tally, errors_at, is_usable }
import ./tree { Tree }
import ./walk

// There's a tally if the goal is `fit`, unless every rate is exact.
pub data Solution { plan: Plan, examined: Size, tally: Tally? = none }

// No setting gets this stage within its limits while the stages before it are within theirs.
pub data Blocked { stage: Size }

pub fn solve(tree: Tree, goal: Goal) -> Solution {
  claim never panics except [search.too_many_settings]
  claim terminates
  claim if succeeds {
    plan.is_right(tree, result.plan) and is_best(tree, goal, result.plan)
  }

  claim if succeeds { has_right_tally(tree, goal, result) }

  // With `fit`, a port is only flagged if no values of the registers at all pass every port.
  claim if succeeds and goal is :fit(_) and any part in result.plan.ports { part.is_flagged } {
    every factors: List<Factor> { flags_some_port(tree, factors) }
  }

  claim if succeeds {
    any at in 0..setting.all(tree).size {
      search.is_first_best(tree, goal, at) and is_from(tree, at, result)
    }
  }

  claim if fails Blocked(_) or fails search.NoDivider(_) {
    every factors: List<Factor> { has_no_plan(tree, factors) }
  }

  claim if fails search.NotKept(_) {
    goal is :fit(kept)
      and any clock in setting.clocks(tree) { is_usable(tree.ports, clock) }
      and every factors: List<Factor> {
        has_no_plan(tree, factors) or flags_kept_port(tree, kept, factors)
      }
  }

  claim (fails Blocked(_)) == is_blocked(tree, tree.stages.size)
  claim if fails Blocked(blocked) {
    blocked.stage < tree.stages.size
      and is_blocked(tree, blocked.stage + 1)
      and not is_blocked(tree, blocked.stage)
  }

  proof no_score_means_no_plan(tree)
  proof if goal is :fit(kept) { no_fit_means_not_kept(tree, kept) }
  choice = choose(tree, goal)
  proof setting.all_are_listed(tree, choice.factors)
  proof if setting.output(tree, choice.factors) is some(clock) {
    score.score_is_right(tree.ports, goal, clock)
  }

  found = Plan.of(tree, choice.factors) else panic("the search only chooses an allowed setting")
  proof if goal is :smallest_error
      and setting.output(tree, choice.factors) is some(clock)
      and score_of_clock(tree.ports, :smallest_error, clock) is some(best) {
    score_bounds_plan(tree, found, clock, best)
    best_is_unbeaten(tree, found, best)
  }

  proof if goal is :fit(kept) { first_best_is_best_fit(tree, kept, choice.position, found) }

  spec position = choice.position
  solution = Solution { plan: found, examined: choice.examined, tally: choice.tally }
  prove search.is_first_best(tree, goal, position) and is_from(tree, position, solution)
  solution
}

// Searches the narrowed tree, which has the same settings and fewer dead ends.
inline fn choose(tree: Tree, goal: Goal) -> search.Choice {
  proof narrowing.blocked_means_no_settings(tree)
  narrowed = narrowing.narrow(tree, tree.stages.size)
    else fail Blocked { stage: narrowing.blocked_stage(tree) }
  proof same_scores(tree, goal, narrowed)
  search.choose(narrowed, goal) catch walk.NoSetting(_) {
    fail Blocked { stage: narrowing.blocked_stage(tree) }
  }
}

// The plan has the factors of the setting at this position. Every setting was counted, or just
// those up to this one if it has no error.
spec fn is_from(tree: Tree, position: Int, solution: Solution) -> Bool {
  settings = setting.all(tree)
  is_exact = every part in solution.plan.ports { part.error.numerator == 0 }
  settings.get(position) is some(factors)
    and solution.plan.stages.map(part => part.factor) == factors
    and solution.examined == if is_exact { position + 1 } else { settings.size }
}

// There's a tally for `fit` unless every rate is exact, and it covers every setting.
pub spec fn has_right_tally(tree: Tree, goal: Goal, solution: Solution) -> Bool {
  is_exact = every part in solution.plan.ports { part.error.numerator == 0 }
  (solution.tally is not none) == (goal is :fit(_) and not is_exact)
    and if solution.tally is not none {
      tally.is_right(tree.ports, setting.clocks(tree), solution.tally)
    }
}

pub spec fn is_best(tree: Tree, goal: Goal, found: Plan) -> Bool {
  match goal {
    :smallest_error => is_unbeaten(tree, found)
    :fit(kept) => is_best_fit(tree, kept, found)
  }
}

// No kept port is flagged, and no other setting that passes them comes first.
spec fn is_best_fit(tree: Tree, kept: Set<Size>, found: Plan) -> Bool {
  every at, part in found.ports {
    if kept.has(at) { not part.is_flagged }
  } and every factors: List<Factor> { fits_no_better(tree, kept, factors, found) }
}

// If these factors could have been used, they fit worse than the plan's, or tie and aren't lower.
spec fn fits_no_better(tree: Tree, kept: Set<Size>, factors: [Factor], found: Plan) -> Bool {
  opaque
  if factors.size == tree.stages.size
      and setting.output(tree, factors) is some(clock)
      and is_usable(tree.ports, clock)
      and score.keeps(tree.ports, kept, errors_at(tree.ports, clock)) {
    (ours, theirs) = (found.ports.map(part => part.error), errors_at(tree.ports, clock))
    chosen = found.stages.map(part => part.factor)
    not fit.is_better(tree.ports, theirs, ours)
      and (fit.is_better(tree.ports, ours, theirs)
        or chosen == factors
        or setting.is_lower(chosen, factors))
  }
}

// If these factors are allowed, some port is flagged whichever allowed divider it's given.
spec fn flags_some_port(tree: Tree, factors: [Factor]) -> Bool {
  if factors.size == tree.stages.size and setting.output(tree, factors) is some(clock) {
    any part in tree.ports { cannot_pass(part, clock) }
  }
}

spec fn flags_kept_port(tree: Tree, kept: Set<Size>, factors: [Factor]) -> Bool {
  setting.output(tree, factors) is some(clock)
    and any at in 0..tree.ports.size { kept.has(at) and cannot_pass(tree.ports[at], clock) }
}

spec fn cannot_pass(part: SerialPort, clock: Frequency) -> Bool {
  opaque
  every ratio: Ratio {
    if part.allows(clock, ratio) { part.is_flagged(part.error(clock, ratio)) }
  }
}

// No other plan has a smaller worst error.
spec fn is_unbeaten(tree: Tree, found: Plan) -> Bool {
  every factors: List<Factor> { is_no_better(tree, factors, found) }
}

// Take any port's error in the plan. If these factors are allowed, they leave some port at least
// that far off, whichever divider it's given.
spec fn is_no_better(tree: Tree, factors: [Factor], found: Plan) -> Bool {
  if factors.size == tree.stages.size and setting.output(tree, factors) is some(clock) {
    every part in found.ports {
      any other in tree.ports { is_off_by(other, clock, part.error) }
    }
  }
}

spec fn is_off_by(part: SerialPort, clock: Frequency, error: Fraction) -> Bool {
  every ratio: Ratio {
    if part.allows(clock, ratio) { fraction.is_at_most(error, part.error(clock, ratio)) }
  }
}

// If these factors are allowed, they leave some port with no allowed divider.
spec fn has_no_plan(tree: Tree, factors: [Factor]) -> Bool {
  if factors.size == tree.stages.size and setting.output(tree, factors) is some(clock) {
    any part in tree.ports {
      every ratio: Ratio { not part.allows(clock, ratio) }
    }
  }
}
