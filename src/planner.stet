// Finds a tree's best plan. The claim that it's unbeaten is about registers and frequencies, and
// doesn't rely on how the search lists, scores or ranks the settings.
part proofs/planner

import ./continued_fraction { Ratio }
import ./fraction { Fraction }
import ./frequency { Frequency }
import ./narrowing { is_blocked }
import ./plan { Plan }
import ./score { Goal, Score }
import ./search
import ./serial { SerialPort }
import ./setting
import ./stage { Factor }
import ./tally { Tally }
import ./tree { Tree }
import ./walk

// There's a tally if the goal is `fit`, unless every rate is exact.
pub data Solution { plan: Plan, examined: Size, tally: Tally? = none }

// No setting gets this stage within its limits while the stages before it are within theirs.
pub data Blocked { stage: Size }

pub fn solve(tree: Tree, goal: Goal) -> Solution {
  claim never panics except [search.too_many_settings]
  claim terminates
  claim if succeeds {
    plan.is_right(tree, result.plan)
      and if goal is :smallest_error { is_unbeaten(tree, result.plan) }
  }

  claim if succeeds {
    any at in 0..setting.all(tree).size {
      search.is_first_best(tree, goal, at) and is_from(tree, at, result)
    }
  }

  claim if fails Blocked(_) or fails search.NoDivider(_) {
    every factors: List<Factor> { has_no_plan(tree, factors) }
  }

  claim (fails Blocked(_)) == is_blocked(tree, tree.stages.size)
  claim if fails Blocked(blocked) {
    blocked.stage < tree.stages.size
      and is_blocked(tree, blocked.stage + 1)
      and not is_blocked(tree, blocked.stage)
  }

  proof no_score_means_no_plan(tree, goal)
  choice = choose(tree, goal)
  proof setting.all_are_listed(tree, choice.factors)
  found = Plan.of(tree, choice.factors) else panic("the search only chooses an allowed setting")
  proof if goal is :smallest_error
      and setting.output(tree, choice.factors) is some(clock)
      and Score.of(tree.ports, clock) is some(best) {
    score_bounds_plan(tree, found, clock, best)
    best_is_unbeaten(tree, found, best)
  }

  spec position = choice.position
  solution = Solution { plan: found, examined: choice.examined, tally: choice.tally }
  prove search.is_first_best(tree, goal, position) and is_from(tree, position, solution)
  solution
}

// Searches the narrowed tree, which has the same settings and fewer dead ends.
inline fn choose(tree: Tree, goal: Goal) -> search.Choice {
  proof narrowing.blocked_means_no_settings(tree)
  narrowed = narrowing.narrow(tree, tree.stages.size)
    else fail Blocked { stage: narrowing.blocked_stage(tree) }
  proof same_scores(tree, goal, narrowed)
  search.choose(narrowed, goal) catch walk.NoSetting(_) {
    fail Blocked { stage: narrowing.blocked_stage(tree) }
  }
}

// The plan has the factors of the setting at this position. Every setting was counted, or just
// those up to this one if it has no error.
spec fn is_from(tree: Tree, position: Int, solution: Solution) -> Bool {
  settings = setting.all(tree)
  is_exact = every part in solution.plan.ports { part.error.numerator == 0 }
  settings.get(position) is some(factors)
    and solution.plan.stages.map(part => part.factor) == factors
    and solution.examined == if is_exact { position + 1 } else { settings.size }
}

// No other plan has a smaller worst error.
pub spec fn is_unbeaten(tree: Tree, found: Plan) -> Bool {
  every factors: List<Factor> { is_no_better(tree, factors, found) }
}

// Take any port's error in the plan. If these factors are allowed, they leave some port at least
// that far off, whichever divider it's given.
spec fn is_no_better(tree: Tree, factors: [Factor], found: Plan) -> Bool {
  if factors.size == tree.stages.size and setting.output(tree, factors) is some(clock) {
    every part in found.ports {
      any other in tree.ports { is_off_by(other, clock, part.error) }
    }
  }
}

spec fn is_off_by(part: SerialPort, clock: Frequency, error: Fraction) -> Bool {
  every ratio: Ratio {
    if part.allows(clock, ratio) { fraction.is_at_most(error, part.error(clock, ratio)) }
  }
}

// If these factors are allowed, they leave some port with no allowed divider.
spec fn has_no_plan(tree: Tree, factors: [Factor]) -> Bool {
  if factors.size == tree.stages.size and setting.output(tree, factors) is some(clock) {
    any part in tree.ports {
      every ratio: Ratio { not part.allows(clock, ratio) }
    }
  }
}
