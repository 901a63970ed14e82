// What the search's scores mean for the ports' dividers.
part of planner

proof fn same_scores(tree: Tree, goal: Goal, narrowed: Tree) {
  require narrowed.stages.size == tree.stages.size, narrowed.ports == tree.ports
  require narrowing.agrees(tree, narrowed)
  claim setting.all(narrowed) == setting.all(tree)
  claim setting.clocks(narrowed) == setting.clocks(tree)
  claim every at in 0..setting.all(tree).size {
    score_of_position(narrowed, goal, at) == score_of_position(tree, goal, at)
  }

  narrowing.same_settings(tree, narrowed)
  prove every at in 0..setting.all(tree).size {
    setting.clocks(narrowed)[at] == setting.clocks(tree)[at]
  } by {
    setting.all_are_listed(tree, setting.all(tree)[at])
  }
}

// No port of a plan is further off than the worst error of its setting's score.
proof fn score_bounds_plan(tree: Tree, found: Plan, clock: Frequency, best: Score) {
  require score_of_clock(tree.ports, :smallest_error, clock) == best,
    plan.is_tuned(tree, clock, found.ports)
  claim every part in found.ports { fraction.is_at_most(part.error, best.worst_error) }
  claim if best.worst_error.numerator == 0 {
    every part in found.ports { part.error.numerator == 0 }
  }
}

proof fn has_position(tree: Tree, goal: Goal, factors: List<Factor>, clock: Frequency) {
  require factors.size == tree.stages.size, setting.output(tree, factors) == clock
  claim any at in 0..setting.all(tree).size {
    score_of_position(tree, goal, at) == score_of_clock(tree.ports, goal, clock)
  }

  setting.all_are_listed(tree, factors)
}

// If a clock's score doesn't outrank `best`, some port is off by at least `best`'s worst error.
proof fn some_port_is_off(tree: Tree, clock: Frequency, best: Score, error: Fraction) {
  require not score.outranks(
    score_of_clock(tree.ports, :smallest_error, clock),
    best,
    :smallest_error,
  )
  require fraction.is_at_most(error, best.worst_error)
  claim any other in tree.ports { is_off_by(other, clock, error) }

  if score_of_clock(tree.ports, :smallest_error, clock) is some(rival) {
    prove fraction.is_at_most(error, rival.worst_error)
  }
}

proof fn best_is_unbeaten(tree: Tree, found: Plan, best: Score) {
  require every at in 0..setting.all(tree).size {
    not score.outranks(score_of_position(tree, :smallest_error, at), best, :smallest_error)
  }

  require every part in found.ports { fraction.is_at_most(part.error, best.worst_error) }
  claim is_unbeaten(tree, found)

  prove every factors: List<Factor> { is_no_better(tree, factors, found) } by {
    if factors.size == tree.stages.size and setting.output(tree, factors) is some(clock) {
      has_position(tree, :smallest_error, factors, clock)
      prove every part in found.ports {
        any other in tree.ports { is_off_by(other, clock, part.error) }
      } by {
        some_port_is_off(tree, clock, best, part.error)
      }
    }
  }
}

proof fn no_score_means_no_plan(tree: Tree) {
  claim if every at in 0..setting.all(tree).size {
    score_of_position(tree, :smallest_error, at) is none
  } {
    every factors: List<Factor> { has_no_plan(tree, factors) }
  }

  if every at in 0..setting.all(tree).size {
    score_of_position(tree, :smallest_error, at) is none
  } {
    prove every factors: List<Factor> { has_no_plan(tree, factors) } by {
      if factors.size == tree.stages.size and setting.output(tree, factors) is some(clock) {
        has_position(tree, :smallest_error, factors, clock)
      }
    }
  }
}
