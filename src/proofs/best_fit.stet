// What the scores for the goal `fit` mean for the ports' dividers.
part of planner

// A port that its best divider doesn't pass isn't passed by any other.
proof fn best_divider_decides(part: SerialPort, clock: Frequency) {
  claim if part.tune(clock) is none or part.is_flagged(tally.error_at(part, clock)) {
    cannot_pass(part, clock)
  }

  if part.tune(clock) is some(best) and part.is_flagged(best.error) {
    prove every ratio: Ratio {
      if part.allows(clock, ratio) { part.is_flagged(part.error(clock, ratio)) }
    } by {
      limit = Fraction { numerator: part.tolerance, denominator: serial.parts_per_whole }
      fraction.order_is_transitive(best.error, part.error(clock, ratio), limit)
    }
  }
}

proof fn no_fit_means_not_kept(tree: Tree, kept: Set<Size>) {
  claim if every at in 0..setting.all(tree).size {
    score_of_position(tree, :fit(kept), at) is none
  } {
    every factors: List<Factor> {
      has_no_plan(tree, factors) or flags_kept_port(tree, kept, factors)
    }
  }

  claim if every clock in setting.clocks(tree) { not is_usable(tree.ports, clock) } {
    every factors: List<Factor> { has_no_plan(tree, factors) }
  }

  if every at in 0..setting.all(tree).size { score_of_position(tree, :fit(kept), at) is none } {
    prove every factors: List<Factor> {
      has_no_plan(tree, factors) or flags_kept_port(tree, kept, factors)
    } by {
      if factors.size == tree.stages.size and setting.output(tree, factors) is some(clock) {
        has_position(tree, :fit(kept), factors, clock)
        score.score_is_right(tree.ports, :fit(kept), clock)
        flagged_cannot_pass(tree.ports, clock)
      }
    }
  }

  if every clock in setting.clocks(tree) { not is_usable(tree.ports, clock) } {
    prove every factors: List<Factor> { has_no_plan(tree, factors) } by {
      setting.all_are_listed(tree, factors)
    }
  }
}

proof fn flagged_cannot_pass(ports: [SerialPort], clock: Frequency) {
  claim every at, part in ports {
    if part.tune(clock) is none or score.is_flagged(ports, errors_at(ports, clock), at) {
      cannot_pass(part, clock)
    }
  }

  prove every at, part in ports {
    if part.tune(clock) is none or score.is_flagged(ports, errors_at(ports, clock), at) {
      cannot_pass(part, clock)
    }
  } by {
    best_divider_decides(part, clock)
  }
}

proof fn first_best_is_best_fit(tree: Tree, kept: Set<Size>, position: Int, found: Plan) {
  require 0 <= position < setting.all(tree).size, search.is_first_best(tree, :fit(kept), position)
  require found.stages.map(part => part.factor) == setting.all(tree)[position]
  require plan.is_right(tree, found),
    plan.is_tuned(tree, setting.clocks(tree)[position], found.ports)
  claim is_best_fit(tree, kept, found)
  claim score_of_position(tree, :fit(kept), position) is some(best)
    and (best.worst_error.numerator == 0) == every part in found.ports { part.error.numerator == 0 }
  claim if any part in found.ports { part.is_flagged } {
    every factors: List<Factor> { flags_some_port(tree, factors) }
  }

  clock = setting.clocks(tree)[position]
  ours = found.ports.map(part => part.error)
  score.score_is_right(tree.ports, :fit(kept), clock)
  prove ours == errors_at(tree.ports, clock)
  plan.flags_are_right(tree, found)
  prove every factors: List<Factor> { fits_no_better(tree, kept, factors, found) } by {
    setting.all_are_listed(tree, factors)
    if setting.all(tree).find(factors) is some(at) {
      rival_fits_no_better(tree, kept, position, at, found)
    }
  }

  if any part in found.ports { part.is_flagged } {
    prove every factors: List<Factor> { flags_some_port(tree, factors) } by {
      rival_flags_too(tree, kept, factors, found)
    }
  }
}

proof fn rival_fits_no_better(tree: Tree, kept: Set<Size>, position: Int, at: Int, found: Plan) {
  require 0 <= position < setting.all(tree).size, search.is_first_best(tree, :fit(kept), position)
  require 0 <= at < setting.all(tree).size
  require found.stages.map(part => part.factor) == setting.all(tree)[position]
  require found.ports.map(part => part.error)
    == errors_at(tree.ports, setting.clocks(tree)[position])
  claim fits_no_better(tree, kept, setting.all(tree)[at], found)

  (clock, other) = (setting.clocks(tree)[position], setting.clocks(tree)[at])
  (ours, theirs) = (errors_at(tree.ports, clock), errors_at(tree.ports, other))
  score.score_is_right(tree.ports, :fit(kept), clock)
  score.score_is_right(tree.ports, :fit(kept), other)
  setting.all_are_in_order(tree)
  prove score_of_position(tree, :fit(kept), at) == score_of_clock(tree.ports, :fit(kept), other)
  prove score_of_position(tree, :fit(kept), position)
    == score_of_clock(tree.ports, :fit(kept), clock)
  if score_of_clock(tree.ports, :fit(kept), clock) is some(best)
      and score_of_clock(tree.ports, :fit(kept), other) is some(rival) {
    fit.scores_are_in_order(tree.ports, kept, ours, theirs, best, rival)
    fit.scores_are_in_order(tree.ports, kept, theirs, ours, rival, best)
  }
}

// A setting that passed every port would pass the kept ones, and would flag fewer than the plan.
proof fn rival_flags_too(tree: Tree, kept: Set<Size>, factors: [Factor], found: Plan) {
  require fits_no_better(tree, kept, factors, found)
  require score.flagged_count(tree.ports, found.ports.map(part => part.error)) > 0
  claim flags_some_port(tree, factors)

  if factors.size == tree.stages.size and setting.output(tree, factors) is some(clock) {
    flagged_cannot_pass(tree.ports, clock)
    theirs = errors_at(tree.ports, clock)
    if is_usable(tree.ports, clock)
        and every at in 0..tree.ports.size { not score.is_flagged(tree.ports, theirs, at) } {
      prove score.flagged_count(tree.ports, theirs) == 0
    }
  }
}
