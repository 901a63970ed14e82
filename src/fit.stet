// Finds the best of some shared clocks for the goal `fit`, and tallies them.
part proofs/fit

import ./budget { Budget }
import ./fraction { Fraction }
import ./frequency { Frequency }
import ./score { Goal, Score, Winner, outranks }
import ./serial { SerialPort }
import ./share { Share }
import ./tally { Tally, errors_at, is_usable }

// The winner is the first clock with the best score, or none if no clock beats the record.
pub data Survey { winner: Winner?, tally: Tally? }

// The tally needs every port's error at every clock, so unlike `smallest_error.best_clock`, this
// can't give up on a clock that has lost.
pub fn survey(
  ports: [SerialPort],
  kept: Set<Size>,
  clocks: [Frequency],
  record: Score?,
  edit work: Budget,
) -> Survey {
  spec fit = Goal.fit(kept)
  claim never panics
  claim terminates
  claim if fails { clocks.size > 1 }
  claim if succeeds { tally.is_right(ports, clocks, result.tally) }
  claim if succeeds {
    best = if result.winner is some(found) { found.score } else { record }
    every clock in clocks { not outranks(score_at(ports, kept, clock), best, fit) }
  }

  claim if succeeds and result.winner is some(found) {
    found.at < clocks.size
      and score_at(ports, kept, clocks[found.at]) == found.score
      and every i in 0..found.at { outranks(found.score, score_at(ports, kept, clocks[i]), fit) }
  }

  goal = Goal.fit(kept)
  var winner: Winner? = none, best = record, total: Tally? = none, errors = List<Fraction>()
  for at, clock in clocks {
    // The tally is that of the clocks so far.
    invariant tally.is_right(ports, clocks[..at], total)

    // No clock so far outranks the winner.
    invariant best == if winner is some(found) { found.score } else { record }
    invariant every i in 0..at { not outranks(score_at(ports, kept, clocks[i]), best, goal) }

    work.check(at)
    has_dividers = tune_all(ports, clock, edit errors)
    work.spend(errors.size)
    if not has_dividers {
      proof tally.join_is_right(ports, clocks[..at], [clock], total, none)
      continue
    }

    here = Tally.of(ports, errors)
    proof tally.join_is_right(ports, clocks[..at], [clock], total, here)
    total = tally.join(total, here)
    found = score_of(ports, kept, errors) else continue
    if not found.beats(best, goal) { continue }
    prove every i in 0..at {
      outranks(found, score_at(ports, kept, clocks[i]), goal)
        and not outranks(score_at(ports, kept, clocks[i]), found, goal)
    } by {
      score.ranks_are_ordered(found, best, score_at(ports, kept, clocks[i]), goal)
    }

    best = found
    winner = Winner { at, score: found }
  }

  Survey { winner, tally: total }
}

// Finds the error of each port's best divider. Returns false if some port has no allowed divider.
fn tune_all(ports: [SerialPort], clock: Frequency, edit errors: List<Fraction>) -> Bool {
  claim never panics
  claim terminates
  claim result == is_usable(ports, clock)
  claim if result { errors == errors_at(ports, clock) }

  errors.clear()
  for at, serial in ports {
    invariant errors.size == at
    invariant every i in 0..at { ports[i].tune(clock)?.error == errors[i] }

    tuning = serial.tune(clock) else return false
    errors.push(tuning.error)
  }

  true
}

// It's none if a kept port is flagged.
fn score_of(ports: [SerialPort], kept: Set<Size>, errors: [Fraction]) -> Score? {
  require errors.size == ports.size
  claim never panics
  claim (result is not none) == keeps(ports, kept, errors)
  claim if result is some(found) { is_score(ports, errors, found) }
  claim if result is some(found) and found.worst_error.numerator == 0 {
    found.flagged == 0 and found.largest_share.error.numerator == 0
  }

  var worst_error = fraction.zero, flagged = 0
  var largest_share = share.zero
  for at, error in errors {
    // The three variables are the score of the ports so far.
    invariant flagged == range_list(0, at).count(i => is_flagged(ports, errors, i))
    invariant every i in 0..at { fraction.is_at_most(errors[i], worst_error) }
    invariant worst_error.numerator == 0 or any i in 0..at { errors[i] == worst_error }
    invariant every i in 0..at { share.is_at_most(share_of(ports, errors, i), largest_share) }
    invariant largest_share == share.zero
      or any i in 0..at { share_of(ports, errors, i) == largest_share }

    used = Share { error, tolerance: ports[at].tolerance }
    proof share.order_is_total(used, largest_share)
    prove every i in 0..at {
      if share.is_at_most(largest_share, used) {
        share.is_at_most(share_of(ports, errors, i), used)
      }
    } by {
      share.order_is_transitive(share_of(ports, errors, i), largest_share, used)
    }

    if largest_share.is_less(used) { largest_share = used }
    if worst_error.is_less(error) { worst_error = error }
    if ports[at].is_flagged(error) {
      if kept.has(at) { return none }
      flagged += 1
    }
  }

  Score { worst_error, flagged, largest_share }
}

// It's none if some port has no allowed divider, or a kept one is flagged.
pub spec fn score_at(ports: [SerialPort], kept: Set<Size>, clock: Frequency) -> Score? {
  opaque

  claim if result is some(found) and found.worst_error.numerator == 0 {
    found.flagged == 0 and found.largest_share.error.numerator == 0
  }

  if is_usable(ports, clock) { score_of(ports, kept, errors_at(ports, clock)) } else { none }
}

// No kept port is flagged when the ports have these errors.
pub spec fn keeps(ports: [SerialPort], kept: Set<Size>, errors: [Fraction]) -> Bool {
  every at in 0..ports.size {
    if kept.has(at) { not is_flagged(ports, errors, at) }
  }
}

// Whether the errors `a` flag fewer ports than `b`, or else have a smaller largest share, or else
// a smaller worst error. This is the order that's promised, and it doesn't rely on a Score.
pub spec fn is_better(ports: [SerialPort], a: [Fraction], b: [Fraction]) -> Bool {
  opaque
  if flagged_count(ports, a) != flagged_count(ports, b) {
    return flagged_count(ports, a) < flagged_count(ports, b)
  }

  has_smaller_shares(ports, a, b)
    or (not has_smaller_shares(ports, b, a) and has_smaller_errors(a, b))
}

pub spec fn flagged_count(ports: [SerialPort], errors: [Fraction]) -> Int {
  range_list(0, ports.size).count(at => is_flagged(ports, errors, at))
}

spec fn has_smaller_shares(ports: [SerialPort], a: [Fraction], b: [Fraction]) -> Bool {
  any largest in 0..ports.size {
    every at in 0..ports.size {
      not share.is_at_most(share_of(ports, b, largest), share_of(ports, a, at))
    }
  }
}

spec fn has_smaller_errors(a: [Fraction], b: [Fraction]) -> Bool {
  any worst in b {
    every error in a { not fraction.is_at_most(worst, error) }
  }
}

pub spec fn is_flagged(ports: [SerialPort], errors: [Fraction], at: Int) -> Bool {
  ports.get(at) is some(serial) and errors.get(at) is some(error) and serial.is_flagged(error)
}

spec fn share_of(ports: [SerialPort], errors: [Fraction], at: Int) -> Share {
  serial = ports.get(at) else return share.zero
  error = errors.get(at) else return share.zero
  Share { error, tolerance: serial.tolerance }
}
