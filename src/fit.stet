// Finds the best of some shared clocks for the goal `fit`, and tallies them.
part proofs/fit

import ./fraction { Fraction }
import ./frequency { Frequency }
import ./pacing { Budget }
import ./score { Goal, Score, Winner, flagged_count, outranks, score_of_clock, share_of }
import ./serial { SerialPort }
import ./share { Share }
import ./tally { Tally }

// The winner is the first clock with the best score, or none if no clock beats the record.
pub data Survey { winner: Winner?, tally: Tally? }

// The tally needs every port's error at every clock, so unlike `smallest_error.best_clock`, this
// can't give up on a clock that has lost.
pub fn survey(
  ports: [SerialPort],
  kept: Set<Size>,
  clocks: [Frequency],
  record: Score?,
  edit work: Budget,
) -> Survey {
  spec fit = Goal.fit(kept)
  claim never panics
  claim terminates
  claim if fails { clocks.size > 1 }
  claim if succeeds { tally.is_right(ports, clocks, result.tally) }
  claim if succeeds {
    best = if result.winner is some(found) { found.score } else { record }
    every clock in clocks { not outranks(score_of_clock(ports, fit, clock), best, fit) }
  }

  claim if succeeds and result.winner is some(found) {
    found.at < clocks.size
      and score_of_clock(ports, fit, clocks[found.at]) == found.score
      and every i in 0..found.at {
        outranks(found.score, score_of_clock(ports, fit, clocks[i]), fit)
      }
  }

  goal = Goal.fit(kept)
  var winner: Winner? = none, best = record, total: Tally? = none, errors = List<Fraction>()
  for at, clock in clocks {
    // The tally is that of the clocks so far.
    invariant tally.is_right(ports, clocks[..at], total)

    // No clock so far outranks the winner.
    invariant best == if winner is some(found) { found.score } else { record }
    invariant every i in 0..at {
      not outranks(score_of_clock(ports, goal, clocks[i]), best, goal)
    }

    work.check(at)
    has_dividers = score.tune_all(ports, clock, edit errors)
    work.spend(errors.size)
    if not has_dividers {
      proof tally.join_is_right(ports, clocks[..at], [clock], total, none)
      continue
    }

    here = Tally.of(ports, errors)
    proof tally.join_is_right(ports, clocks[..at], [clock], total, here)
    total = tally.join(total, here)
    if not passes_kept(ports, kept, errors) { continue }
    found = Score.of(ports, errors)
    if not found.beats(best, goal) { continue }
    prove every i in 0..at {
      outranks(found, score_of_clock(ports, goal, clocks[i]), goal)
        and not outranks(score_of_clock(ports, goal, clocks[i]), found, goal)
    } by {
      score.ranks_are_ordered(found, best, score_of_clock(ports, goal, clocks[i]), goal)
    }

    best = found
    winner = Winner { at, score: found }
  }

  Survey { winner, tally: total }
}

fn passes_kept(ports: [SerialPort], kept: Set<Size>, errors: [Fraction]) -> Bool {
  require errors.size == ports.size
  claim never panics
  claim result == score.keeps(ports, kept, errors)

  not kept.any(at => at < ports.size and ports[at].is_flagged(errors[at]))
}

// Whether the errors `a` flag fewer ports than `b`, or else have a smaller largest share, or else
// a smaller worst error. This is the order that's promised, and it doesn't rely on a Score.
pub spec fn is_better(ports: [SerialPort], a: [Fraction], b: [Fraction]) -> Bool {
  opaque
  if flagged_count(ports, a) != flagged_count(ports, b) {
    return flagged_count(ports, a) < flagged_count(ports, b)
  }

  has_smaller_shares(ports, a, b)
    or (not has_smaller_shares(ports, b, a) and has_smaller_errors(a, b))
}

spec fn has_smaller_shares(ports: [SerialPort], a: [Fraction], b: [Fraction]) -> Bool {
  any largest in 0..ports.size {
    every at in 0..ports.size {
      not share.is_at_most(share_of(ports, b, largest), share_of(ports, a, at))
    }
  }
}

spec fn has_smaller_errors(a: [Fraction], b: [Fraction]) -> Bool {
  any worst in b {
    every error in a { not fraction.is_at_most(worst, error) }
  }
}
