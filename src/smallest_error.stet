// Finds the best of some shared clocks for the goal `smallest_error`.
import ./fraction { Fraction }
import ./frequency { Frequency }
import ./pacing { Budget }
import ./score { Goal, Score, Winner, outranks, rules_out, score_of_clock }
import ./serial { SerialPort }

const goal = Goal.smallest_error

// Returns the first clock with the best score, or none if no clock beats `record`.
//
// Nearly every clock loses, and usually by the same port as the one before it. So that port is
// tried first, and most clocks cost one tuning however many ports there are. The first clock tries
// `worst_port`, which is the record's.
pub fn best_clock(
  ports: [SerialPort],
  clocks: [Frequency],
  record: Score?,
  worst_port: Size?,
  edit work: Budget,
) -> Winner? {
  require ports.size > 0
  claim never panics
  claim terminates
  claim if fails { clocks.size > 1 }
  claim if succeeds and result is some(found) {
    found.at < clocks.size and score_of_clock(ports, goal, clocks[found.at]) == found.score
  }

  // Skipping clocks never loses a better one.
  claim if succeeds {
    best = if result is some(found) { found.score } else { record }
    every clock in clocks { not outranks(score_of_clock(ports, goal, clock), best, goal) }
  }

  claim if succeeds and result is some(found) {
    outranks(found.score, record, goal) and every i in 0..found.at {
      outranks(found.score, score_of_clock(ports, goal, clocks[i]), goal)
    }
  }

  var winner: Winner? = none, best = record, errors = List<Fraction>()
  var hardest = if worst_port is some(known) and known < ports.size { known } else { 0 }
  for at, clock in clocks {
    invariant best == if winner is some(found) { found.score } else { record }

    invariant every i in 0..at {
      not outranks(score_of_clock(ports, goal, clocks[i]), best, goal)
    }

    // Of clocks that tie, the winner is the first.
    invariant if winner is some(found) {
      outranks(found.score, record, goal) and every i in 0..found.at {
        outranks(found.score, score_of_clock(ports, goal, clocks[i]), goal)
      }
    }

    proof too_far_off_loses(ports, clock, best)
    work.check(at)
    if rules_out(ports[hardest], clock, best) { continue }
    is_contender = score.tune_all(ports, clock, edit errors, best)

    // The first tuning is free, and so is one that rules the clock out. That's at most two for each
    // clock, so the batch's size already limits them, and a batch that needs no others may grow.
    work.spend(errors.size)
    if not is_contender {
      hardest = errors.size
      continue
    }

    rival = Score.of(ports, errors)
    if not rival.beats(best, goal) { continue }
    best = rival
    winner = Winner { at, score: rival, worst_port: errors.find(rival.worst_error) }
  }

  winner
}

// One port alone can show that a clock doesn't beat the record.
proof fn too_far_off_loses(ports: [SerialPort], clock: Frequency, record: Score?) {
  claim if any serial in ports { rules_out(serial, clock, record) } {
    not outranks(score_of_clock(ports, goal, clock), record, goal)
  }

  score.score_is_right(ports, goal, clock)
}
