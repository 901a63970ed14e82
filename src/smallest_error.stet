// Finds the best of some shared clocks for the goal `smallest_error`.
import ./budget { Budget }
import ./frequency { Frequency }
import ./score { Score, Winner, outranks }
import ./serial { SerialPort }

// Returns the first clock with the best score, or none if no clock beats `record`.
pub fn best_clock(
  ports: [SerialPort],
  clocks: [Frequency],
  record: Score?,
  edit work: Budget,
) -> Winner? {
  require ports.size > 0
  claim never panics
  claim terminates
  claim if fails { clocks.size > 1 }
  claim if succeeds and result is some(found) {
    found.at < clocks.size and Score.of(ports, clocks[found.at]) == found.score
  }

  // Skipping clocks never loses a better one.
  claim if succeeds {
    best = if result is some(found) { found.score } else { record }
    every clock in clocks { not outranks(Score.of(ports, clock), best, :smallest_error) }
  }

  claim if succeeds and result is some(found) {
    outranks(found.score, record, :smallest_error) and every i in 0..found.at {
      outranks(found.score, Score.of(ports, clocks[i]), :smallest_error)
    }
  }

  var winner: Winner? = none, best = record

  // Nearly every clock loses, and usually by the same port as the one before it. So that port is
  // tried first, and most clocks cost one continued fraction however many ports there are.
  var hardest = if record is some(known) and known.worst_port < ports.size {
    known.worst_port
  } else {
    0
  }

  for at, clock in clocks {
    invariant best == if winner is some(found) { found.score } else { record }

    invariant every i in 0..at {
      not outranks(Score.of(ports, clocks[i]), best, :smallest_error)
    }

    // Of clocks that tie, the winner is the first.
    invariant if winner is some(found) {
      outranks(found.score, record, :smallest_error) and every i in 0..found.at {
        outranks(found.score, Score.of(ports, clocks[i]), :smallest_error)
      }
    }

    work.check(at)
    if rules_out(ports[hardest], clock, best) { continue }
    if ports.find_where(serial => rules_out(serial, clock, best)) is some(found) {
      work.spend(found)
      hardest = found
      continue
    }

    work.spend(ports.size)
    rival = Score.of(ports, clock) else continue
    if not rival.beats(best, :smallest_error) { continue }
    prove every i in 0..at {
      outranks(rival, Score.of(ports, clocks[i]), :smallest_error)
        and not outranks(Score.of(ports, clocks[i]), rival, :smallest_error)
    } by {
      score.ranks_are_ordered(rival, best, Score.of(ports, clocks[i]), :smallest_error)
    }

    best = rival
    winner = Winner { at, score: rival }
  }

  winner
}

// Whether this port alone shows that the clock can't beat the record.
fn rules_out(serial: SerialPort, clock: Frequency, record: Score?) -> Bool {
  tuning = serial.tune(clock) else return true
  record is some(known) and known.worst_error.is_less(tuning.error)
}
