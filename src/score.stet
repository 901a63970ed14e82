// Ranks shared clocks by how well the ports can be tuned from them.
import ./budget { Budget }
import ./fraction { Fraction }
import ./frequency { Frequency }
import ./serial { SerialPort }
import ./share { Share }

// What the plan is chosen for. The kept ports, given by their positions, have to pass.
pub type Goal = smallest_error | fit(kept: Set<Size>)

// How the ports do when each has its best divider. Only the goal `fit` works out their shares.
pub data Score {
  worst_error: Fraction,
  flagged: Size,
  largest_share: Share = share.zero,
  worst_port: Size = 0,  // only a hint, for `best_clock`
}

// Any score beats no record.
pub fn Score.beats(self, record: Score?, goal: Goal) -> Bool {
  claim result == outranks(self, record, goal)

  other = record else return true
  if goal is :fit(_) {
    if @flagged != other.flagged { return @flagged < other.flagged }
    if other.largest_share.is_less(@largest_share) { return false }
    if @largest_share.is_less(other.largest_share) { return true }
  }

  if other.worst_error.is_less(@worst_error) { return false }
  @worst_error.is_less(other.worst_error) or @flagged < other.flagged
}

// It's none if some port has no allowed divider.
pub fn Score.of(ports: [SerialPort], clock: Frequency) -> Score? {
  claim never panics
  claim terminates
  claim (result is not none) == every serial in ports { serial.tune(clock) is not none }
  claim if result is some(score) {
    every serial in ports { not misses(serial, clock, score.worst_error) }
  }

  claim if result is some(score) {
    score.worst_error.numerator == 0 or any serial in ports {
      serial.tune(clock) is some(tuning) and tuning.error == score.worst_error
    }
  }

  claim if result is some(score) {
    score.flagged == ports.count(serial => is_flagged_at(serial, clock))
  }

  claim if result is some(score) and score.worst_error.numerator == 0 { score.flagged == 0 }

  var worst_error = fraction.zero, worst_port: Size = 0, flagged = 0
  for at, serial in ports {
    invariant every i in 0..at { not misses(ports[i], clock, worst_error) }
    invariant flagged == ports[..at].count(serial => is_flagged_at(serial, clock))
    invariant if worst_error.numerator == 0 { flagged == 0 }

    error = (try serial.tune(clock)).error
    if worst_error.is_less(error) { (worst_error, worst_port) = (error, at) }
    if serial.is_flagged(error) { flagged += 1 }
  }

  Score { worst_error, flagged, worst_port }
}

spec fn is_flagged_at(serial: SerialPort, clock: Frequency) -> Bool {
  serial.tune(clock) is some(tuning) and serial.is_flagged(tuning.error)
}

// Whether the first comes before the second in the goal's order.
pub spec fn outranks(first: Score?, second: Score?, goal: Goal) -> Bool {
  score = first else return false
  other = second else return true
  has_fewer_flags = score.flagged < other.flagged
  has_smaller_error = not fraction.is_at_most(other.worst_error, score.worst_error)
  match goal {
    :smallest_error => has_smaller_error
      or (fraction.is_at_most(score.worst_error, other.worst_error) and has_fewer_flags)
    :fit(_) => has_fewer_flags
      or (score.flagged == other.flagged
        and share.is_at_most(score.largest_share, other.largest_share)
        and (not share.is_at_most(other.largest_share, score.largest_share) or has_smaller_error))
  }
}

pub proof fn ranks_are_ordered(a: Score?, b: Score?, c: Score?, goal: Goal) {
  claim if outranks(a, b, goal) and not outranks(c, b, goal) {
    outranks(a, c, goal) and not outranks(c, a, goal)
  }

  if goal is :fit(_) and a is some(first) and b is some(second) and c is some(third) {
    (x, y, z) = (first.largest_share, second.largest_share, third.largest_share)
    share.order_is_transitive(x, y, z)
  }
}

// A clock's position in a list, and its score.
pub data Winner { at: Size, score: Score }

// Returns the first clock that's best for `smallest_error`, or none if no clock beats `record`.
pub fn best_clock(
  ports: [SerialPort],
  clocks: [Frequency],
  record: Score?,
  edit work: Budget,
) -> Winner? {
  require ports.size > 0
  claim never panics
  claim terminates
  claim if fails { clocks.size > 1 }
  claim if succeeds and result is some(found) {
    found.at < clocks.size and Score.of(ports, clocks[found.at]) == found.score
  }

  // Skipping clocks never loses a better one.
  claim if succeeds {
    best = if result is some(found) { found.score } else { record }
    every clock in clocks { not outranks(Score.of(ports, clock), best, :smallest_error) }
  }

  claim if succeeds and result is some(found) {
    outranks(found.score, record, :smallest_error) and every i in 0..found.at {
      outranks(found.score, Score.of(ports, clocks[i]), :smallest_error)
    }
  }

  var winner: Winner? = none, best = record

  // Nearly every clock loses, and usually by the same port as the one before it. So that port is
  // tried first, and most clocks cost one continued fraction however many ports there are.
  var hardest = if record is some(known) and known.worst_port < ports.size {
    known.worst_port
  } else {
    0
  }

  for at, clock in clocks {
    invariant best == if winner is some(found) { found.score } else { record }

    invariant every i in 0..at {
      not outranks(Score.of(ports, clocks[i]), best, :smallest_error)
    }

    // Of clocks that tie, the winner is the first.
    invariant if winner is some(found) {
      outranks(found.score, record, :smallest_error) and every i in 0..found.at {
        outranks(found.score, Score.of(ports, clocks[i]), :smallest_error)
      }
    }

    work.check(at)
    if rules_out(ports[hardest], clock, best) { continue }
    if ports.find_where(serial => rules_out(serial, clock, best)) is some(found) {
      work.spend(found)
      hardest = found
      continue
    }

    work.spend(ports.size)
    score = Score.of(ports, clock) else continue
    if not score.beats(best, :smallest_error) { continue }
    prove every i in 0..at {
      outranks(score, Score.of(ports, clocks[i]), :smallest_error)
        and not outranks(Score.of(ports, clocks[i]), score, :smallest_error)
    } by {
      ranks_are_ordered(score, best, Score.of(ports, clocks[i]), :smallest_error)
    }

    best = score
    winner = Winner { at, score }
  }

  winner
}

// Whether no divider brings the port within this error.
spec fn misses(serial: SerialPort, clock: Frequency, error: Fraction) -> Bool {
  not (serial.tune(clock) is some(best) and fraction.is_at_most(best.error, error))
}

// Whether this port alone shows that the clock can't beat the record.
fn rules_out(serial: SerialPort, clock: Frequency, record: Score?) -> Bool {
  tuning = serial.tune(clock) else return true
  record is some(known) and known.worst_error.is_less(tuning.error)
}
