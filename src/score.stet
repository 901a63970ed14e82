// Scores a shared clock by how well the ports can be tuned from it, and ranks scores for each goal.
import ./fraction { Fraction }
import ./frequency { Frequency }
import ./serial { SerialPort }
import ./share { Share }

// What the plan is chosen for. The kept ports, given by their positions, have to pass.
pub type Goal = smallest_error | fit(kept: Set<Size>)

// How the ports do when each has its best divider. Only the goal `fit` works out their shares.
pub data Score {
  worst_error: Fraction,
  flagged: Size,
  largest_share: Share = share.zero,
  worst_port: Size = 0,  // only a hint, for `best_clock`
}

// Any score beats no record.
pub fn Score.beats(self, record: Score?, goal: Goal) -> Bool {
  claim result == outranks(self, record, goal)

  other = record else return true
  if goal is :fit(_) {
    if @flagged != other.flagged { return @flagged < other.flagged }
    if other.largest_share.is_less(@largest_share) { return false }
    if @largest_share.is_less(other.largest_share) { return true }
  }

  if other.worst_error.is_less(@worst_error) { return false }
  @worst_error.is_less(other.worst_error) or @flagged < other.flagged
}

// It's none if some port has no allowed divider.
pub fn Score.of(ports: [SerialPort], clock: Frequency) -> Score? {
  claim never panics
  claim terminates
  claim (result is not none) == every serial in ports { serial.tune(clock) is not none }
  claim if result is some(score) {
    every serial in ports { not misses(serial, clock, score.worst_error) }
  }

  claim if result is some(score) {
    score.worst_error.numerator == 0 or any serial in ports {
      serial.tune(clock) is some(tuning) and tuning.error == score.worst_error
    }
  }

  claim if result is some(score) {
    score.flagged == ports.count(serial => is_flagged_at(serial, clock))
  }

  claim if result is some(score) and score.worst_error.numerator == 0 { score.flagged == 0 }

  var worst_error = fraction.zero, worst_port: Size = 0, flagged = 0
  for at, serial in ports {
    invariant every i in 0..at { not misses(ports[i], clock, worst_error) }
    invariant flagged == ports[..at].count(serial => is_flagged_at(serial, clock))
    invariant if worst_error.numerator == 0 { flagged == 0 }

    error = (try serial.tune(clock)).error
    if worst_error.is_less(error) { (worst_error, worst_port) = (error, at) }
    if serial.is_flagged(error) { flagged += 1 }
  }

  Score { worst_error, flagged, worst_port }
}

spec fn is_flagged_at(serial: SerialPort, clock: Frequency) -> Bool {
  serial.tune(clock) is some(tuning) and serial.is_flagged(tuning.error)
}

// Whether the first comes before the second in the goal's order.
pub spec fn outranks(first: Score?, second: Score?, goal: Goal) -> Bool {
  score = first else return false
  other = second else return true
  has_fewer_flags = score.flagged < other.flagged
  has_smaller_error = not fraction.is_at_most(other.worst_error, score.worst_error)
  match goal {
    :smallest_error => has_smaller_error
      or (fraction.is_at_most(score.worst_error, other.worst_error) and has_fewer_flags)
    :fit(_) => has_fewer_flags
      or (score.flagged == other.flagged
        and share.is_at_most(score.largest_share, other.largest_share)
        and (not share.is_at_most(other.largest_share, score.largest_share) or has_smaller_error))
  }
}

pub proof fn ranks_are_ordered(a: Score?, b: Score?, c: Score?, goal: Goal) {
  claim if outranks(a, b, goal) and not outranks(c, b, goal) {
    outranks(a, c, goal) and not outranks(c, a, goal)
  }

  if goal is :fit(_) and a is some(first) and b is some(second) and c is some(third) {
    (x, y, z) = (first.largest_share, second.largest_share, third.largest_share)
    share.order_is_transitive(x, y, z)
  }
}

// A clock's position in a list, and its score.
pub data Winner { at: Size, score: Score }

// Whether no divider brings the port within this error.
spec fn misses(serial: SerialPort, clock: Frequency, error: Fraction) -> Bool {
  not (serial.tune(clock) is some(best) and fraction.is_at_most(best.error, error))
}
