// Scores a shared clock by how well the ports can be tuned from it, and ranks scores for each goal.
import ./fraction { Fraction }
import ./frequency { Frequency }
import ./serial { SerialPort }
import ./setting
import ./share { Share }
import ./stage { Factor }
import ./tally { errors_at, is_usable }
import ./tree { Tree }

// What the plan is chosen for. The kept ports, given by their positions, have to pass.
pub type Goal = smallest_error | fit(kept: Set<Size>)

// How the ports do when each has its best divider.
pub data Score { worst_error: Fraction, flagged: Size, largest_share: Share }

// The best of a list of clocks.
pub data Winner {
  at: Size,
  score: Score,
  worst_port: Size? = none,  // a hint from `smallest_error.best_clock`, for its later calls
}

// Lists the error of each port's best divider. It returns false at the first port that rules the
// clock out, and has then listed just the ports before it.
pub fn tune_all(
  ports: [SerialPort],
  clock: Frequency,
  edit errors: List<Fraction>,
  to_match: Score? = none,
) -> Bool {
  claim never panics
  claim terminates
  claim result == every serial in ports { not rules_out(serial, clock, to_match) }
  claim if result { errors == errors_at(ports, clock) } else { errors.size < ports.size }

  errors.clear()
  for at, serial in ports {
    invariant errors.size == at
    invariant every i in 0..at { ports[i].tune(clock)?.error == errors[i] }

    tuning = serial.tune(clock) else return false
    if to_match is some(known) and known.worst_error.is_less(tuning.error) { return false }
    errors.push(tuning.error)
  }

  true
}

// Whether a port has no allowed divider, or is further off than a worst error that it has to match.
pub fn rules_out(serial: SerialPort, clock: Frequency, to_match: Score?) -> Bool {
  tuning = serial.tune(clock) else return true
  to_match is some(known) and known.worst_error.is_less(tuning.error)
}

// Sums up the ports' errors, which `tune_all` finds.
pub fn Score.of(ports: [SerialPort], errors: [Fraction]) -> Score {
  require errors.size == ports.size
  claim never panics
  claim terminates
  claim is_score(ports, errors, result)
  claim if result.worst_error.numerator == 0 {
    result.flagged == 0 and result.largest_share.error.numerator == 0
  }

  var worst_error = fraction.zero, flagged = 0
  var largest_share = share.zero
  for at, error in errors {
    // The three variables are the score of the ports so far.
    invariant flagged == range_list(0, at).count(i => is_flagged(ports, errors, i))
    invariant every i in 0..at { fraction.is_at_most(errors[i], worst_error) }
    invariant worst_error.numerator == 0 or any i in 0..at { errors[i] == worst_error }
    invariant every i in 0..at { share.is_at_most(share_of(ports, errors, i), largest_share) }
    invariant largest_share == share.zero
      or any i in 0..at { share_of(ports, errors, i) == largest_share }

    used = Share { error, tolerance: ports[at].tolerance }
    proof share.order_is_total(used, largest_share)
    prove every i in 0..at {
      if share.is_at_most(largest_share, used) {
        share.is_at_most(share_of(ports, errors, i), used)
      }
    } by {
      share.order_is_transitive(share_of(ports, errors, i), largest_share, used)
    }

    if largest_share.is_less(used) { largest_share = used }
    if worst_error.is_less(error) { worst_error = error }
    if ports[at].is_flagged(error) { flagged += 1 }
  }

  Score { worst_error, flagged, largest_share }
}

// Any score beats no record.
pub fn Score.beats(self, record: Score?, goal: Goal) -> Bool {
  claim result == outranks(self, record, goal)

  other = record else return true
  if goal is :fit(_) {
    if @flagged != other.flagged { return @flagged < other.flagged }
    if other.largest_share.is_less(@largest_share) { return false }
    if @largest_share.is_less(other.largest_share) { return true }
  }

  if other.worst_error.is_less(@worst_error) { return false }
  @worst_error.is_less(other.worst_error) or @flagged < other.flagged
}

// Whether the first comes before the second in the goal's order.
pub spec fn outranks(first: Score?, second: Score?, goal: Goal) -> Bool {
  score = first else return false
  other = second else return true
  has_fewer_flags = score.flagged < other.flagged
  has_smaller_error = not fraction.is_at_most(other.worst_error, score.worst_error)
  match goal {
    :smallest_error => has_smaller_error
      or (fraction.is_at_most(score.worst_error, other.worst_error) and has_fewer_flags)
    :fit(_) => has_fewer_flags
      or (score.flagged == other.flagged
        and share.is_at_most(score.largest_share, other.largest_share)
        and (not share.is_at_most(other.largest_share, score.largest_share) or has_smaller_error))
  }
}

pub proof fn ranks_are_ordered(a: Score?, b: Score?, c: Score?, goal: Goal) {
  claim if outranks(a, b, goal) and not outranks(c, b, goal) {
    outranks(a, c, goal) and not outranks(c, a, goal)
  }

  if goal is :fit(_) and a is some(first) and b is some(second) and c is some(third) {
    (x, y, z) = (first.largest_share, second.largest_share, third.largest_share)
    share.order_is_transitive(x, y, z)
  }
}

// It's none if some port has no allowed divider, or a kept one is flagged.
pub spec fn score_of_clock(ports: [SerialPort], goal: Goal, clock: Frequency) -> Score? {
  opaque

  claim if result is some(found) and found.worst_error.numerator == 0 {
    found.flagged == 0 and found.largest_share.error.numerator == 0
  }

  if not is_usable(ports, clock) { return none }
  if goal is :fit(kept) and not keeps(ports, kept, errors_at(ports, clock)) { return none }
  Score.of(ports, errors_at(ports, clock))
}

// The score of the clock that these factors give. It's none if the stages can't use them.
pub spec fn score_of_factors(tree: Tree, goal: Goal, factors: [Factor]) -> Score? {
  score_of_clock(tree.ports, goal, try setting.output(tree, factors))
}

// The score of the setting at this position in `setting.all`.
pub spec fn score_of_position(tree: Tree, goal: Goal, position: Int) -> Score? {
  score_of_factors(tree, goal, try setting.all(tree).get(position))
}

pub proof fn score_is_right(ports: [SerialPort], goal: Goal, clock: Frequency) {
  spec errors = errors_at(ports, clock)
  claim (score_of_clock(ports, goal, clock) is not none)
    == (is_usable(ports, clock) and if goal is :fit(kept) { keeps(ports, kept, errors) })
  claim if score_of_clock(ports, goal, clock) is some(found) { is_score(ports, errors, found) }
}

// No kept port is flagged when the ports have these errors.
pub spec fn keeps(ports: [SerialPort], kept: Set<Size>, errors: [Fraction]) -> Bool {
  every at in 0..ports.size {
    if kept.has(at) { not is_flagged(ports, errors, at) }
  }
}

// Each part of the score is what its name says, for ports with these errors.
pub spec fn is_score(ports: [SerialPort], errors: [Fraction], found: Score) -> Bool {
  errors.size == ports.size
    and found.flagged == flagged_count(ports, errors)
    and is_worst(errors, found.worst_error)
    and is_largest(ports, errors, found.largest_share)
}

pub spec fn is_worst(errors: [Fraction], worst: Fraction) -> Bool {
  every error in errors { fraction.is_at_most(error, worst) }
    and (worst.numerator == 0 or any error in errors { error == worst })
}

pub spec fn is_largest(ports: [SerialPort], errors: [Fraction], largest: Share) -> Bool {
  every at in 0..ports.size { share.is_at_most(share_of(ports, errors, at), largest) }
    and (largest == share.zero
      or any at in 0..ports.size { share_of(ports, errors, at) == largest })
}

pub spec fn flagged_count(ports: [SerialPort], errors: [Fraction]) -> Int {
  range_list(0, ports.size).count(at => is_flagged(ports, errors, at))
}

pub spec fn is_flagged(ports: [SerialPort], errors: [Fraction], at: Int) -> Bool {
  ports.get(at) is some(serial) and errors.get(at) is some(error) and serial.is_flagged(error)
}

pub spec fn share_of(ports: [SerialPort], errors: [Fraction], at: Int) -> Share {
  serial = ports.get(at) else return share.zero
  error = errors.get(at) else return share.zero
  Share { error, tolerance: serial.tolerance }
}
