// Ranks shared clocks by how well the ports fit their tolerances.
import ./fraction { Fraction }
import ./frequency { Frequency }
import ./score { Goal, Score, Winner }
import ./serial { SerialPort }
import ./share { Share }
import ./tally { Tally }

// The winner is the first clock with the best score, or none if no clock beats the record.
pub data Survey { winner: Winner?, tally: Tally? }

// The tally needs every port's error at every clock, so unlike `score.best_clock`, this can't give
// up on a clock that has lost.
pub fn survey(ports: [SerialPort], kept: Set<Size>, clocks: [Frequency], record: Score?) -> Survey {
  goal = Goal.fit(kept)
  var winner: Winner? = none, best = record, total: Tally? = none, errors = List<Fraction>()
  for at, clock in clocks {
    if not tune_all(ports, clock, edit errors) { continue }
    total = tally.join(total, Tally.of(ports, errors))
    found = score_of(ports, kept, errors) else continue
    if found.beats(best, goal) {
      best = found
      winner = Winner { at, score: found }
    }
  }

  Survey { winner, tally: total }
}

// Finds the error of each port's best divider. Returns false if some port has no allowed divider.
fn tune_all(ports: [SerialPort], clock: Frequency, edit errors: List<Fraction>) -> Bool {
  errors.clear()
  for serial in ports {
    tuning = serial.tune(clock) else return false
    errors.push(tuning.error)
  }

  true
}

// It's none if a kept port is flagged.
fn score_of(ports: [SerialPort], kept: Set<Size>, errors: [Fraction]) -> Score? {
  require errors.size == ports.size

  var worst_error = Fraction { numerator: 0, denominator: 1 }, flagged = 0
  var largest_share = share.zero
  for at, error in errors {
    used = Share { error, tolerance: ports[at].tolerance }
    if largest_share.is_less(used) { largest_share = used }
    if worst_error.is_less(error) { worst_error = error }
    if ports[at].is_flagged(error) {
      if kept.has(at) { return none }
      flagged += 1
    }
  }

  Score { worst_error, flagged, largest_share }
}

// It's none if some port has no allowed divider, or a kept one is flagged.
pub spec fn score_at(ports: [SerialPort], kept: Set<Size>, clock: Frequency) -> Score? {
  score_of(ports, kept, try errors_at(ports, clock))
}

// The error of each port's best divider, if they all have one.
pub spec fn errors_at(ports: [SerialPort], clock: Frequency) -> [Fraction]? {
  last = ports.last() else return []
  (try errors_at(ports[..ports.size - 1], clock)) + [(try last.tune(clock)).error]
}
