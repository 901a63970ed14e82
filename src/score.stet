// Ranks shared clocks by how well the ports can be tuned from them.
import ./fraction { Fraction }
import ./frequency { Frequency }
import ./serial { SerialPort }

// How the ports do when each has its best divider.
pub data Score { worst_error: Fraction, flagged: Size }

// Any score beats no record. The count of flagged ports only settles a tie.
pub fn Score.beats(self, record: Score?) -> Bool {
  other = record else return true
  if other.worst_error.is_less(@worst_error) { return false }
  @worst_error.is_less(other.worst_error) or @flagged < other.flagged
}

// It's none if some port has no allowed divider.
pub fn Score.of(ports: [SerialPort], clock: Frequency) -> Score? {
  var worst_error = Fraction { numerator: 0, denominator: 1 }, flagged = 0
  for serial in ports {
    error = (try serial.tune(clock)).error
    if worst_error.is_less(error) { worst_error = error }
    if serial.is_flagged(error) { flagged += 1 }
  }

  Score { worst_error, flagged }
}

// A clock's position in a list, and its score.
pub data Winner { at: Size, score: Score }

// Returns the first clock with the best score, or none if no clock beats `record`.
pub fn best_clock(ports: [SerialPort], clocks: [Frequency], record: Score?) -> Winner? {
  require ports.size > 0

  var winner: Winner? = none, best = record

  // Nearly every clock loses, and usually by the same port as the one before it. So that port is
  // tried first, and most clocks cost one continued fraction however many ports there are.
  var hardest = 0
  for at, clock in clocks {
    if best is some(known) {
      if misses(ports[hardest], clock, known.worst_error) { continue }
      if ports.find_where(serial => misses(serial, clock, known.worst_error)) is some(found) {
        hardest = found
        continue
      }
    }

    score = Score.of(ports, clock) else continue
    if not score.beats(best) { continue }
    best = score
    winner = Winner { at, score }
  }

  winner
}

// Whether no divider brings the port within this error.
fn misses(serial: SerialPort, clock: Frequency, error: Fraction) -> Bool {
  tuning = serial.tune(clock) else return true
  error.is_less(tuning.error)
}
