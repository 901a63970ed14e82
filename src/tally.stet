// Counts how the ports do over the usable settings, which give every port an allowed divider.
part proofs/tally

import ./fraction { Fraction }
import ./frequency { Frequency }
import ./serial { SerialPort }

pub data PortTally { passes: Size, smallest_error: Fraction }

// It covers at least one usable setting. The list is in the same order as the tree's.
pub data Tally { all_pass: Size, ports: List<PortTally> }

// Returns the tally of one setting, which leaves the ports with these errors.
pub fn Tally.of(ports: [SerialPort], errors: [Fraction]) -> Tally {
  require errors.size == ports.size
  claim never panics
  claim every clock: Frequency {
    if is_usable(ports, clock) and errors == errors_at(ports, clock) {
      is_right(ports, [clock], result)
    }
  }

  parts = List.filled_by(ports.size, at => PortTally {
    passes: if ports[at].is_flagged(errors[at]) { 0 } else { 1 },
    smallest_error: errors[at],
  })

  Tally { all_pass: if parts.all(part => part.passes == 1) { 1 } else { 0 }, ports: parts }
}

// Returns the tally of both sets of settings. One with no usable setting has none.
pub fn join(take first: Tally?, take second: Tally?) -> Tally? {
  proved require can_join(first, second)
  claim never panics
  claim is_join(old first, old second, result)

  var total = first else return second
  more = second else return total
  spec before = total
  total.all_pass += more.all_pass
  for at, other in more.ports {
    // Each port so far has the sum of its two counts, and the smaller of its two errors.
    invariant every i in 0..at { is_port_join(before.ports[i], more.ports[i], total.ports[i]) }

    edit part = total.ports[at]
    part.passes += other.passes
    if other.smallest_error.is_less(part.smallest_error) {
      part.smallest_error = other.smallest_error
    }
  }

  total
}

// The tally is that of the settings with these clocks.
pub spec fn is_right(ports: [SerialPort], clocks: [Frequency], tally: Tally?) -> Bool {
  opaque
  total = tally else return every clock in clocks { not is_usable(ports, clock) }
  any clock in clocks { is_usable(ports, clock) }
    and total.all_pass == clocks.count(clock => all_pass(ports, clock))
    and total.ports.size == ports.size
    and every at, part in total.ports { is_right_port(ports, ports[at], clocks, part) }
}

spec fn is_right_port(
  ports: [SerialPort],
  serial: SerialPort,
  clocks: [Frequency],
  part: PortTally,
) -> Bool {
  opaque
  part.passes == clocks.count(clock => is_usable(ports, clock) and passes(serial, clock))
    and any clock in clocks {
      is_usable(ports, clock) and error_at(serial, clock) == part.smallest_error
    }
    and every clock in clocks {
      if is_usable(ports, clock) {
        fraction.is_at_most(part.smallest_error, error_at(serial, clock))
      }
    }
}

pub spec fn is_usable(ports: [SerialPort], clock: Frequency) -> Bool {
  every serial in ports { serial.tune(clock) is not none }
}

spec fn all_pass(ports: [SerialPort], clock: Frequency) -> Bool {
  every serial in ports { passes(serial, clock) }
}

spec fn passes(serial: SerialPort, clock: Frequency) -> Bool {
  serial.tune(clock) is some(tuning) and not serial.is_flagged(tuning.error)
}

// The errors of the ports' best dividers. They only mean something if the clock is usable.
pub spec fn errors_at(ports: [SerialPort], clock: Frequency) -> [Fraction] {
  ports.map(serial => error_at(serial, clock))
}

pub spec fn error_at(serial: SerialPort, clock: Frequency) -> Fraction {
  serial.tune(clock)?.error else fraction.zero
}

// Joining the tallies of two runs of settings can't overflow, and gives the tally of them all.
pub proof fn join_is_right(
  ports: [SerialPort],
  front: [Frequency],
  back: [Frequency],
  first: Tally?,
  second: Tally?,
) {
  require is_right(ports, front, first), is_right(ports, back, second)
  require front.size + back.size <= 1 << 56
  claim can_join(first, second)
  claim every total: Tally? {
    if is_join(first, second, total) { is_right(ports, front + back, total) }
  }

  prove every total: Tally? {
    if is_join(first, second, total) { is_right(ports, front + back, total) }
  } by {
    joined(ports, front, back, first, second, total)
  }
}
