// Counts how the ports do over the usable settings, which give every port an allowed divider.
import ./fraction { Fraction }
import ./serial { SerialPort }

pub data PortTally { passes: Size, smallest_error: Fraction }

// It covers at least one usable setting. The list is in the same order as the tree's.
pub data Tally { all_pass: Size, ports: List<PortTally> }

// Returns the tally of one setting, which leaves the ports with these errors.
pub fn Tally.of(ports: [SerialPort], errors: [Fraction]) -> Tally {
  require errors.size == ports.size

  parts = List.filled_by(ports.size, at => PortTally {
    passes: if ports[at].is_flagged(errors[at]) { 0 } else { 1 },
    smallest_error: errors[at],
  })

  Tally { all_pass: if parts.all(part => part.passes == 1) { 1 } else { 0 }, ports: parts }
}

// Returns the tally of both sets of settings. One with no usable setting has none.
pub fn join(take first: Tally?, take second: Tally?) -> Tally? {
  var total = first else return second
  more = second else return total
  total.all_pass += more.all_pass
  for at, other in more.ports {
    edit part = total.ports[at]
    part.passes += other.passes
    if other.smallest_error.is_less(part.smallest_error) {
      part.smallest_error = other.smallest_error
    }
  }

  total
}
