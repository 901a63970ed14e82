// Why two tallies join to make the tally of all their settings.
part of tally

pub spec fn can_join(first: Tally?, second: Tally?) -> Bool {
  if first is some(a) and second is some(b) {
    a.ports.size == b.ports.size
      and a.all_pass + b.all_pass <= 1 << 56
      and every at, part in a.ports { part.passes + b.ports[at].passes <= 1 << 56 }
  }
}

pub spec fn is_join(first: Tally?, second: Tally?, joined: Tally?) -> Bool {
  opaque
  a = first else return joined == second
  b = second else return joined == first
  joined is some(total)
    and total.all_pass == a.all_pass + b.all_pass
    and total.ports.size == a.ports.size == b.ports.size
    and every at, part in total.ports { is_port_join(a.ports[at], b.ports[at], part) }
}

spec fn is_port_join(a: PortTally, b: PortTally, total: PortTally) -> Bool {
  total.passes == a.passes + b.passes
    and total.smallest_error
      == if fraction.is_at_most(a.smallest_error, b.smallest_error) {
        a.smallest_error
      } else {
        b.smallest_error
      }
}

proof fn joined(
  ports: [SerialPort],
  front: [Frequency],
  back: [Frequency],
  first: Tally?,
  second: Tally?,
  both: Tally?,
) {
  require is_right(ports, front, first), is_right(ports, back, second), is_join(first, second, both)
  claim is_right(ports, front + back, both)

  if both is some(total) {
    prove if first is none { front.count(clock => all_pass(ports, clock)) == 0 }
    prove every at, part in total.ports { is_right_port(ports, ports[at], front + back, part) } by {
      if first is some(a) and second is some(b) {
        port_joined(ports, ports[at], front, back, a.ports[at], b.ports[at], part)
      } else {
        unusable_add_nothing(ports, ports[at], front, back, part)
      }
    }
  }
}

proof fn port_joined(
  ports: [SerialPort],
  serial: SerialPort,
  front: [Frequency],
  back: [Frequency],
  a: PortTally,
  b: PortTally,
  total: PortTally,
) {
  require is_right_port(ports, serial, front, a), is_right_port(ports, serial, back, b)
  require is_port_join(a, b, total)
  claim is_right_port(ports, serial, front + back, total)
}

proof fn unusable_add_nothing(
  ports: [SerialPort],
  serial: SerialPort,
  front: [Frequency],
  back: [Frequency],
  part: PortTally,
) {
  claim if is_right_port(ports, serial, front, part)
      and every clock in back { not is_usable(ports, clock) } {
    is_right_port(ports, serial, front + back, part)
  }

  claim if is_right_port(ports, serial, back, part)
      and every clock in front { not is_usable(ports, clock) } {
    is_right_port(ports, serial, front + back, part)
  }
}
