import ./model { exact }

fn hertz(count: Int) -> Frequency { Frequency { numerator: count * 1000, divisor: 1 } }

fn port_at(baud: Int, bits: Int, limits: Limits = frequency.no_limits) -> SerialPort {
  full = u32((1 << bits) - 1)
  largest = Registers { numerator: full, denominator: full }
  SerialPort { name: "a", rate: baud * 1000, oversample: 1, tolerance: 0, largest, limits }
}

fn registers(serial: SerialPort, clock: Frequency) -> (u32, u32)? {
  values = serial.registers((try serial.tune(clock)).ratio)
  (values.numerator, values.denominator)
}

test "the divider makes up for oversampling" {
  console = SerialPort { ..port_at(115_200, 16), oversample: 16 }
  expect registers(console, hertz(25_000_000)) == (1152, 15_625)
}

test "of two dividers with the same error, the slower is chosen" {
  expect registers(port_at(5, 2), hertz(12)) == (1, 3)
}

test "a rate that's out of reach gets the nearest divider, and never a zero" {
  expect registers(port_at(200, 4), hertz(100)) == (1, 1)
  expect registers(port_at(1, 4), hertz(1000)) == (1, 15)
}

fn with_offsets(serial: SerialPort, numerator: Offset, denominator: Offset) -> SerialPort {
  SerialPort { ..serial, offsets: Offsets { numerator, denominator } }
}

test "each register holds its own offset less, which may leave it zero" {
  (m, n) = (each(0, 1), each(0, 1))
  expect registers(with_offsets(port_at(30, 4), m, n), hertz(70)) == (u32(3 - m), u32(7 - n))
  expect registers(with_offsets(port_at(70, 4), m, n), hertz(70)) == (u32(1 - m), u32(1 - n))
}

test "an offset brings one more divider within reach, with the register full" {
  bits = each(1, 12, 32)
  slow = SerialPort { ..port_at(1, bits), rate: 1 }
  clock = Frequency { numerator: 1 << bits, divisor: 1 }
  expect slow.tune(clock)?.ratio.denominator == (1 << bits) - 1
  expect with_offsets(slow, 0, 1).tune(clock)?.error.numerator == 0
  expect registers(with_offsets(slow, 0, 1), clock) == (1, u32((1 << bits) - 1))

  narrow = SerialPort { ..port_at(40, 1), largest: Registers { numerator: 3, denominator: 15 } }
  expect registers(narrow, hertz(90)) == (3, 7)
  expect registers(with_offsets(narrow, 1, 0), hertz(90)) == (3, 9)
}

test "a nearer divider is passed over if it breaks the limits" {
  expect registers(port_at(49, 2), hertz(100)) == (1, 2)
  expect registers(port_at(49, 2, Limits { low: 0, high: 49_999 }), hertz(100)) == (1, 3)
  expect registers(port_at(49, 2, Limits { low: 60_000, high: 99_000 }), hertz(100)) == (2, 3)
  expect registers(port_at(49, 2, Limits { low: 34_000, high: 49_999 }), hertz(100)) is none
}

test "a port is flagged by the least excess, and not for meeting its tolerance exactly" {
  strict = SerialPort { ..port_at(9600, 8), tolerance: 100_000_000 }  // 100 ppm
  scale: i128 = 1 << 100
  expect not strict.is_flagged(Fraction { numerator: scale, denominator: scale * 10_000 })
  expect strict.is_flagged(Fraction { numerator: scale, denominator: scale * 10_000 - 1 })
}

test "the largest numbers don't overflow" {
  highest = frequency.max_millihertz
  divisor = each(1, frequency.max_divisor)
  clock = Frequency { numerator: each(i128(1), i128(highest) * divisor), divisor }
  widest = SerialPort { ..port_at(1, 32), rate: each(1, highest - 1) }
  expect with_offsets(widest, each(0, 1), each(0, 1)).tune(clock) is not none
}

type Small = Int where 1 <= it <= 60
type Largest = u32 where 1 <= it <= 15

// Small numbers often tie or land on a limit. Scaling them all up reaches the wide arithmetic.
test "it finds the model's divider" (
  clock: (Small, Small),
  wanted: Small,
  largest: (Largest, Largest),
  offsets: Offsets,
  bounds: (Small, Small)?,
  is_wide: Bool,
) {
  (unit, spare) = if is_wide { (4_000_000_007, (1 << 45) - 1) } else { (1, 1) }
  divisor = 1 + clock.1 % 5
  serial = SerialPort {
    ..port_at(1, 1),
    rate: wanted * unit,
    largest: Registers { numerator: largest.0, denominator: largest.1 },
    offsets,
    limits: if bounds is some((a, b)) {
      Limits { low: (min(a, b) - 1) * unit, high: max(a, b) * unit }
    } else {
      frequency.no_limits
    },
  }

  input = Frequency { numerator: i128(clock.0 * 7 * unit) * spare, divisor: divisor * spare }

  // The model's shortcut for wide registers has to agree with trying every ratio.
  source = exact(input.numerator, input.divisor)
  best = model.best_among(serial, source, model.every_ratio(serial))
  expect model.best_among(serial, source, model.nearest_ratios(serial, source)) == best

  expected = best else {
    expect serial.tune(input) is none
    return
  }

  found = serial.tune(input) else panic("a divider was missed")
  expect found.ratio.numerator == expected.numerator
  expect found.ratio.denominator == expected.denominator
  expect exact(found.error.numerator, found.error.denominator).compare(expected.error) == 0
}
