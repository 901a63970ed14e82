// Why a port's best divider is one of the two that bracket its aim.
part of serial

spec fn is_as_good(serial: SerialPort, clock: Frequency, end: Ratio, other: Ratio) -> Bool {
  serial.allows(clock, end)
    and fraction.is_at_most(serial.error(clock, end), serial.error(clock, other))
}

// How the output through `ratio` compares with a frequency in millihertz.
spec fn excess(clock: Frequency, ratio: Ratio, millihertz: Int) -> Int {
  clock.numerator * ratio.numerator - millihertz * clock.divisor * ratio.denominator
}

proof fn an_end_is_as_good(
  serial: SerialPort,
  clock: Frequency,
  aim: Int,
  target: Fraction,
  ends: Bracket,
  other: Ratio,
) {
  require aim == min(max(serial.rate * serial.oversample, serial.limits.low), serial.limits.high)
  require target.numerator == min(aim * clock.divisor, clock.numerator)
  require target.denominator == clock.numerator
  require serial.capacity().holds(ends.below), serial.capacity().holds(ends.above)
  require ends.below.numerator * target.denominator <= target.numerator * ends.below.denominator
  require target.numerator * ends.above.denominator <= ends.above.numerator * target.denominator
  require continued_fraction.is_at_most(other, ends.below)
    or continued_fraction.is_at_most(ends.above, other)
  require serial.allows(clock, other)
  claim is_as_good(serial, clock, ends.below, other) or is_as_good(serial, clock, ends.above, other)

  if continued_fraction.is_at_most(other, ends.below) {
    below_is_as_good(serial, clock, aim, ends.below, other)
  } else {
    above_is_as_good(serial, clock, aim, ends.above, other)
  }
}

proof fn below_is_as_good(
  serial: SerialPort,
  clock: Frequency,
  aim: Int,
  end: Ratio,
  other: Ratio,
) {
  require aim == min(max(serial.rate * serial.oversample, serial.limits.low), serial.limits.high)
  require serial.allows(clock, other),
    serial.capacity().holds(end),
    continued_fraction.is_at_most(other, end)
  require excess(clock, end, aim) <= 0, end.numerator <= end.denominator
  claim is_as_good(serial, clock, end, other)

  // The end lies between an allowed ratio and the aim, so it's allowed too.
  excess_falls(clock, end, aim, serial.limits.high)
  if aim <= serial.rate * serial.oversample {
    nearer_is_better(serial, clock, end, other)
  } else {
    // The aim is the lower limit, so both ratios sit exactly on it.
    ratios_are_ordered(clock, end, other, aim)
  }
}

proof fn above_is_as_good(
  serial: SerialPort,
  clock: Frequency,
  aim: Int,
  end: Ratio,
  other: Ratio,
) {
  require aim == min(max(serial.rate * serial.oversample, serial.limits.low), serial.limits.high)
  require serial.allows(clock, other),
    serial.capacity().holds(end),
    continued_fraction.is_at_most(end, other)
  require excess(clock, end, aim) >= 0 or end.numerator >= end.denominator
  claim is_as_good(serial, clock, end, other)

  if end.numerator >= end.denominator {
    // Both ratios are 1.
    nearer_is_better(serial, clock, end, other)
  } else if aim >= serial.rate * serial.oversample {
    // Both are too fast, and the end by less.
    excess_falls(clock, end, serial.rate * serial.oversample, aim)
  } else {
    // The aim is the upper limit, so both sit exactly on it.
    ratios_are_ordered(clock, other, end, aim)
  }
}

proof fn excess_falls(clock: Frequency, ratio: Ratio, lower: Int, higher: Int) {
  require lower <= higher
  claim excess(clock, ratio, higher) <= excess(clock, ratio, lower)
}

proof fn outputs_are_ordered(clock: Frequency, slow: Ratio, fast: Ratio, mark: Int) {
  require continued_fraction.is_at_most(slow, fast)
  claim excess(clock, slow, mark) * fast.denominator <= excess(clock, fast, mark) * slow.denominator
  claim if excess(clock, slow, mark) >= 0 { excess(clock, fast, mark) >= 0 }
  claim if excess(clock, fast, mark) <= 0 { excess(clock, slow, mark) <= 0 }
}

proof fn ratios_are_ordered(clock: Frequency, slow: Ratio, fast: Ratio, mark: Int) {
  require excess(clock, slow, mark) <= 0 <= excess(clock, fast, mark)
  claim continued_fraction.is_at_most(slow, fast)

  prove excess(clock, slow, mark) * fast.denominator <= excess(clock, fast, mark) * slow.denominator
}

// A ratio is no worse than another if it lies between that one and the wanted output, or equals it.
proof fn nearer_is_better(serial: SerialPort, clock: Frequency, near: Ratio, far: Ratio) {
  require continued_fraction.is_at_most(far, near)
    or excess(clock, near, serial.rate * serial.oversample) >= 0
  require continued_fraction.is_at_most(near, far)
    or excess(clock, near, serial.rate * serial.oversample) <= 0
  claim fraction.is_at_most(serial.error(clock, near), serial.error(clock, far))

  wanted = serial.rate * serial.oversample
  if continued_fraction.is_at_most(far, near) { outputs_are_ordered(clock, far, near, wanted) }
  (a, b) = (serial.error(clock, near), serial.error(clock, far))
  prove a.numerator * far.denominator <= b.numerator * near.denominator
}
