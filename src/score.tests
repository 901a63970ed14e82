import ./serial { Registers }

// Its divider can only be 1/1, so its rate is the clock's.
fn direct_port(rate: Int, percent: Int) -> SerialPort {
  SerialPort {
    name: "a",
    rate,
    oversample: 1,
    tolerance: percent * (serial.parts_per_whole / 100),
    largest: Registers { numerator: 1, denominator: 1 },
    limits: frequency.no_limits,
  }
}

fn winner_among(
  ports: [SerialPort],
  rates: [Int],
  record: Score? = none,
  tunings: Size = 99,
) -> Size? {
  var work = Budget { tunings }
  clocks = rates.map(rate => Frequency { numerator: rate, divisor: 1 })
  best_clock(ports, clocks, record, edit work)?.at
}

test "the worst port decides, and not the total" {
  ports = [direct_port(100, 50), direct_port(100, 50), direct_port(150, 50)]
  expect winner_among(ports, [100, 120, 150]) == 1
}

test "a tie goes to fewer flags, and then to the earlier clock" {
  // The first port is 20% off at both 80 and 120. The second is only exact at 120.
  largest = Registers { numerator: 1, denominator: 7 }
  strict = SerialPort { ..direct_port(30, 0), largest }
  lenient = SerialPort { ..direct_port(30, 50), largest }
  expect winner_among([direct_port(100, 50), strict], [80, 120]) == 1
  expect winner_among([direct_port(100, 50), lenient], [80, 120]) == 0
}

test "a clock that only equals the record doesn't win" {
  record = Score { worst_error: Fraction { numerator: 1, denominator: 5 }, flagged: 0 }
  expect winner_among([direct_port(100, 50)], [80, 120], record) is none
  expect winner_among([direct_port(100, 50)], [80, 119], record) == 1
}

test "ties use up the budget, but clocks that lose at once don't" {
  ports = [direct_port(100, 50), direct_port(100, 50)]
  expect winner_among(ports, [100, 100, 100], tunings: 3) fails budget.Overspent {}
  expect winner_among(ports, [100, 101, 102, 103, 104], tunings: 3) == 0
  expect winner_among(ports, [100], tunings: 0) == 0
}
