import ./samples { plain_port }
import ./fraction { Fraction }

fn winner_among(
  ports: [SerialPort],
  rates: [Int],
  record: Score? = none,
  tunings: Size = 99,
) -> Size? {
  var work = Budget(tunings)
  best_clock(ports, samples.clocks(rates), record, none, edit work)?.at
}

test "the worst port decides, and not the total" {
  ports = [plain_port(100, 50), plain_port(100, 50), plain_port(150, 50)]
  expect winner_among(ports, [100, 120, 150]) == 1
}

test "a tie goes to fewer flags, and then to the earlier clock" {
  // The first port is 20% off at both 80 and 120. The second is only exact at 120.
  (strict, lenient) = (plain_port(30, 0, slowest: 7), plain_port(30, 50, slowest: 7))
  expect winner_among([plain_port(100, 50), strict], [80, 120]) == 1
  expect winner_among([plain_port(100, 50), lenient], [80, 120]) == 0
}

test "a clock that only equals the record doesn't win" {
  record = Score.of([plain_port(100, 50)], [Fraction { numerator: 1, denominator: 5 }])
  expect winner_among([plain_port(100, 50)], [80, 120], record) is none
  expect winner_among([plain_port(100, 50)], [80, 119], record) == 1
}

test "ties use up the budget, but clocks that lose at once don't" {
  ports = [plain_port(100, 50), plain_port(100, 50)]
  expect winner_among(ports, [100, 100, 100], tunings: 3) fails pacing.Overspent {}
  expect winner_among(ports, [100, 101, 102, 103, 104], tunings: 3) == 0
  expect winner_among(ports, [100], tunings: 0) == 0
}
