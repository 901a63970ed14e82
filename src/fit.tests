import ./samples { plain_port }

fn survey_of(ports: [SerialPort], rates: [Int], kept: [Size] = []) -> Survey {
  var work = Budget(ports.size * rates.size)
  survey(ports, Set.of(kept), samples.clocks(rates), none, edit work)
}

fn winner_among(ports: [SerialPort], rates: [Int], kept: [Size] = []) -> Size? {
  survey_of(ports, rates, kept).winner?.at
}

test "fewer flags win, however far off the flagged port is" {
  expect winner_among([plain_port(100, 1), plain_port(200, 1)], [140, 200]) == 1
}

test "then the smaller largest share wins, even over a smaller worst error" {
  expect winner_among([plain_port(100, 10), plain_port(120, 50)], [109, 103]) == 1
}

test "a flagged port's share counts too" {
  expect winner_among([plain_port(100, 1), plain_port(300, 100)], [150, 120]) == 1
}

test "infinite shares tie, and then the worst error decides" {
  expect winner_among([plain_port(100, 0), plain_port(150, 50)], [101, 120]) == 1
}

test "an exact rate with no tolerance has no share, and a full tie goes to the earlier clock" {
  strict = plain_port(10, 0, slowest: 15)
  expect winner_among([strict, plain_port(100, 50)], [80, 110, 90]) == 1
}

test "a clock that flags a kept port never wins, however many others it passes" {
  ports = [plain_port(100, 1), plain_port(100, 1), plain_port(200, 1)]
  expect winner_among(ports, [100, 200]) == 0
  expect winner_among(ports, [100, 200], kept: [2]) == 1
  expect winner_among(ports, [100, 200], kept: [0, 2]) is none
}

test "a clock that leaves one port with no divider adds nothing to another port's tally" {
  limited = SerialPort { ..plain_port(120, 10), limits: frequency.Limits { low: 110, high: 200 } }
  expect survey_of([plain_port(100, 10), limited], [100, 110, 150]).tally is some(total)
    and total.all_pass == 1
    and total.ports[0].passes == 1
    and total.ports[0].smallest_error == Fraction { numerator: 10, denominator: 100 }
  expect survey_of([plain_port(100, 10), limited], [100]).tally is none
}
