// Why the order of two scores is the order of the errors that they sum up.
part of fit

pub proof fn scores_are_in_order(
  ports: [SerialPort],
  kept: Set<Size>,
  a: [Fraction],
  b: [Fraction],
  first: Score,
  second: Score,
) {
  require ports.size > 0, score.is_score(ports, a, first), score.is_score(ports, b, second)
  claim outranks(first, second, :fit(kept)) == is_better(ports, a, b)

  largest_decides(ports, a, b, first.largest_share, second.largest_share)
  worst_decides(a, b, first.worst_error, second.worst_error)
}

proof fn largest_decides(
  ports: [SerialPort],
  a: [Fraction],
  b: [Fraction],
  of_a: Share,
  of_b: Share,
) {
  require ports.size > 0, score.is_largest(ports, a, of_a), score.is_largest(ports, b, of_b)
  claim has_smaller_shares(ports, a, b) == not share.is_at_most(of_b, of_a)

  if share.is_at_most(of_b, of_a) {
    prove every at in 0..ports.size { share.is_at_most(share_of(ports, b, at), of_a) } by {
      share.order_is_transitive(share_of(ports, b, at), of_b, of_a)
    }
  }
}

proof fn worst_decides(a: [Fraction], b: [Fraction], of_a: Fraction, of_b: Fraction) {
  require a.size > 0, score.is_worst(a, of_a), score.is_worst(b, of_b)
  claim has_smaller_errors(a, b) == not fraction.is_at_most(of_b, of_a)
}
