import ./fraction { Magnitude }
import ./model { exact }

fn share(numerator: Magnitude, denominator: Magnitude, tolerance: Tolerance) -> Share {
  Share { error: Fraction { numerator, denominator }, tolerance }
}

test "no error is the least share, and any error with no tolerance is the greatest" {
  rising: List<List<Share>> = [
    [zero, share(0, 7, 0), share(0, 1, 5)],
    [share(1, 1 << 125, serial.parts_per_whole)],
    [share(1, 10, 2), share(3, 10, 6), share(2, 40, 1)],
    [share(1 << 125, 1, 1)],
    [share(1, 1 << 125, 0), share(9, 1, 0)],
  ]
  (a, b) = (each(0..rising.size), each(0..rising.size))
  expect each(rising[a]).is_less(each(rising[b])) == (a < b)
}

test "shares whose cross products differ only in the last of 290 bits are told apart" {
  (large, tolerance) = ((i128(1) << 126) - 1, serial.parts_per_whole)
  smaller = share(large - 2, large - 1, tolerance)
  larger = share(large - 1, large, tolerance)
  expect smaller.is_less(larger) and not larger.is_less(smaller)
  expect larger.is_less(Share { ..smaller, tolerance: tolerance - 1 })
}

test "shares are in the model's order" (a: Share, b: Share) {
  left = model.share(exact(a.error.numerator, a.error.denominator), a.tolerance)
  right = model.share(exact(b.error.numerator, b.error.denominator), b.tolerance)
  expect a.is_less(b) == (model.compare_shares(left, right) < 0)
}
