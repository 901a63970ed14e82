fn ratio(numerator: Term, denominator: Term) -> Ratio { Ratio { numerator, denominator } }

fn ends(numerator: i128, denominator: i128, capacity: Capacity) -> (Ratio, Ratio) {
  found = bracket(Fraction { numerator, denominator }, capacity)
  (found.below, found.above)
}

const one_byte = Capacity { numerator: 255, denominator: 255 }
const widest = Capacity { numerator: u32.max_value(), denominator: u32.max_value() }
const widest_with_offsets = Capacity { numerator: 1 << 32, denominator: 1 << 32 }

test "the reciprocal of pi lies between a semiconvergent and 7/22" {
  expect ends(100_000_000, 314_159_265, one_byte) == (ratio(7, 22), ratio(78, 245))
}

test "a target that fits is met exactly, in lowest terms" {
  expect ends(1_843_200, 24_576_000, one_byte) == (ratio(3, 40), ratio(3, 40))
  expect ends(7, 7, one_byte) == (ratio(1, 1), ratio(1, 1))
}

test "a term can be far larger than a register" {
  expect ends(1, 1 << 120, widest) == (ratio(0, 1), ratio(1, u32.max_value()))
  expect ends(1, 1 << 120, widest_with_offsets) == (ratio(0, 1), ratio(1, 1 << 32))
}

test "a denominator of 2^32 is reached, and never passed" {
  top = 1 << 32
  expect ends(1, top, widest_with_offsets) == (ratio(1, top), ratio(1, top))
  expect ends(1, top + 1, widest_with_offsets) == (ratio(0, 1), ratio(1, top))
  expect ends(top - 1, top, widest_with_offsets) == (ratio(top - 1, top), ratio(top - 1, top))
  expect ends(top, top + 1, widest_with_offsets) == (ratio(top - 1, top), ratio(1, 1))
}

// All of its terms are 1, so no target takes more steps.
test "the golden ratio fills the widest registers with Fibonacci numbers" {
  expect ends(218_922_995_834_555_169_026, 354_224_848_179_261_915_075, widest)
    == (ratio(1_836_311_903, 2_971_215_073), ratio(1_134_903_170, 1_836_311_903))
}

// Tries every ratio. The smallest denominator comes first, so the ends are in lowest terms.
fn plain_ends(numerator: Int, denominator: Int, capacity: Capacity) -> (Ratio, Ratio) {
  var below = (0, 1), above = (1, 1)
  for n in 1..=capacity.denominator {
    for m in 0..=capacity.numerator {
      if m * denominator <= numerator * n and m * below.1 > below.0 * n { below = (m, n) }
      if m * denominator >= numerator * n and m * above.1 < above.0 * n { above = (m, n) }
    }
  }

  (ratio(below.0, below.1), ratio(above.0, above.1))
}

test "every small target matches a search of all ratios" {
  capacity = Capacity {
    numerator: each(1, 2, 3, 4, 7, 8, 15, 16),
    denominator: each(1, 2, 3, 4, 7, 8, 15, 16),
  }

  for denominator in 1..=40 {
    for numerator in 0..=denominator {
      expect ends(numerator, denominator, capacity) == plain_ends(numerator, denominator, capacity)
    }
  }
}

type Scale = i128 where 1 <= it <= 1 << 100

test "scaling up a target's terms changes nothing" (
  a: u16,
  b: u16,
  scale: Scale,
  capacity: Capacity,
) {
  (numerator, denominator) = (Int(min(a, b)), Int(max(a, b)) + 1)
  expect ends(numerator * scale, denominator * scale, capacity)
    == ends(numerator, denominator, capacity)
}
