import big { Integer }

const largest: Magnitude = limb_base * limb_base - 1

fn plain_product(a: Magnitude, b: Magnitude) -> Integer {
  Integer.from_i128(a).mul(Integer.from_i128(b))
}

fn Product.to_integer(self) -> Integer {
  Integer.from_i128(@high).shl(126).add(Integer.from_i128(@low))
}

test "a product matches the big integers' one" (a: Magnitude, b: Magnitude) {
  expect multiply(a, b).to_integer() == plain_product(a, b)
}

test "carries cross every limb" {
  edges: List<Magnitude> = [0, 1, limb_base - 1, limb_base, limb_base + 1, largest - 1, largest]
  (a, b) = (each(edges), each(edges))
  expect multiply(a, b).to_integer() == plain_product(a, b)
}

test "fractions whose cross products differ by one in 2^252 are told apart" {
  smaller = Fraction { numerator: largest - 2, denominator: largest - 1 }
  larger = Fraction { numerator: largest - 1, denominator: largest }
  expect smaller.is_less(larger)
  expect not larger.is_less(smaller)
}

test "equal fractions in different terms aren't less than each other" {
  half = Fraction { numerator: 1, denominator: 2 }
  wide_half = Fraction { numerator: (largest - 1) / 2, denominator: largest - 1 }
  expect not half.is_less(wide_half) and not wide_half.is_less(half)
}

test "the order is the same on either side of the one-limb shortcut" {
  sizes: List<Magnitude> = [1, limb_base - 1, limb_base]
  (a, b, c, d) = (each(sizes), each(sizes), each(sizes), each(sizes))
  expect Fraction { numerator: a, denominator: b }.is_less(Fraction {
    numerator: c,
    denominator: d,
  }) == (plain_product(a, d).compare(plain_product(c, b)) < 0)
}

test "the weighted order is the same on either side of its shortcut" {
  sizes: List<Magnitude> = [limb_base - 2, limb_base - 1, limb_base]
  weights: List<Size> = [0, (1 << 56) - 1, 1 << 56]
  (a, b, weight, other_weight) = (each(sizes), each(sizes), each(weights), each(weights))
  first = Fraction { numerator: a, denominator: largest }
  expect first.is_less_weighted(weight, Fraction { ..first, numerator: b }, other_weight)
    == (a * weight < b * other_weight)
}

fn expect_the_plain_long_product(a: Magnitude, b: Magnitude, weight: Size) {
  long = multiply(a, b).times(weight)
  rest = Product { high: long.high, low: long.low }
  expect Integer.from_i128(long.top).shl(252).add(rest.to_integer())
    == plain_product(a, b).mul_int(weight)
}

test "a product of three matches the big integers' one" (a: Magnitude, b: Magnitude, weight: Size) {
  expect_the_plain_long_product(a, b, weight)
}

test "a product of three carries across every limb" {
  edges: List<Magnitude> = [0, 1, limb_base - 1, limb_base, largest / 3 + 1, largest - 1, largest]
  expect_the_plain_long_product(each(edges), each(edges), each(0, 1, 3, (1 << 56) - 1))
}
