// Exact fractions, compared by cross products that are too wide for any built-in integer.

const limb_bits = 63
const limb_base: i128 = 1 << limb_bits

// Two limbs of 63 bits. With one bit to spare in each, two partial products and a carry add up
// inside an i128, so multiplying needs no tests for overflow.
pub type Magnitude = i128 where 0 <= it < limb_base * limb_base

// It needn't be in lowest terms, so compare two by `is_less`, and not by `==`.
pub data Fraction { numerator: Magnitude, denominator: Magnitude } where denominator > 0

pub const zero = Fraction { numerator: 0, denominator: 1 }

pub fn Fraction.is_less(self, other: Fraction) -> Bool {
  claim never panics
  claim result == (@numerator * other.denominator < other.numerator * @denominator)

  // Most trees never need more than one limb.
  if (@numerator | @denominator | other.numerator | other.denominator) < limb_base {
    return i128(Int(@numerator)) * Int(other.denominator)
      < i128(Int(other.numerator)) * Int(@denominator)
  }

  left = multiply(@numerator, other.denominator)
  right = multiply(other.numerator, @denominator)
  left.high < right.high or (left.high == right.high and left.low < right.low)
}

// Whether this fraction times `weight` is less than the other times `other_weight`.
pub fn Fraction.is_less_weighted(self, weight: Size, other: Fraction, other_weight: Size) -> Bool {
  claim never panics
  claim result
    == (@numerator * other.denominator * weight < other.numerator * @denominator * other_weight)

  // A numerator of one limb has room for its weight, which saves most of the multiplying.
  if @numerator < limb_base and other.numerator < limb_base {
    weighted = Fraction { ..self, numerator: @numerator * weight }
    return weighted.is_less(Fraction { ..other, numerator: other.numerator * other_weight })
  }

  left = multiply(@numerator, other.denominator).times(weight)
  right = multiply(other.numerator, @denominator).times(other_weight)
  (left.top, left.high, left.low) < (right.top, right.high, right.low)
}

pub spec fn is_at_most(a: Fraction, b: Fraction) -> Bool {
  a.numerator * b.denominator <= b.numerator * a.denominator
}

pub proof fn order_is_transitive(a: Fraction, b: Fraction, c: Fraction) {
  about is_at_most(a, b), is_at_most(b, c)
  claim if is_at_most(a, b) and is_at_most(b, c) { is_at_most(a, c) }
  claim if is_at_most(a, b) and not is_at_most(c, b) { not is_at_most(c, a) }
  claim if not is_at_most(b, a) and is_at_most(b, c) { not is_at_most(c, a) }
}

// A number of up to 252 bits.
data Product { high: Magnitude, low: Magnitude }

inline fn multiply(a: Magnitude, b: Magnitude) -> Product {
  claim result.high * limb_base * limb_base + result.low == a * b

  (a_high, a_low) = (a >> limb_bits, a & (limb_base - 1))
  (b_high, b_low) = (b >> limb_bits, b & (limb_base - 1))
  bottom = a_low * b_low
  middle = a_high * b_low + a_low * b_high + (bottom >> limb_bits)
  Product {
    high: a_high * b_high + (middle >> limb_bits),
    low: (middle & (limb_base - 1)) * limb_base + (bottom & (limb_base - 1)),
  }
}

const product_base = limb_base * limb_base

// A product of three numbers, which can pass 252 bits.
data LongProduct { top: Magnitude, high: Magnitude, low: Magnitude }

inline fn Product.times(self, weight: Size) -> LongProduct {
  claim (result.top * product_base + result.high) * product_base + result.low
    == (@high * product_base + @low) * weight

  (lower, upper) = (multiply(@low, weight), multiply(@high, weight))
  middle = lower.high + upper.low
  (carry, high) = if middle < product_base { (0, middle) } else { (1, middle - product_base) }
  LongProduct { top: upper.high + carry, high, low: lower.low }
}
