// How much of its tolerance a port's error uses.
import ./fraction { Fraction }
import ./serial { Tolerance }

// It's `error / tolerance`, which may be infinite, and whose terms are too wide for a Fraction.
pub data Share { error: Fraction, tolerance: Tolerance }

pub const zero = Share { error: fraction.zero, tolerance: 0 }

pub fn Share.is_less(self, other: Share) -> Bool {
  claim never panics
  claim result == not is_at_most(other, self)

  // The cross products are right for an infinite share, but not for no error with no tolerance.
  if @error.numerator == 0 { return other.error.numerator > 0 }
  @error.is_less_weighted(other.tolerance, other.error, @tolerance)
}

// An exact rate's share is 0, whatever the tolerance. Infinite shares are equal.
pub spec fn is_at_most(a: Share, b: Share) -> Bool {
  opaque
  if a.error.numerator == 0 or is_infinite(b) { return true }
  if b.error.numerator == 0 or is_infinite(a) { return false }
  a.error.numerator * b.error.denominator * b.tolerance
    <= b.error.numerator * a.error.denominator * a.tolerance
}

spec fn is_infinite(share: Share) -> Bool { share.tolerance == 0 and share.error.numerator > 0 }

pub proof fn order_is_transitive(a: Share, b: Share, c: Share) {
  claim if is_at_most(a, b) and is_at_most(b, c) { is_at_most(a, c) }

  if is_at_most(a, b)
      and is_at_most(b, c)
      and a.error.numerator > 0
      and c.tolerance > 0
      and b.tolerance > 0
      and a.tolerance > 0 {
    chain(
      a.error.numerator,
      a.error.denominator * a.tolerance,
      b.error.numerator,
      b.error.denominator * b.tolerance,
      c.error.numerator,
      c.error.denominator * c.tolerance,
    )
  }
}

proof fn chain(a: Int, a_over: Int, b: Int, b_over: Int, c: Int, c_over: Int) {
  require a_over > 0, b_over > 0, c_over > 0
  claim if a * b_over <= b * a_over and b * c_over <= c * b_over { a * c_over <= c * a_over }
}

pub proof fn order_is_total(a: Share, b: Share) { claim is_at_most(a, b) or is_at_most(b, a) }
