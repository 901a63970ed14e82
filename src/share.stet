// How much of its tolerance a port's error uses.
import ./fraction { Fraction }
import ./serial { Tolerance }

// It's `error / tolerance`, which may be infinite, and whose terms are too wide for a Fraction.
pub data Share { error: Fraction, tolerance: Tolerance }

pub const zero = Share { error: Fraction { numerator: 0, denominator: 1 }, tolerance: 0 }

pub fn Share.is_less(self, other: Share) -> Bool {
  claim never panics
  claim result == not is_at_most(other, self)

  // The cross products are right for an infinite share, but not for no error with no tolerance.
  if @error.numerator == 0 { return other.error.numerator > 0 }
  @error.is_less_weighted(other.tolerance, other.error, @tolerance)
}

// An exact rate's share is 0, whatever the tolerance. Infinite shares are equal.
pub spec fn is_at_most(a: Share, b: Share) -> Bool {
  if a.error.numerator == 0 or is_infinite(b) { return true }
  if b.error.numerator == 0 or is_infinite(a) { return false }
  a.error.numerator * b.error.denominator * b.tolerance
    <= b.error.numerator * a.error.denominator * a.tolerance
}

spec fn is_infinite(share: Share) -> Bool { share.tolerance == 0 and share.error.numerator > 0 }
