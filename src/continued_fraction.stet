// Finds the ratios nearest to a target that a pair of registers can hold.
import ./fraction { Fraction }

// The most that a register can stand for: all of its 32 bits, and an offset of 1.
pub const max_term = 1 << 32
pub type Term = Int where 0 <= it <= max_term

// What a fractional divider's two registers stand for.
pub data Ratio { numerator: Term, denominator: Term } where denominator > 0

// The largest numerator and denominator that the registers have room for.
pub data Capacity { numerator: Term, denominator: Term } where numerator > 0, denominator > 0

// A divider can't raise a frequency, so it never aims above 1.
pub type Target = Fraction where it.numerator <= it.denominator

// The ratios on either side of a target. They're the same one if it meets the target exactly.
pub data Bracket { below: Ratio, above: Ratio }

pub fn Capacity.holds(self, ratio: Ratio) -> Bool {
  ratio.numerator <= @numerator and ratio.denominator <= @denominator
}

pub spec fn is_at_most(a: Ratio, b: Ratio) -> Bool {
  a.numerator * b.denominator <= b.numerator * a.denominator
}

// This is Euclid's algorithm. Each quotient is a term of the target's continued fraction, and moves
// one end of the bracket to the next convergent. When the registers have no room for that, the end
// goes as far as they allow, to a semiconvergent.
pub fn bracket(target: Target, capacity: Capacity) -> Bracket {
  claim never panics
  claim terminates
  claim capacity.holds(result.below) and capacity.holds(result.above)
  claim result.below.numerator * target.denominator <= target.numerator * result.below.denominator
  claim target.numerator * result.above.denominator <= result.above.numerator * target.denominator

  // The registers can hold nothing between the two.
  claim every ratio: Ratio {
    if capacity.holds(ratio) {
      is_at_most(ratio, result.below) or is_at_most(result.above, ratio)
    }
  }

  var below = End { ratio: Ratio { numerator: 0, denominator: 1 }, gap: target.numerator }
  var above = End {
    ratio: Ratio { numerator: 1, denominator: 1 },
    gap: target.denominator - target.numerator,
  }

  loop {
    // The ends stay neighbors, on either side of the target.
    invariant surrounds(below, above, target)

    if below.gap == 0 { return Bracket { below: below.ratio, above: below.ratio } }
    if not above.approach(below, capacity) { break }
    if above.gap == 0 { return Bracket { below: above.ratio, above: above.ratio } }
    if not below.approach(above, capacity) { break }
  }

  proof gaps_are_distances(below, above, target)
  prove every ratio: Ratio {
    if capacity.holds(ratio) {
      is_at_most(ratio, below.ratio) or is_at_most(above.ratio, ratio)
    }
  } by {
    mediant_is_simplest(below.ratio, above.ratio, ratio)
  }

  Bracket { below: below.ratio, above: above.ratio }
}

// One end of a bracket. The gap is its distance from the target, times both of their denominators.
data End { ratio: Ratio, gap: fraction.Magnitude }

// Adds the other end's terms to this one's as many times as it can without passing the target.
// Returns false if the registers filled up first.
inline fn End.approach(edit self, other: End, capacity: Capacity) -> Bool {
  require other.gap > 0
  proved require capacity.holds(@ratio)
  claim capacity.holds(@ratio)
  claim determinant(@ratio, other.ratio) == determinant(old @ratio, other.ratio)
  claim blend(self, other) == blend(old self, other)
  claim result
    or @ratio.numerator + other.ratio.numerator > capacity.numerator
    or @ratio.denominator + other.ratio.denominator > capacity.denominator

  // A quotient that isn't a u32 overfills any register. The rest need only 64-bit products.
  if u32.of(@gap / other.gap) is some(times) {
    more_numerator = u64(times) * u64(other.ratio.numerator)
    more_denominator = u64(times) * u64(other.ratio.denominator)
    if more_numerator <= u64(capacity.numerator - @ratio.numerator)
        and more_denominator <= u64(capacity.denominator - @ratio.denominator) {
      @ratio = Ratio {
        numerator: @ratio.numerator + Int(more_numerator),
        denominator: @ratio.denominator + Int(more_denominator),
      }

      @gap -= times * other.gap
      return true
    }
  }

  steps = capacity.room(@ratio, other.ratio)
  @ratio = Ratio {
    numerator: @ratio.numerator + steps * other.ratio.numerator,
    denominator: @ratio.denominator + steps * other.ratio.denominator,
  }

  @gap -= steps * other.gap
  false
}

// Returns how many times the terms of `step` can be added to those of `start`.
fn Capacity.room(self, start: Ratio, step: Ratio) -> Term {
  require @holds(start)
  claim start.numerator + (result + 1) * step.numerator > @numerator
    or start.denominator + (result + 1) * step.denominator > @denominator

  by_denominator = (@denominator - start.denominator) / step.denominator
  if step.numerator == 0 { return by_denominator }
  min(by_denominator, (@numerator - start.numerator) / step.numerator)
}

spec fn determinant(a: Ratio, b: Ratio) -> Int {
  b.numerator * a.denominator - a.numerator * b.denominator
}

// Each end's terms, weighted by the other's gap, add up to the target's terms.
spec fn blend(a: End, b: End) -> (Int, Int) {
  (
    a.gap * b.ratio.numerator + b.gap * a.ratio.numerator,
    a.gap * b.ratio.denominator + b.gap * a.ratio.denominator,
  )
}

spec fn surrounds(below: End, above: End, target: Fraction) -> Bool {
  determinant(below.ratio, above.ratio) == 1
    and blend(below, above).0 == target.numerator
    and blend(below, above).1 == target.denominator
}

proof fn gaps_are_distances(below: End, above: End, target: Fraction) {
  require surrounds(below, above, target)
  claim below.gap
    == target.numerator * below.ratio.denominator - below.ratio.numerator * target.denominator
  claim above.gap
    == above.ratio.numerator * target.denominator - target.numerator * above.ratio.denominator
}

// A ratio between two neighbors has terms at least as large as the sums of theirs.
proof fn mediant_is_simplest(below: Ratio, above: Ratio, ratio: Ratio) {
  require determinant(below, above) == 1
  claim if not is_at_most(ratio, below) and not is_at_most(above, ratio) {
    ratio.numerator >= below.numerator + above.numerator
      and ratio.denominator >= below.denominator + above.denominator
  }

  (u, v) = (determinant(below, ratio), determinant(ratio, above))

  // Its terms are made of whole multiples of theirs, and in between, both multiples are at least 1.
  prove ratio.numerator == v * below.numerator + u * above.numerator
    and ratio.denominator == v * below.denominator + u * above.denominator
}
