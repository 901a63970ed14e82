// Exact frequencies, and the limits on them.

// These two bounds keep a frequency's numerator below 2^94. So it's still a `fraction.Magnitude`
// after it's multiplied by a port's M, which is at most 2^32.
pub const max_millihertz = 50_000_000_000_000  // 50 GHz
pub const max_divisor = 1 << 48

pub type Millihertz = Int where 1 <= it <= max_millihertz
pub type Divisor = Int where 1 <= it <= max_divisor
pub type Numerator = i128 where 1 <= it <= i128(max_millihertz) * max_divisor

// It's `numerator / divisor` millihertz. Finding its lowest terms would take as long as finding a
// port's divider, so it's never reduced.
pub data Frequency { numerator: Numerator, divisor: Divisor }

// Both ends are allowed.
pub data Limits { low: Int, high: Millihertz } where 0 <= low <= high

pub const no_limits = Limits { low: 0, high: max_millihertz }

// Whether `numerator / denominator` millihertz is within the limits.
pub spec fn is_within(limits: Limits, numerator: Int, denominator: Int) -> Bool {
  limits.low * denominator <= numerator <= limits.high * denominator
}

pub spec fn Limits.contains(self, range: Limits) -> Bool {
  @low <= range.low and range.high <= @high
}

pub spec fn is_covered(ranges: [Limits], clock: Frequency) -> Bool {
  any range in ranges { is_within(range, clock.numerator, clock.divisor) }
}

// Returns the narrowest limits that contain all the ranges, or none if there are no ranges.
pub fn span(ranges: [Limits]) -> Limits? {
  claim never panics
  claim (result is none) == (ranges.size == 0)
  claim if result is some(whole) {
    every range in ranges { whole.contains(range) }
      and any range in ranges { range.low == whole.low }
      and any range in ranges { range.high == whole.high }
  }

  lowest = try ranges.min_by(range => range.low)
  highest = try ranges.max_by(range => range.high)
  Limits { low: lowest.low, high: highest.high }
}
