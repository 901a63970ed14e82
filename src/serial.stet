// A serial port, which has a fractional divider of its own on the shared clock.
part proofs/serial

import ./continued_fraction { Bracket, Capacity, Ratio }
import ./fraction { Fraction }
import ./frequency { Frequency, Limits, Millihertz }

// A tolerance is counted in millionths of a part per million.
pub const parts_per_whole = 1_000_000_000_000
pub type Tolerance = Int where 0 <= it <= parts_per_whole

pub type Oversample = Int where 1 <= it <= frequency.max_millihertz

// The values in a divider's two registers.
pub data Registers { numerator: u32, denominator: u32 }

// Each register stands for its value plus its offset.
pub type Offset = Int where 0 <= it <= 1
pub data Offsets { numerator: Offset, denominator: Offset }
pub const no_offsets = Offsets { numerator: 0, denominator: 0 }

pub data SerialPort {
  name: Text,
  rate: Millihertz,        // the bits that it should send in 1,000 seconds
  oversample: Oversample,  // cycles of the divider's output for each bit
  tolerance: Tolerance,
  largest: Registers,  // the most that its registers hold
  offsets: Offsets = no_offsets,
  limits: Limits,  // on the divider's output
}
  where rate * oversample <= frequency.max_millihertz,
    largest.numerator > 0,
    largest.denominator > 0

// A divider, and the size of the error that it leaves, as a fraction of the wanted rate.
pub data Tuning { ratio: Ratio, error: Fraction }

// An offset lets a full register stand for one more, so 12 bits can divide by 4096.
fn SerialPort.capacity(self) -> Capacity {
  Capacity {
    numerator: Int(@largest.numerator) + @offsets.numerator,
    denominator: Int(@largest.denominator) + @offsets.denominator,
  }
}

// Whether the port may use this divider: it fits the registers, neither stops nor raises the clock,
// and gives an output within the limits.
pub fn SerialPort.allows(self, clock: Frequency, ratio: Ratio) -> Bool {
  claim result
    == (1 <= ratio.numerator <= ratio.denominator
      and ratio.numerator - @offsets.numerator <= @largest.numerator
      and ratio.denominator - @offsets.denominator <= @largest.denominator
      and frequency.is_within(
        @limits,
        clock.numerator * ratio.numerator,
        clock.divisor * ratio.denominator,
      ))

  output = clock.numerator * ratio.numerator
  divisor = i128(clock.divisor) * ratio.denominator
  1 <= ratio.numerator <= ratio.denominator
    and @capacity().holds(ratio)
    and @limits.low * divisor <= output <= @limits.high * divisor
}

// Returns the values to write for a divider.
pub fn SerialPort.registers(self, ratio: Ratio) -> Registers {
  require ratio.numerator > 0, @capacity().holds(ratio)

  Registers {
    numerator: u32(ratio.numerator - @offsets.numerator),
    denominator: u32(ratio.denominator - @offsets.denominator),
  }
}

// Returns |actual - wanted| / wanted.
pub fn SerialPort.error(self, clock: Frequency, ratio: Ratio) -> Fraction {
  claim never panics
  claim result.denominator == @rate * @oversample * clock.divisor * ratio.denominator
  claim result.numerator == max(
    clock.numerator * ratio.numerator - result.denominator,
    result.denominator - clock.numerator * ratio.numerator,
  )

  actual = clock.numerator * ratio.numerator
  wanted = i128(@wanted_output()) * clock.divisor * ratio.denominator
  Fraction { numerator: (actual - wanted).abs(), denominator: wanted }
}

pub fn SerialPort.is_flagged(self, error: Fraction) -> Bool {
  claim result == (error.numerator * parts_per_whole > @tolerance * error.denominator)

  Fraction { numerator: @tolerance, denominator: parts_per_whole }.is_less(error)
}

// Returns the allowed divider with the smallest error, or the slower of two that tie. It's none if
// no divider is allowed.
pub fn SerialPort.tune(self, clock: Frequency) -> Tuning? {
  claim never panics
  claim terminates
  claim if result is some(best) {
    @allows(clock, best.ratio) and best.error == @error(clock, best.ratio)
  }

  claim every ratio: Ratio {
    if @allows(clock, ratio) {
      result is some(best) and fraction.is_at_most(best.error, @error(clock, ratio))
    }
  }

  // If the wanted output is out of reach, the best divider is next to the nearest one in reach.
  aim = @wanted_output().clamp(@limits.low, @limits.high)
  target = Fraction {
    numerator: min(i128(aim) * clock.divisor, clock.numerator),
    denominator: clock.numerator,
  }

  ends = continued_fraction.bracket(target, @capacity())

  best = better(@try_ratio(clock, ends.below), @try_ratio(clock, ends.above))
  prove every ratio: Ratio {
    if @allows(clock, ratio) {
      best is some(found) and fraction.is_at_most(found.error, @error(clock, ratio))
    }
  } by {
    an_end_is_as_good(self, clock, aim, target, ends, ratio)
  }

  best
}

fn better(slower: Tuning?, faster: Tuning?) -> Tuning? {
  claim result == slower or result == faster
  claim if slower is some(other) {
    result is some(best) and fraction.is_at_most(best.error, other.error)
  }

  claim if faster is some(other) {
    result is some(best) and fraction.is_at_most(best.error, other.error)
  }

  first = slower else return faster
  second = faster else return slower
  if second.error.is_less(first.error) { second } else { first }
}

fn SerialPort.try_ratio(self, clock: Frequency, ratio: Ratio) -> Tuning? {
  if @allows(clock, ratio) { Tuning { ratio, error: @error(clock, ratio) } } else { none }
}

pub fn SerialPort.wanted_output(self) -> Millihertz { @rate * @oversample }
