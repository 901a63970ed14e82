// One multiplier or divider in the chain that all the ports share.
import ./frequency { Frequency, Limits }

pub type Operation = multiply | divide
pub type Bits = Int where 1 <= it <= 32
pub type Factor = Int where 1 <= it < 1 << 33

// Both ends are included.
pub data Factors { first: Factor, last: Factor } where first <= last

// The stage multiplies or divides by its register's value plus `offset`.
pub data Stage {
  name: Text,
  operation: Operation,
  bits: Bits,
  offset: u32,
  factors: Factors,
  limits: Limits,  // on its output
} where offset <= factors.first, factors.last - offset < 1 << bits

pub fn Stage.has_factor(self, factor: Int) -> Bool { @factors.first <= factor <= @factors.last }

// Returns the value to write for a factor.
pub fn Stage.register(self, factor: Factor) -> Int {
  require @has_factor(factor)
  claim 0 <= result < 1 << @bits and result + @offset == factor

  factor - @offset
}

// Whether the stage has this factor, and its output is then within its limits.
pub spec fn allows(stage: Stage, input: Frequency, factor: Int) -> Bool {
  leads_into(stage, input, factor, stage.limits)
}

pub spec fn leads_into(stage: Stage, input: Frequency, factor: Int, outputs: Limits) -> Bool {
  stage.factors.first <= factor <= stage.factors.last and match stage.operation {
    :multiply => frequency.is_within(outputs, input.numerator * factor, input.divisor)
    :divide => frequency.is_within(outputs, input.numerator, input.divisor * factor)
  }
}

// The allowed factors are always consecutive, so two divisions find them all.
pub fn Stage.allowed_factors(self, input: Frequency) -> Factors? {
  claim never panics
  claim every factor: Factor {
    allows(self, input, factor) == (result is some(found) and found.first <= factor <= found.last)
  }

  low = i128(@limits.low) * input.divisor
  high = i128(@limits.high) * input.divisor
  (least_factor, greatest_factor) = match @operation {
    :multiply => (ceil_div(low, input.numerator), high / input.numerator)
    :divide if low == 0 => (ceil_div(input.numerator, high), i128(@factors.last))
    :divide => (ceil_div(input.numerator, high), input.numerator / low)
  }

  (first, last) = (max(least_factor, @factors.first), min(greatest_factor, @factors.last))
  if first <= last { Factors { first: Int(first), last: Int(last) } } else { none }
}

// The result fits if the factor is allowed, and the chain is one that a `Tree` accepts.
pub fn Stage.output(self, input: Frequency, factor: Factor) -> Frequency {
  match @operation {
    :multiply => Frequency { ..input, numerator: input.numerator * factor }
    :divide => Frequency { ..input, divisor: input.divisor * factor }
  }
}

pub fn ceil_div(dividend: i128, divisor: i128) -> i128 { (dividend + divisor - 1) / divisor }
