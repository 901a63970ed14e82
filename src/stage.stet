// One multiplier or divider in the chain that all the ports share.
import ./frequency { Frequency, Limits }

pub type Operation = multiply | divide
pub type Bits = Int where 1 <= it <= 32
pub type Factor = Int where 1 <= it < 1 << 33

// Both ends are included.
pub data Factors { first: Factor, last: Factor } where first <= last

// The stage multiplies or divides by its register's value plus `offset`.
pub data Stage {
  name: Text,
  operation: Operation,
  bits: Bits,
  offset: u32,
  factors: Factors,
  limits: Limits,  // on its output
} where offset <= factors.first, factors.last - offset < 1 << bits

pub fn Stage.has_factor(self, factor: Int) -> Bool { @factors.first <= factor <= @factors.last }

// Returns the value to write for a factor.
pub fn Stage.register(self, factor: Factor) -> Int {
  require @has_factor(factor)
  claim 0 <= result < 1 << @bits and result + @offset == factor

  factor - @offset
}

// Whether the stage has this factor, and its output is then within its limits.
pub spec fn allows(stage: Stage, input: Frequency, factor: Int) -> Bool {
  leads_into(stage, input, factor, stage.limits)
}

pub spec fn leads_into(stage: Stage, input: Frequency, factor: Int, outputs: Limits) -> Bool {
  stage.factors.first <= factor <= stage.factors.last and match stage.operation {
    :multiply => frequency.is_within(outputs, input.numerator * factor, input.divisor)
    :divide => frequency.is_within(outputs, input.numerator, input.divisor * factor)
  }
}

// The allowed factors are always consecutive, so two divisions find them all.
pub fn Stage.allowed_factors(self, input: Frequency) -> Factors? {
  claim never panics
  claim every factor: Factor {
    allows(self, input, factor) == (result is some(found) and found.first <= factor <= found.last)
  }

  low = i128(@limits.low) * input.divisor
  high = i128(@limits.high) * input.divisor
  (least, most) = match @operation {
    :multiply => (ceil_div(low, input.numerator), high / input.numerator)
    :divide if low == 0 => (ceil_div(input.numerator, high), i128(@factors.last))
    :divide => (ceil_div(input.numerator, high), input.numerator / low)
  }

  (first, last) = (max(least, @factors.first), min(most, @factors.last))
  if first <= last { Factors { first: Int(first), last: Int(last) } } else { none }
}

// Returns the parts of `inputs` that some factor takes into `outputs`. It rounds outward, and if
// there are more than `most` parts it joins the rest, so no input that can be used is left out.
pub fn Stage.usable_inputs(self, inputs: Limits, outputs: Limits, most: Size) -> List<Limits> {
  claim never panics
  claim terminates
  claim every part in result { inputs.contains(part) }
  claim every input: Frequency, factor: Factor {
    if links(self, input, factor, inputs, outputs) { frequency.is_covered(result, input) }
  }

  factors = @linking_factors(inputs, outputs) else return []
  var parts = List<Limits>(), first = factors.first
  loop {
    invariant every input: Frequency, factor: Factor {
      if factor < first and links(self, input, factor, inputs, outputs) {
        frequency.is_covered(parts, input)
      }
    }

    decreases factors.last - first

    // Once two neighboring factors' inputs meet, those of all larger factors do.
    has_gap = i128(outputs.high) * first < i128(outputs.low) * (first + 1)
    last = if has_gap and parts.size + 1 < most { first } else { factors.last }
    if @inputs_for(Factors { first, last }, inputs, outputs) is some(part) { parts.push(part) }
    if last == factors.last { return parts }
    first = last + 1
  }
}

// The input is one of `inputs`, and this factor takes it into `outputs`.
pub spec fn links(
  stage: Stage,
  input: Frequency,
  factor: Int,
  inputs: Limits,
  outputs: Limits,
) -> Bool {
  frequency.is_within(inputs, input.numerator, input.divisor)
    and leads_into(stage, input, factor, outputs)
}

// Returns the factors that take any of `inputs` into `outputs`.
fn Stage.linking_factors(self, inputs: Limits, outputs: Limits) -> Factors? {
  claim never panics
  claim every input: Frequency, factor: Factor {
    if links(self, input, factor, inputs, outputs) {
      result is some(found) and found.first <= factor <= found.last
    }
  }

  (slow, fast) = match @operation {
    :multiply => (inputs, outputs)
    :divide => (outputs, inputs)
  }

  prove every input: Frequency, factor: Factor {
    if links(self, input, factor, inputs, outputs) {
      fast.low <= slow.high * factor and slow.low * factor <= fast.high
    }
  } by {
    match @operation {
      :multiply => ranges_meet(slow, fast, input.numerator, input.divisor, factor)
      :divide => ranges_meet(slow, fast, input.numerator, input.divisor * factor, factor)
    }
  }

  first = max(fast.low.ceil_div(slow.high), @factors.first)
  last = if slow.low == 0 { @factors.last } else { min(fast.high / slow.low, @factors.last) }
  if first <= last { Factors { first, last } } else { none }
}

proof fn ranges_meet(slow: Limits, fast: Limits, top: Int, bottom: Int, factor: Factor) {
  require bottom > 0
  claim if frequency.is_within(slow, top, bottom)
      and frequency.is_within(fast, top * factor, bottom) {
    fast.low <= slow.high * factor and slow.low * factor <= fast.high
  }
}

// Narrows `inputs`, by what even the furthest of these factors can't take into `outputs`.
fn Stage.inputs_for(self, factors: Factors, inputs: Limits, outputs: Limits) -> Limits? {
  claim never panics
  claim if result is some(usable) { inputs.contains(usable) }
  claim every input: Frequency, factor: Factor {
    if factors.first <= factor <= factors.last and links(self, input, factor, inputs, outputs) {
      result is some(usable) and frequency.is_within(usable, input.numerator, input.divisor)
    }
  }

  (low, high) = (i128(outputs.low), i128(outputs.high))
  (least, most) = match @operation {
    :multiply => (low / factors.last, ceil_div(high, factors.first))
    :divide => (low * factors.first, high * factors.last)
  }

  prove every input: Frequency, factor: Factor {
    if factors.first <= factor <= factors.last and leads_into(self, input, factor, outputs) {
      least * input.divisor <= input.numerator <= most * input.divisor
    }
  }

  (lowest, highest) = (max(least, inputs.low), min(most, inputs.high))
  if lowest <= highest { Limits { low: Int(lowest), high: Int(highest) } } else { none }
}

// The result fits if the factor is allowed, and the chain is one that a `Tree` accepts.
pub fn Stage.output(self, input: Frequency, factor: Factor) -> Frequency {
  match @operation {
    :multiply => Frequency { ..input, numerator: input.numerator * factor }
    :divide => Frequency { ..input, divisor: input.divisor * factor }
  }
}

fn ceil_div(dividend: i128, divisor: i128) -> i128 { (dividend + divisor - 1) / divisor }
