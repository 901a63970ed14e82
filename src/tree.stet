// A clock tree: a crystal, then a chain of stages, whose last output feeds every port.
import ./frequency { Frequency, Millihertz }
import ./serial { SerialPort }
import ./stage { Factor, Stage }

pub data Tree { crystal: Millihertz, stages: List<Stage>, ports: List<SerialPort> }
  where ports.size > 0, dividers_fit(stages)

pub fn Tree.source(self) -> Frequency { Frequency { numerator: @crystal, divisor: 1 } }

// Whether the chain's dividers, all at their largest, still leave a divisor that a Frequency holds.
pub fn dividers_fit(stages: [Stage]) -> Bool {
  claim result == (divisor_bound(stages, stages.size) <= frequency.max_divisor)
  claim never panics

  var divisor: frequency.Divisor = 1
  for at, stage in stages {
    invariant divisor == divisor_bound(stages, at)

    proof bound_grows(stages, at + 1, stages.size)
    if stage.operation is :divide {
      divisor = frequency.Divisor.of(i128(divisor) * stage.factors.last) else return false
    }
  }

  true
}

// The product of the largest factors of the dividers among the first `count` stages.
pub spec fn divisor_bound(stages: [Stage], count: Int) -> Int {
  claim result >= 1

  last = stages.get(count - 1) else return 1
  before = divisor_bound(stages, count - 1)
  if last.operation is :divide { before * last.factors.last } else { before }
}

pub proof fn bound_grows(stages: [Stage], fewer: Int, more: Int) {
  require 0 <= fewer <= more <= stages.size
  claim divisor_bound(stages, fewer) <= divisor_bound(stages, more)
}

// Why dividing never overflows: each stage keeps the divisor within a bound that fits.
pub proof fn Tree.divisor_fits(self, at: Int, divisor: frequency.Divisor, factor: Factor) {
  require 0 <= at < @stages.size, divisor <= divisor_bound(@stages, at)
  claim if @stages[at].operation is :divide and factor <= @stages[at].factors.last {
    divisor * factor <= divisor_bound(@stages, at + 1) <= frequency.max_divisor
  }

  bound_grows(@stages, at + 1, @stages.size)
}
