// A clock tree: a crystal, then a chain of stages, whose last output feeds every port.
import ./frequency { Frequency, Millihertz }
import ./serial { SerialPort }
import ./stage { Stage }

pub data Tree { crystal: Millihertz, stages: List<Stage>, ports: List<SerialPort> }
  where ports.size > 0, dividers_fit(stages)

pub fn Tree.source(self) -> Frequency { Frequency { numerator: @crystal, divisor: 1 } }

// Whether the chain's dividers, all at their largest, still leave a divisor that a Frequency holds.
pub fn dividers_fit(stages: [Stage]) -> Bool {
  var divisor: frequency.Divisor = 1
  for stage in stages {
    if stage.operation is :divide {
      divisor = frequency.Divisor.of(i128(divisor) * stage.factors.last) else return false
    }
  }

  true
}
