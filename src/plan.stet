// The finished plan: every register's value, and what comes of it.
import ./continued_fraction { Ratio }
import ./fraction { Fraction }
import ./frequency { Frequency }
import ./serial { SerialPort }
import ./stage { Factor }
import ./tree { Tree }

pub data StagePlan { register: Int, factor: Factor, output: Frequency }

pub data PortPlan {
  ratio: Ratio,
  output: Fraction,  // of the divider, in millihertz
  error: Fraction,   // its size, as a fraction of the wanted rate
  is_slow: Bool,
  is_flagged: Bool,
}

// The lists are in the same order as the tree's.
pub data Plan { stages: List<StagePlan>, ports: List<PortPlan> }

// Works everything out again from the crystal, and trusts nothing that the search did. It's none if
// a factor isn't allowed, or a port has no allowed divider.
pub fn Plan.of(tree: Tree, factors: [Factor]) -> Plan? {
  require factors.size == tree.stages.size

  var stages = List<StagePlan>(), clock = tree.source()
  for at, part in tree.stages {
    factor = factors[at]
    allowed = try part.allowed_factors(clock)
    if not allowed.first <= factor <= allowed.last { return none }
    clock = part.output(clock, factor)
    stages.push(StagePlan { register: part.register(factor), factor, output: clock })
  }

  var ports = List<PortPlan>()
  for part in tree.ports { ports.push(try PortPlan.of(part, clock)) }
  Plan { stages, ports }
}

pub fn Plan.flagged_count(self) -> Size { @ports.count(part => part.is_flagged) }

fn PortPlan.of(part: SerialPort, clock: Frequency) -> PortPlan? {
  tuning = try part.tune(clock)
  output = Fraction {
    numerator: clock.numerator * tuning.ratio.numerator,
    denominator: i128(clock.divisor) * tuning.ratio.denominator,
  }

  PortPlan {
    ratio: tuning.ratio,
    output,
    error: tuning.error,
    is_slow: output.is_less(Fraction { numerator: part.wanted_output(), denominator: 1 }),
    is_flagged: part.is_flagged(tuning.error),
  }
}
