// The finished plan: every register's value, and what comes of it.
import ./continued_fraction { Ratio }
import ./fraction { Fraction }
import ./frequency { Frequency }
import ./serial { Registers, SerialPort }
import ./setting
import ./stage { Factor, Stage }
import ./tree { Tree }

pub data StagePlan { register: Int, factor: Factor, output: Frequency }

pub data PortPlan {
  registers: Registers,
  ratio: Ratio,
  output: Fraction,  // of the divider, in millihertz
  error: Fraction,   // its size, as a fraction of the wanted rate
  is_slow: Bool,
  is_flagged: Bool,
}

// The lists are in the same order as the tree's.
pub data Plan { stages: List<StagePlan>, ports: List<PortPlan> }

// Works everything out again from the crystal, and trusts nothing that the search did. It's none if
// a factor isn't allowed, or a port has no allowed divider.
pub fn Plan.of(tree: Tree, factors: [Factor]) -> Plan? {
  require factors.size == tree.stages.size
  claim never panics

  // Nothing is refused without cause.
  claim (result is not none)
    == (setting.output(tree, factors) is some(clock)
      and every part in tree.ports { part.tune(clock) is not none })
  claim if result is some(plan) {
    setting.output(tree, factors) == input_to(tree, plan.stages, plan.stages.size)
  }

  claim if result is some(plan) { is_right(tree, plan) }
  claim if result is some(plan) {
    every at, part in plan.stages { part.factor == factors[at] }
  }

  claim if result is some(plan) and setting.output(tree, factors) is some(clock) {
    is_tuned(tree, clock, plan.ports)
  }

  var stages = List<StagePlan>(), clock = tree.source()
  for at, part in tree.stages {
    invariant stages.size == at and clock == input_to(tree, stages, at)
    invariant setting.output(tree, factors[..at]) == clock

    proof setting.start_is_allowed(tree, factors, at + 1)
    factor = factors[at]
    allowed = try part.allowed_factors(clock)
    if not allowed.first <= factor <= allowed.last { return none }
    proof tree.divisor_fits(at, clock.divisor, factor)
    clock = part.output(clock, factor)
    stages.push(StagePlan { register: part.register(factor), factor, output: clock })
  }

  var ports = List<PortPlan>()
  for part in tree.ports { ports.push(try PortPlan.of(part, clock)) }

  Plan { stages, ports }
}

pub fn Plan.flagged_count(self) -> Size { @ports.count(part => part.is_flagged) }

pub fn Plan.worst_error(self) -> Fraction {
  claim every part in @ports { fraction.is_at_most(part.error, result) }
  claim result.numerator == 0 or any part in @ports { part.error == result }

  var worst = fraction.zero
  for part in @ports {
    if worst.is_less(part.error) { worst = part.error }
  }

  worst
}

fn PortPlan.of(part: SerialPort, clock: Frequency) -> PortPlan? {
  claim never panics
  claim result?.error == part.tune(clock)?.error
  claim if result is some(plan) { is_right_port(part, clock, plan) }

  tuning = try part.tune(clock)
  output = Fraction {
    numerator: clock.numerator * tuning.ratio.numerator,
    denominator: i128(clock.divisor) * tuning.ratio.denominator,
  }

  PortPlan {
    registers: part.registers(tuning.ratio),
    ratio: tuning.ratio,
    output,
    error: tuning.error,
    is_slow: output.is_less(Fraction { numerator: part.wanted_output(), denominator: 1 }),
    is_flagged: part.is_flagged(tuning.error),
  }
}

// There's a part for each stage and each port, and each is right for the frequency that reaches it.
pub spec fn is_right(tree: Tree, plan: Plan) -> Bool {
  plan.stages.size == tree.stages.size
    and plan.ports.size == tree.ports.size
    and every at, part in plan.stages {
      is_safe_stage(tree.stages[at], input_to(tree, plan.stages, at), part)
    }
    and every at, part in plan.ports {
      is_right_port(tree.ports[at], input_to(tree, plan.stages, plan.stages.size), part)
    }
}

pub proof fn flags_are_right(tree: Tree, plan: Plan) {
  require is_right(tree, plan)
  claim every at, part in plan.ports { part.is_flagged == tree.ports[at].is_flagged(part.error) }
}

// Each port has the error that the search scored it by.
pub spec fn is_tuned(tree: Tree, clock: Frequency, ports: [PortPlan]) -> Bool {
  ports.size == tree.ports.size
    and every at, part in ports { tree.ports[at].tune(clock)?.error == part.error }
}

// The frequency that comes out of the first `count` stages.
spec fn input_to(tree: Tree, stages: [StagePlan], count: Int) -> Frequency {
  if 0 < count <= stages.size {
    stages[count - 1].output
  } else {
    Frequency { numerator: tree.crystal, divisor: 1 }
  }
}

// The value fits its register, and the output that it gives is within the stage's limits.
spec fn is_safe_stage(part: Stage, input: Frequency, plan: StagePlan) -> Bool {
  factor = plan.register + part.offset
  (times, over) = if part.operation is :multiply { (factor, 1) } else { (1, factor) }
  0 <= plan.register < 1 << part.bits
    and plan.factor == factor
    and part.factors.first <= factor <= part.factors.last
    and plan.output.numerator == input.numerator * times
    and plan.output.divisor == input.divisor * over
    and frequency.is_within(part.limits, plan.output.numerator, plan.output.divisor)
}

// The values fit their registers, and adding the offsets to them gives the divider. It's allowed,
// and no allowed one is better. The output and the error are the ones that it gives, and the port
// is flagged exactly if that error is above its tolerance.
spec fn is_right_port(part: SerialPort, clock: Frequency, plan: PortPlan) -> Bool {
  opaque
  actual = clock.numerator * plan.ratio.numerator
  wanted = part.rate * part.oversample * clock.divisor * plan.ratio.denominator
  miss = max(actual - wanted, wanted - actual)
  0 <= plan.registers.numerator <= part.largest.numerator
    and 0 <= plan.registers.denominator <= part.largest.denominator
    and plan.registers.numerator + part.offsets.numerator == plan.ratio.numerator
    and plan.registers.denominator + part.offsets.denominator == plan.ratio.denominator
    and part.allows(clock, plan.ratio)
    and every other: Ratio {
      if part.allows(clock, other) { fraction.is_at_most(plan.error, part.error(clock, other)) }
    }
    and plan.output.numerator == actual
    and plan.output.denominator == clock.divisor * plan.ratio.denominator
    and plan.error.numerator == miss
    and plan.error.denominator == wanted
    and plan.is_slow == (actual < wanted)
    and plan.is_flagged == (miss * 1_000_000_000_000 > part.tolerance * wanted)
}
