// Ports, clocks and drawn trees for tests.
import random
import ./frequency { Frequency, Limits, max_divisor, max_millihertz }
import ./model
import ./serial { Offsets, Registers, SerialPort }
import ./stage { Factors, Operation, Stage }
import ./tree { Tree }

// Its divider is 1/1 to 1/`slowest`, so by default its rate is the clock's.
pub fn plain_port(rate: Int, percent: Int, slowest: u32 = 1) -> SerialPort {
  SerialPort {
    name: "a",
    rate,
    oversample: 1,
    tolerance: percent * (serial.parts_per_whole / 100),
    largest: Registers { numerator: 1, denominator: slowest },
    limits: frequency.no_limits,
  }
}

pub fn clocks(rates: [Int]) -> List<Frequency> {
  rates.map(rate => Frequency { numerator: rate, divisor: 1 })
}

pub fn small_and_wide(seed: u64) -> List<Tree> { [small_tree(seed), wide_tree(seed)] }

// Draws the positions of one or two ports to keep, which may be the same.
pub fn kept_ports(sample: Tree, seed: u64) -> List<Size> {
  var rng = random.new(~seed)
  List.filled_by(rng.between(1, 2), _ => Size(rng.below(sample.ports.size)))
}

// It's small enough for the model to try every register value, and its numbers are close enough
// together to tie, and to land on limits.
pub fn small_tree(seed: u64) -> Tree {
  var rng = random.new(seed)
  unit = if rng.below(2) == 0 { 1 } else { 100_000_000_003 }
  var stages = List<Stage>(), ports = List<SerialPort>()
  for at in 0..rng.below(4) { stages.push(small_stage(edit rng, "s{at}", unit)) }
  for at in 0..=rng.below(3) { ports.push(small_port(edit rng, "p{at}", unit)) }
  Tree { crystal: (20 + rng.below(40)) * unit, stages, ports }
}

fn small_stage(edit rng: random.Rng, name: Str, unit: Int) -> Stage {
  bits = 2 + rng.below(2)
  offset = rng.below(3)
  first = max(offset, 1) + rng.below(2)
  last = offset + (1 << bits) - 1 - rng.below(2)
  Stage {
    name,
    operation: any_operation(edit rng),
    bits,
    offset: u32(offset),
    factors: Factors { first, last },
    limits: small_limits(edit rng, unit, 400),
  }
}

fn small_port(edit rng: random.Rng, name: Str, unit: Int) -> SerialPort {
  SerialPort {
    name,
    rate: (1 + rng.below(20)) * unit,
    oversample: 1 + rng.below(2),
    tolerance: rng.below(20) * (serial.parts_per_whole / 100),
    largest: Registers {
      numerator: u32((2 << rng.below(3)) - 1),
      denominator: u32((2 << rng.below(3)) - 1),
    },
    offsets: any_offsets(edit rng),
    limits: if rng.below(3) == 0 { small_limits(edit rng, unit, 20) } else { frequency.no_limits },
  }
}

fn small_limits(edit rng: random.Rng, unit: Int, widest: Int) -> Limits {
  low = rng.below(16)
  Limits { low: low * unit, high: (low + 1 + rng.below(widest)) * unit }
}

// Its numbers are of every size that README.md allows, and are often at its bounds. Each stage's
// factors are within `spread` of one that keeps to its limits, so some setting is always allowed.
pub fn wide_tree(seed: u64, spread: Int = 1) -> Tree {
  var rng = random.new(seed)
  is_extreme = rng.below(4) == 0
  crystal = if is_extreme { max_millihertz - rng.below(2) } else { up_to(edit rng, max_millihertz) }
  var chain = Chain { clock: Frequency { numerator: crystal, divisor: 1 }, is_extreme }
  var stages = List<Stage>(), ports = List<SerialPort>()
  for at in 0..if is_extreme { 4 } else { rng.below(5) } {
    divides = if is_extreme { at % 2 == 0 } else { rng.below(2) == 0 }
    operation: Operation = if divides { :divide } else { :multiply }
    stages.push(chain.add_stage(edit rng, "s{at}", operation, spread))
  }

  for at in 0..=rng.below(3) { ports.push(wide_port(edit rng, "p{at}", chain.clock)) }
  Tree { crystal, stages, ports }
}

// One allowed setting's output so far, and how much more the chain's dividers may divide by. An
// extreme chain comes back to 50 GHz after dividing by 2^48, so its numerator is the largest.
type Chain { clock: Frequency, is_extreme: Bool, room: Int = max_divisor }

const largest_offset = (1 << 32) - 1

fn Chain.add_stage(
  edit self,
  edit rng: random.Rng,
  name: Str,
  operation: Operation,
  spread: Int,
) -> Stage {
  most = match operation {
    :multiply => i128(max_millihertz) * @clock.divisor / @clock.numerator
    :divide => i128(@room)
  }

  largest = Int(min(most, 2 * largest_offset))
  factor = if @is_extreme { min(largest, 1 << 32) } else { up_to(edit rng, largest) }
  bits = if factor > largest_offset { 32 } else { up_to(edit rng, 32) }
  (least_offset, most_offset) = (max(factor - (1 << bits) + 1, 0), min(factor, largest_offset))
  offset = most_offset + 1 - up_to(edit rng, most_offset - least_offset + 1)
  var last = min(factor + spread, offset + (1 << bits) - 1)
  match operation {
    :multiply => @clock.numerator *= factor
    :divide => {
      last = if @is_extreme { factor } else { min(last, @room) }
      @room /= last
      @clock.divisor *= factor
    }
  }

  Stage {
    name,
    operation,
    bits,
    offset: u32(offset),
    factors: Factors { first: max(factor - spread, max(offset, 1)), last },
    limits: limits_around(edit rng, @clock),
  }
}

fn wide_port(edit rng: random.Rng, name: Str, clock: Frequency) -> SerialPort {
  // Most ports want a rate that's below the clock's.
  in_reach = max(Int(clock.numerator / clock.divisor), 1)
  wanted = up_to(edit rng, if rng.below(4) == 0 { max_millihertz } else { in_reach })
  oversample = if rng.below(2) == 0 { 1 } else { up_to(edit rng, wanted) }
  SerialPort {
    name,
    rate: wanted / oversample,
    oversample,
    tolerance: up_to(edit rng, serial.parts_per_whole + 1) - 1,
    largest: Registers {
      numerator: u32((1 << up_to(edit rng, 32)) - 1),
      denominator: u32((1 << up_to(edit rng, 32)) - 1),
    },
    offsets: any_offsets(edit rng),
    limits: limits_around(edit rng, Frequency { numerator: up_to(edit rng, in_reach), divisor: 1 }),
  }
}

fn limits_around(edit rng: random.Rng, center: Frequency) -> Limits {
  if rng.below(2) == 0 { return frequency.no_limits }

  below = Int(center.numerator / center.divisor)
  above = if center.numerator % center.divisor == 0 { below } else { below + 1 }
  Limits {
    low: below + 1 - up_to(edit rng, below + 1),
    high: above - 1 + up_to(edit rng, max_millihertz - above + 1),
  }
}

// Two trees with the same report. Only `tight` has few enough factors for the model to try.
pub data Twins { loose: Tree, tight: Tree }

// They have the same allowed settings. One stage of `loose` has all 32 bits and no limits, and it's
// a later stage's limits that leave it a few factors. In `tight` it has hardly more than those.
pub fn twins(seed: u64) -> Twins {
  var rng = random.new(seed)

  // In these ranges, neighboring factors put the later stage's output at least 0.001 Hz apart.
  (operation, crystal, center) = if rng.below(2) == 0 {
    (Operation.multiply, rng.between(27, 400), 1 + up_to(edit rng, largest_offset - 3))
  } else {
    (Operation.divide, rng.between(1 << 40, 3 << 39), 1 + up_to(edit rng, 100_000))
  }

  var stages = List<Stage>()
  for at in 0..=rng.below(3) {
    stages.push(open_stage("s{at}", any_operation(edit rng), rng.between(1, 3)))
  }

  wide_at = rng.below(stages.size)
  stages.insert(wide_at, open_stage("wide", operation, center))
  outputs = [center - 1, center + 1]
    .map(factor => {
      stages[wide_at].factors = Factors { first: factor, last: factor }
      rounded_output(crystal, stages)
    })
    .sorted()
  stages[stages.size - 1].limits = Limits { low: outputs[0], high: outputs[1] + 1 }

  // The stages after that one often leave no setting at all.
  unit = (outputs[0] / 40).clamp(1, 100_000_000_000)
  for at in 0..rng.below(3) { stages.push(small_stage(edit rng, "t{at}", unit)) }
  ports: List<SerialPort> = [small_port(edit rng, "p", unit)]

  stages[wide_at].factors = Factors { first: max(center - 2, 1), last: center + 2 }
  tight = Tree { crystal, stages, ports }
  stages[wide_at].factors = Factors { first: 1, last: largest_offset }
  Twins { loose: Tree { crystal, stages, ports }, tight }
}

// They have the same settings as far as an exact one. `tight` has few more, while `loose` has
// billions of factors after it, of which a single-value output allows hardly any.
pub fn exact_twins(seed: u64) -> Twins {
  var rng = random.new(seed)
  (outer, inner) = (any_operation(edit rng), any_operation(edit rng))
  (middle, last) = (rng.between(1, 12), rng.between(1, 4))
  crystal = 12 * middle * rng.between(1_000_000, 2_000_000)
  var stages: List<Stage> = [
    open_stage("wide", outer, 1),
    open_stage("back", if outer is :divide { :multiply } else { :divide }, middle),
    open_stage("single", inner, last),
  ]
  single = rounded_output(crystal, stages)
  stages[2].limits = Limits { low: single, high: single }
  stages.push(open_stage("after", :multiply, rng.between(1, 3)))
  clock = rounded_output(crystal, stages)
  ports = List.filled_by(rng.between(1, 3), at => SerialPort {
    ..small_port(edit rng, "p{at}", 1),
    rate: clock,
    oversample: 1,
    limits: frequency.no_limits,
  })

  for edit part in stages { part.factors.first = 1 }
  tight = Tree { crystal, stages, ports }
  stages[0].factors.last = 1 << 20
  stages[1].factors.last = 1 << 26
  Twins { loose: Tree { crystal, stages, ports }, tight }
}

fn any_operation(edit rng: random.Rng) -> Operation {
  if rng.below(2) == 0 { :multiply } else { :divide }
}

fn any_offsets(edit rng: random.Rng) -> Offsets {
  Offsets { numerator: rng.below(2), denominator: rng.below(2) }
}

fn open_stage(name: Str, operation: Operation, factor: Int) -> Stage {
  factors = Factors { first: factor, last: factor }
  Stage { name, operation, bits: 32, offset: 0, factors, limits: frequency.no_limits }
}

// What the stages put out at their first factors, rounded down.
fn rounded_output(crystal: Int, stages: [Stage]) -> Int {
  var top = crystal, bottom = 1
  for part in stages {
    match part.operation {
      :multiply => top *= part.factors.first
      :divide => bottom *= part.factors.first
    }
  }

  top / bottom
}

// Draws from 1 to `most`. It favors the top of that range, round numbers, and few digits.
fn up_to(edit rng: random.Rng, most: Int) -> Int {
  number = rng.between(1, most)
  match rng.below(4) {
    0 => max(most - rng.below(2), 1)
    1 => number - number % 10.pow(rng.below("{number}".size))
    2 => max(number >> rng.below(most.to_radix(2).size), 1)
    else => number
  }
}

test "wide trees reach the bounds, and most of them have a plan" {
  trees = List.filled_by(300, seed => wide_tree(u64(seed)))
  settings = trees.flat_map(sample => model.settings(sample, sample.stages.size))
  expect settings.any(setting => setting.clock.bottom.to_int() == max_divisor)
  expect settings.any(setting => setting.clock.top.magnitude.bit_length() == 94)
  expect trees.any(sample => sample.stages.any(part => part.factors.last > 1 << 32))
  expect trees.any(sample => sample.ports.any(part => part.largest.numerator == u32.max_value()))
  expect trees.any(
    sample => sample.ports.any(
      part => part.largest.denominator == u32.max_value() and part.offsets.denominator == 1
    )
  )
  expect trees.first_items(40).count(sample => model.best_outcome(sample) is not none) > 20
}
