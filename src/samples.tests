// Trees for generated tests. They're small enough for the model to try every register value, and
// their numbers are close enough together to tie, and to land on limits.
import random
import ./continued_fraction { Capacity }
import ./frequency { Limits }
import ./serial { SerialPort }
import ./stage { Factors, Stage }
import ./tree { Tree }

pub fn small_tree(seed: u64) -> Tree {
  var rng = random.new(seed)
  unit = if rng.below(2) == 0 { 1 } else { 100_000_000_003 }
  var stages = List<Stage>(), ports = List<SerialPort>()
  for at in 0..rng.below(4) { stages.push(small_stage(edit rng, "s{at}", unit)) }
  for at in 0..=rng.below(3) { ports.push(small_port(edit rng, "p{at}", unit)) }
  Tree { crystal: (20 + rng.below(40)) * unit, stages, ports }
}

fn small_stage(edit rng: random.Rng, name: Str, unit: Int) -> Stage {
  bits = 2 + rng.below(2)
  offset = rng.below(3)
  first = max(offset, 1) + rng.below(2)
  last = offset + (1 << bits) - 1 - rng.below(2)
  Stage {
    name,
    operation: if rng.below(2) == 0 { :multiply } else { :divide },
    bits,
    offset: u32(offset),
    factors: Factors { first, last },
    limits: small_limits(edit rng, unit, 400),
  }
}

fn small_port(edit rng: random.Rng, name: Str, unit: Int) -> SerialPort {
  SerialPort {
    name,
    rate: (1 + rng.below(20)) * unit,
    oversample: 1 + rng.below(2),
    tolerance: rng.below(20) * (serial.parts_per_whole / 100),
    capacity: Capacity {
      numerator: u32((2 << rng.below(3)) - 1),
      denominator: u32((2 << rng.below(3)) - 1),
    },
    limits: if rng.below(3) == 0 { small_limits(edit rng, unit, 20) } else { frequency.no_limits },
  }
}

fn small_limits(edit rng: random.Rng, unit: Int, widest: Int) -> Limits {
  low = rng.below(16)
  Limits { low: low * unit, high: (low + 1 + rng.below(widest)) * unit }
}
