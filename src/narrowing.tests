import random
import ./description
import ./model
import ./samples
import ./stage { Factors, Operation }

test "a narrowed tree has the same settings, up to any stage" (seed: u64) {
  sample = each(samples.small_and_wide(seed))
  for count in 0..=sample.stages.size {
    kept = if narrow(sample, count) is some(narrowed) {
      model.settings(narrowed, count)
    } else {
      []
    }

    expect kept == model.settings(sample, count)
  }
}

test "the blocked stage is the first that has no setting" (seed: u64) {
  sample = samples.small_tree(seed)
  if not model.settings(sample, sample.stages.size).is_empty() { return }

  at = blocked_stage(sample)
  expect not model.settings(sample, at).is_empty() and model.settings(sample, at + 1).is_empty()
}

test "the last stage's limits reach back to the first, and are rounded outward" {
  sample = description.parse("""
    crystal 1kHz
    divide a bits=32 output=0..1kHz
    multiply b bits=3 factors=3..7 output=0..1kHz
    divide c bits=3 factors=2..5 output=10..20
    port p rate=1 tolerance=1% bits=1/8
    """)
  expect narrow(sample, 3) is some(narrowed)
    and narrowed.stages.map(stage => (stage.limits.low, stage.limits.high))
      == [(2857, 33_334), (20_000, 100_000), (10_000, 20_000)]
}

test "each factor has its own range of the inputs, until they meet or there are too many" {
  (inputs, outputs) = (Limits { low: 45, high: 400 }, Limits { low: 40, high: 50 })
  (max_ranges, expected) = each(
    (9, "[(45, 50), (80, 100), (120, 150), (160, 400)]"),
    (2, "[(45, 50), (80, 400)]"),
    (0, "[(45, 400)]"),
  )
  factors = Factors { first: 1, last: 256 }
  divider = Stage { name: "a", operation: :divide, bits: 8, offset: 1, factors, limits: outputs }
  ranges = linked_inputs(divider, inputs, outputs, max_ranges)
  expect "{ranges.map(range => (range.low, range.high))}" == expected
}

// Three factors of up to 6 always divide this, so no limit has to be rounded.
const unit = 60 * 60 * 60

// Its ranges are of every width, and often miss each other or barely meet.
fn draw_chain(edit rng: random.Rng) -> List<Stage> {
  var center = 2000
  List.filled_by(rng.between(2, 4), at => {
    operation = Operation.all[rng.below(2)]
    factors = Factors { first: rng.between(1, 2), last: rng.between(2, 6) }
    factor = rng.between(factors.first, factors.last)
    center = if operation is :divide { center / factor + 1 } else { center * factor }
    low = if rng.below(5) == 0 { 0 } else { center * rng.between(60, 130) / 100 }
    high = low + 1 + if low == 0 { 3 * center } else { rng.below(center) >> rng.below(6) }
    limits = Limits { low: low * unit, high: high * unit }
    Stage { name: "s{at}", operation, bits: 3, offset: 0, factors, limits }
  })
}

// Tries every factor of the later stages, and lists the ranges within `range` that get through
// them. The first of those stages takes in `top / bottom` times a frequency of the range.
fn usable_ranges(range: (Int, Int), later: [Stage], top: Int, bottom: Int) -> List<(Int, Int)> {
  if range.0 > range.1 { return [] }
  next = later.first() else return [range]
  var ranges = List<(Int, Int)>()
  for factor in next.factors.first..=next.factors.last {
    (up, down) = if next.operation is :divide {
      (top, bottom * factor)
    } else {
      (top * factor, bottom)
    }

    within = (max(range.0, next.limits.low * down / up), min(range.1, next.limits.high * down / up))
    ranges.append(usable_ranges(within, later[1..], up, down))
  }

  ranges
}

test "no range is left with an end that the later stages can't use" (seed: u64) {
  var rng = random.new(seed)
  for _ in 0..20 {
    stages = draw_chain(edit rng)
    narrowed = narrow(Tree { ..samples.small_tree(seed), stages }, stages.size)
    for at, stage in stages {
      usable = usable_ranges((stage.limits.low, stage.limits.high), stages[at + 1..], 1, 1)
      if usable.is_empty() { expect narrowed is none }
      if narrowed is some(found) {
        expect found.stages[at].limits.low == usable.map(range => range.0).min()
        expect found.stages[at].limits.high == usable.map(range => range.1).max()
      } else if at == 0 {
        expect usable.is_empty()
      }
    }
  }
}
