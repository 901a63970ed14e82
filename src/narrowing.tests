import ./description
import ./model
import ./samples

test "a narrowed tree has the same settings, up to any stage" (seed: u64) {
  sample = each(samples.small_and_wide(seed))
  for count in 0..=sample.stages.size {
    kept = if narrow(sample, count) is some(narrowed) {
      model.settings(narrowed, count)
    } else {
      []
    }

    expect kept == model.settings(sample, count)
  }
}

test "the blocked stage is the first that has no setting" (seed: u64) {
  sample = samples.small_tree(seed)
  if not model.settings(sample, sample.stages.size).is_empty() { return }

  at = blocked_stage(sample)
  expect not model.settings(sample, at).is_empty() and model.settings(sample, at + 1).is_empty()
}

test "the last stage's limits reach back to the first, and are rounded outward" {
  sample = description.parse("""
    crystal 1kHz
    divide a bits=32 output=0..1kHz
    multiply b bits=3 factors=3..7 output=0..1kHz
    divide c bits=3 factors=2..5 output=10..20
    port p rate=1 tolerance=1% bits=1/8
    """)
  expect narrow(sample, 3) is some(narrowed)
    and narrowed.stages.map(part => (part.limits.low, part.limits.high))
      == [(2857, 33_334), (20_000, 100_000), (10_000, 20_000)]
}
