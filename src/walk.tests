import ./model { exact }
import ./samples

type Stride = Int where 1 <= it <= 20

test "it visits the model's settings in order, at any stride" (seed: u64, stride: Stride) {
  sample = each(samples.small_and_wide(seed))
  expected = model.settings(sample, sample.stages.size)
  var walk = Walk.start(sample) catch _ {
    expect expected.is_empty()
    return
  }

  expect not expected.is_empty()
  for at in 0..expected.size by stride {
    clock = walk.clock(sample)
    expect walk.factors(sample) == expected[at].factors
    expect exact(clock.numerator, clock.divisor).compare(expected[at].clock) == 0
    if at + stride < expected.size { walk.advance(sample, stride) }
  }
}

test "it counts every setting, wherever it's stopped" (seed: u64, count: Stride, moves: Stride) {
  sample = each(samples.small_and_wide(seed))
  expected = model.settings(sample, sample.stages.size)
  var walk = Walk {}, at = 0
  while not walk.is_over {
    passed = walk.scout(sample, count, moves)
    at += passed

    var resumed = copy walk
    expect passed <= count and at <= expected.size
    expect resumed.seek(sample) == (at < expected.size)
    if at < expected.size { expect resumed.factors(sample) == expected[at].factors }
  }

  expect at == expected.size
}
