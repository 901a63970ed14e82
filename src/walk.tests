import ./model { exact }
import ./samples

type Stride = Int where 1 <= it <= 20

test "it visits the model's settings in order, at any stride" (seed: u64, stride: Stride) {
  sample = each(samples.small_and_wide(seed))
  expected = model.settings(sample, sample.stages.size)
  var walk = Walk.start(sample) catch _ {
    expect expected.is_empty()
    return
  }

  expect not expected.is_empty()
  for at in 0..expected.size by stride {
    clock = walk.clock(sample)
    expect walk.factors(sample) == expected[at].factors
    expect exact(clock.numerator, clock.divisor).compare(expected[at].clock) == 0
    expect walk.advance(sample, stride) == (at + stride < expected.size)
  }
}
