import ./description
import ./model
import ./samples

type SmallBatch = Int where 1 <= it <= 9

fn goals(kept: [Size]) -> List<Goal> { [:smallest_error, :fit(Set()), :fit(Set.of(kept))] }

fn expect_the_models_choice(sample: Tree, goal: Goal, batch_size: BatchSize) {
  settings = model.settings(sample, sample.stages.size)
  best = model.best_outcome(sample, goal) else {
    if settings.is_empty() {
      expect choose(sample, goal, batch_size) fails walk.NoSetting {}
    } else if model.usable_outcomes(sample).is_empty() {
      expect choose(sample, goal, batch_size) fails NoDivider {}
    } else {
      expect choose(sample, goal, batch_size) fails NotKept {}
    }

    return
  }

  choice = choose(sample, goal, batch_size)
  expect choice.factors == best.setting.factors
  if best.worst.top.is_zero() {
    expect settings[choice.examined - 1] == best.setting
  } else {
    expect choice.examined == settings.size
  }

  expect (choice.tally is not none) == (goal is :fit(_) and not best.worst.top.is_zero())
  if choice.tally is some(total) { expect_the_models_tally(sample, total) }
}

fn expect_the_models_tally(sample: Tree, total: Tally) {
  usable = model.usable_outcomes(sample)
  expect total.all_pass == usable.count(outcome => not outcome.flags.has(true))
  expect total.ports.size == sample.ports.size
  for at, part in total.ports {
    smallest = model.exact(part.smallest_error.numerator, part.smallest_error.denominator)
    expect part.passes == usable.count(outcome => not outcome.flags[at])
    expect smallest.compare(model.smallest_error(usable, at)) == 0
  }
}

test "it chooses the model's setting, whatever the batch size" (seed: u64, batch_size: SmallBatch) {
  sample = each(samples.small_and_wide(seed))
  expect_the_models_choice(sample, each(goals(samples.kept_ports(sample, seed))), batch_size)
}

test "a record and a tally carry over from one round to the next" {
  sample = description.parse("""
    crystal 1009
    multiply up bits=5 output=0..1GHz
    divide down bits=4 output=0..1GHz
    port a rate=401 tolerance=1% bits=2/3
    port b rate=173 tolerance=1% bits=2/3
    """)
  expect choose(sample, :smallest_error).examined > 3 * pacing.batches_per_round
  expect_the_models_choice(sample, each(goals([1])), each(1, 3))
}

test "it matches the model at the highest frequencies and the largest divisor" {
  sample = description.parse("""
    crystal 49999999999.999
    divide a bits=2 offset=4294967293 output=0..50GHz
    multiply b bits=2 offset=4294967293 output=0..50GHz
    divide c bits=2 offset=65533 output=0..50GHz
    multiply d bits=2 offset=65533 output=0..50GHz
    port fast rate=50GHz tolerance=1ppm bits=2/2
    port odd rate=3333333333.337 oversample=7 tolerance=1% bits=3/4
    """)
  expect_the_models_choice(sample, each(goals([1])), 7)
}
