import ./description
import ./model { exact }
import ./samples

test "a plan for any allowed setting is the model's" (seed: u64) {
  sample = each(samples.small_and_wide(seed))
  for setting in model.settings(sample, sample.stages.size).first_items(8) {
    found = Plan.of(sample, setting.factors.map(factor => Factor(factor)))
    expected = model.outcome(sample, setting) else {
      expect found is none
      continue
    }

    plan = found else panic("an allowed setting was refused")
    expect plan.ports.map(part => part.is_flagged) == expected.flags
    for at, divider in expected.dividers {
      output = setting.clock.times(divider.numerator, divider.denominator)
      wanted = exact(sample.ports[at].rate * sample.ports[at].oversample)
      part = plan.ports[at]
      expect part.ratio.numerator == divider.numerator
      expect part.ratio.denominator == divider.denominator
      expect exact(part.output.numerator, part.output.denominator).compare(output) == 0
      expect part.is_slow == (output.compare(wanted) < 0)
    }
  }
}

test "a factor that breaks a register or a limit gives no plan" {
  sample = description.parse("""
    crystal 10
    multiply up bits=2 offset=1 output=20..50
    port a rate=1 tolerance=0% bits=4/4
    """)
  expect Plan.of(sample, [4]) is some(plan) and plan.stages[0].register == 3
  expect Plan.of(sample, [1]) is none
  expect Plan.of(sample, [5]) is none
}
