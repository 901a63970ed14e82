// What the command should print for the model's plan. It's written from README.md, and rounds and
// reduces fractions by its own plain means. One space stands for any padding between words.
import big { Integer }
import ./model { Exact, Outcome, exact }
import ./tree { Tree }

pub fn lines(tree: Tree, best: Outcome) -> List<Text> {
  registers(tree, best) + [""] + rates(tree, best) + [""] + closing_lines(tree, best)
}

fn registers(tree: Tree, best: Outcome) -> List<Text> {
  var clock = exact(tree.crystal)
  var rows: List<Text> = ["part register effect output (Hz) exactly", "crystal {hertz(clock)}"]
  for at, part in tree.stages {
    factor = best.setting.factors[at]
    multiplies = part.operation is :multiply
    clock = if multiplies { clock.times(factor, 1) } else { clock.times(1, factor) }
    sign = if multiplies { "x" } else { "/" }
    rows.push("{part.name} {factor - part.offset} {sign} {factor} {hertz(clock)}")
  }

  for at, part in tree.ports {
    (m, n) = (best.dividers[at].numerator, best.dividers[at].denominator)
    rows.push("{part.name} M={m} N={n} x {m}/{n} {hertz(clock.times(m, n))}")
  }

  rows
}

fn rates(tree: Tree, best: Outcome) -> List<Text> {
  var rows: List<Text> = ["port wanted rate exactly error (ppm) tolerance verdict"]
  for at, part in tree.ports {
    divider = best.dividers[at]
    rate =
      best.setting.clock.times(divider.numerator, divider.denominator).times(1, part.oversample)
    sign = ["-", "", "+"][rate.compare(exact(part.rate)) + 1]
    wanted = decimal(Integer.from_int(part.rate), 1000).without_trailing_zeros()
    tolerance = decimal(Integer.from_int(part.tolerance), million).without_trailing_zeros()
    verdict = if best.flags[at] { "OUT OF TOLERANCE" } else { "ok" }
    rows.push("{part.name} {wanted} {hertz(rate)} {sign}{ppm(divider.error)} {tolerance} {verdict}")
  }

  rows
}

fn closing_lines(tree: Tree, best: Outcome) -> List<Text> {
  settings = model.settings(tree, tree.stages.size)
  search = if best.worst.top.is_zero() {
    earlier = settings.count(setting => setting.factors < best.setting.factors)
    "Every rate is exact, so the search stopped after {(earlier + 1).with_noun("shared setting")}."
  } else {
    "The worst error is {ppm(best.worst)} ppm, the smallest from {settings.size.with_noun("shared setting")}."
  }

  flagged = best.flags.count(is_flagged => is_flagged)
  verdict = match flagged {
    0 => "Every port is within its tolerance."
    1 => "1 port is outside its tolerance."
    else => "{flagged} ports are outside their tolerances."
  }

  [search, verdict]
}

const million = 1_000_000

// The rounded column, and then the exact one.
fn hertz(millihertz: Exact) -> Text {
  "{decimal(nearest(millihertz), 1000)} {lowest_terms(millihertz.times(1, 1000))}"
}

fn ppm(error: Exact) -> Text {
  (whole, rest) = divide(error.top.mul_int(million * million), error.bottom)
  decimal(if rest.is_zero() { whole } else { whole.add_int(1) }, million)
}

// A tie goes to the even number.
fn nearest(number: Exact) -> Integer {
  (whole, rest) = divide(number.top, number.bottom)
  order = rest.mul_int(2).compare(number.bottom)
  if order > 0 or (order == 0 and whole.magnitude.is_odd()) { whole.add_int(1) } else { whole }
}

fn lowest_terms(number: Exact) -> Text {
  var common = copy number.top, rest = copy number.bottom
  while not rest.is_zero() { common = replace(edit rest, divide(common, rest).1) }
  "{divide(number.top, common).0}/{divide(number.bottom, common).0}".trim_suffix("/1")
}

// Writes `units / scale`, where `scale` is a power of ten.
fn decimal(units: Integer, scale: Int) -> Text {
  (whole, rest) = divide(units, Integer.from_int(scale))
  "{whole}.{rest.add_int(scale).decimal().trim_prefix("1")}"
}

fn divide(dividend: Integer, divisor: Integer) -> (Integer, Integer) {
  division = dividend.div_rem_floor(divisor) else panic("no denominator is zero")
  (division.quotient, division.remainder)
}
