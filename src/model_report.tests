// What the command should print for the model's plan. It's written from README.md, and rounds and
// reduces fractions by its own plain means. One space stands for any padding between words.
import big { Integer }
import ./model { Exact, Outcome, exact }
import ./score { Goal }
import ./tree { Tree }

pub fn lines(tree: Tree, goal: Goal, best: Outcome) -> List<Text> {
  fits = goal is :fit(_)
  tables = registers(tree, best) + [""] + rates(tree, best, fits) + [""]
  tables + closing_lines(tree, best, fits) + if fits { flagged_lines(tree, best) } else { [] }
}

fn registers(tree: Tree, best: Outcome) -> List<Text> {
  var clock = exact(tree.crystal)
  var rows: List<Text> = ["part register effect output (Hz) exactly", "crystal {hertz(clock)}"]
  for at, part in tree.stages {
    factor = best.setting.factors[at]
    multiplies = part.operation is :multiply
    clock = if multiplies { clock.times(factor, 1) } else { clock.times(1, factor) }
    sign = if multiplies { "x" } else { "/" }
    rows.push("{part.name} {factor - part.offset} {sign} {factor} {hertz(clock)}")
  }

  for at, part in tree.ports {
    (m, n) = (best.dividers[at].numerator, best.dividers[at].denominator)
    written = "M={m - part.offsets.numerator} N={n - part.offsets.denominator}"
    rows.push("{part.name} {written} x {m}/{n} {hertz(clock.times(m, n))}")
  }

  rows
}

fn rates(tree: Tree, best: Outcome, fits: Bool) -> List<Text> {
  last_headings = if fits { "used verdict" } else { "verdict" }
  var rows: List<Text> = ["port wanted rate exactly error (ppm) tolerance {last_headings}"]
  for at, part in tree.ports {
    divider = best.dividers[at]
    rate =
      best.setting.clock.times(divider.numerator, divider.denominator).times(1, part.oversample)
    sign = ["-", "", "+"][rate.compare(exact(part.rate)) + 1]
    wanted = decimal(Integer.from_int(part.rate), 1000).without_trailing_zeros()
    tolerance = decimal(Integer.from_int(part.tolerance), million).without_trailing_zeros()
    verdict = if best.flags[at] { "OUT OF TOLERANCE" } else { "ok" }
    start = "{part.name} {wanted} {hertz(rate)} {sign}{ppm(divider.error)} {tolerance}"
    used = percent(model.share(divider.error, part.tolerance))
    rows.push(if fits { "{start} {used} {verdict}" } else { "{start} {verdict}" })
  }

  rows
}

fn closing_lines(tree: Tree, best: Outcome, fits: Bool) -> List<Text> {
  settings = model.settings(tree, tree.stages.size)
  search = if best.worst.top.is_zero() {
    earlier = settings.count(setting => setting.factors < best.setting.factors)
    "Every rate is exact, so the search stopped after {(earlier + 1).with_noun("shared setting")}."
  } else if fits {
    all_pass = model.usable_outcomes(tree).count(other => not other.flags.has(true))
    "All ports pass together in {out_of(all_pass, tree)}."
  } else {
    "The worst error is {ppm(best.worst)} ppm, the smallest from {settings.size.with_noun("shared setting")}."
  }

  flagged = best.flags.count(is_flagged => is_flagged)
  verdict = match flagged {
    0 => "Every port is within its tolerance."
    1 => "1 port is outside its tolerance."
    else => "{flagged} ports are outside their tolerances."
  }

  [search, verdict]
}

fn flagged_lines(tree: Tree, best: Outcome) -> List<Text> {
  usable = model.usable_outcomes(tree)
  var found = List<Text>()
  for at, part in tree.ports {
    if not best.flags[at] { continue }
    passes = out_of(usable.count(other => not other.flags[at]), tree)
    smallest = ppm(model.smallest_error(usable, at))
    found.push("{part.name} passes in {passes}, and its smallest error is {smallest} ppm.")
  }

  found
}

fn out_of(count: Int, tree: Tree) -> Text {
  total = model.settings(tree, tree.stages.size).size
  "{count.with_commas()} of {total.with_noun("shared setting")}"
}

const million = 1_000_000

// The rounded column, and then the exact one.
fn hertz(millihertz: Exact) -> Text {
  "{decimal(nearest(millihertz), 1000)} {lowest_terms(millihertz.times(1, 1000))}"
}

fn ppm(error: Exact) -> Text {
  decimal(rounded_up(error.times(million * million, 1)), million)
}

fn percent(share: Exact?) -> Text {
  finite = share else return "inf"
  "{decimal(rounded_up(finite.times(100 * 100, 1)), 100)}%"
}

fn rounded_up(number: Exact) -> Integer {
  (whole, rest) = divide(number.top, number.bottom)
  if rest.is_zero() { whole } else { whole.add_int(1) }
}

// A tie goes to the even number.
fn nearest(number: Exact) -> Integer {
  (whole, rest) = divide(number.top, number.bottom)
  order = rest.mul_int(2).compare(number.bottom)
  if order > 0 or (order == 0 and whole.magnitude.is_odd()) { whole.add_int(1) } else { whole }
}

fn lowest_terms(number: Exact) -> Text {
  var common = copy number.top, rest = copy number.bottom
  while not rest.is_zero() { common = replace(edit rest, divide(common, rest).1) }
  "{divide(number.top, common).0}/{divide(number.bottom, common).0}".trim_suffix("/1")
}

// Writes `units / scale`, where `scale` is a power of ten.
fn decimal(units: Integer, scale: Int) -> Text {
  (whole, rest) = divide(units, Integer.from_int(scale))
  "{whole}.{rest.add_int(scale).decimal().trim_prefix("1")}"
}

fn divide(dividend: Integer, divisor: Integer) -> (Integer, Integer) {
  division = dividend.div_rem_floor(divisor) else panic("no denominator is zero")
  (division.quotient, division.remainder)
}
