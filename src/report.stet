// Lays a plan out as two tables: what to write to the registers, and the rates that come of it.
import big { Integer }
import unicode
import ./fraction { Fraction }
import ./plan { Plan, PortPlan, is_right }
import ./planner { Solution }
import ./score { Goal }
import ./serial { SerialPort }
import ./tree { Tree }

const hertz_places = 3

// A tolerance has no more places than this, and an error is rounded up to it. So a printed error is
// above the printed tolerance exactly when the port is flagged, and is 0 only if the rate is exact.
const ppm_places = 6

const percent_places = 2

pub fn text(tree: Tree, goal: Goal, solution: Solution) -> Text {
  // The report says that the plan is the best, so no other may be printed.
  proved require is_right(tree, solution.plan) and planner.is_best(tree, goal, solution.plan)
  proved require planner.has_right_tally(tree, goal, solution)

  registers = registers_table(tree, solution.plan)
  rates = rates_table(tree, solution.plan, rate_columns(goal))
  "{registers}\n{rates}\n{summary(solution)}{flagged_lines(tree, solution)}"
}

table RegisterColumn | heading: Str  | alignment: unicode.Align {
  name               | "part"        | :left
  register           | "register"    | :left
  effect             | "effect"      | :left
  output             | "output (Hz)" | :right
  exact_output       | "exactly"     | :left
}

data RegisterRow { name: Str, register: Text = "", effect: Text = "", output: Hertz }

fn RegisterRow.cells(self) -> List<Text> {
  RegisterColumn.all.map(column => match column {
    :name => @name
    :register => @register
    :effect => @effect
    :output => @output.rounded()
    :exact_output => @output.exact()
  })
}

fn registers_table(tree: Tree, plan: Plan) -> Text {
  require plan.stages.size == tree.stages.size, plan.ports.size == tree.ports.size

  var rows: List<List<Text>> = [RegisterColumn.all.map(column => column.heading)]
  rows.push(RegisterRow { name: "crystal", output: hertz(tree.crystal, 1) }.cells())
  for at, part in plan.stages {
    stage = tree.stages[at]
    effect = match stage.operation {
      :multiply => "x {part.factor}"
      :divide => "/ {part.factor}"
    }

    output = hertz(part.output.numerator, part.output.divisor)
    rows.push(RegisterRow { name: stage.name, register: "{part.register}", effect, output }.cells())
  }

  for at, part in plan.ports {
    register = "M={part.registers.numerator} N={part.registers.denominator}"
    effect = "x {part.ratio.numerator}/{part.ratio.denominator}"
    output = hertz(part.output.numerator, part.output.denominator)
    rows.push(RegisterRow { name: tree.ports[at].name, register, effect, output }.cells())
  }

  unicode.format_table(rows, RegisterColumn.all.map(column => column.alignment))
}

table RateColumn | heading: Str  | alignment: unicode.Align {
  name           | "port"        | :left
  wanted         | "wanted"      | :right
  rate           | "rate"        | :right
  exact_rate     | "exactly"     | :left
  error          | "error (ppm)" | :right
  tolerance      | "tolerance"   | :right
  used           | "used"        | :right
  verdict        | "verdict"     | :left
}

fn rate_columns(goal: Goal) -> List<RateColumn> {
  RateColumn.all.filter(column => column is not :used or goal is :fit(_))
}

fn rate_row(serial: SerialPort, part: PortPlan, columns: [RateColumn]) -> List<Text> {
  output = hertz(part.output.numerator, part.output.denominator)
  rate = Hertz { ..output, denominator: output.denominator.mul_int(serial.oversample) }
  sign = if part.error.numerator == 0 { "" } else if part.is_slow { "-" } else { "+" }
  columns.map(column => match column {
    :name => serial.name
    :wanted => decimal(Integer.from_int(serial.rate), hertz_places).without_trailing_zeros()
    :rate => rate.rounded()
    :exact_rate => rate.exact()
    :error => "{sign}{ppm(part.error)}"
    :tolerance => decimal(Integer.from_int(serial.tolerance), ppm_places).without_trailing_zeros()
    :used => used(serial, part.error)
    :verdict => if part.is_flagged { "OUT OF TOLERANCE" } else { "ok" }
  })
}

fn rates_table(tree: Tree, plan: Plan, columns: [RateColumn]) -> Text {
  require plan.ports.size == tree.ports.size

  var rows: List<List<Text>> = [columns.map(column => column.heading)]
  for at, part in plan.ports { rows.push(rate_row(tree.ports[at], part, columns)) }
  unicode.format_table(rows, columns.map(column => column.alignment))
}

fn summary(solution: Solution) -> Text {
  plan = solution.plan
  worst = plan.worst_error()
  settings = shared_settings(solution.examined)
  search = if worst.numerator == 0 {
    "Every rate is exact, so the search stopped after {settings}."
  } else if solution.tally is some(total) {
    "All ports pass together in {total.all_pass.with_commas()} of {settings}."
  } else {
    "The worst error is {ppm(worst)} ppm, the smallest from {settings}."
  }

  verdict = match plan.flagged_count() {
    0 => "Every port is within its tolerance."
    1 => "1 port is outside its tolerance."
    else => "{plan.flagged_count()} ports are outside their tolerances."
  }

  "{search}\n{verdict}\n"
}

// Says of each flagged port whether it's hopeless, or only loses to the others.
fn flagged_lines(tree: Tree, solution: Solution) -> Text {
  require solution.plan.ports.size == tree.ports.size
  require if solution.tally is some(total) { total.ports.size == tree.ports.size }

  total = solution.tally else return ""
  settings = shared_settings(solution.examined)
  var rows = List<List<Text>>()
  for at, part in solution.plan.ports {
    if not part.is_flagged { continue }
    passes = "passes in {total.ports[at].passes.with_commas()} of {settings}"
    smallest = "its smallest error is {ppm(total.ports[at].smallest_error)} ppm"
    rows.push(["{tree.ports[at].name} {passes}, and {smallest}."])
  }

  // A table of one column prints each name as the others do, with no control characters.
  unicode.format_table(rows, [:left])
}

fn shared_settings(count: Size) -> Text { count.with_noun("shared setting", "shared settings") }

data Hertz { numerator: Integer, denominator: Integer }

// Converts from `numerator / denominator` millihertz.
fn hertz(numerator: i128, denominator: i128) -> Hertz {
  Hertz {
    numerator: Integer.from_i128(numerator),
    denominator: Integer.from_i128(denominator).mul_int(1000),
  }
}

fn Hertz.rounded(self) -> Text { decimal(@nearest_millihertz(), hertz_places) }

fn Hertz.nearest_millihertz(self) -> Integer {
  // It's off by at most half a millihertz.
  spec top = @numerator.value() * 1000
  spec bottom = @denominator.value()
  claim if bottom > 0 { -bottom <= 2 * (result.value() * bottom - top) <= bottom }

  divide(@numerator.mul_int(1000), @denominator, :half_even)
}

// Writes a whole number, or a fraction in lowest terms.
fn Hertz.exact(self) -> Text {
  common = @numerator.magnitude.gcd(@denominator.magnitude).to_integer()
  numerator = divide(@numerator, common, :down)
  if common == @denominator {
    "{numerator}"
  } else {
    "{numerator}/{divide(@denominator, common, :down)}"
  }
}

fn ppm(error: Fraction) -> Text { decimal(parts_per_trillion(error), ppm_places) }

fn parts_per_trillion(error: Fraction) -> Integer {
  spec exact = error.numerator * 1_000_000_000_000
  claim (result.value() - 1) * error.denominator < exact <= result.value() * error.denominator

  // Rounding never makes a flagged port look within its tolerance, or any other look outside it.
  claim every part: SerialPort { part.is_flagged(error) == (result.value() > part.tolerance) }
  claim (result.value() == 0) == (error.numerator == 0)

  scaled = Integer.from_i128(error.numerator).mul_int(serial.parts_per_whole)
  divide(scaled, Integer.from_i128(error.denominator), :up)
}

fn used(part: SerialPort, error: Fraction) -> Text {
  hundredths = hundredths_of_percent(part, error) else return "inf"
  "{decimal(hundredths, percent_places)}%"
}

// Returns the error's share of the port's tolerance, rounded up. It's none if that's infinite.
fn hundredths_of_percent(part: SerialPort, error: Fraction) -> Integer? {
  spec top = error.numerator * 1_000_000_000_000 * 10_000
  spec bottom = error.denominator * part.tolerance
  claim (result is none) == (top > 0 and bottom == 0)
  claim if result is some(share) {
    if top == 0 {
      share.value() == 0
    } else {
      (share.value() - 1) * bottom < top <= share.value() * bottom
    }
  }

  // It reads above 100.00%, or inf, exactly when the port is flagged.
  claim part.is_flagged(error) == if result is some(share) { share.value() > 10_000 } else { true }

  if error.numerator == 0 { return Integer.from_int(0) }
  if part.tolerance == 0 { return none }
  scaled = Integer.from_i128(error.numerator).mul_int(serial.parts_per_whole * 10_000)
  divide(scaled, Integer.from_i128(error.denominator).mul_int(part.tolerance), :up)
}

// Writes `units / 10^places`, where `units` isn't negative.
fn decimal(units: Integer, places: Size) -> Text {
  digits = units.decimal().pad_start(places + 1, '0')
  "{digits[..digits.size - places]}.{digits[digits.size - places..]}"
}

fn divide(dividend: Integer, divisor: Integer, rounding: Round) -> Integer {
  dividend.div_rounded(divisor, rounding) else panic("a denominator is never zero")
}
