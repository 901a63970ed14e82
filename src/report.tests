import ./description
import ./model { Exact, exact }
import ./samples
import ./stage { Factor }

// Returns the first port's row of rates, for a tree with no stages.
fn row_for(source: Str, goal: Goal = :smallest_error) -> Text {
  sample = description.parse(source)
  found = Plan.of(sample, []) else panic("the tree has a plan")
  rate_row(sample.ports[0], found.ports[0], rate_columns(goal)).join(" ")
}

test "an error that's a hair over its tolerance doesn't round to look within it" {
  expect row_for("crystal 10001MHz\nport a rate=10GHz tolerance=100ppm bits=1/1")
    == "a 10000000000 10001000000.000 10001000000 +100.000000 100 ok"
  expect row_for("crystal 10001000000.001\nport a rate=10GHz tolerance=100ppm bits=1/1")
    == "a 10000000000 10001000000.001 10001000000001/1000 +100.000001 100 OUT OF TOLERANCE"
}

test "a port that's a hair over its tolerance has used more than 100.00%" {
  (crystal, tolerance, ending) = each(
    ("10001MHz", "100ppm", " 100.00% ok"),
    ("10001000000.001", "100ppm", " 100.01% OUT OF TOLERANCE"),
    ("10GHz", "0ppm", " 0.00% ok"),
    ("10000000000.001", "0ppm", " inf OUT OF TOLERANCE"),
    ("10000000000.001", "100%", " 0.01% ok"),
    ("50GHz", "0.000001ppm", " 400000000000000.00% OUT OF TOLERANCE"),
  )
  source = "crystal {crystal}\nport a rate=10GHz tolerance={tolerance} bits=1/1"
  expect row_for(source, :fit(Set())).ends_with(ending)
}

test "a slow rate has a minus sign, and an exact one has none" {
  expect row_for("crystal 100\nport a rate=33.5 tolerance=0.5% bits=2/2")
    == "a 33.5 33.333 100/3 -4975.124379 5000 ok"
  expect row_for("crystal 100\nport a rate=0.5 oversample=100 tolerance=0% bits=2/2")
    == "a 0.5 0.500 1/2 0.000000 0 ok"
}

test "a rate that's halfway between two decimals is rounded to the even one" {
  expect row_for("crystal 0.003\nport a rate=0.001 oversample=2 tolerance=50% bits=1/1")
    == "a 0.001 0.002 3/2000 +500000.000000 500000 ok"
  expect row_for("crystal 0.005\nport a rate=0.002 oversample=2 tolerance=50% bits=1/1")
    == "a 0.002 0.002 1/400 +250000.000000 500000 ok"
}

// Reads "12", "100/3" or "4.25".
fn number(text: Str) -> Exact {
  (top, bottom) = text.cut('/')
  places = (top.cut('.').1 else "").size
  Exact {
    top: integer(top.replace(".", "")),
    bottom: integer(bottom else "1").mul_int(10.pow(places)),
  }
}

fn integer(text: Str) -> Integer { Integer.parse_decimal(text) else panic("it's a number") }

test "the printed rates and errors follow from the printed registers" (seed: u64) {
  sample = samples.small_tree(seed)
  best = model.best_outcome(sample) else return
  found =
    Plan.of(sample, best.setting.factors.map(factor => Factor(factor))) else panic("it's allowed")
  rows = text(sample, :smallest_error, Solution { plan: found, examined: 1 })
    .lines()
    .map(line => line.words().map(word => "{word}"))

  var clock = exact(sample.crystal, 1000)
  for at, part in sample.stages {
    row = rows[2 + at]
    factor = (row[1].to_int() else panic("it's a register")) + part.offset
    clock = if part.operation is :multiply {
      clock.times(factor, 1)
    } else {
      clock.times(1, factor)
    }

    expect row[0] == part.name and number(row[5]).compare(clock) == 0
  }

  for at, part in sample.ports {
    registers = rows[2 + sample.stages.size + at]
    upper = registers[1].trim_prefix("M=").to_int() else panic("it's a register")
    lower = registers[2].trim_prefix("N=").to_int() else panic("it's a register")
    expect 0 <= upper <= part.largest.numerator and 0 <= lower <= part.largest.denominator

    (m, n) = (upper + part.offsets.numerator, lower + part.offsets.denominator)
    expect registers[4] == "{m}/{n}"
    output = clock.times(m, n)
    expect registers[0] == part.name and number(registers[6]).compare(output) == 0

    row = rows[4 + sample.stages.size + sample.ports.size + at]
    rate = output.times(1, part.oversample)
    expect row[0] == part.name and number(row[3]).compare(rate) == 0
    expect row[4].starts_with("-") == (rate.compare(exact(part.rate, 1000)) < 0)

    // The error is rounded up, by less than its last digit.
    error = best.dividers[at].error.times(1_000_000, 1)
    printed = number(row[4].trim_prefix("-").trim_prefix("+"))
    expect printed.compare(error) >= 0
    expect Exact { ..printed, top: printed.top.sub_int(1) }.compare(error) < 0
    expect (row[6] != "ok") == best.flags[at]
  }
}
