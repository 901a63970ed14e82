import ./samples
import ./writer

const sample = """
  # A comment, and then a blank line.

  crystal 25MHz
  multiply pll bits=8 factors=16..200 output=400MHz..1.6GHz  # the VCO
  divide post output=0..200MHz offset=1 bits=3
  port console rate=115200 oversample=16 tolerance=50ppm bits=8/16 output=1MHz..2MHz
  port teletype rate=45.45 tolerance=2% bits=1/32
  """

test "every field is read, and those left out have their defaults" {
  expect parse(sample) == Tree {
    crystal: 25_000_000_000,
    stages: [
      Stage {
        name: "pll",
        operation: :multiply,
        bits: 8,
        offset: 0,
        factors: Factors { first: 16, last: 200 },
        limits: Limits { low: 400_000_000_000, high: 1_600_000_000_000 },
      },
      Stage {
        name: "post",
        operation: :divide,
        bits: 3,
        offset: 1,
        factors: Factors { first: 1, last: 8 },
        limits: Limits { low: 0, high: 200_000_000_000 },
      },
    ],
    ports: [
      SerialPort {
        name: "console",
        rate: 115_200_000,
        oversample: 16,
        tolerance: 50_000_000,
        capacity: Capacity { numerator: 255, denominator: 65_535 },
        limits: Limits { low: 1_000_000_000, high: 2_000_000_000 },
      },
      SerialPort {
        name: "teletype",
        rate: 45_450,
        oversample: 1,
        tolerance: 20_000_000_000,
        capacity: Capacity { numerator: 1, denominator: u32.max_value() },
        limits: frequency.no_limits,
      },
    ],
  }
}

test "a tree is read back the same, however it's written" (seed: u64, style: u64) {
  whole_registers = samples.wide_tree(seed, spread: 1 << 33)
  drawn = each(samples.small_and_wide(seed) + [whole_registers])
  expect parse(writer.describe(drawn, style)) == drawn
}

test "a stage with no offset never has a factor of zero" {
  parsed = parse(sample.replace("factors=16..200", ""))
  expect parsed.stages[0].factors == Factors { first: 1, last: 255 }
}

// Spoils the sample, and returns the mistake's line, or 0 if it has none, and its message.
fn mistake_after(before: Str, after: Str) -> Text {
  _ = parse(sample.replace(before, after)) catch e { return "{e.line_number else 0}: {e.message}" }
  "accepted"
}

test mistake_after {
  "crystal 25MHz", ""            => "4: the crystal has to come first"
  "25MHz", "25 MHz"              => "3: a crystal has just a frequency, as in: crystal 25MHz"
  "# A comment,", "crystal 1 #"  => "3: there's already a crystal"
  "multiply", "times"            => "4: expected crystal, multiply, divide or port, but found times"
  "port teletype", "divide late" => "7: the stages have to come before the ports"
  "port ", "# "                  => "0: there are no ports"
  sample, ""                     => "0: there's no crystal"
  "pll ", ""                     => "4: expected a name after the first word"
  "teletype", "pll"              => "7: the name pll is already in use"
  "teletype", "crystal"          => "7: the name crystal is already in use"
  "teletype", "\u{200b}"         => "7: expected a name after the first word"
  "offset=1", "offset"           => "5: expected key=value, but found offset"
  "offset=1", "bits=3"           => "5: bits= is given twice"
  "offset=1", "ofset=1"          => "5: unknown key ofset, where the keys are bits, output, offset, factors"
  "tolerance=2%", ""             => "7: teletype needs tolerance="
  "bits=3", "bits=33"            => "5: bits=33: expected a width from 1 to 32"
  "bits=8/16", "bits=0/16"       => "6: bits=0: expected a width from 1 to 32"
  "offset=1", "offset=-1"        => "5: offset=-1: expected a whole number below 2^32"
  "16..200", "16..256"           => "4: factors=16..256: the register only allows 1..255"
  "16..200", "0..200"            => "4: factors=0..200: the register only allows 1..255"
  "16..200", "200..16"           => "4: factors=200..16: expected FIRST..LAST, as in 16..200"
  "rate=115200", "rate=4GHz"     => "6: rate times oversample is above 50GHz"
  "1.6GHz", "50GHz"              => "accepted"
}

test "a number that's out of range is refused, and named" {
  (before, after) = each(
    ("crystal 25MHz", "crystal 0"),
    ("crystal 25MHz", "crystal 50000000000.001"),
    ("output=0..200MHz", "output=0..0"),
    ("output=0..200MHz", "output=0..51GHz"),
    ("output=0..200MHz", "output=2..1"),
    ("rate=45.45", "rate=45.4545"),
    ("oversample=16", "oversample=0"),
    ("tolerance=2%", "tolerance=101%"),
    ("bits=1/32", "bits=32"),
  )
  expect mistake_after(before, after).contains(": {after}: expected ")
}

test "each bound is accepted, and one step past it is refused" {
  (before, bound, past) = each(
    ("crystal 25MHz", "crystal 50GHz", "crystal 50.000000000001GHz"),
    ("crystal 25MHz", "crystal 0.001", "crystal 0.0009"),
    ("0..200MHz", "0..50GHz", "0..50000000.000001kHz"),
    ("offset=1", "offset=4294967295", "offset=4294967296"),
    ("offset=1", "offset=5 factors=5..9", "offset=5 factors=4..9"),
    ("offset=1", "offset=5 factors=9..12", "offset=5 factors=9..13"),
    ("bits=8/16", "bits=32/16", "bits=33/16"),
    ("bits=8/16", "bits=8/32", "bits=8/33"),
    ("rate=115200", "rate=3125MHz", "rate=3125000000.001"),
    ("tolerance=2%", "tolerance=100%", "tolerance=1000000.000001ppm"),
    ("tolerance=2%", "tolerance=0.0000000001%", "tolerance=0.00000000009%"),
  )
  expect mistake_after(before, bound) == "accepted"
  expect mistake_after(before, past) != "accepted"
}

test "dividers too wide for exact arithmetic are refused" {
  wide = "offset=1 bits=32\ndivide more output=0..1GHz offset=1 bits="
  expect mistake_after("offset=1 bits=3", "{wide}16") == "accepted"
  expect mistake_after("offset=1 bits=3", "{wide}17").contains("more than 2^48")
}
