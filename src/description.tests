import random
import ./names { PortNames }
import ./samples
import ./writer

const sample = """
  # A comment, and then a blank line.

  crystal 25MHz
  multiply pll bits=8 factors=16..200 output=400MHz..1.6GHz  # the VCO
  divide post output=0..200MHz offset=1 bits=3
  port console rate=115200 oversample=16 tolerance=50ppm bits=8/16 offset=0/1 output=1MHz..2MHz
  port teletype rate=45.45 tolerance=2% bits=1/32
  """

test "every field is read, and those left out have their defaults" {
  expect parse(sample) == Tree {
    crystal: 25_000_000_000,
    stages: [
      Stage {
        name: "pll",
        operation: :multiply,
        bits: 8,
        offset: 0,
        factors: Factors { first: 16, last: 200 },
        limits: Limits { low: 400_000_000_000, high: 1_600_000_000_000 },
      },
      Stage {
        name: "post",
        operation: :divide,
        bits: 3,
        offset: 1,
        factors: Factors { first: 1, last: 8 },
        limits: Limits { low: 0, high: 200_000_000_000 },
      },
    ],
    ports: [
      SerialPort {
        name: "console",
        rate: 115_200_000,
        oversample: 16,
        tolerance: 50_000_000,
        largest: Registers { numerator: 255, denominator: 65_535 },
        offsets: Offsets { numerator: 0, denominator: 1 },
        limits: Limits { low: 1_000_000_000, high: 2_000_000_000 },
      },
      SerialPort {
        name: "teletype",
        rate: 45_450,
        oversample: 1,
        tolerance: 20_000_000_000,
        largest: Registers { numerator: 1, denominator: u32.max_value() },
        offsets: Offsets { numerator: 0, denominator: 0 },
        limits: frequency.no_limits,
      },
    ],
  }
}

test "a tree is read back the same, however it's written" (seed: u64, style: u64) {
  whole_registers = samples.wide_tree(seed, spread: 1 << 33)
  drawn = each(samples.small_and_wide(seed) + [whole_registers])
  expect parse(writer.describe(drawn, style)) == drawn
}

test "a stage with no offset never has a factor of zero" {
  parsed = parse(sample.replace("factors=16..200", ""))
  expect parsed.stages[0].factors == Factors { first: 1, last: 255 }
}

// Spoils the sample, and returns the mistake's line, or 0 if it has none, and its message.
fn mistake_after(before: Str, after: Str) -> Text {
  _ = parse(sample.replace(before, after)) catch e { return "{e.line_number else 0}: {e.message}" }
  "accepted"
}

test mistake_after {
  "crystal 25MHz", ""            => "4: the crystal has to come first"
  "25MHz", "25 MHz"              => "3: a crystal has just a frequency, as in: crystal 25MHz"
  "# A comment,", "crystal 1 #"  => "3: there's already a crystal"
  "multiply", "times"            => "4: expected crystal, multiply, divide or port, but found times"
  "port teletype", "divide late" => "7: the stages have to come before the ports"
  "port ", "# "                  => "0: there are no ports"
  sample, ""                     => "0: there's no crystal"
  "pll ", ""                     => "4: expected a name after the first word"
  "teletype", "pll"              => "7: the name pll is already in use"
  "teletype", "crystal"          => "7: the name crystal is already in use"
  "teletype", "\u{200b}"         => "7: expected a name after the first word"
  "offset=1", "offset"           => "5: expected key=value, but found offset"
  "offset=1", "bits=3"           => "5: bits= is given twice"
  "offset=1", "ofset=1"          => "5: unknown key ofset, where the keys are bits, output, offset, factors"
  "tolerance=2%", ""             => "7: teletype needs tolerance="
  "bits=3", "bits=33"            => "5: bits=33: expected a width from 1 to 32"
  "bits=8/16", "bits=0/16"       => "6: bits=0: expected a width from 1 to 32"
  "offset=1", "offset=-1"        => "5: offset=-1: expected a whole number below 2^32"
  "offset=1", "offset=0/1"       => "5: offset=0/1: expected a whole number below 2^32"
  "offset=0/1", "ofset=0/1"      => "6: unknown key ofset, where the keys are rate, tolerance, bits, oversample, output, offset"
  "16..200", "16..256"           => "4: factors=16..256: the register only allows 1..255"
  "16..200", "0..200"            => "4: factors=0..200: the register only allows 1..255"
  "16..200", "200..16"           => "4: factors=200..16: expected FIRST..LAST, as in 16..200"
  "rate=115200", "rate=4GHz"     => "6: rate times oversample is above 50GHz"
  "1.6GHz", "50GHz"              => "accepted"
}

test "a number that's out of range is refused, and named" {
  (before, after) = each(
    ("crystal 25MHz", "crystal 0"),
    ("crystal 25MHz", "crystal 50000000000.001"),
    ("output=0..200MHz", "output=0..0"),
    ("output=0..200MHz", "output=0..51GHz"),
    ("output=0..200MHz", "output=2..1"),
    ("rate=45.45", "rate=45.4545"),
    ("oversample=16", "oversample=0"),
    ("tolerance=2%", "tolerance=101%"),
    ("bits=1/32", "bits=32"),
  )
  expect mistake_after(before, after).contains(": {after}: expected ")
}

test "each bound is accepted, and one step past it is refused" {
  (before, bound, past) = each(
    ("crystal 25MHz", "crystal 50GHz", "crystal 50.000000000001GHz"),
    ("crystal 25MHz", "crystal 0.001", "crystal 0.0009"),
    ("0..200MHz", "0..50GHz", "0..50000000.000001kHz"),
    ("offset=1", "offset=4294967295", "offset=4294967296"),
    ("offset=1", "offset=5 factors=5..9", "offset=5 factors=4..9"),
    ("offset=1", "offset=5 factors=9..12", "offset=5 factors=9..13"),
    ("bits=8/16", "bits=32/16", "bits=33/16"),
    ("bits=8/16", "bits=8/32", "bits=8/33"),
    ("rate=115200", "rate=3125MHz", "rate=3125000000.001"),
    ("tolerance=2%", "tolerance=100%", "tolerance=1000000.000001ppm"),
    ("tolerance=2%", "tolerance=0.0000000001%", "tolerance=0.00000000009%"),
  )
  expect mistake_after(before, bound) == "accepted"
  expect mistake_after(before, past) != "accepted"
}

pub const offsets_advice = "expected the numerator's and the denominator's, each 0 or 1, as in 0/1"

test "a port's offsets are two, and each is 0 or 1" {
  text = each("", "0", "1", "/", "1/", "/1", "0/2", "2/0", "1/1/1", "-1/0", "0/+1", "1.0/1", "0..1")
  expect mistake_after("offset=0/1", "offset={text}") == "6: offset={text}: {offsets_advice}"
}

test "wherever spaces split a port's offset, it's the offset that's blamed" (seed: u64) {
  var rng = random.new(seed)
  for _ in 0..20 {
    whole = "{rng.below(2).zero_pad(rng.between(1, 2))}/{rng.below(2)}"
    at = rng.below(whole.size)
    split = "{whole[..at]}{[" ", "  ", "\t"][rng.below(3)]}{whole[at..]}"
    var fields: List<Text> = ["rate=50", "tolerance=1%", "bits=1/8", "offset={split}"]
    rng.shuffle(edit fields)
    expect mistake_after("rate=45.45 tolerance=2% bits=1/32", fields.join(" "))
      == "7: offset={whole[..at]}: {offsets_advice}"
  }
}

test "any other stray word is blamed itself" {
  (before, after) = each(
    ("offset=0/1", "offset=0/1 1"),
    ("offset=0/1", "offset=00/01 1"),
    ("offset=0/1", "1 offset=0"),
    ("offset=0/1", "offset=0 x=0 1"),
    ("bits=8/16", "bits=8/ 1"),
    ("console", "console 1"),
    ("offset=1", "offset= 1"),
  )
  expect mistake_after(before, after).ends_with(": expected key=value, but found 1")
}

test "a port's offsets may have leading zeros, as its widths may" {
  expect parse(sample.replace("8/16 offset=0/1", "08/016 offset=00/01")) == parse(sample)
}

test "dividers too wide for exact arithmetic are refused" {
  wide = "offset=1 bits=32\ndivide more output=0..1GHz offset=1 bits="
  expect mistake_after("offset=1 bits=3", "{wide}16") == "accepted"
  expect mistake_after("offset=1 bits=3", "{wide}17").contains("more than 2^48")
}

// Each suffix comes with how many millihertz make a thousandth of it.
const suffixes = [("", 1), ("Hz", 1), ("kHz", 1000), ("MHz", 1_000_000), ("GHz", 1_000_000_000)]

// Draws a number in thousandths, often zero, and a way to write it.
fn draw_number(edit rng: random.Rng) -> (Int, Text) {
  thousandths = rng.below(51) * 10.pow(rng.below(4)) * min(rng.below(4), 1)
  text = "{thousandths / 1000}.{(thousandths % 1000).zero_pad(3)}"
  (thousandths, if rng.below(2) == 0 { "0{text}0" } else { text.without_trailing_zeros() })
}

// The limits that a stage or a port gets from this range, or none if it's refused.
fn limits_read(range: Str, is_stage: Bool) -> Limits? {
  before = if is_stage { "0..200MHz" } else { "1MHz..2MHz" }
  parsed = parse(sample.replace(before, range)) catch _ { return none }
  if is_stage { parsed.stages[1].limits } else { parsed.ports[0].limits }
}

test "a limit is never looser than it would be with its one unit on both ends" (seed: u64) {
  var rng = random.new(seed)
  (suffix, scale) = each(suffixes)
  for _ in 0..20 {
    ((low, low_text), (high, high_text)) = (draw_number(edit rng), draw_number(edit rng))
    for range in ["{low_text}..{high_text}{suffix}", "{low_text}{suffix}..{high_text}"] {
      if limits_read(range, rng.below(2) == 0) is some(limits) {
        expect limits.low >= low * scale and limits.high <= high * scale
      }
    }
  }
}

test "each end is read in its own unit, unless the low end could be in two" (seed: u64) {
  var rng = random.new(seed)
  for (low_suffix, low_scale) in suffixes {
    for (high_suffix, high_scale) in suffixes {
      ((low, low_text), (high, high_text)) = (draw_number(edit rng), draw_number(edit rng))
      range = "{low_text}{low_suffix}..{high_text}{high_suffix}"
      written = (low * low_scale, high * high_scale)
      is_unclear = low_suffix == "" and low * high_scale != written.0
      is_valid = not is_unclear and written.0 <= written.1 and high > 0
      expect limits_read(range, rng.below(2) == 0).map(limits => (limits.low, limits.high))
        == if is_valid { some(written) } else { none }
      expect mistake_after("0..200MHz", range).contains("needs its own unit") == is_unclear
    }
  }
}

// The low end may only be too fine, or above the high end, because it was taken to be in hertz.
test "a missing unit is reported before a number that's out of range" {
  range = each("0.0004..1.6GHz", "4000..3kHz", "99999999999999999999..1MHz", "1..51GHz")
  expect mistake_after("0..200MHz", range)
    == "5: output={range}: the low end needs its own unit, as in 1MHz..25MHz"
}

test "a range with an end that isn't a frequency isn't blamed on a missing unit" {
  range = each("..1MHz", "x..1MHz", "-5..1MHz", "4mhz..8MHz", "4..8mHz", "4..MHz", "1..2..3MHz")
  expect mistake_after("0..200MHz", range)
    == "5: output={range}: expected LOW..HIGH, up to 50GHz, as in 1MHz..25MHz"
}

// Ends each line with one of `endings`, except perhaps the last. It may add a byte order mark.
fn join_lines(edit rng: random.Rng, lines: [Str], endings: [Str]) -> Text {
  var text = ""
  if rng.below(4) == 0 { text.add("\u{feff}") }
  for at, line in lines {
    text.add(line)
    if at == lines.size - 1 and rng.below(2) == 0 { break }

    // An empty line's LF would make one ending with the CR before it.
    ending = endings[rng.below(endings.size)]
    text.add(if ending == "\n" and text.ends_with("\r") { "\r\n" } else { ending })
  }

  text
}

test "the tree and a mistake's line number are the same however the lines end" (seed: u64) {
  var rng = random.new(seed)
  endings = each<List<Str>>(["\n"], ["\r\n"], ["\r"], ["\n", "\r\n", "\r"])
  fillers = ["", "", " ", "#", "# crystal 1"]
  var lines = sample.lines()
  for _ in 0..rng.below(12) {
    lines.insert(rng.below(lines.size + 1), fillers[rng.below(fillers.size)])
  }

  expect parse(join_lines(edit rng, lines, endings)) == parse(sample)

  at = rng.below(lines.size + 1)
  lines.insert(at, "wire")
  _ = parse(join_lines(edit rng, lines, endings)) catch mistake {
    expect mistake.line_number == at + 1 and mistake.message.ends_with("found wire")
    return
  }

  panic("the line was lost")
}

test "no other character ends a comment, or counts as a line" {
  other = each("\u{0}", "\u{1c}", "\u{1e}")
  expect mistake_after("# the VCO", "# the{other}VCO\nwire")
    == "5: expected crystal, multiply, divide or port, but found wire"
}

// Besides LF and CR, Unicode's rules for breaking lines always break at these.
const other_breaks = [
  ("\u{b}", "U+000B"),
  ("\u{c}", "U+000C"),
  ("\u{85}", "U+0085"),
  ("\u{2028}", "U+2028"),
  ("\u{2029}", "U+2029"),
]

test "outside a comment, those breaks end no line" {
  other = each(other_breaks).0
  expect mistake_after("post ", "post{other} ") == "accepted"
  expect mistake_after("post ", "post{other} bits=1 output=1\nwire ")
    == "6: expected crystal, multiply, divide or port, but found wire"
}

test "a mistake before a comment comes before one in it" {
  expect mistake_after("# the VCO", "wire # the\u{2028}VCO")
    == "4: expected key=value, but found wire"
}

test "a description that's accepted has all the parts that an editor shows" (seed: u64) {
  var rng = random.new(seed)
  separators = ["\n", "\r", "\r\n"] + other_breaks.map(other => other.0)
  for _ in 0..20 {
    var text = "crystal 1MHz\n"
    for at, start in ["divide", "port", "port"] {
      fields = if at == 0 { "bits=2 output=0..1MHz" } else { "rate=50 bits=1/16 tolerance=1%" }
      comment = ["", "#", " # é # x"][rng.below(3)]
      text.add("{start} p{at} {fields}{comment}{separators[rng.below(separators.size)]}")
    }

    parsed = parse(text) catch _ { continue }
    expect parsed.stages.size == 1 and parsed.ports.size == 2
  }
}

test "a comment is refused for the first of those breaks, and for nothing else" (seed: u64) {
  var rng = random.new(seed)
  harmless = ["a", " ", "\t", "#", "\u{0}", "\u{1c}", "\u{1e}", "\u{84}", "\u{a0}", "Å", "\u{2027}"]
  for _ in 0..20 {
    var comment = "", first: Str? = none
    for _ in 0..rng.below(8) {
      if rng.below(4) == 0 {
        (character, code) = other_breaks[rng.below(other_breaks.size)]
        comment.add(character)
        first = first else code
      } else {
        comment.add(harmless[rng.below(harmless.size)])
      }
    }

    (before, line) = [(" A comment, and then a blank line.", 1), (" the VCO", 4)][rng.below(2)]
    expect mistake_after(before, comment)
      == if first is some(code) {
        "{line}: the comment holds {code}, which looks like a line ending but isn't one"
      } else {
        "accepted"
      }
  }
}

test "a CR isn't a space between a line's fields" {
  expect mistake_after(" bits=1/32", "\rbits=1/32") == "7: teletype needs bits="
}

// Characters that leave no ink, or are all printed as U+FFFD, from each kind that README.md lists.
const invisible = [
  "\u{1}",
  "\u{7f}",
  "\u{a0}",
  "\u{ad}",
  "\u{34f}",
  "\u{115f}",
  "\u{2003}",
  "\u{200b}",
  "\u{202e}",
  "\u{2028}",
  "\u{2800}",
  "\u{3000}",
  "\u{3164}",
  "\u{e000}",
  "\u{fe0f}",
  "\u{fffd}",
  "\u{ffff}",
  "\u{e0041}",
]

// Scatters invisible characters around those of a name.
fn disguise(edit rng: random.Rng, name: Str) -> Text {
  var pieces = name.char_list().map(c => "{c}")
  for _ in 0..=rng.below(3) {
    pieces.insert(rng.below(pieces.size + 1), invisible[rng.below(invisible.size)])
  }

  pieces.join("")
}

test "only what can be seen of a name makes it one, or tells it from another" (seed: u64) {
  var rng = random.new(seed)
  for _ in 0..20 {
    expect mistake_after("teletype", disguise(edit rng, ""))
      == "7: expected a name after the first word"
    twin = disguise(edit rng, ["crystal", "pll", "console"][rng.below(3)])
    expect mistake_after("teletype", twin) == "7: the name {twin} is already in use"

    // A braille cell with a dot can be seen.
    name = ["teletype", "\u{2801}", "console\u{28ff}"][rng.below(3)]
    names = PortNames.of(parse(sample.replace("teletype", disguise(edit rng, name))))
    expect names.find(name) == 1 and names.find(disguise(edit rng, name)) == 1
  }
}
