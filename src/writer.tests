// Writes a tree's description, for tests to read back. It follows README.md, and picks at random
// among the ways that it allows to say the same thing.
import random
import ./frequency { Limits }
import ./serial { SerialPort }
import ./stage { Stage }
import ./tree { Tree }

pub fn describe(tree: Tree, seed: u64) -> Text {
  var writer = Writer { rng: random.new(seed) }
  writer.add_line(["crystal", writer.hertz(tree.crystal)], [])
  for part in tree.stages { writer.add_stage(part) }
  for part in tree.ports { writer.add_port(part) }
  writer.text
}

type Writer { rng: random.Rng, text: Text = "" }

fn Writer.add_stage(edit self, part: Stage) {
  var fields: List<Text> = ["bits={part.bits}", "output={@limits(part.limits)}"]
  if @spells_out(part.offset == 0) { fields.push("offset={part.offset}") }

  (first, last) = (part.factors.first, part.factors.last)
  is_whole_register =
    first == max(Int(part.offset), 1) and last + 1 == part.offset + 2.pow(part.bits)
  if @spells_out(is_whole_register) {
    fields.push(
      if @spells_out(first == last) { "factors={first}..{last}" } else { "factors={first}" }
    )
  }

  @add_line([part.operation.name, part.name], fields)
}

fn Writer.add_port(edit self, part: SerialPort) {
  widths = [part.largest.numerator, part.largest.denominator].map(most => most.to_radix(2).size)
  var fields: List<Text> = [
    "rate={@hertz(part.rate)}",
    "tolerance={@quantity(part.tolerance, [("ppm", 1_000_000), ("%", 10_000_000_000)])}",
    "bits={widths[0]}/{widths[1]}",
  ]
  offsets = "{part.offsets.numerator}/{part.offsets.denominator}"
  if @spells_out(offsets == "0/0") { fields.push("offset={offsets}") }
  if @spells_out(part.oversample == 1) { fields.push("oversample={part.oversample}") }
  if @spells_out(part.limits.low == 0 and part.limits.high == 50 * gigahertz) {
    fields.push("output={@limits(part.limits)}")
  }

  @add_line(["port", part.name], fields)
}

// What could go without saying is left out half of the time.
fn Writer.spells_out(edit self, is_implied: Bool) -> Bool { not is_implied or @rng.below(2) == 0 }

fn Writer.add_line(edit self, start: [Text], take fields: List<Text>) {
  @rng.shuffle(edit fields)
  @text.add(@one_of(["", "", "  ", @line_ending(), "# crystal 1{@line_ending()}"]))
  @text.add((start + fields).join(@one_of([" ", "   ", "\t"])))
  @text.add(@one_of(["", "", "", " ", "# offset=7 # é"]))
  @text.add(@line_ending())
}

fn Writer.line_ending(edit self) -> Text { @one_of(["\n", "\r\n", "\r"]) }

fn Writer.one_of(edit self, choices: [Str]) -> Text { choices[@rng.below(choices.size)] }

fn Writer.limits(edit self, limits: Limits) -> Text {
  low = @hertz(limits.low)
  if not @spells_out(limits.low == limits.high) { return low }

  high = @hertz(limits.high)
  needs_unit = limits.low > 0 and ["kHz", "MHz", "GHz"].any(unit => high.ends_with(unit))
  if needs_unit and not low.ends_with("Hz") { "{low}Hz..{high}" } else { "{low}..{high}" }
}

const gigahertz = 1_000_000_000_000

fn Writer.hertz(edit self, millihertz: Int) -> Text {
  @quantity(millihertz, [
    ("", 1000),
    ("Hz", 1000),
    ("kHz", 1_000_000),
    ("MHz", 1_000_000_000),
    ("GHz", gigahertz),
  ])
}

// Each unit comes with how many of `count` make one of it.
fn Writer.quantity(edit self, count: Int, units: [(Str, Int)]) -> Text {
  (suffix, scale) = units[@rng.below(units.size)]
  number = "{count / scale}.{(count % scale).zero_pad("{scale}".size - 1)}"
  match @rng.below(4) {
    0 => "0{number}000000000{suffix}"
    else => "{number.without_trailing_zeros()}{suffix}"
  }
}
