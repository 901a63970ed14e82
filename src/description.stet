// Reads the text that describes a tree. README.md gives its format.
must only panic explicitly

import ./frequency { Limits, Millihertz }
import ./names { NameSet }
import ./quantity
import ./serial { Offset, Offsets, Oversample, Registers, SerialPort, Tolerance }
import ./stage { Bits, Factors, Operation, Stage }
import ./tree { Tree }

// It has no line number if something is missing from the whole description.
pub data Mistake { line_number: Int?, message: Text }

pub fn parse(text: Str) -> Tree {
  // A CR by itself ends a line too, but `lines` only knows LF and CR LF.
  lf_text = text.replace("\r\n", "\n").replace("\r", "\n")
  var draft = Draft {}
  for index, line in lf_text.lines() {
    draft.add_line(line) catch problem {
      fail Mistake { line_number: index + 1, message: problem.message }
    }
  }

  crystal = draft.crystal else fail Mistake { line_number: none, message: "there's no crystal" }
  if draft.ports.is_empty() {
    fail Mistake { line_number: none, message: "there are no ports" }
  }

  if not tree.dividers_fit(draft.stages) {
    message =
      "the dividers' largest factors multiply to more than 2^48, so narrow one with factors="
    fail Mistake { line_number: none, message }
  }

  Tree { crystal, stages: draft.stages, ports: draft.ports }
}

// What's wrong with the line that's being read.
data Problem { message: Text }

fn problem(message: Str) -> Problem { Problem { message } }

type Draft {
  crystal: Millihertz? = none,
  stages: List<Stage> = [],
  ports: List<SerialPort> = [],
  taken_names: NameSet = NameSet(),
}

fn Draft.add_line(edit self, line: Str) {
  (content, comment) = line.cut('#')
  @add(content.words().list())
  if comment is some(text) { check_comment(text) }
}

// Some editors break a line at these characters, and would show the rest of the comment as a part.
fn check_comment(comment: Str) {
  for c in comment.chars {
    if c is '\u{b}' | '\u{c}' | '\u{85}' | '\u{2028}' | '\u{2029}' {
      code = "U+{Int(c).hex(4).upper_ascii()}"
      fail problem("the comment holds {code}, which looks like a line ending but isn't one")
    }
  }
}

fn Draft.add(edit self, words: [Str]) {
  kind = words.first() else return
  if kind == "crystal" {
    if @crystal is not none { fail problem("there's already a crystal") }
    [_, value] = words else fail problem("a crystal has just a frequency, as in: crystal 25MHz")
    @crystal = read_frequency("crystal {value}", value)
    _ = @taken_names.add("crystal")
  } else if Operation.from_name(kind) is some(operation) {
    @check_has_crystal()
    name = @claim_name(words)
    fields = split_fields(name, words[2..], (_, word) => stray_word(word))
    if not @ports.is_empty() { fail problem("the stages have to come before the ports") }
    @stages.push(read_stage(operation, fields))
  } else if kind == "port" {
    @check_has_crystal()
    name = @claim_name(words)
    fields = split_fields(name, words[2..], stray_word_in_port)
    @ports.push(read_port(fields))
  } else {
    fail problem("expected crystal, multiply, divide or port, but found {kind}")
  }
}

fn Draft.check_has_crystal(self) {
  if @crystal is none { fail problem("the crystal has to come first") }
}

// A stage's or a port's name is its second word, and no other part may have it.
fn Draft.claim_name(edit self, words: [Str]) -> Text {
  claim if succeeds { words.size >= 2 }

  if words.size < 2 or words[1].contains("=") or not names.can_be_seen(words[1]) {
    fail problem("expected a name after the first word")
  }

  name = words[1]
  if not @taken_names.add(name) { fail problem("the name {name} is already in use") }
  name
}

// A part's name, and its key=value words.
type Fields { name: Text, values: Map<Text, Text> }

// If a word has no `=`, `blame` is given the word before it and that word, and says what's wrong.
fn split_fields(take name: Text, words: [Str], blame: fn(Str, Str) -> Problem) -> Fields {
  var values = Map<Text, Text>(), previous: Str = ""
  for word in words {
    (key, some(value)) = word.cut('=') else fail blame(previous, word)
    if values.has(key) { fail problem("{key}= is given twice") }
    values[key] = value
    previous = word
  }

  Fields { name, values }
}

fn stray_word(word: Str) -> Problem { problem("expected key=value, but found {word}") }

// The word may be the rest of the port's offset, as in `offset=0 /1`, and then that's what's wrong.
fn stray_word_in_port(previous: Str, word: Str) -> Problem {
  if previous.strip_prefix("offset=") is some(text) and parse_port_offsets(text) is none {
    bad_port_offsets(text)
  } else {
    stray_word(word)
  }
}

fn Fields.required(self, key: Str) -> Str {
  @values.get(key) else fail problem("{@name} needs {key}=")
}

fn Fields.allow_only(self, keys: [Str]) {
  for key, _ in @values {
    if not keys.has(key) {
      fail problem("unknown key {key}, where the keys are {keys.join(", ")}")
    }
  }
}

fn read_stage(operation: Operation, fields: Fields) -> Stage {
  fields.allow_only(["bits", "output", "offset", "factors"])
  bits = read_bits(fields.required("bits"))
  offset = if fields.values.get("offset") is some(text) { read_stage_offset(text) } else { 0 }

  // A register of zero with no offset would stop the clock, or divide by zero.
  held = Factors { first: max(Int(offset), 1), last: offset + (1 << bits) - 1 }
  factors = if fields.values.get("factors") is some(text) { read_factors(text, held) } else { held }
  Stage {
    name: fields.name,
    operation,
    bits,
    offset,
    factors,
    limits: read_limits(fields.required("output")),
  }
}

fn read_port(fields: Fields) -> SerialPort {
  fields.allow_only(["rate", "tolerance", "bits", "oversample", "output", "offset"])
  rate_text = fields.required("rate")
  rate = read_frequency("rate={rate_text}", rate_text)
  oversample = if fields.values.get("oversample") is some(text) { read_oversample(text) } else { 1 }
  if i128(rate) * oversample > frequency.max_millihertz {
    fail problem("rate times oversample is above 50GHz")
  }

  SerialPort {
    name: fields.name,
    rate,
    oversample,
    tolerance: read_tolerance(fields.required("tolerance")),
    largest: read_largest(fields.required("bits")),
    offsets: if fields.values.get("offset") is some(text) {
      read_port_offsets(text)
    } else {
      serial.no_offsets
    },
    limits: if fields.values.get("output") is some(text) {
      read_limits(text)
    } else {
      frequency.no_limits
    },
  }
}

fn read_frequency(label: Str, text: Str) -> Millihertz {
  if quantity.millihertz(text) is some(number) and Millihertz.of(number) is some(value) {
    return value
  }

  fail problem("{label}: expected a frequency up to 50GHz, in steps of 0.001Hz and above zero")
}

fn read_limits(text: Str) -> Limits {
  if quantity.lacks_low_unit(text) {
    fail problem("output={text}: the low end needs its own unit, as in 1MHz..25MHz")
  }

  if quantity.range(text, quantity.millihertz) is some((low, high))
      and 0 <= low <= high
      and 1 <= high <= frequency.max_millihertz {
    return Limits { low, high }
  }

  fail problem("output={text}: expected LOW..HIGH, up to 50GHz, as in 1MHz..25MHz")
}

fn read_bits(text: Str) -> Bits {
  if quantity.whole(text) is some(number) and Bits.of(number) is some(value) { return value }
  fail problem("bits={text}: expected a width from 1 to 32")
}

fn read_stage_offset(text: Str) -> u32 {
  if quantity.whole(text) is some(number) and u32.of(number) is some(value) { return value }
  fail problem("offset={text}: expected a whole number below 2^32")
}

fn read_factors(text: Str, held: Factors) -> Factors {
  (first, last) = quantity.range(text, quantity.whole)
    else fail problem("factors={text}: expected FIRST..LAST, as in 16..200")
  if not held.first <= first <= last <= held.last {
    fail problem("factors={text}: the register only allows {held.first}..{held.last}")
  }

  Factors { first, last }
}

fn read_oversample(text: Str) -> Oversample {
  if quantity.whole(text) is some(number) and Oversample.of(number) is some(value) { return value }
  fail problem("oversample={text}: expected a count of cycles for each bit, such as 16")
}

fn read_tolerance(text: Str) -> Tolerance {
  if quantity.parts_per_trillion(text) is some(number) and Tolerance.of(number) is some(value) {
    return value
  }

  fail problem("tolerance={text}: expected up to 100%, in steps of 0.000001ppm, as in 50ppm or 2%")
}

fn read_largest(text: Str) -> Registers {
  (numerator, some(denominator)) = text.cut('/')
    else fail problem("bits={text}: expected the numerator's and the denominator's, as in 8/16")
  Registers {
    numerator: u32((1 << read_bits(numerator)) - 1),
    denominator: u32((1 << read_bits(denominator)) - 1),
  }
}

fn read_port_offsets(text: Str) -> Offsets {
  parse_port_offsets(text) else fail bad_port_offsets(text)
}

fn parse_port_offsets(text: Str) -> Offsets? {
  (numerator, some(denominator)) = text.cut('/') else return none
  Offsets {
    numerator: try Offset.of(try quantity.whole(numerator)),
    denominator: try Offset.of(try quantity.whole(denominator)),
  }
}

fn bad_port_offsets(text: Str) -> Problem {
  problem("offset={text}: expected the numerator's and the denominator's, each 0 or 1, as in 0/1")
}
