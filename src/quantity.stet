// Reads decimal numbers with units. Nothing is ever rounded: a number that's too fine is refused.

// A number with this suffix is multiplied by 10^places.
data Unit { suffix: Str, places: Size }

const frequency_units = [
  Unit { suffix: "GHz", places: 12 },
  Unit { suffix: "MHz", places: 9 },
  Unit { suffix: "kHz", places: 6 },
  Unit { suffix: "Hz", places: 3 },
  Unit { suffix: "", places: 3 },
]

const tolerance_units = [Unit { suffix: "ppm", places: 6 }, Unit { suffix: "%", places: 10 }]

// Reads "14.7456MHz" or "45.45".
pub fn millihertz(text: Str) -> Int? { with_unit(text, frequency_units) }

// Reads "50ppm" or "1.5%".
pub fn parts_per_trillion(text: Str) -> Int? { with_unit(text, tolerance_units) }

pub fn whole(text: Str) -> Int? { text.parse_digits(10) }

// Reads "LOW..HIGH", or one value that stands for both ends.
pub fn range(text: Str, read_end: fn(Str) -> Int?) -> (Int, Int)? {
  (before, after) = text.cut_text("..")
  (low, high) = (try read_end(before), try read_end(after else before))
  if low <= high { (low, high) } else { none }
}

// Whether it's a range like "400..800MHz", whose low end could be 400 Hz or 400 MHz. It goes by how
// the ends are written, since their values depend on the answer.
pub fn lacks_low_unit(text: Str) -> Bool {
  (before, some(after)) = text.cut_text("..") else return false
  low = numeral(before, frequency_units) else return false
  high = numeral(after, frequency_units) else return false
  low.unit.suffix == "" and high.unit.places != low.unit.places and not low.is_zero()
}

fn with_unit(text: Str, units: [Unit]) -> Int? {
  number = try numeral(text, units)
  if number.decimals.size > number.unit.places { return none }
  whole("{number.digits}{number.decimals.pad_end(number.unit.places, '0')}")
}

// A number of any size, as it's written. Its decimals have no trailing zeros.
data Numeral { digits: Str, decimals: Str, unit: Unit }

fn numeral(text: Str, units: [Unit]) -> Numeral? {
  unit = try units.first_where(unit => text.ends_with(unit.suffix))
  (digits, after_point) = text.trim_suffix(unit.suffix).cut('.')
  decimals = after_point else "0"
  if not is_digits(digits) or not is_digits(decimals) { return none }
  Numeral { digits, decimals: decimals.trim_end_chars("0"), unit }
}

fn Numeral.is_zero(self) -> Bool { @digits.trim_chars("0").is_empty() and @decimals.is_empty() }

fn is_digits(text: Str) -> Bool {
  not text.is_empty() and text.bytes.all(byte => byte.is_digit())
}

test millihertz {
  "45.45"                 => 45_450
  "0.001Hz"               => 1
  "32.768kHz"             => 32_768_000
  "14.745600000000000MHz" => 14_745_600_000
  "1.6GHz"                => 1_600_000_000_000
  "0.0001"                => none
  "99999999GHz"           => none
  "5mHz"                  => none
  "MHz"                   => none
  ".5"                    => none
  "5."                    => none
  "1.2.3"                 => none
  "-5"                    => none
}

test parts_per_trillion {
  "50ppm"       => 50_000_000
  "0.000001ppm" => 1
  "1.5%"        => 15_000_000_000
  "50"          => none
}

test "a range has one end or two, in order" {
  expect range("1.5Hz..2kHz", millihertz) == (1500, 2_000_000)
  expect range("7", whole) == (7, 7)
  expect range(each("8..7", "7..", "..7", "1..2..3"), whole) is none
}
