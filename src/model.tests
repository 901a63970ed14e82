// A slow and obvious planner, for tests to compare with. It tries every shared setting, in big
// integers, and calls none of the program's functions.
import big { Integer }
import ./frequency { Limits }
import ./score { Goal }
import ./serial { SerialPort }
import ./tree { Tree }

pub data Exact { top: Integer, bottom: Integer }

pub fn exact(top: i128, bottom: i128 = 1) -> Exact {
  Exact { top: Integer.from_i128(top), bottom: Integer.from_i128(bottom) }
}

pub fn Exact.times(self, top: Int, bottom: Int) -> Exact {
  Exact { top: @top.mul_int(top), bottom: @bottom.mul_int(bottom) }
}

pub fn Exact.compare(self, other: Exact) -> Int {
  @top.mul(other.bottom).compare(other.top.mul(@bottom))
}

fn Exact.is_within(self, limits: Limits) -> Bool {
  @compare(exact(limits.low)) >= 0 and @compare(exact(limits.high)) <= 0
}

pub data Divider { numerator: Int, denominator: Int, error: Exact }

// Of two with the same error it's the slower, in lowest terms.
pub fn best_divider(serial: SerialPort, clock: Exact) -> Divider? {
  is_small = serial.largest.denominator <= 15
  ratios = if is_small { every_ratio(serial) } else { nearest_ratios(serial, clock) }
  best_among(serial, clock, ratios)
}

pub fn best_among(serial: SerialPort, clock: Exact, ratios: [(Int, Int)]) -> Divider? {
  var best: Divider? = none
  for (numerator, denominator) in ratios {
    output = clock.times(numerator, denominator)
    if numerator == 0 or not output.is_within(serial.limits) { continue }

    share = output.times(1, serial.oversample).times(1, serial.rate)
    error = Exact { top: share.top.sub(share.bottom).abs(), bottom: share.bottom }
    if best is some(known) {
      order = error.compare(known.error)
      is_slower = i128(numerator) * known.denominator < i128(known.numerator) * denominator
      if order > 0 or (order == 0 and not is_slower) { continue }
    }

    best = Divider { numerator, denominator, error }
  }

  best
}

// Writes every value to each register.
pub fn every_ratio(serial: SerialPort) -> List<(Int, Int)> {
  var ratios = List<(Int, Int)>()
  for lower in 0..=Int(serial.largest.denominator) {
    for upper in 0..=Int(serial.largest.numerator) {
      (m, n) = (upper + serial.offsets.numerator, lower + serial.offsets.denominator)
      if m > n { break }
      if m > 0 { ratios.push((m, n)) }
    }
  }

  ratios
}

// Wide registers have too many values to try. This closes in on the best output from both sides, by
// adding one side's terms to the other's for as long as that fits and doesn't pass it.
pub fn nearest_ratios(serial: SerialPort, clock: Exact) -> List<(Int, Int)> {
  aim = exact(min(max(serial.rate * serial.oversample, serial.limits.low), serial.limits.high))
  var ends = [(0, 1), (1, 1)], has_moved = true
  while has_moved {
    has_moved = false
    for (side, too_far) in [(0, 1), (1, -1)] {
      var stride = 1
      while stride > 0 {
        m = ends[side].0 + stride * ends[1 - side].0
        n = ends[side].1 + stride * ends[1 - side].1
        fits = m - serial.offsets.numerator <= serial.largest.numerator
          and n - serial.offsets.denominator <= serial.largest.denominator
        if fits and clock.times(m, n).compare(aim) != too_far {
          ends[side] = (m, n)
          has_moved = true
          stride *= 2
        } else {
          stride /= 2
        }
      }
    }
  }

  [ends[0], ends[1]]
}

pub data Setting { factors: List<Int>, clock: Exact }

// Returns the allowed settings of the first `depth` stages, in order of their register values.
pub fn settings(tree: Tree, depth: Int) -> List<Setting> {
  if depth == 0 { return [Setting { factors: [], clock: exact(tree.crystal) }] }

  stage = tree.stages[depth - 1]
  var found = List<Setting>()
  for before in settings(tree, depth - 1) {
    for factor in stage.factors.first..=stage.factors.last {
      clock = match stage.operation {
        :multiply => before.clock.times(factor, 1)
        :divide => before.clock.times(1, factor)
      }

      if clock.is_within(stage.limits) {
        found.push(Setting { factors: before.factors + [factor], clock })
      }
    }
  }

  found
}

pub data Outcome { setting: Setting, dividers: List<Divider>, worst: Exact, flags: List<Bool> }

pub fn outcome(tree: Tree, setting: Setting) -> Outcome? {
  var dividers = List<Divider>(), worst = exact(0), flags = List<Bool>()
  for serial in tree.ports {
    divider = try best_divider(serial, setting.clock)
    if divider.error.compare(worst) > 0 { worst = divider.error }
    flags.push(divider.error.compare(exact(serial.tolerance, 1_000_000 * 1_000_000)) > 0)
    dividers.push(divider)
  }

  Outcome { setting, dividers, worst, flags }
}

pub fn usable_outcomes(tree: Tree) -> List<Outcome> {
  settings(tree, tree.stages.size).filter_map(setting => outcome(tree, setting))
}

pub fn best_outcome(tree: Tree, goal: Goal = :smallest_error) -> Outcome? {
  match goal {
    :smallest_error => closest(usable_outcomes(tree))
    :fit(kept) => {
      allowed = usable_outcomes(tree).filter(other => kept.all(at => not other.flags[at]))
      closest(best_fits(tree, allowed))
    }
  }
}

// Keeps those with the fewest flags, and then those of them with the smallest largest share.
fn best_fits(tree: Tree, outcomes: [Outcome]) -> List<Outcome> {
  fewest = outcomes.map(other => other.flags.count(is_flagged => is_flagged)).min()
  tied = outcomes.filter(other => other.flags.count(is_flagged => is_flagged) == fewest)
  var least: Exact? = none
  for other in tied {
    if compare_shares(largest_share(tree, other), least) < 0 { least = largest_share(tree, other) }
  }

  tied.filter(other => compare_shares(largest_share(tree, other), least) == 0)
}

fn largest_share(tree: Tree, found: Outcome) -> Exact? {
  var largest = exact(0)
  for at, divider in found.dividers {
    used = try share(divider.error, tree.ports[at].tolerance)
    if used.compare(largest) > 0 { largest = used }
  }

  largest
}

// A tie in the worst error goes to the fewest flags, and then to the lowest register values.
fn closest(outcomes: [Outcome]) -> Outcome? {
  var least = (try outcomes.first()).worst
  for other in outcomes {
    if other.worst.compare(least) < 0 { least = other.worst }
  }

  tied = outcomes.filter(other => other.worst.compare(least) == 0)
  tied.min_by(other => other.flags.count(is_flagged => is_flagged))
}

pub fn smallest_error(outcomes: [Outcome], port_at: Int) -> Exact {
  var least = outcomes[0].dividers[port_at].error
  for other in outcomes {
    if other.dividers[port_at].error.compare(least) < 0 { least = other.dividers[port_at].error }
  }

  least
}

// The size of an error divided by its tolerance. It's none if that's infinite.
pub fn share(error: Exact, tolerance: Int) -> Exact? {
  if error.top.is_zero() { return exact(0) }
  if tolerance == 0 { none } else { error.times(1_000_000 * 1_000_000, tolerance) }
}

pub fn compare_shares(a: Exact?, b: Exact?) -> Int {
  first = a else return if b is none { 0 } else { 1 }
  second = b else return -1
  first.compare(second)
}
