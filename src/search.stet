// Searches the shared settings for the one that best meets a goal.
part proofs/search

import parallel
import ./fit
import ./frequency { Frequency }
import ./pacing { BatchSize, Budget, Pace }
import ./score { Goal, Score, outranks, score_of_clock, score_of_factors, score_of_position }
import ./serial { SerialPort }
import ./setting
import ./smallest_error
import ./stage { Factor }
import ./tally { Tally }
import ./tree { Tree }
import ./walk { Walk }

// The winning setting has a factor for each stage, and is at `position` in `setting.all`. There's a
// tally if the goal is `fit`, unless the search stopped at a setting with no error.
pub data Choice { factors: List<Factor>, examined: Size, position: Size, tally: Tally? }

// The stages can all stay within their limits, but then some port always has no allowed divider.
pub data NoDivider {}

// Some setting gives every port a divider, but each that does flags a kept port.
pub data NotKept {}

// Examines every allowed setting, unless it meets one with no error at all, which nothing can beat.
//
// The batches of a round run on all cores, and each has the record from earlier rounds to beat.
// Their winners are then compared in order, so the choice is the same on any machine.
pub fn choose(
  tree: Tree,
  goal: Goal,
  largest_batch: BatchSize = pacing.settings_per_batch,
) -> Choice {
  spec settings = setting.all(tree)
  claim never panics except [too_many_settings]
  claim terminates
  claim if succeeds {
    is_first_best(tree, goal, result.position) and result.factors == settings[result.position]
  }

  // It only stops early for a setting with no error.
  claim if succeeds and score_of_factors(tree, goal, result.factors) is some(best) {
    result.examined
      == if best.worst_error.numerator == 0 { result.position + 1 } else { settings.size }
  }

  // The tally is that of every setting.
  claim if succeeds and score_of_factors(tree, goal, result.factors) is some(best) {
    if best.worst_error.numerator == 0 {
      result.tally is none
    } else {
      is_tallied(tree, goal, 0, settings.size, result.tally)
    }
  }

  claim if succeeds
      and goal is :fit(_)
      and score_of_factors(tree, goal, result.factors) is some(best) {
    best.worst_error.numerator == 0 or result.tally is not none
  }

  claim if fails {
    (fails NotKept(_))
      == (goal is :fit(_)
        and any clock in setting.clocks(tree) { tally.is_usable(tree.ports, clock) })
  }

  claim fails == every i in 0..settings.size { score_of_position(tree, goal, i) is none }
  claim (fails walk.NoSetting(_)) == (settings.size == 0)

  var walk = Walk.start(tree), examined: Size = 0
  var worst_port: Size? = none
  var record: Score? = none, factors = List<Factor>(), position: Size = 0, total: Tally? = none
  var pace = Pace(tree, largest_batch)
  while walk.seek(tree) {
    invariant walk.position(tree) == examined

    // The record is the first best of the settings so far.
    invariant leads(tree, goal, examined, record, position)
    invariant if record is some(best) {
      best.worst_error.numerator > 0 and position < settings.size and factors == settings[position]
    }

    // The tally is that of the settings so far.
    invariant is_tallied(tree, goal, 0, examined, total)
    decreases (settings.size - examined, pace.batch_size)

    spec first = examined
    spec earlier = record
    start = copy walk
    legs = next_round(tree, edit walk, pace.batch_size)
    batches = examine_all(tree, goal, legs, record, worst_port) catch pacing.Overspent(_) {
      walk = start
      pace.shrink()
      continue
    }

    if batches.all(batch => batch.is_cheap) { pace.grow() }
    for at, batch in batches {
      invariant examined == end_of(tree, first, legs[..at])

      // The record is the best so far, so it's at least as good as the one that this batch had.
      invariant leads(tree, goal, examined, record, position)
        and not outranks(earlier, record, goal)

      proof merge(tree, goal, examined, earlier, record, position, legs[at].size, batch)
      end = Size.of(examined + legs[at].size) else too_many_settings(tree)
      if batch.winner is some(winner) and winner.score.beats(record, goal) {
        (record, worst_port) = (winner.score, winner.worst_port)
        position = examined + winner.at
        factors = factors_after(tree, legs[at].start, winner.at)
        if winner.score.worst_error.numerator == 0 {
          // Nothing outranks a setting with no error, so it also leads those that weren't examined.
          prove leads(tree, goal, settings.size, record, position)

          return Choice { factors, examined: position + 1, position, tally: none }
        }
      }

      proof join_tallies(tree, goal, examined, end, total, batch.tally)
      total = tally.join(total, batch.tally)
      examined = end
    }
  }

  proof tally_shows_usable(tree, goal, total)
  if record is none and total is not none { fail NotKept {} }
  if record is none { fail NoDivider {} }
  Choice { factors, examined, position, tally: total }
}

// No setting outranks the one at this position, and it outranks all with lower register values.
pub spec fn is_first_best(tree: Tree, goal: Goal, at: Int) -> Bool {
  score_of_position(tree, goal, at) is not none
    and every i in 0..setting.all(tree).size {
      not outranks(score_of_position(tree, goal, i), score_of_position(tree, goal, at), goal)
    }
    and every i in 0..at {
      outranks(score_of_position(tree, goal, at), score_of_position(tree, goal, i), goal)
    }
}

// For the goal `fit`, it's the tally of the settings from `first` up to `end`. The other has none.
pub spec fn is_tallied(tree: Tree, goal: Goal, first: Int, end: Int, total: Tally?) -> Bool {
  0 <= first <= end <= setting.all(tree).size and match goal {
    :smallest_error => total is none
    :fit(_) => tally.is_right(tree.ports, setting.clocks(tree)[first..end], total)
  }
}

// At the speed in README.md, this would take over 80 years.
pub fn too_many_settings(tree: Tree) -> never {
  // The claims let this panic off, so it mustn't be reached for any smaller search.
  proved require setting.all(tree).size > 1 << 56

  panic("more than 2^56 shared settings were examined")
}

// The settings for one batch: the next `size` from where `start` is.
data Leg { start: Walk, size: BatchSize }

// Takes the walk through the next round's settings, and divides them into legs.
fn next_round(tree: Tree, edit walk: Walk, batch_size: BatchSize) -> List<Leg> {
  proved require walk.is_at_setting(tree)
  spec first = (old walk).position(tree) else 0
  claim never panics
  claim terminates
  claim are_in_line(tree, first, result) and every leg in result { leg.size <= batch_size }
  claim walk.position(tree) == end_of(tree, first, result) and end_of(tree, first, result) > first

  var legs = List<Leg>()
  for tried in 0..pacing.batches_per_round {
    invariant are_in_line(tree, first, legs) and walk.position(tree) == end_of(tree, first, legs)
    invariant if tried == 0 {
      walk.is_at_setting(tree) and legs.size == 0
    } else {
      end_of(tree, first, legs) > first
    }

    start = copy walk
    size = walk.scout(tree, batch_size, pacing.move_limit(tree))
    if size > 0 { legs.push(Leg { start, size }) }
  }

  legs
}

// A cheap batch spent at most a quarter of its budget.
data Batch { winner: score.Winner?, tally: Tally?, is_cheap: Bool }

fn examine_all(
  tree: Tree,
  goal: Goal,
  legs: [Leg],
  record: Score?,
  worst_port: Size?,
) -> List<Batch> {
  proved require every leg in legs { is_leg(tree, leg) }
  claim never panics
  claim if fails {
    any leg in legs { leg.size > 1 }
  }

  claim if succeeds {
    result.size == legs.size and every at, batch in result {
      legs[at].start.position(tree) is some(first)
        and is_batch(tree, goal, first, legs[at].size, record, batch)
    }
  }

  parallel.map(legs, leg => examine(tree, goal, leg, record, worst_port))
}

fn examine(tree: Tree, goal: Goal, leg: Leg, record: Score?, worst_port: Size?) -> Batch {
  proved require is_leg(tree, leg)
  spec first = leg.start.position(tree) else 0
  claim never panics
  claim if succeeds { is_batch(tree, goal, first, leg.size, record, result) } else { leg.size > 1 }

  clocks = clocks_of(tree, leg)
  prove clocks == setting.clocks(tree)[first..first + clocks.size]
  prove every i in first..first + clocks.size {
    score_of_position(tree, goal, i) == score_of_clock(tree.ports, goal, clocks[i - first])
  }

  var work = Budget.for_batch(tree)
  found = match goal {
    :smallest_error => fit.Survey {
      winner: smallest_error.best_clock(tree.ports, clocks, record, worst_port, edit work),
      tally: none,
    }
    :fit(kept) => fit.survey(tree.ports, kept, clocks, record, edit work)
  }

  Batch { winner: found.winner, tally: found.tally, is_cheap: work.was_cheap() }
}

// It stops at the leg's last setting, and never looks for the one after it.
fn clocks_of(tree: Tree, leg: Leg) -> List<Frequency> {
  proved require is_leg(tree, leg)
  spec first = leg.start.position(tree) else 0
  claim never panics
  claim result.size == leg.size
  claim every at, clock in result { setting.output(tree, setting.all(tree)[first + at]) == clock }

  var walk = copy leg.start
  _ = walk.seek(tree)
  var clocks: List<Frequency> = [walk.clock(tree)]
  while clocks.size < leg.size {
    invariant 1 <= clocks.size <= leg.size and walk.position(tree) == first + clocks.size - 1

    walk.advance(tree, 1)
    clocks.push(walk.clock(tree))
  }

  clocks
}

fn factors_after(tree: Tree, start: Walk, count: Size) -> List<Factor> {
  proved require start.position(tree) is some(first) and first + count < setting.all(tree).size
  claim never panics
  claim if start.position(tree) is some(first) { result == setting.all(tree)[first + count] }

  var walk = copy start
  walk.advance(tree, count)
  walk.factors(tree)
}
