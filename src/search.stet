// Searches the shared settings for the one that best meets a goal.
part proofs/search

import parallel
import ./fit
import ./frequency { Frequency }
import ./score { Goal, Score, outranks }
import ./serial { SerialPort }
import ./setting
import ./stage { Factor }
import ./tally { Tally }
import ./tree { Tree }
import ./walk { Walk }

const batches_per_round = 64

pub type BatchSize = Int where 1 <= it <= 1 << 20

// The winning setting has a factor for each stage, and is at `position` in `setting.all`. There's a
// tally if the goal is `fit`, unless the search stopped at a setting with no error.
pub data Choice { factors: List<Factor>, examined: Size, position: Size, tally: Tally? }

// The stages can all stay within their limits, but then some port always has no allowed divider.
pub data NoDivider {}

// Some setting gives every port a divider, but each that does flags a kept port.
pub data NotKept {}

// Examines every allowed setting, unless it meets one with no error at all, which nothing can beat.
//
// The batches of a round run on all cores, and each has the record from earlier rounds to beat.
// Their winners are then compared in order, so the choice is the same on any machine.
pub fn choose(tree: Tree, goal: Goal, batch_size: BatchSize = 4096) -> Choice {
  spec settings = setting.all(tree)
  claim never panics except [too_many_settings]
  claim terminates
  claim if succeeds {
    is_first_best(tree, goal, result.position) and result.factors == settings[result.position]
  }

  // It only stops early for a setting with no error.
  claim if succeeds and score_of(tree, goal, result.factors) is some(best) {
    result.examined
      == if best.worst_error.numerator == 0 { result.position + 1 } else { settings.size }
  }

  // The tally is that of every setting.
  claim if succeeds and score_of(tree, goal, result.factors) is some(best) {
    if best.worst_error.numerator == 0 {
      result.tally is none
    } else {
      is_tallied(tree, goal, 0, settings.size, result.tally)
    }
  }

  claim if succeeds and goal is :fit(_) and score_of(tree, goal, result.factors) is some(best) {
    best.worst_error.numerator == 0 or result.tally is not none
  }

  claim if fails {
    (fails NotKept(_))
      == (goal is :fit(_)
        and any clock in setting.clocks(tree) { tally.is_usable(tree.ports, clock) })
  }

  claim fails == every i in 0..settings.size { score_at(tree, goal, i) is none }
  claim (fails walk.NoSetting(_)) == (settings.size == 0)

  var walk = Walk.start(tree), has_more = true, examined: Size = 0
  var record: Score? = none, factors = List<Factor>(), position: Size = 0, total: Tally? = none
  while has_more {
    invariant is_at(tree, walk, has_more, examined) and examined <= settings.size

    // The record is the first best of the settings so far.
    invariant leads(tree, goal, examined, record, position)
    invariant if record is some(best) {
      best.worst_error.numerator > 0 and position < settings.size and factors == settings[position]
    }

    // The tally is that of the settings so far.
    invariant is_tallied(tree, goal, 0, examined, total)
    decreases settings.size - examined

    spec first = examined
    spec earlier = record
    var starts = List<Walk>()
    while has_more and starts.size < batches_per_round {
      invariant is_at(tree, walk, has_more, first + starts.size * batch_size)
      invariant every at, start in starts { start.position(tree) == first + at * batch_size }

      starts.push(walk)
      has_more = walk.advance(tree, batch_size)
    }

    batches = examine_all(tree, goal, starts, batch_size, record)
    for at, batch in batches {
      invariant examined == min(first + at * batch_size, settings.size)

      // The record is the best so far, so it's at least as good as the one that this batch had.
      invariant leads(tree, goal, examined, record, position)
        and not outranks(earlier, record, goal)

      proof merge(tree, goal, examined, earlier, record, position, batch)
      end = Size.of(examined + batch.size) else too_many_settings(tree)
      if batch.winner is some(winner) and winner.score.beats(record, goal) {
        record = winner.score
        position = examined + winner.at
        factors = factors_after(tree, starts[at], winner.at)
        if winner.score.worst_error.numerator == 0 {
          // Nothing outranks a setting with no error, so it also leads those that weren't examined.
          prove leads(tree, goal, settings.size, record, position)

          return Choice { factors, examined: position + 1, position, tally: none }
        }
      }

      proof join_tallies(tree, goal, examined, end, total, batch.tally)
      total = tally.join(total, batch.tally)
      examined = end
    }
  }

  proof tally_shows_usable(tree, goal, total)
  if record is none and total is not none { fail NotKept {} }
  if record is none { fail NoDivider {} }
  Choice { factors, examined, position, tally: total }
}

// It's none if the setting isn't allowed, leaves some port with no allowed divider, or flags a kept
// one.
pub spec fn score_of(tree: Tree, goal: Goal, factors: [Factor]) -> Score? {
  score_for(goal, tree.ports, try setting.output(tree, factors))
}

pub spec fn score_for(goal: Goal, ports: [SerialPort], clock: Frequency) -> Score? {
  match goal {
    :smallest_error => Score.of(ports, clock)
    :fit(kept) => fit.score_at(ports, kept, clock)
  }
}

pub spec fn score_at(tree: Tree, goal: Goal, position: Int) -> Score? {
  score_of(tree, goal, try setting.all(tree).get(position))
}

// No setting outranks the one at this position, and it outranks all with lower register values.
pub spec fn is_first_best(tree: Tree, goal: Goal, at: Int) -> Bool {
  score_at(tree, goal, at) is not none
    and every i in 0..setting.all(tree).size {
      not outranks(score_at(tree, goal, i), score_at(tree, goal, at), goal)
    }
    and every i in 0..at {
      outranks(score_at(tree, goal, at), score_at(tree, goal, i), goal)
    }
}

// For the goal `fit`, it's the tally of the settings from `first` up to `end`. The other has none.
pub spec fn is_tallied(tree: Tree, goal: Goal, first: Int, end: Int, total: Tally?) -> Bool {
  0 <= first <= end <= setting.all(tree).size and match goal {
    :smallest_error => total is none
    :fit(_) => tally.is_right(tree.ports, setting.clocks(tree)[first..end], total)
  }
}

// At the speed in README.md, this would take over 80 years.
pub fn too_many_settings(tree: Tree) -> never {
  // The claims let this panic off, so it mustn't be reached for any smaller search.
  proved require setting.all(tree).size > 1 << 56

  panic("more than 2^56 shared settings were examined")
}

data Batch { size: Size, winner: score.Winner?, tally: Tally? }

fn examine_all(
  tree: Tree,
  goal: Goal,
  starts: [Walk],
  count: BatchSize,
  record: Score?,
) -> List<Batch> {
  proved require every start in starts { start.position(tree) is not none }
  claim never panics
  claim result.size == starts.size
  claim every at, batch in result {
    starts[at].position(tree) is some(first) and is_batch(tree, goal, first, count, record, batch)
  }

  parallel.map(starts, start => examine(tree, goal, start, count, record))
}

fn examine(tree: Tree, goal: Goal, start: Walk, count: BatchSize, record: Score?) -> Batch {
  proved require start.position(tree) is not none
  spec first = start.position(tree) else 0
  claim never panics
  claim is_batch(tree, goal, first, count, record, result)

  clocks = clocks_from(tree, start, count)
  prove clocks == setting.clocks(tree)[first..first + clocks.size]
  prove every i in first..first + clocks.size {
    score_at(tree, goal, i) == score_for(goal, tree.ports, clocks[i - first])
  }

  match goal {
    :smallest_error => Batch {
      size: clocks.size,
      winner: score.best_clock(tree.ports, clocks, record),
      tally: none,
    }
    :fit(kept) => {
      found = fit.survey(tree.ports, kept, clocks, record)
      Batch { size: clocks.size, winner: found.winner, tally: found.tally }
    }
  }
}

// Returns the clocks of the next `count` settings, or of as many as there are.
fn clocks_from(tree: Tree, start: Walk, count: BatchSize) -> List<Frequency> {
  proved require start.position(tree) is not none
  spec first = start.position(tree) else 0
  claim never panics
  claim result.size == min(count, setting.all(tree).size - first)
  claim every at, clock in result { setting.output(tree, setting.all(tree)[first + at]) == clock }

  var walk = copy start, clocks: List<Frequency> = [start.clock(tree)]
  while clocks.size < count {
    invariant 1 <= clocks.size <= count and walk.position(tree) == first + clocks.size - 1

    if not walk.advance(tree) { break }
    clocks.push(walk.clock(tree))
  }

  clocks
}

fn factors_after(tree: Tree, start: Walk, count: Size) -> List<Factor> {
  proved require start.position(tree) is some(first) and first + count < setting.all(tree).size
  claim never panics
  claim if start.position(tree) is some(first) { result == setting.all(tree)[first + count] }

  var walk = copy start
  if count > 0 and not walk.advance(tree, count) { panic("the walk reached this setting before") }
  walk.factors(tree)
}
