// Searches the shared settings for the one that best meets a goal.
part proofs/search

import ./pacing { BatchSize, Pace }
import ./round { Finding, is_tallied }
import ./score { Goal, Score, outranks, score_of_factors, score_of_position }
import ./setting
import ./stage { Factor }
import ./tally { Tally }
import ./tree { Tree }
import ./walk { Walk }

// The winning setting has a factor for each stage, and is at `position` in `setting.all`. There's a
// tally if the goal is `fit`, unless the search stopped at a setting with no error.
pub data Choice { factors: List<Factor>, examined: Size, position: Size, tally: Tally? }

// The stages can all stay within their limits, but then some port always has no allowed divider.
pub data NoDivider {}

// Some setting gives every port a divider, but each that does flags a kept port.
pub data NotKept {}

// Examines every allowed setting, unless it meets one with no error at all, which nothing can beat.
//
// The batches of a round run on all cores, and each has the record from earlier rounds to beat.
// Their winners are then compared in order, so the choice is the same on any machine.
pub fn choose(
  tree: Tree,
  goal: Goal,
  largest_batch: BatchSize = pacing.settings_per_batch,
) -> Choice {
  spec settings = setting.all(tree)
  claim never panics except [too_many_settings]
  claim terminates
  claim if succeeds {
    is_first_best(tree, goal, result.position) and result.factors == settings[result.position]
  }

  // It only stops early for a setting with no error.
  claim if succeeds and score_of_factors(tree, goal, result.factors) is some(best) {
    result.examined
      == if best.worst_error.numerator == 0 { result.position + 1 } else { settings.size }
  }

  // The tally is that of every setting.
  claim if succeeds and score_of_factors(tree, goal, result.factors) is some(best) {
    if best.worst_error.numerator == 0 {
      result.tally is none
    } else {
      is_tallied(tree, goal, 0, settings.size, result.tally)
    }
  }

  claim if succeeds
      and goal is :fit(_)
      and score_of_factors(tree, goal, result.factors) is some(best) {
    best.worst_error.numerator == 0 or result.tally is not none
  }

  claim if fails {
    (fails NotKept(_))
      == (goal is :fit(_)
        and any clock in setting.clocks(tree) { tally.is_usable(tree.ports, clock) })
  }

  claim fails == every i in 0..settings.size { score_of_position(tree, goal, i) is none }
  claim (fails walk.NoSetting(_)) == (settings.size == 0)

  var walk = Walk.start(tree), examined: Size = 0
  var worst_port: Size? = none
  var record: Score? = none, factors = List<Factor>(), position: Size = 0, total: Tally? = none
  var pace = Pace(tree, largest_batch)
  while walk.seek(tree) {
    invariant walk.position(tree) == examined

    // The record is the first best of the settings so far.
    invariant leads(tree, goal, examined, record, position)
    invariant if record is some(best) {
      best.worst_error.numerator > 0 and position < settings.size and factors == settings[position]
    }

    // The tally is that of the settings so far.
    invariant is_tallied(tree, goal, 0, examined, total)
    decreases (settings.size - examined, pace.batch_size)

    spec first = examined
    spec earlier = record
    start = copy walk
    batches = round.next_batches(tree, edit walk, pace.batch_size)
    findings = round.examine_all(
      tree, goal, batches, record, worst_port,
    ) catch pacing.Overspent(_) {
      walk = start
      pace.shrink()
      continue
    }

    if findings.all(finding => finding.is_cheap) { pace.grow() }
    for at, finding in findings {
      invariant examined == round.end_of(tree, first, batches[..at])

      // The record is the best so far, so it's at least as good as the one that this batch had.
      invariant leads(tree, goal, examined, record, position)
        and not outranks(earlier, record, goal)

      proof merge(tree, goal, examined, earlier, record, position, batches[at].size, finding)
      end = Size.of(examined + batches[at].size) else too_many_settings(tree)
      if finding.winner is some(winner) and winner.score.beats(record, goal) {
        (record, worst_port) = (winner.score, winner.worst_port)
        position = examined + winner.at
        factors = batches[at].factors(tree, winner.at)
        if winner.score.worst_error.numerator == 0 {
          // Nothing outranks a setting with no error, so it also leads those that weren't examined.
          prove leads(tree, goal, settings.size, record, position)

          return Choice { factors, examined: position + 1, position, tally: none }
        }
      }

      proof join_tallies(tree, goal, examined, end, total, finding.tally)
      total = tally.join(total, finding.tally)
      examined = end
    }
  }

  proof tally_shows_usable(tree, goal, total)
  if record is none and total is not none { fail NotKept {} }
  if record is none { fail NoDivider {} }
  Choice { factors, examined, position, tally: total }
}

// No setting outranks the one at this position, and it outranks all with lower register values.
pub spec fn is_first_best(tree: Tree, goal: Goal, at: Int) -> Bool {
  score_of_position(tree, goal, at) is not none
    and every i in 0..setting.all(tree).size {
      not outranks(score_of_position(tree, goal, i), score_of_position(tree, goal, at), goal)
    }
    and every i in 0..at {
      outranks(score_of_position(tree, goal, at), score_of_position(tree, goal, i), goal)
    }
}

// At the speed in README.md, this would take over 80 years.
pub fn too_many_settings(tree: Tree) -> never {
  // The claims let this panic off, so it mustn't be reached for any smaller search.
  proved require setting.all(tree).size > 1 << 56

  panic("more than 2^56 shared settings were examined")
}
