// Searches the shared settings for the one that best meets a goal.
part proofs/search

import ./pacing { BatchSize, Pace }
import ./round { Batch, Finding, Round, is_tallied }
import ./score { Goal, Score, outranks, score_of_factors, score_of_position }
import ./setting
import ./stage { Factor }
import ./tally { Tally }
import ./tree { Tree }
import ./walk { Walk }

// The winning setting has a factor for each stage, and is at `position` in `setting.all`. There's a
// tally if the goal is `fit`, unless the search stopped at a setting with no error.
pub data Choice { factors: List<Factor>, examined: Size, position: Size, tally: Tally? }

// The stages can all stay within their limits, but then some port always has no allowed divider.
pub data NoDivider {}

// Some setting gives every port a divider, but each that does flags a kept port.
pub data NotKept {}

// Examines every allowed setting, unless it meets one with no error at all, which nothing can beat.
//
// The batches of a round run on all cores, and each has the record from earlier rounds to beat.
// Their winners are then compared in order, so the choice is the same on any machine.
pub fn choose(
  tree: Tree,
  goal: Goal,
  largest_batch: BatchSize = pacing.settings_per_batch,
) -> Choice {
  spec settings = setting.all(tree)
  claim never panics except [too_many_settings]
  claim terminates
  claim if succeeds {
    is_first_best(tree, goal, result.position) and result.factors == settings[result.position]
  }

  // It only stops early for a setting with no error.
  claim if succeeds and score_of_factors(tree, goal, result.factors) is some(best) {
    result.examined
      == if best.worst_error.numerator == 0 { result.position + 1 } else { settings.size }
  }

  // The tally is that of every setting.
  claim if succeeds and score_of_factors(tree, goal, result.factors) is some(best) {
    if best.worst_error.numerator == 0 {
      result.tally is none
    } else {
      is_tallied(tree, goal, 0, settings.size, result.tally)
    }
  }

  claim if succeeds
      and goal is :fit(_)
      and score_of_factors(tree, goal, result.factors) is some(best) {
    best.worst_error.numerator == 0 or result.tally is not none
  }

  claim if fails {
    (fails NotKept(_))
      == (goal is :fit(_)
        and any clock in setting.clocks(tree) { tally.is_usable(tree.ports, clock) })
  }

  claim fails == every i in 0..settings.size { score_of_position(tree, goal, i) is none }
  claim (fails walk.NoSetting(_)) == (settings.size == 0)

  var walk = Walk.start(tree), pace = Pace(tree, largest_batch), standings = Standings {}
  while not standings.is_exact() and walk.seek(tree) {
    invariant standings.is_right(tree, goal)
    invariant standings.is_exact() or walk.position(tree) == standings.examined
    decreases if standings.is_exact() { 0 } else { settings.size - standings.examined }

    leader = standings.leader
    next = round.run(tree, goal, edit walk, edit pace, leader?.score, leader?.worst_port)
    standings.add_round(tree, goal, next)
  }

  Standings { examined, leader, tally: total } = take standings
  proof if is_tallied(tree, goal, 0, settings.size, total) { tally_shows_usable(tree, goal, total) }
  if leader is none and total is not none { fail NotKept {} }
  best = leader else fail NoDivider {}
  Choice { factors: best.factors, examined, position: best.position, tally: total }
}

// What's known after the first `examined` settings.
data Standings { examined: Size = 0, leader: Leader? = none, tally: Tally? = none }

// The first setting with the best score so far. That score is the record.
data Leader { score: Score, position: Size, factors: List<Factor>, worst_port: Size? }

fn Standings.is_exact(self) -> Bool {
  @leader is some(best) and best.score.worst_error.numerator == 0
}

fn Standings.add_round(edit self, tree: Tree, goal: Goal, next: Round) {
  proved require @is_right(tree, goal) and not @is_exact()
  proved require round.is_right(tree, goal, @examined, @leader?.score, next)
  spec first = old @examined
  spec record = (old @leader)?.score
  claim never panics except [too_many_settings]
  claim terminates
  claim @is_right(tree, goal)
  claim @is_exact() or @examined == round.end_of(tree, first, next.batches)

  for at, batch in next.batches {
    // The standings are those of every setting before this batch.
    invariant @is_right(tree, goal) and not @is_exact()
    invariant @examined == round.end_of(tree, first, next.batches[..at])

    // The leader is at least as good as the record that the whole round had to beat.
    invariant not outranks(record, @leader?.score, goal)

    @add_batch(tree, goal, batch, next.findings[at], proof_only(record))
    if @is_exact() { return }
  }
}

// The standings end at a setting with no error, even partway through a batch, and have no tally.
fn Standings.add_batch(
  edit self,
  tree: Tree,
  goal: Goal,
  batch: Batch,
  finding: Finding,
  record: ProofOnly<Score?>,  // that the batch had to beat
) {
  proved require @is_right(tree, goal) and not @is_exact()
  proved require batch.start.position(tree) == @examined
  proved require round.is_finding(tree, goal, @examined, batch.size, record, finding)
  proved require not outranks(record, @leader?.score, goal)
  claim never panics except [too_many_settings]
  claim terminates
  claim @is_right(tree, goal) and not outranks(record, @leader?.score, goal)
  claim @is_exact() or @examined == old @examined + batch.size

  proof merge(tree, goal, @examined, record, @leader, batch.size, finding)
  end = Size.of(@examined + batch.size) else too_many_settings(tree)
  if finding.winner is some(winner) and winner.score.beats(@leader?.score, goal) {
    position = @examined + winner.at
    factors = batch.factors(tree, winner.at)
    @leader = Leader { score: winner.score, position, factors, worst_port: winner.worst_port }
    if @is_exact() {
      // Nothing outranks a setting with no error, so it also leads those that weren't examined.
      prove leads(tree, goal, setting.all(tree).size, winner.score, position)

      (@examined, @tally) = (position + 1, none)
      return
    }
  }

  proof join_tallies(tree, goal, @examined, end, @tally, finding.tally)
  @tally = tally.join(@tally.take(), finding.tally)
  @examined = end
}

// No setting outranks the one at this position, and it outranks all with lower register values.
pub spec fn is_first_best(tree: Tree, goal: Goal, at: Int) -> Bool {
  score_of_position(tree, goal, at) is not none
    and every i in 0..setting.all(tree).size {
      not outranks(score_of_position(tree, goal, i), score_of_position(tree, goal, at), goal)
    }
    and every i in 0..at {
      outranks(score_of_position(tree, goal, at), score_of_position(tree, goal, i), goal)
    }
}

// At the speed in README.md, this would take decades.
pub fn too_many_settings(tree: Tree) -> never {
  // The claims let this panic off, so it mustn't be reached for any smaller search.
  proved require setting.all(tree).size > 1 << 56

  panic("more than 2^56 shared settings were examined")
}
