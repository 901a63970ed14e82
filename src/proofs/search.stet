// Why the best of the batches' winners is the best setting of all.
part of search

spec fn Standings.is_right(self, tree: Tree, goal: Goal) -> Bool {
  settings = setting.all(tree)
  (record, position) = (@leader?.score, @leader?.position else 0)
  if @leader is some(best) and settings.get(position) != best.factors { return false }
  if @is_exact() {
    leads(tree, goal, settings.size, record, position)
      and @examined == position + 1
      and @tally is none
  } else {
    leads(tree, goal, @examined, record, position) and is_tallied(tree, goal, 0, @examined, @tally)
  }
}

// `best` is the best score of the first `count` settings, and the one at `at` is the first with it.
spec fn leads(tree: Tree, goal: Goal, count: Int, best: Score?, at: Int) -> Bool {
  opaque
  every i in 0..count { not outranks(score_of_position(tree, goal, i), best, goal) }
    and if best is not none {
      0 <= at < count
        and score_of_position(tree, goal, at) == best
        and every i in 0..at { outranks(best, score_of_position(tree, goal, i), goal) }
    }
}

// The record may have improved from `earlier` since the batch began.
proof fn merge(
  tree: Tree,
  goal: Goal,
  first: Int,
  earlier: Score?,
  leader: Leader?,
  count: Int,
  finding: Finding,
) {
  spec record = leader?.score
  spec at = leader?.position else 0

  require first >= 0,
    count >= 0,
    leads(tree, goal, first, record, at),
    round.is_verdict(tree, goal, first, count, earlier, finding)
  require not outranks(earlier, record, goal)
  require if finding.winner is some(winner) { winner.at < count }

  claim if finding.winner is some(winner) and outranks(winner.score, record, goal) {
    leads(tree, goal, first + count, winner.score, first + winner.at)
      and not outranks(earlier, winner.score, goal)
  } else {
    leads(tree, goal, first + count, record, at)
  }

  // What outranks the record outranks every setting that the record leads.
  best = if finding.winner is some(winner) { winner.score } else { earlier }
  if outranks(best, record, goal) {
    score.ranks_are_ordered(best, record, earlier, goal)
    prove every i in 0..first {
      outranks(best, score_of_position(tree, goal, i), goal)
        and not outranks(score_of_position(tree, goal, i), best, goal)
    }
  }
}

proof fn join_tallies(
  tree: Tree,
  goal: Goal,
  middle: Int,
  end: Size,
  first: Tally?,
  second: Tally?,
) {
  require is_tallied(tree, goal, 0, middle, first), is_tallied(tree, goal, middle, end, second)
  claim tally.can_join(first, second)
  claim every total: Tally? {
    if tally.is_join(first, second, total) { is_tallied(tree, goal, 0, end, total) }
  }

  if goal is :fit(_) {
    clocks = setting.clocks(tree)
    tally.join_is_right(tree.ports, clocks[0..middle], clocks[middle..end], first, second)
  }
}

proof fn tally_shows_usable(tree: Tree, goal: Goal, total: Tally?) {
  require is_tallied(tree, goal, 0, setting.all(tree).size, total)
  claim (total is not none)
    == (goal is :fit(_)
      and any clock in setting.clocks(tree) { tally.is_usable(tree.ports, clock) })
  claim if goal is :fit(_) and total is none {
    every at in 0..setting.all(tree).size { score_of_position(tree, goal, at) is none }
  }
}
