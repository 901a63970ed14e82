// Why the best of the batches' winners is the best setting of all.
part of search

// The walk is at this position, or else it's over and there are no settings from there on.
spec fn is_at(tree: Tree, walk: Walk, has_more: Bool, position: Int) -> Bool {
  if has_more { walk.position(tree) == position } else { position >= setting.all(tree).size }
}

// `best` is the best score of the first `count` settings, and the one at `at` is the first with it.
spec fn leads(tree: Tree, goal: Goal, count: Int, best: Score?, at: Int) -> Bool {
  opaque
  every i in 0..count { not outranks(score_at(tree, goal, i), best, goal) }
    and if best is not none {
      0 <= at < count
        and score_at(tree, goal, at) == best
        and every i in 0..at { outranks(best, score_at(tree, goal, i), goal) }
    }
}

spec fn is_batch(
  tree: Tree,
  goal: Goal,
  first: Int,
  count: Int,
  record: Score?,
  batch: Batch,
) -> Bool {
  batch.size == min(count, setting.all(tree).size - first)
    and if batch.winner is some(winner) { winner.at < batch.size }
    and is_verdict(tree, goal, first, record, batch)
    and is_tallied(tree, goal, first, first + batch.size, batch.tally)
}

// The batch is right about the settings from `first` on, given the record that it had to beat.
spec fn is_verdict(tree: Tree, goal: Goal, first: Int, record: Score?, batch: Batch) -> Bool {
  opaque
  best = if batch.winner is some(winner) { winner.score } else { record }
  every i in first..first + batch.size { not outranks(score_at(tree, goal, i), best, goal) }
    and if batch.winner is some(winner) {
      score_at(tree, goal, first + winner.at) == winner.score
        and every i in first..first + winner.at {
          outranks(winner.score, score_at(tree, goal, i), goal)
        }
    }
}

// The record may have improved from `earlier` since the batch began.
proof fn merge(
  tree: Tree,
  goal: Goal,
  first: Int,
  earlier: Score?,
  record: Score?,
  at: Int,
  batch: Batch,
) {
  require first >= 0,
    leads(tree, goal, first, record, at),
    is_verdict(tree, goal, first, earlier, batch)
  require not outranks(earlier, record, goal)
  require if batch.winner is some(winner) { winner.at < batch.size }
  claim if batch.winner is some(winner) and outranks(winner.score, record, goal) {
    leads(tree, goal, first + batch.size, winner.score, first + winner.at)
      and not outranks(earlier, winner.score, goal)
  } else {
    leads(tree, goal, first + batch.size, record, at)
  }

  // What outranks the record outranks every setting that the record leads.
  best = if batch.winner is some(winner) { winner.score } else { earlier }
  if outranks(best, record, goal) {
    score.ranks_are_ordered(best, record, earlier, goal)
    prove every i in 0..first {
      outranks(best, score_at(tree, goal, i), goal)
        and not outranks(score_at(tree, goal, i), best, goal)
    }
  }
}

proof fn join_tallies(
  tree: Tree,
  goal: Goal,
  middle: Int,
  end: Size,
  first: Tally?,
  second: Tally?,
) {
  require is_tallied(tree, goal, 0, middle, first), is_tallied(tree, goal, middle, end, second)
  claim tally.can_join(first, second)
  claim every total: Tally? {
    if tally.is_join(first, second, total) { is_tallied(tree, goal, 0, end, total) }
  }

  if goal is :fit(_) {
    clocks = setting.clocks(tree)
    tally.join_is_right(tree.ports, clocks[0..middle], clocks[middle..end], first, second)
  }
}

proof fn tally_shows_usable(tree: Tree, goal: Goal, total: Tally?) {
  require is_tallied(tree, goal, 0, setting.all(tree).size, total)
  claim (total is not none)
    == (goal is :fit(_)
      and any clock in setting.clocks(tree) { tally.is_usable(tree.ports, clock) })
  claim if goal is :fit(_) and total is none {
    every at in 0..setting.all(tree).size { score_at(tree, goal, at) is none }
  }
}
