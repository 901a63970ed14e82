// Divides the next stretch of the walk into batches of settings, and examines them on all cores.
import parallel
import ./fit
import ./frequency { Frequency }
import ./pacing { BatchSize, Budget, Pace }
import ./score { Goal, Score, Winner, outranks, score_of_clock, score_of_position }
import ./setting
import ./smallest_error
import ./stage { Factor }
import ./tally { Tally }
import ./tree { Tree }
import ./walk { Walk }

// Settings that are examined together: the next `size` from where `start` is.
pub data Batch { start: Walk, size: BatchSize }

// What came of examining a batch. It has no winner unless one of its settings beat the record.
pub data Finding { winner: Winner?, tally: Tally?, is_cheap: Bool }

// There's a finding for each batch.
pub data Round { batches: List<Batch>, findings: List<Finding> }

// Examines at least one more setting, and leaves the walk after the last. `record` is the score to
// beat, and `worst_port` is the hint that came with it.
pub fn run(
  tree: Tree,
  goal: Goal,
  edit walk: Walk,
  edit pace: Pace,
  record: Score?,
  worst_port: Size?,
) -> Round {
  proved require walk.is_at_setting(tree)
  spec first = (old walk).position(tree) else 0
  claim never panics
  claim terminates
  claim is_right(tree, goal, first, record, result)
  claim walk.position(tree) == end_of(tree, first, result.batches)
  claim end_of(tree, first, result.batches) > first

  start = copy walk
  loop {
    decreases pace.batch_size

    batches = next_batches(tree, edit walk, pace.batch_size)
    findings = examine_all(tree, goal, batches, record, worst_port) catch pacing.Overspent(_) {
      walk = start
      pace.shrink()
      continue
    }

    if findings.all(finding => finding.is_cheap) { pace.grow() }
    return Round { batches, findings }
  }
}

// Takes the walk through the next round's settings, and divides them into batches.
fn next_batches(tree: Tree, edit walk: Walk, batch_size: BatchSize) -> List<Batch> {
  proved require walk.is_at_setting(tree)
  spec first = (old walk).position(tree) else 0
  claim never panics
  claim terminates
  claim are_in_line(tree, first, result) and every batch in result { batch.size <= batch_size }
  claim walk.position(tree) == end_of(tree, first, result) and end_of(tree, first, result) > first

  var batches = List<Batch>()
  for tried in 0..pacing.batches_per_round {
    invariant are_in_line(tree, first, batches)
      and walk.position(tree) == end_of(tree, first, batches)
    invariant if tried == 0 {
      walk.is_at_setting(tree) and batches.size == 0
    } else {
      end_of(tree, first, batches) > first
    }

    start = copy walk
    size = walk.scout(tree, batch_size, pacing.move_limit(tree))
    if size > 0 { batches.push(Batch { start, size }) }
  }

  batches
}

fn examine_all(
  tree: Tree,
  goal: Goal,
  batches: [Batch],
  record: Score?,
  worst_port: Size?,
) -> List<Finding> {
  proved require every batch in batches { is_batch(tree, batch) }
  claim never panics
  claim if fails {
    any batch in batches { batch.size > 1 }
  }

  claim if succeeds { are_findings(tree, goal, batches, record, result) }

  parallel.map(batches, batch => examine(tree, goal, batch, record, worst_port))
}

fn examine(tree: Tree, goal: Goal, batch: Batch, record: Score?, worst_port: Size?) -> Finding {
  proved require is_batch(tree, batch)
  spec first = batch.start.position(tree) else 0
  claim never panics
  claim if succeeds {
    is_finding(tree, goal, first, batch.size, record, result)
  } else {
    batch.size > 1
  }

  clocks = batch.clocks(tree)
  prove clocks == setting.clocks(tree)[first..first + clocks.size]
  prove every i in first..first + clocks.size {
    score_of_position(tree, goal, i) == score_of_clock(tree.ports, goal, clocks[i - first])
  }

  var work = Budget.for_batch(tree)
  match goal {
    :smallest_error => {
      winner = smallest_error.best_clock(tree.ports, clocks, record, worst_port, edit work)
      Finding { winner, tally: none, is_cheap: work.was_cheap() }
    }
    :fit(kept) => {
      survey = fit.survey(tree.ports, kept, clocks, record, edit work)
      Finding { winner: survey.winner, tally: survey.tally, is_cheap: work.was_cheap() }
    }
  }
}

// It stops at the batch's last setting, and never looks for the one after it.
fn Batch.clocks(self, tree: Tree) -> List<Frequency> {
  proved require is_batch(tree, self)
  spec first = @start.position(tree) else 0
  claim never panics
  claim result.size == @size
  claim every at, clock in result { setting.output(tree, setting.all(tree)[first + at]) == clock }

  var walk = copy @start
  _ = walk.seek(tree)
  var clocks: List<Frequency> = [walk.clock(tree)]
  while clocks.size < @size {
    invariant 1 <= clocks.size <= @size and walk.position(tree) == first + clocks.size - 1

    walk.advance(tree, 1)
    clocks.push(walk.clock(tree))
  }

  clocks
}

// Returns the factors of one of the batch's settings.
pub fn Batch.factors(self, tree: Tree, at: Size) -> List<Factor> {
  proved require @start.position(tree) is some(first) and first + at < setting.all(tree).size
  claim never panics
  claim if @start.position(tree) is some(first) { result == setting.all(tree)[first + at] }

  var walk = copy @start
  walk.advance(tree, at)
  walk.factors(tree)
}

// The round covers the settings from `first` on, and each of its findings is right.
pub spec fn is_right(tree: Tree, goal: Goal, first: Int, record: Score?, round: Round) -> Bool {
  are_in_line(tree, first, round.batches)
    and are_findings(tree, goal, round.batches, record, round.findings)
}

spec fn is_batch(tree: Tree, batch: Batch) -> Bool {
  batch.start.position(tree) is some(first) and first + batch.size <= setting.all(tree).size
}

// Each batch begins where the one before it ends, so no setting is left out or examined twice.
spec fn are_in_line(tree: Tree, first: Int, batches: [Batch]) -> Bool {
  every at, batch in batches {
    is_batch(tree, batch) and batch.start.position(tree) == end_of(tree, first, batches[..at])
  }
}

pub spec fn end_of(tree: Tree, first: Int, batches: [Batch]) -> Int {
  batch = batches.last() else return first
  (batch.start.position(tree) else 0) + batch.size
}

spec fn are_findings(
  tree: Tree,
  goal: Goal,
  batches: [Batch],
  record: Score?,
  findings: [Finding],
) -> Bool {
  findings.size == batches.size and every at, finding in findings {
    batches[at].start.position(tree) is some(first)
      and is_finding(tree, goal, first, batches[at].size, record, finding)
  }
}

pub spec fn is_finding(
  tree: Tree,
  goal: Goal,
  first: Int,
  count: Int,
  record: Score?,
  finding: Finding,
) -> Bool {
  is_verdict(tree, goal, first, count, record, finding)
    and if finding.winner is some(winner) { winner.at < count }
    and is_tallied(tree, goal, first, first + count, finding.tally)
}

// The finding is right about the settings from `first` on, given the record that it had to beat.
pub spec fn is_verdict(
  tree: Tree,
  goal: Goal,
  first: Int,
  count: Int,
  record: Score?,
  finding: Finding,
) -> Bool {
  opaque
  best = if finding.winner is some(winner) { winner.score } else { record }
  every i in first..first + count { not outranks(score_of_position(tree, goal, i), best, goal) }
    and if finding.winner is some(winner) {
      score_of_position(tree, goal, first + winner.at) == winner.score
        and every i in first..first + winner.at {
          outranks(winner.score, score_of_position(tree, goal, i), goal)
        }
    }
}

// For the goal `fit`, it's the tally of the settings from `first` up to `end`. The other has none.
pub spec fn is_tallied(tree: Tree, goal: Goal, first: Int, end: Int, total: Tally?) -> Bool {
  0 <= first <= end <= setting.all(tree).size and match goal {
    :smallest_error => total is none
    :fit(_) => tally.is_right(tree.ports, setting.clocks(tree)[first..end], total)
  }
}
