import ./samples { plain_port }

fn tree_with(port_count: Size) -> Tree {
  Tree { crystal: 1, stages: [], ports: List.filled(port_count, plain_port(1, 1)) }
}

test "batches double up to the largest size, and fall back to the safe size, and then by half" {
  var pace = Pace(tree_with(1024), 100)
  expect pace.batch_size == 32
  for size in [64, 100, 100] {
    pace.grow()
    expect pace.batch_size == size
  }

  for size in [32, 16] {
    pace.shrink()
    expect pace.batch_size == size
  }
}

test "a batch is cheap until it has spent over a quarter of its budget" {
  var work = Budget(100)
  work.spend(25)
  expect work.was_cheap()
  work.spend(1)
  expect not work.was_cheap()
}
