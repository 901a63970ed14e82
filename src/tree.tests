import ./stage { Factors, Operation }

fn up_to(operation: Operation, last: Int) -> Stage {
  factors = Factors { first: 1, last }
  Stage { name: "a", operation, bits: 32, offset: 1, factors, limits: frequency.no_limits }
}

test "the dividers may have 48 bits between them, and multipliers don't count" {
  expect dividers_fit([up_to(:divide, 1 << 32), up_to(:multiply, 1 << 32), up_to(:divide, 1 << 16)])
  expect not dividers_fit([up_to(:divide, 1 << 32), up_to(:divide, (1 << 16) + 1)])
  expect not dividers_fit([up_to(:divide, 1 << 32), up_to(:divide, 1 << 32)])
}
