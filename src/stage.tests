fn stage(operation: Operation, low: Int, high: Int) -> Stage {
  factors = Factors { first: 1, last: 256 }
  Stage { name: "a", operation, bits: 8, offset: 1, factors, limits: Limits { low, high } }
}

const ten = Frequency { numerator: 30, divisor: 3 }

test "an output may sit exactly on either limit" {
  expect stage(:multiply, 40, 90).allowed_factors(ten) == Factors { first: 4, last: 9 }
  expect stage(:multiply, 41, 89).allowed_factors(ten) == Factors { first: 5, last: 8 }
  expect stage(:divide, 2, 5).allowed_factors(ten) == Factors { first: 2, last: 5 }
  expect stage(:divide, 3, 4).allowed_factors(ten) == Factors { first: 3, last: 3 }
}

test "wide limits leave the register as the only bound" {
  expect stage(each(Operation.all), 0, 1_000_000).allowed_factors(ten)
    == Factors { first: 1, last: 256 }
}

test "limits that fall between two factors allow none" {
  expect stage(:multiply, 41, 49).allowed_factors(ten) is none
  expect stage(:divide, 6, 9).allowed_factors(ten) is none
}

test "a register holds its factor less the offset" {
  expect stage(:divide, 0, 1).register(1) == 0
  expect stage(:divide, 0, 1).register(256) == 255
}
