import ./value { invalid }

const largest = Value(2_147_483_647)

test "each operation, worked by hand" {
  results = Operation.all.map(operation => Int(operation.apply(-7, 8192, 5)))
  expect results == [-7, -7, 8185, -8199, -57_344, -57_339, -3, -7, 8192, 7, 1, 8192]
}

test "scale rounds to the nearest number, and a half goes up" {
  results = [-6, -3, -2, -1, 1, 2, 3, 6].map(n => Int(Operation.scale.apply(Value(n), 4096, 0)))
  expect results == [-1, -1, 0, 0, 0, 1, 1, 2]
}

test "an answer that doesn't fit is invalid" {
  expect Operation.add.apply(largest, 0, 0) == largest
  expect Operation.add.apply(largest, each(1, 2, largest), 0) == invalid
  expect Operation.sub.apply(-largest, each(1, 2), 0) == invalid
  expect Operation.mul.apply(65_536, 65_536, 0) == invalid
}

test "only the final answer has to fit" {
  expect Operation.mac.apply(largest, 2, -largest) == largest
  expect Operation.scale.apply(largest, 16_384, 0) == largest
}

test "zero times an invalid value is invalid" {
  expect Operation.mul.apply(0, invalid, 0) == invalid
}

test "select needs its condition and the operand that it chooses" {
  expect Operation.select.apply(1, 5, invalid) == 5
  expect Operation.select.apply(0, invalid, 6) == 6
  expect Operation.select.apply(0, 5, invalid) == invalid
  expect Operation.select.apply(invalid, 5, 5) == invalid
}
