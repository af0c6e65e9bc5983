test "a step on constants is worked out as its word would" {
  var steps = Steps()
  expect steps.apply(:mac, [:constant(100_000), :constant(3), :constant(1)]) == :constant(300_001)
  expect steps.apply(:mul, [:constant(65_536), :constant(32_768)]) == :constant(value.invalid)
  expect steps.list.is_empty()
}

test "a step that mentions an input is kept, whatever its constants are" {
  var steps = Steps()
  a = steps.input(0)
  zero = steps.apply(:mul, [:constant(0), a])
  five = steps.apply(:select, [:constant(1), :constant(5), a])
  expect steps.reach(zero) == 0 and steps.initial(zero) == value.invalid
  expect steps.reach(five) == 0 and steps.initial(five) == 5
}

test "a step is shared only with one that has the same operands, from the same rows" {
  var steps = Steps()
  a = steps.input(0)
  rise = steps.apply(:sub, [a.later(1), a])
  expect steps.apply(:sub, [a.later(1), a]) == rise
  expect steps.apply(:sub, [a, a.later(1)]) != rise
}

test "a term reaches as far as its latest sample" {
  var steps = Steps()
  a = steps.input(0)
  sum = steps.apply(:add, [a.later(-5), a.later(-2)])
  expect steps.reach(sum) == -2 and steps.reach(sum.later(3)) == 1
}
