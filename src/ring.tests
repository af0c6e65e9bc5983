import ./value

// The numbers that are added before and after a stream of the numbers from 1 to `size`.
fn added(size: Size, margin: Margin) -> (List<Int>, List<Int>) {
  var ring = Ring(margin)
  for number in 1..=size { ring.push([Sample { value: value.from_int(number) }]) }
  before = List.filled_by(margin, i => Int(ring.row_before(i)[0].value))
  after = List.filled_by(margin, i => Int(ring.row_after(i)[0].value))
  (before, after)
}

test "the last rows go before, and the first rows after, each in their own order" {
  expect added(5, 1) == ([5], [1])
  expect added(5, 3) == ([3, 4, 5], [1, 2, 3])
  expect added(3, 3) == ([1, 2, 3], [1, 2, 3])
}

test "a short stream goes round as often as it takes" {
  expect added(1, 2) == ([1, 1], [1, 1])
  expect added(2, 3) == ([2, 1, 2], [1, 2, 1])
  expect added(3, 7) == ([3, 1, 2, 3, 1, 2, 3], [1, 2, 3, 1, 2, 3, 1])
}

test "an added row keeps its invalid samples, and is never late" {
  var ring = Ring(1)
  ring.push([Sample { value: 7, tick: 30 }, Sample { value: value.invalid, tick: 9 }])
  expected = [Sample { value: 7 }, Sample { value: value.invalid }]
  expect ring.row_before(0) == expected and ring.row_after(0) == expected
}
