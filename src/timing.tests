test "with prompt inputs and a prompt reader, the grid never pauses" {
  var timeline = Timeline(1, 1, 1)
  expect List.filled_by(4, _ => timeline.run_cycle(0, [true])) == [0, 1, 2, 3]
}

test "a late sample pauses the grid, and an early one waits" {
  var timeline = Timeline(1, 1, 1)
  expect [0, 5, 2, 7].map(arrival => timeline.run_cycle(arrival, [true])) == [0, 5, 6, 7]
  expect (timeline.cycles, timeline.input_pauses, timeline.output_pauses) == (4, 4, 0)
}

test "a slow reader pauses the grid once its queue is full" {
  // The results are read in ticks 1, 11, 21 and 31.
  var timeline = Timeline(1, 2, 10)
  expect List.filled_by(5, _ => timeline.run_cycle(0, [true])) == [0, 1, 2, 11, 21]
  expect (timeline.cycles, timeline.input_pauses, timeline.output_pauses) == (5, 0, 17)
}

test "a full queue doesn't stop a cycle that has nothing for it" {
  var timeline = Timeline(2, 1, 10)
  for _ in 0..2 { _ = timeline.run_cycle(0, [true, false]) }
  expect timeline.run_cycle(0, [false, true]) == 2

  // Ticks 3 and 4 lack both a sample and room, and count against the input.
  expect timeline.run_cycle(5, [true, true]) == 11
  expect (timeline.input_pauses, timeline.output_pauses) == (2, 6)
}

test "the clock doesn't wrap around" {
  var timeline = Timeline(1, 2_147_483_647, 2_147_483_647)
  expect timeline.run_cycle(max_tick - 1, [true]) == max_tick - 1
  expect timeline.run_cycle(0, [true]) fails OutOfTicks {}
}
