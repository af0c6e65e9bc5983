import ./config

// `near` doubles a sample in 1 cycle, and `far` adds one to that in 2 more.
const two_outputs = """
  grid 1 3
  input a west 0
  output near north 0
  output far east 0
  cell 0 0: mul west 2
  cell 0 1: pass west
  cell 0 2: add west 1
  """

fn start(read_every: Count = 1) -> Emulator {
  Emulator(Dataflow(config.parse(two_outputs)), 1, read_every, block_size: 4)
}

fn Emulator.run(edit self, samples: [(Value, Tick)]) -> List<Text> {
  var rows = List<Text>()
  for (number, tick) in samples {
    @add_row([Sample { value: number, tick }], row => rows.push(describe(row)))
  }

  @finish(row => rows.push(describe(row)))
  rows
}

fn describe(row: [Sample]) -> Text {
  row.map(sample => "{Int(sample.value)}@{sample.tick}").join(" ")
}

test "results with different delays are lined up by their rows" {
  var emulator = start()
  expect emulator.run([(1, 0), (2, 0), (3, 0)]) == ["2@1 3@3", "4@2 5@4", "6@3 7@5"]
  expect emulator.timeline.cycles == 6
}

test "a late sample holds back the results that are already on their way" {
  var emulator = start()
  expect emulator.run([(1, 0), (2, 0), (3, 10)]) == ["2@1 3@11", "4@10 5@12", "6@11 7@13"]
}

test "a full output holds back the other one too" {
  var emulator = start(read_every: 5)
  expect emulator.run([(1, 0), (2, 0), (3, 0)]) == ["2@1 3@7", "4@2 5@8", "6@7 7@13"]
}

test "an empty stream runs no cycles" {
  var emulator = start()
  expect emulator.run([]) == [] and emulator.timeline.now == 0
}

test "results don't pile up" {
  var emulator = start(read_every: 1000)
  for _ in 0..1000 {
    emulator.add_row([Sample { value: 1 }], _ => {})
    expect emulator.outlets.all(outlet => outlet.values.size <= 2 and outlet.ticks.size <= 5)
  }
}
