import random
import ./config
import ./model { Outcome, Timed }
import ./random_grids { Temper, any_machine, any_stream, config_text, declare_delays }

// `near` doubles a sample in 1 cycle, and `far` adds one to that in 2 more.
const two_outputs = """
  grid 1 3
  input a west 0
  output near north 0
  output far east 0
  cell 0 0: mul west 2
  cell 0 1: pass west
  cell 0 2: add west 1
  """

fn start(read_every: Count = 1) -> Emulator {
  Emulator(Dataflow(config.parse(two_outputs)), 1, read_every, block_size: 4)
}

fn Emulator.run(edit self, samples: [(Value, Tick)]) -> List<Text> {
  var rows = List<Text>()
  for (number, tick) in samples {
    @add_row([Sample { value: number, tick }], row => rows.push(describe(row)))
  }

  @finish(row => rows.push(describe(row)))
  rows
}

fn describe(row: [Sample]) -> Text {
  row.map(sample => "{Int(sample.value)}@{sample.tick}").join(" ")
}

test "results with different delays are lined up by their rows" {
  var emulator = start()
  expect emulator.run([(1, 0), (2, 0), (3, 0)]) == ["2@1 3@3", "4@2 5@4", "6@3 7@5"]
  expect emulator.timeline.cycles == 6
}

test "a late sample holds back the results that are already on their way" {
  var emulator = start()
  expect emulator.run([(1, 0), (2, 0), (3, 10)]) == ["2@1 3@11", "4@10 5@12", "6@11 7@13"]
}

test "a full output holds back the other one too" {
  var emulator = start(read_every: 5)
  expect emulator.run([(1, 0), (2, 0), (3, 0)]) == ["2@1 3@7", "4@2 5@8", "6@7 7@13"]
}

test "an empty stream runs no cycles" {
  var emulator = start()
  expect emulator.run([]) == [] and emulator.timeline.now == 0
}

type Refused {}

test "a row isn't emitted again after `emit` has failed" {
  var emulator = start(), rows = List<Text>()
  for number in 1..=3 {
    emulator.add_row([Sample { value: Value(number) }], _ => {})
  }

  refused = each(1..=3)
  expect emulator.finish(row => {
    rows.push(describe(row))
    if rows.size == refused { fail Refused {} }
  }) fails Refused {}

  emulator.finish(row => rows.push(describe(row)))
  expect rows == ["2@1 3@3", "4@2 5@4", "6@3 7@5"]
}

test "results don't pile up" {
  var emulator = start(read_every: 1000)
  for _ in 0..1000 {
    emulator.add_row([Sample { value: 1 }], _ => {})
    expect emulator.outlets.all(outlet => outlet.values.size <= 2 and outlet.ticks.size <= 5)
  }
}

fn record(edit outcome: Outcome, row: [Sample]) {
  for i, sample in row {
    number: Int? = if sample.value.is_valid() { Int(sample.value) } else { none }
    outcome.results[i].push(Timed { number, tick: sample.tick })
  }
}

// Runs a stream with flushes at random, and describes the run in the model's terms.
fn Emulator.outcome(
  take self,
  stream: [List<Timed>],
  edit rng: random.Rng,
  flush_chance: F64 = 0.1,
) -> Outcome {
  var outcome = Outcome { results: List.filled(@outlets.size, List<Timed>()) }
  for samples in stream {
    row = samples.map(sample => Sample {
      value: if sample.number is some(number) { Value(number) } else { value.invalid },
      tick: sample.tick,
    })

    @add_row(row, results => record(edit outcome, results))
    while rng.chance(flush_chance) { @flush(results => record(edit outcome, results)) }
  }

  @finish(results => record(edit outcome, results))
  outcome.cycles = @timeline.cycles
  outcome.input_pauses = @timeline.input_pauses
  outcome.output_pauses = @timeline.output_pauses
  for cell, usage in @engine.usage() {
    outcome.usage[(cell.row, cell.column)] = [usage.computed, usage.routed, usage.overflowed]
  }

  outcome
}

// A small run has tiny blocks. A full one has over two of the command's own, which are mostly full.
table RunSize | longest_side: Size | fewest_rows: Size | most_rows: Size | flush_chance: F64 {
  small       | 4                  | 0                 | 24              | 0.1
  full        | 12                 | 513               | 600             | 0.001
}

fn compare_with_model(
  seed: u64,
  size: RunSize,
  temper: Temper = :wild,
  has_delays: Bool = false,
) -> (Dataflow, Outcome) {
  var rng = random.new(seed), machine = any_machine(edit rng, size.longest_side, temper)
  if has_delays { declare_delays(edit rng, edit machine, 30) }
  stream = any_stream(edit rng, machine, rng.between(size.fewest_rows, size.most_rows), temper)
  flow = Dataflow(config.parse(config_text(machine)))
  for i, port in machine.outputs { expect machine.delay(port) == flow.taps[i].delay }

  emulator = match size {
    :small => Emulator(flow, machine.depth, machine.read_every, block_size: rng.between(1, 12))
    :full => Emulator(flow, machine.depth, machine.read_every)
  }

  expected = machine.run(stream)
  expect emulator.outcome(stream, edit rng, size.flush_chance) == expected
  (flow, expected)
}

test "values, ticks, delays and usage match the model's" (seed: u64) {
  for has_delays in [false, true] { _ = compare_with_model(seed, :small, has_delays: has_delays) }
}

test "the random grids give valid results, overflows and both kinds of pause" {
  outcomes = List.filled_by(100, seed => compare_with_model(u64(seed), :small).1)
  results = outcomes.flat_map(outcome => outcome.results.join([]))
  expect results.count(item => item.number is not none) > results.size / 3
  expect outcomes.count(outcome => outcome.usage.any((_, counts) => counts[2] > 0)) > 20
  expect outcomes.count(outcome => outcome.input_pauses > 0 and outcome.output_pauses > 0) > 10
}

test "large grids and long streams match the model too" (seed: u64, temper: Temper) {
  set_time_limit(120s)
  _ = compare_with_model(seed, :full, temper)
}

test "the calm grids have feedback, long delays, and results that still vary at the end" {
  set_time_limit(120s)
  runs = List.filled_by(12, seed => compare_with_model(u64(seed), :full, :calm))
  lively = runs.filter(((_, outcome)) => outcome.results.any(results => {
    Set.of(results[512..].map(item => item.number)).size > 5
  }))

  expect runs.all(((_, outcome)) => outcome.results.join([]).all(item => item.number is not none))
  expect lively.count(((flow, _)) => flow.groups.any(group => group.nodes.size > 16)) >= 2
  expect lively.count(((flow, _)) => flow.taps.any(tap => tap.delay > 8)) >= 2
}

test "pauses change no result, and without them each leaves after its fixed delay" (
  seed: u64,
  has_delays: Bool,
) {
  var rng = random.new(seed), machine = any_machine(edit rng)
  if has_delays { declare_delays(edit rng, edit machine, 300) }
  flow = Dataflow(config.parse(config_text(machine)))
  late = any_stream(edit rng, machine, rng.below(25))
  prompt = late.map(row => row.map(sample => Timed { ..sample, tick: 0 }))

  paused = Emulator(flow, machine.depth, 40).outcome(late, edit rng)
  smooth = Emulator(flow, 1, 1).outcome(prompt, edit rng)
  expect paused.usage == smooth.usage and paused.cycles == smooth.cycles
  for i, tap in flow.taps {
    expect paused.results[i].map(item => item.number) == smooth.results[i].map(item => item.number)
    expect smooth.results[i].map(item => item.tick)
      == List.filled_by(late.size, row => row * machine.period + tap.delay)
  }
}

test "a row's results don't depend on the rows after it" (seed: u64, temper: Temper) {
  var rng = random.new(seed)
  machine = any_machine(edit rng, longest_side: 8, temper: temper)
  flow = Dataflow(config.parse(config_text(machine)))
  stream = any_stream(edit rng, machine, 40, temper)
  length = rng.below(40)

  whole = Emulator(flow, 1, 1).outcome(stream, edit rng)
  cut_off = Emulator(flow, 1, 1).outcome(stream[..length], edit rng)
  for i, results in cut_off.results {
    expect results.map(item => item.number) == whole.results[i][..length].map(item => item.number)
  }
}
