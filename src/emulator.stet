// Runs rows of samples through a grid, and gives back a row of results for each.
//
// A row enters in each rotation. The engine says what each output gets, and the timeline says when.

part proofs/emulator, proofs/pauses

import ./config { Port }
import ./dataflow { Dataflow, Tap }
import ./engine { Engine }
import ./machine { Sample }
import ./timing { Count, OutOfTicks, Queue, Tick, Timeline }
import ./value { Value }

// An output, with the results that are waiting for the rest of their rows.
type Outlet {
  phase: Size,
  lag: Size,  // A row's result leaves this many rotations after the row enters.
  values: List<Value> = [],
  ticks: List<Tick> = [],
}

// An output takes nothing before the first row's result has come, or after the last row's has gone.
fn Outlet.is_due(self, rotation: Int, rows: Int) -> Bool { 0 <= rotation - @lag < rows }

pub type Emulator {
  pub readonly flow: Dataflow,
  pub readonly engine: Engine,
  pub readonly timeline: Timeline,
  pub readonly rows: Int = 0,
  pub readonly results: ProofOnly<List<List<Sample>>> = proof_only([]),  // All that `emit` has had.
  outlets: List<Outlet>,
  longest_lag: Size,
  rotations: Int = 0,
  emitted: Size = 0,   // How many of the outlets' rows have been emitted, and not yet removed.
  is_due: List<Bool>,  // Scratch space, with an item for each output.
}
  // The nth row of results is the nth row's: each is what the processor shows beside its output,
  // the output's delay after that row's rotation began. No arrival, queue or block has a part in
  // that.
  claim @results.size <= @rows
  claim every row, results in @results {
    results.size == @flow.taps.size and every output, sample in results {
      sample.value == result_of(@flow, @engine.rows, output, row)
    }
  }
  // Each result leaves in the cycle that's its output's delay after its row began.
  claim every row, results in @results {
    every output, sample in results { has_left(@flow, @timeline, output, row, sample.tick) }
  }
  // The grid waits for exactly the ports that are due in a cycle, and no longer than it has to.
  claim every cycle in 0..@engine.rows.size * @flow.config.period {
    ran_at_first_chance(@flow, @engine.rows, @rows, @timeline, cycle)
  }
  claim is_consistent(self)
  claim every method {
    identical(@flow, old @flow) and have_same_settings(old @timeline.queues, @timeline.queues)
  }

// `@engine.rows` has the rows that were added, and then the empty ones that `finish` ran.
pub spec fn result_of(flow: Dataflow, rows: [List<Sample>], output: Int, row: Int) -> Value {
  require 0 <= output < flow.taps.size

  cell = machine.beside(flow.config, flow.config.outputs[output])
  machine.shown(flow.config, rows, cell, leaving_cycle(flow, output, row))
}

pub spec fn leaving_cycle(flow: Dataflow, output: Int, row: Int) -> Int {
  require 0 <= output < flow.taps.size

  row * flow.config.period + flow.taps[output].delay
}

// The row's result left the grid in this tick, and took the row's place in the output's queue.
pub spec fn has_left(flow: Dataflow, timeline: Timeline, output: Int, row: Int, tick: Int) -> Bool {
  0 <= output < min(flow.taps.size, timeline.queues.size)
    and timeline.ticks.get(leaving_cycle(flow, output, row)) is some(ran_at)
    and ran_at == tick
    and timeline.queues[output].push_ticks.get(row) == ran_at
}

pub spec fn ran_at_first_chance(
  flow: Dataflow,
  stream: [List<Sample>],
  rows: Int,
  timeline: Timeline,
  cycle: Int,
) -> Bool {
  opaque

  tick = timeline.ticks.get(cycle) else return false
  earliest = timing.tick_after(timeline.ticks, cycle)
  tick >= earliest
    and ports_are_ready(flow, stream, rows, timeline.queues, cycle, tick)
    and (tick == earliest
      or not ports_are_ready(flow, stream, rows, timeline.queues, cycle, tick - 1))
}

// Each sample that enters in the cycle has arrived, and each result that leaves in it has room.
spec fn ports_are_ready(
  flow: Dataflow,
  stream: [List<Sample>],
  rows: Int,
  queues: [Queue],
  cycle: Int,
  tick: Int,
) -> Bool {
  period = flow.config.period
  (every input, port in flow.config.inputs {
    if port.phase == cycle % period {
      machine.sample_at(stream, cycle / period, input).tick <= tick
    }
  })
    and every output in 0..min(flow.taps.size, queues.size) {
      if row_leaving(flow, output, cycle) is some(row) and row < rows {
        queues[output].has_room(row, tick)
      }
    }
}

// The row whose result would leave by the output in this cycle, if the stream were long enough.
spec fn row_leaving(flow: Dataflow, output: Int, cycle: Int) -> Int? {
  require 0 <= output < flow.taps.size

  since_first = cycle - flow.taps[output].delay
  if since_first >= 0 and since_first % flow.config.period == 0 {
    since_first / flow.config.period
  } else {
    none
  }
}

// Two runs of a grid on the same numbers give the same results, however they're paused or flushed.
pub proof fn pauses_change_no_result(a: Emulator, b: Emulator, row: Int, output: Int) {
  require identical(a.flow, b.flow)
  require every at in 0..max(a.engine.rows.size, b.engine.rows.size) {
    every input in 0..a.flow.config.inputs.size {
      machine.sample_at(a.engine.rows, at, input).value
        == machine.sample_at(b.engine.rows, at, input).value
    }
  }

  require 0 <= row < min(a.results.size, b.results.size), 0 <= output < a.flow.taps.size
  claim a.results[row][output].value == b.results[row][output].value

  cell = machine.beside(a.flow.config, a.flow.config.outputs[output])
  machine.nothing_outruns_the_clock(
    a.flow.config,
    a.engine.rows,
    b.engine.rows,
    cell,
    leaving_cycle(a.flow, output, row),
  )
}

// A result is never early, and is late by no more than the grid has paused.
pub proof fn only_pauses_add_to_the_delay(run: Emulator, row: Int, output: Int) {
  require 0 <= row < run.results.size, 0 <= output < run.flow.taps.size
  claim 0
    <= run.results[row][output].tick - (row * run.flow.config.period + run.flow.taps[output].delay)
    <= run.timeline.input_pauses + run.timeline.output_pauses
}

// The results that are waiting are limited by the grid and the block, and not by the stream. So are
// those that have been emitted and not yet removed.
pub spec fn Emulator.holds_little(self) -> Bool {
  @emitted <= @longest_lag / 8 and every outlet in @outlets {
    outlet.values.size - @emitted <= @longest_lag
      and outlet.ticks.size - @emitted <= @longest_lag + @engine.uncomputed
  }
}

// `block_size` affects only speed and memory.
pub fn Emulator.new(
  take flow: Dataflow,
  queue_depth: Count,
  read_every: Count,
  block_size: Size = 256,
) -> Emulator {
  claim identical(result.flow, flow) and result.rows == 0 and result.engine.rows.is_empty()
  claim result.holds_little()
  claim every queue in result.timeline.queues {
    queue.depth == queue_depth and queue.read_every == read_every
  }

  period = flow.config.period
  outlets = flow.taps.map(tap => Outlet { phase: tap.delay % period, lag: tap.delay / period })
  Emulator {
    engine: Engine(flow, block_size),
    timeline: Timeline(outlets.size, queue_depth, read_every),
    longest_lag: outlets.map(outlet => outlet.lag).max() else panic("a grid has an output"),
    is_due: List.filled(outlets.size, false),
    outlets,
    flow,
  }
}

// Feeds in a row, which has a sample for each input. Results reach `emit` a block at a time.
pub fn Emulator.add_row<E>(edit self, row: [Sample], emit: fn([Sample]) fails E) {
  require row.size == @flow.config.inputs.size
  require @rows == @rotations  // The stream hasn't ended.
  claim if succeeds {
    @rows == old @rows + 1 and @engine.rows == old @engine.rows + [row]
  }

  claim if succeeds and old @holds_little() { @holds_little() }

  @rotate(row, @rows + 1, emit)
}

// Ends the stream. The grid runs on with invalid inputs until the last row's results have left.
pub fn Emulator.finish<E>(edit self, emit: fn([Sample]) fails E) {
  // No row is left without its results.
  claim if succeeds { @results.size == @rows }
  claim @rows == old @rows
  claim adds_only_empty_rows(old @engine.rows, @engine.rows)

  if @rows == 0 { return }
  empty_row = List.filled(@flow.config.inputs.size, Sample { value: value.invalid })
  while @rotations < @rows + @longest_lag { @rotate(empty_row, @rows, emit) }

  @flush(emit)
}

pub spec fn adds_only_empty_rows(before: [List<Sample>], after: [List<Sample>]) -> Bool {
  before.is_prefix_of(after) and every row in before.size..after.size {
    every sample in after[row] { sample == Sample { value: value.invalid } }
  }
}

// `rows` is how many the stream has had, including this one unless it's empty.
fn Emulator.rotate<E>(edit self, row: [Sample], rows: Int, emit: fn([Sample]) fails E) {
  require @timeline.cycles == @rotations * @flow.config.period  // The clock hasn't run out.
  proved require row.size == @flow.config.inputs.size
  proved require rows == @rows or (rows == @rows + 1 and @rows == @rotations)
  claim if succeeds { @engine.rows == old @engine.rows + [row] and @rows == rows }
  claim @engine.rows == old @engine.rows or @engine.rows == old @engine.rows + [row]
  claim @rows == old @rows or @rows == rows
  claim if succeeds and old @holds_little() { @holds_little() }

  spec stream = @engine.rows + [row]
  spec first_row = @results.size - @emitted
  for phase in 0..@flow.config.period {
    invariant have_ticks(@flow, @timeline, @outlets, first_row)
    invariant is_at_phase(@flow, @timeline, @outlets, @rotations, phase, rows)
    invariant every cycle in old @timeline.cycles..@timeline.cycles {
      ran_at_first_chance(@flow, stream, rows, @timeline, cycle)
    }

    proof past_is_kept(
      @flow,
      old @timeline,
      @timeline,
      @engine.rows,
      @rows,
      @rotations * @flow.config.period,
    )
    arrival = last_arrival(@flow.config.inputs, row, phase)
    for i, outlet in @outlets {
      @is_due[i] = outlet.phase == phase and outlet.is_due(@rotations, rows)
    }

    spec timeline = @timeline
    spec outlets = @outlets
    tick = @timeline.run_cycle(arrival, @is_due)
    for i, edit outlet in @outlets {
      if @is_due[i] { outlet.ticks.push(tick) }
    }

    spec cycle = Cycle {
      flow: @flow,
      rotation: @rotations,
      phase,
      rows,
      is_due: @is_due,
      tick,
      before: timeline,
      after: @timeline,
    }

    proof waits_for_its_ports(cycle, outlets, @longest_lag, @engine.rows, row, arrival)
    proof results_leave_on_time(cycle, outlets, @outlets, @longest_lag, first_row)
    proof cycle_is_later(cycle, old @timeline)
    prove every past in old @timeline.cycles..timeline.cycles {
      ran_at_first_chance(@flow, stream, rows, @timeline, past)
    } by {
      cycle_stays_on_time(@flow, timeline, @timeline, stream, rows, past)
    }
  }

  proof later_row_changes_no_cycle(@flow, @timeline, @engine.rows, row, @rows, rows)
  proof later_row_changes_no_result(@flow, @engine.rows, row)
  @engine.load(row)
  @rows = rows
  @rotations += 1
  if @engine.uncomputed == @engine.block_size { @flush(emit) }
}

// When the last of the samples that enter in this phase arrives.
fn last_arrival(inputs: [Port], row: [Sample], phase: Size) -> Tick {
  require row.size == inputs.size
  claim is_last_arrival(inputs, row, phase, result)

  var arrival: Tick = 0
  for i, input in inputs {
    if input.phase == phase { arrival = max(arrival, row[i].tick) }
  }

  arrival
}

// Emits every row whose results have all left the grid, without waiting for a full block.
pub fn Emulator.flush<E>(edit self, emit: fn([Sample]) fails E) {
  claim if succeeds {
    @results.size == (@engine.rows.size - @longest_lag).clamp(0, @rows)
  }

  claim if succeeds and @timeline.cycles == @engine.rows.size * @flow.config.period {
    @holds_little()
  }

  claim @rows == old @rows
    and @engine.rows == old @engine.rows
    and identical(@timeline, old @timeline)

  @collect()
  complete = @outlets.map(outlet => outlet.values.size).min() else panic("a grid has an output")
  var row = List<Sample>()
  while @emitted < complete {
    invariant @emitted <= complete and @results.size - @emitted == old @results.size - old @emitted
    invariant is_consistent(self)
    invariant every at, results in @results {
      results.size == @flow.taps.size and every output, sample in results {
        sample.value == result_of(@flow, @engine.rows, output, at)
      }
    }

    row.clear()
    for i, outlet in @outlets {
      invariant row.size == i and every j in 0..i {
        row[j].value == @outlets[j].values[@emitted] and row[j].tick == @outlets[j].ticks[@emitted]
      }

      row.push(Sample { value: outlet.values[@emitted], tick: outlet.ticks[@emitted] })
    }

    @emitted += 1
    deliver(row, emit, edit @results)
  }

  // Removing rows moves all that are still waiting, and a long delay can keep a million waiting.
  if @emitted <= @longest_lag / 8 { return }

  spec before = @outlets
  for i, edit outlet in @outlets {
    invariant every j in 0..i {
      @outlets[j] == Outlet {
        ..before[j],
        values: before[j].values[complete..],
        ticks: before[j].ticks[complete..],
      }
    }

    outlet.values.remove_range(0, complete)
    outlet.ticks.remove_range(0, complete)
  }

  @emitted = 0
}

// Runs the engine, and gives each outlet the results that it took.
fn Emulator.collect(edit self) {
  claim @engine.uncomputed == 0 and @engine.rows == old @engine.rows
  claim identical(self, Emulator { ..old self, engine: @engine, outlets: @outlets })

  @engine.run_block()
  first_rotation = @rotations - @engine.last_block_size
  spec first_row = @results.size - @emitted
  for i, edit outlet in @outlets {
    invariant every j in i..@outlets.size { @outlets[j] == (old @outlets)[j] }
    invariant every j in 0..i {
      @outlets[j] == Outlet { ..(old @outlets)[j], values: @outlets[j].values }
    }

    invariant every j in 0..i {
      has_values(@flow, @engine.rows, j, @outlets[j], first_row, @rotations, @rows)
    }

    for offset, taken in @engine.output(i) {
      invariant outlet == Outlet { ..(old @outlets)[i], values: outlet.values }
      invariant has_values(
        @flow,
        @engine.rows,
        i,
        outlet,
        first_row,
        first_rotation + offset,
        @rows,
      )

      proof tap_reads_the_result(@flow, @engine.rows, i, first_rotation + offset)
      if outlet.is_due(first_rotation + offset, @rows) { outlet.values.push(taken) }
    }
  }
}

// Claims about `results` are about what `emit` gets, so this has to be its only caller.
fn deliver<E>(
  row: [Sample],
  emit: fn([Sample]) fails E,
  edit results: ProofOnly<List<List<Sample>>>,
) {
  results = proof_only(results + [row])
  emit(row)
}
