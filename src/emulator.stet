// Runs rows of samples through a grid, and gives back a row of results for each.
//
// A row enters in each rotation. The engine says what each output gets, and the timeline says when.

import ./dataflow { Dataflow }
import ./engine { Engine }
import ./machine { Sample }
import ./timing { Count, OutOfTicks, Tick, Timeline }
import ./value { Value }

// An output, with the results that are waiting for the rest of their rows.
type Outlet {
  phase: Size,
  lag: Size,  // A row's result leaves this many rotations after the row enters.
  values: List<Value> = [],
  ticks: List<Tick> = [],
}

// An output takes nothing before the first row's result has come, or after the last row's has gone.
fn Outlet.is_due(self, rotation: Int, rows: Int) -> Bool { 0 <= rotation - @lag < rows }

pub type Emulator {
  pub readonly flow: Dataflow,
  pub readonly engine: Engine,
  pub readonly timeline: Timeline,
  pub readonly rows: Int = 0,
  outlets: List<Outlet>,
  rotations: Int = 0,
  is_due: List<Bool>,  // Scratch space, with an item for each output.
}

// `block_size` affects only speed and memory.
pub fn Emulator.new(
  take flow: Dataflow,
  queue_depth: Count,
  read_every: Count,
  block_size: Size = 256,
) -> Emulator {
  period = flow.config.period
  outlets = flow.taps.map(tap => Outlet { phase: tap.delay % period, lag: tap.delay / period })
  Emulator {
    engine: Engine(flow, block_size),
    timeline: Timeline(outlets.size, queue_depth, read_every),
    is_due: List.filled(outlets.size, false),
    outlets,
    flow,
  }
}

// Feeds in a row, which has a sample for each input. Results reach `emit` a block at a time.
pub fn Emulator.add_row<E>(edit self, row: [Sample], emit: fn([Sample]) fails E) {
  require row.size == @flow.config.inputs.size

  @rows += 1
  @rotate(row, emit)
}

// Ends the stream. The grid runs on with invalid inputs until the last row's results have left.
pub fn Emulator.finish<E>(edit self, emit: fn([Sample]) fails E) {
  if @rows == 0 { return }
  empty_row = List.filled(@flow.config.inputs.size, Sample { value: value.invalid })
  longest_lag = @outlets.map(outlet => outlet.lag).max() else panic("a grid has an output")
  while @rotations < @rows + longest_lag { @rotate(empty_row, emit) }
  @flush(emit)
}

fn Emulator.rotate<E>(edit self, row: [Sample], emit: fn([Sample]) fails E) {
  for phase in 0..@flow.config.period {
    var arrival: Tick = 0
    for i, input in @flow.config.inputs {
      if input.phase == phase { arrival = max(arrival, row[i].tick) }
    }

    for i, outlet in @outlets {
      @is_due[i] = outlet.phase == phase and outlet.is_due(@rotations, @rows)
    }

    tick = @timeline.run_cycle(arrival, @is_due)
    for i, edit outlet in @outlets {
      if @is_due[i] { outlet.ticks.push(tick) }
    }
  }

  @engine.load(row)
  @rotations += 1
  if @engine.uncomputed == @engine.block_size { @flush(emit) }
}

// Emits every row whose results have all left the grid, without waiting for a full block.
pub fn Emulator.flush<E>(edit self, emit: fn([Sample]) fails E) {
  @engine.run_block()
  first_rotation = @rotations - @engine.last_block_size
  for i, edit outlet in @outlets {
    for offset, taken in @engine.output(i) {
      if outlet.is_due(first_rotation + offset, @rows) { outlet.values.push(taken) }
    }
  }

  complete = @outlets.map(outlet => outlet.values.size).min() else panic("a grid has an output")
  var row = List<Sample>()
  for at in 0..complete {
    row.clear()
    for outlet in @outlets {
      row.push(Sample { value: outlet.values[at], tick: outlet.ticks[at] })
    }

    emit(row)
  }

  for edit outlet in @outlets {
    outlet.values.remove_range(0, complete)
    outlet.ticks.remove_range(0, complete)
  }
}
