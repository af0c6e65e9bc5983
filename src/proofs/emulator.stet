// Why each row gets its own results, once and in order.

part of emulator

// The outlets hold the results of the rows after those that have been emitted.
spec fn is_consistent(emulator: Emulator) -> Bool {
  flow = emulator.flow
  engine = emulator.engine
  first_row = emulator.results.size - emulator.emitted
  computed = emulator.rotations - engine.uncomputed
  identical(engine.flow, flow)
    and 0 <= emulator.rows <= emulator.rotations
    and emulator.rotations == engine.rows.size
    and first_row >= 0
    and emulator.is_due.size == emulator.outlets.size
    and have_ticks(flow, emulator.timeline, emulator.outlets, first_row)
    and emulator.timeline.cycles >= emulator.rotations * flow.config.period
    and (emulator.timeline.cycles > emulator.rotations * flow.config.period
      or is_at_phase(
        flow,
        emulator.timeline,
        emulator.outlets,
        emulator.rotations,
        0,
        emulator.rows,
      ))
    and are_outlets_of(flow, emulator.outlets, emulator.longest_lag)
    and every output, outlet in emulator.outlets {
      emulator.emitted <= outlet.values.size
        and has_values(flow, engine.rows, output, outlet, first_row, computed, emulator.rows)
    }
}

spec fn are_outlets_of(flow: Dataflow, outlets: [Outlet], longest_lag: Int) -> Bool {
  outlets.size == flow.taps.size
    and (any outlet in outlets { outlet.lag == longest_lag })
    and every output, outlet in outlets {
      delay = flow.taps[output].delay
      outlet.lag == delay / flow.config.period
        and outlet.phase == delay % flow.config.period
        and outlet.lag <= longest_lag
    }
}

// How many results an outlet has taken in the first `rotations`.
spec fn taken_count(outlet: Outlet, rotations: Int, rows: Int) -> Int {
  max(0, min(rotations - outlet.lag, rows))
}

spec fn has_values(
  flow: Dataflow,
  stream: [List<Sample>],
  output: Int,
  outlet: Outlet,
  first_row: Int,
  rotations: Int,
  rows: Int,
) -> Bool {
  0 <= output < flow.taps.size
    and first_row + outlet.values.size == taken_count(outlet, rotations, rows)
    and every at, taken in outlet.values {
      taken == result_of(flow, stream, output, first_row + at)
    }
}

spec fn lag_of(flow: Dataflow, output: Int) -> Int {
  require 0 <= output < flow.taps.size

  flow.taps[output].delay / flow.config.period
}

proof fn tap_reads_the_result(flow: Dataflow, stream: [List<Sample>], output: Int, rotation: Int) {
  require 0 <= output < flow.taps.size
  claim dataflow.value_read(flow.config, stream, :computed(flow.taps[output].source), rotation)
    == result_of(flow, stream, output, rotation - lag_of(flow, output))
}

proof fn later_row_changes_no_result(flow: Dataflow, stream: [List<Sample>], next: [Sample]) {
  claim every output in 0..flow.taps.size {
    every row in 0..stream.size - lag_of(flow, output) {
      result_of(flow, stream + [next], output, row) == result_of(flow, stream, output, row)
    }
  }

  prove every output in 0..flow.taps.size {
    every row in 0..stream.size - lag_of(flow, output) {
      result_of(flow, stream + [next], output, row) == result_of(flow, stream, output, row)
    }
  } by {
    cell = machine.beside(flow.config, flow.config.outputs[output])
    machine.nothing_outruns_the_clock(
      flow.config,
      stream + [next],
      stream,
      cell,
      leaving_cycle(flow, output, row),
    )
  }
}
