// Why each cycle waits for the ports that are due in it, and each result leaves on time.

part of emulator

// One cycle, with the timeline before and after it.
spec data Cycle {
  flow: Dataflow,
  rotation: Int,
  phase: Int,
  rows: Int,
  is_due: List<Bool>,
  tick: Tick,
  before: Timeline,
  after: Timeline,
}

spec fn has_run(cycle: Cycle) -> Bool {
  cycle.after.ticks == cycle.before.ticks + [cycle.tick]
    and cycle.after.queues.size == cycle.is_due.size
    and cycle.before.queues.size == cycle.is_due.size
    and every i, queue in cycle.after.queues {
      timing.is_after_cycle(cycle.before.queues[i], queue, cycle.is_due[i], cycle.tick)
    }
}

spec fn is_leaving(outlet: Outlet, rotation: Int, phase: Int, rows: Int) -> Bool {
  outlet.phase == phase and 0 <= rotation - outlet.lag < rows
}

spec fn is_in_rotation(cycle: Cycle, outlets: [Outlet], longest_lag: Int) -> Bool {
  0 <= cycle.phase < cycle.flow.config.period
    and cycle.rotation >= 0
    and are_outlets_of(cycle.flow, outlets, longest_lag)
    and is_at_phase(cycle.flow, cycle.before, outlets, cycle.rotation, cycle.phase, cycle.rows)
    and cycle.is_due.size == outlets.size
    and every i, outlet in outlets {
      cycle.is_due[i] == is_leaving(outlet, cycle.rotation, cycle.phase, cycle.rows)
    }
}

spec fn is_last_arrival(inputs: [Port], row: [Sample], phase: Int, arrival: Int) -> Bool {
  row.size == inputs.size
    and (every i, input in inputs { input.phase != phase or row[i].tick <= arrival })
    and (arrival == 0 or any i, input in inputs { input.phase == phase and row[i].tick == arrival })
}

spec fn is_stamped(before: Outlet, after: Outlet, was_due: Bool, tick: Tick) -> Bool {
  after.phase == before.phase
    and after.lag == before.lag
    and after.values == before.values
    and after.ticks == if was_due { before.ticks + [tick] } else { before.ticks }
}

spec fn have_same_settings(before: [Queue], after: [Queue]) -> Bool {
  after.size == before.size and every i, queue in after {
    queue.depth == before[i].depth and queue.read_every == before[i].read_every
  }
}

// Each queue has had the results that leave before this phase of the rotation.
spec fn is_at_phase(
  flow: Dataflow,
  timeline: Timeline,
  outlets: [Outlet],
  rotation: Int,
  phase: Int,
  rows: Int,
) -> Bool {
  timeline.cycles == rotation * flow.config.period + phase
    and timeline.queues.size == outlets.size
    and every i, outlet in outlets {
      timeline.queues[i].push_ticks.size
        == taken_count(outlet, rotation + Int(outlet.phase < phase), rows)
    }
}

// Each outlet has the ticks of the results from `first_row` on.
spec fn have_ticks(flow: Dataflow, timeline: Timeline, outlets: [Outlet], first_row: Int) -> Bool {
  timeline.queues.size == outlets.size and every output, outlet in outlets {
    timeline.queues[output].push_ticks.size == first_row + outlet.ticks.size
      and every at, tick in outlet.ticks { has_left(flow, timeline, output, first_row + at, tick) }
  }
}

spec fn is_later(before: Timeline, after: Timeline) -> Bool {
  before.ticks.is_prefix_of(after.ticks)
    and have_same_settings(before.queues, after.queues)
    and every i, queue in after.queues {
      before.queues[i].push_ticks.is_prefix_of(queue.push_ticks)
        and before.queues[i].read_ticks.is_prefix_of(queue.read_ticks)
    }
}

proof fn cycle_is_later(cycle: Cycle, start: Timeline) {
  require has_run(cycle), is_later(start, cycle.before)
  claim is_later(cycle.before, cycle.after) and is_later(start, cycle.after)
}

// Counting in rotations and phases finds the same row as counting in cycles.
proof fn lag_is_the_delay(flow: Dataflow, output: Int, rotation: Int, phase: Int) {
  require 0 <= output < flow.taps.size, 0 <= phase < flow.config.period
  claim if phase == flow.taps[output].delay % flow.config.period
      and rotation >= lag_of(flow, output) {
    row_leaving(flow, output, rotation * flow.config.period + phase)
        == rotation - lag_of(flow, output)
      and leaving_cycle(flow, output, rotation - lag_of(flow, output))
        == rotation * flow.config.period + phase
  } else {
    row_leaving(flow, output, rotation * flow.config.period + phase) is none
  }
}

proof fn waits_for_its_ports(
  cycle: Cycle,
  outlets: [Outlet],
  longest_lag: Int,
  earlier: [List<Sample>],
  row: [Sample],
  arrival: Tick,
) {
  require has_run(cycle),
    is_in_rotation(cycle, outlets, longest_lag),
    earlier.size == cycle.rotation
  require is_last_arrival(cycle.flow.config.inputs, row, cycle.phase, arrival)
  require cycle.tick >= cycle.before.now,
    timing.can_run(cycle.tick, arrival, cycle.before.queues, cycle.is_due)
  require cycle.tick == cycle.before.now
    or not timing.can_run(cycle.tick - 1, arrival, cycle.before.queues, cycle.is_due)
  claim ran_at_first_chance(
    cycle.flow,
    earlier + [row],
    cycle.rows,
    cycle.after,
    cycle.before.cycles,
  )

  ready_as_timed(cycle, outlets, longest_lag, earlier, row, arrival, cycle.tick)
}

proof fn ready_as_timed(
  cycle: Cycle,
  outlets: [Outlet],
  longest_lag: Int,
  earlier: [List<Sample>],
  row: [Sample],
  arrival: Tick,
  tick: Int,
) {
  require has_run(cycle),
    is_in_rotation(cycle, outlets, longest_lag),
    earlier.size == cycle.rotation,
    tick >= 0
  require is_last_arrival(cycle.flow.config.inputs, row, cycle.phase, arrival)
  claim ports_are_ready(
    cycle.flow,
    earlier + [row],
    cycle.rows,
    cycle.after.queues,
    cycle.before.cycles,
    tick,
  ) == timing.can_run(tick, arrival, cycle.before.queues, cycle.is_due)

  number = cycle.before.cycles
  prove every i, queue in cycle.before.queues {
    if row_leaving(cycle.flow, i, number) is some(leaving) and leaving < cycle.rows {
      cycle.is_due[i]
        and cycle.after.queues[i].has_room(leaving, tick)
          == queue.has_room(queue.push_ticks.size, tick)
    } else {
      not cycle.is_due[i]
    }
  } by {
    lag_is_the_delay(cycle.flow, i, cycle.rotation, cycle.phase)
  }
}

proof fn results_leave_on_time(
  cycle: Cycle,
  before: [Outlet],
  after: [Outlet],
  longest_lag: Int,
  first_row: Int,
) {
  require has_run(cycle), is_in_rotation(cycle, before, longest_lag)
  require have_ticks(cycle.flow, cycle.before, before, first_row), after.size == before.size
  require every i, outlet in after { is_stamped(before[i], outlet, cycle.is_due[i], cycle.tick) }
  claim have_ticks(cycle.flow, cycle.after, after, first_row)
  claim is_at_phase(cycle.flow, cycle.after, after, cycle.rotation, cycle.phase + 1, cycle.rows)

  prove every output, outlet in after {
    every at, tick in outlet.ticks {
      has_left(cycle.flow, cycle.after, output, first_row + at, tick)
    }
  } by {
    lag_is_the_delay(cycle.flow, output, cycle.rotation, cycle.phase)
  }
}

// ## What's true of a cycle stays true

proof fn cycle_stays_on_time(
  flow: Dataflow,
  before: Timeline,
  after: Timeline,
  stream: [List<Sample>],
  rows: Int,
  cycle: Int,
) {
  require is_later(before, after), ran_at_first_chance(flow, stream, rows, before, cycle)
  claim ran_at_first_chance(flow, stream, rows, after, cycle)
}

proof fn past_is_kept(
  flow: Dataflow,
  before: Timeline,
  after: Timeline,
  stream: [List<Sample>],
  rows: Int,
  cycles: Int,
) {
  require is_later(before, after)
  require every cycle in 0..cycles { ran_at_first_chance(flow, stream, rows, before, cycle) }
  claim every cycle in 0..cycles { ran_at_first_chance(flow, stream, rows, after, cycle) }
}

proof fn later_row_changes_no_cycle(
  flow: Dataflow,
  timeline: Timeline,
  stream: [List<Sample>],
  row: [Sample],
  rows: Int,
  new_rows: Int,
) {
  require new_rows == rows or (new_rows == rows + 1 and rows == stream.size)
  require every cycle in 0..stream.size * flow.config.period {
    ran_at_first_chance(flow, stream, rows, timeline, cycle)
  }

  claim every cycle in 0..stream.size * flow.config.period {
    ran_at_first_chance(flow, stream + [row], new_rows, timeline, cycle)
  }
}
