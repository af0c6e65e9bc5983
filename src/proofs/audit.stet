// Why a configuration that passes the audit computes its formulas.

part of audit

// What an operand is in a rotation, if the node that it reads does its duty.
spec fn promised(
  config: Config,
  steps: Steps,
  duties: Duties,
  rows: [List<Sample>],
  operand: Operand,
  rotation: Int,
) -> Value? {
  :computed(source) = operand else return dataflow.value_of(config, rows, operand, rotation)
  duty = try duties.get(source)
  value_at(steps.list, rows, duty.term, rotation - dataflow.rotations_behind(config, operand))
}

spec fn follows_from_sources(
  config: Config,
  steps: Steps,
  duties: Duties,
  slot: Slot,
  duty: Duty,
) -> Bool {
  duty.node.slot == slot
    and (slot.phase < config.period - 1
      or (reaches_at_most(steps.list, duty.term, 0)
        and config.cells.get(slot.cell)?.start == initial_of(steps.list, duty.term)))
    and every rows: [List<Sample>] {
      every rotation: Int {
        follows_in_rotation(config, steps, duties, rows, duty, rotation)
      }
    }
}

spec fn follows_in_rotation(
  config: Config,
  steps: Steps,
  duties: Duties,
  rows: [List<Sample>],
  duty: Duty,
  rotation: Int,
) -> Bool {
  opaque

  a = promised(config, steps, duties, rows, duty.node.operands[0], rotation) else return false
  b = promised(config, steps, duties, rows, duty.node.operands[1], rotation) else return false
  c = promised(config, steps, duties, rows, duty.node.operands[2], rotation) else return false
  duty.node.operation.apply(a, b, c) == value_at(steps.list, rows, duty.term, rotation)
}

spec fn are_kept(config: Config, steps: Steps, duties: Duties) -> Bool {
  every slot, duty in duties {
    dataflow.is_wired(config, duty.node) and follows_from_sources(config, steps, duties, slot, duty)
  }
}

// By induction on the cycle, from the cells' starts.
proof fn duty_is_done(
  config: Config,
  steps: Steps,
  duties: Duties,
  rows: [List<Sample>],
  slot: Slot,
  rotation: Int,
) {
  require are_kept(config, steps, duties), duties.has(slot)
  require rotation >= 0 or (rotation == -1 and slot.phase == config.period - 1)
  claim dataflow.value_of(config, rows, :computed(slot), rotation)
    == value_at(steps.list, rows, duties[slot].term, rotation)
  decreases (rotation + 1, slot.phase)

  duty = duties[slot]
  if rotation < 0 {
    is_initial_before_the_stream(steps, rows, duty.term, rotation)
  } else {
    dataflow.node_follows_its_cell(config, rows, duty.node, rotation)
    prove follows_in_rotation(config, steps, duties, rows, duty, rotation)
    prove every operand in duty.node.operands {
      promised(config, steps, duties, rows, operand, rotation)
        == dataflow.value_read(config, rows, operand, rotation)
    } by {
      if operand is :computed(source) {
        duty_is_done(
          config,
          steps,
          duties,
          rows,
          source,
          rotation - dataflow.rotations_behind(config, operand),
        )
      }
    }
  }
}

spec fn is_later(later: Term, term: Term, rows: Int) -> Bool {
  :step(index, offset) = term else return later == term
  later is :step(later_index, later_offset)
    and later_index == index
    and later_offset == offset + rows
}

// The rotation in which the slot behind a port computes the first row's result.
spec fn first_rotation(config: Config, tap: Tap) -> Int {
  tap.delay / config.period - dataflow.rotations_behind(config, :computed(tap.source))
}

proof fn output_gives_its_term(
  flow: Dataflow,
  steps: Steps,
  duties: Duties,
  output: Int,
  term: Term,
) {
  require are_kept(flow.config, steps, duties), 0 <= output < flow.taps.size
  require duties.get(flow.taps[output].source) is some(duty)
    and is_later(term, duty.term, first_rotation(flow.config, flow.taps[output]))
  claim gives(flow, steps, output, term)

  tap = flow.taps[output]
  first = first_rotation(flow.config, tap)
  prove every rows: [List<Sample>] {
    every row in 0..rows.size {
      emulator.result_of(flow, rows, output, row) == value_at(steps.list, rows, term, row)
    }
  } by {
    duty_is_done(flow.config, steps, duties, rows, tap.source, row + first)
  }
}
