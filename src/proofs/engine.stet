// Why the engine's lanes have the processor's values.
//
// Lanes don't overlap, so a step changes only its own. It reads values that are already right,
// because of the order of the groups, and so what it writes is right too.

part of engine

// A block of `rotations`, which begins with rotation `first` of the stream.
spec data Block {
  flow: Dataflow,
  lanes: Map<Operand, Size>,
  size: Int,
  rows: List<List<Sample>>,
  first: Int,
  rotations: Int,
  last_rotations: Int,
}

// How far a block has got. The groups before `group` are finished. Of its own steps, `carried` have
// their value from the last block. Those before `index` have `goal` rotations, and the rest `done`.
spec data Progress { group: Int, carried: Int = 0, index: Int = 0, done: Int = 0, goal: Int = 0 }

spec fn Engine.next_block(self) -> Block {
  Block {
    flow: @flow,
    lanes: @lanes,
    size: @block_size,
    rows: @rows,
    first: @rows.size - @uncomputed,
    rotations: @uncomputed,
    last_rotations: @last_block_size,
  }
}

spec fn is_sound(block: Block) -> Bool {
  are_apart(block.lanes, block.size)
    and 0 <= block.rotations <= block.size
    and 0 <= block.last_rotations <= min(block.size, block.first)
    and block.first + block.rotations == block.rows.size
}

spec fn are_apart(lanes: Map<Operand, Size>, size: Int) -> Bool {
  every operand, lane in lanes {
    every other, other_lane in lanes {
      operand == other or lane + size < other_lane or other_lane + size < lane
    }
  }
}

// ## The steps match the nodes

spec fn is_read_at(
  config: Config,
  lanes: Map<Operand, Size>,
  operand: Operand,
  address: Int,
) -> Bool {
  lanes.get(operand) is some(lane) and address == lane - dataflow.rotations_behind(config, operand)
}

spec fn is_step_of(config: Config, lanes: Map<Operand, Size>, node: Node, step: Step) -> Bool {
  step.operation == node.operation
    and lanes.get(:computed(node.slot)) == step.lane
    and is_read_at(config, lanes, node.operands[0], step.operands[0])
    and is_read_at(config, lanes, node.operands[1], step.operands[1])
    and is_read_at(config, lanes, node.operands[2], step.operands[2])
}

spec fn are_steps_of(
  config: Config,
  lanes: Map<Operand, Size>,
  group: Group,
  steps: [Step],
) -> Bool {
  steps.size == group.nodes.size
    and every i, step in steps { is_step_of(config, lanes, group.nodes[i], step) }
}

spec fn is_stage_of(config: Config, lanes: Map<Operand, Size>, group: Group, stage: Stage) -> Bool {
  stage.has_feedback == group.has_feedback and are_steps_of(config, lanes, group, stage.steps)
}

spec fn has_stages_of(flow: Dataflow, lanes: Map<Operand, Size>, stages: [Stage]) -> Bool {
  stages.size == flow.groups.size
    and every i, stage in stages { is_stage_of(flow.config, lanes, flow.groups[i], stage) }
}

spec fn has_ports_of(
  flow: Dataflow,
  lanes: Map<Operand, Size>,
  inputs: [Size],
  outputs: [Size],
) -> Bool {
  inputs.size == flow.config.inputs.size
    and outputs.size == flow.taps.size
    and (every i, lane in inputs { lanes.get(:input(i)) == lane })
    and every i, address in outputs {
      is_read_at(flow.config, lanes, :computed(flow.taps[i].source), address)
    }
}

// ## What the lanes hold

spec fn first_value(config: Config, operand: Operand) -> Value {
  match operand {
    :fixed(constant) => constant
    :input(_) => value.invalid
    :computed(slot) => if config.cells.get(slot.cell) is some(cell) {
      cell.start
    } else {
      value.invalid
    }
  }
}

// The operand's lane has its values for `count` rotations from `first`, and a node's has the one
// before too.
spec fn holds(block: Block, memory: [Value], operand: Operand, first: Int, count: Int) -> Bool {
  lane = block.lanes.get(operand) else return true
  every at in lane - Int(operand is :computed(_))..lane + count {
    memory.get(at) == dataflow.value_of(block.flow.config, block.rows, operand, first + at - lane)
  }
}

spec fn is_lane_at(block: Block, memory: [Value], progress: Progress, operand: Operand) -> Bool {
  match operand {
    :fixed(constant) => has_constant(block, memory, operand, constant)
    :input(input) => input >= block.flow.config.inputs.size
      or holds(block, memory, operand, block.first, block.rotations)
    :computed(slot) => {
      rank = block.flow.ranks.get(slot) else return true
      if rank.group < progress.group {
        holds(block, memory, operand, block.first, block.rotations)
      } else if rank.group > progress.group or rank.index >= progress.carried {
        holds(block, memory, operand, block.first - block.last_rotations, block.last_rotations)
      } else {
        holds(
          block,
          memory,
          operand,
          block.first,
          if rank.index < progress.index { progress.goal } else { progress.done },
        )
      }
    }
  }
}

spec fn has_constant(block: Block, memory: [Value], operand: Operand, constant: Value) -> Bool {
  lane = block.lanes.get(operand) else return true
  every at in lane..lane + block.size { memory.get(at) == constant }
}

spec fn has_reached(block: Block, memory: [Value], progress: Progress) -> Bool {
  opaque

  every operand, _ in block.lanes { is_lane_at(block, memory, progress, operand) }
}

spec fn is_at_stage(block: Block, memory: [Value], group: Int) -> Bool {
  has_reached(block, memory, Progress { group })
}

spec fn is_between_blocks(block: Block, memory: [Value]) -> Bool { is_at_stage(block, memory, 0) }

spec fn differs_only_in(before: [Value], after: [Value], from: Int, to: Int) -> Bool {
  after.size == before.size
    and every at in 0..after.size { from <= at < to or after[at] == before[at] }
}

// ## Loading a row

proof fn starts_between_blocks(block: Block, memory: [Value]) {
  require block.first == 0, block.rotations == 0, block.last_rotations == 0, block.size >= 0
  require every operand, lane in block.lanes {
    lane >= 1 and lane + block.size <= memory.size and every at in lane - 1..lane + block.size {
      memory[at] == first_value(block.flow.config, operand)
    }
  }

  claim is_between_blocks(block, memory)

  prove every operand, _ in block.lanes {
    is_lane_at(block, memory, Progress { group: 0 }, operand)
  } by {
    if operand is :computed(slot) and block.flow.ranks.has(slot) {
      ranked_slot_is_wired(block.flow, slot)
    }
  }
}

proof fn ranked_slot_is_wired(flow: Dataflow, slot: dataflow.Slot) {
  require flow.ranks.has(slot)
  claim flow.config.cells.has(slot.cell) and slot.phase < flow.config.period
}

// The row's first `count` samples are in their lanes, and nothing else has changed.
spec fn is_loaded_to(
  block: Block,
  before: [Value],
  memory: [Value],
  row: [Sample],
  count: Int,
) -> Bool {
  every operand, lane in block.lanes {
    every at in lane - 1..lane + block.size {
      if operand is :input(input)
          and input < min(count, row.size)
          and at == lane + block.rotations {
        memory.get(at) == row[input].value
      } else {
        memory.get(at) == before.get(at)
      }
    }
  }
}

proof fn loading_adds_a_row(block: Block, before: [Value], memory: [Value], row: [Sample]) {
  require is_sound(block), block.rotations < block.size, row.size == block.flow.config.inputs.size
  require is_between_blocks(block, before), is_loaded_to(block, before, memory, row, row.size)
  claim is_between_blocks(
    Block { ..block, rows: block.rows + [row], rotations: block.rotations + 1 },
    memory,
  )

  next = Block { ..block, rows: block.rows + [row], rotations: block.rotations + 1 }
  config = block.flow.config
  prove every operand, _ in block.lanes {
    is_lane_at(next, memory, Progress { group: 0 }, operand)
  } by {
    if operand is :computed(slot) and block.flow.ranks.has(slot) {
      ranked_slot_is_wired(block.flow, slot)
      prove every rotation in -1..block.rows.size {
        dataflow.value_of(config, next.rows, operand, rotation)
          == dataflow.value_of(config, block.rows, operand, rotation)
      } by {
        dataflow.later_row_is_unseen(config, block.rows, row, slot, rotation)
      }
    }
  }
}

// ## Running a block

proof fn carry_is_right(
  block: Block,
  before: [Value],
  after: [Value],
  group: Int,
  index: Int,
  step: Step,
) {
  require is_sound(block),
    0 <= group < block.flow.groups.size,
    0 <= index < block.flow.groups[group].nodes.size
  require is_step_of(block.flow.config, block.lanes, block.flow.groups[group].nodes[index], step)
  require has_reached(block, before, Progress { group, carried: index })
  require differs_only_in(before, after, step.lane - 1, step.lane)
  require after.get(step.lane - 1) == before.get(step.lane - 1 + block.last_rotations)
  claim has_reached(block, after, Progress { group, carried: index + 1 })
}

// The step's items from `done` up to `goal` are worked out from memory as it was.
spec fn has_computed(before: [Value], after: [Value], step: Step, done: Int, goal: Int) -> Bool {
  differs_only_in(before, after, step.lane + done, step.lane + goal)
    and every at in step.lane + done..step.lane + goal {
      before.get(step.operands[0] + at - step.lane) is some(a)
        and before.get(step.operands[1] + at - step.lane) is some(b)
        and before.get(step.operands[2] + at - step.lane) is some(c)
        and after.get(at) == step.operation.apply(a, b, c)
    }
}

// A pass takes each of a group's steps one rotation further, or any number if it has no feedback.
spec fn is_in_pass(block: Block, progress: Progress) -> Bool {
  group = block.flow.groups.get(progress.group) else return false
  progress.carried == group.nodes.size
    and 0 <= progress.index < group.nodes.size
    and 0 <= progress.done <= progress.goal <= block.rotations
    and (progress.goal == progress.done + 1 or not group.has_feedback)
}

proof fn operand_is_right(
  block: Block,
  memory: [Value],
  progress: Progress,
  which: Int,
  address: Int,
  offset: Int,
) {
  require is_sound(block), is_in_pass(block, progress), has_reached(block, memory, progress)
  require 0 <= which < 3, progress.done <= offset < progress.goal
  require is_read_at(
    block.flow.config,
    block.lanes,
    node_at(block, progress).operands[which],
    address,
  )
  claim memory.get(address + offset) == dataflow.value_read(
    block.flow.config,
    block.rows,
    node_at(block, progress).operands[which],
    block.first + offset,
  )
}

spec fn node_at(block: Block, progress: Progress) -> Node {
  require is_in_pass(block, progress)

  block.flow.groups[progress.group].nodes[progress.index]
}

proof fn step_is_right(
  block: Block,
  before: [Value],
  after: [Value],
  progress: Progress,
  step: Step,
) {
  require is_sound(block), is_in_pass(block, progress), has_reached(block, before, progress)
  require is_step_of(block.flow.config, block.lanes, node_at(block, progress), step)
  require has_computed(before, after, step, progress.done, progress.goal)
  claim has_reached(block, after, Progress { ..progress, index: progress.index + 1 })

  node = node_at(block, progress)
  written = Operand.computed(node.slot)
  prove every at in step.lane + progress.done..step.lane + progress.goal {
    after.get(at)
      == dataflow.value_of(block.flow.config, block.rows, written, block.first + at - step.lane)
  } by {
    operand_is_right(block, before, progress, 0, step.operands[0], at - step.lane)
    operand_is_right(block, before, progress, 1, step.operands[1], at - step.lane)
    operand_is_right(block, before, progress, 2, step.operands[2], at - step.lane)
    dataflow.node_follows_its_cell(
      block.flow.config,
      block.rows,
      node,
      block.first + at - step.lane,
    )
  }
}
