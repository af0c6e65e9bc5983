// Why the engine's tracks have the processor's values.
//
// Tracks don't overlap, so a kernel changes only its own. It reads values that are already right,
// because of the order of the groups, and so what it writes is right too.

part of engine

// A block of `rotations`, which begins with rotation `first` of the stream.
spec data Block {
  flow: Dataflow,
  tracks: Map<Operand, Size>,
  size: Int,
  rows: List<List<Sample>>,
  first: Int,
  rotations: Int,
  last_rotations: Int,
}

// How far a block has got. The groups before `group` are finished. Of its own kernels, `carried`
// have their value from the last block. Those before `index` have `goal` rotations, and the rest
// `done`.
spec data Progress { group: Int, carried: Int = 0, index: Int = 0, done: Int = 0, goal: Int = 0 }

spec fn Engine.next_block(self) -> Block {
  Block {
    flow: @flow,
    tracks: @tracks,
    size: @block_size,
    rows: @rows,
    first: @rows.size - @uncomputed,
    rotations: @uncomputed,
    last_rotations: @last_block_size,
  }
}

spec fn is_sound(block: Block) -> Bool {
  are_apart(block.tracks, block.size)
    and 0 <= block.rotations <= block.size
    and 0 <= block.last_rotations <= min(block.size, block.first)
    and block.first + block.rotations == block.rows.size
}

spec fn are_apart(tracks: Map<Operand, Size>, size: Int) -> Bool {
  every operand, track in tracks {
    every other, other_track in tracks {
      operand == other or track + size < other_track or other_track + size < track
    }
  }
}

// ## The kernels match the nodes

spec fn is_read_at(
  config: Config,
  tracks: Map<Operand, Size>,
  operand: Operand,
  address: Int,
) -> Bool {
  tracks.get(operand) is some(track)
    and address == track - dataflow.rotations_behind(config, operand)
}

spec fn is_kernel_of(
  config: Config,
  tracks: Map<Operand, Size>,
  node: Node,
  kernel: Kernel,
) -> Bool {
  kernel.operation == node.operation
    and tracks.get(:computed(node.slot)) == kernel.track
    and is_read_at(config, tracks, node.operands[0], kernel.operands[0])
    and is_read_at(config, tracks, node.operands[1], kernel.operands[1])
    and is_read_at(config, tracks, node.operands[2], kernel.operands[2])
}

spec fn are_kernels_of(
  config: Config,
  tracks: Map<Operand, Size>,
  group: Group,
  kernels: [Kernel],
) -> Bool {
  kernels.size == group.nodes.size
    and every i, kernel in kernels { is_kernel_of(config, tracks, group.nodes[i], kernel) }
}

spec fn is_stage_of(
  config: Config,
  tracks: Map<Operand, Size>,
  group: Group,
  stage: Stage,
) -> Bool {
  stage.has_feedback == group.has_feedback and are_kernels_of(config, tracks, group, stage.kernels)
}

spec fn has_stages_of(flow: Dataflow, tracks: Map<Operand, Size>, stages: [Stage]) -> Bool {
  stages.size == flow.groups.size
    and every i, stage in stages { is_stage_of(flow.config, tracks, flow.groups[i], stage) }
}

spec fn has_ports_of(
  flow: Dataflow,
  tracks: Map<Operand, Size>,
  inputs: [Size],
  outputs: [Size],
) -> Bool {
  inputs.size == flow.config.inputs.size
    and outputs.size == flow.taps.size
    and (every i, track in inputs { tracks.get(:input(i)) == track })
    and every i, address in outputs {
      is_read_at(flow.config, tracks, :computed(flow.taps[i].source), address)
    }
}

// ## What the tracks hold

spec fn first_value(config: Config, operand: Operand) -> Value {
  match operand {
    :fixed(constant) => constant
    :input(_) => value.invalid
    :computed(slot) => if config.cells.get(slot.cell) is some(cell) {
      cell.start
    } else {
      value.invalid
    }
  }
}

// The operand's track has its values for `count` rotations from `first`, and a node's has the one
// before too.
spec fn holds(block: Block, memory: [Value], operand: Operand, first: Int, count: Int) -> Bool {
  track = block.tracks.get(operand) else return true
  every at in track - Int(operand is :computed(_))..track + count {
    memory.get(at) == dataflow.value_of(block.flow.config, block.rows, operand, first + at - track)
  }
}

spec fn is_track_at(block: Block, memory: [Value], progress: Progress, operand: Operand) -> Bool {
  match operand {
    :fixed(constant) => has_constant(block, memory, operand, constant)
    :input(input) => input >= block.flow.config.inputs.size
      or holds(block, memory, operand, block.first, block.rotations)
    :computed(slot) => {
      rank = block.flow.ranks.get(slot) else return true
      if rank.group < progress.group {
        holds(block, memory, operand, block.first, block.rotations)
      } else if rank.group > progress.group or rank.index >= progress.carried {
        holds(block, memory, operand, block.first - block.last_rotations, block.last_rotations)
      } else {
        holds(
          block,
          memory,
          operand,
          block.first,
          if rank.index < progress.index { progress.goal } else { progress.done },
        )
      }
    }
  }
}

spec fn has_constant(block: Block, memory: [Value], operand: Operand, constant: Value) -> Bool {
  track = block.tracks.get(operand) else return true
  every at in track..track + block.size { memory.get(at) == constant }
}

spec fn has_reached(block: Block, memory: [Value], progress: Progress) -> Bool {
  opaque

  every operand, _ in block.tracks { is_track_at(block, memory, progress, operand) }
}

spec fn is_at_stage(block: Block, memory: [Value], group: Int) -> Bool {
  has_reached(block, memory, Progress { group })
}

spec fn is_between_blocks(block: Block, memory: [Value]) -> Bool { is_at_stage(block, memory, 0) }

spec fn differs_only_in(before: [Value], after: [Value], from: Int, to: Int) -> Bool {
  after.size == before.size
    and every at in 0..after.size { from <= at < to or after[at] == before[at] }
}

// ## Loading a row

proof fn starts_between_blocks(block: Block, memory: [Value]) {
  require block.first == 0, block.rotations == 0, block.last_rotations == 0, block.size >= 0
  require every operand, track in block.tracks {
    track >= 1 and track + block.size <= memory.size and every at in track - 1..track + block.size {
      memory[at] == first_value(block.flow.config, operand)
    }
  }

  claim is_between_blocks(block, memory)

  prove every operand, _ in block.tracks {
    is_track_at(block, memory, Progress { group: 0 }, operand)
  } by {
    if operand is :computed(slot) and block.flow.ranks.has(slot) {
      ranked_slot_is_wired(block.flow, slot)
    }
  }
}

proof fn ranked_slot_is_wired(flow: Dataflow, slot: dataflow.Slot) {
  require flow.ranks.has(slot)
  claim flow.config.cells.has(slot.cell) and slot.phase < flow.config.period
}

// The row's first `count` samples are in their tracks, and nothing else has changed.
spec fn is_loaded_to(
  block: Block,
  before: [Value],
  memory: [Value],
  row: [Sample],
  count: Int,
) -> Bool {
  every operand, track in block.tracks {
    every at in track - 1..track + block.size {
      if operand is :input(input)
          and input < min(count, row.size)
          and at == track + block.rotations {
        memory.get(at) == row[input].value
      } else {
        memory.get(at) == before.get(at)
      }
    }
  }
}

proof fn loading_adds_a_row(block: Block, before: [Value], memory: [Value], row: [Sample]) {
  require is_sound(block), block.rotations < block.size, row.size == block.flow.config.inputs.size
  require is_between_blocks(block, before), is_loaded_to(block, before, memory, row, row.size)
  claim is_between_blocks(
    Block { ..block, rows: block.rows + [row], rotations: block.rotations + 1 },
    memory,
  )

  next = Block { ..block, rows: block.rows + [row], rotations: block.rotations + 1 }
  config = block.flow.config
  prove every operand, _ in block.tracks {
    is_track_at(next, memory, Progress { group: 0 }, operand)
  } by {
    if operand is :computed(slot) and block.flow.ranks.has(slot) {
      ranked_slot_is_wired(block.flow, slot)
      prove every rotation in -1..block.rows.size {
        dataflow.value_of(config, next.rows, operand, rotation)
          == dataflow.value_of(config, block.rows, operand, rotation)
      } by {
        dataflow.later_row_is_unseen(config, block.rows, row, slot, rotation)
      }
    }
  }
}

// ## Running a block

proof fn carry_is_right(
  block: Block,
  before: [Value],
  after: [Value],
  group: Int,
  index: Int,
  kernel: Kernel,
) {
  require is_sound(block),
    0 <= group < block.flow.groups.size,
    0 <= index < block.flow.groups[group].nodes.size
  require is_kernel_of(
    block.flow.config,
    block.tracks,
    block.flow.groups[group].nodes[index],
    kernel,
  )
  require has_reached(block, before, Progress { group, carried: index })
  require differs_only_in(before, after, kernel.track - 1, kernel.track)
  require after.get(kernel.track - 1) == before.get(kernel.track - 1 + block.last_rotations)
  claim has_reached(block, after, Progress { group, carried: index + 1 })
}

// The kernel's items from `done` up to `goal` are worked out from memory as it was.
spec fn has_computed(
  before: [Value],
  after: [Value],
  kernel: Kernel,
  done: Int,
  goal: Int,
) -> Bool {
  differs_only_in(before, after, kernel.track + done, kernel.track + goal)
    and every at in kernel.track + done..kernel.track + goal {
      before.get(kernel.operands[0] + at - kernel.track) is some(a)
        and before.get(kernel.operands[1] + at - kernel.track) is some(b)
        and before.get(kernel.operands[2] + at - kernel.track) is some(c)
        and after.get(at) == kernel.operation.apply(a, b, c)
    }
}

// A pass takes each of a group's kernels one rotation further, or any number if it has no feedback.
spec fn is_in_pass(block: Block, progress: Progress) -> Bool {
  group = block.flow.groups.get(progress.group) else return false
  progress.carried == group.nodes.size
    and 0 <= progress.index < group.nodes.size
    and 0 <= progress.done <= progress.goal <= block.rotations
    and (progress.goal == progress.done + 1 or not group.has_feedback)
}

proof fn operand_is_right(
  block: Block,
  memory: [Value],
  progress: Progress,
  which: Int,
  address: Int,
  offset: Int,
) {
  require is_sound(block), is_in_pass(block, progress), has_reached(block, memory, progress)
  require 0 <= which < 3, progress.done <= offset < progress.goal
  require is_read_at(
    block.flow.config,
    block.tracks,
    node_at(block, progress).operands[which],
    address,
  )
  claim memory.get(address + offset) == dataflow.value_read(
    block.flow.config,
    block.rows,
    node_at(block, progress).operands[which],
    block.first + offset,
  )
}

spec fn node_at(block: Block, progress: Progress) -> Node {
  require is_in_pass(block, progress)

  block.flow.groups[progress.group].nodes[progress.index]
}

proof fn kernel_is_right(
  block: Block,
  before: [Value],
  after: [Value],
  progress: Progress,
  kernel: Kernel,
) {
  require is_sound(block), is_in_pass(block, progress), has_reached(block, before, progress)
  require is_kernel_of(block.flow.config, block.tracks, node_at(block, progress), kernel)
  require has_computed(before, after, kernel, progress.done, progress.goal)
  claim has_reached(block, after, Progress { ..progress, index: progress.index + 1 })

  node = node_at(block, progress)
  written = Operand.computed(node.slot)
  prove every at in kernel.track + progress.done..kernel.track + progress.goal {
    after.get(at)
      == dataflow.value_of(block.flow.config, block.rows, written, block.first + at - kernel.track)
  } by {
    operand_is_right(block, before, progress, 0, kernel.operands[0], at - kernel.track)
    operand_is_right(block, before, progress, 1, kernel.operands[1], at - kernel.track)
    operand_is_right(block, before, progress, 2, kernel.operands[2], at - kernel.track)
    dataflow.node_follows_its_cell(
      block.flow.config,
      block.rows,
      node,
      block.first + at - kernel.track,
    )
  }
}
