// Computes the grid's values, for a block of rotations at a time.
//
// Each input, constant and node has a lane in memory, with its value for every rotation of the
// block. A node outside a feedback loop fills its whole lane in one vectorized sweep, and only the
// nodes of a loop have to take turns. Pauses change no value, so they're left to timing.stet.

part proofs/engine

import ./alu { Operation }
import ./config { Config, Position }
import ./dataflow { Dataflow, Group, Node, Operand }
import ./machine { Sample }
import ./value { Value }

// How a cell has spent its cycles. In the rest, it held its value or lacked an operand.
pub data Usage { computed: Int = 0, routed: Int = 0, overflowed: Int = 0 }

// Counts a node's cycles. An overflow is a cycle that had its operands and no valid result.
data Tally { had_operands: Int = 0, valid: Int = 0 }

// A node, with the addresses that it reads and writes in a block's first rotation.
data Step { operation: Operation, operands: [Size; 3], lane: Size, tally: Tally = Tally {} }

// `cells` has the position of each step, which is kept out of the way of the hot loop.
data Stage { steps: List<Step>, cells: List<Position>, has_feedback: Bool }

pub type Engine {
  pub readonly block_size: Size,
  pub readonly uncomputed: Size = 0,  // How many rows have been loaded since the last block.
  pub readonly last_block_size: Size = 0,
  memory: List<Value>,
  stages: List<Stage>,
  input_lanes: List<Size>,
  output_addresses: List<Size>,
  pub readonly flow: ProofOnly<Dataflow>,
  pub readonly rows: ProofOnly<List<List<Sample>>> = proof_only([]),  // All that have been loaded.
  lanes: ProofOnly<Map<Operand, Size>>,
}
  claim @uncomputed <= @block_size and @last_block_size <= @block_size
  claim @uncomputed + @last_block_size <= @rows.size
  claim are_apart(@lanes, @block_size)
  claim has_stages_of(@flow, @lanes, @stages)
  claim has_ports_of(@flow, @lanes, @input_lanes, @output_addresses)
  // Each lane has the processor's values: an input's for the next block, and a node's for the last.
  claim is_between_blocks(@next_block(), @memory)

// Hands out lanes. The item before a node's lane has its last value from the block before.
type Layout {
  config: read Config,
  block_size: Size,
  memory: List<Value> = [],
  lanes: Map<Operand, Size> = Map(),
}
  claim are_apart(@lanes, @block_size)
  claim every operand, lane in @lanes {
    lane >= 1
      and lane + @block_size <= @memory.size
      and every at in lane - 1..lane + @block_size { @memory[at] == first_value(@config, operand) }
  }

fn Layout.add(edit self, operand: Operand) {
  claim identical(@config, old @config) and @block_size == old @block_size

  if @lanes.has(operand) { return }
  start = match operand {
    :fixed(constant) => constant
    :input(_) => value.invalid
    :computed(slot) => @config.cells[slot.cell].start
  }

  @lanes[operand] = @memory.size + 1
  @memory.grow_by(@block_size + 1, start)
}

// What the last phase computes is read in the next rotation, so its readers are one item behind.
fn Layout.read_address(self, operand: Operand) -> Size {
  claim is_read_at(@config, @lanes, operand, result)

  is_behind = operand is :computed(slot) and slot.phase == @config.period - 1
  @lanes[operand] - Int(is_behind)
}

fn Layout.step(self, node: Node) -> Step {
  claim is_step_of(@config, @lanes, node, result)

  [a, b, c] = node.operands
  Step {
    operation: node.operation,
    operands: [@read_address(a), @read_address(b), @read_address(c)],
    lane: @lanes[:computed(node.slot)],
  }
}

fn Layout.stage(self, group: Group) -> Stage {
  claim is_stage_of(@config, @lanes, group, result)

  Stage {
    steps: group.nodes.map(node => @step(node)),
    cells: group.nodes.map(node => node.slot.cell),
    has_feedback: group.has_feedback,
  }
}

fn lay_out(flow: Dataflow, block_size: Size) -> Layout {
  claim identical(result.config, flow.config) and result.block_size == block_size

  var layout = Layout { config: flow.config, block_size }
  for input in 0..flow.config.inputs.size { layout.add(:input(input)) }
  for group in flow.groups {
    for node in group.nodes {
      // Operands get their lanes first, since a sweep needs them to lie below its own.
      for operand in node.operands { layout.add(operand) }
      layout.add(:computed(node.slot))
    }
  }

  layout
}

pub fn Engine.new(flow: Dataflow, block_size: Size) -> Engine {
  require block_size > 0
  claim identical(result.flow, flow) and result.block_size == block_size
  claim result.rows.is_empty() and result.uncomputed == 0

  var layout = lay_out(flow, block_size)
  stages = flow.groups.map(group => layout.stage(group))
  input_lanes = List.filled_by(flow.config.inputs.size, i => layout.lanes[:input(i)])
  output_addresses = flow.taps.map(tap => layout.read_address(:computed(tap.source)))
  spec lanes = layout.lanes
  proof starts_between_blocks(
    Block { flow, lanes, size: block_size, rows: [], first: 0, rotations: 0, last_rotations: 0 },
    layout.memory,
  )
  Engine {
    block_size,
    memory: take layout.memory,
    stages,
    input_lanes,
    output_addresses,
    flow: proof_only(flow),
    lanes: proof_only(lanes),
  }
}

// Adds a rotation to the next block, with a sample for each input.
pub fn Engine.load(edit self, row: [Sample]) {
  require @uncomputed < @block_size, row.size == @input_lanes.size
  claim @rows == old @rows + [row] and @uncomputed == old @uncomputed + 1
  claim identical(@flow, old @flow) and @block_size == old @block_size
  claim never allocates

  spec block = @next_block()
  spec before = @memory
  for i, sample in row {
    invariant is_loaded_to(block, before, @memory, row, i)

    @memory[@input_lanes[i] + @uncomputed] = sample.value
  }

  proof loading_adds_a_row(block, before, @memory, row)
  @uncomputed += 1
  @rows = proof_only(@rows + [row])
}

// What an output took in each rotation of the last block.
pub fn Engine.output(self, output: Size) -> [Value] {
  // These are the values that the processor shows at the output, whatever the blocks were.
  claim result.size == @last_block_size and output < @flow.taps.size
  claim every at, taken in result {
    taken == dataflow.value_read(
      @flow.config,
      @rows,
      :computed(@flow.taps[output].source),
      @rows.size - @uncomputed - @last_block_size + at,
    )
  }

  @memory[@output_addresses[output]..][..@last_block_size]
}

// Computes the rotations that have been loaded.
pub fn Engine.run_block(edit self) {
  claim @last_block_size == old @uncomputed and @uncomputed == 0
  claim @rows == old @rows and identical(@flow, old @flow) and @block_size == old @block_size
  claim never allocates

  spec block = @next_block()
  for group, edit stage in @stages {
    invariant has_stages_of(@flow, @lanes, @stages)
    invariant is_at_stage(block, @memory, group)

    run_stage(
      edit stage,
      edit @memory,
      @last_block_size,
      @uncomputed,
      proof_only(block),
      proof_only(group),
    )
  }

  @last_block_size = @uncomputed
  @uncomputed = 0
}

inline fn run_stage(
  edit stage: Stage,
  edit memory: [Value],
  last_rotations: Size,
  rotations: Size,
  block: ProofOnly<Block>,
  group: ProofOnly<Int>,
) {
  proved require is_sound(block)
    and rotations == block.rotations
    and last_rotations == block.last_rotations
  proved require 0 <= group < block.flow.groups.size
    and is_stage_of(block.flow.config, block.lanes, block.flow.groups[group], stage)
  proved require is_at_stage(block, memory, group)
  claim is_stage_of(block.flow.config, block.lanes, block.flow.groups[group], stage)
  claim is_at_stage(block, memory, group + 1)

  for index, step in stage.steps {
    invariant has_reached(block, memory, Progress { group, carried: index })

    spec before = memory
    memory[step.lane - 1] = memory[step.lane - 1 + last_rotations]
    proof carry_is_right(block, before, memory, group, index, step)
  }

  if stage.has_feedback {
    take_turns(edit stage.steps, edit memory, rotations, block, group)
  } else {
    spec start = Progress { group, carried: stage.steps.size, goal: rotations }
    for index, edit step in stage.steps {
      invariant are_steps_of(block.flow.config, block.lanes, block.flow.groups[group], stage.steps)

      // The steps before this one have filled their lanes.
      invariant has_reached(block, memory, Progress { ..start, index })

      spec before = memory
      sweep(edit step, memory[..step.lane], edit memory[step.lane..step.lane + rotations])
      proof step_is_right(block, before, memory, Progress { ..start, index }, step)
    }
  }
}

fn take_turns(
  edit steps: [Step],
  edit memory: [Value],
  rotations: Size,
  block: ProofOnly<Block>,
  group: ProofOnly<Int>,
) {
  proved require is_sound(block) and rotations == block.rotations
  proved require 0 <= group < block.flow.groups.size
    and are_steps_of(block.flow.config, block.lanes, block.flow.groups[group], steps)
  proved require has_reached(block, memory, Progress { group, carried: steps.size })
  claim are_steps_of(block.flow.config, block.lanes, block.flow.groups[group], steps)
  claim has_reached(block, memory, Progress { group, carried: steps.size, done: rotations })

  for rotation in 0..rotations {
    spec start = Progress { group, carried: steps.size, done: rotation, goal: rotation + 1 }
    for index, edit step in steps {
      // The steps before this one are a rotation ahead of the rest.
      invariant has_reached(block, memory, Progress { ..start, index })

      spec before = memory
      a = memory[step.operands[0] + rotation]
      b = memory[step.operands[1] + rotation]
      c = memory[step.operands[2] + rotation]
      memory[step.lane + rotation] =
        specialize(step.operation, operation => step.tally.apply(operation, a, b, c))
      proof step_is_right(block, before, memory, Progress { ..start, index }, step)
    }
  }
}

simd fn sweep(edit step: Step, below: [Value], edit lane: [Value]) {
  claim identical(step, Step { ..old step, tally: step.tally })
  claim every operand in step.operands { operand + lane.size <= below.size }
  claim every i, computed in lane {
    computed == step.operation.apply(
      below[step.operands[0] + i],
      below[step.operands[1] + i],
      below[step.operands[2] + i],
    )
  }

  a = below[step.operands[0]..][..lane.size]
  b = below[step.operands[1]..][..lane.size]
  c = below[step.operands[2]..][..lane.size]
  step.tally = specialize(step.operation, operation => {
    var tally = step.tally
    for i in 0..lane.size { lane[i] = tally.apply(operation, a[i], b[i], c[i]) }
    tally
  })
}

inline fn Tally.apply(edit self, operation: Operation, a: Value, b: Value, c: Value) -> Value {
  computed = operation.apply(a, b, c)
  @had_operands += Int(operation.has_operands(a, b, c))
  @valid += Int(computed.is_valid())
  computed
}

// The same as `run(operation)`, but compiles a copy of `run` for each operation.
inline fn specialize<T>(operation: Operation, run: fn(Operation) -> T) -> T {
  match operation {
    :hold => run(:hold)
    :pass => run(:pass)
    :add => run(:add)
    :sub => run(:sub)
    :mul => run(:mul)
    :mac => run(:mac)
    :scale => run(:scale)
    :min => run(:min)
    :max => run(:max)
    :abs => run(:abs)
    :less => run(:less)
    :select => run(:select)
  }
}

pub fn Engine.usage(self) -> Map<Position, Usage> {
  var by_cell = Map<Position, Usage>()
  for stage in @stages {
    for i, step in stage.steps {
      edit usage = by_cell.get_or_insert(stage.cells[i], Usage {})
      usage.overflowed += step.tally.had_operands - step.tally.valid
      match step.operation {
        :hold => {}
        :pass => usage.routed += step.tally.valid
        else => usage.computed += step.tally.valid
      }
    }
  }

  by_cell
}
