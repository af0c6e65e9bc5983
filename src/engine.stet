// Computes the grid's values, for a block of rotations at a time.
//
// Each input, constant and node has a lane in memory, with its value for every rotation of the
// block. A node outside a feedback loop fills its whole lane in one vectorized sweep, and only the
// nodes of a loop have to take turns. Pauses change no value, so they're left to timing.stet.

import ./alu { Operation }
import ./config { Position }
import ./dataflow { Dataflow, Operand, Slot }
import ./value { Value }

// How a cell has spent its cycles. In the rest, it held its value or lacked an operand.
pub data Usage { computed: Int = 0, routed: Int = 0, overflowed: Int = 0 }

// Counts a node's cycles. An overflow is a cycle that had its operands and no valid result.
data Tally { had_operands: Int = 0, valid: Int = 0 }

// A node, with the addresses that it reads and writes in a block's first rotation.
data Step { operation: Operation, operands: [Size; 3], lane: Size, tally: Tally = Tally {} }

// `cells` has the position of each step, which is kept out of the way of the hot loop.
data Stage { steps: List<Step>, cells: List<Position>, has_feedback: Bool }

pub type Engine {
  pub readonly block_size: Size,
  memory: List<Value>,
  stages: List<Stage>,
  input_lanes: List<Size>,
  output_addresses: List<Size>,
  last_block_size: Size = 0,
}

// Hands out lanes. The item before a node's lane has its last value from the block before.
type Layout {
  block_size: Size,
  last_phase: Size,
  memory: List<Value> = [],
  lanes: Map<Operand, Size> = Map(),
}

fn Layout.lane(edit self, operand: Operand) -> Size {
  if @lanes.get(operand) is some(lane) { return lane }
  lane = @memory.size + 1
  @memory.grow_by(
    @block_size + 1,
    if operand is :fixed(constant) { constant } else { value.invalid },
  )
  @lanes[operand] = lane
  lane
}

// What the last phase computes is read in the next rotation, so its readers are one item behind.
fn Layout.read_address(edit self, operand: Operand) -> Size {
  is_behind = operand is :computed(slot) and slot.phase == @last_phase
  @lane(operand) - Int(is_behind)
}

pub fn Engine.new(flow: Dataflow, block_size: Size) -> Engine {
  require block_size > 0

  var layout = Layout { block_size, last_phase: flow.config.period - 1 }
  input_lanes = List.filled_by(flow.config.inputs.size, i => layout.lane(:input(i)))
  stages = flow.groups.map(group => {
    steps = group.nodes.map(node => {
      // Operands get their lanes first, since a sweep needs them to lie below its own.
      [a, b, c] = node.operands
      operands: [Size; 3] = [layout.read_address(a), layout.read_address(b), layout.read_address(c)]
      Step { operation: node.operation, operands, lane: layout.lane(:computed(node.slot)) }
    })

    Stage {
      steps,
      cells: group.nodes.map(node => node.slot.cell),
      has_feedback: group.has_feedback,
    }
  })

  for position, cell in flow.config.cells {
    address = layout.read_address(:computed(Slot { cell: position, phase: layout.last_phase }))
    layout.memory[address] = cell.start
  }

  output_addresses = flow.taps.map(tap => layout.read_address(:computed(tap.source)))
  Engine { block_size, memory: layout.memory, stages, input_lanes, output_addresses }
}

// Sets the sample that an input offers in a rotation of the next block.
pub fn Engine.set_input(edit self, input: Size, rotation: Size, sample: Value) {
  require rotation < @block_size

  @memory[@input_lanes[input] + rotation] = sample
}

// What an output took in each rotation of the last block.
pub fn Engine.output(self, output: Size) -> [Value] {
  @memory[@output_addresses[output]..][..@last_block_size]
}

pub fn Engine.run_block(edit self, rotations: Size) {
  require rotations <= @block_size
  claim never allocates

  for edit stage in @stages {
    for step in stage.steps {
      @memory[step.lane - 1] = @memory[step.lane - 1 + @last_block_size]
    }

    if stage.has_feedback {
      take_turns(edit stage.steps, edit @memory, rotations)
    } else {
      for edit step in stage.steps {
        sweep(edit step, @memory[..step.lane], edit @memory[step.lane..step.lane + rotations])
      }
    }
  }

  @last_block_size = rotations
}

fn take_turns(edit steps: [Step], edit memory: [Value], rotations: Size) {
  for rotation in 0..rotations {
    for edit step in steps {
      a = memory[step.operands[0] + rotation]
      b = memory[step.operands[1] + rotation]
      c = memory[step.operands[2] + rotation]
      memory[step.lane + rotation] =
        specialize(step.operation, operation => step.tally.apply(operation, a, b, c))
    }
  }
}

simd fn sweep(edit step: Step, below: [Value], edit lane: [Value]) {
  a = below[step.operands[0]..][..lane.size]
  b = below[step.operands[1]..][..lane.size]
  c = below[step.operands[2]..][..lane.size]
  step.tally = specialize(step.operation, operation => {
    var tally = step.tally
    for i in 0..lane.size { lane[i] = tally.apply(operation, a[i], b[i], c[i]) }
    tally
  })
}

inline fn Tally.apply(edit self, operation: Operation, a: Value, b: Value, c: Value) -> Value {
  computed = operation.apply(a, b, c)
  @had_operands += Int(operation.has_operands(a, b, c))
  @valid += Int(computed.is_valid())
  computed
}

// The same as `run(operation)`, but compiles a copy of `run` for each operation.
inline fn specialize<T>(operation: Operation, run: fn(Operation) -> T) -> T {
  match operation {
    :hold => run(:hold)
    :pass => run(:pass)
    :add => run(:add)
    :sub => run(:sub)
    :mul => run(:mul)
    :mac => run(:mac)
    :scale => run(:scale)
    :min => run(:min)
    :max => run(:max)
    :abs => run(:abs)
    :less => run(:less)
    :select => run(:select)
  }
}

pub fn Engine.usage(self) -> Map<Position, Usage> {
  var by_cell = Map<Position, Usage>()
  for stage in @stages {
    for i, step in stage.steps {
      edit usage = by_cell.get_or_insert(stage.cells[i], Usage {})
      usage.overflowed += step.tally.had_operands - step.tally.valid
      match step.operation {
        :hold => {}
        :pass => usage.routed += step.tally.valid
        else => usage.computed += step.tally.valid
      }
    }
  }

  by_cell
}
