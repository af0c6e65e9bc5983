// Computes the grid's values, for a block of rotations at a time.
//
// Each input, constant and node has a track in memory, with its value for every rotation of the
// block. A node outside a feedback loop fills its whole track in one vectorized sweep, and only the
// nodes of a loop have to take turns. Pauses change no value, so they're left to timing.stet.

part proofs/engine

import ./alu { Operation }
import ./config { Config, Position }
import ./dataflow { Dataflow, Group, Node, Operand }
import ./machine { Sample }
import ./value { Value }

// How a cell has spent its cycles. In the rest, it held its value or lacked an operand.
pub data Usage { computed: Int = 0, routed: Int = 0, overflowed: Int = 0 }

// Counts a node's cycles. An overflow is a cycle that had its operands and no valid result.
data Tally { had_operands: Int = 0, valid: Int = 0 }

// A node, with the addresses that it reads and writes in a block's first rotation.
data Kernel { operation: Operation, operands: [Size; 3], track: Size, tally: Tally = Tally {} }

// `cells` has the position of each kernel, which is kept out of the way of the hot loop.
data Stage { kernels: List<Kernel>, cells: List<Position>, has_feedback: Bool }

pub type Engine {
  pub readonly block_size: Size,
  pub readonly uncomputed: Size = 0,  // How many rows have been loaded since the last block.
  pub readonly last_block_size: Size = 0,
  memory: List<Value>,
  stages: List<Stage>,
  input_tracks: List<Size>,
  output_addresses: List<Size>,
  pub readonly flow: ProofOnly<Dataflow>,
  pub readonly rows: ProofOnly<List<List<Sample>>> = proof_only([]),  // All that have been loaded.
  tracks: ProofOnly<Map<Operand, Size>>,
}
  claim @uncomputed <= @block_size and @last_block_size <= @block_size
  claim @uncomputed + @last_block_size <= @rows.size
  claim are_apart(@tracks, @block_size)
  claim has_stages_of(@flow, @tracks, @stages)
  claim has_ports_of(@flow, @tracks, @input_tracks, @output_addresses)
  // A track has the processor's values: an input's for the next block, and a node's for the last.
  claim is_between_blocks(@next_block(), @memory)

// Hands out tracks. The item before a node's track has its last value from the block before.
type Allocator {
  config: read Config,
  block_size: Size,
  memory: List<Value> = [],
  tracks: Map<Operand, Size> = Map(),
}
  claim are_apart(@tracks, @block_size)
  claim every operand, track in @tracks {
    track >= 1
      and track + @block_size <= @memory.size
      and every at in track - 1..track + @block_size {
        @memory[at] == first_value(@config, operand)
      }
  }

fn Allocator.add(edit self, operand: Operand) {
  claim identical(@config, old @config) and @block_size == old @block_size

  if @tracks.has(operand) { return }
  start = match operand {
    :fixed(constant) => constant
    :input(_) => value.invalid
    :computed(slot) => @config.cells[slot.cell].start
  }

  @tracks[operand] = @memory.size + 1
  @memory.grow_by(@block_size + 1, start)
}

// What the last phase computes is read in the next rotation, so its readers are one item behind.
fn Allocator.read_address(self, operand: Operand) -> Size {
  claim is_read_at(@config, @tracks, operand, result)

  is_behind = operand is :computed(slot) and slot.phase == @config.period - 1
  @tracks[operand] - Int(is_behind)
}

fn Allocator.kernel(self, node: Node) -> Kernel {
  claim is_kernel_of(@config, @tracks, node, result)

  [a, b, c] = node.operands
  Kernel {
    operation: node.operation,
    operands: [@read_address(a), @read_address(b), @read_address(c)],
    track: @tracks[:computed(node.slot)],
  }
}

fn Allocator.stage(self, group: Group) -> Stage {
  claim is_stage_of(@config, @tracks, group, result)

  Stage {
    kernels: group.nodes.map(node => @kernel(node)),
    cells: group.nodes.map(node => node.slot.cell),
    has_feedback: group.has_feedback,
  }
}

fn allocate_tracks(flow: Dataflow, block_size: Size) -> Allocator {
  claim identical(result.config, flow.config) and result.block_size == block_size

  var allocator = Allocator { config: flow.config, block_size }
  for input in 0..flow.config.inputs.size { allocator.add(:input(input)) }
  for group in flow.groups {
    for node in group.nodes {
      // Operands get their tracks first, since a sweep needs them to lie below its own.
      for operand in node.operands { allocator.add(operand) }
      allocator.add(:computed(node.slot))
    }
  }

  allocator
}

pub fn Engine.new(flow: Dataflow, block_size: Size) -> Engine {
  require block_size > 0
  claim identical(result.flow, flow) and result.block_size == block_size
  claim result.rows.is_empty() and result.uncomputed == 0

  var allocator = allocate_tracks(flow, block_size)
  stages = flow.groups.map(group => allocator.stage(group))
  input_tracks = List.filled_by(flow.config.inputs.size, i => allocator.tracks[:input(i)])
  output_addresses = flow.taps.map(tap => allocator.read_address(:computed(tap.source)))
  spec tracks = allocator.tracks
  proof starts_between_blocks(
    Block { flow, tracks, size: block_size, rows: [], first: 0, rotations: 0, last_rotations: 0 },
    allocator.memory,
  )
  Engine {
    block_size,
    memory: take allocator.memory,
    stages,
    input_tracks,
    output_addresses,
    flow: proof_only(flow),
    tracks: proof_only(tracks),
  }
}

// Adds a rotation to the next block, with a sample for each input.
pub fn Engine.load(edit self, row: [Sample]) {
  require @uncomputed < @block_size, row.size == @input_tracks.size
  claim @rows == old @rows + [row] and @uncomputed == old @uncomputed + 1
  claim identical(@flow, old @flow) and @block_size == old @block_size
  claim never allocates

  spec block = @next_block()
  spec before = @memory
  for i, sample in row {
    invariant is_loaded_to(block, before, @memory, row, i)

    @memory[@input_tracks[i] + @uncomputed] = sample.value
  }

  proof loading_adds_a_row(block, before, @memory, row)
  @uncomputed += 1
  @rows = proof_only(@rows + [row])
}

// What an output took in each rotation of the last block.
pub fn Engine.output(self, output: Size) -> [Value] {
  // These are the values that the processor shows at the output, whatever the blocks were.
  claim result.size == @last_block_size and output < @flow.taps.size
  claim every at, taken in result {
    taken == dataflow.value_read(
      @flow.config,
      @rows,
      :computed(@flow.taps[output].source),
      @rows.size - @uncomputed - @last_block_size + at,
    )
  }

  @memory[@output_addresses[output]..][..@last_block_size]
}

// Computes the rotations that have been loaded.
pub fn Engine.run_block(edit self) {
  claim @last_block_size == old @uncomputed and @uncomputed == 0
  claim @rows == old @rows and identical(@flow, old @flow) and @block_size == old @block_size
  claim never allocates

  spec block = @next_block()
  for group, edit stage in @stages {
    invariant has_stages_of(@flow, @tracks, @stages)
    invariant is_at_stage(block, @memory, group)

    run_stage(
      edit stage,
      edit @memory,
      @last_block_size,
      @uncomputed,
      proof_only(block),
      proof_only(group),
    )
  }

  @last_block_size = @uncomputed
  @uncomputed = 0
}

inline fn run_stage(
  edit stage: Stage,
  edit memory: [Value],
  last_rotations: Size,
  rotations: Size,
  block: ProofOnly<Block>,
  group: ProofOnly<Int>,
) {
  proved require is_sound(block)
    and rotations == block.rotations
    and last_rotations == block.last_rotations
  proved require 0 <= group < block.flow.groups.size
    and is_stage_of(block.flow.config, block.tracks, block.flow.groups[group], stage)
  proved require is_at_stage(block, memory, group)
  claim is_stage_of(block.flow.config, block.tracks, block.flow.groups[group], stage)
  claim is_at_stage(block, memory, group + 1)

  for index, kernel in stage.kernels {
    invariant has_reached(block, memory, Progress { group, carried: index })

    spec before = memory
    memory[kernel.track - 1] = memory[kernel.track - 1 + last_rotations]
    proof carry_is_right(block, before, memory, group, index, kernel)
  }

  if stage.has_feedback {
    take_turns(edit stage.kernels, edit memory, rotations, block, group)
  } else {
    spec start = Progress { group, carried: stage.kernels.size, goal: rotations }
    for index, edit kernel in stage.kernels {
      invariant are_kernels_of(
        block.flow.config,
        block.tracks,
        block.flow.groups[group],
        stage.kernels,
      )

      // The kernels before this one have filled their tracks.
      invariant has_reached(block, memory, Progress { ..start, index })

      spec before = memory
      sweep(
        edit kernel,
        memory[..kernel.track],
        edit memory[kernel.track..kernel.track + rotations],
      )
      proof kernel_is_right(block, before, memory, Progress { ..start, index }, kernel)
    }
  }
}

fn take_turns(
  edit kernels: [Kernel],
  edit memory: [Value],
  rotations: Size,
  block: ProofOnly<Block>,
  group: ProofOnly<Int>,
) {
  proved require is_sound(block) and rotations == block.rotations
  proved require 0 <= group < block.flow.groups.size
    and are_kernels_of(block.flow.config, block.tracks, block.flow.groups[group], kernels)
  proved require has_reached(block, memory, Progress { group, carried: kernels.size })
  claim are_kernels_of(block.flow.config, block.tracks, block.flow.groups[group], kernels)
  claim has_reached(block, memory, Progress { group, carried: kernels.size, done: rotations })

  for rotation in 0..rotations {
    spec start = Progress { group, carried: kernels.size, done: rotation, goal: rotation + 1 }
    for index, edit kernel in kernels {
      // The kernels before this one are a rotation ahead of the rest.
      invariant has_reached(block, memory, Progress { ..start, index })

      spec before = memory
      a = memory[kernel.operands[0] + rotation]
      b = memory[kernel.operands[1] + rotation]
      c = memory[kernel.operands[2] + rotation]
      memory[kernel.track + rotation] =
        specialize(kernel.operation, operation => kernel.tally.apply(operation, a, b, c))
      proof kernel_is_right(block, before, memory, Progress { ..start, index }, kernel)
    }
  }
}

simd fn sweep(edit kernel: Kernel, below: [Value], edit track: [Value]) {
  claim identical(kernel, Kernel { ..old kernel, tally: kernel.tally })
  claim every operand in kernel.operands { operand + track.size <= below.size }
  claim every i, computed in track {
    computed == kernel.operation.apply(
      below[kernel.operands[0] + i],
      below[kernel.operands[1] + i],
      below[kernel.operands[2] + i],
    )
  }

  a = below[kernel.operands[0]..][..track.size]
  b = below[kernel.operands[1]..][..track.size]
  c = below[kernel.operands[2]..][..track.size]
  kernel.tally = specialize(kernel.operation, operation => {
    var tally = kernel.tally
    for i in 0..track.size { track[i] = tally.apply(operation, a[i], b[i], c[i]) }
    tally
  })
}

inline fn Tally.apply(edit self, operation: Operation, a: Value, b: Value, c: Value) -> Value {
  computed = operation.apply(a, b, c)
  @had_operands += Int(operation.has_operands(a, b, c))
  @valid += Int(computed.is_valid())
  computed
}

// The same as `run(operation)`, but compiles a copy of `run` for each operation.
inline fn specialize<T>(operation: Operation, run: fn(Operation) -> T) -> T {
  match operation {
    :hold => run(:hold)
    :pass => run(:pass)
    :add => run(:add)
    :sub => run(:sub)
    :mul => run(:mul)
    :mac => run(:mac)
    :scale => run(:scale)
    :min => run(:min)
    :max => run(:max)
    :abs => run(:abs)
    :less => run(:less)
    :select => run(:select)
  }
}

pub fn Engine.usage(self) -> Map<Position, Usage> {
  var by_cell = Map<Position, Usage>()
  for stage in @stages {
    for i, kernel in stage.kernels {
      edit usage = by_cell.get_or_insert(stage.cells[i], Usage {})
      usage.overflowed += kernel.tally.had_operands - kernel.tally.valid
      match kernel.operation {
        :hold => {}
        :pass => usage.routed += kernel.tally.valid
        else => usage.computed += kernel.tally.valid
      }
    }
  }

  by_cell
}
