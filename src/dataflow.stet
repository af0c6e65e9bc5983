// Unrolls a configuration's rotation into a graph, with a node for each cell in each phase.
//
// Every rotation is wired alike, and a pause stops all cells together. So the graph says all that
// there is to know about which values meet, and how long they take to cross the grid.

import graph
import ./alu { Operation }
import ./config { Config, Port, Position, Side }
import ./machine { Sample }
import ./statements { FileError }
import ./value { Value }
import ./word { Source, Word }

// One cell in one phase.
pub data Slot { cell: Position, phase: Size }

pub type Operand =
  | fixed(Value)
  | input(Size)
  | computed(Slot)  // What that slot computed in the cycle before.

pub data Node { slot: Slot, operation: Operation, operands: [Operand; 3] }

// Where an output gets its values. The result for a row leaves `delay` cycles after the row's
// rotation begins.
pub data Tap { source: Slot, delay: Size }

// One node, or all the nodes of a feedback loop, in the order of their phases.
pub data Group { nodes: List<Node>, has_feedback: Bool }

// Where a node is among the groups.
pub data Rank { group: Size, index: Size }

pub type Dataflow {
  pub readonly config: Config,
  pub readonly groups: List<Group>,  // A group reads only itself and the ones before it.
  pub readonly taps: List<Tap>,      // There's one for each output.
  pub readonly ranks: ProofOnly<Map<Slot, Rank>>,
}
  claim can_run_in_order(@config, @groups, @ranks)
  claim @taps.size == @config.outputs.size
  // An output reads the cell beside it, in its own phase.
  claim every i, tap in @taps {
    is_tap_of(@config, @config.outputs[i], tap) and @ranks.has(tap.source)
  }
  claim every i, tap in @taps { has_declared_delay(@config.outputs[i], tap) }
  claim every group in @groups {
    every node in group.nodes { is_wired(@config, node) }
  }

pub fn Dataflow.new(take config: Config) -> Dataflow {
  claim if succeeds { identical(result.config, config) }

  var nodes = List<Node>(), indexes = Map<Slot, Size>()
  for position, cell in config.cells {
    invariant every node in nodes { is_wired(config, node) }

    for phase in 0..config.period {
      slot = Slot { cell: position, phase }
      indexes[slot] = nodes.size
      nodes.push(wire(config, slot, cell.word_at(phase)))
    }
  }

  groups = group(nodes, indexes)
  taps = find_taps(config, nodes, indexes)

  // Finding the groups and the delays is left to a library, so what proofs need of them is checked.
  ranks = rank(groups)
  if not check_order(config, groups, ranks) { panic("a node comes after those that it reads") }
  for i, tap in taps {
    if tap.delay % config.period != config.outputs[i].phase or not ranks.has(tap.source) {
      panic("a delay ends at a node, in its output's phase")
    }
  }

  Dataflow { config, groups, taps, ranks: proof_only(ranks) }
}

fn wire(config: Config, slot: Slot, word: Word) -> Node {
  proved require config.cells.get(slot.cell) is some(cell)
    and word == cell.words[slot.phase % cell.words.size]
  proved require slot.phase < config.period
  claim is_wired(config, result)

  first = if word.operation == :hold { Source.own } else { word.sources[0] }
  operands = [
    find_operand(config, slot, first, word.constant),
    find_operand(config, slot, word.sources[1], word.constant),
    find_operand(config, slot, word.sources[2], word.constant),
  ]
  Node { slot, operation: word.operation, operands }
}

fn find_operand(config: Config, slot: Slot, source: Source, constant: i16) -> Operand {
  require slot.phase < config.period
  proved require config.cells.has(slot.cell)

  // It's the very neighbor, input or constant that the source names.
  claim is_source(config, slot, source, constant, result)

  // A value comes from no further than the next cell, and takes a cycle to do so.
  claim if result is :computed(from) {
    (from.cell.row - slot.cell.row).abs() + (from.cell.column - slot.cell.column).abs() <= 1
      and (from.phase + 1) % config.period == slot.phase
  }

  // A sample is seen only by the cell at its port, and only in its phase.
  claim if result is :input(i) {
    config.edge_cell(config.inputs[i]) == slot.cell and config.inputs[i].phase == slot.phase
  }

  side: Side = match source {
    :unused => return :fixed(value.invalid)
    :constant => return :fixed(Value(constant))
    :own => return :computed(slot_before(config, slot.cell, slot.phase))
    :north => :north
    :east => :east
    :south => :south
    :west => :west
  }

  neighbor = slot.cell.neighbor(side)
  if config.cells.has(neighbor) { return :computed(slot_before(config, neighbor, slot.phase)) }
  input = config.find_input(slot.cell, side, slot.phase)
  if input is some(index) { :input(index) } else { :fixed(value.invalid) }
}

// The slot whose result a cell shows during `phase`.
fn slot_before(config: Config, cell: Position, phase: Size) -> Slot {
  Slot { cell, phase: if phase == 0 { config.period - 1 } else { phase - 1 } }
}

fn group(nodes: [Node], indexes: Map<Slot, Size>) -> List<Group> {
  claim every group in result {
    every node in group.nodes { nodes.has(node) }
  }

  reads = graph.Graph.of(nodes, (edit edges, node) => {
    for operand in node.operands {
      if operand is :computed(slot) { edges.add(indexes[slot]) }
    }
  })

  components = reads.strongly_connected_components()
  components.to_lists().map(members => Group {
    nodes: members.map(index => nodes[index]).sorted_by(node => node.slot.phase),
    has_feedback: reads.is_on_cycle(components, members[0]),
  })
}

fn rank(groups: [Group]) -> Map<Slot, Rank> {
  claim every slot, rank in result { is_at(groups, rank, slot) }

  var ranks = Map<Slot, Rank>()
  for group, members in groups {
    for index, node in members.nodes { ranks[node.slot] = Rank { group, index } }
  }

  ranks
}

fn check_order(config: Config, groups: [Group], ranks: Map<Slot, Rank>) -> Bool {
  proved require every slot, rank in ranks { is_at(groups, rank, slot) }
  claim result == can_run_in_order(config, groups, ranks)

  every group, members in groups {
    every index, node in members.nodes {
      ranks.get(node.slot) == Rank { group, index } and node.operands.all(operand => {
        :computed(slot) = operand else return true
        source = ranks.get(slot) else return false
        if source.group != group { return source.group < group }
        members.has_feedback and (source.index < index or slot.phase == config.period - 1)
      })
    }
  }
}

// An output that declares no delay gets that of the shortest route to it from any input. So its
// result for a row is the first that the row can affect, and no later row has a part in it.
fn find_taps(config: Config, nodes: [Node], indexes: Map<Slot, Size>) -> List<Tap> {
  claim if succeeds { result.size == config.outputs.size }
  claim if succeeds {
    every i, tap in result {
      is_beside(config, config.outputs[i], tap.source)
        and has_declared_delay(config.outputs[i], tap)
    }
  }

  // One more node stands for the start of a rotation.
  start = nodes.size
  var routes = List<(Int, Int)>(), cycles = List<u32>()
  for index, node in nodes {
    for which, operand in node.operands {
      if node.always_passes_over(which) { continue }
      (from, length) = match operand {
        :fixed(_) => continue
        :input(_) => (start, node.slot.phase)
        :computed(slot) => (indexes[slot], 1)
      }

      routes.push((from, index))
      cycles.push(u32(length))
    }
  }

  network = graph.Network.from_edges(start + 1, routes) else panic("every route joins two nodes")
  earliest = network.shortest_paths([start], cycles)
  config.outputs.map(port => {
    cell = config.edge_cell(port)
    delays = List.filled_by(config.period, phase => {
      index = try indexes.get(slot_before(config, cell, phase))
      earliest.cost(index).map(computed_at => computed_at + 1)
    })

    shortest = delays[port.phase] else fail unreached(port, delays)
    delay: Int = port.delay else shortest
    if delay < shortest { fail too_soon(port, shortest) }
    Tap { source: slot_before(config, cell, port.phase), delay }
  })
}

// A `select` whose condition is a constant never uses one of its choices, so that's no route.
fn Node.always_passes_over(self, which: Size) -> Bool {
  :fixed(condition) = @operands[0] else return false
  @operation == :select and condition.is_valid() and which == (if condition == 0 { 1 } else { 2 })
}

// `delays` has the delay that the output would have in each phase.
fn unreached(output: Port, delays: [Int?]) -> FileError {
  var message = "no input reaches output {output.name} in phase {output.phase}"
  if delays.find_where(delay => delay is not none) is some(phase) {
    message.add(", but one does in phase {phase}")
  }

  FileError { kind: :configuration, message }
}

fn too_soon(output: Port, shortest: Int) -> FileError {
  message = "output {output.name} needs a delay of at least {shortest} in phase {output.phase}"
  FileError { kind: :configuration, message }
}

// The node does what its cell's word says in its phase.
pub spec fn is_wired(config: Config, node: Node) -> Bool {
  opaque

  slot = node.slot
  cell = config.cells.get(slot.cell) else return false
  word = cell.words[slot.phase % cell.words.size]
  first = if word.operation == :hold { Source.own } else { word.sources[0] }
  slot.phase < config.period
    and node.operation == word.operation
    and is_source(config, slot, first, word.constant, node.operands[0])
    and is_source(config, slot, word.sources[1], word.constant, node.operands[1])
    and is_source(config, slot, word.sources[2], word.constant, node.operands[2])
}

spec fn is_source(
  config: Config,
  slot: Slot,
  source: Source,
  constant: i16,
  operand: Operand,
) -> Bool {
  require config.cells.has(slot.cell)

  if source == :unused { return operand == :fixed(value.invalid) }
  if source == :constant { return operand == :fixed(Value(constant)) }
  from = machine.toward(config, slot.cell, source)
  if config.cells.has(from) {
    return operand is :computed(before)
      and before.cell == from
      and is_just_before(config, before, slot.phase)
  }

  input = machine.input_at(config, from, slot.phase) else return operand == :fixed(value.invalid)
  operand is :input(index) and index == input
}

pub spec fn is_just_before(config: Config, slot: Slot, phase: Int) -> Bool {
  slot.phase + 1 == if phase == 0 { config.period } else { phase }
}

pub spec fn is_tap_of(config: Config, output: Port, tap: Tap) -> Bool {
  is_beside(config, output, tap.source) and tap.delay % config.period == output.phase
}

spec fn has_declared_delay(output: Port, tap: Tap) -> Bool {
  if output.delay is some(declared) { tap.delay == declared } else { true }
}

pub spec fn is_beside(config: Config, output: Port, source: Slot) -> Bool {
  source.cell == machine.beside(config, output) and is_just_before(config, source, output.phase)
}

// No node is there twice, and each comes after the values that it reads have been computed.
pub spec fn can_run_in_order(config: Config, groups: [Group], ranks: Map<Slot, Rank>) -> Bool {
  (every slot, rank in ranks { is_at(groups, rank, slot) }) and every group, members in groups {
    every index, node in members.nodes {
      ranks.get(node.slot) == Rank { group, index } and every operand in node.operands {
        is_ready(config, ranks, operand, Rank { group, index }, members.has_feedback)
      }
    }
  }
}

pub spec fn is_at(groups: [Group], rank: Rank, slot: Slot) -> Bool {
  rank.group < groups.size
    and rank.index < groups[rank.group].nodes.size
    and groups[rank.group].nodes[rank.index].slot == slot
}

// The nodes of a feedback loop take turns, so they may also read each other's earlier values.
pub spec fn is_ready(
  config: Config,
  ranks: Map<Slot, Rank>,
  operand: Operand,
  reader: Rank,
  has_feedback: Bool,
) -> Bool {
  :computed(slot) = operand else return true
  source = ranks.get(slot) else return false
  source.group < reader.group
    or (has_feedback
      and source.group == reader.group
      and (source.index < reader.index or rotations_behind(config, operand) == 1))
}

// What the processor gives for an operand in a rotation.
pub spec fn value_of(
  config: Config,
  rows: [List<Sample>],
  operand: Operand,
  rotation: Int,
) -> Value {
  opaque

  match operand {
    :fixed(constant) => constant
    :input(input) => machine.sample_at(rows, rotation, input).value
    :computed(slot) =>
      machine.shown(config, rows, slot.cell, rotation * config.period + slot.phase + 1)
  }
}

// What the last phase computes is read in the next rotation.
pub spec fn rotations_behind(config: Config, operand: Operand) -> Int {
  Int(operand is :computed(slot) and slot.phase == config.period - 1)
}

pub spec fn value_read(
  config: Config,
  rows: [List<Sample>],
  operand: Operand,
  rotation: Int,
) -> Value {
  value_of(config, rows, operand, rotation - rotations_behind(config, operand))
}

// In every rotation, a node's operation on its operands gives what the processor's cell does.
pub proof fn node_follows_its_cell(
  config: Config,
  rows: [List<Sample>],
  node: Node,
  rotation: Int,
) {
  require is_wired(config, node), rotation >= 0
  claim value_of(config, rows, :computed(node.slot), rotation) == node.operation.apply(
    value_read(config, rows, node.operands[0], rotation),
    value_read(config, rows, node.operands[1], rotation),
    value_read(config, rows, node.operands[2], rotation),
  )

  slot = node.slot
  cell = config.cells[slot.cell]
  word = cell.words[slot.phase % cell.words.size]
  first = if word.operation == :hold { Source.own } else { word.sources[0] }
  words_repeat(config.period, cell.words.size, rotation, slot.phase)
  operand_is_its_source(config, rows, slot, first, word.constant, node.operands[0], rotation)
  operand_is_its_source(
    config,
    rows,
    slot,
    word.sources[1],
    word.constant,
    node.operands[1],
    rotation,
  )
  operand_is_its_source(
    config,
    rows,
    slot,
    word.sources[2],
    word.constant,
    node.operands[2],
    rotation,
  )
}

proof fn words_repeat(period: Int, count: Int, rotation: Int, phase: Int) {
  require period > 0, count > 0, period % count == 0, rotation >= 0, phase >= 0
  claim (rotation * period + phase) % count == phase % count
}

proof fn operand_is_its_source(
  config: Config,
  rows: [List<Sample>],
  slot: Slot,
  source: Source,
  constant: i16,
  operand: Operand,
  rotation: Int,
) {
  require config.cells.has(slot.cell), slot.phase < config.period, rotation >= 0
  require is_source(config, slot, source, constant, operand)
  claim value_read(config, rows, operand, rotation) == machine.operand(
    config,
    rows,
    slot.cell,
    source,
    constant,
    rotation * config.period + slot.phase,
  )
}

// Adding a row to the stream changes nothing that was computed before it entered.
pub proof fn later_row_is_unseen(
  config: Config,
  rows: [List<Sample>],
  row: [Sample],
  slot: Slot,
  rotation: Int,
) {
  require config.cells.has(slot.cell), slot.phase < config.period, -1 <= rotation < rows.size
  claim value_of(config, rows + [row], :computed(slot), rotation)
    == value_of(config, rows, :computed(slot), rotation)

  cycle = rotation * config.period + slot.phase + 1
  if cycle >= 0 {
    machine.nothing_outruns_the_clock(config, rows + [row], rows, slot.cell, cycle)
  }
}
