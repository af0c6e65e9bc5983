// What the processor does, as a definition for claims to use.
//
// It's in cycles, and knows nothing of pauses, blocks or the order of cells. So code that's proved
// to give these values gives the same ones however it's paused. `rows` is the stream of samples.

import ./config { Config, Port, Position }
import ./timing { Tick }
import ./value { Value }
import ./word { Source, Word }

// A value at the edge of the grid, with the tick that it arrives or leaves in.
pub data Sample { value: Value, tick: Tick = 0 }

// The value that can be read at a position during a cycle.
pub spec fn shown(config: Config, rows: [List<Sample>], at: Position, cycle: Int) -> Value {
  opaque

  decreases (max(cycle, 0), 0)

  cell = config.cells.get(at) else return offered(config, rows, at, cycle)
  if cycle <= 0 { return cell.start }
  word = cell.words[(cycle - 1) % cell.words.size]
  if word.operation == :hold { return shown(config, rows, at, cycle - 1) }
  word.operation.apply(
    operand(config, rows, at, word.sources[0], word.constant, cycle - 1),
    operand(config, rows, at, word.sources[1], word.constant, cycle - 1),
    operand(config, rows, at, word.sources[2], word.constant, cycle - 1),
  )
}

// What the cell at `at` gets from a source during a cycle.
pub spec fn operand(
  config: Config,
  rows: [List<Sample>],
  at: Position,
  source: Source,
  constant: i16,
  cycle: Int,
) -> Value {
  require config.cells.has(at)
  decreases (max(cycle, 0), 1)

  match source {
    :unused => value.invalid
    :constant => Value(constant)
    else => shown(config, rows, toward(config, at, source), cycle)
  }
}

// The position that a source reads.
pub spec fn toward(config: Config, at: Position, source: Source) -> Position {
  require config.cells.has(at)

  Position {
    row: at.row + Int(source == :south) - Int(source == :north),
    column: at.column + Int(source == :east) - Int(source == :west),
  }
}

// Where there's no cell, there may be an input.
pub spec fn offered(config: Config, rows: [List<Sample>], at: Position, cycle: Int) -> Value {
  input = input_at(config, at, cycle % config.period) else return value.invalid
  sample_at(rows, cycle / config.period, input).value
}

pub spec fn input_at(config: Config, at: Position, phase: Int) -> Int? {
  config.inputs.find_where(port => place(config, port) == at and port.phase == phase)
}

// A port stands just outside the grid.
pub spec fn place(config: Config, port: Port) -> Position {
  match port.side {
    :north => Position { row: -1, column: port.index }
    :east => Position { row: port.index, column: config.columns }
    :south => Position { row: config.rows, column: port.index }
    :west => Position { row: port.index, column: -1 }
  }
}

// The cell that a port stands next to.
pub spec fn beside(config: Config, port: Port) -> Position {
  outside = place(config, port)
  Position {
    row: outside.row + Int(port.side == :north) - Int(port.side == :south),
    column: outside.column + Int(port.side == :west) - Int(port.side == :east),
  }
}

// After the last row, inputs are invalid and never late.
pub spec fn sample_at(rows: [List<Sample>], row: Int, input: Int) -> Sample {
  if 0 <= row < rows.size and 0 <= input < rows[row].size { return rows[row][input] }
  Sample { value: value.invalid }
}

pub spec fn distance(a: Position, b: Position) -> Int {
  (a.row - b.row).abs() + (a.column - b.column).abs()
}

// Whether two streams agree in each sample that could get to `at` by `cycle`, at a cell a cycle.
pub spec fn agree_in_reach(
  config: Config,
  a: [List<Sample>],
  b: [List<Sample>],
  at: Position,
  cycle: Int,
) -> Bool {
  every row in 0..max(a.size, b.size) {
    every input, port in config.inputs {
      sample_at(a, row, input).value == sample_at(b, row, input).value
        or row * config.period + port.phase + distance(place(config, port), at) > cycle
    }
  }
}

// A value moves at most one cell in a cycle: a sample that's n cells away has no effect for n
// cycles.
pub proof fn nothing_outruns_the_clock(
  config: Config,
  a: [List<Sample>],
  b: [List<Sample>],
  at: Position,
  cycle: Int,
) {
  require cycle >= 0, agree_in_reach(config, a, b, at, cycle)
  claim shown(config, a, at, cycle) == shown(config, b, at, cycle)
  decreases cycle

  if config.cells.has(at) and cycle > 0 {
    prove every source: Source {
      shown(config, a, toward(config, at, source), cycle - 1)
        == shown(config, b, toward(config, at, source), cycle - 1)
    } by {
      nothing_outruns_the_clock(config, a, b, toward(config, at, source), cycle - 1)
    }
  }
}
