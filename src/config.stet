// A configuration: the grid's size, its ports, and the words of its cells. README.md has the
// syntax.

import ./statements { FileError, Mistake }
import ./value { Value }
import ./word { Word }

const max_period = 16
pub const max_delay = 1_000_000

// How many cycles a rotation takes. A cycle's position in its rotation is its phase.
pub type Period = Int where 1 <= it <= max_period

pub type DeclaredDelay = Int where 0 <= it <= max_delay

// Row 0 is on the north edge, and column 0 on the west edge.
pub data Position { row: Int, column: Int }

pub type Side = north | east | south | west
pub data Cell { start: Value, words: List<Word> }

// A port acts once in each rotation. It stands just outside the grid, as an edge cell's neighbor.
pub data Port {
  name: Text,
  side: Side,
  index: Size,
  phase: Size,
  delay: DeclaredDelay? = none,  // Only an output can declare one.
}

// Where and when an input's samples enter.
data Entrance { side: Side, index: Int, phase: Int }

fn Port.entrance(self) -> Entrance { Entrance { side: @side, index: @index, phase: @phase } }

pub type Config {
  pub readonly rows: Size,
  pub readonly columns: Size,
  pub readonly period: Period,
  pub readonly inputs: List<Port> = [],
  pub readonly outputs: List<Port> = [],
  pub readonly cells: Map<Position, Cell> = Map(),  // The other cells are always invalid.
  port_names: Set<Text> = Set(),
  input_by_entrance: Map<Entrance, Size> = Map(),
}
  claim every position, cell in @cells {
    0 <= position.row < @rows
      and 0 <= position.column < @columns
      and cell.words.size > 0
      and @period % cell.words.size == 0
  }

  // Every port acts in some phase, and no input hides another.
  claim every port in @inputs { port.phase < @period }
  claim every port in @outputs { port.phase < @period }
  claim every j, later in @inputs {
    every i in 0..j { not share_a_place(@inputs[i], later) }
  }

  claim every i, port in @inputs { @input_by_entrance.get(port.entrance()) == i }
  claim every entrance, i in @input_by_entrance {
    i < @inputs.size and @inputs[i].entrance() == entrance
  }

spec fn share_a_place(a: Port, b: Port) -> Bool {
  a.side == b.side and a.index == b.index and a.phase == b.phase
}

pub fn Position.neighbor(self, side: Side) -> Position {
  claim (result.row - @row).abs() + (result.column - @column).abs() == 1

  match side {
    :north => Position { ..self, row: @row - 1 }
    :east => Position { ..self, column: @column + 1 }
    :south => Position { ..self, row: @row + 1 }
    :west => Position { ..self, column: @column - 1 }
  }
}

pub fn Cell.word_at(self, phase: Size) -> Word { @words[phase % @words.size] }

// The cell that a port feeds or reads.
pub fn Config.edge_cell(self, port: Port) -> Position {
  match port.side {
    :north => Position { row: 0, column: port.index }
    :east => Position { row: port.index, column: @columns - 1 }
    :south => Position { row: @rows - 1, column: port.index }
    :west => Position { row: port.index, column: 0 }
  }
}

// The input that feeds a cell from one side in a phase.
pub fn Config.find_input(self, cell: Position, side: Side, phase: Size) -> Size? {
  index = if side is :north | :south { cell.column } else { cell.row }
  input = try @input_by_entrance.get(Entrance { side, index, phase })
  if @edge_cell(@inputs[input]) == cell { input } else { none }
}

pub fn parse(text: Str) -> Config {
  var parsed: Config? = none
  statements.for_each(:configuration, text, (statement, _) => {
    if edit parsed is some(config) { config.add(statement) } else { parsed = parse_grid(statement) }
  })

  if parsed is some(config) and config.inputs.size > 0 and config.outputs.size > 0 { return config }
  fail FileError { kind: :configuration, message: "a grid with an input and an output is needed" }
}

fn parse_grid(statement: Str) -> Config {
  (fields, period) = split_option(statement.words().list(), "period")
  ["grid", rows, columns] = fields else fail expected("grid ROWS COLUMNS [period CYCLES]")
  Config {
    rows: parse_number("the number of rows", rows, 1, value.max_magnitude),
    columns: parse_number("the number of columns", columns, 1, value.max_magnitude),
    period: parse_number("the period", period else "1", 1, max_period),
  }
}

fn Config.add(edit self, statement: Str) {
  fields = statement.words().list()
  match fields {
    ["cell", ..] => @add_cell(statement)
    ["input", ..] => {
      port = @parse_port(fields, "input NAME SIDE INDEX [phase PHASE]")
      if @input_by_entrance.get(port.entrance()) is some(other) {
        fail Mistake { message: "input {@inputs[other].name} already enters there in that phase" }
      }

      @port_names.add(port.name)
      @input_by_entrance[port.entrance()] = @inputs.size
      @inputs.push(port)
    }
    ["output", ..] => {
      (rest, delay) = split_option(fields, "delay")
      port = @parse_port(rest, "output NAME SIDE INDEX [phase PHASE] [delay CYCLES]", delay)
      @port_names.add(port.name)
      @outputs.push(port)
    }
    else => fail expected("input, output or cell")
  }
}

fn Config.parse_port(self, fields: [Str], usage: Str, delay: Str? = none) -> Port {
  (rest, phase) = split_option(fields, "phase")
  [_, name, side_name, index] = rest else fail expected(usage)
  if @port_names.has(name) {
    fail Mistake { message: "there's already a port named {name}" }
  }

  side = Side.from_name(side_name) else fail expected("north, east, south or west")
  length = if side is :north | :south { @columns } else { @rows }
  port = Port {
    name,
    side,
    index: parse_number("the index", index, 0, length - 1),
    phase: parse_number("the phase", phase else "0", 0, @period - 1),
  }

  digits = delay else return port
  cycles = parse_number("the delay", digits, 0, max_delay)
  last_phase = cycles % @period
  if phase is not none and port.phase != last_phase {
    fail Mistake { message: "a delay of {cycles} ends in phase {last_phase}, not {port.phase}" }
  }

  Port { ..port, phase: last_phase, delay: cycles }
}

fn Config.add_cell(edit self, statement: Str) {
  usage = "cell ROW COLUMN [start NUMBER]: WORD; WORD..."
  (head, some(body)) = statement.cut(':') else fail expected(usage)
  (fields, start) = split_option(head.words().list(), "start")
  [_, row, column] = fields else fail expected(usage)
  position = Position {
    row: parse_number("the row", row, 0, @rows - 1),
    column: parse_number("the column", column, 0, @columns - 1),
  }

  if @cells.has(position) { fail Mistake { message: "that cell is already configured" } }

  words = body.split(';').map(text => parse_word(text))

  // Otherwise rows would meet different words, and the delay wouldn't be fixed.
  if @period % words.size != 0 {
    fail Mistake { message: "{words.size} words don't divide the period of {@period}" }
  }

  @cells[position] = Cell { start: parse_start(start), words }
}

fn parse_word(text: Str) -> Word {
  word.parse(text) catch e { fail Mistake { message: "\"{text.trim()}\": {e.message}" } }
}

fn parse_start(text: Str?) -> Value {
  digits = text else return value.invalid
  Value(parse_number("the start", digits, -value.max_magnitude, value.max_magnitude))
}

// Takes `KEYWORD VALUE` off the end of a statement's fields, if it's there.
fn split_option(fields: [Str], keyword: Str) -> (List<Str>, Str?) {
  match fields {
    [_, .., name, last] if name == keyword => (copy fields[..fields.size - 2], last)
    else => (fields, none)
  }
}

fn parse_number(what: Str, text: Str, low: Int, high: Int) -> Int {
  if text.to_int() is some(number) and low <= number <= high { return number }
  fail Mistake { message: "{what} has to be from {low} to {high}" }
}

fn expected(what: Str) -> Mistake { Mistake { message: "expected {what}" } }
