// Makes up machines and streams, for comparing the emulator with the model.

import random { Rng }
import ./model { Cell, Machine, Port, Timed }

pub fn pick(edit rng: Rng, choices: [Int]) -> Int { choices[rng.below(choices.size)] }

// A wild machine's feedback loops turn invalid within a few rows. A calm one never overflows or
// lacks an operand, so its values still show a mistake after hundreds.
pub type Temper = wild | calm

// An input reaches each of the machine's outputs.
pub fn any_machine(edit rng: Rng, longest_side: Size = 4, temper: Temper = :wild) -> Machine {
  loop {
    var machine = Machine {
      rows: rng.between(1, longest_side),
      columns: rng.between(1, longest_side),
      period: pick(edit rng, [1, 1, 1, 2, 2, 3, 4, 6, 16]),
      depth: rng.between(1, 4),
      read_every: pick(edit rng, [1, 2, 3, 7]),
    }

    for _ in 0..rng.between(1, 2 * longest_side) {
      machine.inputs.push_unique(any_port(edit rng, machine))
    }

    // Feedback soon spreads an invalid value everywhere, so half of the machines have little.
    codes: List<Int> = if rng.chance(0.5) { [1, 4] } else { [1, 2, 3, 4, 5] }
    for row in 0..machine.rows {
      for column in 0..machine.columns {
        if temper == :calm {
          machine.cells[(row, column)] = calm_cell(edit rng, machine, row, column, codes)
        } else if not rng.chance(0.03) {
          machine.cells[(row, column)] = any_cell(edit rng, machine, row, column, codes)
        }
      }
    }

    ports = List.filled_by(4, _ => any_port(edit rng, machine))
    machine.outputs = ports.filter(port => machine.delay(port) is not none)
    if not machine.outputs.is_empty() { return machine }
  }
}

// Has most outputs declare a delay, which is up to `most_rotations` longer than their shortest.
pub fn declare_delays(edit rng: Rng, edit machine: Machine, most_rotations: Size) {
  machine.outputs = machine.outputs.map(port => {
    if rng.chance(0.3) { return port }
    shortest = machine.delay(port) else panic("an input reaches each output")
    rotations = rng.between(0, pick(edit rng, [2, most_rotations]))
    Port { ..port, delay: shortest + rotations * machine.period }
  })
}

fn any_port(edit rng: Rng, machine: Machine) -> Port {
  side = rng.between(1, 4)
  (row, column) = (rng.below(machine.rows), rng.below(machine.columns))
  Port {
    row: [0, row, machine.rows - 1, row][side - 1],
    column: [column, machine.columns - 1, column, 0][side - 1],
    side,
    phase: rng.below(machine.period),
  }
}

// Most of the cell's operands are among `codes`, and come from somewhere that has a value.
fn any_cell(edit rng: Rng, machine: Machine, row: Int, column: Int, codes: [Int]) -> Cell {
  count = pick(edit rng, [1, 2, 3, machine.period].filter(n => machine.period % n == 0))
  words = List.filled_by(count, phase => {
    ports = [1, 2, 3, 4].filter(side => machine.inputs.has(Port { row, column, side, phase }))
    neighbors = codes.filter(code => machine.cells.has(model.toward(row, column, code)))
    likely = ports + ports + neighbors + [6]
    opcode = rng.below(12)
    var word = opcode << 28, constant = 0
    for i in 0..model.operand_counts[opcode] {
      code = if rng.chance(0.02) { rng.between(1, 6) } else { pick(edit rng, likely) }
      word += code << (24 - 4 * i)
      if code == 6 { constant = any_number(edit rng).floor_mod(65_536) }
    }

    word + constant
  })

  Cell { start: if rng.chance(0.9) { any_number(edit rng) } else { none }, words }
}

// It adds or subtracts only samples and constants, so values grow slowly even in a feedback loop.
fn calm_cell(edit rng: Rng, machine: Machine, row: Int, column: Int, codes: [Int]) -> Cell {
  neighbors = codes.filter(code => {
    (to_row, to_column) = model.toward(row, column, code)
    0 <= to_row < machine.rows and 0 <= to_column < machine.columns
  })

  words = List.filled_by(machine.period, phase => {
    ports = [1, 2, 3, 4].filter(side => machine.inputs.has(Port { row, column, side, phase }))
    opcode = pick(edit rng, if ports.is_empty() { [0, 1, 1, 2, 3, 3, 7, 8, 9, 11] } else { [2, 3] })
    var word = opcode << 28, constant = 0
    for i in 0..model.operand_counts[opcode] {
      choices = if i == 1 and opcode <= 3 { ports } else { neighbors }
      code = if choices.is_empty() { 6 } else { pick(edit rng, choices) }
      word += code << (24 - 4 * i)
      if code == 6 { constant = rng.between(-9, 9).floor_mod(65_536) }
    }

    word + constant
  })

  Cell { start: rng.between(-9, 9), words }
}

pub fn any_number(edit rng: Rng) -> Int {
  if rng.chance(0.9) { return rng.between(-9, 9) }
  pick(edit rng, [-1, 1]) * pick(edit rng, [8192, 32_768, 46_341, 1 << 30, (1 << 31) - 1])
}

pub fn any_stream(
  edit rng: Rng,
  machine: Machine,
  length: Size,
  temper: Temper = :wild,
) -> List<List<Timed>> {
  List.filled_by(length, row => machine.inputs.map(_ => Timed {
    number: match temper {
      :calm => rng.between(-999, 999)
      :wild => if rng.chance(0.97) { any_number(edit rng) } else { none }
    },
    tick: if rng.chance(0.1) { rng.below(3 * row * machine.period + 9) } else { 0 },
  }))
}

pub fn config_text(machine: Machine) -> Text {
  var text = "grid {machine.rows} {machine.columns} period {machine.period}\n"
  for i, port in machine.inputs { text.add("input in{i} {port_text(port)}\n") }
  for i, port in machine.outputs { text.add("output out{i} {port_text(port)}\n") }
  for (row, column), cell in machine.cells {
    text.add("cell {row} {column}")
    if cell.start is some(number) { text.add(" start {number}") }
    text.add(": {cell.words.map(word => "0x{word.hex(8)}").join("; ")}\n")
  }

  text
}

// A line for each row, with every tick.
pub fn stream_text(stream: [List<Timed>]) -> Text {
  stream.map(row => "{row.map(item => timed_text(item)).join(" ")}\n").join("")
}

fn timed_text(item: Timed) -> Text {
  if item.number is some(number) { "{number}@{item.tick}" } else { "x@{item.tick}" }
}

fn port_text(port: Port) -> Text {
  side = ["north", "east", "south", "west"][port.side - 1]
  place = "{side} {if port.side % 2 == 0 { port.row } else { port.column }}"
  delay = port.delay else return "{place} phase {port.phase}"

  // A delay needs no phase, so half of the sides leave it out.
  if port.side <= 2 { "{place} delay {delay}" } else { "{place} phase {port.phase} delay {delay}" }
}
