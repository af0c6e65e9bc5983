// Makes up machines and streams, for comparing the emulator with the model.

import random { Rng }
import ./model { Cell, Machine, Port, Timed }

fn pick(edit rng: Rng, choices: [Int]) -> Int { choices[rng.below(choices.size)] }

// An input reaches each of the machine's outputs.
pub fn any_machine(edit rng: Rng) -> Machine {
  loop {
    var machine = Machine {
      rows: rng.between(1, 4),
      columns: rng.between(1, 4),
      period: pick(edit rng, [1, 1, 1, 2, 2, 3, 4, 6, 16]),
      depth: rng.between(1, 4),
      read_every: pick(edit rng, [1, 2, 3, 7]),
    }

    for _ in 0..rng.between(1, 8) { machine.inputs.push_unique(any_port(edit rng, machine)) }

    // Feedback soon spreads an invalid value everywhere, so half of the machines have little.
    codes: List<Int> = if rng.chance(0.5) { [1, 4] } else { [1, 2, 3, 4, 5] }
    for row in 0..machine.rows {
      for column in 0..machine.columns {
        if rng.chance(0.03) { continue }
        machine.cells[(row, column)] = any_cell(edit rng, machine, row, column, codes)
      }
    }

    ports = List.filled_by(4, _ => any_port(edit rng, machine))
    machine.outputs = ports.filter(port => machine.delay(port) is not none)
    if not machine.outputs.is_empty() { return machine }
  }
}

fn any_port(edit rng: Rng, machine: Machine) -> Port {
  side = rng.between(1, 4)
  (row, column) = (rng.below(machine.rows), rng.below(machine.columns))
  Port {
    row: [0, row, machine.rows - 1, row][side - 1],
    column: [column, machine.columns - 1, column, 0][side - 1],
    side,
    phase: rng.below(machine.period),
  }
}

// Most of the cell's operands are among `codes`, and come from somewhere that has a value.
fn any_cell(edit rng: Rng, machine: Machine, row: Int, column: Int, codes: [Int]) -> Cell {
  count = pick(edit rng, [1, 2, 3, machine.period].filter(n => machine.period % n == 0))
  words = List.filled_by(count, phase => {
    ports = [1, 2, 3, 4].filter(side => machine.inputs.has(Port { row, column, side, phase }))
    neighbors = codes.filter(code => machine.cells.has(model.toward(row, column, code)))
    likely = ports + ports + neighbors + [6]
    opcode = rng.below(12)
    var word = opcode << 28, constant = 0
    for i in 0..model.operand_counts[opcode] {
      code = if rng.chance(0.02) { rng.between(1, 6) } else { pick(edit rng, likely) }
      word += code << (24 - 4 * i)
      if code == 6 { constant = any_number(edit rng).floor_mod(65_536) }
    }

    word + constant
  })

  Cell { start: if rng.chance(0.9) { any_number(edit rng) } else { none }, words }
}

fn any_number(edit rng: Rng) -> Int {
  if rng.chance(0.9) { return rng.between(-9, 9) }
  pick(edit rng, [-1, 1]) * pick(edit rng, [8192, 32_768, 46_341, 1 << 30, (1 << 31) - 1])
}

pub fn any_stream(edit rng: Rng, machine: Machine, length: Size) -> List<List<Timed>> {
  List.filled_by(length, row => machine.inputs.map(_ => Timed {
    number: if rng.chance(0.97) { any_number(edit rng) } else { none },
    tick: if rng.chance(0.1) { rng.below(3 * row * machine.period + 9) } else { 0 },
  }))
}

pub fn config_text(machine: Machine) -> Text {
  var text = "grid {machine.rows} {machine.columns} period {machine.period}\n"
  for i, port in machine.inputs { text.add("input in{i} {port_text(port)}\n") }
  for i, port in machine.outputs { text.add("output out{i} {port_text(port)}\n") }
  for (row, column), cell in machine.cells {
    text.add("cell {row} {column}")
    if cell.start is some(number) { text.add(" start {number}") }
    text.add(": {cell.words.map(word => "0x{word.hex(8)}").join("; ")}\n")
  }

  text
}

fn port_text(port: Port) -> Text {
  side = ["north", "east", "south", "west"][port.side - 1]
  "{side} {if port.side % 2 == 0 { port.row } else { port.column }} phase {port.phase}"
}
