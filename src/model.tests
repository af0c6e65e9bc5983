// A plain version of the processor, which uses none of the program's code. It runs one tick at a
// time, with a register in each cell and a real queue at each output, and decodes the bits itself.

// Sides have the codes that words use: 1 is north, 2 east, 3 south and 4 west.
pub data Port { row: Int, column: Int, side: Int, phase: Int, delay: Int? = none }

pub data Cell { start: Int?, words: List<Int> }

pub data Machine {
  rows: Int,
  columns: Int,
  period: Int,
  depth: Int,
  read_every: Int,
  cells: Map<(Int, Int), Cell> = Map(),
  inputs: List<Port> = [],
  outputs: List<Port> = [],
}

pub data Timed { number: Int?, tick: Int }

pub data Outcome {
  results: List<List<Timed>>,  // There's a list for each output.
  cycles: Int = 0,
  input_pauses: Int = 0,
  output_pauses: Int = 0,
  usage: Map<(Int, Int), [Int; 3]> = Map(),  // The cycles that computed, routed and overflowed.
}

pub const operand_counts = [0, 1, 2, 2, 2, 3, 2, 2, 2, 1, 2, 3]

fn opcode(word: Int) -> Int { word / 0x1000_0000 }

fn constant(word: Int) -> Int { (word + 32_768) % 65_536 - 32_768 }

// `hold` reads the cell itself.
fn sources(word: Int) -> List<Int> {
  if word == 0 { return [5] }
  [word / 0x100_0000 % 16, word / 0x10_0000 % 16, word / 0x1_0000 % 16].filter(code => code != 0)
}

pub fn toward(row: Int, column: Int, source: Int) -> (Int, Int) {
  (row + [-1, 0, 1, 0, 0][source - 1], column + [0, 1, 0, -1, 0][source - 1])
}

pub fn calculate(operation: Int, operands: [Int?]) -> Int? {
  a = try operands[0]
  if operation == 11 {
    return operands[if a == 0 { 2 } else { 1 }]
  }

  if operands.size == 1 {
    return if operation == 9 { max(a, -a) } else { a }
  }

  b = try operands[1]
  match operation {
    2 => a + b
    3 => a - b
    4 => a * b
    5 => a * b + (try operands[2])
    6 => (a * b).floor_div(16_384) + Int((a * b).floor_mod(16_384) >= 8192)
    7 => min(a, b)
    8 => max(a, b)
    else => Int(a < b)
  }
}

// The sources that a word can need. It finds them by trying the word without each in turn.
fn needed_sources(word: Int) -> List<Int> {
  codes = sources(word)
  var needed = List<Int>()
  for lost, code in codes {
    for number in [0, 1] {
      var operands = List<Int?>()
      for other in codes {
        operands.push(if other == 6 { constant(word) } else { number })
      }

      operands[lost] = none
      if code != 6 and calculate(opcode(word), operands) is none { needed.push_unique(code) }
    }
  }

  needed
}

pub fn Machine.delay(self, output: Port) -> Int? { output.delay else @shortest_delay(output) }

// Spreads a dye from the inputs, and returns the cycle in which the output first sees it.
fn Machine.shortest_delay(self, output: Port) -> Int? {
  needs = @cells.map((position, cell) => (position, cell.words.map(word => needed_sources(word))))
  var dyed = Set<(Int, Int)>()
  for cycle in 0..=(@cells.size + 1) * @period {
    phase = cycle % @period
    if output.phase == phase and dyed.has((output.row, output.column)) { return cycle }
    for port in @inputs {
      if port.phase == phase { dyed.add(toward(port.row, port.column, port.side)) }
    }

    var next = Set<(Int, Int)>()
    for ((row, column), by_word) in needs {
      if by_word[cycle % by_word.size].any(code => dyed.has(toward(row, column, code))) {
        next.add((row, column))
      }
    }

    dyed = next
  }

  none
}

// `shown` has the valid numbers that cells and ports show. Returns those of the next cycle.
fn Machine.step(self, shown: Map<(Int, Int), Int>, edit outcome: Outcome) -> Map<(Int, Int), Int> {
  var next = Map<(Int, Int), Int>()
  for (row, column), cell in @cells {
    word = cell.words[outcome.cycles % cell.words.size]
    var operands = List<Int?>()
    for code in sources(word) {
      operands.push(if code == 6 { constant(word) } else { shown.get(toward(row, column, code)) })
    }

    number = calculate(opcode(word), operands) else continue
    if number.abs() >= 1 << 31 {
      outcome.usage[(row, column)][2] += 1
    } else {
      next[(row, column)] = number
      if word != 0 { outcome.usage[(row, column)][Int(opcode(word) == 1)] += 1 }
    }
  }

  outcome.cycles += 1
  next
}

pub fn Machine.run(self, stream: [List<Timed>]) -> Outcome {
  delays = @outputs.map(port => @delay(port) else panic("an input reaches each output"))
  var outcome = Outcome { results: List.filled(@outputs.size, List<Timed>()) }
  var shown = Map<(Int, Int), Int>()
  for position, cell in @cells {
    outcome.usage[position] = [0; 3]
    if cell.start is some(number) { shown[position] = number }
  }

  var queues = List.filled(@outputs.size, Deque<Timed>())
  var pushed = List.filled(@outputs.size, 0), next_read = List.filled(@outputs.size, 0)
  for tick in 0..Int.max_value() {
    for i, edit queue in queues {
      if tick >= next_read[i] and queue.pop_front() is some(item) {
        outcome.results[i].push(item)
        next_read[i] = tick + @read_every
      }
    }

    (rotation, phase) = (outcome.cycles / @period, outcome.cycles % @period)
    if phase == 0 and pushed.all(count => count == stream.size) {
      if queues.all(queue => queue.is_empty()) { break }
      continue
    }

    entering = indexes(@inputs).filter(i => @inputs[i].phase == phase and rotation < stream.size)
    leaving = indexes(@outputs).filter(i => {
      @outputs[i].phase == phase and outcome.cycles >= delays[i] and pushed[i] < stream.size
    })

    if entering.any(i => stream[rotation][i].tick > tick) {
      outcome.input_pauses += 1
    } else if leaving.any(i => queues[i].size == @depth) {
      outcome.output_pauses += 1
    } else {
      for i in entering {
        number = stream[rotation][i].number else continue
        shown[toward(@inputs[i].row, @inputs[i].column, @inputs[i].side)] = number
      }

      for i in leaving {
        queues[i].push_back(Timed {
          number: shown.get((@outputs[i].row, @outputs[i].column)),
          tick,
        })

        pushed[i] += 1
      }

      shown = @step(shown, edit outcome)
    }
  }

  outcome
}

fn indexes(ports: [Port]) -> List<Int> { List.filled_by(ports.size, i => i) }
