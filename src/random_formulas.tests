// Makes up files of formulas, and works them out as README.md says, with none of the program's
// code.

import random { Rng }
import ./model
import ./random_grids { any_number, pick }

type Formula =
  | number(Int)
  | name(index: Size, offset: Int)
  | negation(Formula)
  | operation(opcode: Int, operands: List<Formula>)

data Definition { formula: Formula, is_output: Bool }

// The names are n0, n1 and so on, and the first ones are the inputs.
pub type File { pub readonly inputs: Size, definitions: List<Definition> = [] }

pub fn any_file(edit rng: Rng, most_definitions: Size, farthest: Size) -> File {
  var file = File { inputs: rng.between(1, 6) }
  var mentions_input = List.filled(file.inputs, true)
  count = rng.between(1, most_definitions)
  loop {
    formula = any_formula(edit rng, mentions_input.size, farthest, rng.between(0, 3))
    can_be_output = formula.mentions(mentions_input)
    is_last = can_be_output and file.definitions.size + 1 >= count
    mentions_input.push(can_be_output)
    file.definitions.push(Definition {
      formula,
      is_output: is_last or (can_be_output and rng.chance(0.5)),
    })

    if is_last { return file }
  }
}

fn any_formula(edit rng: Rng, names: Size, farthest: Size, depth: Int) -> Formula {
  if depth == 0 {
    if rng.chance(0.25) { return :number(any_number(edit rng)) }
    return :name(
      rng.below(names),
      if rng.chance(0.3) { rng.between(-farthest, farthest) } else { 0 },
    )
  }

  opcode = pick(edit rng, [1, 2, 2, 3, 3, 4, 5, 6, 7, 8, 9, 10, 11])
  operands = List.filled_by(model.operand_counts[opcode], _ => {
    any_formula(edit rng, names, farthest, rng.below(depth))
  })

  if opcode == 1 { :negation(operands[0]) } else { :operation(opcode, operands) }
}

fn Formula.mentions(self, names: [Bool]) -> Bool {
  match self {
    :number(_) => false
    :name(index, _) => names[index]
    :negation(inner) => inner.mentions(names)
    :operation(_, operands) => operands.any(operand => operand.mentions(names))
  }
}

// It has parentheses only if it binds more loosely than `precedence`: 0 for a sum, 1 for a product.
fn Formula.written(self, precedence: Int = 0) -> Text {
  match self {
    :number(number) => "{number}"
    :name(index, 0) => "n{index}"
    :name(index, offset) => "n{index}[{offset}]"
    :negation(inner) => "-{inner.written(2)}"
    :operation(opcode, operands) => {
      symbol = [" + ", "-", "*", "mac", "scale", "min", "max", "abs", "less", "select"][opcode - 2]
      if opcode > 4 {
        return "{symbol}({operands.map(operand => operand.written()).join(", ")})"
      }

      own = Int(opcode == 4)
      text = "{operands[0].written(own)}{symbol}{operands[1].written(own + 1)}"
      if own < precedence { "({text})" } else { text }
    }
  }
}

pub fn File.written(self) -> Text {
  var text = "input {List.filled_by(@inputs, i => "n{i}").join(" ")}\n"
  for i, definition in @definitions {
    if definition.is_output { text.add("output ") }
    text.add("n{@inputs + i} = {definition.formula.written()}\n")
  }

  text
}

type Evaluator { file: read File, rows: [List<Int?>], known: Map<(Int, Int), Int?> = Map() }

fn Evaluator.named(edit self, index: Size, row: Int) -> Int? {
  if index < @file.inputs { return (try @rows.get(row))[index] }
  if not @known.has((index, row)) {
    file = @file
    number = @evaluate(file.definitions[index - file.inputs].formula, row)
    @known[(index, row)] = number
  }

  @known[(index, row)]
}

fn Evaluator.evaluate(edit self, formula: Formula, row: Int) -> Int? {
  match formula {
    :number(number) => number
    :name(index, offset) => @named(index, row + offset)
    :negation(inner) => -(try @evaluate(inner, row))
    :operation(opcode, operands) => {
      number = try model.calculate(opcode, operands.map(operand => @evaluate(operand, row)))
      if number.abs() < 1 << 31 { number } else { none }
    }
  }
}

pub fn File.results(self, rows: [List<Int?>]) -> List<List<Int?>> {
  var evaluator = Evaluator { file: self, rows }
  outputs = @definitions.filter(definition => definition.is_output)
  List.filled_by(rows.size, row => outputs.map(output => evaluator.evaluate(output.formula, row)))
}
