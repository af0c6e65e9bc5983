// The steps that formulas break down into. Each is an input, or what one word computes.

import ./alu { Operation }
import ./machine { Sample }
import ./value { Value }

// Something that has a value in every row, even before the stream's first and after its last.
pub type Term =
  | constant(Value)
  | step(index: Size, offset: Int)  // That step's value, `offset` rows later.

// As in a cell, an operand that an operation doesn't take is invalid.
pub const unused = Term.constant(value.invalid)

pub type Rule = input(Size) | word(Operation, [Term; 3])

pub data Step {
  rule: Rule,
  reach: Int,      // The latest sample that it mentions is this many rows after its own row.
  initial: Value,  // Its value until that sample's row is the stream's first.
}

pub type Steps {
  pub readonly list: List<Step> = [],  // A step comes after its operands.
  index_by_rule: Map<Rule, Size> = Map(),
}
  claim every index, step in @list { follows_from_operands(@list, index, step) }
  claim every rule, index in @index_by_rule { index < @list.size and @list[index].rule == rule }

// What a term means: its value at any row, when `rows` is the stream of samples.
pub spec fn value_at(steps: [Step], rows: [List<Sample>], term: Term, row: Int) -> Value {
  decreases position_after(term)

  match term {
    :constant(constant) => constant
    :step(index, offset) => match steps.get(index)?.rule {
      some(:input(input)) => machine.sample_at(rows, row + offset, input).value
      some(:word(operation, operands)) if come_before(operands, index) => operation.apply(
        value_at(steps, rows, operands[0], row + offset),
        value_at(steps, rows, operands[1], row + offset),
        value_at(steps, rows, operands[2], row + offset),
      )
      else => value.invalid
    }
  }
}

spec fn position_after(term: Term) -> Int {
  if term is :step(index, _) { index + 1 } else { 0 }
}

spec fn come_before(operands: [Term; 3], index: Int) -> Bool {
  position_after(operands[0]) <= index
    and position_after(operands[1]) <= index
    and position_after(operands[2]) <= index
}

pub spec fn initial_of(steps: [Step], term: Term) -> Value {
  require position_after(term) <= steps.size

  match term {
    :constant(constant) => constant
    :step(index, _) => steps[index].initial
  }
}

pub spec fn reaches_at_most(steps: [Step], term: Term, rows: Int) -> Bool {
  :step(index, offset) = term else return true
  index < steps.size and steps[index].reach + offset <= rows
}

spec fn follows_from_operands(steps: [Step], index: Int, step: Step) -> Bool {
  :word(operation, operands) =
    step.rule else return step.reach == 0 and step.initial == value.invalid
  index <= steps.size
    and come_before(operands, index)
    and (every operand in operands { reaches_at_most(steps, operand, step.reach) })
    and step.initial == operation.apply(
      initial_of(steps, operands[0]),
      initial_of(steps, operands[1]),
      initial_of(steps, operands[2]),
    )
}

pub fn Steps.new() -> Steps { Steps {} }

pub fn Term.later(self, rows: Int) -> Term {
  match self {
    :constant(_) => self
    :step(index, offset) => :step(index, offset + rows)
  }
}

// It's none if the term mentions no input.
pub fn Steps.reach(self, term: Term) -> Int? {
  :step(index, offset) = term else return none
  @list[index].reach + offset
}

pub fn Steps.initial(self, term: Term) -> Value {
  match term {
    :constant(constant) => constant
    :step(index, _) => @list[index].initial
  }
}

pub fn Steps.input(edit self, input: Size) -> Term {
  @add(Step { rule: :input(input), reach: 0, initial: value.invalid })
}

// Only a step on constants alone is worked out here. Algebra would change which rows are valid.
pub fn Steps.apply(edit self, operation: Operation, operands: [Term]) -> Term {
  require operands.size == operation.operand_count

  // Whether it's new, shared or worked out here, it gives just what its word would in every row.
  claim every rows: [List<Sample>] {
    every row: Int {
      value_at(@list, rows, result, row) == operation.apply(
        value_at(@list, rows, operands.get(0) else unused, row),
        value_at(@list, rows, operands.get(1) else unused, row),
        value_at(@list, rows, operands.get(2) else unused, row),
      )
    }
  }

  terms = [operands.get(0) else unused, operands.get(1) else unused, operands.get(2) else unused]
  initial = operation.apply(@initial(terms[0]), @initial(terms[1]), @initial(terms[2]))
  reach = terms.filter_map(term => @reach(term)).max() else return :constant(initial)
  @add(Step { rule: :word(operation, terms), reach, initial })
}

// A step that's written twice is computed once.
fn Steps.add(edit self, step: Step) -> Term {
  proved require follows_from_operands(@list, @list.size, step)

  if @index_by_rule.get(step.rule) is some(index) { return :step(index, 0) }
  @index_by_rule[step.rule] = @list.size
  @list.push(step)
  :step(@list.size - 1, 0)
}

// A term has its initial value in each row from which it can't reach the stream.
pub proof fn is_initial_before_the_stream(
  steps: Steps,
  rows: [List<Sample>],
  term: Term,
  row: Int,
) {
  require reaches_at_most(steps.list, term, -row - 1)
  claim value_at(steps.list, rows, term, row) == initial_of(steps.list, term)
  decreases position_after(term)

  if term is :step(index, offset) and steps.list[index].rule is :word(_, operands) {
    is_initial_before_the_stream(steps, rows, operands[0], row + offset)
    is_initial_before_the_stream(steps, rows, operands[1], row + offset)
    is_initial_before_the_stream(steps, rows, operands[2], row + offset)
  }
}
