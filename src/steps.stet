// The steps that formulas break down into. Each is an input, or what one word computes.

import ./alu { Operation }
import ./value { Value }

// Something that has a value in every row, even before the stream's first and after its last.
pub type Term =
  | constant(Value)
  | step(index: Size, offset: Int)  // That step's value, `offset` rows later.

pub type Rule =
  | input(Size)
  | word(Operation, [Term; 3])  // As in a cell, an operand that isn't used is invalid.

pub data Step {
  rule: Rule,
  reach: Int,      // The latest sample that it mentions is this many rows after its own row.
  initial: Value,  // Its value until that sample's row is the stream's first.
}

pub type Steps {
  pub readonly list: List<Step> = [],  // A step comes after its operands.
  index_by_rule: Map<Rule, Size> = Map(),
}

pub fn Steps.new() -> Steps { Steps {} }

pub fn Term.later(self, rows: Int) -> Term {
  match self {
    :constant(_) => self
    :step(index, offset) => :step(index, offset + rows)
  }
}

// It's none if the term mentions no input.
pub fn Steps.reach(self, term: Term) -> Int? {
  :step(index, offset) = term else return none
  @list[index].reach + offset
}

pub fn Steps.initial(self, term: Term) -> Value {
  match term {
    :constant(constant) => constant
    :step(index, _) => @list[index].initial
  }
}

pub fn Steps.input(edit self, input: Size) -> Term {
  @add(Step { rule: :input(input), reach: 0, initial: value.invalid })
}

// Only a step on constants alone is worked out here. Algebra would change which rows are valid.
pub fn Steps.apply(edit self, operation: Operation, operands: [Term]) -> Term {
  require operands.size == operation.operand_count

  var terms = [Term.constant(value.invalid); 3]
  for i, operand in operands { terms[i] = operand }
  initial = operation.apply(@initial(terms[0]), @initial(terms[1]), @initial(terms[2]))
  reach = terms.filter_map(term => @reach(term)).max() else return :constant(initial)
  @add(Step { rule: :word(operation, terms), reach, initial })
}

// A step that's written twice is computed once.
fn Steps.add(edit self, step: Step) -> Term {
  if @index_by_rule.get(step.rule) is some(index) { return :step(index, 0) }
  @index_by_rule[step.rule] = @list.size
  @list.push(step)
  :step(@list.size - 1, 0)
}
