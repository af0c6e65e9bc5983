// Reads a file of formulas into steps. README.md has the syntax.

import scan { Scanner }
import ./alu { Operation }
import ./statements { FileError, Mistake }
import ./steps { Steps, Term }
import ./value { Value }

// Reading formulas and ordering their steps are recursive, and these limits keep both on the stack.
const max_operations = 5000
const max_nesting = 1000

const max_offset = 1000  // In rows, either way.

const word_characters = ascii_set_where(c => c.is_letter() or c.is_digit() or c == '_')
const functions = [Operation.scale, :mac, :min, :max, :abs, :less, :select]

pub data Definition { name: Text, line_number: Int, term: Term }

pub type Formulas {
  pub readonly steps: Steps = Steps(),
  pub readonly inputs: List<Text> = [],
  pub readonly outputs: List<Definition> = [],
  pub readonly names: Map<Text, Definition> = Map(),
  operations: Int = 0,
}

pub fn parse(text: Str) -> Formulas {
  var formulas = Formulas {}
  statements.for_each(:formulas, text, (statement, line_number) => {
    formulas.add(statement, line_number) catch TooDeep(_) {
      fail Mistake { message: "a formula may be nested only {max_nesting} deep" }
    }
  })

  if formulas.outputs.is_empty() {
    fail FileError { kind: :formulas, message: "an output is needed" }
  }

  formulas
}

fn Formulas.add(edit self, statement: Str, line_number: Int) {
  var line = scan.new(statement)
  first = line.eat_word(word_characters)
  is_keyword = line.skip_to_token() != '='
  if first == "input" and is_keyword { return @add_inputs(edit line, line_number) }

  is_output = first == "output" and is_keyword
  name = if is_output { line.eat_word(word_characters) } else { first }
  @check_new_name(name, line)
  if not line.eat_token("=") { fail expected("= after {name}", line) }
  term = @parse_sum(edit line)
  if line.skip_to_token() is not none { fail expected("+, -, * or the end of the line", line) }

  definition = Definition { name, line_number, term }
  if is_output { @add_output(definition) }
  @names[name] = definition
}

fn Formulas.add_inputs(edit self, edit line: Scanner, line_number: Int) {
  loop {
    name = line.eat_word(word_characters)
    @check_new_name(name, line)
    @names[name] = Definition { name, line_number, term: @steps.input(@inputs.size) }
    @inputs.push(name)
    if line.skip_to_token() is none { return }
  }
}

fn Formulas.add_output(edit self, output: Definition) {
  reach = @steps.reach(output.term)
    else fail Mistake { message: "output {output.name} mentions no input" }

  if reach >= 0 { return @outputs.push(output) }

  // A result can't leave before some sample of its own row could reach it. So an output that uses
  // only earlier rows gets a route from its own, which it always passes over.
  term = @apply(:select, [:constant(1), output.term, @names[@inputs[0]].term])
  @outputs.push(Definition { ..output, term })
}

fn Formulas.check_new_name(self, name: Str, rest: Scanner) {
  if name.is_empty() { fail expected("a name", rest) }
  if not is_name(name) { fail Mistake { message: "{name} can't be a name" } }
  if @names.get(name) is some(earlier) {
    fail Mistake { message: "{name} is already defined on line {earlier.line_number}" }
  }
}

fn is_name(word: Str) -> Bool {
  word[0].is_letter() and word != "input" and word != "output" and find_function(word) is none
}

fn find_function(word: Str) -> Operation? {
  functions.first_where(function => function.name == word)
}

fn Formulas.parse_sum(edit self, edit line: Scanner) -> Term {
  var sum = @parse_product(edit line)
  loop {
    operation: Operation = if line.eat_token("+") {
      :add
    } else if line.eat_token("-") {
      :sub
    } else {
      return sum
    }

    product = @parse_product(edit line)
    sum = @apply(operation, [sum, product])
  }
}

fn Formulas.parse_product(edit self, edit line: Scanner) -> Term {
  var product = @parse_factor(edit line)
  while line.eat_token("*") {
    factor = @parse_factor(edit line)
    product = @apply(:mul, [product, factor])
  }

  product
}

fn Formulas.parse_factor(edit self, edit line: Scanner) -> Term {
  max_depth max_nesting + 1

  if line.eat_token("-") {
    negated = @parse_factor(edit line)
    return @apply(:sub, [:constant(0), negated])
  }

  if line.eat_token("(") {
    inner = @parse_sum(edit line)
    if not line.eat_token(")") { fail expected("a closing parenthesis", line) }
    return inner
  }

  word = line.eat_word(word_characters)
  if word.is_empty() { fail expected("a name, a number or a parenthesis", line) }
  if word[0].is_digit() { return :constant(parse_number(word)) }
  if find_function(word) is some(operation) { return @parse_call(operation, edit line) }
  if line.skip_to_token() == '(' { fail Mistake { message: "{word} isn't an operation" } }
  definition = @names.get(word)
    else fail Mistake { message: "{word} isn't defined on an earlier line" }

  definition.term.later(parse_offset(word, edit line))
}

fn Formulas.parse_call(edit self, operation: Operation, edit line: Scanner) -> Term {
  usage = "{operation.name}({["A", "B", "C"][..operation.operand_count].join(", ")})"
  var operands = List<Term>()
  for i in 0..operation.operand_count {
    if not line.eat_token(if i == 0 { "(" } else { "," }) { fail expected(usage, line) }
    operands.push(@parse_sum(edit line))
  }

  if not line.eat_token(")") { fail expected(usage, line) }
  @apply(operation, operands)
}

fn Formulas.apply(edit self, operation: Operation, operands: [Term]) -> Term {
  @operations += 1
  if @operations > max_operations {
    fail Mistake { message: "a file may have only {max_operations} operations" }
  }

  @steps.apply(operation, operands)
}

fn parse_number(word: Str) -> Value {
  if word.parse_digits(10) is some(number) and number <= value.max_magnitude {
    return Value(number)
  }

  fail Mistake { message: "{word} isn't a whole number up to {value.max_magnitude}" }
}

// Reads the `[K]` after a name, if there is one.
fn parse_offset(name: Str, edit line: Scanner) -> Int {
  if not line.eat_token("[") { return 0 }
  sign = if line.eat_token("-") { -1 } else { 1 }
  if line.eat_word(word_characters).to_int() is some(rows)
      and rows <= max_offset
      and line.eat_token("]") {
    return sign * rows
  }

  fail Mistake {
    message: "expected {name}[K], where K is a whole number from -{max_offset} to {max_offset}",
  }
}

fn expected(what: Str, take rest: Scanner) -> Mistake {
  word = rest.eat_word(word_characters)
  if not word.is_empty() {
    return Mistake { message: "expected {what}, but found {word}" }
  }

  found = rest.peek() else return Mistake { message: "expected {what}" }
  Mistake { message: "expected {what}, but found \"{found}\"" }
}
