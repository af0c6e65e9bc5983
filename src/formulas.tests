// Writes a term out in full, as words.
fn Formulas.spell(self, term: Term) -> Text {
  (index, offset) = match term {
    :constant(number) => return if number.is_valid() { "{Int(number)}" } else { "x" }
    :step(step, rows) => (step, rows)
  }

  spelled = match @steps.list[index].rule {
    :input(input) => @inputs[input]
    :word(operation, operands) => {
      used = operands[..operation.operand_count].map(operand => @spell(operand))
      "({operation.name} {used.join(" ")})"
    }
  }

  if offset == 0 { spelled } else { "{spelled}[{offset}]" }
}

fn reading_of(formula: Str) -> Text {
  formulas = parse("input a b\ninput c\nten = 2*5\noutput ahead = a[1]\noutput y = {formula}")
  formulas.spell(formulas.outputs[1].term)
}

test reading_of {
  "a - b - c"                      => "(sub (sub a b) c)"
  "a-(b-c)"                        => "(sub a (sub b c))"
  "a*b*c"                          => "(mul (mul a b) c)"
  "-a + b*c"                       => "(add (sub 0 a) (mul b c))"
  "-a * --b"                       => "(mul (sub 0 a) (sub 0 (sub 0 b)))"
  "a + 1 + 2"                      => "(add (add a 1) 2)"
  "mac(a, -2147483647, 007)"       => "(mac a -2147483647 7)"
  "select (less(a,b), min(a, 1), max(abs(b), scale(c, 2)))" => "(select (less a b) (min a 1) (max (abs b) (scale c 2)))"
  "a[1000] + b [ - 1000 ] + c[-0]" => "(add (add a[1000] b[-1000]) c)"
  "ahead[-1] + ten[-3]"            => "(add a 10)"
  "a\t+\r(2147483647 + 1)\u{c}"    => "(add a x)"
  "b[-2]"                          => "(select 1 b[-2] a)"
}

fn mistake_in(text: Str) -> Text {
  _ = parse(text) catch e { return "{e}" }
  "none"
}

test "ports keep their names and their order, among comments and blank lines" {
  formulas =
    parse("\u{feff}input z  # é\r\n\r\noutput outputs=z\ninput add x_1\n# 2\noutput Min=add")
  expect formulas.inputs == ["z", "add", "x_1"]
  expect formulas.outputs.map(output => output.name) == ["outputs", "Min"]
}

test "a mistake is reported with its line, and the name that's at fault" {
  (line, message) = each(
    ("input", "expected a name"),
    ("input b, c", "expected a name, but found \",\""),
    ("input b b", "b is already defined on line 3"),
    ("input b abs", "abs can't be a name"),
    ("input _b", "_b can't be a name"),
    ("input é", "expected a name, but found \"é\""),
    ("input = a", "input can't be a name"),
    ("output = a", "output can't be a name"),
    ("output output = a", "output can't be a name"),
    ("2b = a", "2b can't be a name"),
    ("output a = a", "a is already defined on line 1"),
    ("output b", "expected = after b"),
    ("outptu b = a", "expected = after outptu, but found b"),
    ("b = b[-1] + a", "b isn't defined on an earlier line"),
    ("b = y", "y isn't defined on an earlier line"),
    ("b = add(a, a)", "add isn't an operation"),
    ("b =", "expected a name, a number or a parenthesis"),
    ("b = +a", "expected a name, a number or a parenthesis, but found \"+\""),
    ("b = (a", "expected a closing parenthesis"),
    ("b = a ten", "expected +, -, * or the end of the line, but found ten"),
    ("b = a / 2", "expected +, -, * or the end of the line, but found \"/\""),
    ("b = (a)[1]", "expected +, -, * or the end of the line, but found \"[\""),
    ("b = a[1][1]", "expected +, -, * or the end of the line, but found \"[\""),
    ("b = min", "expected min(A, B)"),
    ("b = mac(a, a)", "expected mac(A, B, C), but found \")\""),
    ("b = abs(a, a)", "expected abs(A), but found \",\""),
    ("b = -2147483648", "2147483648 isn't a whole number up to 2147483647"),
    ("b = 0x10", "0x10 isn't a whole number up to 2147483647"),
    ("output b = ten[1] + 1", "output b mentions no input"),
    ("b = a # one\rc = a", "a comment goes on after a CR, but lines end with LF or CR LF"),
  )
  expect mistake_in("input a\nten = 10\n{line}\noutput y = a") == "line 3: {message}"
}

test "an offset is a whole number from -1000 to 1000" {
  offset =
    each("[1001]", "[-1001]", "[]", "[a]", "[+1]", "[--1]", "[1+1]", "[1", "[{"9".repeat(30)}]")
  expect mistake_in("input a\noutput y = a{offset}")
    == "line 2: expected a[K], where K is a whole number from -1000 to 1000"
}

test "a file needs an output" {
  expect mistake_in(each("", "input a\nb = a")) == "an output is needed"
}

test "operations and nesting are limited" {
  start = "input a\noutput y = "
  expect mistake_in("{start}a{"+a".repeat(5000)}") == "none"
  expect mistake_in("{start}a{"+a".repeat(5001)}") == "line 2: a file may have only 5000 operations"
  expect mistake_in("{start}{"abs(".repeat(1000)}a{")".repeat(1000)}") == "none"
  expect mistake_in("{start}{each("(", "-", "abs(").repeat(1001)}a")
    == "line 2: a formula may be nested only 1000 deep"
}
