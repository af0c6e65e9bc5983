fn layout_of(text: Str) -> Text { lay_out(formulas.parse(text)).text }

test "a layout has the ports in order, and names the cell of each value that has one" {
  text = """
    input unused b a
    big = 100000
    sum = a + b
    same = sum
    spare = a * b
    output y = sum[1] * big
    """
  expect layout_of(text) == """
    grid 3 2 period 2
    input unused west 0 phase 1
    input b west 2
    input a west 1
    output y east 1 delay 6

    cell 0 0 start 100000: hold; hold
    cell 1 0 start 100000: pass west; pass north
    cell 2 0: pass west; add north self  # computes sum, same

    cell 1 1: pass west; mul south self  # computes y
    cell 2 1: pass west; hold

    """
}

fn area_of(text: Str) -> Int {
  (_, schedule) = find_smallest(formulas.parse(text), 10_000) else panic("it fits")
  schedule.area()
}

test "a wide stencil is mostly the 2000 cells that hold its rows" {
  expect area_of("input h\noutput y = h[-1000] + h[-1] + h[1] + h[1000] - 4*h") <= 3000
}

test "a filter takes a few cells for each term, whichever end it begins with" {
  direction = each(1, -1)
  terms = List.filled_by(50, i => "{i + 2}*a[{direction * i}]")
  expect area_of("input a\noutput y = {terms.join(" + ")}") <= 50 * 12
}

test "formulas that need too many cells are refused" {
  chain = formulas.parse("input a\noutput y = a + 1 + 2 + 3")
  expect lay_out(chain, max_area: 3) succeeds
  expect lay_out(chain, max_area: 2) fails FileError {
    kind: :formulas,
    line_number: none,
    message: "too large: the grid would have over 2 cells",
  }
}

test "an output that's finished leaves by the south edge, and frees its lane" {
  outputs = List.filled_by(50, i => "output y{i} = a*{i}\n").join("")
  expect area_of("input a\n{outputs}") <= 50 * 3
  expect layout_of("input a\n{outputs}").contains("\noutput y0 south 1 delay 3\n")
}

test "an output may look as far ahead as a delay can be declared" {
  text = "input a0\n" + List.filled_by(499, i => "a{i + 1} = a{i}[1000]\n").join("")
  expect layout_of("{text}output y = a499[999]").contains(" delay 1000000\n")
  expect layout_of("{text}output y = a499[1000]") fails FileError {
    kind: :formulas,
    line_number: some(501),
    message: "too large: output y would have a delay of over 1000000 cycles",
  }
}

test "ports × delay may be up to 10^9, whether they're unused inputs or outputs" {
  port = each("input p", "output p = a0")
  text = "input a0\n"
    + List.filled_by(249, i => "a{i + 1} = a{i}[1000]\n").join("")
    + List.filled_by(1998, i => "{port.replace(" p", " p{i}")}\n").join("")
  expect layout_of("{text}output y = a249[999]").contains(" delay 500000\n")
  expect layout_of("{text}output y = a249[1000]") fails FileError {
    kind: :formulas,
    line_number: some(2249),
    message: "too large: output y would have a delay of over 500000 cycles",
  }
}

test "the select that's added for an output of earlier rows has its name" {
  selects = layout_of("input a\noutput old = a[-2]").lines().filter(line => line.contains("select"))
  expect selects.size == 1 and selects[0].ends_with("  # computes old")
}
