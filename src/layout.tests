fn layout_of(text: Str) -> Text { lay_out(formulas.parse(text)) }

test "a layout has the ports in order, and names the cell of each value that has one" {
  text = """
    input unused b a
    big = 100000
    sum = a + b
    same = sum
    spare = a * b
    output y = sum[1] * big
    """
  expect layout_of(text) == """
    grid 3 2 period 2
    input unused west 0 phase 1
    input b west 2
    input a west 1
    output y east 1 delay 6

    cell 0 0 start 100000: hold; hold
    cell 1 0 start 100000: pass west; pass north
    cell 2 0: pass west; add north self  # computes sum, same

    cell 1 1: pass west; mul south self  # computes y
    cell 2 1: pass west; hold

    """
}
