const rise = "input a b\noutput y = (a[1] - a) * 100000 + 7"

const by_hand = """
  grid 2 3 period 2
  input a west 1
  input b west 0
  output y east 1 delay 6
  cell 0 2 start 100000: hold
  cell 1 0: pass west; hold
  cell 1 1: pass west; sub west self
  cell 1 2: mul west north; add self 7
  """

fn audit(grid: Str, text: Str) -> Bool {
  passes(Dataflow(config.parse(grid)), formulas.parse(text))
}

test "a layout by hand passes" { expect audit(by_hand, rise) }

test "one slip in a layout fails it" {
  (right, wrong) = each(
    ("delay 6", "delay 8"),
    ("delay 6", "delay 4"),
    ("delay 6", "delay 7"),
    ("sub west self", "sub self west"),
    ("sub west self", "add west self"),
    ("add self 7", "add self 8"),
    ("add self 7", "hold"),
    ("start 100000", "start 100001"),
    ("cell 1 0:", "cell 1 0 start 0:"),
    ("pass west; hold", "pass west"),
    ("a west 1\ninput b west 0", "a west 0\ninput b west 1"),
    ("cell 0 2", "output z east 1\ncell 0 2"),
  )
  expect not audit(by_hand.replace(right, wrong), rise)
}

test "a cell can't stand for two rows at once" {
  grid = """
    grid 1 2
    input a west 0
    output y east 0
    cell 0 0: pass west
    cell 0 1: add west west
    """
  expect audit(grid, "input a\noutput y = a + a")
  expect not audit(grid, "input a\noutput y = {each("a + a[-1]", "a[-1] + a")}")
}
