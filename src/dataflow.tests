fn dataflow_of(lines: [Str]) -> Dataflow { Dataflow(config.parse(lines.join("\n"))) }

fn delays(lines: [Str]) -> List<Size> { dataflow_of(lines).taps.map(tap => tap.delay) }

test "crossing a row of cells takes a cycle for each" {
  length = each(1..6)
  cells = List.filled_by(length, column => "cell 0 {column}: pass west").join("\n")
  expect delays(["grid 1 {length}", "input a west 0", "output b east 0", cells]) == [length]
}

test "a delay counts from the start of the row's rotation to the output's phase" {
  expect delays([
    "grid 1 1 period 3",
    "input a west 0 phase 1",
    "output soon east 0 phase 2",
    "output later east 0 phase 0",
    "output last east 0 phase 1",
    "cell 0 0: hold; pass west; hold",
  ]) == [2, 3, 4]
}

test "an output may declare any delay from its shortest in that phase" {
  declared = each(0..9)
  output = "output b east 0 delay {declared}"
  lines = [
    "grid 1 1 period 3",
    "input a west 0 phase 1",
    "output plain east 0",
    output,
    "cell 0 0: hold; pass west; hold",
  ]
  if declared >= 2 {
    expect delays(lines) == [3, declared]
  } else {
    message = "output b needs a delay of at least {declared + 3} in phase {declared}"
    expect delays(lines) fails FileError { kind: :configuration, line_number: none, message }
  }
}

test "an output that no input reaches is refused" {
  cell = each(
    "",
    "cell 0 0: pass 1",
    "cell 0 0: pass north",
    "cell 0 0: hold; pass west",
    "cell 0 0: select 1 1 west",
  )
  expect delays([
    "grid 1 1 period 2",
    "input a west 0",
    each("output b east 0", "output b east 0 delay 100"),
    cell,
  ]) fails FileError { kind: :configuration, message: "no input reaches output b in phase 0", .. }
}

test "groups follow the flow of values, and a feedback loop stays together" {
  groups = dataflow_of([
    "grid 1 4",
    "input a west 0",
    "output b east 0",
    "cell 0 3: pass west",
    "cell 0 2: pass west",
    "cell 0 1: add west east",
    "cell 0 0: pass west",
  ]).groups
  expect groups.map(found => found.nodes.map(node => node.slot.cell.column).sorted())
    == [[0], [1, 2], [3]]
  expect groups.map(found => found.has_feedback) == [false, true, false]
}

test "an output in the wrong phase is told of a right one" {
  expect delays([
    "grid 1 1 period 2",
    "input a west 0",
    "output b east 0",
    "cell 0 0: pass west",
  ]) fails FileError {
    kind: :configuration,
    message: "no input reaches output b in phase 0, but one does in phase 1",
    ..,
  }
}

test "a corner cell tells its sides apart, and each neighbor from the others" {
  flow = dataflow_of([
    "grid 2 2",
    "input above north 0",
    "input beside west 0",
    "output b west 0",
    "cell 0 0: mac west north east",
    "cell 0 1: mac south north -3",
    "cell 1 1: hold",
  ])
  nodes = flow.groups.flat_map(found => found.nodes)
  computed_at = [(0, 1), (1, 1)].map(((row, column)) => {
    Operand.computed(Slot { cell: Position { row, column }, phase: 0 })
  })

  expect nodes[2].operands == [:input(1), :input(0), computed_at[0]]
  expect nodes[1].operands == [computed_at[1], :fixed(value.invalid), :fixed(-3)]
}

test "the check refuses groups that would read a value too soon, or compute one twice" {
  flow = dataflow_of([
    "grid 1 2 period 2",
    "input a west 0",
    "output b east 0",
    "cell 0 0: pass west",
    "cell 0 1: hold; add west self",
  ])
  feedback = flow.groups.find_where(found => found.has_feedback) else panic("there's a loop")
  expect check_order(flow.config, flow.groups, rank(flow.groups))

  var groups = copy flow.groups
  match each(0..5) {
    0 => groups.reverse()
    1 => groups[feedback].nodes.reverse()
    2 => groups[feedback].has_feedback = false
    3 => groups.push(flow.groups[feedback])
    else => _ = groups.remove(0)
  }

  expect not check_order(flow.config, groups, rank(groups))
}
