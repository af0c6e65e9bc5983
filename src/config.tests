const sample = """
  # Every kind of statement.
  grid 2 3 period 4

  input u north 2 phase 3
  output v east 1  # a comment
  cell 0 2: pass north; hold
  cell 1 2 start -7: 0x25100000
  """

fn mistake_in(text: Str) -> Text {
  _ = parse(text) catch e { return "{e}" }
  "none"
}

test "every kind of statement" {
  config = parse(sample)
  expect (config.rows, config.columns, config.period) == (2, 3, 4)
  expect config.inputs == [Port { name: "u", side: :north, index: 2, phase: 3 }]
  expect config.outputs == [Port { name: "v", side: :east, index: 1, phase: 0 }]

  entry = config.cells[config.edge_cell(config.inputs[0])]
  expect entry.start == value.invalid
  expect entry.word_at(2).mnemonic() == "pass north" and entry.word_at(3).mnemonic() == "hold"
  expect config.cells[config.edge_cell(config.outputs[0])]
    == Cell { start: -7, words: [word.parse("add self north")] }
}

test "a mistake is reported with its line" {
  (line, message) = each(
    ("grid 1 1", "expected input, output or cell"),
    ("input w west", "expected input NAME SIDE INDEX [phase PHASE]"),
    ("input w up 0", "expected north, east, south or west"),
    ("input w west 2", "the index has to be from 0 to 1"),
    ("output w south 3", "the index has to be from 0 to 2"),
    ("output w south 0 phase 4", "the phase has to be from 0 to 3"),
    ("input w west 0 delay 4", "expected input NAME SIDE INDEX [phase PHASE]"),
    ("output w south 0 phase 0 delay 7", "a delay of 7 ends in phase 3, not 0"),
    ("input v west 0", "there's already a port named v"),
    ("output u west 0", "there's already a port named u"),
    ("input w north 2 phase 3", "input u already enters there in that phase"),
    ("cell 0 0 hold", "expected cell ROW COLUMN [start NUMBER]: WORD; WORD..."),
    ("cell 2 0: hold", "the row has to be from 0 to 1"),
    ("cell 0 -1: hold", "the column has to be from 0 to 2"),
    ("cell 0 2: hold", "that cell is already configured"),
    ("cell 0 0: hold; hold; hold", "3 words don't divide the period of 4"),
    ("cell 0 0: hold; jump", "\"jump\": there's no such operation"),
    ("cell 0 0:", "\"\": there's no such operation"),
    ("cell 0 0 start -2147483648: hold", "the start has to be from -2147483647 to 2147483647"),
  )
  expect mistake_in("{sample}\n{line}") == "line 8: {message}"
}

test "a declared delay gives an output its phase" {
  (options, phase, delay) =
    each(("delay 7", 3, 7), ("phase 3 delay 7", 3, 7), ("delay 1000000", 0, 1_000_000))
  expect parse("{sample}\noutput delay south 2 {options}").outputs[1]
    == Port { name: "delay", side: :south, index: 2, phase, delay }
}

test "a delay comes last, and is a whole number up to a million" {
  output = "{sample}\noutput w south 0"
  expect mistake_in(
    "{output} {each("delay", "delay 7 phase 3", "delay 7 delay 7", "phase delay 7")}"
  ) == "line 8: expected output NAME SIDE INDEX [phase PHASE] [delay CYCLES]"
  expect mistake_in("{output} delay {each("-1", "2.5", "x", "1000001", "9".repeat(30))}")
    == "line 8: the delay has to be from 0 to 1000000"
}

test "the grid comes first, and needs ports" {
  expect mistake_in("cell 0 0: hold") == "line 1: expected grid ROWS COLUMNS [period CYCLES]"
  expect mistake_in("grid 0 1") == "line 1: the number of rows has to be from 1 to 2147483647"
  expect mistake_in("grid 1 1 period 17") == "line 1: the period has to be from 1 to 16"
  expect mistake_in(each("", "grid 1 1\ninput a west 0", "grid 1 1\noutput a west 0"))
    == "a grid with an input and an output is needed"
}

test "a damaged configuration causes no panic" (changes: List<(u16, u8)>) {
  var bytes = copy sample.bytes
  for (at, byte) in changes.first_items(3) { bytes[Int(at) % bytes.size] = byte }
  _ = mistake_in(bytes.utf8_lossy())
}
