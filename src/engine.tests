import ./value { invalid }

fn engine_for(grid: Str, cells: [Str], block_size: Size) -> Engine {
  text = "{grid}\ninput a west 0\noutput b east 0\n{cells.join("\n")}"
  Engine(Dataflow(config.parse(text)), block_size)
}

// Runs a rotation for each sample, and returns what the output took in each.
fn Engine.feed(edit self, samples: [Value]) -> List<Value> {
  var taken = List<Value>()
  for block in samples.chunks(@block_size) {
    for sample in block { @load([Sample { value: sample }]) }
    @run_block()
    taken.extend(@output(0))
  }

  taken
}

test "a value and its validity move one cell in each cycle, whatever the block size" {
  cells = ["cell 0 0: pass west", "cell 0 1: pass west", "cell 0 2: add west 10"]
  var engine = engine_for("grid 1 3", cells, each(1..8))
  expect engine.feed([1, invalid, 3, 4, 5, 6]) == [invalid, invalid, invalid, 11, invalid, 13]
}

test "a cell uses its words in rotation" {
  var engine = engine_for(
    "grid 1 1 period 4",
    ["cell 0 0: pass west; mul self self; hold; add self 1"],
    each(1..4),
  )
  expect engine.feed([2, 3, 4]) == [invalid, 5, 10]
  expect engine.usage().values() == [Usage { computed: 6, routed: 3 }]
}

test "a feedback loop begins at its start value, and stays invalid after an overflow" {
  var engine = engine_for("grid 1 1", ["cell 0 0 start 100: add self west"], each(1..7))
  expect engine.feed([1, 2, 2_147_483_647, -9, 0]) == [100, 101, 103, invalid, invalid]
  expect engine.usage().values() == [Usage { computed: 2, overflowed: 1 }]
}
