// What the command's tests share. They run the real main on a simulated machine.

import io
import server/scenarios { CommandResult, run_command, write_file }
import ../main

pub const adder = """
  grid 1 2
  input a west 0
  input b north 0
  output sum east 0
  cell 0 0: add west north
  cell 0 1: pass west
  """

pub const one_cell = "grid 1 1\ninput a west 0\noutput y east 0\ncell 0 0: pass west\n"

pub const wave: [u8] = embed "../../examples/wave.grid"
pub const wave_formulas: [u8] = embed "../../examples/wave.formulas"

// The machine starts with two files: `adder`, and three rows for it in `in`.
pub fn with_tool(scene: fn()) {
  scenarios.run(
    main.main,
    autostart: false,
    files: [("adder", adder), ("in", "1 2\n3 x\n5 6\n")],
    scene,
  )
}

pub fn output_of(arguments: Str, input: Str = "") -> Text {
  outcome = run_command(arguments, input: input)
  expect outcome.exit_code == 0
  outcome.stdout
}

// Gives the samples as a file and then through a pipe, which have to end alike, though a ring reads
// one twice and spools the other. With `--formulas`, `grid` is a file of formulas.
pub fn run_grid(grid: [u8], samples: Str, options: Str = "") -> CommandResult {
  write_file("grid", grid)
  write_file("samples", samples)
  outcome = run_command("run {options} grid samples")
  expect run_command("run {options} grid", input: samples) == outcome
  io.remove("grid")
  io.remove("samples")
  outcome
}

pub fn expect_results(grid: [u8], samples: Str, expected: Str, options: Str = "") {
  with_tool(() => {
    outcome = run_grid(grid, samples, options)
    expect outcome.exit_code == 0 and outcome.stdout == expected
  })
}
