// Where samples come from, and when their results are printed.

import random
import server/scenarios { CommandResult, becomes_true, run_command, start_command, write_file }
import ../random_grids { Temper, any_machine, any_stream, config_text, declare_delays, stream_text }
import ./helpers { adder, expect_results, output_of, with_tool }

test "samples come from a file or standard input" with scenarios {
  with_tool(() => {
    expect output_of("run adder in") == "3\nx\n11\n"
    expect output_of("run adder", "\n# a b\n1 1\r\n\n2 2") == "2\n4\n"
    expect output_of("run adder -", "2147483647 1\n") == "x\n"
    expect output_of("run adder") == ""
  })
}

test "late samples and slow readers change only the ticks" with scenarios {
  with_tool(() => {
    expect output_of("run adder in --ticks") == "3@2\nx@3\n11@4\n"
    expect output_of("run adder --ticks", "1 2\n3 x@9\n5 6\n") == "3@10\nx@11\n11@12\n"
    expect output_of("run adder in --ticks --queue 1 --read-every 7") == "3@2\nx@3\n11@10\n"
  })
}

test "a running total that overflows stays invalid, and still has its ticks" with scenarios {
  total = """
    grid 1 1
    input a west 0
    output total east 0
    cell 0 0 start 2147483640: add self west
    """
  expect_results(total, "3\n4@5\n1\n-9\n", "2147483643@5\n2147483647@6\nx@7\nx@8\n", "--ticks")
}

test "results are printed while the input is still open, even if a line comes in pieces"
    with scenarios {
  with_tool(() => {
    process = start_command("run adder")
    process.type_text("1 1\n2 2\n3 3\n4 4")
    expect becomes_true(1s, () => process.stdout() == "2\n")
    process.type_text("0\n")
    expect becomes_true(1s, () => process.stdout() == "2\n4\n")
    process.close_input()
    expect process.wait_for_exit(1s) == 0
    expect process.stdout() == "2\n4\n6\n44\n"
  })
}

test "the rows before a bad line get their results" with scenarios {
  (line, message) =
    each(("3", "expected one sample for each input"), (" ".repeat(200_000), "the line is too long"))
  with_tool(() => {
    expect run_command("run adder", input: "1 2\n\n{line}\n5 6\n")
      == CommandResult { exit_code: 1, stdout: "3\n", stderr: "grid: samples: line 3: {message}\n" }
  })
}

test "if the rows before a bad line run out of ticks, that's what is reported" with scenarios {
  with_tool(() => {
    expect run_command("run adder", input: "1 1\n2 2\n3 3@999999999999999999\nfour\n")
      == CommandResult {
        exit_code: 1,
        stdout: "2\n",
        stderr: "grid: the run would last over 10^18 ticks\n",
      }
  })
}

test "the command prints what the model does, when a stream ends near the end of a block" (
  seed: u64,
  temper: Temper,
  has_delays: Bool,
) with scenarios {
  set_time_limit(120s)
  var rng = random.new(seed)
  var machine = any_machine(edit rng, longest_side: 6, temper: temper)
  if has_delays { declare_delays(edit rng, edit machine, 600) }
  stream = any_stream(edit rng, machine, 256 * rng.between(1, 2) + rng.between(-3, 2), temper)
  expected = machine.run(stream)
  results = List.filled_by(stream.size, row => expected.results.map(column => column[row]))
  with_tool(() => {
    write_file("random", config_text(machine))
    write_file("samples", stream_text(stream))
    options = "--ticks --queue {machine.depth} --read-every {machine.read_every}"
    outcome = run_command("run random samples {options}")
    expect outcome.exit_code == 0 and outcome.stdout == stream_text(results)

    report = outcome.stderr.lines()
    ticks = expected.cycles + expected.input_pauses + expected.output_pauses
    expect report[2] == "ticks   {ticks}, of which {expected.cycles} ran a cycle"
    expect report[3]
      == "paused  {expected.input_pauses} for input, {expected.output_pauses} for output"
    for i, port in machine.outputs {
      delay = machine.delay(port) else panic("an input reaches each output")
      expect report[4 + i] == "delay   {delay} cycle{if delay == 1 { "" } else { "s" }} to out{i}"
    }
  })
}
