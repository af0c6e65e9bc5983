// Which row a result belongs to, with a declared delay and without one.

import server/scenarios { CommandResult, run_command, write_file }
import ./helpers { expect_results, one_cell, run_grid, wave, with_tool }

test "a select with a constant condition gives each row the result that it chose" with scenarios {
  // `a` crosses three cells, and `b`, which is passed over, would cross only one.
  switch = """
    grid 1 3
    input a west 0
    input b north 2
    output chosen east 0
    cell 0 0: pass west
    cell 0 1: pass west
    cell 0 2: {each("select 1 west north", "select 0 north west")}
    """
  expect_results(switch, "1 10\n2 20\n3 30", "1\n2\n3\n")
}

test "a declared delay puts the results of a select's longer route on their own rows"
    with scenarios {
  switch = """
    grid 2 3
    input a west 0
    input b north 2
    output y east 0 delay 3
    cell 0 0: pass west
    cell 0 1: pass west
    cell 0 2: select south west north
    cell 1 2 start 1: hold
    """
  samples = "1 10\n2 20\n3 30"
  if each(true, false) {
    expect_results(switch, samples, "1\n2\n3\n")
  } else {
    expect_results(switch.replace(" delay 3", ""), samples, "x\nx\n1\n")
  }
}

test "a longer delay gives a result a later row, until the stream ends" with scenarios {
  ahead = """
    grid 1 1 period 2
    input a west 0
    output here east 0 phase 1 delay 1
    output ahead south 0 delay 3
    cell 0 0: pass west; mul self 10
    """
  with_tool(() => {
    write_file("ahead", ahead)
    paused = run_command("run ahead --ticks --queue 1 --read-every 4", input: "1\n2@6\n3\n4\n")
    expect paused.exit_code == 0 and paused.stdout == "1@1 2@7\n2@7 3@9\n3@9 4@12\n4@12 x@16\n"
    expect paused.stderr.contains("\ndelay   1 cycle to here\ndelay   3 cycles to ahead\n")

    cut_short = run_command("run ahead", input: "1\n2\n3\nfour\n5\n")
    expect cut_short.exit_code == 1 and cut_short.stdout == "1 2\n2 3\n3 x\n"
    expect cut_short.stderr.starts_with("grid: samples: line 4: ")

    write_file("clash", ahead.replace("phase 1 delay 1", "phase 0 delay 3"))
    expect run_command("run clash", input: "1\n") == CommandResult {
      exit_code: 1,
      stderr: "grid: configuration: line 3: a delay of 3 ends in phase 1, not 0\n",
    }
  })
}

test "a delay that's too short is told the shortest" with scenarios {
  with_tool(() => {
    write_file("hasty", wave.replace("delay 8", "delay 4"))
    expect run_command("{each("run", "words")} hasty", input: "0 0\n") == CommandResult {
      exit_code: 1,
      stderr: "grid: configuration: output next needs a delay of at least 6 in phase 0\n",
    }
  })
}

test "an output is refused if a select always passes over its only input" with scenarios {
  with_tool(() => {
    expect run_grid(one_cell.replace("pass west", "select 1 1 west"), "1\n") == CommandResult {
      exit_code: 1,
      stderr: "grid: configuration: no input reaches output y in phase 0\n",
    }
  })
}
