// `run --ring`.

import file_details
import io
import random
import server/scenarios { CommandResult, run_command, write_file }
import ../model { Timed }
import ../random_grids { Temper, any_machine, any_stream, config_text, declare_delays, stream_text }
import ./helpers {
  adder, expect_results, one_cell, output_of, run_grid, wave, wave_formulas, with_tool,
}

// Adds a ring's rows by hand, from the ends of enough copies of the stream.
fn with_added_rows(stream: [List<Timed>], margin: Size) -> List<List<Timed>> {
  var laps = List<List<Timed>>()
  while laps.size < margin {
    laps.append(stream.map(row => row.map(sample => Timed { number: sample.number, tick: 0 })))
  }

  laps.last_items(margin) + stream + laps.first_items(margin)
}

test "a ring gives the wave a result at every point, by hand or as formulas" with scenarios {
  with_tool(() => {
    write_file("by_hand", wave)
    write_file("formulas", wave_formulas)
    write_file("sea", "0 0\n400 300\n800 700\n400 500\n-200 0\n")
    expect output_of("run --formulas --ring 1 formulas sea") == "50\n500\n700\n250\n-200\n"

    write_file("late", "0 0\n400 300\n800 700\n400 500\n-200@30 0\n")
    expect output_of("run --ticks --ring 1 by_hand late")
      == "50@30\n500@32\n700@34\n250@36\n-200@38\n"
  })
}

test "a short ring goes round as often as it takes" with scenarios {
  text = "input a\noutput back = a[-5]\noutput ahead = a[4]\noutput far = a[-1000] * 10 + a[1000]\n"
  expect_results(text, "1\n2\n3\n", "2 2 32\n3 3 13\n1 1 21\n", "--formulas --ring 10000")
}

test "a ring adds only rows, and beyond them the inputs are invalid" with scenarios {
  text = "input a b\noutput p = a[-3]\noutput q = a[3]\noutput r = b[-1]\n"
  samples = "\u{feff}# a b\r\n1 10\r\n2 20\r\n\r\n3 30\r\n4 40\r\n5 x\r\n\r\n# end"
  expect_results(text, samples, "x 4 x\n4 5 10\n5 1 20\n1 2 30\n2 x 40\n", "--formulas --ring 2")
}

test "a ring reads `-` as standard input, with its late and invalid samples" with scenarios {
  with_tool(() => {
    write_file("sides", "input a\noutput back = a[-1]\noutput ahead = a[1]\n")
    expect output_of("run --formulas --ring 1 sides -", "1\n2@9\nx\n4") == "4 2\n1 x\n2 4\nx 1\n"
  })
}

test "feedback and pauses take in a ring's added rows" with scenarios {
  total = "grid 1 1\ninput a west 0\noutput total east 0\ncell 0 0 start 0: add self west\n"
  options = "--ticks --queue 1 --read-every 3 --ring 2"
  expect_results(total, "1\n10\n100", "111@5\n121@8\n221@11\n", options)
}

test "a stream with no rows gets none added" with scenarios {
  samples = each("# calm\n\n", "")
  with_tool(() => {
    outcome = run_grid(wave_formulas, samples, "--formulas --ring 3")
    expect outcome.exit_code == 0 and outcome.stdout == ""
    expect outcome == run_grid(wave_formulas, samples, "--formulas")
  })
}

test "a ring with a bad line gets no results" with scenarios {
  samples = "0 0\n1 1\n2 2\n# gap\n3 3\n4 4\n5\n6 6\n"
  with_tool(() => {
    expect run_grid(wave_formulas, samples, "--formulas --ring 2") == CommandResult {
      exit_code: 1,
      stderr: "grid: samples: line 7: expected one sample for each input\n",
    }
  })
}

test "a ring adds from 1 to 10000 rows" with scenarios {
  margin = each("10001", "0", "-1", "1.5", "x", "''")
  with_tool(() => {
    outcome = run_grid(wave_formulas, "0 0\n", "--formulas --ring {margin}")
    expect outcome.exit_code == 2 and outcome.stdout == "" and outcome.stderr.contains("--ring")
  })
}

test "a ring's results, ticks and report are those of rows that are added by hand" (
  seed: u64,
  temper: Temper,
  has_delays: Bool,
) with scenarios {
  set_time_limit(120s)
  var rng = random.new(seed)
  var machine = any_machine(edit rng, longest_side: 6, temper: temper)
  if has_delays { declare_delays(edit rng, edit machine, 600) }

  // Either may be the larger, and either may be over a block.
  margin = rng.between(1, if rng.chance(0.7) { 6 } else { 300 })
  size = rng.between(1, if rng.chance(0.7) { 6 } else { 300 })
  stream = any_stream(edit rng, machine, size, temper)
  options = "--ticks --queue {machine.depth} --read-every {machine.read_every}"
  grid = config_text(machine)
  with_tool(() => {
    outcome = run_grid(grid, stream_text(stream), "{options} --ring {margin}")
    by_hand = run_grid(grid, stream_text(with_added_rows(stream, margin)), options)
    expect outcome.exit_code == 0 and outcome.stderr == by_hand.stderr
    expect outcome.stdout.lines() == by_hand.stdout.lines()[margin..margin + size]
  })
}

test "a ring that runs out of ticks prints only its own finished rows" with scenarios {
  samples = "1 1\n2 2\n3 3\n4 4@1000000000000000000\n"
  with_tool(() => {
    expect run_grid(adder, samples, "--ring 3") == CommandResult {
      exit_code: 1,
      stdout: "2\n",
      stderr: "grid: the run would last over 10^18 ticks\n",
    }

    expect run_grid(adder, "{samples}5\n", "--ring 3") == CommandResult {
      exit_code: 1,
      stderr: "grid: samples: line 5: expected one sample for each input\n",
    }
  })
}

test "a ring whose file is missing exits with 2" with scenarios {
  with_tool(() => {
    write_file("one", one_cell)
    expect run_command("run --ring 1 one missing.txt")
      == CommandResult { exit_code: 2, stderr: "grid: \"missing.txt\": no such file or folder\n" }
  })
}

test "a long piped ring is told what to do about another user's folder" with scenarios {
  stderr = """
    grid: the temporary folder is owned by another user, so set TMPDIR or give a file
    grid: "/tmp/grid-spool": access is denied

    """
  with_tool(() => {
    io.make_private_folders("/tmp/grid-spool")
    file_details.chown("/tmp/grid-spool", 1234, none)
    file_details.chmod("/tmp/grid-spool", each(0o700, 0o777))
    expect run_command("run --ring 1 adder", input: "1 2\n".repeat(44_000))
      == CommandResult { exit_code: 2, stderr }
  })
}
