// `layout` and `run --formulas`.

import random
import server/scenarios { CommandResult, run_command, write_file }
import ../model { Timed }
import ../random_formulas
import ../random_grids { any_number, stream_text }
import ./helpers { expect_results, output_of, wave_formulas, with_tool }

test "a layout is printed a column at a time, with the names that its cells compute"
    with scenarios {
  with_tool(() => {
    write_file("rise", "input a\nrise = a[1] - a\noutput y = abs(rise)\n")
    expect output_of("layout rise") == """
      grid 3 3 period 2
      input a west 1
      output y east 1 delay 8

      cell 0 0: hold; pass south
      cell 1 0: pass west; pass north
      cell 2 0: hold; pass north

      cell 1 1: pass west; sub south self  # computes rise
      cell 2 1: pass west; hold

      cell 1 2: pass west; abs self  # computes y

      """
  })
}

test "a mistake in the formulas is told with its line and name" with scenarios {
  with_tool(() => {
    write_file("buoy", "input push\noutput heave = scale(heave[-1], 14336) + push\n")
    expect run_command("{each("layout", "run --formulas")} buoy") == CommandResult {
      exit_code: 1,
      stderr: "grid: formulas: line 2: heave isn't defined on an earlier line\n",
    }
  })
}

test "running formulas is just like running their layout, however it pauses" with scenarios {
  samples = "0 0\n0 20\n100 230\n400 580@20\n700 640\n400 230\n100 x\n0 0\n0 0\n"
  options = "--queue 1 --read-every 5"
  with_tool(() => {
    write_file("formulas", wave_formulas)
    write_file("samples", samples)
    expect output_of("run --formulas formulas samples {options}")
      == "x\n5\n20\n220\n610\n570\nx\n25\nx\n"

    write_file("printed", output_of("layout formulas"))
    expect run_command("run --formulas formulas --ticks {options}", input: samples)
      == run_command("run printed --ticks {options}", input: samples)
  })
}

test "an unused input keeps its column, and an output can be used again" with scenarios {
  text = """
    # Breaking surf, in millimeters
    input height tide

    input shoaling depth
    limit_1 = scale(depth, 12780)  # 0.78
    output surf=min(scale(height,shoaling),limit_1)
    output breaks = 1 - less(surf, limit_1)
    output power = max(surf*surf, 700000)
    """
  samples = "1000 x 24576 5000\n1000 7 24576 1000\n1000 7 16384 x\n"
  expect_results(text, samples, "1500 0 2250000\n780 1 700000\nx x x\n", "--formulas")
}

test "formulas have the usual precedence, and numbers of any size" with scenarios {
  text = """
    input a b c
    output p = a - b - c
    output q = a - (b - c)
    output r = -a + b*c
    output s = abs(c - a) * -b
    output t = mac(100000, 3, b)
    output u = c
    """
  samples = "10 3 2\n-1 5 7\n4 x 6\n"
  expected = "5 9 -4 -24 300003 2\n-13 1 36 -40 300005 7\nx x x x x 6\n"
  expect_results(text, samples, expected, "--formulas")
}

test "each step is valid just when its word would be" with scenarios {
  text = """
    input a b c
    output steps = a*b + c
    output fused = mac(a, b, c)
    output zero = 0*c
    output pick = select(a, b, c)
    """
  samples = "2 3 4\n65536 32768 -1\n1 5 x\n0 x 9\nx 1 1\n"
  expected = "10 10 0 3\nx 2147483647 0 32768\nx x x 5\nx x 0 9\nx x 0 x\n"
  expect_results(text, samples, expected, "--formulas")
}

test "any name can be read in other rows, even outside the stream" with scenarios {
  text = """
    input a
    output old = a[-2]
    output ahead = a[1]
    output same = ahead[-1]
    rise = ahead - a[0]
    ten = 2*5
    output bend = rise - rise[-1] + ten[-3]
    """
  samples = "1\n4\n9\n16\n30\n"
  expect_results(
    text,
    samples,
    "x 4 1 x\nx 9 4 12\n1 16 9 12\n4 30 16 17\n9 x 30 x\n",
    "--formulas",
  )
}

test "a stencil doesn't need the rows that its select passes over" with scenarios {
  text = """
    # A sea 4 points wide, where dry land stays at 0
    input h wet
    output curve = select(wet, h[-4] + h[-1] + h[1] + h[4] - 4*h, 0)
    """
  samples = "1 0\n2 1\n3 0\n4 0\n5 0\n20 1\n-7 1\n8 0\n9 0\n10 0\n11 1\n12 0\n"
  expect_results(text, samples, "0\nx\n0\n0\n0\n-70\n70\n0\n0\n0\nx\n0\n", "--formulas")
}

test "a bad line ends the stream for formulas that use later rows" with scenarios {
  with_tool(() => {
    write_file("rise", "input a\noutput rise = a[1] - a\n")
    outcome = run_command("run --formulas rise", input: "1\n4\n9\noops\n25\n")
    expect outcome.exit_code == 1 and outcome.stdout == "3\n5\nx\n"
    expect outcome.stderr.starts_with("grid: samples: line 4: ")
  })
}

test "the grid waits for an input that no formula uses" with scenarios {
  with_tool(() => {
    write_file("first", "input a b c d\noutput y = a\n")
    expect output_of("run --formulas first --ticks", "1 2 3 4@9") == "1@10\n"
  })
}

test "an output that passes over its only input is valid in every row" with scenarios {
  text = "input a\nfive = select(1, 5, a)\noutput y = five[-4] + five[3]\noutput z = five[-9]"
  expect_results(text, "x\n1\n", "10 5\n10 5\n", "--formulas")
}

test "random formulas give what the model does, however the grid pauses" (seed: u64)
    with scenarios {
  set_time_limit(120s)
  var rng = random.new(seed)
  (definitions, farthest) = [(3, 2), (30, 0), (12, 3), (4, 20)][rng.below(4)]
  file = random_formulas.any_file(edit rng, definitions, farthest)
  stream = List.filled_by(rng.between(1, 60), row => List.filled_by(file.inputs, _ => Timed {
    number: if rng.chance(0.97) { any_number(edit rng) } else { none },
    tick: if rng.chance(0.1) { rng.below(6 * row + 9) } else { 0 },
  }))

  var expected = ""
  for row in file.results(stream.map(samples => samples.map(sample => sample.number))) {
    expected.add("{row.map(number => if number is some(n) { "{n}" } else { "x" }).join(" ")}\n")
  }

  options = "--queue {rng.between(1, 3)} --read-every {rng.between(1, 5)}"
  with_tool(() => {
    write_file("random", file.written())
    write_file("samples", stream_text(stream))
    expect output_of("run --formulas random samples {options}") == expected
  })
}
